// What a family expects of its month.
import big { Nat }
import time { Date }
import ./meaning { Household }
import ./room { block_bytes, digit_bytes }

// The size of a bill, a paycheck or a fee.
pub type Cents = Int where it >= 0

// One of the things that may happen. Its chance is its share of all the ways in its list.
pub data Choice<T> { value: T, ways: Nat } where not ways.is_zero()

// What each takes up in a list, apart from what it points to.
const choice_slot_bytes = 32
const entry_slot_bytes = 96

pub fn Choice.bytes<T>(self) -> Size { choice_slot_bytes + digit_bytes(@ways) }

pub table Kind | sign: Int {
  bill         | -1
  pay          | 1
}

// What a `movable` line offers: the bill may be paid on this date, for this fee.
pub data Terms { date: Date, fee: Cents }

// A bill or a paycheck. It lands once, on one of its dates and for one of its amounts.
pub data Entry {
  kind: Kind,
  name: Text,
  line: Int,  // where it begins in the plan's text
  amounts: List<Choice<Cents>>,
  dates: List<Choice<Date>>,
  movable_to: List<Terms> = [],
}
  where amounts.size > 0
    and dates.size > 0
    and (movable_to.is_empty() or (kind is :bill and are_no_earlier(movable_to, dates)))
    and every at in 1..movable_to.size { movable_to[at - 1].date < movable_to[at].date }

// Its `movable` lines aren't counted, since they can't outgrow their text and are never copied.
pub fn Entry.bytes(self) -> Size {
  choices = @amounts.sum(amount => amount.bytes()) + @dates.sum(date => date.bytes())
  entry_slot_bytes + block_bytes(@name.size) + choices
}

fn are_no_earlier(movable_to: [Terms], dates: [Choice<Date>]) -> Bool {
  claim result == every terms in movable_to {
    every date in dates { date.value <= terms.date }
  }

  earliest = movable_to.min_by(terms => terms.date.day_number()) else return true
  dates.all(date => date.value <= earliest.date)
}

pub fn Entry.is_movable(self) -> Bool { not @movable_to.is_empty() }

// The bill as it is once it's been moved.
fn Entry.moved(self, terms: Terms) -> Entry {
  Entry {
    ..self,
    amounts: @amounts.map(amount => Choice<Cents> {
      value: if amount.value > 0 { amount.value + terms.fee } else { 0 },
      ways: amount.ways,
    }),
    dates: [Choice { value: terms.date, ways: Nat.from_u64(1) }],
    movable_to: [],
  }
}

// `cash` is the opening balance in cents, which is negative if the account is overdrawn.
pub data Plan { cash: Int, entries: List<Entry> }

pub fn Plan.bytes(self) -> Size { @entries.sum(entry => entry.bytes()) }

// Whether any pay may land after the first of these dates, and by the second.
pub fn Plan.has_pay_between(self, early: Date, late: Date) -> Bool {
  @entries.any(entry => entry.kind is :pay and entry.dates.any(date => early < date.value <= late))
}

// One `movable` line. `entry` is its bill's position in the plan.
pub data Move { entry: Size, terms: Terms }

pub spec fn Plan.offers(self, move: Move) -> Bool {
  @entries.get(move.entry) is some(bill) and bill.movable_to.has(move.terms)
}

// Each `movable` line's bill and terms, in the plan's order.
pub spec fn movable_lines(entries: [Entry]) -> List<(Int, Terms)> {
  last = entries.last() else return []
  index = entries.size - 1
  movable_lines(entries[..index]) + last.movable_to.map(terms => (index, terms))
}

pub fn Plan.moves(self) -> List<Move> {
  claim result.map(move => (Int(move.entry), move.terms)) == movable_lines(@entries)
  claim every move: Move { result.has(move) == @offers(move) }

  var moves = List<Move>()
  for index, entry in @entries {
    moves.append(entry.movable_to.map(terms => Move { entry: index, terms }))
  }

  moves
}

// The plan once these moves are made, with no more left to make.
pub fn Plan.after(self, moves: [Move]) -> Plan {
  claim Household.of(result) == Household.after(self, moves)

  // No bill is dropped, and only these are changed. Each lands on its new date, and is charged its
  // fee once, unless it's 0.
  claim result.cash == @cash and result.entries.size == @entries.size
  claim every index, entry in result.entries {
    entry.kind == @entries[index].kind
      and entry.amounts.size == @entries[index].amounts.size
      and if entry.kind is :bill and moves.first_where(move => move.entry == index) is some(move) {
        (every date in entry.dates { date.value == move.terms.date })
          and every at, due in @entries[index].amounts {
            entry.amounts[at].ways == due.ways
              and entry.amounts[at].value - due.value
                == if due.value == 0 { 0 } else { move.terms.fee }
          }
      } else {
        entry.amounts == @entries[index].amounts and entry.dates == @entries[index].dates
      }
  }

  entries = List.filled_by(@entries.size, index => {
    match moves.first_where(move => move.entry == index) {
      some(move) if @entries[index].kind is :bill => @entries[index].moved(move.terms)
      else => Entry { ..@entries[index], movable_to: [] }
    }
  })

  Plan { cash: @cash, entries }
}
