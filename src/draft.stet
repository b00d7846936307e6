// A plan as it was written, with no mistakes in it.
//
// A line's shares, and the days of its ranges, can be thousands of times as long as the line.
// They're worked out only once the whole plan has been read, so a mistake is pointed out however
// big the plan is.
import big { Nat }
import time { Date }
import ./chance { Chance }
import ./meaning { day_of }
import ./plan { Cents, Choice, Entry, Kind, Plan, Terms }
import ./range { Range, Stretch, are_written_out, stretches_of, written_out }
import ./room { Room }

// The values that are possible, and the chance of each. `whole` is their common denominator.
pub data Odds<T> { values: List<T>, chances: List<Chance>, whole: Nat }
  where values.size == chances.size > 0

pub data DraftEntry {
  kind: Kind,
  name: Text,
  line: Int,
  amounts: Odds<Cents>,
  dates: Odds<Range>,
  movable_to: List<Terms>,
}

// `risk` is that of the plan's own `risk` line, which --risk replaces.
pub data Draft { cash: Int, risk: Chance?, entries: List<DraftEntry> }

pub fn Draft.plan(self, edit room: Room) -> Plan {
  // A bill or a paycheck stays one entry, so it lands once, on one of its ranges' days.
  claim if succeeds {
    result.entries.size == @entries.size and every at, entry in result.entries {
      are_written_out(entry.dates, @entries[at].stretches())
    }
  }

  entries = @entries.map(entry => Entry {
    kind: entry.kind,
    name: entry.name,
    line: entry.line,
    amounts: entry.amounts.choices(edit room),
    dates: entry.days(edit room),
    movable_to: entry.movable_to,
  })

  Plan { cash: @cash, entries }
}

// Each of its ranges, with that range's share of the line's whole.
pub spec fn DraftEntry.stretches(self) -> List<Stretch> {
  range_list(0, @dates.values.size).map(at => Stretch.of(@dates.values[at], @dates.share(at)))
}

spec fn Odds.share<T>(self, at: Int) -> Int {
  chance = @chances.get(at) else return 0
  chance.ways.value() * @whole.value() / chance.out_of.value()
}

fn DraftEntry.days(self, edit room: Room) -> List<Choice<Date>> {
  claim if succeeds { are_written_out(result, @stretches()) }

  ranges = @dates.choices(edit room)
  prove stretches_of(ranges) == @stretches()
  days = written_out(ranges, edit room)
  room.release(ranges.sum(choice => choice.bytes()))
  days
}

fn Odds.choices<T: Copy>(self, edit room: Room) -> List<Choice<T>> {
  var choices = List<Choice<T>>()
  for at, value in @values {
    choice = Choice<T> { value, ways: @chances[at].share_of(@whole) }
    room.hold(choice.bytes())
    choices.push(choice)
  }

  choices
}

// How many days there are from its first possible date to its last.
pub fn DraftEntry.span(self) -> Int {
  claim every a in @dates.values {
    every b in @dates.values { day_of(b.last) - day_of(a.first) <= result }
  }

  claim any a in @dates.values {
    any b in @dates.values { day_of(b.last) - day_of(a.first) == result }
  }

  first = @dates.values.map(range => Int(range.first.day_number())).min()
    else panic("an entry has a date")
  last =
    @dates.values.map(range => Int(range.last.day_number())).max() else panic("an entry has a date")
  last - first
}
