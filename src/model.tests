// A slow and obvious model, written from SPEC.md: list every way that the month can go, and live
// through each one. It shares only the plan's types with the program.
import big { Nat }
import time { Date }
import ./chance { Chance }
import ./plan { Cents, Choice, Entry, Kind, Move, Plan, Terms }

// Pairs of a value and its weight. An amount is in cents, and a day is a place in the month's
// calendar, counted from 1.
pub type Choices = List<(Int, Int)>
pub data Offer { day: Int, fee: Int = 0 }  // a `movable` line
pub data Item { kind: Kind, amounts: Choices, days: Choices, movable_to: List<Offer> = [] }

// `calendar` has the date of each day, in order. Its dates needn't be next to each other.
pub data Month {
  cash: Int,
  items: List<Item>,
  calendar: List<Date> = [january(1), january(2), january(3), january(4), january(5)],
}

pub type Risk = Int where 0 <= it <= 12  // in twelfths, so that it often ties with a chance

pub fn january(day: Int) -> Date { Date.of(2027, 1, day) else panic("January has that day") }

pub fn chance(ways: Int, out_of: Int) -> Chance {
  Chance { ways: Nat.from_u64(u64(ways)), out_of: Nat.from_u64(u64(out_of)) }
}

pub fn Month.date(self, day: Int) -> Date { @calendar[day - 1] }

fn Month.terms(self, offer: Offer) -> Terms { Terms { date: @date(offer.day), fee: offer.fee } }

pub fn Month.move(self, move: (Int, Offer)) -> Move {
  Move { entry: move.0, terms: @terms(move.1) }
}

pub fn Month.plan(self) -> Plan {
  var entries = List<Entry>()
  for index, item in @items {
    entries.push(Entry {
      kind: item.kind,
      name: "item {index}",
      line: index + 1,
      amounts: item.amounts.map(((cents, weight)) => {
        Choice<Cents> { value: cents, ways: Nat.from_u64(u64(weight)) }
      }),
      dates: item.days.map(((day, weight)) => {
        Choice { value: @date(day), ways: Nat.from_u64(u64(weight)) }
      }),
      movable_to: item.movable_to.map(offer => @terms(offer)),
    })
  }

  Plan { cash: @cash, entries }
}

pub fn Item.may_land_on(self, day: Int) -> Bool { @days.any(((due, _)) => due == day) }

// One way for the month to go. `balances[0]` is the opening cash, and the rest end each day.
data Outcome { weight: Int, balances: List<Int> }

pub type Outcomes { all: List<Outcome> }

pub fn Month.outcomes(self) -> Outcomes {
  var all: List<Outcome> = [Outcome { weight: 1, balances: List.filled(@calendar.size + 1, @cash) }]
  for item in @items {
    var longer = List<Outcome>()
    for outcome in all {
      for (cents, amount_weight) in item.amounts {
        for (day, day_weight) in item.days {
          var balances = copy outcome.balances
          for later in day..balances.size {
            balances[later] += if item.kind is :bill { -cents } else { cents }
          }

          longer.push(Outcome { weight: outcome.weight * amount_weight * day_weight, balances })
        }
      }
    }

    all = longer
  }

  Outcomes { all }
}

fn Outcomes.weight(self) -> Int { @all.sum(outcome => outcome.weight) }

fn Outcomes.weight_of(self, happens: fn([Int]) -> Bool) -> Int {
  @all.sum(outcome => if happens(outcome.balances) { outcome.weight } else { 0 })
}

fn Outcomes.short_weight(self, extra: Int) -> Int {
  @weight_of(balances => balances.any(balance => balance + extra < 0))
}

pub fn Outcomes.first_short_on(self, day: Int) -> Chance {
  chance(@weight_of(balances => balances.find_where(balance => balance < 0) == day), @weight())
}

pub fn Outcomes.short_by(self, day: Int) -> Chance {
  chance(@weight_of(balances => balances[..day + 1].any(balance => balance < 0)), @weight())
}

pub fn Outcomes.short_with(self, extra: Int) -> Chance { chance(@short_weight(extra), @weight()) }

// Starts from nothing, and covers the shallowest dip that's left until the risk is met. The sums in
// between needn't be tried, since they cover nothing more.
pub fn Outcomes.cushion(self, risk: Risk) -> Int {
  var extra = 0
  while 12 * @short_weight(extra) > risk * @weight() {
    needs = @all.map(outcome => -(outcome.balances.min() else panic("there's an opening balance")))
    extra = needs.filter(need => need > extra).min() else panic("some outcome is short")
  }

  extra
}

// Keeping the weights keeps the scores on one scale.
pub fn Month.moved(self, index: Int, offer: Offer) -> Month {
  var moved = copy self
  moved.items[index].days = @items[index].days.map(((_, weight)) => (offer.day, weight))
  for edit amount in moved.items[index].amounts {
    if amount.0 != 0 { amount.0 += offer.fee }
  }

  moved
}

// Each `movable` line, with the position of its item.
pub fn Month.moves(self) -> List<(Int, Offer)> {
  var moves = List<(Int, Offer)>()
  for index, item in @items {
    for offer in item.movable_to { moves.push((index, offer)) }
  }

  moves
}

pub fn Month.best_to_postpone(self, risk: Risk) -> (Int, Offer)? {
  var best: (Int, Offer)? = none, best_score = @outcomes().score(risk, 0)
  for (index, offer) in @moves() {
    score = @moved(index, offer).outcomes().score(risk, offer.fee)
    if score < best_score {
      best = (index, offer)
      best_score = score
    }

    // Paying the same fee on an earlier day, from the bill's last date on, would be no better.
    for day in 1..offer.day {
      if @items[index].days.any(((due, _)) => due > day) { continue }
      expect @moved(index, Offer { ..offer, day }).outcomes().score(risk, offer.fee) >= score
    }
  }

  best
}

fn Outcomes.score(self, risk: Risk, fee: Int) -> (Int, Int) {
  (@short_weight(0), @cushion(risk) + fee)
}

pub fn Month.after(self, moves: [(Int, Offer)]) -> Month {
  var month = copy self
  for (index, offer) in moves { month = month.moved(index, offer) }
  month
}

// Tries every set of moves that has at most one for each bill.
pub fn Month.best_set(self, risk: Risk) -> List<(Int, Offer)> {
  lines = @moves()
  var sets: List<List<Int>> = [[]]
  for at, (index, _) in lines {
    sets += sets.filter(set => set.all(other => lines[other].0 != index)).map(set => set + [at])
  }

  ranks = sets.map(set => {
    outcomes = @after(set.map(at => lines[at])).outcomes()
    short = outcomes.short_weight(0)
    cost = outcomes.cushion(risk) + set.sum(at => lines[at].1.fee)
    (12 * short > risk * outcomes.weight(), cost, set.size, short, set)
  })

  (ranks.min() else panic("moving nothing is a set")).4.map(at => lines[at])
}

// Leaves out the `movable` lines that would make more sets than this.
pub fn Month.with_few_sets(self, most: Int) -> Month {
  var month = copy self, budget = most
  for edit item in month.items {
    item.movable_to.truncate(budget - 1)
    budget /= item.movable_to.size + 1
  }

  month
}
