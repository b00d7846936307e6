// A slow and obvious model, written from SPEC.md: list every way that the month can go, and live
// through each one. It shares only the plan's types with the program.
import big { Nat }
import time { Date }
import ./chance { Chance }
import ./plan { Cents, Choice, Entry, Kind, Plan }

// Generated months are small, so that equal balances, shared days and exact zeros are common.
pub const last_day = 5
pub type DayNumber = Int where 1 <= it <= last_day
pub type Amount = Int where 0 <= it <= 9
pub type Weight = Int where 1 <= it <= 4
pub type Cash = Int where -2 <= it <= 15
pub type Amounts = List<(Amount, Weight)> where 1 <= it.size <= 3
pub type Days = List<(DayNumber, Weight)> where 1 <= it.size <= 3
pub data Item { kind: Kind, amounts: Amounts, days: Days, movable_to: DayNumber? = none }

// A generated date that a plan couldn't have is taken to mean that the item can't be moved.
fn Item.latest_day(self) -> DayNumber? {
  latest = try @movable_to
  if @kind is :bill and @days.all(((day, _)) => day <= latest) { latest } else { none }
}

pub type Items = List<Item> where it.size <= 4
pub type Risk = Int where 0 <= it <= 12  // in twelfths, so that it often ties with a chance
pub data Month { cash: Cash, items: Items }

pub fn january(day: Int) -> Date { Date.of(2027, 1, day) else panic("January has that day") }

pub fn chance(ways: Int, out_of: Int) -> Chance {
  Chance { ways: Nat.from_u64(u64(ways)), out_of: Nat.from_u64(u64(out_of)) }
}

pub fn Month.plan(self) -> Plan {
  var entries = List<Entry>()
  for index, item in @items {
    entries.push(Entry {
      kind: item.kind,
      name: "item {index}",
      amounts: item.amounts.map(((cents, weight)) => {
        Choice<Cents> { value: cents, ways: Nat.from_u64(u64(weight)) }
      }),
      dates: item.days.map(((day, weight)) => {
        Choice { value: january(day), ways: Nat.from_u64(u64(weight)) }
      }),
      movable_to: item.latest_day().map(day => january(day)),
    })
  }

  Plan { cash: @cash, entries }
}

// One way for the month to go. `balances[0]` is the opening cash, and the rest end each day.
data Outcome { weight: Int, balances: [Int; last_day + 1] }

fn Month.outcomes(self) -> List<Outcome> {
  var outcomes: List<Outcome> = [Outcome { weight: 1, balances: [Int(@cash); last_day + 1] }]
  for item in @items {
    var longer = List<Outcome>()
    for outcome in outcomes {
      for (cents, amount_weight) in item.amounts {
        for (day, day_weight) in item.days {
          var balances = outcome.balances
          for later in day..=last_day {
            balances[later] += if item.kind is :bill { -cents } else { cents }
          }

          longer.push(Outcome { weight: outcome.weight * amount_weight * day_weight, balances })
        }
      }
    }

    outcomes = longer
  }

  outcomes
}

fn Month.chance_that(self, happens: fn([Int]) -> Bool) -> Chance {
  outcomes = @outcomes()
  ways = outcomes.sum(outcome => if happens(outcome.balances) { outcome.weight } else { 0 })
  chance(ways, outcomes.sum(outcome => outcome.weight))
}

pub fn Month.first_short_on(self, day: Int) -> Chance {
  @chance_that(balances => balances.find_where(balance => balance < 0) == day)
}

pub fn Month.short_by(self, day: Int) -> Chance {
  @chance_that(balances => balances[..day + 1].any(balance => balance < 0))
}

pub fn Month.short_with(self, extra: Int) -> Chance {
  @chance_that(balances => balances.any(balance => balance + extra < 0))
}

// Adds a cent at a time until the risk is met.
pub fn Month.cushion(self, risk: Risk) -> Int {
  outcomes = @outcomes()
  all_weight = outcomes.sum(outcome => outcome.weight)
  var extra = 0
  loop {
    short_weight = outcomes.sum(outcome => {
      if outcome.balances.any(balance => balance + extra < 0) { outcome.weight } else { 0 }
    })

    if 12 * short_weight <= risk * all_weight { return extra }
    extra += 1
  }
}

// Tries each movable bill on each day from its last date to its latest.
pub fn Month.best_to_postpone(self, risk: Risk) -> Int? {
  var best: Int? = none, best_score = @score(risk)
  for index, item in @items {
    latest = item.latest_day() else continue
    for day in 1..=latest {
      if item.days.any(((due, _)) => due > day) { continue }

      // Keeping the weights keeps the scores on one scale.
      var moved = copy self
      moved.items[index].days = item.days.map(((_, weight)) => (DayNumber(day), weight))
      score = moved.score(risk)
      if score < best_score {
        best = index
        best_score = score
      }
    }
  }

  best
}

fn Month.score(self, risk: Risk) -> (Int, Int) {
  short_weight = @outcomes().sum(outcome => {
    if outcome.balances.any(balance => balance < 0) { outcome.weight } else { 0 }
  })

  (short_weight, @cushion(risk))
}
