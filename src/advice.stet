// Which bill is best postponed.
import big { Nat }
import parallel
import time { Date }
import ./chance { Chance }
import ./outlook { Outlook }
import ./plan { Choice, Entry, Plan }
import ./timeline { Timeline }

// How the month would look if just this entry of the plan were paid on `date`.
pub data Postponement { entry: Size, date: Date, outlook: Outlook }

// Tries each movable bill on its latest date. An earlier date can't be better, since paying later
// never lowers a balance.
pub fn postponements(plan: Plan, risk: Chance) -> List<Postponement> {
  var moves = List<(Size, Date)>()
  for index, entry in plan.entries {
    if entry.movable_to is some(date) { moves.push((index, date)) }
  }

  parallel.map(moves, ((entry, date)) => {
    timeline = Timeline.of(postponed(plan, entry, date))
    Postponement { entry, date, outlook: Outlook.of(timeline, plan.cash, risk) }
  })
}

fn postponed(plan: Plan, index: Size, date: Date) -> Plan {
  var entries = copy plan.entries
  entries[index] = Entry {
    ..plan.entries[index],
    dates: [Choice { value: date, ways: Nat.from_u64(1) }],
    movable_to: none,
  }

  Plan { cash: plan.cash, risk: plan.risk, entries }
}

// Returns the position of the best option, or none if none is better than changing nothing.
pub fn best(options: [Postponement], unchanged: Outlook) -> Size? {
  var chosen: Size? = none, to_beat = unchanged
  for at, option in options {
    if option.outlook.is_better_than(to_beat) {
      chosen = at
      to_beat = option.outlook
    }
  }

  chosen
}
