// A plan's month, as the things that may happen in the order that they would.
import time { Date }
import ./plan { Entry, Plan }
import ./spread { Point }

// One of the dates on which an entry may land. `entry` is its position in the plan, and `changes`
// has what it may do to the balance, with the ways to have both that amount and this date.
pub data Landing { entry: Size, changes: List<Point> }

// The balance is counted at the start, which has no date, and at the end of each day.
pub type Step = may_land(Landing) | count(Date?)

pub fn Step.may_land_entry(self, entry: Size) -> Bool {
  self is :may_land(landing) and landing.entry == entry
}

pub data Timeline { entry_count: Size, steps: List<Step> }
  where every step in steps {
    if step is :may_land(landing) { landing.entry < entry_count }
  }

// Days on which nothing can land are left out, since the balance stays as it was.
pub fn Timeline.of(plan: Plan) -> Timeline {
  var landings = Map<Date, List<Landing>>()
  for index, entry in plan.entries {
    for date in entry.dates {
      changes = entry.amounts.map(amount => {
        Point { cents: entry.kind.sign * amount.value, ways: amount.ways.mul(date.ways) }
      })

      landings.get_or_insert(date.value, []).push(Landing { entry: index, changes })
    }
  }

  var steps: List<Step> = [:count(none)]
  for date in landings.keys().sorted() {
    for landing in landings[date] { steps.push(:may_land(landing)) }
    steps.push(:count(date))
  }

  Timeline { entry_count: plan.entries.size, steps }
}
