// A plan's month, as the things that may happen in the order that they would.
import time { Date }
import ./chance { Chance }
import ./plan { Entry, Plan }
import ./spread { Point, Purse }

// One of the dates on which an entry may land. `entry` is its position in the plan, and `changes`
// has what it may do to the balance, with the ways to have both that amount and this date.
pub data Landing { entry: Size, changes: List<Point> }

// The balance is counted at the start, which has no date, and at the end of each day.
pub type Step = may_land(Landing) | count(Date?)

pub fn Step.may_land_entry(self, entry: Size) -> Bool {
  self is :may_land(landing) and landing.entry == entry
}

pub data Timeline { entry_count: Size, steps: List<Step> }
  where every step in steps {
    if step is :may_land(landing) { landing.entry < entry_count }
  }

// What the chances mean. This lives through the steps in every possible way, with no merging, and
// counts the ways that end short. An entry can land only while it's `to_come`, and an outcome
// counts only if nothing is left to come, so each entry lands exactly once.
pub spec fn ways_to_end_short(steps: [Step], to_come: [Bool], purse: Purse) -> Int {
  step = steps.first() else return if purse.is_short() and not to_come.has(true) { 1 } else { 0 }
  match step {
    :count(_) => ways_to_end_short(steps[1..], to_come, purse.counted())
    :may_land(landing) => {
      if_not_now = ways_to_end_short(steps[1..], to_come, purse)
      if to_come.get(landing.entry) != true { return if_not_now }
      others = to_come.with_item_at(landing.entry, false)
      if_not_now + landing.changes.sum(change => {
        change.ways.value() * ways_to_end_short(steps[1..], others, purse.plus(change.cents))
      })
    }
  }
}

pub spec fn Timeline.ways_for(self, purse: Purse) -> Int {
  ways_to_end_short(@steps, range_list(0, @entry_count).map(_ => true), purse)
}

pub spec fn Timeline.short_ways(self, cash: Int) -> Int {
  @ways_for(Purse { cash, has_dipped: false })
}

// A purse that has already dipped ends short in every outcome, so this counts them all.
pub spec fn Timeline.all_ways(self) -> Int { @ways_for(Purse { cash: 0, has_dipped: true }) }

pub spec fn Timeline.meets_risk(self, cash: Int, risk: Chance) -> Bool {
  @short_ways(cash) * risk.out_of.value() <= risk.ways.value() * @all_ways()
}

// Days on which nothing can land are left out, since the balance stays as it was.
pub fn Timeline.of(plan: Plan) -> Timeline {
  var landings = Map<Date, List<Landing>>()
  for index, entry in plan.entries {
    for date in entry.dates {
      changes = entry.amounts.map(amount => {
        Point { cents: entry.kind.sign * amount.value, ways: amount.ways.mul(date.ways) }
      })

      landings.get_or_insert(date.value, []).push(Landing { entry: index, changes })
    }
  }

  var steps: List<Step> = [:count(none)]
  for date in landings.keys().sorted() {
    for landing in landings[date] { steps.push(:may_land(landing)) }
    steps.push(:count(date))
  }

  Timeline { entry_count: plan.entries.size, steps }
}
