// Carries every possible balance forward, to find when the money first runs out.
part proofs/forecast

import big { Nat }
import time { Date }
import ./carried { Carried, begin_by, too_late_to_dip }
import ./chance { Chance }
import ./meaning { Household, day_of, end, start }
import ./plan { Plan }
import ./reckoning { Progress, ways_ahead, ways_to_finish }
import ./room { Room }
import ./timeline { Timeline }

// The chances of being below zero for the first time at the end of a day, and of having been by
// then. The start of the month has no date.
pub data Day { date: Date?, first_short: Chance, short_by_then: Chance }

pub fn Day.bytes(self) -> Size { @first_short.bytes() + @short_by_then.bytes() }

// The ways to be first short on any of the listed days up to `last_day`.
pub spec fn first_short_by(listed: [Day], last_day: Int) -> Int {
  listed.sum(day => if day_of(day.date) <= last_day { day.first_short.ways.value() } else { 0 })
}

pub spec fn is_by_date(listed: [Day]) -> Bool {
  every j in 0..listed.size {
    every i in 0..j { day_of(listed[i].date) < day_of(listed[j].date) }
  }
}

// To be first short on a day is to be short by then, and not by the day before.
pub spec fn Day.is_true_of(self, household: Household) -> Bool {
  by_then = household.ways_short_by(day_of(@date))
  by_the_day_before = household.ways_short_by(day_of(@date) - 1)
  household.has_chance(@short_by_then, by_then)
    and household.has_chance(@first_short, by_then - by_the_day_before)
}

// The days are in order, each has its exact chances, and no day on which the household could first
// be short is left out. So they add up to the month.
pub spec fn are_days_of(listed: [Day], household: Household) -> Bool {
  is_by_date(listed)
    and (every day in listed { day.is_true_of(household) })
    and every last_day in start..=end {
      first_short_by(listed, last_day) == household.ways_short_by(last_day)
    }
}

pub fn days_of_plan(plan: Plan, room: Room) -> List<Day> {
  claim if succeeds { are_days_of(result, Household.of(plan)) }

  var left = room
  timeline = Timeline.of(plan, edit left)
  found = days(timeline, plan.cash, left)
  proof days_are_true(found, timeline, Household.of(plan))
  found
}

fn days(timeline: Timeline, cash: Int, room: Room) -> List<Day> {
  claim if succeeds {
    is_tally(result, ways_to_finish(timeline.steps, Progress.at_start(timeline, 0, end).landed))
  }

  claim if succeeds {
    every last_day: Int {
      first_short_by(result, last_day)
        == ways_ahead(timeline.steps, Progress.at_start(timeline, cash, last_day))
    }
  }

  var carried = Carried.at_start(timeline, cash)
  var found = List<Day>(), short_ways = Nat.zero(), beside_days = room
  all_ways = carried.all_ways
  prove every last_day: Int {
    if last_day < start {
      ways_ahead(timeline.steps, Progress.at_start(timeline, cash, last_day)) == 0
    }
  } by {
    too_late_to_dip(timeline.steps, Progress.at_start(timeline, cash, last_day))
  }

  for at, step in timeline.steps {
    invariant carried.is_before(timeline.steps[at..])
    invariant is_tally(found, all_ways.value()) and short_ways.value() == all_first_short(found)
    invariant every day in found {
      every later in timeline.steps[at..] { day_of(day.date) < later.day() }
    }

    // The days that are over are settled, and the rest follow from what's being carried.
    invariant every last_day: Int {
      ways_ahead(timeline.steps, Progress.at_start(timeline, cash, last_day))
        == if begin_by(timeline.steps[at..], last_day) {
          carried.ways_to_dip(timeline.steps[at..], last_day)
        } else {
          first_short_by(found, last_day)
        }
    }

    spec later = timeline.steps[at + 1..]
    prove timeline.steps[at..] == [step] + later and timeline.steps[at..][1..] == later
    match step {
      :may_land(landing) => carried.pass(landing, proof_only(later), beside_days)
      :count(date) => {
        by_then = carried.count(timeline.steps[at..], beside_days)
        gained = by_then.checked_sub(short_ways) else panic("a dip is never undone")
        ways = copy gained  // A difference keeps space for digits that `bytes` doesn't count.
        prove every last_day: Int {
          if day_of(date) <= last_day { first_short_by(found, last_day) == short_ways.value() }
        }

        short_ways = by_then
        day = Day {
          date,
          first_short: Chance { ways, out_of: all_ways },
          short_by_then: Chance { ways: short_ways, out_of: all_ways },
        }

        beside_days.hold(day.bytes())
        found.push(day)
      }
    }
  }

  if short_ways.add(carried.ways_never_short()) != all_ways {
    panic("an outcome was lost or counted twice")
  }

  found
}
