// Carries every possible balance forward, to find when the money first runs out.
part proofs/forecast

import big { Nat }
import time { Date }
import ./branches { Branches, Rest, ways_if_landed }
import ./chance { Chance }
import ./meaning { Household, day_of, end, start }
import ./plan { Plan }
import ./reckoning { Progress, ways_ahead, ways_in_step, ways_to_finish, ways_to_land }
import ./room { Room }
import ./spread { Point, Purse, total_ways, ways_from, ways_short }
import ./timeline { Landing, Step, Timeline, is_in_order }

// The chances of being below zero for the first time at the end of a day, and of having been by
// then. The start of the month has no date.
pub data Day { date: Date?, first_short: Chance, short_by_then: Chance }

pub fn Day.bytes(self) -> Size { @first_short.bytes() + @short_by_then.bytes() }

// The ways to be first short on any of the listed days up to `last_day`.
pub spec fn first_short_by(listed: [Day], last_day: Int) -> Int {
  listed.sum(day => if day_of(day.date) <= last_day { day.first_short.ways.value() } else { 0 })
}

pub spec fn is_by_date(listed: [Day]) -> Bool {
  every j in 0..listed.size {
    every i in 0..j { day_of(listed[i].date) < day_of(listed[j].date) }
  }
}

// To be first short on a day is to be short by then, and not by the day before.
pub spec fn Day.is_true_of(self, household: Household) -> Bool {
  by_then = household.ways_short_by(day_of(@date))
  by_the_day_before = household.ways_short_by(day_of(@date) - 1)
  household.has_chance(@short_by_then, by_then)
    and household.has_chance(@first_short, by_then - by_the_day_before)
}

// The days are in order, each has its exact chances, and no day on which the household could first
// be short is left out. So they add up to the month.
pub spec fn are_days_of(listed: [Day], household: Household) -> Bool {
  is_by_date(listed)
    and (every day in listed { day.is_true_of(household) })
    and every last_day in start..=end {
      first_short_by(listed, last_day) == household.ways_short_by(last_day)
    }
}

pub fn days_of_plan(plan: Plan, room: Room) -> List<Day> {
  claim if succeeds { are_days_of(result, Household.of(plan)) }

  var left = room
  timeline = Timeline.of(plan, edit left)
  found = days(timeline, plan.cash, left)
  proof days_are_true(found, timeline, Household.of(plan))
  found
}

fn days(timeline: Timeline, cash: Int, room: Room) -> List<Day> {
  claim if succeeds {
    is_tally(result, ways_to_finish(timeline.steps, Progress.at_start(timeline, 0, end).landed))
  }

  claim if succeeds {
    every last_day: Int {
      first_short_by(result, last_day)
        == ways_ahead(timeline.steps, Progress.at_start(timeline, cash, last_day))
    }
  }

  var ways_left = ways_by_entry(timeline)
  all_ways = product(ways_left)

  proof product_of_all(ways_left, timeline.steps, Progress.at_start(timeline, 0, end).landed)

  var branches = Branches.new(timeline.entry_count, cash)
  var found = List<Day>(), short_ways = Nat.zero(), beside_days = room
  for at, step in timeline.steps {
    invariant are_ways_left(ways_left, timeline.steps[at..])
    invariant is_tally(found, all_ways.value()) and short_ways.value() == all_first_short(found)
    invariant every day in found {
      every later in timeline.steps[at..] { day_of(day.date) < later.day() }
    }

    // Each way to dip has either been found, or lies ahead of a balance that's being carried.
    invariant every last_day: Int {
      first_short_by(found, last_day)
          + branches.ways_to_dip_in(Rest { steps: timeline.steps[at..], last_day })
        == ways_ahead(timeline.steps, Progress.at_start(timeline, cash, last_day))
    }

    spec steps = timeline.steps[at..]
    spec before = branches
    prove is_in_order(steps) and steps[1..] == timeline.steps[at + 1..]
    match step {
      :may_land(landing) => {
        branches.land(landing, beside_days)
        spec after_landing = branches
        edit left = ways_left[landing.entry]
        left = left.checked_sub(total_ways(landing.changes)) else panic("these are among its ways")
        if left.is_zero() { branches.insist_on(landing.entry) }
        proof ways_left_after(steps)
        prove every last_day: Int {
          branches.ways_to_dip_in(Rest { steps: steps[1..], last_day })
            == before.ways_to_dip_in(Rest { steps, last_day })
        } by {
          past_landing(before, steps, landing, last_day)
          if ways_to_land(steps[1..], landing.entry) == 0 {
            waiting_is_hopeless(after_landing, Rest { steps: steps[1..], last_day }, landing.entry)
          }
        }
      }
      :count(date) => {
        proof ways_left_after(steps)
        bytes_before = branches.bytes()
        ways = remove_short(edit branches, ways_left)
        branches.repack(bytes_before)
        prove every last_day: Int {
          before.ways_to_dip_in(Rest { steps, last_day })
            == branches.ways_to_dip_in(Rest { steps: steps[1..], last_day })
              + if day_of(date) <= last_day { ways.value() } else { 0 }
        } by {
          past_count(before, branches, steps, ways_left, last_day)
        }

        short_ways = short_ways.add(ways)
        day = Day {
          date,
          first_short: Chance { ways, out_of: all_ways },
          short_by_then: Chance { ways: short_ways, out_of: all_ways },
        }

        beside_days.hold(day.bytes())
        found.push(day)
      }
    }
  }

  prove every last_day: Int { branches.ways_to_dip_in(Rest { steps: [], last_day }) == 0 } by {
    no_dips_after(branches, Rest { steps: [], last_day })
  }

  // What's left never ran short, and has had every entry land.
  var accounted_for = short_ways
  for landed, spread in branches.spreads {
    if landed.has(false) { panic("an entry never landed") }
    accounted_for = accounted_for.add(total_ways(spread.points))
  }

  if accounted_for != all_ways { panic("an outcome was lost or counted twice") }
  found
}

// Takes out the balances that are below zero, so that they can neither recover nor be counted
// again. Returns how many of the whole month's ways begin with one of them.
fn remove_short(edit branches: Branches, ways_left: [Nat]) -> Nat {
  claim result.value() == ways_below_zero(old branches, ways_left)
  claim keeps_the_rest(old branches, branches)

  var short_ways = Nat.zero()
  for landed, edit spread in branches.spreads {
    short_ways = short_ways.add(in_whole_month(spread.remove_negative(), landed, ways_left))
  }

  short_ways
}

// Multiplies a branch's ways by those of the entries that it's still waiting for.
fn in_whole_month(take so_far: Nat, landed: [Bool], ways_left: [Nat]) -> Nat {
  claim result.value() == old so_far.value() * product_left(ways_left, landed)

  var ways = so_far
  for entry, has_landed in landed {
    invariant ways.value() == old so_far.value() * product_left(ways_left, landed[..entry])

    if not has_landed { ways = ways.mul(ways_left[entry]) }
  }

  ways
}

fn ways_by_entry(timeline: Timeline) -> List<Nat> {
  claim result.size == timeline.entry_count and are_ways_left(result, timeline.steps)

  var ways = List.filled(timeline.entry_count, Nat.zero())
  for at, step in timeline.steps {
    invariant ways.size == timeline.entry_count and are_ways_left(ways, timeline.steps[..at])

    proof ways_left_before(timeline.steps, at)
    if step is :may_land(landing) {
      ways[landing.entry] = ways[landing.entry].add(total_ways(landing.changes))
    }
  }

  ways
}

fn product(factors: [Nat]) -> Nat {
  claim result.value() == product_of(factors)

  var product = Nat.from_u64(1)
  for factor in factors { product = product.mul(factor) }
  product
}
