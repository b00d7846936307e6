// Carries every possible balance forward, to find when the money first runs out.
import big { Nat }
import time { Date }
import ./branches { Branches }
import ./chance { Chance }
import ./spread { total_ways }
import ./timeline { Timeline }

// The chances of being below zero for the first time at the end of a day, and of having been by
// then. The start of the month has no date.
pub data Day { date: Date?, first_short: Chance, short_by_then: Chance }

pub fn days(timeline: Timeline, cash: Int) -> List<Day> {
  var ways_left = ways_by_entry(timeline)
  all_ways = product(ways_left)

  var branches = Branches.new(timeline.entry_count, cash)
  var found = List<Day>(), short_ways = Nat.zero()
  for step in timeline.steps {
    match step {
      :may_land(landing) => {
        branches.land(landing)
        edit left = ways_left[landing.entry]
        left = left.checked_sub(total_ways(landing.changes)) else panic("these are among its ways")
        if left.is_zero() { branches.insist_on(landing.entry) }
      }
      :count(date) => {
        ways = remove_short(edit branches, ways_left)
        short_ways = short_ways.add(ways)
        found.push(Day {
          date,
          first_short: Chance { ways, out_of: all_ways },
          short_by_then: Chance { ways: short_ways, out_of: all_ways },
        })
      }
    }
  }

  // What's left never ran short, and has had every entry land.
  var accounted_for = short_ways
  for landed, spread in branches.spreads {
    if landed.has(false) { panic("an entry never landed") }
    accounted_for = accounted_for.add(total_ways(spread.points))
  }

  if accounted_for != all_ways { panic("an outcome was lost or counted twice") }
  found
}

// Takes out the balances that are below zero, so that they can neither recover nor be counted
// again. Returns how many of the whole month's ways begin with one of them.
fn remove_short(edit branches: Branches, ways_left: [Nat]) -> Nat {
  var short_ways = Nat.zero()
  for landed, edit spread in branches.spreads {
    var ways = spread.remove_negative()
    for entry, left in ways_left {
      if not landed[entry] { ways = ways.mul(left) }
    }

    short_ways = short_ways.add(ways)
  }

  short_ways
}

fn ways_by_entry(timeline: Timeline) -> List<Nat> {
  var ways = List.filled(timeline.entry_count, Nat.zero())
  for step in timeline.steps {
    if step is :may_land(landing) {
      ways[landing.entry] = ways[landing.entry].add(total_ways(landing.changes))
    }
  }

  ways
}

fn product(factors: [Nat]) -> Nat {
  var product = Nat.from_u64(1)
  for factor in factors { product = product.mul(factor) }
  product
}
