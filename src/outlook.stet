// How a month looks as a whole: its chance of running short, and the cushion that it needs.
//
// Both follow from how far the balance may dip below the opening cash, which dips.stet finds.
part proofs/outlook

import big { Nat }
import ./chance { Chance }
import ./dips { are_dips_of, lowest_points }
import ./meaning { Household, end }
import ./plan { Plan }
import ./reckoning
import ./room { Room }
import ./spread { Point, Purse, Spread, all_ways, total_ways, ways_short }
import ./timeline { Timeline }

// `cushion` is the extra opening cash that's needed, in cents.
pub data Outlook { short: Chance, cushion: Int, short_with_cushion: Chance }

pub fn Outlook.bytes(self) -> Size { @short.bytes() + @short_with_cushion.bytes() }

// The chances are exact. The cushion is enough, and nothing less would be.
pub spec fn Outlook.is_true_of(self, household: Household, risk: Chance) -> Bool {
  household.has_chance(@short, household.ways_short_with(0))
    and household.has_chance(@short_with_cushion, household.ways_short_with(@cushion))
    and @cushion >= 0
    and household.meets_risk(@cushion, risk)
    and every less in 0..@cushion { not household.meets_risk(less, risk) }
}

pub fn Outlook.of_plan(plan: Plan, risk: Chance, room: Room) -> Outlook {
  claim if succeeds { result.is_true_of(Household.of(plan), risk) }

  // A family that's told that it needs nothing isn't running more risk than it chose.
  claim if succeeds { (result.cushion == 0) == not risk.is_below(result.short) }

  var left = room
  timeline = Timeline.of(plan, edit left)
  dips = lowest_points(timeline, left)
  proof dips_are_true(dips.points, timeline, Household.of(plan))
  cushion = smallest_cushion(dips, plan.cash, risk)
  Outlook {
    short: chance_short(dips, plan.cash),
    cushion,
    short_with_cushion: chance_short(dips, plan.cash + cushion),
  }
}

fn chance_short(dips: Spread, cash: Int) -> Chance {
  claim result.ways.value() == ways_short(dips.points, Purse { cash, has_dipped: false })
  claim result.out_of.value() == all_ways(dips.points)

  var ways = Nat.zero()
  for dip in dips.points {
    if cash + dip.cents < 0 { ways = ways.add(dip.ways) }
  }

  Chance { ways, out_of: total_ways(dips.points) }
}

// Leaves the deepest dips uncovered for as long as the risk allows, and covers the next one.
fn smallest_cushion(dips: Spread, cash: Int, risk: Chance) -> Int {
  claim result >= 0 and dips_meet_risk(dips.points, cash + result, risk)
  claim every less in 0..result { not dips_meet_risk(dips.points, cash + less, risk) }

  allowed = risk.ways.mul(total_ways(dips.points))
  var uncovered = Nat.zero()
  for at, dip in dips.points {
    invariant uncovered.value() == all_ways(dips.points[..at])
    invariant uncovered.value() * risk.out_of.value() <= allowed.value()

    uncovered = uncovered.add(dip.ways)
    if uncovered.mul(risk.out_of).compare(allowed) > 0 {
      cushion = max(0, -(cash + dip.cents))
      proof split_at(dips.points, at, cash + cushion)
      prove every less in 0..cushion { not dips_meet_risk(dips.points, cash + less, risk) } by {
        split_at(dips.points, at, cash + less)
      }

      return cushion
    }
  }

  0
}

spec fn dips_meet_risk(dips: [Point], cash: Int, risk: Chance) -> Bool {
  ways_short(dips, Purse { cash, has_dipped: false }) * risk.out_of.value()
    <= risk.ways.value() * all_ways(dips)
}
