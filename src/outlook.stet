// How a month looks as a whole: its chance of running short, and the cushion that it needs.
//
// Both follow from how far the balance dips below the opening cash. Working from the last day back
// to the first finds every possible dip in one pass, whatever the cash is.
import big { Nat }
import ./branches { Branches }
import ./chance { Chance }
import ./meaning { Household }
import ./plan { Plan }
import ./reckoning
import ./room { Room }
import ./spread { Point, Purse, Spread, all_ways, total_ways, ways_short }
import ./timeline { Step, Timeline, ways_to_end_short }

// `cushion` is the extra opening cash that's needed, in cents.
pub data Outlook { short: Chance, cushion: Int, short_with_cushion: Chance }

pub fn Outlook.bytes(self) -> Size { @short.bytes() + @short_with_cushion.bytes() }

// The chances are exact. The cushion is enough, and nothing less would be.
pub spec fn Outlook.is_true_of(self, household: Household, risk: Chance) -> Bool {
  household.has_chance(@short, household.ways_short_with(0))
    and household.has_chance(@short_with_cushion, household.ways_short_with(@cushion))
    and @cushion >= 0
    and household.meets_risk(@cushion, risk)
    and every less in 0..@cushion { not household.meets_risk(less, risk) }
}

pub fn Outlook.of_plan(plan: Plan, risk: Chance, room: Room) -> Outlook {
  claim if succeeds { result.is_true_of(Household.of(plan), risk) }

  var left = room
  timeline = Timeline.of(plan, edit left)
  outlook = Outlook.of(timeline, plan.cash, risk, left)
  spec household = Household.of(plan)
  proof reckoning.same_all_ways(timeline, household.entries)
  prove every extra in 0..=outlook.cushion {
    timeline.short_ways(plan.cash + extra) == household.ways_short_with(extra)
  } by {
    reckoning.same_short_ways(timeline, household.entries, plan.cash + extra)
  }

  outlook
}

pub fn Outlook.of(timeline: Timeline, cash: Int, risk: Chance, room: Room) -> Outlook {
  // The chances are exact.
  claim if succeeds { result.short.ways.value() == timeline.short_ways(cash) }
  claim if succeeds { result.short.out_of.value() == timeline.all_ways() }
  claim if succeeds {
    result.short_with_cushion.ways.value() == timeline.short_ways(cash + result.cushion)
  }

  claim if succeeds {
    result.short_with_cushion.out_of.value() == timeline.all_ways()
  }

  // The cushion is enough, and nothing less would be.
  claim if succeeds {
    result.cushion >= 0 and timeline.meets_risk(cash + result.cushion, risk)
  }

  claim if succeeds {
    every less in 0..result.cushion { not timeline.meets_risk(cash + less, risk) }
  }

  // A family that's told that it needs nothing isn't running more risk than it chose.
  claim if succeeds { (result.cushion == 0) == not risk.is_below(result.short) }

  dips = lowest_points(timeline, room)
  cushion = smallest_cushion(dips, cash, risk)
  Outlook {
    short: chance_short(dips, cash),
    cushion,
    short_with_cushion: chance_short(dips, cash + cushion),
  }
}

// The lowest balance that the month reaches, if it starts from zero.
fn lowest_points(timeline: Timeline, room: Room) -> Spread {
  claim if succeeds {
    every purse: Purse { ways_short(result.points, purse) == timeline.ways_for(purse) }
  }

  var branches = Branches.new(timeline.entry_count, 0)
  for at, step in reverse timeline.steps {
    invariant agrees_from(at, timeline, branches)

    match step {
      :may_land(landing) => {
        branches.land(landing, room)

        // Looking from the end finds a range's day before at once, however late in the month it is.
        previous =
          timeline.steps[..at].find_last_where(earlier => earlier.may_land_entry(landing.entry))
        if previous is none { branches.insist_on(landing.entry) }
      }
      // The lowest balance from here on is never above the one that's counted here.
      :count(_) => branches.cap_at_zero()
    }
  }

  branches.spreads.swap_remove(List.filled(timeline.entry_count, true))
    else panic("every entry has a date")
}

fn chance_short(dips: Spread, cash: Int) -> Chance {
  claim result.ways.value() == ways_short(dips.points, Purse { cash, has_dipped: false })
  claim result.out_of.value() == all_ways(dips.points)

  var ways = Nat.zero()
  for dip in dips.points {
    if cash + dip.cents < 0 { ways = ways.add(dip.ways) }
  }

  Chance { ways, out_of: total_ways(dips.points) }
}

// Leaves the deepest dips uncovered for as long as the risk allows, and covers the next one.
fn smallest_cushion(dips: Spread, cash: Int, risk: Chance) -> Int {
  claim result >= 0 and dips_meet_risk(dips.points, cash + result, risk)
  claim every less in 0..result { not dips_meet_risk(dips.points, cash + less, risk) }

  allowed = risk.ways.mul(total_ways(dips.points))
  var uncovered = Nat.zero()
  for at, dip in dips.points {
    invariant uncovered.value() == all_ways(dips.points[..at])
    invariant uncovered.value() * risk.out_of.value() <= allowed.value()

    uncovered = uncovered.add(dip.ways)
    if uncovered.mul(risk.out_of).compare(allowed) > 0 {
      cushion = max(0, -(cash + dip.cents))
      proof split_at(dips.points, at, cash + cushion)
      prove every less in 0..cushion { not dips_meet_risk(dips.points, cash + less, risk) } by {
        split_at(dips.points, at, cash + less)
      }

      return cushion
    }
  }

  0
}

spec fn dips_meet_risk(dips: [Point], cash: Int, risk: Chance) -> Bool {
  ways_short(dips, Purse { cash, has_dipped: false }) * risk.out_of.value()
    <= risk.ways.value() * all_ways(dips)
}

// Cash that covers a dip covers all the shallower ones, and cash that doesn't covers none deeper.
proof fn split_at(dips: [Point], at: Int, cash: Int) {
  require spread.is_rising(dips) and 0 <= at < dips.size
  claim if cash + dips[at].cents >= 0 {
    ways_short(dips, Purse { cash, has_dipped: false }) <= all_ways(dips[..at])
  } else {
    ways_short(dips, Purse { cash, has_dipped: false }) >= all_ways(dips[..at + 1])
  }
}

// Whether every entry that doesn't land in the later steps has a date in the earlier ones.
spec fn is_possible(earlier: [Step], landed: [Bool]) -> Bool {
  every entry, has_landed in landed {
    has_landed or earlier.any(step => step is :may_land(landing) and landing.entry == entry)
  }
}

// Going backward, the entries that have landed are those that would be to come going forward.
spec fn agrees_from(at: Int, timeline: Timeline, branches: Branches) -> Bool {
  0 <= at <= timeline.steps.size and every landed: List<Bool> {
    if landed.size == timeline.entry_count and is_possible(timeline.steps[..at], landed) {
      every purse: Purse {
        ways_short(branches.points(landed), purse)
          == ways_to_end_short(timeline.steps[at..], landed, purse)
      }
    }
  }
}
