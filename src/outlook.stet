// How a month looks as a whole: its chance of running short, and the cushion that it needs.
//
// Both follow from how far the balance dips below the opening cash. Working from the last day back
// to the first finds every possible dip in one pass, whatever the cash is. The balance is only
// counted before pay and at the end, and an entry lands just once between two counts.
part proofs/outlook

import big { Nat }
import ./backlog {
  Backlog, adding_is_alike, alike_after, are_alike, count_is_needless, in_front, may_come_after,
  only_falls_until_counted,
}
import ./branches { Branches }
import ./chance { Chance }
import ./meaning { Household, end }
import ./plan { Plan }
import ./reckoning { Progress }
import ./room { Room }
import ./spread { Point, Purse, Spread, all_ways, total_ways, ways_short }
import ./timeline { Landing, Step, Timeline, ways_to_end_short }

// `cushion` is the extra opening cash that's needed, in cents.
pub data Outlook { short: Chance, cushion: Int, short_with_cushion: Chance }

pub fn Outlook.bytes(self) -> Size { @short.bytes() + @short_with_cushion.bytes() }

// The chances are exact. The cushion is enough, and nothing less would be.
pub spec fn Outlook.is_true_of(self, household: Household, risk: Chance) -> Bool {
  household.has_chance(@short, household.ways_short_with(0))
    and household.has_chance(@short_with_cushion, household.ways_short_with(@cushion))
    and @cushion >= 0
    and household.meets_risk(@cushion, risk)
    and every less in 0..@cushion { not household.meets_risk(less, risk) }
}

pub fn Outlook.of_plan(plan: Plan, risk: Chance, room: Room) -> Outlook {
  claim if succeeds { result.is_true_of(Household.of(plan), risk) }

  var left = room
  timeline = Timeline.of(plan, edit left)
  outlook = Outlook.of(timeline, plan.cash, risk, left)
  spec household = Household.of(plan)
  proof reckoning.same_all_ways(timeline, household.entries)
  prove every extra in 0..=outlook.cushion {
    timeline.short_ways(plan.cash + extra) == household.ways_short_with(extra)
  } by {
    reckoning.same_short_ways(timeline, household.entries, plan.cash + extra)
  }

  outlook
}

pub fn Outlook.of(timeline: Timeline, cash: Int, risk: Chance, room: Room) -> Outlook {
  // The chances are exact.
  claim if succeeds { result.short.ways.value() == timeline.short_ways(cash) }
  claim if succeeds { result.short.out_of.value() == timeline.all_ways() }
  claim if succeeds {
    result.short_with_cushion.ways.value() == timeline.short_ways(cash + result.cushion)
  }

  claim if succeeds {
    result.short_with_cushion.out_of.value() == timeline.all_ways()
  }

  // The cushion is enough, and nothing less would be.
  claim if succeeds {
    result.cushion >= 0 and timeline.meets_risk(cash + result.cushion, risk)
  }

  claim if succeeds {
    every less in 0..result.cushion { not timeline.meets_risk(cash + less, risk) }
  }

  // A family that's told that it needs nothing isn't running more risk than it chose.
  claim if succeeds { (result.cushion == 0) == not risk.is_below(result.short) }

  dips = lowest_points(timeline, room)
  cushion = smallest_cushion(dips, cash, risk)
  Outlook {
    short: chance_short(dips, cash),
    cushion,
    short_with_cushion: chance_short(dips, cash + cushion),
  }
}

// The lowest balance that the month reaches, if it starts from zero.
fn lowest_points(timeline: Timeline, room: Room) -> Spread {
  claim if succeeds {
    every purse: Purse { ways_short(result.points, purse) == timeline.ways_for(purse) }
  }

  var branches = Branches.new(timeline.entry_count, 0), backlog = Backlog.empty()
  var may_be_lowest = true  // whether pay or the month's end comes before the next count
  spec var made: List<Step> = []
  for at, step in reverse timeline.steps {
    invariant agrees_from(at, timeline, branches, made)
    invariant are_alike(timeline.steps[at..], in_front(backlog.landings, made), end)
    invariant every landing in backlog.landings { may_land_in(timeline.steps[..at], landing.entry) }
    invariant may_be_lowest or only_falls_until_counted(timeline.steps[at..], end)
    invariant ends_with_count(made)
      or (at == timeline.steps.size
        and made.is_empty()
        and may_be_lowest
        and backlog.landings.is_empty())

    spec later = timeline.steps[at + 1..]
    prove timeline.steps[at..] == [step] + later
    proof alike_after(step, later, in_front(backlog.landings, made), end)
    match step {
      :may_land(landing) => {
        spec before = backlog
        backlog.add(landing)
        proof adding_is_alike(landing, before.landings, backlog.landings, made, end)
        if landing.may_raise() { may_be_lowest = true }

        // Looking from the end finds a range's day before at once, however late in the month it is.
        previous =
          timeline.steps[..at].find_last_where(earlier => earlier.may_land_entry(landing.entry))
        if previous is none {
          beside_backlog = room.without(backlog.bytes())
          joined = backlog.remove(backlog.landings.size - 1)
          branches.land(joined, beside_backlog)
          branches.insist_on(landing.entry)
          proof may_come_after(joined, backlog.landings, made, end)
          spec made = [:may_land(joined)] + made
        }
      }
      :count(_) if may_be_lowest => {
        beside_backlog = room.without(backlog.bytes())
        for done, landing in backlog.landings {
          invariant agrees_from(at, timeline, branches, in_front(backlog.landings[..done], made))

          spec before = branches
          branches.land(landing, beside_backlog)
          proof agrees_after(
            landing,
            at,
            timeline,
            before,
            branches,
            in_front(backlog.landings[..done], made),
          )
          prove in_front(backlog.landings[..done + 1], made)
            == [:may_land(landing)] + in_front(backlog.landings[..done], made)
        }

        // The lowest balance from here on is never above the one that's counted here.
        branches.cap_at_zero()
        spec made = [step] + in_front(backlog.landings, made)
        backlog = Backlog.empty()
        may_be_lowest = false
      }
      :count(_) => {
        proof count_is_needless(step, later, end)
      }
    }
  }

  proof alike_end_short(timeline, made)
  branches.spreads.swap_remove(List.filled(timeline.entry_count, true))
    else panic("every entry has a date")
}

fn chance_short(dips: Spread, cash: Int) -> Chance {
  claim result.ways.value() == ways_short(dips.points, Purse { cash, has_dipped: false })
  claim result.out_of.value() == all_ways(dips.points)

  var ways = Nat.zero()
  for dip in dips.points {
    if cash + dip.cents < 0 { ways = ways.add(dip.ways) }
  }

  Chance { ways, out_of: total_ways(dips.points) }
}

// Leaves the deepest dips uncovered for as long as the risk allows, and covers the next one.
fn smallest_cushion(dips: Spread, cash: Int, risk: Chance) -> Int {
  claim result >= 0 and dips_meet_risk(dips.points, cash + result, risk)
  claim every less in 0..result { not dips_meet_risk(dips.points, cash + less, risk) }

  allowed = risk.ways.mul(total_ways(dips.points))
  var uncovered = Nat.zero()
  for at, dip in dips.points {
    invariant uncovered.value() == all_ways(dips.points[..at])
    invariant uncovered.value() * risk.out_of.value() <= allowed.value()

    uncovered = uncovered.add(dip.ways)
    if uncovered.mul(risk.out_of).compare(allowed) > 0 {
      cushion = max(0, -(cash + dip.cents))
      proof split_at(dips.points, at, cash + cushion)
      prove every less in 0..cushion { not dips_meet_risk(dips.points, cash + less, risk) } by {
        split_at(dips.points, at, cash + less)
      }

      return cushion
    }
  }

  0
}

spec fn dips_meet_risk(dips: [Point], cash: Int, risk: Chance) -> Bool {
  ways_short(dips, Purse { cash, has_dipped: false }) * risk.out_of.value()
    <= risk.ways.value() * all_ways(dips)
}

// Cash that covers a dip covers all the shallower ones, and cash that doesn't covers none deeper.
proof fn split_at(dips: [Point], at: Int, cash: Int) {
  require spread.is_rising(dips) and 0 <= at < dips.size
  claim if cash + dips[at].cents >= 0 {
    ways_short(dips, Purse { cash, has_dipped: false }) <= all_ways(dips[..at])
  } else {
    ways_short(dips, Purse { cash, has_dipped: false }) >= all_ways(dips[..at + 1])
  }
}
