// How a month looks as a whole: its chance of running short, and the cushion that it needs.
//
// Both follow from how far the balance dips below the opening cash. Working from the last day back
// to the first finds every possible dip in one pass, whatever the cash is. The balance is only
// counted before pay and at the end, and an entry lands just once between two counts.
part proofs/outlook

import big { Nat }
import ./backlog {
  Backlog, adding_is_alike, alike_after, are_alike, count_is_needless, in_front, may_come_after,
  only_falls_until_counted,
}
import ./branches { Branches }
import ./chance { Chance }
import ./meaning { Household, end }
import ./plan { Plan }
import ./reckoning { Progress, ways_ahead }
import ./room { Room }
import ./spread { Point, Purse, Spread, all_ways, total_ways, ways_short }
import ./timeline { Landing, Step, Timeline }

// `cushion` is the extra opening cash that's needed, in cents.
pub data Outlook { short: Chance, cushion: Int, short_with_cushion: Chance }

pub fn Outlook.bytes(self) -> Size { @short.bytes() + @short_with_cushion.bytes() }

// The chances are exact. The cushion is enough, and nothing less would be.
pub spec fn Outlook.is_true_of(self, household: Household, risk: Chance) -> Bool {
  household.has_chance(@short, household.ways_short_with(0))
    and household.has_chance(@short_with_cushion, household.ways_short_with(@cushion))
    and @cushion >= 0
    and household.meets_risk(@cushion, risk)
    and every less in 0..@cushion { not household.meets_risk(less, risk) }
}

pub fn Outlook.of_plan(plan: Plan, risk: Chance, room: Room) -> Outlook {
  claim if succeeds { result.is_true_of(Household.of(plan), risk) }

  // A family that's told that it needs nothing isn't running more risk than it chose.
  claim if succeeds { (result.cushion == 0) == not risk.is_below(result.short) }

  var left = room
  timeline = Timeline.of(plan, edit left)
  dips = lowest_points(timeline, left)
  proof dips_are_true(dips.points, timeline, Household.of(plan))
  cushion = smallest_cushion(dips, plan.cash, risk)
  Outlook {
    short: chance_short(dips, plan.cash),
    cushion,
    short_with_cushion: chance_short(dips, plan.cash + cushion),
  }
}

// The lowest balance that the month reaches, if it starts from zero.
fn lowest_points(timeline: Timeline, room: Room) -> Spread {
  claim if succeeds { are_dips_of(result.points, timeline) }

  // The month ends with a count, which sees the balance as it is.
  last = timeline.steps.size - 1
  var branches = Branches.new(timeline.entry_count, 0), backlog = Backlog.empty()
  var may_be_lowest = false  // whether pay may come before the next count
  spec var made: List<Step> = timeline.steps[last..]
  for at, step in reverse timeline.steps[..last] {
    invariant agrees_from(at, timeline, branches, made)
    invariant are_alike(timeline.steps[at..], in_front(backlog.landings, made), end)
    invariant every landing in backlog.landings { may_land_in(timeline.steps[..at], landing.entry) }
    invariant may_be_lowest or only_falls_until_counted(timeline.steps[at..], end)

    spec later = timeline.steps[at + 1..]
    prove timeline.steps[at..] == [step] + later
    proof alike_after(step, later, in_front(backlog.landings, made), end)
    match step {
      :may_land(landing) => {
        spec before = backlog
        backlog.add(landing)
        proof adding_is_alike(landing, before.landings, backlog.landings, made, end)
        if landing.may_raise() { may_be_lowest = true }

        // Looking from the end finds a range's day before at once, however late in the month it is.
        previous =
          timeline.steps[..at].find_last_where(earlier => earlier.may_land_entry(landing.entry))
        if previous is none {
          beside_backlog = room.without(backlog.bytes())
          joined = backlog.remove(backlog.landings.size - 1)
          spec unlanded = branches
          branches.land(joined, beside_backlog)
          proof agrees_after(joined, at + 1, timeline, unlanded, branches, made)
          branches.insist_on(landing.entry)
          proof may_come_after(joined, backlog.landings, made, end)
          spec made = [:may_land(joined)] + made
        }
      }
      :count(_) if may_be_lowest => {
        beside_backlog = room.without(backlog.bytes())
        for done, landing in backlog.landings {
          invariant agrees_from(at, timeline, branches, in_front(backlog.landings[..done], made))

          spec before = branches
          branches.land(landing, beside_backlog)
          proof agrees_after(
            landing,
            at,
            timeline,
            before,
            branches,
            in_front(backlog.landings[..done], made),
          )
          prove in_front(backlog.landings[..done + 1], made)
            == [:may_land(landing)] + in_front(backlog.landings[..done], made)
        }

        // The lowest balance from here on is never above the one that's counted here.
        spec uncapped = branches
        branches.cap_at_zero()
        proof agrees_at_count(
          step,
          at,
          timeline,
          uncapped,
          branches,
          in_front(backlog.landings, made),
        )
        spec made = [step] + in_front(backlog.landings, made)
        backlog = Backlog.empty()
        may_be_lowest = false
      }
      :count(_) => {
        proof count_is_needless(step, later, end)
      }
    }
  }

  branches.spreads.swap_remove(List.filled(timeline.entry_count, true))
    else panic("every entry has a date")
}

fn chance_short(dips: Spread, cash: Int) -> Chance {
  claim result.ways.value() == ways_short(dips.points, Purse { cash, has_dipped: false })
  claim result.out_of.value() == all_ways(dips.points)

  var ways = Nat.zero()
  for dip in dips.points {
    if cash + dip.cents < 0 { ways = ways.add(dip.ways) }
  }

  Chance { ways, out_of: total_ways(dips.points) }
}

// Leaves the deepest dips uncovered for as long as the risk allows, and covers the next one.
fn smallest_cushion(dips: Spread, cash: Int, risk: Chance) -> Int {
  claim result >= 0 and dips_meet_risk(dips.points, cash + result, risk)
  claim every less in 0..result { not dips_meet_risk(dips.points, cash + less, risk) }

  allowed = risk.ways.mul(total_ways(dips.points))
  var uncovered = Nat.zero()
  for at, dip in dips.points {
    invariant uncovered.value() == all_ways(dips.points[..at])
    invariant uncovered.value() * risk.out_of.value() <= allowed.value()

    uncovered = uncovered.add(dip.ways)
    if uncovered.mul(risk.out_of).compare(allowed) > 0 {
      cushion = max(0, -(cash + dip.cents))
      proof split_at(dips.points, at, cash + cushion)
      prove every less in 0..cushion { not dips_meet_risk(dips.points, cash + less, risk) } by {
        split_at(dips.points, at, cash + less)
      }

      return cushion
    }
  }

  0
}

spec fn dips_meet_risk(dips: [Point], cash: Int, risk: Chance) -> Bool {
  ways_short(dips, Purse { cash, has_dipped: false }) * risk.out_of.value()
    <= risk.ways.value() * all_ways(dips)
}

// Cash that covers a dip covers all the shallower ones, and cash that doesn't covers none deeper.
proof fn split_at(dips: [Point], at: Int, cash: Int) {
  require spread.is_rising(dips) and 0 <= at < dips.size
  claim if cash + dips[at].cents >= 0 {
    ways_short(dips, Purse { cash, has_dipped: false }) <= all_ways(dips[..at])
  } else {
    ways_short(dips, Purse { cash, has_dipped: false }) >= all_ways(dips[..at + 1])
  }
}
