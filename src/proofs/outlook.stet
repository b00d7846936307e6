// Why working backward, with bills joined between paydays, finds each outcome's lowest balance.
part of outlook

spec fn may_land_in(steps: [Step], entry: Int) -> Bool {
  steps.any(step => step is :may_land(landing) and landing.entry == entry)
}

// Whether every entry that doesn't land in the later steps has a date in the earlier ones.
spec fn is_possible(earlier: [Step], landed: [Bool]) -> Bool {
  every entry, has_landed in landed { has_landed or may_land_in(earlier, entry) }
}

// Going backward, the entries that have landed are those that would be to come going forward.
// `made` has the steps that the branches have been through.
spec fn agrees_from(at: Int, timeline: Timeline, branches: Branches, made: [Step]) -> Bool {
  0 <= at <= timeline.steps.size and every landed: List<Bool> {
    if landed.size == timeline.entry_count and is_possible(timeline.steps[..at], landed) {
      every purse: Purse {
        ways_short(branches.points(landed), purse) == ways_to_end_short(made, landed, purse)
      }
    }
  }
}

proof fn agrees_after(
  landing: Landing,
  at: Int,
  timeline: Timeline,
  before: Branches,
  after: Branches,
  made: [Step],
) {
  require agrees_from(at, timeline, before, made)
    and may_land_in(timeline.steps[..at], landing.entry)
  require every landed: List<Bool> {
    every purse: Purse {
      ways_short(after.points(landed), purse)
        == ways_short(before.points(landed), purse) + before.ways_gained(landed, landing, purse)
    }
  }

  claim agrees_from(at, timeline, after, [:may_land(landing)] + made)
}

spec fn ends_with_count(steps: [Step]) -> Bool { steps.last() is some(:count(_)) }

proof fn alike_end_short(timeline: Timeline, made: [Step]) {
  require are_alike(timeline.steps, made, end) and ends_with_count(made)

  spec to_come = range_list(0, timeline.entry_count).map(_ => true)
  claim every purse: Purse {
    ways_to_end_short(made, to_come, purse) == timeline.ways_for(purse)
  }

  prove every purse: Purse {
    ways_to_end_short(made, to_come, purse) == timeline.ways_for(purse)
  } by {
    now = Progress { ..Progress.at_start(timeline, purse.cash, end), has_dipped: purse.has_dipped }
    reckoning.dips_by_the_end(timeline.steps, to_come, now)
    reckoning.dips_by_the_end(made, to_come, now)
  }
}
