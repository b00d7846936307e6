// Why working backward, with bills joined between paydays, finds each outcome's lowest balance.
part of outlook

spec fn may_land_in(steps: [Step], entry: Int) -> Bool {
  steps.any(step => step is :may_land(landing) and landing.entry == entry)
}

// Whether every entry that doesn't land in the later steps has a date in the earlier ones.
spec fn is_possible(earlier: [Step], landed: [Bool]) -> Bool {
  every entry, has_landed in landed { has_landed or may_land_in(earlier, entry) }
}

// Going backward, the entries that have landed are those that are still awaited going forward.
spec fn going_forward(landed: [Bool], purse: Purse) -> Progress {
  Progress {
    landed: landed.map(has_landed => not has_landed),
    cash: purse.cash,
    last_day: end,
    has_dipped: purse.has_dipped,
  }
}

// `made` has the steps that the branches have been through.
spec fn agrees_from(at: Int, timeline: Timeline, branches: Branches, made: [Step]) -> Bool {
  0 <= at <= timeline.steps.size and every landed: List<Bool> {
    if landed.size == timeline.entry_count and is_possible(timeline.steps[..at], landed) {
      every purse: Purse {
        ways_short(branches.points(landed), purse) == ways_ahead(made, going_forward(landed, purse))
      }
    }
  }
}

proof fn forward_past_landing(landing: Landing, made: [Step], landed: [Bool], purse: Purse) {
  claim ways_ahead([:may_land(landing)] + made, going_forward(landed, purse))
    == ways_ahead(made, going_forward(landed, purse))
      + if landed.get(landing.entry) == true {
        landing.changes.sum(
          change => change.ways.value() * ways_ahead(
            made,
            going_forward(landed.with_item_at(landing.entry, false), purse.plus(change.cents)),
          )
        )
      } else {
        0
      }

  if landed.get(landing.entry) == true {
    prove going_forward(landed, purse).with_landed(landing.entry)
      == going_forward(landed.with_item_at(landing.entry, false), purse)
  }
}

proof fn agrees_after(
  landing: Landing,
  at: Int,
  timeline: Timeline,
  before: Branches,
  after: Branches,
  made: [Step],
) {
  require agrees_from(at, timeline, before, made)
    and may_land_in(timeline.steps[..at], landing.entry)
  require every landed: List<Bool> {
    every purse: Purse {
      ways_short(after.points(landed), purse)
        == ways_short(before.points(landed), purse) + before.ways_gained(landed, landing, purse)
    }
  }

  claim agrees_from(at, timeline, after, [:may_land(landing)] + made)

  prove every landed: List<Bool> {
    if landed.size == timeline.entry_count and is_possible(timeline.steps[..at], landed) {
      every purse: Purse {
        ways_short(after.points(landed), purse)
          == ways_ahead([:may_land(landing)] + made, going_forward(landed, purse))
      }
    }
  } by {
    prove if landed.get(landing.entry) == true {
      is_possible(timeline.steps[..at], landed.with_item_at(landing.entry, false))
    }

    prove every purse: Purse {
      ways_short(after.points(landed), purse)
        == ways_ahead([:may_land(landing)] + made, going_forward(landed, purse))
    } by {
      forward_past_landing(landing, made, landed, purse)
    }
  }
}

proof fn agrees_at_count(
  count: Step,
  at: Int,
  timeline: Timeline,
  before: Branches,
  after: Branches,
  made: [Step],
) {
  require count is :count(_) and agrees_from(at, timeline, before, made)
  require every landed: List<Bool> {
    every purse: Purse {
      ways_short(after.points(landed), purse) == ways_short(before.points(landed), purse.counted())
    }
  }

  claim agrees_from(at, timeline, after, [count] + made)

  prove every landed: List<Bool> {
    every purse: Purse {
      ways_ahead([count] + made, going_forward(landed, purse))
        == ways_ahead(made, going_forward(landed, purse.counted()))
    }
  }
}

spec fn are_dips_of(dips: [Point], timeline: Timeline) -> Bool {
  every purse: Purse {
    ways_short(dips, purse) == ways_ahead(timeline.steps, Progress {
      ..Progress.at_start(timeline, purse.cash, end),
      has_dipped: purse.has_dipped,
    })
  }
}

proof fn dips_are_true(dips: [Point], timeline: Timeline, household: Household) {
  require timeline.lays_out(household.entries) and are_dips_of(dips, timeline)
  claim all_ways(dips) == household.all_ways()
  claim every extra: Int {
    ways_short(dips, Purse { cash: household.cash + extra, has_dipped: false })
      == household.ways_short_with(extra)
  }

  reckoning.same_all_ways(timeline, household.entries)
  prove all_ways(dips) == ways_short(dips, Purse { cash: 0, has_dipped: true })
  prove every extra: Int {
    ways_short(dips, Purse { cash: household.cash + extra, has_dipped: false })
      == household.ways_short_with(extra)
  } by {
    reckoning.same_ways_to_dip(timeline, household.entries, household.cash + extra, end)
  }
}
