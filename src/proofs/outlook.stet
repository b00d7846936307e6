// Why the dips give the household's own chances, and the smallest cushion.
part of outlook

proof fn dips_are_true(dips: [Point], timeline: Timeline, household: Household) {
  require timeline.lays_out(household.entries) and are_dips_of(dips, timeline)
  claim all_ways(dips) == household.all_ways()
  claim every extra: Int {
    ways_short(dips, Purse { cash: household.cash + extra, has_dipped: false })
      == household.ways_short_with(extra)
  }

  reckoning.same_all_ways(timeline, household.entries)
  prove all_ways(dips) == ways_short(dips, Purse { cash: 0, has_dipped: true })
  prove every extra: Int {
    ways_short(dips, Purse { cash: household.cash + extra, has_dipped: false })
      == household.ways_short_with(extra)
  } by {
    reckoning.same_ways_to_dip(timeline, household.entries, household.cash + extra, end)
  }
}

// Cash that covers a dip covers all the shallower ones, and cash that doesn't covers none deeper.
proof fn split_at(dips: [Point], at: Int, cash: Int) {
  require spread.is_rising(dips) and 0 <= at < dips.size
  claim if cash + dips[at].cents >= 0 {
    ways_short(dips, Purse { cash, has_dipped: false }) <= all_ways(dips[..at])
  } else {
    ways_short(dips, Purse { cash, has_dipped: false }) >= all_ways(dips[..at + 1])
  }
}
