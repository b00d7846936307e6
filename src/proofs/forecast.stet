// Why the running total of the days gives each day its true chances.
part of forecast

spec fn all_first_short(listed: [Day]) -> Int { listed.sum(day => day.first_short.ways.value()) }

// The days are in order, and each has the running total of those up to it.
spec fn is_tally(listed: [Day], all_ways: Int) -> Bool {
  is_by_date(listed) and every at, day in listed {
    day.short_by_then.ways.value() == all_first_short(listed[..at]) + day.first_short.ways.value()
      and day.short_by_then.out_of.value() == all_ways
      and day.first_short.out_of.value() == all_ways
  }
}

proof fn split_by_date(listed: [Day], at: Int, last_day: Int) {
  require 0 <= at <= listed.size
  require every index, day in listed { (day_of(day.date) <= last_day) == (index < at) }
  claim first_short_by(listed, last_day) == all_first_short(listed[..at])
}

proof fn days_are_true(listed: [Day], timeline: Timeline, household: Household) {
  require timeline.lays_out(household.entries)
  require is_tally(
    listed,
    ways_to_finish(timeline.steps, Progress.at_start(timeline, 0, end).landed),
  )
  require every last_day: Int {
    first_short_by(listed, last_day)
      == ways_ahead(timeline.steps, Progress.at_start(timeline, household.cash, last_day))
  }

  claim are_days_of(listed, household)

  reckoning.same_all_ways(timeline, household.entries)
  prove every last_day in start - 1..=end {
    first_short_by(listed, last_day) == household.ways_short_by(last_day)
  } by {
    reckoning.same_ways_to_dip(timeline, household.entries, household.cash, last_day)
  }

  prove every at, day in listed { day.is_true_of(household) } by {
    split_by_date(listed, at, day_of(day.date) - 1)
    split_by_date(listed, at + 1, day_of(day.date))
  }
}
