// Why working backward, with bills joined between paydays, finds each outcome's lowest balance.
part of dips

spec fn may_land_in(steps: [Step], entry: Int) -> Bool {
  steps.any(step => step is :may_land(landing) and landing.entry == entry)
}

// Whether every entry that doesn't land in the later steps has a date in the earlier ones.
spec fn is_possible(earlier: [Step], landed: [Bool]) -> Bool {
  every entry, has_landed in landed { has_landed or may_land_in(earlier, entry) }
}

// Going backward, the entries that have landed are those that are still awaited going forward.
spec fn going_forward(landed: [Bool], purse: Purse) -> Progress {
  Progress {
    landed: landed.map(has_landed => not has_landed),
    cash: purse.cash,
    last_day: end,
    has_dipped: purse.has_dipped,
  }
}

// `made` has the steps that the branches have been through.
spec fn agrees_from(at: Int, timeline: Timeline, branches: Branches, made: [Step]) -> Bool {
  0 <= at <= timeline.steps.size and every landed: List<Bool> {
    if landed.size == timeline.entry_count and is_possible(timeline.steps[..at], landed) {
      every purse: Purse {
        ways_short(branches.points(landed), purse) == ways_ahead(made, going_forward(landed, purse))
      }
    }
  }
}

proof fn forward_past_landing(landing: Landing, made: [Step], landed: [Bool], purse: Purse) {
  claim ways_ahead([:may_land(landing)] + made, going_forward(landed, purse))
    == ways_ahead(made, going_forward(landed, purse))
      + if landed.get(landing.entry) == true {
        landing.changes.sum(
          change => change.ways.value() * ways_ahead(
            made,
            going_forward(landed.with_item_at(landing.entry, false), purse.plus(change.cents)),
          )
        )
      } else {
        0
      }

  if landed.get(landing.entry) == true {
    prove going_forward(landed, purse).with_landed(landing.entry)
      == going_forward(landed.with_item_at(landing.entry, false), purse)
  }
}

proof fn agrees_after(
  landing: Landing,
  at: Int,
  timeline: Timeline,
  before: Branches,
  after: Branches,
  made: [Step],
) {
  require agrees_from(at, timeline, before, made)
    and may_land_in(timeline.steps[..at], landing.entry)
  require every landed: List<Bool> {
    every purse: Purse {
      ways_short(after.points(landed), purse)
        == ways_short(before.points(landed), purse) + before.ways_gained(landed, landing, purse)
    }
  }

  claim agrees_from(at, timeline, after, [:may_land(landing)] + made)

  prove every landed: List<Bool> {
    if landed.size == timeline.entry_count and is_possible(timeline.steps[..at], landed) {
      every purse: Purse {
        ways_short(after.points(landed), purse)
          == ways_ahead([:may_land(landing)] + made, going_forward(landed, purse))
      }
    }
  } by {
    prove every purse: Purse {
      ways_short(after.points(landed), purse)
        == ways_ahead([:may_land(landing)] + made, going_forward(landed, purse))
    } by {
      forward_past_landing(landing, made, landed, purse)
    }
  }
}

proof fn agrees_at_count(
  count: Step,
  at: Int,
  timeline: Timeline,
  before: Branches,
  after: Branches,
  made: [Step],
) {
  require count is :count(_) and agrees_from(at, timeline, before, made)
  require every landed: List<Bool> {
    every purse: Purse {
      ways_short(after.points(landed), purse) == ways_short(before.points(landed), purse.counted())
    }
  }

  claim agrees_from(at, timeline, after, [count] + made)
}

spec fn may_all_land_in(steps: [Step], landings: [Landing]) -> Bool {
  every landing in landings { may_land_in(steps, landing.entry) }
}

// The backlog and the steps that were made stand for all the steps from `at` on.
spec fn Walk.stands_for(self, at: Int, timeline: Timeline) -> Bool {
  0 <= at <= timeline.steps.size
    and are_alike(timeline.steps[at..], in_front(@backlog.landings, @made), end)
    and (@is_before_pay or only_falls_until_counted(timeline.steps[at..], end))
}

spec fn Walk.has_reached(self, at: Int, timeline: Timeline) -> Bool {
  @stands_for(at, timeline)
    and agrees_from(at, timeline, @branches, @made)
    and may_all_land_in(timeline.steps[..at], @backlog.landings)
}

// The step at `at` is the earliest of the entry that's last in the backlog.
spec fn Walk.is_at_first_date(self, at: Int, timeline: Timeline) -> Bool {
  last = @backlog.landings.last() else return false
  @stands_for(at, timeline)
    and agrees_from(at + 1, timeline, @branches, @made)
    and timeline.steps[at] is :may_land(landing)
    and landing.entry == last.entry
    and not may_land_in(timeline.steps[..at], last.entry)
    and may_all_land_in(timeline.steps[..at], @backlog.landings[..@backlog.landings.size - 1])
}

proof fn waiting_is_alike(
  landing: Landing,
  at: Int,
  timeline: Timeline,
  before: Walk,
  after: Walk,
) {
  require timeline.steps.get(at) == some(:may_land(landing)) and before.stands_for(at + 1, timeline)
  require backlog.is_added(landing, before.backlog.landings, after.backlog.landings)
  require after.made == before.made
    and after.is_before_pay == (before.is_before_pay or landing.may_raise())
  claim after.stands_for(at, timeline)

  later = timeline.steps[at + 1..]
  alike_after(:may_land(landing), later, in_front(before.backlog.landings, before.made), end)
  adding_is_alike(landing, before.backlog.landings, after.backlog.landings, before.made, end)
}

// A count may always be made, and may be skipped unless it's before pay.
proof fn counting_is_alike(at: Int, timeline: Timeline, walk: Walk) {
  require timeline.steps.get(at) is some(:count(_)) and walk.stands_for(at + 1, timeline)

  spec count = timeline.steps[at]
  claim are_alike(timeline.steps[at..], [count] + in_front(walk.backlog.landings, walk.made), end)
  claim walk.is_before_pay or walk.stands_for(at, timeline)

  later = timeline.steps[at + 1..]
  if not walk.is_before_pay { count_is_needless(count, later, end) }
}
