// Why putting a bill off while the balance only falls changes no day's chance.
part of carried

proof fn alike_dips(branches: Branches, steps: [Step], others: [Step], last_day: Int) {
  require are_alike(steps, others, last_day)
  claim branches.ways_to_dip_in(Rest { steps, last_day })
    == branches.ways_to_dip_in(Rest { steps: others, last_day })

  prove every branch in branches.spreads.entry_list() {
    ways_from(branch.value.points, Rest { steps, last_day }.future(branch.key))
      == ways_from(branch.value.points, Rest { steps: others, last_day }.future(branch.key))
  }
}

spec fn ways_among(landings: [Landing], entry: Int) -> Int {
  landings.sum(landing => ways_in_step(:may_land(landing), entry))
}

proof fn ways_left_in_front(landings: [Landing], steps: [Step]) {
  claim every entry: Size {
    ways_to_land(in_front(landings, steps), entry)
      == ways_among(landings, entry) + ways_to_land(steps, entry)
  }

  if landings.size > 0 {
    earlier = landings[..landings.size - 1]
    ways_left_in_front(earlier, steps)
    ways_left_after(in_front(landings, steps))
  }
}

proof fn joined_ways(both: [Point], a: [Point], b: [Point]) {
  require backlog.is_joined_from(both, a, b)
  claim spread.all_ways(both) == spread.all_ways(a) + spread.all_ways(b)
  decreases both.size

  if both.size > 0 {
    last = both.size - 1
    joined_ways(both[..last], a[..last], b[..last])
  }
}

proof fn past_adding(
  branches: Branches,
  landing: Landing,
  before: [Landing],
  after: [Landing],
  later: [Step],
) {
  require backlog.is_added(landing, before, after)

  spec steps = [:may_land(landing)] + later
  claim every entry: Size {
    ways_to_land(in_front(after, later), entry) == ways_to_land(in_front(before, steps), entry)
  }

  claim every last_day: Int {
    branches.ways_to_dip_in(Rest { steps: in_front(after, later), last_day })
      == branches.ways_to_dip_in(Rest { steps: in_front(before, steps), last_day })
  }

  ways_left_in_front(after, later)
  ways_left_in_front(before, steps)
  ways_left_after(steps)
  prove steps[1..] == later
  if before.find_where(other => other.entry == landing.entry) is some(at) {
    joined_ways(after[after.size - 1].changes, landing.changes, before[at].changes)
  }

  prove every entry: Size {
    ways_among(after, entry) == ways_among(before, entry) + ways_in_step(:may_land(landing), entry)
  }

  prove every last_day: Int {
    branches.ways_to_dip_in(Rest { steps: in_front(after, later), last_day })
      == branches.ways_to_dip_in(Rest { steps: in_front(before, steps), last_day })
  } by {
    backlog.adding_is_alike(landing, before, after, later, last_day)
    backlog.may_come_after(landing, before, later, last_day)
    alike_dips(branches, in_front(after, later), in_front(before, steps), last_day)
  }
}

proof fn past_removing(branches: Branches, landings: [Landing], at: Int, later: [Step]) {
  require 0 <= at < landings.size

  spec rest = in_front(landings.without(at), later)
  claim every entry: Size {
    ways_to_land(in_front(landings, later), entry)
      == ways_in_step(:may_land(landings[at]), entry) + ways_to_land(rest, entry)
  }

  claim every last_day: Int {
    branches.ways_to_dip_in(Rest { steps: in_front(landings, later), last_day })
      == branches.ways_to_dip_in(Rest { steps: [:may_land(landings[at])] + rest, last_day })
  }

  ways_left_in_front(landings, later)
  ways_left_in_front(landings.without(at), later)
  prove every last_day: Int {
    branches.ways_to_dip_in(Rest { steps: in_front(landings, later), last_day })
      == branches.ways_to_dip_in(Rest { steps: [:may_land(landings[at])] + rest, last_day })
  } by {
    backlog.may_come_first(landings, at, later, last_day)
    alike_dips(branches, in_front(landings, later), [:may_land(landings[at])] + rest, last_day)
  }
}

proof fn past_skipping(landings: [Landing], steps: [Step]) {
  require steps.first() is some(:count(_))
  claim every entry: Size {
    ways_to_land(in_front(landings, steps), entry)
      == ways_to_land(in_front(landings, steps[1..]), entry)
  }

  ways_left_after(steps)
}

spec fn only_falls_next(steps: [Step]) -> Bool {
  step = steps.first() else return true
  match step {
    :count(_) => true
    :may_land(landing) => not landing.may_raise() and only_falls_next(steps[1..])
  }
}

// They're all bills, and no pay comes before the next count.
spec fn may_wait(landings: [Landing], later: [Step]) -> Bool {
  every landing in landings { not landing.may_raise() and only_falls_next(later) }
}

proof fn falls_all_day(steps: [Step], last_day: Int) {
  require only_falls_next(steps) and ends_each_day(steps) and begin_by(steps, last_day)
  claim only_falls_until_counted(steps, last_day)

  if steps[0] is :may_land(_) { falls_all_day(steps[1..], last_day) }
}

proof fn falls_in_front(landings: [Landing], steps: [Step], last_day: Int) {
  require only_falls_until_counted(steps, last_day)
  require every landing in landings { not landing.may_raise() }
  claim only_falls_until_counted(in_front(landings, steps), last_day)

  if landings.size > 0 {
    earlier = landings[..landings.size - 1]
    falls_in_front(earlier, steps, last_day)
  }
}

proof fn past_count_with_backlog(
  before: Branches,
  after: Branches,
  landings: [Landing],
  steps: [Step],
  ways_left: [Nat],
  last_day: Int,
) {
  require steps.first() is some(:count(_)) and is_in_order(steps) and ends_each_day(steps)
  require begin_by(steps, last_day) and may_wait(landings, steps[1..])
  require keeps_the_rest(before, after) and are_ways_left(ways_left, in_front(landings, steps))

  spec all = in_front(landings, steps)
  claim before.ways_to_dip_in(Rest { steps: all, last_day })
    == ways_below_zero(before, ways_left)
      + if begin_by(steps[1..], last_day) {
        after.ways_to_dip_in(Rest { steps: in_front(landings, steps[1..]), last_day })
      } else if landings.is_empty() {
        0
      } else {
        after.ways_to_dip_in(Rest { steps: all, last_day })
      }

  later = steps[1..]
  if landings.is_empty() {
    past_count(before, after, steps, ways_left, last_day)
    if not begin_by(later, last_day) { no_dips_after(after, Rest { steps: later, last_day }) }
  } else {
    // What's below zero before the bills still would be after them.
    counted_first = [steps[0]] + all
    falls_in_front(landings, steps, last_day)
    backlog.count_is_needless(steps[0], all, last_day)
    alike_dips(before, counted_first, all, last_day)
    past_count(before, after, counted_first, ways_left, last_day)

    // The next day's count sees each dip that this one would.
    if begin_by(later, last_day) {
      prove not landings[0].may_raise() and only_falls_next(later)
      falls_all_day(later, last_day)
      backlog.count_is_needless(steps[0], later, last_day)
      prove steps == [steps[0]] + later
      alike_behind(landings, steps, later, last_day)
      alike_dips(after, all, in_front(landings, later), last_day)
    }
  }
}

// The balances that were below zero have moved from the branches to the ways that are short.
spec fn is_taken_out(before: Carried, after: Carried) -> Bool {
  keeps_the_rest(before.branches, after.branches)
    and after.short_ways.value()
      == before.short_ways.value() + ways_below_zero(before.branches, before.ways_left)
    and after.backlog.landings == before.backlog.landings
    and after.ways_left == before.ways_left
}

// Each way to dip has been taken out, or is still ahead. If no later day counts, all that's ahead
// is what the backlog would leave short today.
spec fn keeps_each_dip(before: Carried, after: Carried, steps: [Step], last_day: Int) -> Bool {
  if not begin_by(steps, last_day) { return true }
  before.ways_to_dip(steps, last_day)
    == if begin_by(steps[1..], last_day) {
      after.ways_to_dip(steps[1..], last_day)
    } else if after.backlog.landings.is_empty() {
      after.short_ways.value()
    } else {
      after.ways_to_dip(steps, last_day)
    }
}

proof fn count_loses_no_dip(before: Carried, after: Carried, steps: [Step]) {
  require steps.first() is some(:count(_)) and is_in_order(steps) and ends_each_day(steps)
  require before.is_before(steps) and may_wait(before.backlog.landings, steps[1..])
  require is_taken_out(before, after)
  claim after.is_before(steps[1..])
  claim every last_day: Int { keeps_each_dip(before, after, steps, last_day) }

  landings = before.backlog.landings
  past_skipping(landings, steps)
  prove every last_day: Int {
    if begin_by(steps, last_day) { keeps_each_dip(before, after, steps, last_day) }
  } by {
    past_count_with_backlog(
      before.branches, after.branches, landings, steps, before.ways_left, last_day,
    )
  }
}
