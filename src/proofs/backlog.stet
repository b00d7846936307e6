// Why landings can be reordered and joined, and a count left out while the balance only falls.
part of backlog

pub proof fn alike_after(step: Step, steps: [Step], others: [Step], last_day: Int) {
  require are_alike(steps, others, last_day)
  claim are_alike([step] + steps, [step] + others, last_day)
}

pub proof fn alike_behind(landings: [Landing], steps: [Step], others: [Step], last_day: Int) {
  require are_alike(steps, others, last_day)
  claim are_alike(in_front(landings, steps), in_front(landings, others), last_day)

  if landings.last() is some(last) {
    earlier = landings[..landings.size - 1]
    alike_behind(earlier, steps, others, last_day)
  }
}

// The ways to dip, once one of these changes is made.
spec fn ways_after(changes: [Point], steps: [Step], now: Progress) -> Int {
  changes.sum(change => change.ways.value() * ways_ahead(steps, now.plus(change.cents)))
}

proof fn ways_past_landing(landing: Landing, steps: [Step], now: Progress) {
  claim ways_ahead([:may_land(landing)] + steps, now)
    == ways_ahead(steps, now)
      + if now.awaits(landing.entry) {
        ways_after(landing.changes, steps, now.with_landed(landing.entry))
      } else {
        0
      }
}

spec fn ways_after_both(changes: [Point], then: [Point], steps: [Step], now: Progress) -> Int {
  changes.sum(change => change.ways.value() * ways_after(then, steps, now.plus(change.cents)))
}

proof fn changes_past_landing(changes: [Point], landing: Landing, steps: [Step], now: Progress) {
  claim ways_after(changes, [:may_land(landing)] + steps, now)
    == ways_after(changes, steps, now)
      + if now.awaits(landing.entry) {
        ways_after_both(changes, landing.changes, steps, now.with_landed(landing.entry))
      } else {
        0
      }

  if changes.last() is some(change) {
    changes_past_landing(changes[..changes.size - 1], landing, steps, now)
    ways_past_landing(landing, steps, now.plus(change.cents))
    prove now.plus(change.cents).with_landed(landing.entry)
      == now.with_landed(landing.entry).plus(change.cents)
  }
}

proof fn changes_commute(a: [Point], b: [Point], steps: [Step], now: Progress) {
  claim ways_after_both(a, b, steps, now) == ways_after_both(b, a, steps, now)

  spread.either_first(a, b, cents => ways_ahead(steps, now.plus(cents)))
}

proof fn two_commute(a: Landing, b: Landing, steps: [Step], now: Progress) {
  claim ways_ahead([:may_land(a)] + ([:may_land(b)] + steps), now)
    == ways_ahead([:may_land(b)] + ([:may_land(a)] + steps), now)

  ways_past_landing(a, [:may_land(b)] + steps, now)
  ways_past_landing(b, [:may_land(a)] + steps, now)
  ways_past_landing(a, steps, now)
  changes_past_landing(a.changes, b, steps, now.with_landed(a.entry))
  changes_past_landing(b.changes, a, steps, now.with_landed(b.entry))
  prove now.with_landed(a.entry).with_landed(b.entry)
    == now.with_landed(b.entry).with_landed(a.entry)
  changes_commute(a.changes, b.changes, steps, now.with_landed(a.entry).with_landed(b.entry))
}

proof fn swapping_is_alike(a: Landing, b: Landing, steps: [Step], last_day: Int) {
  claim are_alike(
    [:may_land(a)] + ([:may_land(b)] + steps),
    [:may_land(b)] + ([:may_land(a)] + steps),
    last_day,
  )

  prove every now: Progress {
    ways_ahead([:may_land(a)] + ([:may_land(b)] + steps), now)
      == ways_ahead([:may_land(b)] + ([:may_land(a)] + steps), now)
  } by {
    two_commute(a, b, steps, now)
  }
}

// A landing may as well come after these as before them.
pub proof fn may_come_after(landing: Landing, landings: [Landing], steps: [Step], last_day: Int) {
  claim are_alike(
    [:may_land(landing)] + in_front(landings, steps),
    in_front(landings, [:may_land(landing)] + steps),
    last_day,
  )

  if landings.last() is some(last) {
    earlier = landings[..landings.size - 1]
    may_come_after(landing, earlier, steps, last_day)
    swapping_is_alike(landing, last, in_front(earlier, steps), last_day)
    alike_after(
      :may_land(last),
      [:may_land(landing)] + in_front(earlier, steps),
      in_front(earlier, [:may_land(landing)] + steps),
      last_day,
    )
  }
}

// Any one of the landings may as well come first.
pub proof fn may_come_first(landings: [Landing], at: Int, steps: [Step], last_day: Int) {
  require 0 <= at < landings.size
  claim are_alike(
    in_front(landings, steps),
    [:may_land(landings[at])] + in_front(landings.without(at), steps),
    last_day,
  )

  decreases landings.size

  last = landings[landings.size - 1]
  earlier = landings[..landings.size - 1]
  if at < earlier.size {
    others = in_front(earlier.without(at), steps)
    may_come_first(earlier, at, steps, last_day)
    alike_after(
      :may_land(last),
      in_front(earlier, steps),
      [:may_land(earlier[at])] + others,
      last_day,
    )
    swapping_is_alike(last, earlier[at], others, last_day)
  }
}

proof fn ways_add_up(both: [Point], a: [Point], b: [Point], steps: [Step], now: Progress) {
  require is_joined_from(both, a, b)
  claim ways_after(both, steps, now) == ways_after(a, steps, now) + ways_after(b, steps, now)
  decreases both.size

  if both.size > 0 {
    last = both.size - 1
    ways_add_up(both[..last], a[..last], b[..last], steps, now)
  }
}

proof fn two_join(a: Landing, b: Landing, both: Landing, steps: [Step], now: Progress) {
  require a.entry == b.entry == both.entry and is_joined_from(both.changes, a.changes, b.changes)
  claim ways_ahead([:may_land(both)] + steps, now)
    == ways_ahead([:may_land(a)] + ([:may_land(b)] + steps), now)

  ways_past_landing(both, steps, now)
  ways_past_landing(a, [:may_land(b)] + steps, now)
  changes_past_landing(a.changes, b, steps, now.with_landed(a.entry))
  ways_add_up(both.changes, a.changes, b.changes, steps, now.with_landed(a.entry))
}

pub proof fn adding_is_alike(
  landing: Landing,
  before: [Landing],
  after: [Landing],
  steps: [Step],
  last_day: Int,
) {
  require is_added(landing, before, after)
  claim are_alike(in_front(after, steps), [:may_land(landing)] + in_front(before, steps), last_day)

  if before.find_where(other => other.entry == landing.entry) is some(at) {
    both = after[after.size - 1]
    others = in_front(before.without(at), steps)
    may_come_first(before, at, steps, last_day)
    alike_after(
      :may_land(landing),
      in_front(before, steps),
      [:may_land(before[at])] + others,
      last_day,
    )
    prove every now: Progress {
      ways_ahead([:may_land(both)] + others, now)
        == ways_ahead([:may_land(landing)] + ([:may_land(before[at])] + others), now)
    } by {
      two_join(landing, before[at], both, others, now)
    }
  }
}

// A balance that's below zero still will be when it's next counted.
proof fn stays_below_zero(steps: [Step], now: Progress) {
  require only_falls_until_counted(steps, now.last_day) and now.picked.is_empty() and now.cash < 0
  claim ways_ahead(steps, now) == ways_ahead(steps, Progress { ..now, has_dipped: true })

  if steps.first() is some(:may_land(landing)) {
    stays_below_zero(steps[1..], now)
    after = now.with_landed(landing.entry)
    dipped = Progress { ..now, has_dipped: true }.with_landed(landing.entry)
    prove every change in landing.changes {
      ways_ahead(steps[1..], after.plus(change.cents))
        == ways_ahead(steps[1..], dipped.plus(change.cents))
    } by {
      stays_below_zero(steps[1..], after.plus(change.cents))
    }
  }
}

pub proof fn count_is_needless(count: Step, steps: [Step], last_day: Int) {
  require count is :count(_) and only_falls_until_counted(steps, last_day)
  claim are_alike([count] + steps, steps, last_day)

  prove every now: Progress {
    if now.picked.is_empty() and now.last_day == last_day {
      ways_ahead([count] + steps, now) == ways_ahead(steps, now)
    }
  } by {
    if now.cash < 0 { stays_below_zero(steps, now) }
  }
}
