// Why a day's ways to be short can be counted without landing the bills that are in the backlog.
part of carried

spec fn is_or_later(by_now: Landing, landing: Landing, later_ways: Int) -> Bool {
  by_now.entry == landing.entry
    and by_now.changes.last() is some(not_yet)
    and by_now.changes == landing.changes + [not_yet]
    and not_yet.cents == 0
    and not_yet.ways.value() == later_ways
}

spec fn are_or_later(by_now: [Landing], landings: [Landing], later: [Step]) -> Bool {
  by_now.size == landings.size and every at, landing in landings {
    is_or_later(by_now[at], landing, ways_to_land(later, landing.entry))
  }
}

spec fn after_all(landed: [Bool], landings: [Landing]) -> List<Bool> {
  claim result.size == landed.size and every entry, has_landed in result {
    has_landed == (landed[entry] or landings.any(landing => landing.entry == entry))
  }

  range_list(0, landed.size)
    .map(entry => landed[entry] or landings.any(landing => landing.entry == entry))
}

// Nothing but this count is early enough for a dip.
spec fn is_last_count(steps: [Step], last_day: Int) -> Bool {
  steps.first() is some(:count(_))
    and steps[0].day() <= last_day
    and every step in steps[1..] { last_day < step.day() }
}

proof fn points_at_last_count(points: [Point], steps: [Step], now: Progress) {
  require is_last_count(steps, now.last_day) and now.picked.is_empty() and not now.has_dipped
  claim ways_from(points, Future { steps, now })
    == ways_short(points, Purse.empty().plus(now.cash)) * ways_to_finish(steps[1..], now.landed)

  if points.last() is some(point) {
    points_at_last_count(points[..points.size - 1], steps, now)
    counted = now.plus(point.cents).counted_on(steps[0].day())
    if counted.has_dipped {
      reckoning.a_dip_is_final(steps[1..], counted)
    } else {
      too_late_to_dip(steps[1..], counted)
    }

    prove Future { steps, now }.ways_with(point.cents)
      == if now.cash + point.cents < 0 { ways_to_finish(steps[1..], now.landed) } else { 0 }
  }
}

proof fn one_more_to_finish(steps: [Step], landed: [Bool], entry: Int) {
  require landed.get(entry) == false
  claim ways_to_finish(steps, landed)
    == ways_to_land(steps, entry) * ways_to_finish(steps, landed.with_item_at(entry, true))
  decreases landed.size

  last = landed.size - 1
  if entry < last { one_more_to_finish(steps, landed[..last], entry) }
}

// `skipped` has the backlog's entries that had landed before any of it was reached.
proof fn points_past_backlog(
  points: [Point],
  landings: [Landing],
  by_now: [Landing],
  skipped: [Bool],
  steps: [Step],
  now: Progress,
) {
  require is_last_count(steps, now.last_day) and now.picked.is_empty() and not now.has_dipped
  require backlog.has_each_entry_once(landings) and are_or_later(by_now, landings, steps[1..])
  require every landing in landings { skipped.get(landing.entry) == now.landed.get(landing.entry) }

  spec purse = Purse.empty().plus(now.cash)
  spec others = ways_to_finish(steps[1..], after_all(now.landed, landings))
  claim ways_from(points, Future { steps: in_front(landings, steps), now })
    == ways_short_after_each(points, by_now, skipped, purse) * others

  decreases landings.size

  if landings.last() is some(landing) {
    last = landings.size - 1
    entry = landing.entry
    rest = Future { steps: in_front(landings[..last], steps), now }
    points_past_backlog(points, landings[..last], by_now[..last], skipped, steps, now)
    points_past_landing(points, landing, rest)
    prove in_front(landings, steps) == [:may_land(landing)] + rest.steps
    if now.awaits(entry) {
      after = Future { ..rest, now: now.with_landed(entry) }
      prove after_all(after.now.landed, landings[..last]) == after_all(now.landed, landings)
      prove after_all(now.landed, landings[..last]).with_item_at(entry, true)
        == after_all(now.landed, landings)
      one_more_to_finish(steps[1..], after_all(now.landed, landings[..last]), entry)
      prove every change in landing.changes {
        ways_from(points, after.plus(change.cents))
          == ways_short_after_each(points, by_now[..last], skipped, purse.plus(change.cents))
            * others
      } by {
        points_past_backlog(
          points,
          landings[..last],
          by_now[..last],
          skipped,
          steps,
          after.now.plus(change.cents),
        )
      }

      sum_scaled(
        landing.changes,
        others,
        change => {
          change.ways.value()
            * ways_short_after_each(points, by_now[..last], skipped, purse.plus(change.cents))
        },
        change => change.ways.value() * ways_from(points, after.plus(change.cents)),
      )
      now_or_later(points, by_now, landing, ways_to_land(steps[1..], entry), skipped, purse)
    } else {
      prove after_all(now.landed, landings[..last]) == after_all(now.landed, landings)
    }
  } else {
    points_at_last_count(points, steps, now)
    prove after_all(now.landed, landings) == now.landed
  }
}

proof fn now_or_later(
  points: [Point],
  by_now: [Landing],
  landing: Landing,
  later_ways: Int,
  skipped: [Bool],
  purse: Purse,
) {
  require by_now.last() is some(last) and is_or_later(last, landing, later_ways)
  require skipped.get(landing.entry) == false

  spec earlier = by_now[..by_now.size - 1]
  claim ways_short_after_each(points, by_now, skipped, purse)
    == later_ways * ways_short_after_each(points, earlier, skipped, purse)
      + landing.changes.sum(change => {
        change.ways.value()
          * ways_short_after_each(points, earlier, skipped, purse.plus(change.cents))
      })
}

proof fn only_its_own(landings: [Landing], at: Int) {
  require backlog.has_each_entry_once(landings) and 0 <= at < landings.size
  claim ways_among(landings, landings[at].entry) == spread.all_ways(landings[at].changes)
}

spec fn ways_short_in(branches: Branches, by_now: [Landing], ways_left: [Nat]) -> Int {
  branches.spreads.entry_list().sum(branch => {
    ways_short_after_each(branch.value.points, by_now, branch.key, Purse.empty())
      * product_left(ways_left, after_all(branch.key, by_now))
  })
}

proof fn backlog_is_counted(
  branches: Branches,
  landings: [Landing],
  by_now: [Landing],
  steps: [Step],
  ways_left: [Nat],
  last_day: Int,
) {
  require is_last_count(steps, last_day) and backlog.has_each_entry_once(landings)
  require are_ways_left(ways_left, in_front(landings, steps))
  require by_now.size == landings.size and every at, landing in landings {
    is_or_later(
      by_now[at],
      landing,
      ways_left_for(ways_left, landing.entry) - spread.all_ways(landing.changes),
    )
  }

  spec rest = Rest { steps: in_front(landings, steps), last_day }
  claim branches.ways_to_dip_in(rest) == ways_short_in(branches, by_now, ways_left)

  ways_left_in_front(landings, steps)
  ways_left_after(steps)
  prove every at, landing in landings {
    is_or_later(by_now[at], landing, ways_to_land(steps[1..], landing.entry))
  } by {
    only_its_own(landings, at)
  }

  prove every branch in branches.spreads.entry_list() {
    ways_from(branch.value.points, rest.future(branch.key))
      == ways_short_after_each(branch.value.points, by_now, branch.key, Purse.empty())
        * product_left(ways_left, after_all(branch.key, by_now))
  } by {
    points_past_backlog(
      branch.value.points,
      landings,
      by_now,
      branch.key,
      steps,
      rest.future(branch.key).now,
    )
    prove after_all(branch.key, by_now) == after_all(branch.key, landings)
    same_product(ways_left, steps[1..], after_all(branch.key, landings))
  }
}
