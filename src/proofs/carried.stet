// Why carrying the balances forward finds each way to dip once, on the day of its first dip.
part of carried

spec fn ways_left_for(ways_left: [Nat], entry: Int) -> Int {
  if ways_left.get(entry) is some(ways) { ways.value() } else { 0 }
}

spec fn are_ways_left(ways_left: [Nat], steps: [Step]) -> Bool {
  every entry: Size {
    ways_left_for(ways_left, entry) == ways_to_land(steps, entry)
  }
}

proof fn ways_left_after(steps: [Step]) {
  require steps.size > 0
  claim every entry: Size {
    ways_to_land(steps, entry) == ways_in_step(steps[0], entry) + ways_to_land(steps[1..], entry)
  }
}

proof fn ways_left_before(steps: [Step], at: Int) {
  require 0 <= at < steps.size
  claim every entry: Size {
    ways_to_land(steps[..at + 1], entry)
      == ways_to_land(steps[..at], entry) + ways_in_step(steps[at], entry)
  }
}

spec fn product_of(factors: [Nat]) -> Int {
  last = factors.last() else return 1
  product_of(factors[..factors.size - 1]) * last.value()
}

spec fn product_left(ways_left: [Nat], landed: [Bool]) -> Int {
  has_landed = landed.last() else return 1
  entry = landed.size - 1
  product_left(ways_left, landed[..entry])
    * if has_landed { 1 } else { ways_left_for(ways_left, entry) }
}

proof fn same_product(ways_left: [Nat], steps: [Step], landed: [Bool]) {
  require every entry, has_landed in landed {
    has_landed or ways_left_for(ways_left, entry) == ways_to_land(steps, entry)
  }

  claim product_left(ways_left, landed) == ways_to_finish(steps, landed)
}

proof fn product_of_all(ways_left: [Nat], steps: [Step], landed: [Bool]) {
  require are_ways_left(ways_left, steps)
    and landed.size <= ways_left.size <= Size.max_items()
    and not landed.has(true)
  claim product_of(ways_left[..landed.size]) == ways_to_finish(steps, landed)

  if not landed.is_empty() { product_of_all(ways_left, steps, landed[..landed.size - 1]) }
}

proof fn points_past_landing(points: [Point], landing: Landing, rest: Future) {
  spec first = Future { ..rest, steps: [:may_land(landing)] + rest.steps }
  spec after = Future { ..rest, now: rest.now.with_landed(landing.entry) }
  claim ways_from(points, first)
    == ways_from(points, rest)
      + if rest.now.awaits(landing.entry) {
        spread.ways_from_after(points, landing.changes, after)
      } else {
        0
      }

  if points.last() is some(point) {
    points_past_landing(points[..points.size - 1], landing, rest)
    one_more_point(landing.changes, points, after)
    prove first.steps[1..] == rest.steps
    prove first.ways_with(point.cents)
      == rest.ways_with(point.cents)
        + if rest.now.awaits(landing.entry) {
          landing.changes.sum(
            change => change.ways.value() * after.plus(change.cents).ways_with(point.cents)
          )
        } else {
          0
        }
  }
}

proof fn one_more_point(changes: [Point], points: [Point], future: Future) {
  require points.size > 0

  spec last = points[points.size - 1]
  claim spread.ways_from_after(points, changes, future)
    == spread.ways_from_after(points[..points.size - 1], changes, future)
      + last.ways.value() * changes.sum(
        change => change.ways.value() * future.plus(change.cents).ways_with(last.cents)
      )
}

proof fn branches_past_landing(branches: Branches, steps: [Step], landing: Landing, last_day: Int) {
  require steps.size > 0 and steps[0] == :may_land(landing)

  spec rest = Rest { steps: steps[1..], last_day }
  claim branches.ways_to_dip_in(Rest { steps, last_day })
    == branches.ways_to_dip_in(rest) + branches.spreads.entry_list()
      .sum(branch => ways_if_landed(branch.key, branch.value.points, landing, rest))

  prove every branch in branches.spreads.entry_list() {
    ways_from(branch.value.points, Rest { steps, last_day }.future(branch.key))
      == ways_from(branch.value.points, rest.future(branch.key))
        + ways_if_landed(branch.key, branch.value.points, landing, rest)
  } by {
    points_past_landing(branch.value.points, landing, rest.future(branch.key))
  }
}

// An outcome can't be finished if it's waiting for an entry that has no ways left.
proof fn never_finishes(steps: [Step], now: Progress, entry: Size) {
  require now.awaits(entry) and ways_to_land(steps, entry) == 0
  claim ways_ahead(steps, now) == 0

  if steps.first() is some(step) {
    rest = steps[1..]
    ways_left_after(steps)
    prove ways_to_land(rest, entry) >= 0 and ways_in_step(step, entry) >= 0
    never_finishes(rest, now, entry)
    never_finishes(rest, now.counted_on(step.day()), entry)
    if step is :may_land(landing) {
      after = now.with_landed(landing.entry)
      prove every change in landing.changes {
        change.ways.value() * ways_ahead(rest, after.plus(change.cents)) == 0
      } by {
        if landing.entry != entry { never_finishes(rest, after.plus(change.cents), entry) }
      }
    }
  }
}

proof fn waiting_is_hopeless(branches: Branches, rest: Rest, entry: Size) {
  require ways_to_land(rest.steps, entry) == 0
  claim every branch in branches.spreads.entry_list() {
    if branch.key.get(entry) == false {
      ways_from(branch.value.points, rest.future(branch.key)) == 0
    }
  }

  prove every branch in branches.spreads.entry_list() {
    if branch.key.get(entry) == false {
      every point in branch.value.points { rest.future(branch.key).ways_with(point.cents) == 0 }
    }
  } by {
    prove every point in branch.value.points {
      rest.future(branch.key).ways_with(point.cents) == 0
    } by {
      never_finishes(rest.steps, rest.future(branch.key).now.plus(point.cents), entry)
    }
  }
}

pub proof fn too_late_to_dip(steps: [Step], now: Progress) {
  require not now.has_dipped and every step in steps { now.last_day < step.day() }
  claim ways_ahead(steps, now) == 0

  if steps.first() is some(step) {
    too_late_to_dip(steps[1..], now)
    if step is :may_land(landing) {
      after = now.with_landed(landing.entry)
      prove every change in landing.changes {
        ways_ahead(steps[1..], after.plus(change.cents)) == 0
      } by {
        too_late_to_dip(steps[1..], after.plus(change.cents))
      }
    }
  }
}

proof fn no_dips_after(branches: Branches, rest: Rest) {
  require every step in rest.steps { rest.last_day < step.day() }
  claim branches.ways_to_dip_in(rest) == 0

  prove every branch in branches.spreads.entry_list() {
    ways_from(branch.value.points, rest.future(branch.key)) == 0
  } by {
    prove every point in branch.value.points {
      rest.future(branch.key).ways_with(point.cents) == 0
    } by {
      too_late_to_dip(rest.steps, rest.future(branch.key).now.plus(point.cents))
    }
  }
}

spec fn negative_ways(points: [Point]) -> Int {
  ways_short(points, Purse { cash: 0, has_dipped: false })
}

spec fn ways_below_zero(branches: Branches, ways_left: [Nat]) -> Int {
  branches.spreads.entry_list()
    .sum(branch => negative_ways(branch.value.points) * product_left(ways_left, branch.key))
}

// Whether `after` has just the balances that aren't below zero.
spec fn keeps_the_rest(before: Branches, after: Branches) -> Bool {
  after.spreads.size == before.spreads.size and every at, branch in before.spreads.entry_list() {
    after.spreads.entry_list()[at].key == branch.key
      and after.spreads.entry_list()[at].value.points
        == branch.value.points.filter(point => point.cents >= 0)
  }
}

proof fn points_past_count(points: [Point], landed: [Bool], steps: [Step], last_day: Int) {
  require steps.size > 0 and steps[0] is :count(_) and steps[0].day() <= last_day

  spec after = Rest { steps: steps[1..], last_day }.future(landed)
  claim ways_from(points, Rest { steps, last_day }.future(landed))
    == ways_from(points.filter(point => point.cents >= 0), after)
      + negative_ways(points) * ways_to_finish(steps[1..], landed)

  if points.last() is some(point) {
    points_past_count(points[..points.size - 1], landed, steps, last_day)
    counted = after.now.plus(point.cents).counted_on(steps[0].day())
    if point.cents < 0 { reckoning.a_dip_is_final(steps[1..], counted) }
    prove Rest { steps, last_day }.future(landed).ways_with(point.cents)
      == if point.cents < 0 {
        ways_to_finish(steps[1..], landed)
      } else {
        after.ways_with(point.cents)
      }
  }
}

proof fn past_count(
  before: Branches,
  after: Branches,
  steps: [Step],
  ways_left: [Nat],
  last_day: Int,
) {
  require steps.size > 0 and steps[0] is :count(_) and steps[0].day() <= last_day
  require keeps_the_rest(before, after) and are_ways_left(ways_left, steps[1..])

  spec rest = Rest { steps: steps[1..], last_day }
  claim before.ways_to_dip_in(Rest { steps, last_day })
    == after.ways_to_dip_in(rest) + ways_below_zero(before, ways_left)

  prove every branch in before.spreads.entry_list() {
    ways_from(branch.value.points, Rest { steps, last_day }.future(branch.key))
      == ways_from(branch.value.points.filter(point => point.cents >= 0), rest.future(branch.key))
        + negative_ways(branch.value.points) * product_left(ways_left, branch.key)
  } by {
    points_past_count(branch.value.points, branch.key, steps, last_day)
    same_product(ways_left, steps[1..], branch.key)
  }

  prove after.ways_to_dip_in(rest) == before.spreads.entry_list().sum(branch => {
    ways_from(branch.value.points.filter(point => point.cents >= 0), rest.future(branch.key))
  })
}
