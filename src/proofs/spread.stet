// Points that leave every purse short equally often have the same ways for each sum, and so the
// same futures. This shows it a cent at a time.
part of spread

spec fn is_merged_from(all: [Point], kept: [Point], source: [Point], change: Point) -> Bool {
  every purse: Purse {
    ways_short(all, purse)
      == ways_short(kept, purse)
        + change.ways.value() * ways_short(source, purse.plus(change.cents))
  }
}

// `ways_from`, for just the points that are below `limit` once `shift` is added.
spec fn ways_from_below(points: [Point], shift: Int, limit: Int, future: Future) -> Int {
  points.sum(point => {
    if point.cents + shift < limit {
      point.ways.value() * future.ways_with(point.cents + shift)
    } else {
      0
    }
  })
}

spec fn ways_at(points: [Point], cents: Int) -> Int {
  points.sum(point => if point.cents == cents { point.ways.value() } else { 0 })
}

proof fn one_cent_more(points: [Point], shift: Int, limit: Int, future: Future) {
  claim ways_from_below(points, shift, limit + 1, future)
    == ways_from_below(points, shift, limit, future)
      + ways_at(points, limit - shift) * future.ways_with(limit)
}

proof fn ways_at_from_purses(points: [Point], cents: Int) {
  claim ways_at(points, cents)
    == ways_short(points, Purse { cash: -cents - 1, has_dipped: false })
      - ways_short(points, Purse { cash: -cents, has_dipped: false })
}

proof fn same_ways_at(all: [Point], kept: [Point], source: [Point], change: Point, cents: Int) {
  require is_merged_from(all, kept, source, change)
  claim ways_at(all, cents)
    == ways_at(kept, cents) + change.ways.value() * ways_at(source, cents - change.cents)

  ways_at_from_purses(all, cents)
}

// No two Ints add up to more than this, or to less than its negative.
spec fn bound() -> Int { 1 << 64 }

proof fn all_below(points: [Point], shift: Int, limit: Int, future: Future) {
  require limit - shift > Int.max_value()
  claim ways_from_below(points, shift, limit, future) == ways_from(points, future.plus(shift))
}

proof fn same_below(
  all: [Point],
  kept: [Point],
  source: [Point],
  change: Point,
  limit: Int,
  future: Future,
) {
  require is_merged_from(all, kept, source, change)
  claim ways_from_below(all, 0, limit, future)
    == ways_from_below(kept, 0, limit, future)
      + change.ways.value() * ways_from_below(source, change.cents, limit, future)
  decreases max(limit + bound(), 0)

  if limit > -bound() {
    same_below(all, kept, source, change, limit - 1, future)
    same_ways_at(all, kept, source, change, limit - 1)
    one_cent_more(all, 0, limit - 1, future)
    one_cent_more(kept, 0, limit - 1, future)
    one_cent_more(source, change.cents, limit - 1, future)
  }
}

proof fn same_futures(all: [Point], kept: [Point], source: [Point], change: Point, future: Future) {
  require is_merged_from(all, kept, source, change)
  claim ways_from(all, future)
    == ways_from(kept, future) + change.ways.value() * ways_from(source, future.plus(change.cents))

  same_below(all, kept, source, change, bound(), future)
  all_below(all, 0, bound(), future)
}

// The total of `f` over the ways to have each point, once `shift` is added to it.
pub spec fn weighed(points: [Point], shift: Int, f: fn(Int) -> Int) -> Int {
  points.sum(point => point.ways.value() * f(shift + point.cents))
}

proof fn one_more_of_the_first(a: [Point], b: [Point], f: fn(Int) -> Int) {
  require a.size > 0

  spec last = a[a.size - 1]
  claim b.sum(point => point.ways.value() * weighed(a, point.cents, f))
    == b.sum(point => point.ways.value() * weighed(a[..a.size - 1], point.cents, f))
      + last.ways.value() * weighed(b, last.cents, f)
}

// It doesn't matter which of two changes is made first.
pub proof fn either_first(a: [Point], b: [Point], f: fn(Int) -> Int) {
  claim a.sum(point => point.ways.value() * weighed(b, point.cents, f))
    == b.sum(point => point.ways.value() * weighed(a, point.cents, f))
  decreases a.size

  if a.size > 0 {
    either_first(a[..a.size - 1], b, f)
    one_more_of_the_first(a, b, f)
  }
}
