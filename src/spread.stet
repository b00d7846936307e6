// The sums of money that are possible at some moment, and how likely each one is.
//
// A likelihood is a whole number of equally likely ways, so nothing is ever rounded.
part proofs/spread

import big { Nat }
import ./reckoning { Future }
import ./room { Room, digit_bytes }

pub data Point { cents: Int, ways: Nat }

// What a Point takes up in a list, apart from its digits.
const slot_bytes = 32

pub fn Point.bytes(self) -> Size { slot_bytes + digit_bytes(@ways) }

pub type Spread { pub readonly points: List<Point> }
  // Equal sums are always merged.
  claim is_rising(@points)

pub spec fn is_rising(points: [Point]) -> Bool {
  every j in 0..points.size {
    every i in 0..j { points[i].cents < points[j].cents }
  }
}

// A family's cash, and whether it has been below zero before. The claims say what a spread holds by
// saying how often it leaves each possible purse short.
pub spec data Purse { cash: Int, has_dipped: Bool }

pub spec fn Purse.empty() -> Purse { Purse { cash: 0, has_dipped: false } }

pub spec fn Purse.plus(self, cents: Int) -> Purse {
  Purse { cash: @cash + cents, has_dipped: @has_dipped }
}

pub spec fn Purse.is_short(self) -> Bool { @has_dipped or @cash < 0 }

// Once a balance below zero has been counted, the purse stays short whatever is added to it.
pub spec fn Purse.counted(self) -> Purse { Purse { cash: @cash, has_dipped: @is_short() } }

// The number of ways for `purse` to be short, once one of the points is added to it.
pub spec fn ways_short(points: [Point], purse: Purse) -> Int {
  claim result >= 0

  points.sum(point => if purse.plus(point.cents).is_short() { point.ways.value() } else { 0 })
}

pub spec fn all_ways(points: [Point]) -> Int { points.sum(point => point.ways.value()) }

// The number of ways for `future` to dip, once one of the points is added to its cash.
pub spec fn ways_from(points: [Point], future: Future) -> Int {
  points.sum(point => point.ways.value() * future.ways_with(point.cents))
}

pub spec fn ways_from_after(points: [Point], changes: [Point], future: Future) -> Int {
  changes.sum(change => change.ways.value() * ways_from(points, future.plus(change.cents)))
}

pub fn Spread.empty() -> Spread { Spread { points: [] } }

pub fn Spread.certain(cents: Int) -> Spread {
  Spread { points: [Point { cents, ways: Nat.from_u64(1) }] }
}

pub spec fn bytes_of(points: [Point]) -> Int { points.sum(point => point.bytes()) }

pub fn Spread.bytes(self) -> Size {
  claim result == bytes_of(@points)

  @points.sum(point => point.bytes())
}

// Adds each sum in `source`, as it would be after `change`.
pub fn Spread.add_changed(edit self, source: Spread, change: Point, edit room: Room) {
  claim if succeeds {
    every purse: Purse {
      ways_short(@points, purse)
        == ways_short(old @points, purse)
          + change.ways.value() * ways_short(source.points, purse.plus(change.cents))
    }
  }

  // Every byte that the spread gains comes out of the room.
  claim if succeeds {
    room.free + bytes_of(@points) == old room.free + bytes_of(old @points)
  }

  // The old list is held until all of its points have moved to the new one.
  old_list_bytes = slot_bytes * @points.size
  room.hold(old_list_bytes)

  var merged = List<Point>(), next = 0
  merged.reserve(@points.size + source.points.size)
  for at, point in take replace(edit @points, []) {
    invariant 0 <= next <= source.points.size and is_rising(merged)
    invariant every done in merged {
      (at == (old @points).size or done.cents < (old @points)[at].cents)
        and (next == source.points.size or done.cents < source.points[next].cents + change.cents)
    }

    invariant every purse: Purse {
      ways_short(merged, purse)
        == ways_short((old @points)[..at], purse)
          + change.ways.value() * ways_short(source.points[..next], purse.plus(change.cents))
    }

    invariant room.free + old_list_bytes + bytes_of(merged)
      == old room.free + bytes_of((old @points)[..at])

    while next < source.points.size and source.points[next].cents + change.cents < point.cents {
      invariant 0 <= next <= source.points.size and is_rising(merged)
      invariant every done in merged {
        done.cents < point.cents
          and (next == source.points.size or done.cents < source.points[next].cents + change.cents)
      }

      invariant room.free + old_list_bytes + bytes_of(merged)
        == old room.free + bytes_of((old @points)[..at])

      merged.push(source.points[next].after(change, edit room))
      next += 1
    }

    if next < source.points.size and source.points[next].cents + change.cents == point.cents {
      ways = point.ways.add(source.points[next].ways.mul(change.ways))
      room.release(digit_bytes(point.ways))
      room.hold(digit_bytes(ways))
      merged.push(Point { cents: point.cents, ways })
      next += 1
    } else {
      merged.push(point)
    }
  }

  for at in next..source.points.size {
    invariant is_rising(merged)
    invariant every done in merged {
      at == source.points.size or done.cents < source.points[at].cents + change.cents
    }

    invariant room.free + old_list_bytes + bytes_of(merged) == old room.free + bytes_of(old @points)

    merged.push(source.points[at].after(change, edit room))
  }

  @points = merged
  room.release(old_list_bytes)
}

// Adds each sum in `source`, as it would be after each one of `changes`.
pub fn Spread.add_each_changed(edit self, source: Spread, changes: [Point], edit room: Room) {
  claim if succeeds {
    every purse: Purse {
      ways_short(@points, purse)
        == ways_short(old @points, purse) + ways_short_after(source.points, changes, purse)
    }
  }

  claim if succeeds {
    every future: Future {
      ways_from(@points, future)
        == ways_from(old @points, future) + ways_from_after(source.points, changes, future)
    }
  }

  claim if succeeds {
    room.free + bytes_of(@points) == old room.free + bytes_of(old @points)
  }

  for change in changes {
    spec before = @points
    @add_changed(source, change, edit room)
    prove every future: Future {
      ways_from(@points, future)
        == ways_from(before, future)
          + change.ways.value() * ways_from(source.points, future.plus(change.cents))
    } by {
      same_futures(@points, before, source.points, change, future)
    }
  }
}

pub spec fn ways_short_after(points: [Point], changes: [Point], purse: Purse) -> Int {
  changes.sum(change => change.ways.value() * ways_short(points, purse.plus(change.cents)))
}

fn Point.after(self, change: Point, edit room: Room) -> Point {
  changed = Point { cents: @cents + change.cents, ways: @ways.mul(change.ways) }
  room.hold(changed.bytes())
  changed
}

// Removes the sums that are below zero, and returns the number of ways that they had.
pub fn Spread.remove_negative(edit self) -> Nat {
  claim result.value() == ways_short(old @points, Purse { cash: 0, has_dipped: false })
  claim @points == (old @points).filter(point => point.cents >= 0)

  end = @points.partition_point(point => point.cents < 0)
  removed = total_ways(@points[..end])
  @points.remove_range(0, end)
  if end > 0 { @points.shrink_to_fit() }  // `bytes` no longer counts their slots.
  removed
}

// Turns every sum that's above zero into zero.
pub fn Spread.cap_at_zero(edit self) {
  claim every purse: Purse {
    ways_short(@points, purse) == ways_short(old @points, purse.counted())
  }

  start = @points.partition_point(point => point.cents < 0)
  if start == @points.size { return }
  ways = total_ways(@points[start..])
  @points.truncate(start)
  @points.push(Point { cents: 0, ways })
  @points.shrink_to_fit()  // `bytes` no longer counts their slots.
}

pub fn total_ways(points: [Point]) -> Nat {
  claim result.value() == all_ways(points)

  var total = Nat.zero()
  for point in points { total = total.add(point.ways) }
  total
}
