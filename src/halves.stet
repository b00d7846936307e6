// Counts the ways to be below zero after several entries, without listing all of their sums.
//
// The entries are shared between two spreads. Each has about the square root of the sums that one
// would, and the pairs that are below zero are counted in one pass over both.
part proofs/halves

import big { Nat }
import ./room { Room }
import ./spread { Point, Purse, Spread, all_ways, either_first, ways_short, ways_short_after }
import ./timeline { Landing }

// Makes one of the changes of each entry that hasn't landed, in every possible way, and counts the
// ways for the purse to be short with those and one of the points.
pub spec fn ways_short_after_each(
  points: [Point],
  landings: [Landing],
  landed: [Bool],
  purse: Purse,
) -> Int {
  last = landings.last() else return ways_short(points, purse)
  earlier = landings[..landings.size - 1]
  if landed.get(last.entry) != false {
    return ways_short_after_each(points, earlier, landed, purse)
  }

  last.changes.sum(change => {
    change.ways.value() * ways_short_after_each(points, earlier, landed, purse.plus(change.cents))
  })
}

pub fn count_short(balances: Spread, landings: [Landing], landed: [Bool], room: Room) -> Nat {
  claim if succeeds {
    result.value() == ways_short_after_each(balances.points, landings, landed, Purse.empty())
  }

  var left = room.without(balances.bytes())
  var smaller = Spread.certain(0), larger = copy balances
  proof pairs_commute(smaller.points, larger.points)
  for at, landing in landings {
    invariant every purse: Purse {
      ways_short_after_each(balances.points, landings[..at], landed, purse)
        == ways_short_after(smaller.points, larger.points, purse)
    }

    if landed[landing.entry] { continue }
    var grown = Spread.empty()
    grown.add_each_changed(smaller, landing.changes, edit left)
    proof pairs_grow(smaller.points, larger.points, landing.changes, grown.points)
    left.release(smaller.bytes())
    smaller = grown
    if smaller.points.size > larger.points.size { swap(edit smaller, edit larger) }
  }

  pairs_below_zero(larger, smaller)
}

// The lower that one of the changes is, the more of the sums it leaves below zero.
fn pairs_below_zero(sums: Spread, changes: Spread) -> Nat {
  claim result.value() == ways_short_after(sums.points, changes.points, Purse.empty())

  var ways = Nat.zero(), below = Nat.zero(), next = 0
  for at, change in reverse changes.points {
    // The first `next` sums are those that the last change left below zero.
    invariant 0 <= next <= sums.points.size and below.value() == all_ways(sums.points[..next])
    invariant next == 0
      or (at < changes.points.size and sums.points[next - 1].cents + changes.points[at].cents < 0)

    while next < sums.points.size and sums.points[next].cents + change.cents < 0 {
      invariant 0 <= next <= sums.points.size and below.value() == all_ways(sums.points[..next])

      below = below.add(sums.points[next].ways)
      next += 1
    }

    proof short_up_to(sums.points, next, change.cents)
    ways = ways.add(change.ways.mul(below))
  }

  ways
}
