// Why an entry may be added to either of the two spreads.
part of halves

spec fn one_if_short(purse: Purse) -> Int {
  if purse.is_short() { 1 } else { 0 }
}

proof fn pairs_commute_for(a: [Point], b: [Point], purse: Purse) {
  claim ways_short_after(a, b, purse) == ways_short_after(b, a, purse)

  prove every point in a {
    ways_short(b, purse.plus(point.cents))
      == spread.weighed(b, point.cents, cents => one_if_short(purse.plus(cents)))
  }

  prove every point in b {
    ways_short(a, purse.plus(point.cents))
      == spread.weighed(a, point.cents, cents => one_if_short(purse.plus(cents)))
  }

  either_first(a, b, cents => one_if_short(purse.plus(cents)))
}

proof fn pairs_commute(a: [Point], b: [Point]) {
  claim every purse: Purse {
    ways_short_after(a, b, purse) == ways_short_after(b, a, purse)
  }

  prove every purse: Purse {
    ways_short_after(a, b, purse) == ways_short_after(b, a, purse)
  } by {
    pairs_commute_for(a, b, purse)
  }
}

proof fn pairs_grow(points: [Point], others: [Point], changes: [Point], grown: [Point]) {
  require every purse: Purse {
    ways_short(grown, purse) == ways_short_after(points, changes, purse)
  }

  claim every purse: Purse {
    ways_short_after(grown, others, purse) == changes.sum(
      change => change.ways.value() * ways_short_after(points, others, purse.plus(change.cents))
    )
  }

  prove every purse: Purse {
    ways_short_after(grown, others, purse) == changes.sum(
      change => change.ways.value() * ways_short_after(points, others, purse.plus(change.cents))
    )
  } by {
    prove every other in others {
      ways_short(grown, purse.plus(other.cents))
        == spread.weighed(changes, other.cents, cents => ways_short(points, purse.plus(cents)))
    }

    prove every change in changes {
      ways_short_after(points, others, purse.plus(change.cents))
        == spread.weighed(others, change.cents, cents => ways_short(points, purse.plus(cents)))
    }

    either_first(changes, others, cents => ways_short(points, purse.plus(cents)))
  }
}

proof fn short_up_to(points: [Point], next: Int, cash: Int) {
  require spread.is_rising(points) and 0 <= next <= points.size
  require next == 0 or points[next - 1].cents + cash < 0
  require next == points.size or points[next].cents + cash >= 0
  claim ways_short(points, Purse.empty().plus(cash)) == all_ways(points[..next])
}
