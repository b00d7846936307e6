fn point(cents: Int, ways: u64) -> Point { Point { cents, ways: Nat.from_u64(ways) } }

// Builds a spread from pairs of cents and ways, in any order.
fn spread_of(pairs: [(i8, u8)]) -> Spread {
  var spread = Spread.empty(), room = Room.new()
  for (cents, ways) in pairs {
    spread.add_changed(Spread.certain(0), point(cents, ways), edit room)
  }

  spread
}

test "equal sums are merged, and the rest are kept in order" {
  var spread = spread_of([(5, 1), (-3, 2), (5, 4)]), room = Room.new()
  expect spread.points == [point(-3, 2), point(5, 5)]

  spread.add_changed(spread_of([(-20, 1), (4, 2), (9, 3)]), point(1, 10), edit room)
  expect spread.points == [point(-19, 10), point(-3, 2), point(5, 25), point(10, 30)]
}

test "zero isn't negative" {
  var spread = spread_of([(-7, 1), (-1, 2), (0, 4), (1, 8)])
  expect spread.remove_negative() == Nat.from_u64(3)
  expect spread.points == [point(0, 4), point(1, 8)]
}

test "capping merges all that isn't negative" {
  var spread = spread_of([(-1, 2), (0, 4), (1, 8)])
  spread.cap_at_zero()
  expect spread.points == [point(-1, 2), point(0, 12)]
}

test "a spread that grows takes just its new bytes from the room" (
  kept: [(i8, u8)],
  added: [(i8, u8)],
  extra_bits: u16,
) {
  before = spread_of(kept)
  change = Point { cents: 1, ways: Nat.from_u64(1).shl(extra_bits) }
  var after = copy before, room = Room.new()
  after.add_changed(spread_of(added), change, edit room)
  grown = after.bytes() - before.bytes()
  expect room.free == Room.new().free - grown

  if grown > 0 {
    var again = copy before, too_little = Room.new(grown - 1)
    expect again.add_changed(spread_of(added), change, edit too_little) fails
  }
}
