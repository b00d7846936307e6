import ./model { january }
import ./room { TooBig }

type Ways = Int where 1 <= it <= 9
type Changes = List<(i8, Ways)> where 1 <= it.size <= 3
type Entries = List<(Changes, Bool)> where it.size <= 6

fn points(changes: [(Int, Int)]) -> List<Point> {
  changes.map(((cents, ways)) => Point { cents, ways: Nat.from_u64(u64(ways)) })
}

test "the count is that of listing every outcome" (cash: i8, entries: Entries) {
  var landings = List<Landing>(), outcomes: List<(Int, Int)> = [(cash, 1)]
  for entry, (drawn, has_landed) in entries {
    changes = drawn.map(((cents, ways)) => (Int(cents), Int(ways)))
    landings.push(Landing { entry, date: january(1), changes: points(changes) })
    if has_landed { continue }
    outcomes =
      outcomes.flat_map(((sum, ways)) => changes.map(((cents, more)) => (sum + cents, ways * more)))
  }

  landed = entries.map(((_, has_landed)) => has_landed)
  expect count_short(Spread.certain(cash), landings, landed, Room.new())
    == Nat.from_u64(u64(outcomes.sum(((sum, ways)) => if sum < 0 { ways } else { 0 })))
}

test "a million sums are counted in the room for a few thousand, and refused in less" {
  landings = List.filled_by(20, entry => {
    Landing { entry, date: january(1), changes: points([(0, 1), (-(1 << entry), 1)]) }
  })

  landed = List.filled(20, false)
  expect count_short(Spread.certain(999), landings, landed, Room.new(200_000))
    == Nat.from_u64((1 << 20) - 1000)
  expect count_short(Spread.certain(999), landings, landed, Room.new(100_000)) fails TooBig {}
}
