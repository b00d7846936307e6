import big { Nat }
import ./model { january }

// A bill of 3 or 8 cents, where the larger is twice as likely.
fn landing(entry: Size, day: Int, ways: u64) -> Landing {
  changes: List<Point> = [
    Point { cents: -3, ways: Nat.from_u64(ways) },
    Point { cents: -8, ways: Nat.from_u64(2 * ways) },
  ]

  Landing { entry, date: january(day), changes }
}

test "an entry's landings are joined, and kept apart from another's" {
  var backlog = Backlog.empty()
  backlog.add(landing(0, 1, ways: 1))
  backlog.add(landing(1, 1, ways: 7))
  backlog.add(landing(0, 2, ways: 4))
  expect backlog.landings == [landing(1, 1, ways: 7), landing(0, 2, ways: 5)]
}
