fn chance(ways: u64, out_of: u64) -> Chance {
  Chance { ways: Nat.from_u64(ways), out_of: Nat.from_u64(out_of) }
}

test "chances are compared by their values" {
  expect chance(1, 3).compare(chance(2, 6)) == 0
  expect chance(1, 3).compare(chance(333_333, 1_000_000)) == 1
  expect chance(0, 1).compare(chance(1, 1_000_000)) == -1
}

test "a fraction is in its lowest terms" {
  expect chance(75, 1000).fraction() == "3/40"
  expect chance(0, 8).fraction() == "0/1"
  expect chance(8, 8).fraction() == "1/1"
}

test "a percentage is rounded to the nearest hundredth" {
  expect chance(1, 3).percent() == "33.33%"
  expect chance(2, 3).percent() == "66.67%"
  expect chance(1, 20).percent() == "5.00%"
  expect chance(1, 20_000).percent() == "0.01%"
  expect chance(9999, 10_000).percent() == "99.99%"
}

test "only the impossible is 0%, and only the certain is 100%" {
  expect chance(0, 7).percent() == "0%"
  expect chance(1, 20_001).percent() == "<0.01%"
  expect chance(19_999, 20_000).percent() == ">99.99%"
  expect chance(7, 7).percent() == "100%"
}
