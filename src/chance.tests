import ./model { chance }

test "chances are compared by their values" {
  expect chance(1, 3).compare(chance(2, 6)) == 0
  expect chance(1, 3).compare(chance(333_333, 1_000_000)) == 1
  expect chance(0, 1).compare(chance(1, 1_000_000)) == -1
}

test "a fraction is in its lowest terms" {
  expect chance(75, 1000).fraction() == "3/40"
  expect chance(0, 8).fraction() == "0/1"
  expect chance(8, 8).fraction() == "1/1"
}

test "a percentage is rounded to the nearest hundredth" {
  expect chance(1, 3).percent() == "33.33%"
  expect chance(2, 3).percent() == "66.67%"
  expect chance(1, 20).percent() == "5.00%"
  expect chance(1, 20_000).percent() == "0.01%"
  expect chance(9999, 10_000).percent() == "99.99%"
}

test "only the impossible is 0%, and only the certain is 100%" {
  expect chance(0, 7).percent() == "0%"
  expect chance(1, 20_001).percent() == "<0.01%"
  expect chance(19_999, 20_000).percent() == ">99.99%"
  expect chance(7, 7).percent() == "100%"
}

test "percentages and fractions are read exactly" {
  expect Chance.read("5%")?.fraction() == "1/20"
  expect Chance.read("0.125%")?.fraction() == "1/800"
  expect Chance.read("100%")?.fraction() == "1/1"
  expect Chance.read("0%")?.fraction() == "0/1"
  expect Chance.read("2/6")?.fraction() == "1/3"
}

test "what isn't plainly a chance is refused" {
  expect Chance.read(each("", "%", "5", "0.05", "-5%", "5.%", ".5%", "1.2.3%", "100.01%")) is none
  expect Chance.read(each("4/3", "0/0", "1/", "/2", "1/2%", "1/2/3")) is none
}

fn shares(chances: [Chance]) -> Text? {
  whole = try common_whole(chances)
  "{chances.map(each => each.share_of(whole))}"
}

test "chances become shares only if they add up to exactly 100%" {
  expect shares([chance(60, 100), chance(30, 100), chance(10, 100)]) == "[6, 3, 1]"
  expect shares([chance(1, 3), chance(50, 100), chance(0, 5), chance(1, 6)]) == "[2, 3, 0, 1]"
  expect shares([chance(33, 100), chance(33, 100), chance(33, 100)]) is none
  expect shares([chance(1, 2), chance(501, 1000)]) is none
}
