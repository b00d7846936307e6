import ./drawn { LongMonth, RangedMonth, SmallMonth }
import ./items { bill, only, pay }
import ./model { Month, Risk, chance }

fn outlook(month: Month, risk: Chance) -> Outlook {
  Outlook.of_plan(month.plan(), risk, Room.new())
}

// The bill is 3, 5 or 9 cents, with chances of 1/2, 1/4 and 1/4. Pay comes too late to help.
fn tight_month(cash: Int) -> Month {
  gas = bill([(3, 2), (5, 1), (9, 1)])
  Month { cash, items: [gas, pay(only(9), on: only(2))] }
}

test "a chance that's exactly the chosen risk meets it" {
  expect outlook(tight_month(1), chance(1, 4)).cushion == 4
  expect outlook(tight_month(1), chance(249_999, 1_000_000)).cushion == 8
}

test "no risk covers the worst case, and any risk needs nothing" {
  expect outlook(tight_month(1), chance(0, 1)).cushion == 8
  expect outlook(tight_month(1), chance(1, 1)).cushion == 0
}

test "spare cash isn't a negative cushion" {
  expect outlook(tight_month(15), chance(0, 1)).cushion == 0
}

test "a cushion has to clear an opening overdraft" {
  expect outlook(Month { cash: -2, items: [] }, chance(1, 2)).cushion == 2
}

test "a bill's days on either side of payday aren't taken as one" {
  gas = bill(only(5), on: [(1, 1), (2, 2), (3, 4), (4, 8)])
  tips = pay([(0, 1), (5, 1)])
  expect outlook(Month { cash: 0, items: [gas, tips] }, chance(0, 1)).short == chance(18, 30)
}

fn expect_outlook_of_model(month: Month, risk: Risk) {
  found = outlook(month, chance(risk, 12))
  outcomes = month.outcomes()
  expect found.short == outcomes.short_with(0)
  expect found.cushion == outcomes.cushion(risk)
  expect found.short_with_cushion == outcomes.short_with(found.cushion)
}

test "a small month's outlook is that of listing every outcome" (sample: SmallMonth, risk: Risk) {
  expect_outlook_of_model(sample.month(), risk)
}

test "a long month's outlook is that of listing every outcome" (sample: LongMonth, risk: Risk) {
  expect_outlook_of_model(sample.month(), risk)
}

test "a ranged month's outlook is that of listing every outcome" (sample: RangedMonth, risk: Risk) {
  expect_outlook_of_model(sample.month(), risk)
}
