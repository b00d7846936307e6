import ./model { Item, Month, last_day }

// Each day's chance of first running short, as in "3: 1/2". Day 0 is the start.
fn first_short(cash: model.Cash, items: model.Items) -> List<Text> {
  plan = Month { cash, items }.plan()
  days(Timeline.of(plan), cash)
    .filter(day => not day.first_short.ways.is_zero())
    .map(day => "{day.date?.day else 0}: {day.first_short.fraction()}")
}

fn bill(cents: model.Amount, on: model.Days) -> Item {
  Item { kind: :bill, amounts: [(cents, 1)], days: on }
}

fn pay(cents: model.Amount, on: model.Days) -> Item {
  Item { kind: :pay, amounts: [(cents, 1)], days: on }
}

test "a dip counts even if the balance recovers, and a second dip doesn't count again" {
  expect first_short(4, [bill(5, [(1, 1)]), pay(9, [(2, 1)]), bill(9, [(3, 1)])]) == ["1: 1/1"]
}

test "a balance of exactly zero isn't short" {
  expect first_short(5, [bill(5, [(1, 1)])]).is_empty()
}

test "a bill with several dates is paid once: never twice, and never skipped" {
  expect first_short(5, [bill(5, [(1, 1), (2, 1), (3, 1)])]).is_empty()
  expect first_short(4, [bill(5, [(1, 1), (2, 2), (3, 1)])]) == ["1: 1/4", "2: 1/2", "3: 1/4"]
}

test "pay covers a bill on the same day, but not on the day before" {
  expect first_short(0, [bill(5, [(2, 1)]), pay(5, [(2, 3), (3, 1)])]) == ["2: 1/4"]
}

test "an account that opens overdrawn is short from the start" {
  expect first_short(-1, [pay(9, [(1, 1)])]) == ["0: 1/1"]
  expect first_short(-1, []) == ["0: 1/1"]
}

test "each day's chances are those of listing every outcome" (month: Month) {
  found = days(Timeline.of(month.plan()), month.cash)
  expect found.map(day => day.date?.day else 0).is_sorted()
  for number in 0..=last_day {
    if found.first_where(day => (day.date?.day else 0) == number) is some(day) {
      expect day.first_short.fraction() == month.first_short_on(number).fraction()
      expect day.short_by_then.fraction() == month.short_by(number).fraction()
    } else {
      expect month.first_short_on(number).ways.is_zero()
    }
  }
}
