import ./drawn { LongMonth, RangedMonth, SmallMonth }
import ./items { bill, only, pay }
import ./model { Choices, Item, Month }

// Each day's chance of first running short, as in "3: 1/2". Day 0 is the start.
fn first_short(cash: Int, items: List<Item>) -> List<Text> {
  plan = Month { cash, items }.plan()
  days_of_plan(plan, Room.new())
    .filter(day => not day.first_short.ways.is_zero())
    .map(day => "{day.date?.day else 0}: {day.first_short.fraction()}")
}

test "a dip counts even if the balance recovers, and a second dip doesn't count again" {
  expect first_short(4, [
    bill(only(5), on: only(1)),
    pay(only(9), on: only(2)),
    bill(only(9), on: only(3)),
  ]) == ["1: 1/1"]
}

test "a balance of exactly zero isn't short" {
  expect first_short(5, [bill(only(5), on: only(1))]).is_empty()
}

test "a bill with several dates is paid once: never twice, and never skipped" {
  expect first_short(5, [bill(only(5), on: [(1, 1), (2, 1), (3, 1)])]).is_empty()
  expect first_short(4, [bill(only(5), on: [(1, 1), (2, 2), (3, 1)])])
    == ["1: 1/4", "2: 1/2", "3: 1/4"]
}

test "pay covers a bill on the same day, but not on the day before" {
  expect first_short(0, [bill(only(5), on: only(2)), pay(only(5), on: [(2, 3), (3, 1)])])
    == ["2: 1/4"]
}

test "bills that may come on any day are short on the day that the second of them does" {
  any_day: Choices = [(1, 1), (2, 1), (3, 1)]
  expect first_short(5, [bill(only(3), on: any_day), bill(only(3), on: any_day)])
    == ["1: 1/9", "2: 1/3", "3: 5/9"]
}

test "pay in the middle of a bill's days covers just those from then on" {
  any_day: Choices = [(1, 1), (2, 1), (3, 1), (4, 1)]
  expect first_short(0, [bill(only(5), on: any_day), pay(only(5), on: only(3))])
    == ["1: 1/4", "2: 1/4"]
}

test "an account that opens overdrawn is short from the start" {
  expect first_short(-1, [pay(only(9), on: only(1))]) == ["0: 1/1"]
  expect first_short(-1, []) == ["0: 1/1"]
}

test "pay in the next month or year is too late for a bill in this one" {
  (due, paid) = each(("2027-01-30", "2027-02-01"), ("2027-12-31", "2028-01-01"))
  calendar = [due, paid].map(date => Date.parse(date) else panic("it's a date"))
  month = Month {
    cash: 0,
    items: [pay(only(5), on: only(2)), bill(only(5), on: only(1))],
    calendar,
  }

  expect days_of_plan(month.plan(), Room.new()).map(day => day.first_short.fraction())
    == ["0/1", "1/1", "0/1"]
}

fn expect_days_of_model(month: Month) {
  outcomes = month.outcomes()
  var expected = List<Day>()
  for number in 0..=month.calendar.size {
    first_short = outcomes.first_short_on(number)
    if number == 0 or month.items.any(item => item.may_land_on(number)) {
      date: Date? = if number == 0 { none } else { month.date(number) }
      expected.push(Day { date, first_short, short_by_then: outcomes.short_by(number) })
    } else {
      expect first_short.ways.is_zero()
    }
  }

  expect days_of_plan(month.plan(), Room.new()) == expected
}

test "a small month's days are those of listing every outcome" (sample: SmallMonth) {
  expect_days_of_model(sample.month())
}

test "a long month's days are those of listing every outcome" (sample: LongMonth) {
  expect_days_of_model(sample.month())
}

test "a ranged month's days are those of listing every outcome" (sample: RangedMonth) {
  expect_days_of_model(sample.month())
}
