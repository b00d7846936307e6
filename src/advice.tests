import ./drawn { LongMonth, SmallMonth }
import ./items { bill, can_wait, only, pay }
import ./model { Item, Month, Risk, chance }
import ./room { TooBig, least_room }

fn options_of(plan: Plan, risk: Chance) -> List<Postponement> {
  var room = Room.new()
  postponements(plan, risk, edit room, 4)
}

fn advised_move(month: Month, risk: Chance) -> Move? {
  plan = month.plan()
  options = options_of(plan, risk)
  options[try best(options, Score.of(Outlook.of_plan(plan, risk, Room.new()), 0))].move
}

fn advised_item(month: Month, risk: Chance) -> Int? { (try advised_move(month, risk)).entry }

test "a small bill that can wait for payday beats a large one that can't" {
  items: List<Item> = [can_wait(only(6), until: 2), can_wait(only(2)), pay(only(9))]
  expect advised_item(Month { cash: 6, items }, chance(0, 1)) == 1
}

test "the chance counts before the cushion does" {
  // Moving the first leaves a 1/4 chance of lacking 7 cents, and the second a 1/2 chance of
  // lacking 1.
  items: List<Item> = [can_wait([(0, 1), (3, 1)]), can_wait([(0, 3), (9, 1)]), pay(only(9))]
  expect advised_item(Month { cash: 2, items }, chance(0, 1)) == 0
}

test "equal chances go to the smaller cushion, and then to the first bill" {
  small = can_wait(only(2))
  large = can_wait(only(4))
  expect advised_item(Month { cash: 0, items: [small, large, large, pay(only(9))] }, chance(0, 1))
    == 1
}

test "at the same chance, a move has to save more than its fee" {
  rent = bill(only(3))
  fee = each(1, 2, 3)
  month = Month { cash: 0, items: [rent, can_wait(only(2), fee: fee), pay(only(9))] }
  expect (advised_item(month, chance(0, 1)) == 1) == (fee < 2)
}

test "a fee is paid with its bill, unless the bill is 0" {
  month = Month { cash: 4, items: [can_wait([(0, 2), (1, 1)], until: 5, fee: 7)] }
  outlook = options_of(month.plan(), chance(0, 1))[0].outlook
  expect outlook.short.fraction() == "1/3" and outlook.cushion == 4
}

test "a bill that's moved past every other date is still paid" {
  month = Month { cash: 4, items: [can_wait(only(5), until: 5)] }
  expect options_of(month.plan(), chance(0, 1))[0].outlook.short.fraction() == "1/1"
  expect advised_item(month, chance(0, 1)) is none
}

test "the last of many movable bills is tried too" {
  items = List.filled(40, can_wait(only(0))) + [can_wait(only(2)), pay(only(9))]
  expect advised_item(Month { cash: 0, items }, chance(0, 1)) == 40
}

test "a small month's advice is that of trying every bill and day" (
  sample: SmallMonth,
  risk: Risk,
) {
  month = sample.month()
  expect advised_move(month, chance(risk, 12))
    == month.best_to_postpone(risk).map(move => month.move(move))
}

test "a long month's advice is that of trying every bill and day" (sample: LongMonth, risk: Risk) {
  month = sample.month()
  expect advised_move(month, chance(risk, 12))
    == month.best_to_postpone(risk).map(move => month.move(move))
}

test "postponing never makes things worse, but for its fee" (sample: SmallMonth, risk: Risk) {
  month = sample.month()
  unchanged = Outlook.of_plan(month.plan(), chance(risk, 12), Room.new())
  for option in options_of(month.plan(), chance(risk, 12)) {
    if option.move.terms.fee == 0 { expect option.outlook.short.compare(unchanged.short) <= 0 }
    expect option.outlook.cushion <= unchanged.cushion + option.move.terms.fee
  }
}

fn options_within(plan: Plan, bytes: Size, cores: Int) -> List<Postponement>? {
  var room = Room.new(bytes)
  postponements(plan, chance(1, 20), edit room, cores) catch TooBig(_) { none }
}

test "the line is at the same byte on any number of cores" (sample: LongMonth) {
  plan = sample.month().plan()
  enough = least_room(bytes => options_within(plan, bytes, 1) is not none)
  expected = options_of(plan, chance(1, 20))
  for cores in [1, 2, 3, 256] {
    expect options_within(plan, enough, cores) == expected
    expect options_within(plan, 2 * enough, cores) == expected
    if enough > 0 { expect options_within(plan, enough - 1, cores) is none }
  }
}
