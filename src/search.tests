import ./drawn { LongMonth, SmallMonth, TightMonth }
import ./items { bill, can_wait, only, pay }
import ./model { Item, Month, Offer, Risk, chance }
import ./room { TooBig, least_room }

fn best_of(month: Month, risk: Chance) -> MoveSet {
  plan = month.plan()
  best_set(plan, risk, Outlook.of_plan(plan, risk, Room.new()), Room.new(), 4)
}

// The best moves for bills that are due on day 1, as in "0 to 3". Pay comes on day 3.
fn advised(cash: Int, bills: List<Item>, risk: Chance = chance(0, 1)) -> List<Text> {
  best_of(Month { cash, items: bills + [pay(only(1000))] }, risk).moves
    .map(move => "{move.entry} to {move.terms.date.day}")
}

test "meeting the risk comes first, whatever it costs" {
  expect advised(0, [can_wait(only(1), fee: 400), can_wait(only(1), fee: 400)])
    == ["0 to 3", "1 to 3"]
}

test "the least cushion plus fees comes before the fewest bills" {
  expect advised(9, [
    can_wait(only(9), fee: 3),
    can_wait(only(4), fee: 1),
    can_wait(only(4), fee: 1),
  ]) == ["1 to 3", "2 to 3"]
  expect advised(-1, [
    can_wait(only(5), fee: 4),
    can_wait(only(5), fee: 5),
    can_wait(only(5), fee: 6),
  ]) == ["0 to 3"]
}

test "the fewest bills come before the lowest chance" {
  seldom = can_wait([(0, 9), (5, 1)])
  expect advised(0, [seldom, can_wait(only(5))], chance(1, 10)) == ["1 to 3"]
}

test "the lowest chance comes before the earlier line" {
  seldom = can_wait([(0, 9), (5, 1)])
  often = can_wait([(0, 8), (5, 2)])
  expect advised(0, [seldom, often], chance(1, 5)) == ["1 to 3"]
}

test "a tie goes to the earlier line, where the sets first differ" {
  either = bill(only(5), movable_to: [
    Offer { day: 2 },
    Offer { day: 4, fee: 1 },
    Offer { day: 5, fee: 1 },
  ])
  expect advised(5, [either, either, either]) == ["0 to 4", "1 to 4"]
}

test "a move is passed over just if it has the last one's fee, and waits for no pay" {
  offers = [(1, 0), (2, 0), (3, 0), (4, 0), (5, 1)].map(((day, fee)) => Offer { day, fee })
  maybe_pay = pay([(0, 9), (5, 1)], on: [(1, 9), (3, 1)])
  plan = Month { cash: 0, items: [bill(only(5), movable_to: offers), maybe_pay] }.plan()
  expect without_ties(plan, plan.entries[0].movable_to).map(terms => terms.date.day) == [1, 3, 5]
}

test "two moves are found that meet the risk only together" {
  maybe = can_wait([(0, 1), (5, 1)])
  expect advised(0, [maybe, maybe], chance(1, 4)) == ["0 to 3", "1 to 3"]
}

fn expect_best_set_of_model(month: Month, risk: Risk) {
  found = best_of(month, chance(risk, 12))
  expected = month.best_set(risk)
  expect found.moves == expected.map(move => month.move(move))

  outcomes = month.after(expected).outcomes()
  expect found.outlook.short.compare(outcomes.short_with(0)) == 0
  expect found.outlook.cushion == outcomes.cushion(risk)
  expect outcomes.short_with(found.outlook.cushion).compare(chance(risk, 12)) <= 0
}

test "a small month's best set is that of trying every set" (sample: SmallMonth, risk: Risk) {
  expect_best_set_of_model(sample.month().with_few_sets(32), risk)
}

test "a long month's best set is that of trying every set" (sample: LongMonth, risk: Risk) {
  expect_best_set_of_model(sample.month().with_few_sets(64), risk)
}

test "a tight month's best set is that of trying every set" (sample: TightMonth, risk: Risk) {
  expect_best_set_of_model(sample.month().with_few_sets(128), risk)
}

fn best_within(plan: Plan, bytes: Size, cores: Int) -> MoveSet? {
  unchanged = Outlook.of_plan(plan, chance(1, 20), Room.new())
  best_set(plan, chance(1, 20), unchanged, Room.new(bytes), cores) catch TooBig(_) { none }
}

test "the search's line is at the same byte on any number of cores" (sample: TightMonth) {
  month = sample.month().with_few_sets(32)
  plan = month.plan()
  enough = least_room(bytes => best_within(plan, bytes, 1) is not none)
  expected = best_of(month, chance(1, 20))
  for cores in [1, 2, 3, 256] {
    expect best_within(plan, enough, cores) == expected
    if enough > 0 { expect best_within(plan, enough - 1, cores) is none }
  }
}
