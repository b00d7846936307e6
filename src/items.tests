// Bills and pay, for the months that tests write by hand.
import ./model { Choices, Item, Offer }

const payday = 3

// An amount or a day that's certain.
pub fn only(value: Int) -> Choices { [(value, 1)] }

pub fn bill(amounts: Choices, on: Choices = only(1), movable_to: List<Offer> = []) -> Item {
  Item { kind: :bill, amounts, days: on, movable_to }
}

// A bill that's due on day 1, with one `movable` line.
pub fn can_wait(amounts: Choices, until: Int = payday, fee: Int = 0) -> Item {
  bill(amounts, movable_to: [Offer { day: until, fee }])
}

pub fn pay(amounts: Choices, on: Choices = only(payday)) -> Item {
  Item { kind: :pay, amounts, days: on }
}
