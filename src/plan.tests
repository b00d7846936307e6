import ./model { Item, Month, Offer, january }

test "each moved bill has its own date and fee, and the others are left alone" {
  offers: List<Offer> = [Offer { day: 4, fee: 1 }, Offer { day: 5, fee: 20 }]
  bill = Item {
    kind: :bill,
    amounts: [(0, 1), (300, 2)],
    days: [(1, 1), (2, 1)],
    movable_to: offers,
  }

  month = Month { cash: 0, items: [bill, bill, bill] }
  moved = month.plan().after([month.move((0, offers[1])), month.move((2, offers[0]))])
  expect moved.entries.map(entry => entry.amounts.map(amount => Int(amount.value)))
    == [[0, 320], [0, 300], [0, 301]]
  expect moved.entries.map(entry => entry.dates.map(date => date.value))
    == [[january(5)], [january(1), january(2)], [january(4)]]
}
