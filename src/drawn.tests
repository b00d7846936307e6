// Generated months, for comparing the program with the model.
//
// The model lists every outcome, so a month is drawn within a `budget`: how many times over its
// outcomes may still be multiplied.
import random { Rng }
import time { Date }
import ./model { Choices, Item, Month, Offer }
import ./plan { Kind }

// A small month has few values, so that equal balances, shared days and exact zeros are common.
const small_day_count = 5
type DayNumber = Int where 1 <= it <= small_day_count
type Amount = Int where 0 <= it <= 9
type Weight = Int where 1 <= it <= 4
type Cash = Int where -2 <= it <= 15
type Amounts = List<(Amount, Weight)> where 1 <= it.size <= 3
type Days = List<(DayNumber, Weight)> where 1 <= it.size <= 3
type Fee = Int where 0 <= it <= 3
type Offers = List<(DayNumber, Fee)> where it.size <= 3
type SmallItem { kind: Kind, amounts: Amounts, days: Days, movable_to: Offers }
type SmallItems = List<SmallItem> where it.size <= 4
pub type SmallMonth { cash: Cash, items: SmallItems, calendar_seed: u64 }

pub fn SmallMonth.month(self) -> Month {
  var rng = random.new(@calendar_seed)
  items = @items.map(item => Item {
    kind: item.kind,
    amounts: item.amounts.map(((cents, weight)) => (Int(cents), Int(weight))),
    days: item.days.map(((day, weight)) => (Int(day), Int(weight))),
    movable_to: item.offers(),
  })

  Month { cash: @cash, items, calendar: calendar(edit rng, small_day_count) }
}

// A generated date that a plan couldn't have is left out.
fn SmallItem.offers(self) -> List<Offer> {
  in_order(
    @movable_to
      .filter(((to, _)) => @kind is :bill and @days.all(((day, _)) => day <= to))
      .map(((day, fee)) => Offer { day, fee })
  )
}

// The fees are left as they were drawn, so a later date may be cheaper.
fn in_order(offers: [Offer]) -> List<Offer> {
  var ordered = offers.sorted_by(offer => offer.day)
  ordered.dedup_by(offer => offer.day)
  ordered
}

// A long month has up to 16 items on up to 16 days, and most of its bills are movable. Only some
// of its amounts and dates are uncertain, so that the model can list its outcomes.
pub type LongMonth { seed: u64 }

const max_outcomes = 100

pub fn LongMonth.month(self) -> Month {
  var rng = random.new(@seed)
  day_count = rng.between(6, 16)
  largest = pick(edit rng, [9, 2_000, 300_000, 500_000_000_000])
  largest_fee = pick(edit rng, [0, 2, largest / 8, largest])
  var items = List<Item>(), budget = max_outcomes
  for _ in 0..rng.between(5, 16) {
    kind: Kind = if rng.below(3) == 0 { :pay } else { :bill }
    amounts = choices(edit rng, 0, if kind is :pay { 2 * largest } else { largest }, edit budget)
    days = choices(edit rng, 1, day_count, edit budget)
    last = days.map(((day, _)) => day).max() else panic("an item has a day")
    is_movable = kind is :bill and rng.below(4) > 0
    offers = List.filled_by(if is_movable { pick(edit rng, [1, 1, 2, 3]) } else { 0 }, _ => Offer {
      day: rng.between(last, day_count),
      fee: pick(edit rng, [0, rng.between(0, largest_fee)]),
    })

    items.push(Item { kind, amounts, days, movable_to: in_order(offers) })
  }

  rng.shuffle(edit items)
  cash = if rng.below(12) == 0 { rng.between(-largest, 0) } else { rng.between(0, 2 * largest) }
  Month { cash, items, calendar: calendar(edit rng, day_count) }
}

// A tight month has small bills before its pay, and too little cash for them. So it often takes
// several moves, and sets often tie.
pub type TightMonth { seed: u64 }

pub fn TightMonth.month(self) -> Month {
  var rng = random.new(@seed), budget = 12
  largest_fee = pick(edit rng, [0, 1, 3, 8])
  var items = List.filled_by(rng.between(3, 7), _ => Item {
    kind: :bill,
    amounts: choices(edit rng, 0, 6, edit budget),
    days: choices(edit rng, 1, 3, edit budget),
    movable_to: in_order(List.filled_by(rng.between(0, 3), _ => {
      Offer { day: rng.between(3, 7), fee: rng.between(0, largest_fee) }
    })),
  })

  budget *= 4
  for _ in 0..2 {
    amounts = choices(edit rng, 5, 25, edit budget)
    items.push(Item { kind: :pay, amounts, days: choices(edit rng, 3, 6, edit budget) })
  }

  rng.shuffle(edit items)
  Month { cash: rng.between(-1, 12), items, calendar: calendar(edit rng, 7) }
}

// A ranged month's days come in runs that can be written as ranges, and that often overlap.
pub type RangedMonth { seed: u64 }

const ranged_day_count = 12

pub fn RangedMonth.month(self) -> Month {
  var rng = random.new(@seed), budget = 600
  items = List.filled_by(rng.between(2, 4), _ => {
    kind: Kind = if rng.below(3) == 0 { :pay } else { :bill }
    days = runs(edit rng, edit budget)
    last = days.map(((day, _)) => day).max() else panic("an item has a day")
    offers = List.filled_by(if kind is :bill { rng.between(0, 2) } else { 0 }, _ => {
      Offer { day: rng.between(last, ranged_day_count), fee: rng.between(0, 1) }
    })

    amounts = List.filled_by(min(rng.between(1, 2), budget), _ => {
      (rng.between(0, if kind is :pay { 20 } else { 9 }), 1)
    })

    budget /= amounts.size
    Item { kind, amounts, days, movable_to: in_order(offers) }
  })

  first = calendar(edit rng, 1)[0]
  dates =
    List.filled_by(ranged_day_count, day => first.plus_days(day) else panic("it's before 9999"))
  Month { cash: rng.between(0, 9), items, calendar: dates }
}

// Each run's weight is shared equally by its days. Any of the lengths divides 60.
fn runs(edit rng: Rng, edit budget: Int) -> Choices {
  var days = Choices()
  heaviest = pick(edit rng, [1, 4])
  for _ in 0..rng.between(1, 3) {
    if days.size == budget { break }
    length = rng.between(1, min(6, budget - days.size))
    first = rng.between(1, ranged_day_count - length)
    weight = 60 * rng.between(1, heaviest)
    for day in first..first + length { days.push((day, weight / length)) }
  }

  budget /= days.size
  days
}

fn choices(edit rng: Rng, low: Int, high: Int, edit budget: Int) -> Choices {
  count = min(pick(edit rng, [1, 1, 1, 2, 2, 3, 5]), budget)
  budget /= count
  if count == 1 { return [(rng.between(low, high), 1)] }

  // Most of these wholes have parts that can be written as percentages.
  var left = pick(edit rng, [count, 7, 10, 16, 100]), found = Choices()
  for still_to_draw in reverse 0..count {
    most = left - still_to_draw
    weight = if still_to_draw == 0 { most } else { pick(edit rng, [1, rng.between(1, most)]) }
    left -= weight
    found.push((rng.between(low, high), weight))
  }

  found
}

// The dates begin just before the end of a month, which is often December or February. They may be
// a day, a month or a year apart.
fn calendar(edit rng: Rng, day_count: Int) -> List<Date> {
  year = pick(edit rng, [2027, 2027, 2028, 1969, 1999, 2100, rng.between(0, 9900)])
  month = pick(edit rng, [1, 2, 12, rng.between(1, 12)])
  var date = Date.of(year, month, rng.between(24, 28)) else panic("every month has 28 days")
  var dates = List<Date>()
  for _ in 0..day_count {
    dates.push(date)
    gap = pick(edit rng, [1, 1, 1, 1, 2, 3, 7, 31, 365])
    date = date.plus_days(gap) else panic("the year is well before 9999")
  }

  dates
}

pub fn pick<T: Copy>(edit rng: Rng, options: [T]) -> T { options[rng.below(options.size)] }
