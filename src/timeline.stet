// A plan's month, as the things that may happen in the order that they would.
part proofs/timeline

import time { Date }
import ./meaning { Household, Payment, day_of, payments_on, possible_payments }
import ./plan { Choice, Entry, Plan }
import ./room { Room }
import ./spread { Point }

// One of the dates on which an entry may land. `entry` is its position in the plan, and `changes`
// has what it may do to the balance, with the ways to have both that amount and this date.
pub data Landing { entry: Size, date: Date, changes: List<Point> }

pub fn Landing.may_raise(self) -> Bool { @changes.any(change => change.cents > 0) }

// What a Landing takes up in a list, apart from its changes.
const slot_bytes = 48

// The balance is counted at the start, which has no date, and at the end of each day.
pub type Step = may_land(Landing) | count(Date?)

pub fn Step.may_land_entry(self, entry: Size) -> Bool {
  self is :may_land(landing) and landing.entry == entry
}

pub type Timeline { pub readonly entry_count: Size, pub readonly steps: List<Step> }
  where every step in steps {
    if step is :may_land(landing) { landing.entry < entry_count }
  }
  claim is_in_order(@steps) and is_fully_counted(@steps)

pub spec fn Step.day(self) -> Int {
  match self {
    :may_land(landing) => day_of(landing.date)
    :count(date) => day_of(date)
  }
}

// The steps follow the calendar, and a day is over once it's been counted.
pub spec fn is_in_order(steps: [Step]) -> Bool {
  every j in 0..steps.size {
    every i in 0..j {
      if steps[i] is :count(_) {
        steps[i].day() < steps[j].day()
      } else {
        steps[i].day() <= steps[j].day()
      }
    }
  }
}

// The balance is counted at the start, and again before any later day begins or the month ends.
pub spec fn is_fully_counted(steps: [Step]) -> Bool {
  steps.first() == some(:count(none)) and ends_each_day(steps)
}

pub spec fn ends_each_day(steps: [Step]) -> Bool {
  every at, step in steps {
    step is :count(_) or (at + 1 < steps.size and steps[at + 1].day() == step.day())
  }
}

pub spec fn Landing.payments(self) -> List<Payment> {
  @changes.map(change => Payment {
    day: day_of(@date),
    cents: change.cents,
    ways: change.ways.value(),
  })
}

pub spec fn Step.payments_of(self, entry: Int) -> List<Payment> {
  if self is :may_land(landing) and landing.entry == entry { landing.payments() } else { [] }
}

pub spec fn payments_in(steps: [Step], entry: Int) -> List<Payment> {
  steps.flat_map(step => step.payments_of(entry))
}

// The steps have each entry's payments, with none lost, added or changed.
pub spec fn Timeline.lays_out(self, entries: [List<Payment>]) -> Bool {
  @entry_count == entries.size
    and every entry, payments in entries { is_permutation(payments_in(@steps, entry), payments) }
}

// Days on which nothing can land are left out, since the balance stays as it was.
pub fn Timeline.of(plan: Plan, edit room: Room) -> Timeline {
  claim if succeeds { result.lays_out(Household.of(plan).entries) }

  free_before = room.free
  var landings = landings_of(plan.entries, edit room)
  _ = room.without(free_before - room.free)  // They're held twice while they're copied into steps.
  spec listed = landings
  landings.sort_by(landing => landing.date.day_number())
  steps = with_counts(landings)
  prove every entry in 0..plan.entries.size {
    is_permutation(payments_in(steps, entry), possible_payments(plan.entries[entry]))
  } by {
    sorting_keeps_payments(landings, listed, entry)
  }

  // allow(slow-guard): one pass over the steps costs less than making them did.
  Timeline { entry_count: plan.entries.size, steps }
}

fn landings_of(entries: [Entry], edit room: Room) -> List<Landing> {
  claim if succeeds {
    every landing in result { landing.entry < entries.size }
  }

  claim if succeeds {
    every at, entry in entries { payments_among(result, at) == possible_payments(entry) }
  }

  var landings = List<Landing>()
  for index, entry in entries {
    for done, date in entry.dates {
      invariant every at in 0..entries.size {
        payments_among(landings, at)
          == if at < index {
            possible_payments(entries[at])
          } else if at == index {
            entry.dates[..done].flat_map(
              each => payments_on(entry, day_of(each.value), each.ways.value())
            )
          } else {
            []
          }
      }

      landings.push(Landing.of(index, entry, date, edit room))
    }
  }

  landings
}

fn Landing.of(index: Size, entry: Entry, date: Choice<Date>, edit room: Room) -> Landing {
  claim if succeeds { result.entry == index }
  claim if succeeds {
    result.payments() == payments_on(entry, day_of(date.value), date.ways.value())
  }

  room.hold(slot_bytes)
  changes = entry.amounts.map(amount => {
    change = Point { cents: entry.kind.sign * amount.value, ways: amount.ways.mul(date.ways) }
    room.hold(change.bytes())
    change
  })

  Landing { entry: index, date: date.value, changes }
}

// Counts the balance at the start, and after the last of each day's landings.
fn with_counts(landings: [Landing]) -> List<Step> {
  proved require is_by_date(landings)
  claim is_in_order(result) and is_fully_counted(result)
  claim every step in result {
    if step is :may_land(landing) { landings.has(landing) }
  }

  claim every entry: Size {
    payments_in(result, entry) == payments_among(landings, entry)
  }

  var steps: List<Step> = [:count(none)]
  for at, landing in landings {
    // The last day stays open for as long as it has landings to come.
    invariant steps.size > 0 and steps[0] == :count(none) and is_in_order(steps)
    invariant every i in 0..steps.size - 1 {
      steps[i] is :count(_) or steps[i + 1].day() == steps[i].day()
    }

    invariant if steps[steps.size - 1] is :count(_) {
      at == landings.size or steps[steps.size - 1].day() < day_of(landings[at].date)
    } else {
      at < landings.size and steps[steps.size - 1].day() == day_of(landings[at].date)
    }

    invariant every entry: Size {
      payments_in(steps, entry) == payments_among(landings[..at], entry)
    }

    steps.push(:may_land(landing))
    if at + 1 == landings.size or landings[at + 1].date.is_after(landing.date) {
      steps.push(:count(landing.date))
    }
  }

  steps
}
