// The entries are taken off the timeline one at a time, and picked beforehand instead. When none is
// left, the timeline just counts the balance of one outcome.
part of reckoning

spec fn Progress.picking(self, payment: Payment) -> Progress {
  Progress { ..self, picked: @picked + [payment] }
}

spec fn ways_picking(payments: [Payment], steps: [Step], now: Progress) -> Int {
  payments.sum(payment => payment.ways * ways_ahead(steps, now.picking(payment)))
}

// A payment that's due before all the steps may as well be in the cash.
proof fn already_paid(steps: [Step], now: Progress, payment: Payment) {
  require every step in steps { payment.day <= step.day() }
  claim ways_ahead(steps, now.picking(payment)) == ways_ahead(steps, now.plus(payment.cents))

  if steps.first() is some(step) {
    rest = steps[1..]
    match step {
      :count(_) => {
        has_dipped = now.plus(payment.cents).counted_on(step.day()).has_dipped
        already_paid(rest, Progress { ..now, has_dipped }, payment)
      }
      :may_land(landing) => {
        already_paid(rest, now, payment)
        after = now.with_landed(landing.entry)
        prove every change in landing.changes {
          ways_ahead(rest, now.picking(payment).with_landed(landing.entry).plus(change.cents))
            == ways_ahead(
              rest,
              now.plus(payment.cents).with_landed(landing.entry).plus(change.cents),
            )
        } by {
          already_paid(rest, after.plus(change.cents), payment)
        }
      }
    }
  }
}

proof fn picking_now(landing: Landing, steps: [Step], now: Progress) {
  require every step in steps { day_of(landing.date) <= step.day() }
  claim ways_picking(landing.payments(), steps, now) == landing.changes.sum(
    change => change.ways.value() * ways_ahead(steps, now.plus(change.cents))
  )

  prove every payment in landing.payments() {
    ways_ahead(steps, now.picking(payment)) == ways_ahead(steps, now.plus(payment.cents))
  } by {
    already_paid(steps, now, payment)
  }
}

// A day's count doesn't see payments that are later.
proof fn picking_past_count(payments: [Payment], steps: [Step], now: Progress) {
  require steps.size > 0 and steps[0] is :count(_)
  require every payment in payments { steps[0].day() < payment.day }
  claim ways_picking(payments, steps, now)
    == ways_picking(payments, steps[1..], now.counted_on(steps[0].day()))

  prove every payment in payments {
    ways_ahead(steps, now.picking(payment))
      == ways_ahead(steps[1..], now.counted_on(steps[0].day()).picking(payment))
  }
}

spec fn ways_picking_after(
  changes: [Point],
  payments: [Payment],
  steps: [Step],
  now: Progress,
) -> Int {
  changes.sum(change => change.ways.value() * ways_picking(payments, steps, now.plus(change.cents)))
}

// It doesn't matter whether one entry is picked before or after another lands.
proof fn picking_past_landing(payments: [Payment], steps: [Step], landing: Landing, now: Progress) {
  require steps.size > 0 and steps[0] == :may_land(landing)

  spec if_now =
    ways_picking_after(landing.changes, payments, steps[1..], now.with_landed(landing.entry))
  claim ways_picking(payments, steps, now)
    == ways_picking(payments, steps[1..], now) + if now.awaits(landing.entry) { if_now } else { 0 }

  if payments.last() is some(payment) {
    picking_past_landing(payments[..payments.size - 1], steps, landing, now)
    one_more_pick(landing.changes, payments, steps[1..], now.with_landed(landing.entry))
    prove now.picking(payment).with_landed(landing.entry)
      == now.with_landed(landing.entry).picking(payment)
  }
}

proof fn one_more_pick(changes: [Point], payments: [Payment], steps: [Step], now: Progress) {
  require payments.size > 0

  spec last = payments[payments.size - 1]
  claim ways_picking_after(changes, payments, steps, now)
    == ways_picking_after(changes, payments[..payments.size - 1], steps, now)
      + last.ways * changes.sum(change => {
        change.ways.value() * ways_ahead(steps, now.picking(last).plus(change.cents))
      })
}

proof fn payments_keep_their_days(steps: [Step], entry: Int, day: Int) {
  require every step in steps { day <= step.day() }
  claim every payment in payments_in(steps, entry) { day <= payment.day }
}

// Letting an entry land along the way is the same as picking its payment first.
proof fn pick_first(steps: [Step], entry: Int, now: Progress) {
  require is_in_order(steps) and now.awaits(entry)
  claim ways_ahead(steps, now)
    == ways_picking(payments_in(steps, entry), steps, now.with_landed(entry))

  if steps.first() is some(step) {
    rest = steps[1..]
    later = payments_in(rest, entry)
    with_entry = now.with_landed(entry)
    prove payments_in(steps, entry) == step.payments_of(entry) + later
    match step {
      :count(_) => {
        pick_first(rest, entry, now.counted_on(step.day()))
        payments_keep_their_days(rest, entry, step.day() + 1)
        picking_past_count(later, steps, with_entry)
      }
      :may_land(landing) => {
        pick_first(rest, entry, now)
        picking_past_landing(payments_in(steps, entry), steps, landing, with_entry)
        if landing.entry == entry {
          picking_now(landing, rest, with_entry)
        } else if now.awaits(landing.entry) {
          after = now.with_landed(landing.entry)
          prove after.with_landed(entry) == with_entry.with_landed(landing.entry)
          prove every change in landing.changes {
            ways_ahead(rest, after.plus(change.cents))
              == ways_picking(later, rest, with_entry.with_landed(landing.entry).plus(change.cents))
          } by {
            pick_first(rest, entry, after.plus(change.cents))
          }
        }
      }
    }
  }
}

spec fn is_counted(steps: [Step], day: Int) -> Bool {
  any step in steps { step is :count(_) and step.day() == day }
}

spec fn sees_dip(steps: [Step], now: Progress) -> Bool {
  any step in steps { step is :count(_) and now.dips_on(step.day()) }
}

// Once every entry has been picked, only the counts are left.
proof fn only_counts_left(steps: [Step], now: Progress) {
  require not now.landed.has(false)
  claim ways_ahead(steps, now) == if now.has_dipped or sees_dip(steps, now) { 1 } else { 0 }

  if steps.first() is some(step) {
    only_counts_left(steps[1..], now)
    only_counts_left(steps[1..], now.counted_on(step.day()))
  }
}

// The balance on a day that isn't counted is that of the day before.
proof fn every_dip_is_seen(steps: [Step], now: Progress, day: Int) {
  require is_counted(steps, start)
    and every payment in now.picked { is_counted(steps, payment.day) }
  require start <= day and now.dips_on(day)
  claim sees_dip(steps, now)
  decreases day - start

  if not is_counted(steps, day) {
    // No payment falls on this day.
    prove total_by(now.picked, day) == total_by(now.picked, day - 1)
    every_dip_is_seen(steps, now, day - 1)
  }
}

proof fn day_is_counted(steps: [Step], at: Int) {
  require is_fully_counted(steps) and 0 <= at < steps.size
  claim is_counted(steps, steps[at].day())
  decreases steps.size - at

  if steps[at] is not :count(_) { day_is_counted(steps, at + 1) }
}

proof fn payments_are_counted(steps: [Step], entry: Int) {
  require is_fully_counted(steps)
  claim every payment in payments_in(steps, entry) { is_counted(steps, payment.day) }

  prove every at, step in steps { is_counted(steps, step.day()) } by { day_is_counted(steps, at) }
}

spec fn ways_by_picking(entries: [List<Payment>], now: Progress) -> Int {
  if now.has_dipped { return ways_to_pick(entries) }
  ways_to_dip(now.cash, now.picked, entries, now.last_day)
}

proof fn pick_last(entries: [List<Payment>], count: Int, now: Progress) {
  require 0 < count <= entries.size
  claim ways_by_picking(entries[..count], now) == entries[count - 1].sum(payment => {
    payment.ways * ways_by_picking(entries[..count - 1], now.picking(payment))
  })

  if now.has_dipped {
    sum_scaled(
      entries[count - 1],
      ways_to_pick(entries[..count - 1]),
      payment => payment.ways,
      payment => {
        payment.ways * ways_by_picking(entries[..count - 1], now.picking(payment))
      },
    )
  }
}

// Picks the first `count` entries, from the last of them back. The others have been picked already.
proof fn pick_each(timeline: Timeline, entries: [List<Payment>], count: Int, now: Progress) {
  require timeline.lays_out(entries) and 0 <= count <= entries.size == now.landed.size
  require every entry, has_landed in now.landed { has_landed == (entry >= count) }
  require every payment in now.picked { is_counted(timeline.steps, payment.day) }
  claim ways_ahead(timeline.steps, now) == ways_by_picking(entries[..count], now)
  decreases count

  steps = timeline.steps
  if count == 0 {
    only_counts_left(steps, now)
    prove is_counted(steps, start)
    prove every day in start..=now.last_day {
      if now.dips_on(day) { sees_dip(steps, now) }
    } by {
      every_dip_is_seen(steps, now, day)
    }

    prove sees_dip(steps, now) == dips_by(now.cash, now.picked, now.last_day)
  } else {
    entry = count - 1
    after = now.with_landed(entry)
    pick_first(steps, entry, now)
    payments_are_counted(steps, entry)
    prove every payment in payments_in(steps, entry) {
      ways_ahead(steps, after.picking(payment))
        == ways_by_picking(entries[..entry], now.picking(payment))
    } by {
      pick_each(timeline, entries, entry, after.picking(payment))
    }

    permutation_sum(payments_in(steps, entry), entries[entry], payment => {
      payment.ways * ways_by_picking(entries[..entry], now.picking(payment))
    })

    pick_last(entries, count, now)
  }
}

// A step adds to the ways to finish just if its entry is awaited.
proof fn finishing_past(steps: [Step], landed: [Bool]) {
  require steps.size > 0
  claim ways_to_finish(steps, landed)
    == ways_to_finish(steps[1..], landed)
      + if steps[0] is :may_land(landing) and landed.get(landing.entry) == false {
        spread.all_ways(landing.changes)
          * ways_to_finish(steps[1..], landed.with_item_at(landing.entry, true))
      } else {
        0
      }

  decreases landed.size

  if landed.size > 0 {
    last = landed.size - 1
    finishing_past(steps, landed[..last])
    ways_to_land_past(steps, last)
  }
}

proof fn nothing_to_finish(landed: [Bool]) {
  claim ways_to_finish([], landed) == if landed.has(false) { 0 } else { 1 }
}
