// Proves what a bill's waiting does to the risk, so that moves can be ruled out without being
// tried. None of this runs.
//
// A bill is never riskier for being paid later, or with a smaller fee. Nor is it any safer, unless
// pay may come while it waits, so two moves with the same fee and no pay between them tie. That
// half is in proofs/waiting.stet.
part proofs/waiting

import time { Date }
import ./chance { Chance }
import ./meaning {
  Household, Payment, day_of, end, late_payments, payments_after, payments_on, start, total_by,
  ways_to_dip, ways_to_pick,
}
import ./plan { Choice, Entry, Move, Plan, Terms }

spec fn is_no_worse(payment: Payment, other: Payment) -> Bool {
  payment.cents >= other.cents
    and (payment.day == other.day or (payment.cents <= 0 and payment.day > other.day))
}

spec fn are_no_worse(payments: [Payment], others: [Payment]) -> Bool {
  payments.size == others.size
    and every at, payment in payments { is_no_worse(payment, others[at]) }
}

// Each of the others has `scale` times the ways.
spec fn are_in_proportion(payments: [Payment], others: [Payment], scale: Int) -> Bool {
  payments.size == others.size and every at, payment in payments {
    payment.ways >= 0 and others[at].ways == scale * payment.ways
  }
}

spec fn have_ways(entries: [List<Payment>]) -> Bool {
  every payments in entries {
    every payment in payments { payment.ways >= 0 }
  }
}

proof fn dips_no_more(cash: Int, paid: [Payment], other_paid: [Payment], entries: [List<Payment>]) {
  require are_no_worse(paid, other_paid) and have_ways(entries)
  claim ways_to_dip(cash, paid, entries, end) <= ways_to_dip(cash, other_paid, entries, end)
  decreases entries.size

  if not entries.is_empty() {
    last = entries.size - 1
    prove every payment in entries[last] {
      ways_to_dip(cash, paid + [payment], entries[..last], end)
        <= ways_to_dip(cash, other_paid + [payment], entries[..last], end)
    } by {
      dips_no_more(cash, paid + [payment], other_paid + [payment], entries[..last])
    }
  }
}

// A month in which one entry's payments are left open.
spec data Gap { cash: Int, paid: List<Payment>, entries: List<List<Payment>>, index: Int }

spec fn Gap.dips(self, payments: List<Payment>) -> Int {
  if not (0 <= @index < @entries.size) { return 0 }
  ways_to_dip(@cash, @paid, @entries.with_item_at(@index, payments), end)
}

spec fn Gap.ways(self, payments: List<Payment>) -> Int {
  if not (0 <= @index < @entries.size) { return 0 }
  ways_to_pick(@entries.with_item_at(@index, payments))
}

spec fn Gap.with_last_as(self, payment: Payment) -> Gap {
  Gap { ..self, paid: @paid + [payment], entries: @entries[..max(@entries.size - 1, 0)] }
}

proof fn dips_add_up(gap: Gap, some_payments: List<Payment>, more: List<Payment>) {
  require 0 <= gap.index < gap.entries.size
  claim gap.dips(some_payments + more) == gap.dips(some_payments) + gap.dips(more)
  decreases gap.entries.size

  last = gap.entries.size - 1
  if gap.index < last {
    prove every payment in gap.entries[last] {
      gap.with_last_as(payment).dips(some_payments + more)
        == gap.with_last_as(payment).dips(some_payments) + gap.with_last_as(payment).dips(more)
    } by {
      dips_add_up(gap.with_last_as(payment), some_payments, more)
    }

    last_is_picked(gap, some_payments)
    last_is_picked(gap, more)
    last_is_picked(gap, some_payments + more)
  } else {
    gap_is_picked(gap, some_payments)
    gap_is_picked(gap, more)
    gap_is_picked(gap, some_payments + more)
  }
}

proof fn last_is_picked(gap: Gap, payments: List<Payment>) {
  require 0 <= gap.index < gap.entries.size - 1
  claim gap.dips(payments) == gap.entries[gap.entries.size - 1].sum(
    payment => payment.ways * gap.with_last_as(payment).dips(payments)
  )
}

proof fn gap_is_picked(gap: Gap, payments: List<Payment>) {
  require 0 <= gap.index == gap.entries.size - 1
  claim gap.dips(payments) == payments.sum(payment => {
    payment.ways * ways_to_dip(gap.cash, gap.paid + [payment], gap.entries[..gap.index], end)
  })
}

proof fn weighted_sum_le(
  payments: [Payment],
  scale: Int,
  less: fn(Payment) -> Int,
  more: fn(Payment) -> Int,
) {
  require every payment in payments { payment.ways >= 0 and scale * less(payment) <= more(payment) }
  claim scale * payments.sum(payment => payment.ways * less(payment))
    <= payments.sum(payment => payment.ways * more(payment))
}

proof fn paired_sum_le(
  payments: [Payment],
  others: [Payment],
  scale: Int,
  dips: fn(Payment) -> Int,
) {
  require scale >= 0 and are_in_proportion(payments, others, scale)
  require every at, payment in payments { dips(payment) <= dips(others[at]) }
  claim scale * payments.sum(payment => payment.ways * dips(payment))
    <= others.sum(payment => payment.ways * dips(payment))
  decreases payments.size

  if payments.size > 0 {
    last = payments.size - 1
    paired_sum_le(payments[..last], others[..last], scale, dips)
  }
}

proof fn dips_in_proportion(gap: Gap, payments: List<Payment>, others: List<Payment>, scale: Int) {
  require 0 <= gap.index < gap.entries.size and have_ways(gap.entries) and scale >= 0
  require are_no_worse(payments, others) and are_in_proportion(payments, others, scale)
  claim scale * gap.dips(payments) <= gap.dips(others)
  decreases gap.entries.size

  last = gap.entries.size - 1
  if gap.index < last {
    prove every payment in gap.entries[last] {
      scale * gap.with_last_as(payment).dips(payments) <= gap.with_last_as(payment).dips(others)
    } by {
      dips_in_proportion(gap.with_last_as(payment), payments, others, scale)
    }

    last_is_picked(gap, payments)
    weighted_sum_le(
      gap.entries[last],
      scale,
      payment => gap.with_last_as(payment).dips(payments),
      payment => gap.with_last_as(payment).dips(others),
    )
  } else {
    earlier = gap.entries[..last]
    prove every at, payment in payments {
      ways_to_dip(gap.cash, gap.paid + [payment], earlier, end)
        <= ways_to_dip(gap.cash, gap.paid + [others[at]], earlier, end)
    } by {
      dips_no_more(gap.cash, gap.paid + [payment], gap.paid + [others[at]], earlier)
    }

    gap_is_picked(gap, payments)
    paired_sum_le(
      payments,
      others,
      scale,
      payment => ways_to_dip(gap.cash, gap.paid + [payment], earlier, end),
    )
  }
}

proof fn ways_in_proportion(gap: Gap, payments: List<Payment>, others: List<Payment>, scale: Int) {
  require 0 <= gap.index < gap.entries.size
  require others.sum(payment => payment.ways) == scale * payments.sum(payment => payment.ways)
  claim gap.ways(others) == scale * gap.ways(payments)
  decreases gap.entries.size

  last = gap.entries.size - 1
  if gap.index < last {
    ways_in_proportion(Gap { ..gap, entries: gap.entries[..last] }, payments, others, scale)
  }
}

spec fn payments_over(bill: Entry, dates: [Choice<Date>]) -> List<Payment> {
  dates.flat_map(date => payments_on(bill, day_of(date.value), date.ways.value()))
}

// Paying on `day` for free is no worse than paying on any of these dates.
proof fn each_date_is_no_better(gap: Gap, bill: Entry, dates: [Choice<Date>], day: Int) {
  require 0 <= gap.index < gap.entries.size and have_ways(gap.entries) and bill.kind is :bill
  require every date in dates { day_of(date.value) <= day }

  spec scale = dates.sum(date => date.ways.value())
  spec free = late_payments(bill, day, 0)
  claim scale * gap.dips(free) <= gap.dips(payments_over(bill, dates))
  claim payments_over(bill, dates).sum(payment => payment.ways)
    == scale * free.sum(payment => payment.ways)

  decreases dates.size

  if dates.last() is some(date) {
    earlier = dates[..dates.size - 1]
    on_date = payments_on(bill, day_of(date.value), date.ways.value())
    each_date_is_no_better(gap, bill, earlier, day)
    prove payments_over(bill, dates) == payments_over(bill, earlier) + on_date
    dips_add_up(gap, payments_over(bill, earlier), on_date)
    dips_in_proportion(gap, free, on_date, date.ways.value())
  } else {
    dips_add_up(gap, [], [])
  }
}

spec fn Gap.meets_risk(self, payments: List<Payment>, risk: Chance) -> Bool {
  @dips(payments) * risk.out_of.value() <= risk.ways.value() * @ways(payments)
}

proof fn free_is_safer_than_unmoved(gap: Gap, bill: Entry, day: Int, risk: Chance) {
  require 0 <= gap.index < gap.entries.size and have_ways(gap.entries) and bill.kind is :bill
  require every date in bill.dates { day_of(date.value) <= day }
  claim if gap.meets_risk(payments_over(bill, bill.dates), risk) {
    gap.meets_risk(late_payments(bill, day, 0), risk)
  }

  scale = bill.dates.sum(date => date.ways.value())
  prove scale > 0
  each_date_is_no_better(gap, bill, bill.dates, day)
  ways_in_proportion(gap, late_payments(bill, day, 0), payments_over(bill, bill.dates), scale)
}

proof fn later_is_no_worse(gap: Gap, bill: Entry, early: Int, fee: Int, late: Int, late_fee: Int) {
  require 0 <= gap.index < gap.entries.size and have_ways(gap.entries)
  require early <= late and 0 <= late_fee <= fee
  claim gap.dips(late_payments(bill, late, late_fee)) <= gap.dips(late_payments(bill, early, fee))
  claim gap.ways(late_payments(bill, late, late_fee)) == gap.ways(late_payments(bill, early, fee))

  dips_in_proportion(gap, late_payments(bill, late, late_fee), late_payments(bill, early, fee), 1)
  ways_in_proportion(gap, late_payments(bill, late, late_fee), late_payments(bill, early, fee), 1)
}

pub proof fn later_is_safer(plan: Plan, index: Int, early: Int, late: Int, fee: Int, extra: Int) {
  require 0 <= index < plan.entries.size and early <= late and fee >= 0

  spec paid_early = Household.if_moved(plan, index, early, fee)
  spec paid_late = Household.if_moved(plan, index, late, fee)
  claim paid_late.ways_short_with(extra) <= paid_early.ways_short_with(extra)
  claim paid_late.all_ways() == paid_early.all_ways()

  gap = Gap { cash: plan.cash + extra, paid: [], entries: Household.of(plan).entries, index }
  later_is_no_worse(gap, plan.entries[index], early, fee, late, fee)
}

// The move puts a movable bill off for free, for as long as any of its lines would.
pub spec fn is_free_and_latest(plan: Plan, move: Move) -> Bool {
  plan.entries.get(move.entry) is some(bill)
    and move.terms.fee == 0
    and (any terms in bill.movable_to { terms.date == move.terms.date })
    and every terms in bill.movable_to { day_of(terms.date) <= day_of(move.terms.date) }
}

// Each entry is treated alike by both, or else is put off for free by `hoped`.
pub spec fn is_as_good(plan: Plan, hoped: [Move], moves: [Move]) -> Bool {
  every index in 0..plan.entries.size {
    hoped.first_where(move => move.entry == index) == moves.first_where(move => move.entry == index)
      or (hoped.first_where(move => move.entry == index) is some(free)
        and is_free_and_latest(plan, free))
  }
}

// The first `count` entries are as `hoped` has them, and the rest as `moves` does.
spec fn partly_hoped(plan: Plan, hoped: [Move], moves: [Move], count: Int) -> Household {
  Household {
    cash: plan.cash,
    entries: range_list(0, plan.entries.size).map(index => {
      if index < count {
        payments_after(plan, hoped, index)
      } else {
        payments_after(plan, moves, index)
      }
    }),
  }
}

proof fn one_entry_is_safer(gap: Gap, plan: Plan, hoped: [Move], moves: [Move], risk: Chance) {
  require 0 <= gap.index < gap.entries.size == plan.entries.size and have_ways(gap.entries)
  require is_as_good(plan, hoped, moves) and every move in moves { plan.offers(move) }
  claim if gap.meets_risk(payments_after(plan, moves, gap.index), risk) {
    gap.meets_risk(payments_after(plan, hoped, gap.index), risk)
  }

  bill = plan.entries[gap.index]
  if hoped.first_where(move => move.entry == gap.index) is some(free)
      and is_free_and_latest(plan, free) {
    day = day_of(free.terms.date)
    if moves.first_where(move => move.entry == gap.index) is some(made) {
      later_is_no_worse(gap, bill, day_of(made.terms.date), made.terms.fee, day, 0)
    } else {
      free_is_safer_than_unmoved(gap, bill, day, risk)
    }
  }
}

proof fn each_entry_is_safer(
  plan: Plan,
  hoped: [Move],
  moves: [Move],
  count: Int,
  extra: Int,
  risk: Chance,
) {
  require 0 <= count <= plan.entries.size
  require is_as_good(plan, hoped, moves) and every move in moves { plan.offers(move) }
  claim if partly_hoped(plan, hoped, moves, 0).meets_risk(extra, risk) {
    partly_hoped(plan, hoped, moves, count).meets_risk(extra, risk)
  }

  decreases count

  if count > 0 {
    index = count - 1
    each_entry_is_safer(plan, hoped, moves, index, extra, risk)
    entries = partly_hoped(plan, hoped, moves, index).entries
    prove entries.with_item_at(index, payments_after(plan, moves, index)) == entries
    prove entries.with_item_at(index, payments_after(plan, hoped, index))
      == partly_hoped(plan, hoped, moves, count).entries
    prove have_ways(entries)
    one_entry_is_safer(
      Gap { cash: plan.cash + extra, paid: [], entries, index },
      plan,
      hoped,
      moves,
      risk,
    )
  }
}

pub proof fn free_is_safest(plan: Plan, hoped: [Move], moves: [Move], extra: Int, risk: Chance) {
  require is_as_good(plan, hoped, moves) and every move in moves { plan.offers(move) }
  claim if Household.after(plan, moves).meets_risk(extra, risk) {
    Household.after(plan, hoped).meets_risk(extra, risk)
  }

  each_entry_is_safer(plan, hoped, moves, plan.entries.size, extra, risk)
  prove partly_hoped(plan, hoped, moves, 0) == Household.after(plan, moves)
  prove partly_hoped(plan, hoped, moves, plan.entries.size) == Household.after(plan, hoped)
}
