// Why a bill is no safer for being paid later, unless pay may come while it waits.
part of waiting

spec data Wait { early: Int, late: Int }

spec fn Wait.has_no_pay(self, payments: [Payment]) -> Bool {
  every payment in payments { payment.cents <= 0 or not (@early < payment.day <= @late) }
}

// The others are the same, except that some bills are put off from its first day to its last.
spec fn Wait.puts_off(self, payments: [Payment], others: [Payment]) -> Bool {
  @early <= @late <= end and payments.size == others.size and every at, payment in payments {
    others[at] == payment
      or (payment.cents <= 0
        and payment.day == @early
        and others[at] == Payment { ..payment, day: @late })
  }
}

proof fn same_dips(
  wait: Wait,
  cash: Int,
  paid: [Payment],
  others: [Payment],
  entries: [List<Payment>],
) {
  require wait.puts_off(paid, others) and wait.has_no_pay(paid)
  require every payments in entries { wait.has_no_pay(payments) }
  claim ways_to_dip(cash, paid, entries, end) == ways_to_dip(cash, others, entries, end)
  decreases entries.size

  if entries.is_empty() {
    // A dip while the bill waits would still be there on the day that it's paid.
    prove every day in start..=end {
      if wait.early <= day < wait.late {
        total_by(others, wait.late) <= total_by(paid, day) <= total_by(others, day)
      } else {
        total_by(paid, day) == total_by(others, day)
      }
    }
  } else {
    last = entries.size - 1
    prove every payment in entries[last] {
      ways_to_dip(cash, paid + [payment], entries[..last], end)
        == ways_to_dip(cash, others + [payment], entries[..last], end)
    } by {
      same_dips(wait, cash, paid + [payment], others + [payment], entries[..last])
    }
  }
}

proof fn same_dips_in_gap(wait: Wait, gap: Gap, payments: List<Payment>, others: List<Payment>) {
  require 0 <= gap.index < gap.entries.size and wait.puts_off(payments, others)
  require wait.has_no_pay(payments) and wait.has_no_pay(gap.paid)
  require every each in gap.entries { wait.has_no_pay(each) }
  require are_in_proportion(payments, others, 1)
  claim gap.dips(payments) == gap.dips(others)
  decreases gap.entries.size

  last = gap.entries.size - 1
  if gap.index < last {
    prove every payment in gap.entries[last] {
      gap.with_last_as(payment).dips(payments) == gap.with_last_as(payment).dips(others)
    } by {
      same_dips_in_gap(wait, gap.with_last_as(payment), payments, others)
    }

    last_is_picked(gap, payments)
    last_is_picked(gap, others)
  } else {
    earlier = gap.entries[..last]
    prove every at, payment in payments {
      ways_to_dip(gap.cash, gap.paid + [payment], earlier, end)
        == ways_to_dip(gap.cash, gap.paid + [others[at]], earlier, end)
    } by {
      same_dips(wait, gap.cash, gap.paid + [payment], gap.paid + [others[at]], earlier)
    }
  }
}

// The second is no sooner, has the same fee, and waits for no pay.
pub spec fn ties_with(plan: Plan, first: Terms, second: Terms) -> Bool {
  first.fee == second.fee
    and day_of(first.date) <= day_of(second.date)
    and every entry in plan.entries {
      entry.kind is :bill or every date in entry.dates {
        not (day_of(first.date) < day_of(date.value) <= day_of(second.date))
      }
    }
}

proof fn no_pay_in_entry(plan: Plan, moves: [Move], first: Terms, second: Terms, index: Int) {
  require ties_with(plan, first, second)
  claim Wait { early: day_of(first.date), late: day_of(second.date) }.has_no_pay(
    payments_after(plan, moves, index)
  )
}

pub proof fn same_until_pay(plan: Plan, moves: [Move], at: Int, sooner: Terms, extra: Int) {
  require 0 <= at < moves.size
    and plan.offers(moves[at])
    and ties_with(plan, sooner, moves[at].terms)
  require every other in moves[..at] { other.entry != moves[at].entry }

  spec paid_late = Household.after(plan, moves)
  spec paid_early =
    Household.after(plan, moves.with_item_at(at, Move { ..moves[at], terms: sooner }))
  claim paid_early.ways_short_with(extra) == paid_late.ways_short_with(extra)
  claim paid_early.all_ways() == paid_late.all_ways()

  index = moves[at].entry
  wait = Wait { early: day_of(sooner.date), late: day_of(moves[at].terms.date) }
  early = late_payments(plan.entries[index], wait.early, sooner.fee)
  late = late_payments(plan.entries[index], wait.late, sooner.fee)
  changed = moves.with_item_at(at, Move { ..moves[at], terms: sooner })
  prove every other in 0..plan.entries.size {
    other == index or payments_after(plan, changed, other) == payments_after(plan, moves, other)
  }

  prove paid_late.entries.with_item_at(index, late) == paid_late.entries
  prove paid_late.entries.with_item_at(index, early) == paid_early.entries
  prove every other in 0..plan.entries.size { wait.has_no_pay(paid_late.entries[other]) } by {
    no_pay_in_entry(plan, moves, sooner, moves[at].terms, other)
  }

  gap = Gap { cash: plan.cash + extra, paid: [], entries: paid_late.entries, index }
  same_dips_in_gap(wait, gap, early, late)
}
