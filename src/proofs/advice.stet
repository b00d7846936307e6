// Why scores can be ranked, and why a bill's latest date is its best.
part of advice

proof fn beats_in_turn(a: Score, b: Score, c: Score) {
  claim if a.beats(b) and b.beats(c) { a.beats(c) }
}

proof fn beats_the_unbeaten(a: Score, b: Score, c: Score) {
  claim if a.beats(b) and not c.beats(b) { a.beats(c) }
}

spec fn is_no_worse(payment: Payment, other: Payment) -> Bool {
  payment.ways == other.ways >= 0
    and payment.cents == other.cents
    and (payment.day == other.day or (payment.cents <= 0 and payment.day > other.day))
}

spec fn are_no_worse(payments: [Payment], others: [Payment]) -> Bool {
  payments.size == others.size
    and every at, payment in payments { is_no_worse(payment, others[at]) }
}

proof fn balance_is_no_lower(paid: [Payment], other_paid: [Payment], day: Int) {
  require are_no_worse(paid, other_paid)
  claim total_by(paid, day) >= total_by(other_paid, day)
}

proof fn dips_no_more(
  cash: Int,
  paid: [Payment],
  other_paid: [Payment],
  entries: [List<Payment>],
  others: [List<Payment>],
) {
  require are_no_worse(paid, other_paid) and entries.size == others.size
  require every at, payments in entries { are_no_worse(payments, others[at]) }
  claim ways_to_dip(cash, paid, entries, meaning.end)
    <= ways_to_dip(cash, other_paid, others, meaning.end)
  claim ways_to_pick(entries) == ways_to_pick(others)
  decreases entries.size

  if entries.is_empty() {
    prove every day in meaning.start..=meaning.end {
      total_by(paid, day) >= total_by(other_paid, day)
    } by {
      balance_is_no_lower(paid, other_paid, day)
    }
  } else {
    last = entries.size - 1
    dips_no_more(cash, paid, other_paid, entries[..last], others[..last])
    prove every at, payment in entries[last] {
      ways_to_dip(cash, paid + [payment], entries[..last], meaning.end)
        <= ways_to_dip(cash, other_paid + [others[last][at]], others[..last], meaning.end)
    } by {
      dips_no_more(
        cash,
        paid + [payment],
        other_paid + [others[last][at]],
        entries[..last],
        others[..last],
      )
    }
  }
}

proof fn later_is_safer(plan: Plan, index: Int, early: Int, terms: Terms, extra: Int) {
  require 0 <= index < plan.entries.size
    and plan.entries[index].kind is :bill
    and early <= day_of(terms.date)

  spec paid_early = Household.if_moved(plan, index, early, terms.fee)
  spec paid_late = Household.if_moved(plan, index, day_of(terms.date), terms.fee)
  claim paid_late.ways_short_with(extra) <= paid_early.ways_short_with(extra)
  claim paid_late.all_ways() == paid_early.all_ways()

  dips_no_more(plan.cash + extra, [], [], paid_late.entries, paid_early.entries)
}
