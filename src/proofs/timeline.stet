// Why sorting a plan's landings leaves each entry with the same payments.
part of timeline

spec fn is_by_date(landings: [Landing]) -> Bool {
  every j in 0..landings.size {
    every i in 0..j { day_of(landings[i].date) <= day_of(landings[j].date) }
  }
}

spec fn Landing.payments_of(self, entry: Int) -> List<Payment> {
  if @entry == entry { @payments() } else { [] }
}

spec fn payments_among(landings: [Landing], entry: Int) -> List<Payment> {
  landings.flat_map(landing => landing.payments_of(entry))
}

proof fn sorting_keeps_payments(a: [Landing], b: [Landing], entry: Int) {
  require is_permutation(a, b)
  claim is_permutation(payments_among(a, entry), payments_among(b, entry))

  prove every payment: Payment {
    payments_among(a, entry).count_of(payment) == payments_among(b, entry).count_of(payment)
  } by {
    // A payment's count on one side is a sum over its landings,
    counted_by_landing(a, entry, payment)

    // as it is on the other,
    counted_by_landing(b, entry, payment)

    // and their order doesn't change a sum.
    permutation_sum(a, b, landing => landing.payments_of(entry).count_of(payment))
  }
}

proof fn counted_by_landing(landings: [Landing], entry: Int, payment: Payment) {
  claim payments_among(landings, entry).count_of(payment)
    == landings.sum(landing => landing.payments_of(entry).count_of(payment))
}
