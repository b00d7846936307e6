// What a plan's figures mean, written from SPEC.md. None of this runs: the other modules' claims
// say that they agree with it.
//
// An outcome picks one amount and one date for each entry, so each lands exactly once. Nothing here
// is sorted, merged or carried forward.
import time { Date, epoch_day }
import ./chance { Chance }
import ./plan { Entry, Move, Plan }

// Days are numbered along the calendar. The start of a month is before any date that a plan can
// have.
pub const start = -719_529
pub const end = 2_932_896

pub spec fn day_of(date: Date?) -> Int {
  claim start <= result <= end and (result == start) == (date is none)

  if date is some(known) { epoch_day(known) } else { start }
}

// One way for an entry to turn out. `cents` is negative for a bill.
pub spec data Payment { day: Int, cents: Int, ways: Int }

// Each of the entry's amounts, on a day that it has this many ways to land on.
pub spec fn payments_on(entry: Entry, day: Int, ways: Int) -> List<Payment> {
  entry.amounts.map(amount => Payment {
    day,
    cents: if entry.kind is :bill { -amount.value } else { amount.value },
    ways: amount.ways.value() * ways,
  })
}

pub spec fn possible_payments(entry: Entry) -> List<Payment> {
  entry.dates.flat_map(date => payments_on(entry, day_of(date.value), date.ways.value()))
}

// A bill that's moved is sure to land on `day`, and its fee lands with it. A bill of 0 has no fee.
pub spec fn late_payments(bill: Entry, day: Int, fee: Int) -> List<Payment> {
  bill.amounts.map(amount => Payment {
    day,
    cents: if amount.value == 0 { 0 } else { -(amount.value + fee) },
    ways: amount.ways.value(),
  })
}

// The opening cash, and for each entry, the payments that it may turn out to be.
pub spec data Household { cash: Int, entries: List<List<Payment>> }

pub spec fn Household.of(plan: Plan) -> Household {
  Household { cash: plan.cash, entries: plan.entries.map(entry => possible_payments(entry)) }
}

// The same, if just this bill were moved.
pub spec fn Household.if_moved(plan: Plan, index: Int, day: Int, fee: Int) -> Household {
  as_planned = Household.of(plan)
  entry = plan.entries.get(index) else return as_planned
  Household {
    ..as_planned,
    entries: as_planned.entries.with_item_at(index, late_payments(entry, day, fee)),
  }
}

pub spec fn payments_after(plan: Plan, moves: [Move], index: Int) -> List<Payment> {
  entry = plan.entries.get(index) else return []
  if entry.kind is :bill and moves.first_where(move => move.entry == index) is some(move) {
    late_payments(entry, day_of(move.terms.date), move.terms.fee)
  } else {
    possible_payments(entry)
  }
}

// The same, if these moves were made.
pub spec fn Household.after(plan: Plan, moves: [Move]) -> Household {
  Household {
    cash: plan.cash,
    entries: range_list(0, plan.entries.size).map(index => payments_after(plan, moves, index)),
  }
}

pub spec fn total_by(paid: [Payment], day: Int) -> Int {
  paid.sum(payment => if payment.day <= day { payment.cents } else { 0 })
}

// A dip on any day counts, whatever comes after it.
pub spec fn dips_by(cash: Int, paid: [Payment], last_day: Int) -> Bool {
  any day in start..=last_day { cash + total_by(paid, day) < 0 }
}

// Picks a payment for each entry in every possible way, and counts the ways that dip.
pub spec fn ways_to_dip(
  cash: Int,
  paid: [Payment],
  entries: [List<Payment>],
  last_day: Int,
) -> Int {
  payments = entries.last() else return if dips_by(cash, paid, last_day) { 1 } else { 0 }
  others = entries[..entries.size - 1]
  payments.sum(payment => payment.ways * ways_to_dip(cash, paid + [payment], others, last_day))
}

pub spec fn ways_to_pick(entries: [List<Payment>]) -> Int {
  payments = entries.last() else return 1
  payments.sum(payment => payment.ways) * ways_to_pick(entries[..entries.size - 1])
}

pub spec fn Household.all_ways(self) -> Int { ways_to_pick(@entries) }

pub spec fn Household.ways_short_by(self, day: Int) -> Int { ways_to_dip(@cash, [], @entries, day) }

pub spec fn Household.ways_short_with(self, extra: Int) -> Int {
  ways_to_dip(@cash + extra, [], @entries, end)
}

pub spec fn Household.meets_risk(self, extra: Int, risk: Chance) -> Bool {
  @ways_short_with(extra) * risk.out_of.value() <= risk.ways.value() * @all_ways()
}

// Whether a chance is exactly this many of the household's ways.
pub spec fn Household.has_chance(self, chance: Chance, ways: Int) -> Bool {
  chance.ways.value() == ways and chance.out_of.value() == @all_ways()
}
