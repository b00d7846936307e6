// Proves that going through a timeline step by step counts the same outcomes as picking a payment
// for each entry of its plan. None of this runs.
part proofs/reckoning

import ./meaning { Payment, day_of, dips_by, end, start, total_by, ways_to_dip, ways_to_pick }
import ./spread { Point }
import ./timeline { Landing, Step, Timeline, is_fully_counted, is_in_order, payments_in }

// How far one outcome has got. Only a dip by `last_day` counts. The payments in `picked` were
// chosen beforehand, and each is added to the cash from its own day on.
pub spec data Progress {
  landed: List<Bool>,
  cash: Int,
  last_day: Int,
  has_dipped: Bool = false,
  picked: List<Payment> = [],
}

pub spec fn Progress.at_start(timeline: Timeline, cash: Int, last_day: Int) -> Progress {
  Progress { landed: range_list(0, timeline.entry_count).map(_ => false), cash, last_day }
}

pub spec fn Progress.awaits(self, entry: Int) -> Bool { @landed.get(entry) == false }

pub spec fn Progress.with_landed(self, entry: Int) -> Progress {
  if @awaits(entry) {
    Progress { ..self, landed: @landed.with_item_at(entry, true) }
  } else {
    self
  }
}

pub spec fn Progress.plus(self, cents: Int) -> Progress { Progress { ..self, cash: @cash + cents } }

pub spec fn Progress.dips_on(self, day: Int) -> Bool {
  day <= @last_day and @cash + total_by(@picked, day) < 0
}

pub spec fn Progress.counted_on(self, day: Int) -> Progress {
  Progress { ..self, has_dipped: @has_dipped or @dips_on(day) }
}

// Lives through the steps in every way that lands each entry once, and counts the ways that dip.
pub spec fn ways_ahead(steps: [Step], now: Progress) -> Int {
  step = steps.first() else return if now.has_dipped and not now.landed.has(false) { 1 } else { 0 }
  match step {
    :count(_) => ways_ahead(steps[1..], now.counted_on(step.day()))
    :may_land(landing) => {
      if_not_now = ways_ahead(steps[1..], now)
      if not now.awaits(landing.entry) { return if_not_now }
      after = now.with_landed(landing.entry)
      if_not_now + landing.changes.sum(change => {
        change.ways.value() * ways_ahead(steps[1..], after.plus(change.cents))
      })
    }
  }
}

// The steps that are left for an outcome, and how far it has got.
pub spec data Future { steps: List<Step>, now: Progress }

pub spec fn Future.plus(self, cents: Int) -> Future { Future { ..self, now: @now.plus(cents) } }

pub spec fn Future.ways_with(self, cents: Int) -> Int {
  opaque
  ways_ahead(@steps, @now.plus(cents))
}

// The ways that an entry has to land in these steps.
pub spec fn ways_to_land(steps: [Step], entry: Int) -> Int {
  payments_in(steps, entry).sum(payment => payment.ways)
}

pub spec fn ways_in_step(step: Step, entry: Int) -> Int {
  if step is :may_land(landing) and landing.entry == entry {
    spread.all_ways(landing.changes)
  } else {
    0
  }
}

pub proof fn ways_to_land_past(steps: [Step], entry: Int) {
  require steps.size > 0
  claim ways_to_land(steps, entry)
    == ways_in_step(steps[0], entry) + ways_to_land(steps[1..], entry)
}

// The ways for all the entries that haven't landed to do so.
pub spec fn ways_to_finish(steps: [Step], landed: [Bool]) -> Int {
  has_landed = landed.last() else return 1
  entry = landed.size - 1
  ways_to_finish(steps, landed[..entry]) * if has_landed { 1 } else { ways_to_land(steps, entry) }
}

// An outcome that has dipped stays short, however the month goes on.
pub proof fn a_dip_is_final(steps: [Step], now: Progress) {
  require now.has_dipped
  claim ways_ahead(steps, now) == ways_to_finish(steps, now.landed)

  if steps.first() is some(step) {
    finishing_past(steps, now.landed)
    a_dip_is_final(steps[1..], now)
    if step is :may_land(landing) and now.awaits(landing.entry) {
      after = now.with_landed(landing.entry)
      others = ways_to_finish(steps[1..], after.landed)
      prove every change in landing.changes {
        ways_ahead(steps[1..], after.plus(change.cents)) == others
      } by {
        a_dip_is_final(steps[1..], after.plus(change.cents))
      }

      sum_scaled(
        landing.changes,
        others,
        change => change.ways.value(),
        change => {
          change.ways.value() * ways_ahead(steps[1..], after.plus(change.cents))
        },
      )
    }
  } else {
    nothing_to_finish(now.landed)
  }
}

pub proof fn same_ways_to_dip(timeline: Timeline, entries: [List<Payment>], cash: Int, day: Int) {
  require timeline.lays_out(entries)
  claim ways_ahead(timeline.steps, Progress.at_start(timeline, cash, day))
    == ways_to_dip(cash, [], entries, day)

  pick_each(timeline, entries, entries.size, Progress.at_start(timeline, cash, day))
}

// An outcome that has already dipped is short in every way that it can go on, so this counts them
// all.
pub proof fn same_all_ways(timeline: Timeline, entries: [List<Payment>]) {
  require timeline.lays_out(entries)

  spec dipped = Progress { ..Progress.at_start(timeline, 0, end), has_dipped: true }
  claim ways_ahead(timeline.steps, dipped) == ways_to_pick(entries)
  claim ways_to_finish(timeline.steps, Progress.at_start(timeline, 0, end).landed)
    == ways_to_pick(entries)

  pick_each(timeline, entries, entries.size, dipped)
  a_dip_is_final(timeline.steps, dipped)
}
