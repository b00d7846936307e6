// Every balance that's possible part of the way through a month, and the ways that have run short.
part proofs/carried

import big { Nat }
import ./branches { Branches, Rest, ways_if_landed }
import ./meaning { end }
import ./reckoning { Progress, ways_ahead, ways_in_step, ways_to_finish, ways_to_land }
import ./room { Room }
import ./spread { Point, Purse, total_ways, ways_from, ways_short }
import ./timeline { Landing, Step, Timeline, ends_each_day, is_in_order }

pub type Carried {
  pub readonly all_ways: Nat,
  branches: Branches,
  ways_left: List<Nat>,  // for each entry to land
  short_ways: Nat,       // of the whole month, that have been taken out of the branches
}

pub spec fn Carried.is_before(self, steps: [Step]) -> Bool { are_ways_left(@ways_left, steps) }

// Each way to dip has either been found, or lies ahead of a balance that's being carried.
pub spec fn Carried.ways_to_dip(self, steps: [Step], last_day: Int) -> Int {
  @short_ways.value() + @branches.ways_to_dip_in(Rest { steps, last_day })
}

pub spec fn begin_by(steps: [Step], last_day: Int) -> Bool {
  steps.first() is some(step) and step.day() <= last_day
}

pub fn Carried.at_start(timeline: Timeline, cash: Int) -> Carried {
  claim result.is_before(timeline.steps)
  claim result.all_ways.value()
    == ways_to_finish(timeline.steps, Progress.at_start(timeline, 0, end).landed)
  claim every last_day: Int {
    result.ways_to_dip(timeline.steps, last_day)
      == ways_ahead(timeline.steps, Progress.at_start(timeline, cash, last_day))
  }

  ways_left = ways_by_entry(timeline)
  proof product_of_all(ways_left, timeline.steps, Progress.at_start(timeline, 0, end).landed)
  Carried {
    all_ways: product(ways_left),
    branches: Branches.new(timeline.entry_count, cash),
    ways_left,
    short_ways: Nat.zero(),
  }
}

pub fn Carried.pass(edit self, landing: Landing, later: ProofOnly<[Step]>, room: Room) {
  spec steps = [:may_land(landing)] + later
  proved require @is_before(steps)
  claim if succeeds { @is_before(later) }
  claim if succeeds {
    every last_day: Int {
      @ways_to_dip(later, last_day) == (old self).ways_to_dip(steps, last_day)
    }
  }

  spec before = @branches
  @branches.land(landing, room)
  spec after_landing = @branches
  edit left = @ways_left[landing.entry]
  left = left.checked_sub(total_ways(landing.changes)) else panic("these are among its ways")
  if left.is_zero() { @branches.insist_on(landing.entry) }
  prove steps[1..] == later
  proof ways_left_after(steps)
  prove every last_day: Int {
    @branches.ways_to_dip_in(Rest { steps: later, last_day })
      == before.ways_to_dip_in(Rest { steps, last_day })
  } by {
    past_landing(before, steps, landing, last_day)
    if ways_to_land(later, landing.entry) == 0 {
      waiting_is_hopeless(after_landing, Rest { steps: later, last_day }, landing.entry)
    }
  }
}

// The first of the steps is a count. Returns the month's ways to have been short by then.
pub fn Carried.count(edit self, steps: [Step]) -> Nat {
  proved require steps.first() is some(:count(_)) and is_in_order(steps) and ends_each_day(steps)
  proved require @is_before(steps)
  claim @is_before(steps[1..])
  claim every last_day: Int {
    if begin_by(steps, last_day) {
      (old self).ways_to_dip(steps, last_day)
        == if begin_by(steps[1..], last_day) {
          @ways_to_dip(steps[1..], last_day)
        } else {
          result.value()
        }
    }
  }

  spec before = @branches
  proof ways_left_after(steps)
  bytes_before = @branches.bytes()
  ways = remove_short(edit @branches, @ways_left)
  @branches.repack(bytes_before)
  @short_ways = @short_ways.add(ways)
  prove every last_day: Int {
    if begin_by(steps, last_day) {
      before.ways_to_dip_in(Rest { steps, last_day })
        == ways.value()
          + if begin_by(steps[1..], last_day) {
            @branches.ways_to_dip_in(Rest { steps: steps[1..], last_day })
          } else {
            0
          }
    }
  } by {
    past_count(before, @branches, steps, @ways_left, last_day)
    if not begin_by(steps[1..], last_day) {
      no_dips_after(@branches, Rest { steps: steps[1..], last_day })
    }
  }

  @short_ways
}

// Call this at the end of the month, when every entry has landed.
pub fn Carried.ways_never_short(self) -> Nat {
  var ways = Nat.zero()
  for landed, spread in @branches.spreads {
    if landed.has(false) { panic("an entry never landed") }
    ways = ways.add(total_ways(spread.points))
  }

  ways
}

// Takes out the balances that are below zero, so that they can neither recover nor be counted
// again. Returns how many of the whole month's ways begin with one of them.
fn remove_short(edit branches: Branches, ways_left: [Nat]) -> Nat {
  claim result.value() == ways_below_zero(old branches, ways_left)
  claim keeps_the_rest(old branches, branches)

  var short_ways = Nat.zero()
  for landed, edit spread in branches.spreads {
    short_ways = short_ways.add(in_whole_month(spread.remove_negative(), landed, ways_left))
  }

  short_ways
}

// Multiplies a branch's ways by those of the entries that it's still waiting for.
fn in_whole_month(take so_far: Nat, landed: [Bool], ways_left: [Nat]) -> Nat {
  claim result.value() == old so_far.value() * product_left(ways_left, landed)

  var ways = so_far
  for entry, has_landed in landed {
    invariant ways.value() == old so_far.value() * product_left(ways_left, landed[..entry])

    if not has_landed { ways = ways.mul(ways_left[entry]) }
  }

  ways
}

fn ways_by_entry(timeline: Timeline) -> List<Nat> {
  claim result.size == timeline.entry_count and are_ways_left(result, timeline.steps)

  var ways = List.filled(timeline.entry_count, Nat.zero())
  for at, step in timeline.steps {
    invariant ways.size == timeline.entry_count and are_ways_left(ways, timeline.steps[..at])

    proof ways_left_before(timeline.steps, at)
    if step is :may_land(landing) {
      ways[landing.entry] = ways[landing.entry].add(total_ways(landing.changes))
    }
  }

  ways
}

fn product(factors: [Nat]) -> Nat {
  claim result.value() == product_of(factors)

  var product = Nat.from_u64(1)
  for factor in factors { product = product.mul(factor) }
  product
}
