// Every balance that's possible part of the way through a month, and the ways that have run short.
//
// A bill that may land on each of several days in a row waits in a backlog, and lands just once for
// all of them. On the days between, it's enough to count the balances that it would leave short.
//
// The walk back in dips.stet skips those days, so any landing can wait there until payday. Here
// each day needs its own chance, so a landing often can't wait, as `catch_up` explains.
part proofs/carried, proofs/carried_put_off, proofs/carried_by_now

import big { Nat }
import ./backlog { Backlog, alike_behind, are_alike, in_front, only_falls_until_counted }
import ./branches { Branches, Rest, ways_if_landed }
import ./halves { count_short, ways_short_after_each }
import ./meaning { end }
import ./reckoning { Future, Progress, ways_ahead, ways_in_step, ways_to_finish, ways_to_land }
import ./room { Room }
import ./spread { Point, Purse, total_ways, ways_from, ways_short }
import ./timeline { Landing, Step, Timeline, ends_each_day, is_in_order }

pub type Carried {
  pub readonly all_ways: Nat,
  branches: Branches,
  backlog: Backlog,
  ways_left: List<Nat>,  // for each entry to land, in the backlog or later
  short_ways: Nat,       // of the whole month, that have been taken out of the branches
}

pub spec fn Carried.is_before(self, steps: [Step]) -> Bool {
  are_ways_left(@ways_left, in_front(@backlog.landings, steps))
}

// Each way to dip has either been found, or lies ahead of a balance that's being carried.
pub spec fn Carried.ways_to_dip(self, steps: [Step], last_day: Int) -> Int {
  @short_ways.value()
    + @branches.ways_to_dip_in(Rest { steps: in_front(@backlog.landings, steps), last_day })
}

pub spec fn begin_by(steps: [Step], last_day: Int) -> Bool {
  steps.first() is some(step) and step.day() <= last_day
}

pub fn Carried.at_start(timeline: Timeline, cash: Int) -> Carried {
  claim result.is_before(timeline.steps)
  claim result.all_ways.value()
    == ways_to_finish(timeline.steps, Progress.at_start(timeline, 0, end).landed)
  claim every last_day: Int {
    result.ways_to_dip(timeline.steps, last_day)
      == ways_ahead(timeline.steps, Progress.at_start(timeline, cash, last_day))
  }

  ways_left = ways_by_entry(timeline)
  proof product_of_all(ways_left, timeline.steps, Progress.at_start(timeline, 0, end).landed)
  Carried {
    all_ways: product(ways_left),
    branches: Branches.new(timeline.entry_count, cash),
    backlog: Backlog.empty(),
    ways_left,
    short_ways: Nat.zero(),
  }
}

// The landing is put off, unless it's the last that its entry has.
pub fn Carried.pass(edit self, landing: Landing, later: ProofOnly<[Step]>, room: Room) {
  spec steps = [:may_land(landing)] + later
  proved require @is_before(steps)
  claim if succeeds { @is_before(later) }
  claim if succeeds {
    every last_day: Int {
      @ways_to_dip(later, last_day) == (old self).ways_to_dip(steps, last_day)
    }
  }

  spec before = @backlog.landings
  @backlog.add(landing)
  proof past_adding(@branches, landing, before, @backlog.landings, later)
  last = @backlog.landings.size - 1
  if total_ways(@backlog.landings[last].changes) == @ways_left[landing.entry] {
    @land(last, later, room)
  }
}

// Makes one of the backlog's landings.
fn Carried.land(edit self, at: Size, later: ProofOnly<[Step]>, room: Room) {
  require at < @backlog.landings.size
  proved require @is_before(later)
  claim if succeeds {
    @is_before(later) and @backlog.landings == (old @backlog.landings).without(at)
  }

  claim if succeeds {
    every last_day: Int {
      @ways_to_dip(later, last_day) == (old self).ways_to_dip(later, last_day)
    }
  }

  spec before = @branches
  spec put_off = @backlog.landings
  beside_backlog = room.without(@backlog.bytes())
  landing = @backlog.remove(at)
  @branches.land(landing, beside_backlog)
  spec after_landing = @branches
  edit left = @ways_left[landing.entry]
  left = left.checked_sub(total_ways(landing.changes)) else panic("these are among its ways")
  if left.is_zero() { @branches.insist_on(landing.entry) }

  spec rest = in_front(@backlog.landings, later)
  proof past_removing(before, put_off, at, later)
  prove every last_day: Int {
    @branches.ways_to_dip_in(Rest { steps: rest, last_day })
      == before.ways_to_dip_in(Rest { steps: [:may_land(landing)] + rest, last_day })
  } by {
    prove ([:may_land(landing)] + rest)[1..] == rest
    branches_past_landing(before, [:may_land(landing)] + rest, landing, last_day)
    if ways_to_land(rest, landing.entry) == 0 {
      waiting_is_hopeless(after_landing, Rest { steps: rest, last_day }, landing.entry)
    }
  }
}

// The first of the steps is a count. Returns the month's ways to have been short by then.
pub fn Carried.count(edit self, steps: [Step], room: Room) -> Nat {
  proved require steps.first() is some(:count(_)) and is_in_order(steps) and ends_each_day(steps)
  proved require @is_before(steps)
  claim if succeeds { @is_before(steps[1..]) }
  claim if succeeds {
    every last_day: Int {
      if begin_by(steps, last_day) {
        (old self).ways_to_dip(steps, last_day)
          == if begin_by(steps[1..], last_day) {
            @ways_to_dip(steps[1..], last_day)
          } else {
            result.value()
          }
      }
    }
  }

  @catch_up(steps, room)
  spec caught_up = self
  @take_out_short()
  proof count_loses_no_dip(caught_up, self, steps)
  if @backlog.landings.is_empty() { return @short_ways }
  @short_ways.add(@short_with_backlog(proof_only(steps), room))
}

fn Carried.take_out_short(edit self) {
  claim is_taken_out(old self, self)

  bytes_before = @branches.bytes()
  ways = remove_short(edit @branches, @ways_left)
  @branches.repack(bytes_before)
  @short_ways = @short_ways.add(ways)
}

// Makes the landings that can't wait past this count:
// - pay, since a balance that it would lift mustn't be taken out as short;
// - any bill, if pay may land on the next day, since that could hide the bill's dip;
// - a bill that can't land on the next day, since it has nothing there to be joined with, and would
//   have to be counted again for each day that it waited.
fn Carried.catch_up(edit self, steps: [Step], room: Room) {
  require steps.size > 0
  proved require @is_before(steps)
  claim if succeeds {
    @is_before(steps) and may_wait(@backlog.landings, steps[1..])
  }

  claim if succeeds {
    every last_day: Int {
      @ways_to_dip(steps, last_day) == (old self).ways_to_dip(steps, last_day)
    }
  }

  if @backlog.landings.is_empty() { return }
  next_day = until_count(steps[1..])
  has_pay = next_day.any(step => step is :may_land(landing) and landing.may_raise())
  var at = 0
  while at < @backlog.landings.size {
    // Those before `at` have been left to wait.
    invariant may_wait(@backlog.landings[..at], steps[1..])

    entry = @backlog.landings[at].entry
    if has_pay
        or @backlog.landings[at].may_raise()
        or not next_day.any(step => step.may_land_entry(entry)) {
      @land(at, proof_only(steps), room)
    } else {
      at += 1
    }
  }
}

fn until_count(steps: [Step]) -> [Step] {
  claim only_falls_next(steps)
    == not result.any(step => step is :may_land(landing) and landing.may_raise())

  steps[..steps.find_where(step => step is :count(_)) else steps.size]
}

// The ways for a balance to be short at this count, if the backlog's bills were added to it.
fn Carried.short_with_backlog(self, steps: ProofOnly<[Step]>, room: Room) -> Nat {
  proved require @is_before(steps)
  claim if succeeds {
    every last_day: Int {
      if is_last_count(steps, last_day) {
        result.value()
          == @branches.ways_to_dip_in(Rest { steps: in_front(@backlog.landings, steps), last_day })
      }
    }
  }

  by_now = @backlog.landings.map(landing => or_later(landing, @ways_left[landing.entry]))

  // The backlog is counted twice, since `by_now` holds a copy of it.
  left = room.without(@branches.bytes() + 2 * @backlog.bytes())
  var ways = Nat.zero()
  for landed, spread in @branches.spreads {
    short = count_short(spread, by_now, landed, left)
    ways = ways.add(in_whole_month(short, with_landed(landed, by_now), @ways_left))
  }

  prove ways.value() == ways_short_in(@branches, by_now, @ways_left)
  prove every last_day: Int {
    if is_last_count(steps, last_day) {
      ways.value()
        == @branches.ways_to_dip_in(Rest { steps: in_front(@backlog.landings, steps), last_day })
    }
  } by {
    backlog_is_counted(@branches, @backlog.landings, by_now, steps, @ways_left, last_day)
  }

  ways
}

// A bill that lands later has changed nothing yet.
fn or_later(landing: Landing, ways_left: Nat) -> Landing {
  later = ways_left.checked_sub(total_ways(landing.changes)) else panic("these are among its ways")
  Landing { ..landing, changes: landing.changes + [Point { cents: 0, ways: later }] }
}

fn with_landed(landed: [Bool], landings: [Landing]) -> List<Bool> {
  claim result == after_all(landed, landings)

  var after = copy landed
  for landing in landings { after[landing.entry] = true }
  after
}

// Call this at the end of the month, when every entry has landed.
pub fn Carried.ways_never_short(self) -> Nat {
  var ways = Nat.zero()
  for landed, spread in @branches.spreads {
    if landed.has(false) { panic("an entry never landed") }
    ways = ways.add(total_ways(spread.points))
  }

  ways
}

// Takes out the balances that are below zero, so that they can neither recover nor be counted
// again. Returns how many of the whole month's ways begin with one of them.
fn remove_short(edit branches: Branches, ways_left: [Nat]) -> Nat {
  claim result.value() == ways_below_zero(old branches, ways_left)
  claim keeps_the_rest(old branches, branches)

  var short_ways = Nat.zero()
  for landed, edit spread in branches.spreads {
    short_ways = short_ways.add(in_whole_month(spread.remove_negative(), landed, ways_left))
  }

  short_ways
}

// Multiplies a branch's ways by those of the entries that it's still waiting for.
fn in_whole_month(take so_far: Nat, landed: [Bool], ways_left: [Nat]) -> Nat {
  claim result.value() == old so_far.value() * product_left(ways_left, landed)

  var ways = so_far
  for entry, has_landed in landed {
    invariant ways.value() == old so_far.value() * product_left(ways_left, landed[..entry])

    if not has_landed { ways = ways.mul(ways_left[entry]) }
  }

  ways
}

fn ways_by_entry(timeline: Timeline) -> List<Nat> {
  claim result.size == timeline.entry_count and are_ways_left(result, timeline.steps)

  var ways = List.filled(timeline.entry_count, Nat.zero())
  for at, step in timeline.steps {
    invariant ways.size == timeline.entry_count and are_ways_left(ways, timeline.steps[..at])

    proof ways_left_before(timeline.steps, at)
    if step is :may_land(landing) {
      ways[landing.entry] = ways[landing.entry].add(total_ways(landing.changes))
    }
  }

  ways
}

fn product(factors: [Nat]) -> Nat {
  claim result.value() == product_of(factors)

  var product = Nat.from_u64(1)
  for factor in factors { product = product.mul(factor) }
  product
}
