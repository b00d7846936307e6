// How far the balance may dip below the opening cash. Walking from the last day back to the first
// finds every possible dip in one pass, whatever the cash is.
//
// Only the month's lowest balance matters here, and that comes just before pay or at the end. So
// the other counts are skipped, and a landing waits in the backlog until a count is made or its
// entry has no earlier date. The walk forward can't wait that long, as carried.stet explains.
part proofs/dips

import ./backlog {
  Backlog, adding_is_alike, alike_after, are_alike, count_is_needless, in_front, may_come_after,
  only_falls_until_counted,
}
import ./branches { Branches }
import ./meaning { end }
import ./reckoning { Progress, ways_ahead }
import ./room { Room }
import ./spread { Point, Purse, Spread, ways_short }
import ./timeline { Landing, Step, Timeline }

// The dips leave each purse short in just as many ways as living through the month would.
pub spec fn are_dips_of(dips: [Point], timeline: Timeline) -> Bool {
  every purse: Purse {
    ways_short(dips, purse) == ways_ahead(timeline.steps, Progress {
      ..Progress.at_start(timeline, purse.cash, end),
      has_dipped: purse.has_dipped,
    })
  }
}

// The lowest balance that the month reaches, if it starts from zero.
pub fn lowest_points(timeline: Timeline, room: Room) -> Spread {
  claim if succeeds { are_dips_of(result.points, timeline) }

  // The month ends with a count, which sees the balance as it is, so the walk starts before that.
  last = timeline.steps.size - 1
  var walk = Walk {
    branches: Branches.new(timeline.entry_count, 0),
    backlog: Backlog.empty(),
    is_before_pay: false,
    made: proof_only(timeline.steps[last..]),
  }

  for at, step in reverse timeline.steps[..last] {
    invariant walk.has_reached(at, timeline)

    match step {
      :may_land(landing) => walk.pass(landing, at, timeline, room)
      :count(_) => walk.count(proof_only(at), proof_only(timeline), room)
    }
  }

  walk.branches.spreads.swap_remove(List.filled(timeline.entry_count, true))
    else panic("every entry has a date")
}

// The lowest balances from some step to the end of the month.
type Walk {
  branches: Branches,
  backlog: Backlog,
  is_before_pay: Bool,          // whether pay may come between here and the next count
  made: ProofOnly<List<Step>>,  // the steps that the branches have been through
}

// The landing is put off, unless it's the first that its entry has.
fn Walk.pass(edit self, landing: Landing, at: Size, timeline: Timeline, room: Room) {
  require at < timeline.steps.size
  proved require timeline.steps[at] == :may_land(landing) and @has_reached(at + 1, timeline)
  claim if succeeds { @has_reached(at, timeline) }

  @backlog.add(landing)
  if landing.may_raise() { @is_before_pay = true }
  proof waiting_is_alike(landing, at, timeline, old self, self)
  if not has_landing_of(timeline.steps[..at], landing.entry) {
    @land_last(proof_only(at), proof_only(timeline), room)
  }
}

// Looking from the end finds a range's day before at once, however late in the month it is.
fn has_landing_of(steps: [Step], entry: Size) -> Bool {
  claim result == may_land_in(steps, entry)

  steps.find_last_where(step => step.may_land_entry(entry)) is not none
}

// Makes the backlog's last landing, whose entry has no earlier date to wait for.
fn Walk.land_last(edit self, at: ProofOnly<Size>, timeline: ProofOnly<Timeline>, room: Room) {
  proved require @is_at_first_date(at, timeline)
  claim if succeeds { @has_reached(at, timeline) }

  beside_backlog = room.without(@backlog.bytes())
  landing = @backlog.remove(@backlog.landings.size - 1)
  @branches.land(landing, beside_backlog)
  proof agrees_after(landing, at + 1, timeline, old @branches, @branches, @made)
  @branches.insist_on(landing.entry)
  proof may_come_after(landing, @backlog.landings, @made, end)
  @made = proof_only([:may_land(landing)] + @made)
}

// A balance that can only fall before the next count is no lower here, so this count is skipped.
fn Walk.count(edit self, at: ProofOnly<Size>, timeline: ProofOnly<Timeline>, room: Room) {
  proved require timeline.steps.get(at) is some(:count(_)) and @has_reached(at + 1, timeline)
  claim if succeeds { @has_reached(at, timeline) }

  proof counting_is_alike(at, timeline, self)
  if not @is_before_pay { return }

  @land_all(at, timeline, room)
  spec landed = @branches
  @branches.cap_at_zero()  // The lowest balance from here on is never above the one that's counted.
  proof agrees_at_count(timeline.steps[at], at, timeline, landed, @branches, @made)
  @made = proof_only([timeline.steps[at]] + @made)
  @is_before_pay = false
}

// Empties the backlog, each of whose entries may land on an earlier date too.
fn Walk.land_all(edit self, at: ProofOnly<Size>, timeline: ProofOnly<Timeline>, room: Room) {
  proved require agrees_from(at, timeline, @branches, @made)
    and may_all_land_in(timeline.steps[..at], @backlog.landings)
  claim if succeeds {
    agrees_from(at, timeline, @branches, @made)
      and @made == in_front(old @backlog.landings, old @made)
      and @backlog.landings.is_empty()
  }

  beside_backlog = room.without(@backlog.bytes())
  for landing in @backlog.landings {
    spec before = @branches
    @branches.land(landing, beside_backlog)
    proof agrees_after(landing, at, timeline, before, @branches, @made)
    @made = proof_only([:may_land(landing)] + @made)
  }

  @backlog = Backlog.empty()
}
