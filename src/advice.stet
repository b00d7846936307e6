// Which bill is best postponed.
part proofs/advice

import parallel
import ./chance { Chance }
import ./meaning { Household, Payment, day_of, total_by, ways_to_dip, ways_to_pick }
import ./outlook { Outlook }
import ./plan { Cents, Move, Plan, Terms }
import ./room { Room, TooBig }

// What postponements are weighed by. `cost` is the cushion plus the fee. The cushion may have to
// cover that fee too, so their sum can be more than all of the plan's sums together.
pub data Score { short: Chance, cost: i128 }

pub fn Score.of(outlook: Outlook, fee: Cents) -> Score {
  Score { short: outlook.short, cost: i128(outlook.cushion) + fee }
}

// The chance of running short matters most, and the cost breaks a tie.
pub spec fn Score.beats(self, other: Score) -> Bool {
  @short.is_below(other.short) or (not other.short.is_below(@short) and @cost < other.cost)
}

fn Score.is_better_than(self, other: Score) -> Bool {
  claim result == @beats(other)

  order = @short.compare(other.short)
  order < 0 or (order == 0 and @cost < other.cost)
}

// How the month would look if just this move were made.
pub data Postponement { move: Move, outlook: Outlook }

pub fn Postponement.score(self) -> Score { Score.of(@outlook, @move.terms.fee) }

// It's one of the plan's moves, and has the figures for that.
pub spec fn Postponement.is_true_of(self, plan: Plan, risk: Chance) -> Bool {
  plan.offers(@move) and @is_move_of(plan, @move, risk)
}

pub fn postponements(plan: Plan, risk: Chance, edit room: Room, cores: Int) -> List<Postponement> {
  require cores > 0

  // Every move is tried once, in the plan's order.
  claim if succeeds { result.map(option => option.move) == plan.moves() }

  claim if succeeds {
    every option in result { option.is_true_of(plan, risk) }
  }

  claim if succeeds {
    room.free == old room.free - result.sum(option => option.outlook.bytes())
  }

  moves = plan.moves()

  // The moves of a batch run side by side, each in a share of the room. One that outgrows its share
  // is tried again by itself, as is one whose share has since been used up by the results. So
  // `cores` changes only the speed, and never what's refused.
  var options = List<Postponement>()
  while options.size < moves.size {
    invariant options.size <= moves.size and every done, option in options {
      option.move == moves[done] and option.is_true_of(plan, risk)
    }

    invariant room.free == old room.free - options.sum(option => option.outlook.bytes())

    spec first = options.size
    batch = moves[options.size..].first_items(cores)
    share = room.share(batch.size)
    tried = parallel.map(batch, move => if_it_fits(plan, move, risk, share))
    for at, move in batch {
      invariant options.size == first + at and every done, option in options {
        option.move == moves[done] and option.is_true_of(plan, risk)
      }

      invariant room.free == old room.free - options.sum(option => option.outlook.bytes())

      option = match tried[at] {
        some(found) if share.free <= room.free => found
        else => Postponement.of(plan, move, risk, room)
      }

      room.hold(option.outlook.bytes())
      options.push(option)
    }
  }

  options
}

spec fn Postponement.is_move_of(self, plan: Plan, move: Move, risk: Chance) -> Bool {
  @move == move
    and @outlook.is_true_of(
      Household.if_moved(plan, move.entry, day_of(move.terms.date), move.terms.fee),
      risk,
    )
}

fn Postponement.of(plan: Plan, move: Move, risk: Chance, room: Room) -> Postponement {
  claim if succeeds { result.is_move_of(plan, move, risk) }

  beside_copy = room.without(plan.entries.sum(each => each.bytes()))
  outlook = Outlook.of_plan(postponed(plan, move.entry, move.terms), risk, beside_copy)
  Postponement { move, outlook }
}

fn if_it_fits(plan: Plan, move: Move, risk: Chance, room: Room) -> Postponement? {
  claim if result is some(option) { option.is_move_of(plan, move, risk) }

  Postponement.of(plan, move, risk, room) catch TooBig(_) { none }
}

// No earlier date would be better for the same fee, since paying later never lowers a balance.
pub proof fn latest_is_best(
  plan: Plan,
  risk: Chance,
  option: Postponement,
  day: Int,
  other: Outlook,
) {
  require option.is_true_of(plan, risk) and day <= day_of(option.move.terms.date)
  require other.is_true_of(
    Household.if_moved(plan, option.move.entry, day, option.move.terms.fee),
    risk,
  )
  claim not Score.of(other, option.move.terms.fee).beats(option.score())

  later_is_safer(plan, option.move.entry, day, option.move.terms, 0)
  later_is_safer(plan, option.move.entry, day, option.move.terms, other.cushion)
}

// Whether moving this entry, for this fee and to any day up to this date, does no better than
// `to_beat`.
pub spec fn no_move_beats(
  to_beat: Score,
  plan: Plan,
  risk: Chance,
  index: Int,
  terms: Terms,
) -> Bool {
  every day in meaning.start..=day_of(terms.date) {
    every moved: Outlook {
      if moved.is_true_of(Household.if_moved(plan, index, day, terms.fee), risk) {
        not Score.of(moved, terms.fee).beats(to_beat)
      }
    }
  }
}

pub proof fn earlier_days_lose_too(to_beat: Score, plan: Plan, risk: Chance, option: Postponement) {
  require option.is_true_of(plan, risk) and not option.score().beats(to_beat)
  claim no_move_beats(to_beat, plan, risk, option.move.entry, option.move.terms)

  prove every day in meaning.start..=day_of(option.move.terms.date) {
    every moved: Outlook {
      if moved.is_true_of(
        Household.if_moved(plan, option.move.entry, day, option.move.terms.fee),
        risk,
      ) {
        not Score.of(moved, option.move.terms.fee).beats(to_beat)
      }
    }
  } by {
    latest_is_best(plan, risk, option, day, moved)
    beats_the_unbeaten(Score.of(moved, option.move.terms.fee), to_beat, option.score())
  }
}

fn postponed(plan: Plan, index: Size, terms: Terms) -> Plan {
  // No bill is dropped or made smaller, and only this one is moved.
  claim result.cash == plan.cash and result.entries.size == plan.entries.size
  claim every at, entry in result.entries {
    if at == index {
      entry.kind == plan.entries[at].kind
        and entry.amounts.size == plan.entries[at].amounts.size
        and (every i, amount in entry.amounts { amount.value >= plan.entries[at].amounts[i].value })
        and every choice in entry.dates { choice.value == terms.date }
    } else {
      entry == plan.entries[at]
    }
  }

  claim Household.of(result) == Household.if_moved(plan, index, day_of(terms.date), terms.fee)

  var entries = copy plan.entries
  entries[index] = plan.entries[index].moved(terms)
  Plan { cash: plan.cash, risk: plan.risk, entries }
}

// Returns the position of the best option, or none if none is better than changing nothing.
pub fn best(options: [Postponement], unchanged: Score) -> Size? {
  claim if result is some(at) {
    at < options.size
      and options[at].score().beats(unchanged)
      and every option in options { not option.score().beats(options[at].score()) }
  } else {
    every option in options { not option.score().beats(unchanged) }
  }

  // A tie goes to the one that's listed first.
  claim if result is some(at) {
    every earlier in options[..at] { options[at].score().beats(earlier.score()) }
  }

  var chosen: Size? = none, to_beat = unchanged
  for at, option in options {
    invariant if chosen is some(index) {
      index < at and to_beat == options[index].score() and to_beat.beats(unchanged)
    } else {
      to_beat == unchanged
    }

    invariant every earlier in options[..at] { not earlier.score().beats(to_beat) }

    invariant if chosen is some(index) {
      every earlier in options[..index] { to_beat.beats(earlier.score()) }
    }

    if option.score().is_better_than(to_beat) {
      proof beats_in_turn(option.score(), to_beat, unchanged)

      chosen = at
      to_beat = option.score()
    }
  }

  chosen
}
