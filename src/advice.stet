// Which bill is best postponed.
part proofs/advice

import ./chance { Chance }
import ./meaning { Household, day_of }
import ./outlook { Outlook }
import ./plan { Cents, Move, Plan, Terms, movable_lines }
import ./room { Room }
import ./trials
import ./waiting { later_is_safer }

// What postponements are weighed by. `cost` is the cushion plus the fee. The cushion may have to
// cover that fee too, so their sum can be more than all of the plan's sums together.
pub data Score { short: Chance, cost: i128 }

pub fn Score.of(outlook: Outlook, fee: Cents) -> Score {
  Score { short: outlook.short, cost: i128(outlook.cushion) + fee }
}

// The chance of running short matters most, and the cost breaks a tie.
pub spec fn Score.beats(self, other: Score) -> Bool {
  @short.is_below(other.short) or (not other.short.is_below(@short) and @cost < other.cost)
}

fn Score.is_better_than(self, other: Score) -> Bool {
  claim result == @beats(other)

  order = @short.compare(other.short)
  order < 0 or (order == 0 and @cost < other.cost)
}

// How the month would look if just this move were made.
pub data Postponement { move: Move, outlook: Outlook }

pub fn Postponement.score(self) -> Score { Score.of(@outlook, @move.terms.fee) }

// It's one of the plan's moves, and has the figures for that.
pub spec fn Postponement.is_true_of(self, plan: Plan, risk: Chance) -> Bool {
  plan.offers(@move) and @outlook.is_true_of(Household.after(plan, [@move]), risk)
}

pub fn postponements(plan: Plan, risk: Chance, edit room: Room, cores: Int) -> List<Postponement> {
  require cores > 0

  // Every move is tried once, in the plan's order.
  claim if succeeds {
    result.map(option => (Int(option.move.entry), option.move.terms)) == movable_lines(plan.entries)
  }

  claim if succeeds {
    every move: Move {
      if plan.offers(move) { result.any(option => option.move == move) }
    }
  }

  claim if succeeds {
    every option in result { option.is_true_of(plan, risk) }
  }

  claim if succeeds {
    room.free == old room.free - result.sum(option => option.outlook.bytes())
  }

  moves = plan.moves()
  outlooks = trials.outlooks_after(plan, moves.map(move => [move]), risk, edit room, cores)
  var options = List<Postponement>()
  for at, outlook in take outlooks { options.push(Postponement { move: moves[at], outlook }) }
  options
}

// No earlier date would be better for the same fee, since paying later never lowers a balance.
pub proof fn latest_is_best(
  plan: Plan,
  risk: Chance,
  option: Postponement,
  day: Int,
  other: Outlook,
) {
  require option.is_true_of(plan, risk) and day <= day_of(option.move.terms.date)
  require other.is_true_of(
    Household.if_moved(plan, option.move.entry, day, option.move.terms.fee),
    risk,
  )
  claim not Score.of(other, option.move.terms.fee).beats(option.score())

  Move { entry, terms } = option.move
  prove Household.after(plan, [option.move])
    == Household.if_moved(plan, entry, day_of(terms.date), terms.fee)
  later_is_safer(plan, entry, day, day_of(terms.date), terms.fee, 0)
  later_is_safer(plan, entry, day, day_of(terms.date), terms.fee, other.cushion)
}

// Whether moving this entry, for this fee and to any day up to this date, does no better than
// `to_beat`.
pub spec fn no_move_beats(
  to_beat: Score,
  plan: Plan,
  risk: Chance,
  index: Int,
  terms: Terms,
) -> Bool {
  every day in meaning.start..=day_of(terms.date) {
    every moved: Outlook {
      if moved.is_true_of(Household.if_moved(plan, index, day, terms.fee), risk) {
        not Score.of(moved, terms.fee).beats(to_beat)
      }
    }
  }
}

pub proof fn earlier_days_lose_too(to_beat: Score, plan: Plan, risk: Chance, option: Postponement) {
  require option.is_true_of(plan, risk) and not option.score().beats(to_beat)
  claim no_move_beats(to_beat, plan, risk, option.move.entry, option.move.terms)

  prove every day in meaning.start..=day_of(option.move.terms.date) {
    every moved: Outlook {
      if moved.is_true_of(
        Household.if_moved(plan, option.move.entry, day, option.move.terms.fee),
        risk,
      ) {
        not Score.of(moved, option.move.terms.fee).beats(to_beat)
      }
    }
  } by {
    latest_is_best(plan, risk, option, day, moved)
    beats_the_unbeaten(Score.of(moved, option.move.terms.fee), to_beat, option.score())
  }
}

// Returns the position of the best option, or none if none is better than changing nothing.
pub fn best(options: [Postponement], unchanged: Score) -> Size? {
  claim if result is some(at) {
    at < options.size
      and options[at].score().beats(unchanged)
      and every option in options { not option.score().beats(options[at].score()) }
  } else {
    every option in options { not option.score().beats(unchanged) }
  }

  // A tie goes to the one that's listed first.
  claim if result is some(at) {
    every earlier in options[..at] { options[at].score().beats(earlier.score()) }
  }

  var chosen: Size? = none, to_beat = unchanged
  for at, option in options {
    invariant if chosen is some(index) {
      index < at and to_beat == options[index].score() and to_beat.beats(unchanged)
    } else {
      to_beat == unchanged
    }

    invariant every earlier in options[..at] { not earlier.score().beats(to_beat) }

    invariant if chosen is some(index) {
      every earlier in options[..index] { to_beat.beats(earlier.score()) }
    }

    if option.score().is_better_than(to_beat) {
      proof beats_in_turn(option.score(), to_beat, unchanged)

      chosen = at
      to_beat = option.score()
    }
  }

  chosen
}
