// Every figure in a report. The claims here go from the plan to all that the family is told.
import ./advice { Postponement, Score, no_move_beats }
import ./chance { Chance }
import ./forecast { Day, are_days_of }
import ./meaning { Household }
import ./outlook { Outlook }
import ./plan { Move, Plan, movable_lines }
import ./room { Room }
import ./search { MoveSet }

// `best` is the position among `options` of the bill to postpone, or none if no move would help.
pub data Findings { days: List<Day>, outlook: Outlook, options: List<Postponement>, best: Size? }

// How the month looks to a family that follows the advice.
pub spec fn Findings.as_advised(self) -> Score {
  if @best is some(at) and @options.get(at) is some(option) {
    option.score()
  } else {
    Score.of(@outlook, 0)
  }
}

pub fn Findings.of(plan: Plan, risk: Chance, edit room: Room, cores: Int) -> Findings {
  claim if succeeds { are_days_of(result.days, Household.of(plan)) }
  claim if succeeds { result.outlook.is_true_of(Household.of(plan), risk) }

  // Each move is listed once, in the plan's order, with its figures.
  claim if succeeds {
    result.options.map(option => (Int(option.move.entry), option.move.terms))
      == movable_lines(plan.entries)
  }

  claim if succeeds {
    every option in result.options { option.is_true_of(plan, risk) }
  }

  // The bill that we're told to postpone really helps, and more than any that's listed before it.
  claim if succeeds {
    if result.best is some(at) {
      at < result.options.size
        and result.as_advised().beats(Score.of(result.outlook, 0))
        and every earlier in result.options[..at] { result.as_advised().beats(earlier.score()) }
    }
  }

  // We couldn't do better than the advice, with any move on any day up to its date.
  claim if succeeds {
    every index, entry in plan.entries {
      every terms in entry.movable_to {
        no_move_beats(result.as_advised(), plan, risk, index, terms)
      }
    }
  }

  // All that's kept for the report is counted against the room.
  claim if succeeds {
    old room.free - room.free
      == result.days.sum(day => day.bytes())
        + result.outlook.bytes()
        + result.options.sum(option => option.outlook.bytes())
  }

  // The outlook takes less time than the days to show that a plan is too big.
  outlook = Outlook.of_plan(plan, risk, room)
  room.hold(outlook.bytes())
  days = checked_days(plan, outlook, edit room)

  options = advice.postponements(plan, risk, edit room, cores)
  best = advice.best(options, Score.of(outlook, 0))
  findings = Findings { days, outlook, options, best }
  prove every option in findings.options {
    no_move_beats(findings.as_advised(), plan, risk, option.move.entry, option.move.terms)
  } by {
    advice.earlier_days_lose_too(findings.as_advised(), plan, risk, option)
  }

  prove every index, entry in plan.entries {
    every terms in entry.movable_to {
      findings.options.any(option => option.move == Move { entry: index, terms })
    }
  } by {
    prove plan.offers(Move { entry: index, terms })
  }

  findings
}

// The best set of moves, with the plan and its days as they are once those moves are made.
pub data MovedMonth { set: MoveSet, plan: Plan, days: List<Day> }

// Returns none if it's best to move nothing. `unchanged` is how the month looks then.
pub fn MovedMonth.best(
  plan: Plan,
  risk: Chance,
  unchanged: Outlook,
  edit room: Room,
  cores: Int,
) -> MovedMonth? {
  proved require unchanged.is_true_of(Household.of(plan), risk)

  // No set of moves is better than the one that we're given, even if that's to move nothing.
  claim if succeeds {
    if result is some(month) {
      month.set.is_best_of(plan, risk) and not month.set.moves.is_empty()
    } else {
      MoveSet { moves: [], outlook: unchanged }.is_best_of(plan, risk)
    }
  }

  // The days are those of the month in which each moved bill is paid once, and so is its fee.
  claim if succeeds {
    if result is some(month) {
      Household.of(month.plan) == Household.after(plan, month.set.moves)
        and are_days_of(month.days, Household.after(plan, month.set.moves))
    }
  }

  // If we make the moves and have the cushion, we meet our risk. That never takes more than the
  // cushion that we'd need anyway, fees included, unless it spares us any cushion at all.
  claim if succeeds {
    if result is some(month) {
      Household.after(plan, month.set.moves).meets_risk(month.set.outlook.cushion, risk)
        and unchanged.cushion > 0
        and (month.set.outlook.cushion == 0 or month.set.cost() < unchanged.cushion)
    }
  }

  claim if succeeds {
    old room.free - room.free
      == if result is some(month) {
        month.set.outlook.bytes()
          + plan.entries.sum(entry => entry.bytes())
          + month.days.sum(day => day.bytes())
      } else {
        0
      }
  }

  set = search.best_set(plan, risk, unchanged, room, cores)
  if set.moves.is_empty() { return none }

  room.hold(set.outlook.bytes() + plan.bytes())
  moved = plan.after(set.moves)
  days = checked_days(moved, set.outlook, edit room)
  MovedMonth { set, plan: moved, days }
}

// The days are worked out forward and the outlook backward, so each is a check on the other.
fn checked_days(plan: Plan, outlook: Outlook, edit room: Room) -> List<Day> {
  claim if succeeds { are_days_of(result, Household.of(plan)) }
  claim if succeeds { old room.free - room.free == result.sum(day => day.bytes()) }

  days = forecast.days_of_plan(plan, room)
  room.hold(days.sum(day => day.bytes()))
  last = days.last() else panic("the start is always counted")
  if last.short_by_then != outlook.short { panic("the days don't add up to the month") }
  days
}
