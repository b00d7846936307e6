// Which bill is best postponed.
part proofs/advice

import big { Nat }
import parallel
import time { Date }
import ./chance { Chance }
import ./meaning {
  Household, Payment, day_of, payments_on, possible_payments, total_by, ways_to_dip, ways_to_pick,
}
import ./outlook { Outlook }
import ./plan { Choice, Entry, Plan }
import ./room { Room, TooBig }

// How the month would look if just this entry of the plan were paid on `date`.
pub data Postponement { entry: Size, date: Date, outlook: Outlook }

// It moves a bill to that bill's latest date, and has the figures for that.
pub spec fn Postponement.is_true_of(self, plan: Plan, risk: Chance) -> Bool {
  @entry < plan.entries.size
    and plan.entries[@entry].movable_to == @date
    and @outlook.is_true_of(Household.if_moved(plan, @entry, day_of(@date)), risk)
}

pub spec fn movable_among(entries: [Entry]) -> List<Int> {
  range_list(0, entries.size).filter(index => entries[index].movable_to is not none)
}

// Tries each movable bill on its latest date.
pub fn postponements(plan: Plan, risk: Chance, edit room: Room, cores: Int) -> List<Postponement> {
  require cores > 0

  // Every movable bill is tried once, in the plan's order.
  claim if succeeds {
    result.map(option => Int(option.entry)) == movable_among(plan.entries)
  }

  claim if succeeds {
    every option in result { option.is_true_of(plan, risk) }
  }

  claim if succeeds {
    room.free == old room.free - result.sum(option => option.outlook.bytes())
  }

  var moves = List<(Size, Date)>()
  for index, entry in plan.entries {
    invariant moves.map(move => Int(move.0))
      == range_list(0, index).filter(at => plan.entries[at].movable_to is not none)
    invariant every move in moves { move.0 < index and plan.entries[move.0].movable_to == move.1 }

    if entry.movable_to is some(date) { moves.push((index, date)) }
  }

  // The moves of a batch run side by side, each in a share of the room. One that outgrows its share
  // is tried again by itself, as is one whose share has since been used up by the results. So
  // `cores` changes only the speed, and never what's refused.
  var options = List<Postponement>()
  while options.size < moves.size {
    invariant options.size <= moves.size and every done, option in options {
      option.entry == moves[done].0 and option.is_true_of(plan, risk)
    }

    invariant room.free == old room.free - options.sum(option => option.outlook.bytes())

    spec first = options.size
    batch = moves[options.size..].first_items(cores)
    share = room.share(batch.size)
    tried = parallel.map(batch, ((entry, date)) => if_it_fits(plan, entry, date, risk, share))
    for at, (entry, date) in batch {
      invariant options.size == first + at and every done, option in options {
        option.entry == moves[done].0 and option.is_true_of(plan, risk)
      }

      invariant room.free == old room.free - options.sum(option => option.outlook.bytes())

      option = match tried[at] {
        some(found) if share.free <= room.free => found
        else => Postponement.of(plan, entry, date, risk, room)
      }

      room.hold(option.outlook.bytes())
      options.push(option)
    }
  }

  options
}

spec fn Postponement.is_move_of(self, plan: Plan, entry: Size, date: Date, risk: Chance) -> Bool {
  @entry == entry
    and @date == date
    and @outlook.is_true_of(Household.if_moved(plan, entry, day_of(date)), risk)
}

fn Postponement.of(plan: Plan, entry: Size, date: Date, risk: Chance, room: Room) -> Postponement {
  claim if succeeds { result.is_move_of(plan, entry, date, risk) }

  beside_copy = room.without(plan.entries.sum(each => each.bytes()))
  outlook = Outlook.of_plan(postponed(plan, entry, date), risk, beside_copy)
  Postponement { entry, date, outlook }
}

fn if_it_fits(plan: Plan, entry: Size, date: Date, risk: Chance, room: Room) -> Postponement? {
  claim if result is some(option) { option.is_move_of(plan, entry, date, risk) }

  Postponement.of(plan, entry, date, risk, room) catch TooBig(_) { none }
}

// No earlier date would be better, since paying later never lowers a balance.
pub proof fn latest_is_best(
  plan: Plan,
  risk: Chance,
  option: Postponement,
  day: Int,
  other: Outlook,
) {
  require option.is_true_of(plan, risk) and day <= day_of(option.date)
  require other.is_true_of(Household.if_moved(plan, option.entry, day), risk)
  claim not other.beats(option.outlook)

  later_is_safer(plan, option.entry, day, day_of(option.date), 0)
  later_is_safer(plan, option.entry, day, day_of(option.date), other.cushion)
}

// Whether moving this entry, to any day up to `latest`, does no better than `to_beat`.
pub spec fn no_move_beats(
  to_beat: Outlook,
  plan: Plan,
  risk: Chance,
  index: Int,
  latest: Int,
) -> Bool {
  every day in meaning.start..=latest {
    every moved: Outlook {
      if moved.is_true_of(Household.if_moved(plan, index, day), risk) { not moved.beats(to_beat) }
    }
  }
}

pub proof fn earlier_days_lose_too(
  to_beat: Outlook,
  plan: Plan,
  risk: Chance,
  option: Postponement,
) {
  require option.is_true_of(plan, risk) and not option.outlook.beats(to_beat)
  claim no_move_beats(to_beat, plan, risk, option.entry, day_of(option.date))

  prove every day in meaning.start..=day_of(option.date) {
    every moved: Outlook {
      if moved.is_true_of(Household.if_moved(plan, option.entry, day), risk) {
        not moved.beats(to_beat)
      }
    }
  } by {
    latest_is_best(plan, risk, option, day, moved)
    beats_the_unbeaten(moved, to_beat, option.outlook)
  }
}

fn postponed(plan: Plan, index: Size, date: Date) -> Plan {
  // No bill is dropped or made smaller, and only this one is moved.
  claim result.cash == plan.cash and result.entries.size == plan.entries.size
  claim every at, entry in result.entries {
    if at == index {
      entry.kind == plan.entries[at].kind
        and entry.amounts == plan.entries[at].amounts
        and every choice in entry.dates { choice.value == date }
    } else {
      entry == plan.entries[at]
    }
  }

  claim Household.of(result) == Household.if_moved(plan, index, day_of(date))

  var entries = copy plan.entries
  entries[index] = Entry {
    ..plan.entries[index],
    dates: [Choice { value: date, ways: Nat.from_u64(1) }],
    movable_to: none,
  }

  Plan { cash: plan.cash, risk: plan.risk, entries }
}

// Returns the position of the best option, or none if none is better than changing nothing.
pub fn best(options: [Postponement], unchanged: Outlook) -> Size? {
  claim if result is some(at) {
    at < options.size
      and options[at].outlook.beats(unchanged)
      and every option in options { not option.outlook.beats(options[at].outlook) }
  } else {
    every option in options { not option.outlook.beats(unchanged) }
  }

  // A tie goes to the one that's listed first.
  claim if result is some(at) {
    every earlier in options[..at] { options[at].outlook.beats(earlier.outlook) }
  }

  var chosen: Size? = none, to_beat = unchanged
  for at, option in options {
    invariant if chosen is some(index) {
      index < at and to_beat == options[index].outlook and to_beat.beats(unchanged)
    } else {
      to_beat == unchanged
    }

    invariant every earlier in options[..at] { not earlier.outlook.beats(to_beat) }

    invariant if chosen is some(index) {
      every earlier in options[..index] { to_beat.beats(earlier.outlook) }
    }

    if option.outlook.is_better_than(to_beat) {
      proof beats_in_turn(option.outlook, to_beat, unchanged)

      chosen = at
      to_beat = option.outlook
    }
  }

  chosen
}
