// Why sets of moves can be ranked, and why none that the search leaves untried is better.
part of search

// It's a set of moves for the entries before `from`.
spec fn is_decided(moves: [Move], plan: Plan, from: Int) -> Bool {
  is_set_of(moves, plan) and every move in moves { move.entry < from }
}

// It has just the `decided` moves for the entries before `from`.
spec fn goes_on_from(moves: [Move], decided: [Move], from: Int) -> Bool {
  decided.size <= moves.size
    and moves[..decided.size] == decided
    and every at in decided.size..moves.size { moves[at].entry >= from }
}

spec fn MoveSet.rules_out(self, plan: Plan, risk: Chance, decided: [Move], from: Int) -> Bool {
  every other: MoveSet {
    if other.is_true_of(plan, risk) and goes_on_from(other.moves, decided, from) {
      not other.beats(self)
    }
  }
}

spec fn are_free_moves(free: [Move], plan: Plan, from: Int, to: Int) -> Bool {
  (every move in free { from <= move.entry < to and is_free_and_latest(plan, move) })
    and (every move in free { free[0].entry <= move.entry })
    and every index, entry in plan.entries {
      if from <= index < to and entry.movable_to.size > 0 { free.any(move => move.entry == index) }
    }
}

spec fn has_each_choice(hopes: [MoveSet], plan: Plan, decided: [Move], bill: Size) -> Bool {
  bill < plan.entries.size
    and hopes.any(hope => hope.moves == decided)
    and every terms in plan.entries[bill].movable_to {
      hopes.any(hope => hope.moves == decided + [Move { entry: bill, terms }])
    }
}

proof fn listed_in_turn(a: [Move], b: [Move], c: [Move]) {
  claim not (is_listed_first(a, b) and is_listed_first(b, a))
  claim if a.size == b.size == c.size and is_listed_first(a, c) {
    is_listed_first(a, b) or is_listed_first(b, c)
  }

  decreases a.size

  if a.size > 0 and b.size > 0 { listed_in_turn(a[1..], b[1..], c[min(1, c.size)..]) }
}

proof fn chances_in_turn(a: Chance, b: Chance, c: Chance) {
  claim if a.is_below(c) { a.is_below(b) or b.is_below(c) }
}

proof fn one_beats_the_next(a: MoveSet, b: MoveSet, c: MoveSet) {
  claim if a.beats(c) { a.beats(b) or b.beats(c) }

  listed_in_turn(a.moves, b.moves, c.moves)
  chances_in_turn(a.outlook.short, b.outlook.short, c.outlook.short)
  chances_in_turn(b.outlook.short, c.outlook.short, a.outlook.short)
  chances_in_turn(c.outlook.short, a.outlook.short, b.outlook.short)
  chances_in_turn(b.outlook.short, a.outlook.short, c.outlook.short)
  chances_in_turn(a.outlook.short, c.outlook.short, b.outlook.short)
  chances_in_turn(c.outlook.short, b.outlook.short, a.outlook.short)
}

proof fn not_both_better(a: MoveSet, b: MoveSet) {
  claim not (a.beats(b) and b.beats(a))

  listed_in_turn(a.moves, b.moves, b.moves)
}

proof fn beats_in_turn(a: MoveSet, b: MoveSet, c: MoveSet) {
  claim if a.beats(b) and b.beats(c) { a.beats(c) }
  claim not a.beats(a)

  one_beats_the_next(a, c, b)
  not_both_better(b, c)
  not_both_better(a, a)
}

proof fn better_rules_out_too(
  best: MoveSet,
  before: MoveSet,
  plan: Plan,
  risk: Chance,
  decided: [Move],
  from: Int,
) {
  require (best == before or best.beats(before)) and before.rules_out(plan, risk, decided, from)
  claim best.rules_out(plan, risk, decided, from)

  prove every other: MoveSet {
    if other.beats(best) { other.beats(before) }
  } by {
    beats_in_turn(other, best, before)
  }
}

proof fn nothing_to_gain(unmoved: MoveSet, other: MoveSet, plan: Plan, risk: Chance) {
  require unmoved.moves.is_empty()
    and unmoved.is_true_of(plan, risk)
    and other.is_true_of(plan, risk)
  require unmoved.outlook.cushion == 0
    or every entry in plan.entries { entry.movable_to.is_empty() }
  claim not other.beats(unmoved)

  if other.moves.is_empty() {
    prove other.outlook.cushion == unmoved.outlook.cushion
  } else {
    prove plan.offers(other.moves[0])
    prove other.cost() >= 0
  }
}

proof fn nothing_between(
  best: MoveSet,
  plan: Plan,
  risk: Chance,
  decided: [Move],
  free: [Move],
  from: Int,
) {
  require free.size > 0 and are_free_moves(free, plan, from, plan.entries.size)
  require best.rules_out(plan, risk, decided, free[0].entry)
  claim best.rules_out(plan, risk, decided, from)

  prove every move: Move {
    if plan.offers(move) and move.entry >= from { move.entry >= free[0].entry }
  }

  prove every other: MoveSet {
    if other.is_true_of(plan, risk) and goes_on_from(other.moves, decided, from) {
      goes_on_from(other.moves, decided, free[0].entry)
    }
  }
}

proof fn each_choice_is_ruled_out(
  best: MoveSet,
  hopes: [MoveSet],
  plan: Plan,
  risk: Chance,
  decided: [Move],
  bill: Size,
) {
  require has_each_choice(hopes, plan, decided, bill)
  require every hope in hopes { best.rules_out(plan, risk, hope.moves, bill + 1) }
  claim best.rules_out(plan, risk, decided, bill)

  prove every other: MoveSet {
    if other.is_true_of(plan, risk) and goes_on_from(other.moves, decided, bill) {
      hopes.any(hope => goes_on_from(other.moves, hope.moves, bill + 1))
    }
  } by {
    makes_a_choice(other.moves, hopes, plan, decided, bill)
  }
}

proof fn makes_a_choice(moves: [Move], hopes: [MoveSet], plan: Plan, decided: [Move], bill: Size) {
  require has_each_choice(hopes, plan, decided, bill)
    and is_set_of(moves, plan)
    and goes_on_from(moves, decided, bill)
  claim hopes.any(hope => goes_on_from(moves, hope.moves, bill + 1))

  if moves.get(decided.size) is some(next) and next.entry == bill {
    prove plan.entries[bill].movable_to.has(next.terms)
    prove hopes.any(hope => hope.moves == decided + [Move { entry: bill, terms: next.terms }])
    prove goes_on_from(moves, decided + [Move { entry: bill, terms: next.terms }], bill + 1)
  } else {
    prove goes_on_from(moves, decided, bill + 1)
  }
}

proof fn entry_is_as_good(
  plan: Plan,
  decided: [Move],
  free: [Move],
  rest: [Move],
  from: Int,
  index: Int,
) {
  require 0 <= index < plan.entries.size and are_free_moves(free, plan, from, plan.entries.size)
  require every move in rest { move.entry >= from and plan.offers(move) }

  spec hoped = (decided + free).first_where(move => move.entry == index)
  claim hoped == (decided + rest).first_where(move => move.entry == index)
    or (hoped is some(found) and is_free_and_latest(plan, found))

  first_of_either(decided, free, index)
  first_of_either(decided, rest, index)
}

proof fn first_of_either(moves: [Move], more: [Move], index: Int) {
  claim (moves + more).first_where(move => move.entry == index)
    == if moves.any(move => move.entry == index) {
      moves.first_where(move => move.entry == index)
    } else {
      more.first_where(move => move.entry == index)
    }
}

// A set needs at least the cushion of what was hoped for it, and is at least as likely to be short.
proof fn no_better_than_hoped(
  other: MoveSet,
  hope: MoveSet,
  plan: Plan,
  risk: Chance,
  free: [Move],
  from: Int,
) {
  require are_free_moves(free, plan, from, plan.entries.size)
  require hope.outlook.is_true_of(Household.after(plan, hope.moves + free), risk)
  require other.is_true_of(plan, risk) and goes_on_from(other.moves, hope.moves, from)
  claim not other.beats(hope)

  rest = other.moves[hope.moves.size..]
  hoped = hope.moves + free
  prove other.moves == hope.moves + rest
  prove every index in 0..plan.entries.size {
    hoped.first_where(move => move.entry == index)
        == other.moves.first_where(move => move.entry == index)
      or (hoped.first_where(move => move.entry == index) is some(found)
        and is_free_and_latest(plan, found))
  } by {
    entry_is_as_good(plan, hope.moves, free, rest, from, index)
  }

  prove is_as_good(plan, hoped, other.moves)
  free_is_safest(plan, hoped, other.moves, other.outlook.cushion, risk)
  free_is_safest(plan, hoped, other.moves, 0, other.outlook.short)
  prove hope.outlook.cushion <= other.outlook.cushion
  prove not other.outlook.short.is_below(hope.outlook.short)
  prove other.cost() - other.outlook.cushion >= hope.cost() - hope.outlook.cushion
  listed_in_turn(hope.moves, hope.moves, hope.moves)
}

proof fn hope_rules_out(
  best: MoveSet,
  hope: MoveSet,
  plan: Plan,
  risk: Chance,
  free: [Move],
  from: Int,
) {
  require are_free_moves(free, plan, from, plan.entries.size) and not hope.beats(best)
  require hope.outlook.is_true_of(Household.after(plan, hope.moves + free), risk)
  claim best.rules_out(plan, risk, hope.moves, from)

  prove every other: MoveSet {
    if other.is_true_of(plan, risk) and goes_on_from(other.moves, hope.moves, from) {
      not other.beats(best)
    }
  } by {
    no_better_than_hoped(other, hope, plan, risk, free, from)
    one_beats_the_next(other, hope, best)
  }
}
