// Why sets of moves can be ranked, and why none that the search leaves untried is better.
part of search

// It's a set of moves for the entries before `from`.
spec fn is_decided(moves: [Move], plan: Plan, from: Int) -> Bool {
  is_set_of(moves, plan) and every move in moves { move.entry < from }
}

// It has just the `decided` moves for the entries before `from`.
spec fn goes_on_from(moves: [Move], decided: [Move], from: Int) -> Bool {
  decided.size <= moves.size
    and moves[..decided.size] == decided
    and every at in decided.size..moves.size { moves[at].entry >= from }
}

spec fn MoveSet.rules_out(self, plan: Plan, risk: Chance, decided: [Move], from: Int) -> Bool {
  every other: MoveSet {
    if other.is_true_of(plan, risk) and goes_on_from(other.moves, decided, from) {
      not other.beats(self)
    }
  }
}

spec fn are_free_moves(free: [Move], plan: Plan, from: Int, to: Int) -> Bool {
  (every move in free { from <= move.entry < to and is_free_and_latest(plan, move) })
    and (every move in free { free[0].entry <= move.entry })
    and every index, entry in plan.entries {
      if from <= index < to and entry.movable_to.size > 0 { free.any(move => move.entry == index) }
    }
}

spec fn has_each_choice(hopes: [MoveSet], plan: Plan, decided: [Move], bill: Size) -> Bool {
  bill < plan.entries.size
    and hopes.any(hope => hope.moves == decided)
    and every terms in plan.entries[bill].movable_to {
      any tried in plan.entries[bill].movable_to {
        ties_with(plan, tried, terms)
          and hopes.any(hope => hope.moves == decided + [Move { entry: bill, terms: tried }])
      }
    }
}

proof fn listed_in_turn(a: [Move], b: [Move], c: [Move]) {
  claim not (is_listed_first(a, b) and is_listed_first(b, a))
  claim if a.size == b.size == c.size and is_listed_first(a, c) {
    is_listed_first(a, b) or is_listed_first(b, c)
  }

  decreases a.size

  if a.size > 0 and b.size > 0 { listed_in_turn(a[1..], b[1..], c[min(1, c.size)..]) }
}

proof fn one_beats_the_next(a: MoveSet, b: MoveSet, c: MoveSet) {
  claim if a.beats(c) { a.beats(b) or b.beats(c) }

  listed_in_turn(a.moves, b.moves, c.moves)
}

proof fn not_both_better(a: MoveSet, b: MoveSet) {
  claim not (a.beats(b) and b.beats(a))

  listed_in_turn(a.moves, b.moves, b.moves)
}

proof fn beats_in_turn(a: MoveSet, b: MoveSet, c: MoveSet) {
  claim if a.beats(b) and b.beats(c) { a.beats(c) }

  one_beats_the_next(a, c, b)
  not_both_better(b, c)
}

proof fn better_rules_out_too(
  best: MoveSet,
  before: MoveSet,
  plan: Plan,
  risk: Chance,
  decided: [Move],
  from: Int,
) {
  require (best == before or best.beats(before)) and before.rules_out(plan, risk, decided, from)
  claim best.rules_out(plan, risk, decided, from)

  prove every other: MoveSet {
    if other.beats(best) { other.beats(before) }
  } by {
    beats_in_turn(other, best, before)
  }
}

proof fn nothing_to_gain(unmoved: MoveSet, other: MoveSet, plan: Plan, risk: Chance) {
  require unmoved.moves.is_empty()
    and unmoved.is_true_of(plan, risk)
    and other.is_true_of(plan, risk)
  require unmoved.outlook.cushion == 0
    or every entry in plan.entries { entry.movable_to.is_empty() }
  claim not other.beats(unmoved)

  if not other.moves.is_empty() { prove plan.offers(other.moves[0]) }
}

proof fn nothing_between(
  best: MoveSet,
  plan: Plan,
  risk: Chance,
  decided: [Move],
  free: [Move],
  from: Int,
) {
  require free.size > 0 and are_free_moves(free, plan, from, plan.entries.size)
  require best.rules_out(plan, risk, decided, free[0].entry)
  claim best.rules_out(plan, risk, decided, from)
}

proof fn each_choice_is_ruled_out(
  best: MoveSet,
  hopes: [MoveSet],
  plan: Plan,
  risk: Chance,
  decided: [Move],
  bill: Size,
) {
  require has_each_choice(hopes, plan, decided, bill)
  require every hope in hopes { best.rules_out(plan, risk, hope.moves, bill + 1) }
  claim best.rules_out(plan, risk, decided, bill)

  prove every other: MoveSet {
    if other.is_true_of(plan, risk) and goes_on_from(other.moves, decided, bill) {
      not other.beats(best)
    }
  } by {
    its_choice_is_ruled_out(other, best, hopes, plan, risk, decided, bill)
  }
}

proof fn its_choice_is_ruled_out(
  other: MoveSet,
  best: MoveSet,
  hopes: [MoveSet],
  plan: Plan,
  risk: Chance,
  decided: [Move],
  bill: Size,
) {
  require has_each_choice(hopes, plan, decided, bill)
  require every hope in hopes { best.rules_out(plan, risk, hope.moves, bill + 1) }
  require other.is_true_of(plan, risk) and goes_on_from(other.moves, decided, bill)
  claim not other.beats(best)

  at = decided.size
  if other.moves.get(at) is some(move) and move.entry == bill {
    prove plan.offers(move)
    if plan.entries[bill].movable_to.first_where(
      terms => ties_with(plan, terms, move.terms)
        and hopes.any(hope => hope.moves == decided + [Move { entry: bill, terms }])
    ) is some(tried) {
      twin = MoveSet { ..other, moves: other.moves.with_item_at(at, Move { ..move, terms: tried }) }
      sooner_wins_a_tie(other, twin, plan, risk, at, tried)
      prove goes_on_from(twin.moves, decided + [Move { entry: bill, terms: tried }], bill + 1)
      one_beats_the_next(other, twin, best)
    }
  }
}

proof fn later_is_not_listed_first(moves: [Move], at: Int, sooner: Terms) {
  require 0 <= at < moves.size and day_of(sooner.date) <= day_of(moves[at].terms.date)
  claim not is_listed_first(moves, moves.with_item_at(at, Move { ..moves[at], terms: sooner }))
  decreases at

  if at > 0 { later_is_not_listed_first(moves[1..], at - 1, sooner) }
}

proof fn sooner_wins_a_tie(
  set: MoveSet,
  twin: MoveSet,
  plan: Plan,
  risk: Chance,
  at: Int,
  sooner: Terms,
) {
  require set.is_true_of(plan, risk) and 0 <= at < set.moves.size
  require ties_with(plan, sooner, set.moves[at].terms)
    and plan.offers(Move { ..set.moves[at], terms: sooner })
  require twin.outlook == set.outlook
    and twin.moves == set.moves.with_item_at(at, Move { ..set.moves[at], terms: sooner })
  claim twin.is_true_of(plan, risk) and not set.beats(twin)

  same_until_pay(plan, set.moves, at, sooner, 0)
  prove every extra in 0..=set.outlook.cushion {
    Household.after(plan, twin.moves).ways_short_with(extra)
      == Household.after(plan, set.moves).ways_short_with(extra)
  } by {
    same_until_pay(plan, set.moves, at, sooner, extra)
  }

  later_is_not_listed_first(set.moves, at, sooner)
}

// A set needs at least the cushion of what was hoped for it, and is at least as likely to be short.
proof fn no_better_than_hoped(
  other: MoveSet,
  hope: MoveSet,
  plan: Plan,
  risk: Chance,
  free: [Move],
  from: Int,
) {
  require are_free_moves(free, plan, from, plan.entries.size)
  require hope.outlook.is_true_of(Household.after(plan, hope.moves + free), risk)
  require other.is_true_of(plan, risk) and goes_on_from(other.moves, hope.moves, from)
  claim not other.beats(hope)

  hoped = hope.moves + free

  // The cushion that's enough for the set is enough for the hope,
  free_is_safest(plan, hoped, other.moves, other.outlook.cushion, risk)

  // and the hope meets a risk of just the set's own chance.
  free_is_safest(plan, hoped, other.moves, 0, other.outlook.short)
  listed_in_turn(hope.moves, hope.moves, hope.moves)
}

proof fn hope_rules_out(
  best: MoveSet,
  hope: MoveSet,
  plan: Plan,
  risk: Chance,
  free: [Move],
  from: Int,
) {
  require are_free_moves(free, plan, from, plan.entries.size) and not hope.beats(best)
  require hope.outlook.is_true_of(Household.after(plan, hope.moves + free), risk)
  claim best.rules_out(plan, risk, hope.moves, from)

  prove every other: MoveSet {
    if other.is_true_of(plan, risk) and goes_on_from(other.moves, hope.moves, from) {
      not other.beats(best)
    }
  } by {
    no_better_than_hoped(other, hope, plan, risk, free, from)
    one_beats_the_next(other, hope, best)
  }
}
