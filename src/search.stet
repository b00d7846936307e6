// Which set of moves is best.
//
// The bills are decided one at a time. The most that can be hoped of those that are left is that
// each waits until its latest date for free. If even that wouldn't beat the best set so far, no way
// of deciding them would, so none is tried. Nor is a move that just repeats an earlier one.
part proofs/search

import ./chance { Chance }
import ./meaning { Household, day_of }
import ./outlook { Outlook }
import ./plan { Move, Plan, Terms }
import ./room { Room }
import ./trials
import ./waiting { free_is_safest, is_as_good, is_free_and_latest, same_until_pay, ties_with }

// Some moves, in the plan's order, and how the month looks after them.
pub data MoveSet { moves: List<Move>, outlook: Outlook }

// They're the plan's own moves, in its order, with at most one for each bill.
pub spec fn is_set_of(moves: [Move], plan: Plan) -> Bool {
  (every move in moves { plan.offers(move) }) and every j in 0..moves.size {
    every i in 0..j { moves[i].entry < moves[j].entry }
  }
}

pub spec fn MoveSet.is_true_of(self, plan: Plan, risk: Chance) -> Bool {
  is_set_of(@moves, plan) and @outlook.is_true_of(Household.after(plan, @moves), risk)
}

pub spec fn MoveSet.cost(self) -> Int { @outlook.cushion + @moves.sum(move => move.terms.fee) }

// Whether these have the earlier `movable` line, at the first place where the two differ.
pub spec fn is_listed_first(moves: [Move], others: [Move]) -> Bool {
  move = moves.first() else return false
  other = others.first() else return false
  if move.entry != other.entry { return move.entry < other.entry }
  if day_of(move.terms.date) != day_of(other.terms.date) {
    return day_of(move.terms.date) < day_of(other.terms.date)
  }

  is_listed_first(moves[1..], others[1..])
}

// What the family prefers, in order.
pub spec fn MoveSet.beats(self, other: MoveSet) -> Bool {
  if (@outlook.cushion <= 0) != (other.outlook.cushion <= 0) { return @outlook.cushion <= 0 }
  if @cost() != other.cost() { return @cost() < other.cost() }
  if @moves.size != other.moves.size { return @moves.size < other.moves.size }
  if @outlook.short.is_below(other.outlook.short) { return true }
  not other.outlook.short.is_below(@outlook.short) and is_listed_first(@moves, other.moves)
}

pub spec fn MoveSet.is_best_of(self, plan: Plan, risk: Chance) -> Bool {
  @is_true_of(plan, risk) and every other: MoveSet {
    if other.is_true_of(plan, risk) { not other.beats(self) }
  }
}

pub fn MoveSet.fees(self) -> Int { @moves.sum(move => move.terms.fee) }

// What counts first, in order. Less of each is better.
fn MoveSet.burden(self) -> (Bool, i128, Int) {
  (@outlook.cushion > 0, i128(@outlook.cushion) + @fees(), @moves.size)
}

fn MoveSet.is_better_than(self, other: MoveSet) -> Bool {
  claim result == @beats(other)

  if @burden() != other.burden() { return @burden() < other.burden() }
  order = @outlook.short.compare(other.outlook.short)
  if order != 0 { return order < 0 }
  for at, move in @moves {
    invariant is_listed_first(@moves, other.moves)
      == is_listed_first(@moves[at..], other.moves[at..])

    if place(move) != place(other.moves[at]) { return place(move) < place(other.moves[at]) }
  }

  false
}

// Moves are in the order of their lines when they're in the order of this.
fn place(move: Move) -> (Int, Int) { (move.entry, move.terms.date.day_number()) }

// `unchanged` is how the month looks with no moves.
pub fn best_set(plan: Plan, risk: Chance, unchanged: Outlook, room: Room, cores: Int) -> MoveSet {
  require cores > 0
  proved require unchanged.is_true_of(Household.of(plan), risk)
  claim if succeeds { result.is_best_of(plan, risk) }

  // Moves are advised only if they beat moving nothing.
  spec unmoved = MoveSet { moves: [], outlook: unchanged }
  claim if succeeds { result == unmoved or result.beats(unmoved) }

  var best = MoveSet { moves: [], outlook: unchanged }
  prove Household.after(plan, []) == Household.of(plan)
  if unchanged.cushion > 0 and plan.entries.find_where(entry => entry.is_movable()) is some(bill) {
    improve(edit best, plan, [], bill, risk, room, cores)
  } else {
    prove every other: MoveSet {
      if other.is_true_of(plan, risk) { not other.beats(best) }
    } by {
      nothing_to_gain(best, other, plan, risk)
    }
  }

  best
}

// Looks for a better set among those that have just the `decided` moves before this bill.
fn improve(
  edit best: MoveSet,
  plan: Plan,
  decided: [Move],
  bill: Size,
  risk: Chance,
  room: Room,
  cores: Int,
) {
  require cores > 0 and bill < plan.entries.size
  proved require best.is_true_of(plan, risk) and is_decided(decided, plan, bill)
  claim if succeeds {
    best.is_true_of(plan, risk) and (best == old best or best.beats(old best))
  }

  claim if succeeds { best.rules_out(plan, risk, decided, bill) }

  free = free_moves(plan, bill + 1)
  var left = room
  hopes = hopes_for(plan, decided, bill, free, risk, edit left, cores)
  for at, hope in hopes {
    invariant every done in hopes[..at] { best.rules_out(plan, risk, done.moves, bill + 1) }

    spec before = best
    if hope.is_better_than(best) {
      if free.first() is some(next) {
        improve(edit best, plan, hope.moves, next.entry, risk, left, cores)
        proof nothing_between(best, plan, risk, hope.moves, free, bill + 1)
      } else {
        best = hope
        proof not_both_better(hope, hope)
        proof hope_rules_out(best, hope, plan, risk, free, bill + 1)
      }
    } else {
      proof hope_rules_out(best, hope, plan, risk, free, bill + 1)
    }

    proof beats_in_turn(best, before, old best)
    prove every done in hopes[..at] { best.rules_out(plan, risk, done.moves, bill + 1) } by {
      better_rules_out_too(best, before, plan, risk, done.moves, bill + 1)
    }
  }

  proof each_choice_is_ruled_out(best, hopes, plan, risk, decided, bill)
}

// Each way to decide the bill, with how the month would look if the `free` moves were made too. The
// most promising come first, since the sooner a good set is found, the more it rules out.
fn hopes_for(
  plan: Plan,
  decided: [Move],
  bill: Size,
  free: [Move],
  risk: Chance,
  edit room: Room,
  cores: Int,
) -> List<MoveSet> {
  require cores > 0 and bill < plan.entries.size
  proved require is_decided(decided, plan, bill)
  claim if succeeds { has_each_choice(result, plan, decided, bill) }
  claim if succeeds {
    every hope in result {
      is_decided(hope.moves, plan, bill + 1)
        and hope.outlook.is_true_of(Household.after(plan, hope.moves + free), risk)
    }
  }

  sets = with_each_choice(plan, decided, bill)
  outlooks = trials.outlooks_after(plan, sets.map(moves => moves + free), risk, edit room, cores)
  var hopes = List<MoveSet>()
  for at, outlook in take outlooks { hopes.push(MoveSet { moves: sets[at], outlook }) }
  prove hopes.map(hope => hope.moves) == sets
  prove has_each_choice(hopes, plan, decided, bill)
  hopes.sort_by(hope => hope.burden())
  hopes
}

// The bill may be left where it is, or moved by any one of its lines that's worth trying.
fn with_each_choice(plan: Plan, decided: [Move], bill: Size) -> List<List<Move>> {
  require bill < plan.entries.size
  proved require is_decided(decided, plan, bill)
  claim every moves in result { is_decided(moves, plan, bill + 1) }
  claim result.has(decided) and every terms in plan.entries[bill].movable_to {
    any tried in plan.entries[bill].movable_to {
      ties_with(plan, tried, terms) and result.has(decided + [Move { entry: bill, terms: tried }])
    }
  }

  var sets: List<List<Move>> = [copy decided]
  for terms in without_ties(plan, plan.entries[bill].movable_to) {
    sets.push(decided + [Move { entry: bill, terms }])
  }

  sets
}

// Until pay comes, the balance only falls. So waiting longer for the same fee changes neither the
// chance nor the cushion, and the tie would go to the earlier line.
fn without_ties(plan: Plan, lines: [Terms]) -> List<Terms> {
  proved require every at in 1..lines.size { lines[at - 1].date < lines[at].date }
  claim every tried in result { lines.has(tried) }
  claim every terms in lines { result.any(tried => ties_with(plan, tried, terms)) }

  var kept = List<Terms>()
  for at, terms in lines {
    invariant every done in lines[..at] { kept.any(tried => ties_with(plan, tried, done)) }
    invariant every tried in kept { at == lines.size or tried.date < lines[at].date }

    is_tie = kept.last() is some(tried)
      and tried.fee == terms.fee
      and not plan.has_pay_between(tried.date, terms.date)
    if not is_tie { kept.push(terms) }
  }

  kept
}

// Each movable bill from this entry on, moved to its latest date with no fee.
fn free_moves(plan: Plan, from: Size) -> List<Move> {
  require from <= plan.entries.size
  claim are_free_moves(result, plan, from, plan.entries.size)

  var moves = List<Move>()
  for entry in from..plan.entries.size {
    invariant are_free_moves(moves, plan, from, entry)

    latest = plan.entries[entry].movable_to.max_by(terms => terms.date.day_number()) else continue
    moves.push(Move { entry, terms: Terms { date: latest.date, fee: 0 } })
  }

  moves
}
