// Which set of moves is best.
import ./chance { Chance }
import ./outlook { Outlook }
import ./plan { Move, Plan }
import ./room { Room }
import ./trials

// Some moves, in the plan's order, and how the month looks after them.
pub data MoveSet { moves: List<Move>, outlook: Outlook }

pub fn MoveSet.fees(self) -> Int { @moves.sum(move => move.terms.fee) }

// What counts first, in order. Less of each is better.
fn MoveSet.burden(self) -> (Bool, i128, Int) {
  (@outlook.cushion > 0, i128(@outlook.cushion) + @fees(), @moves.size)
}

fn MoveSet.is_better_than(self, other: MoveSet) -> Bool {
  if @burden() != other.burden() { return @burden() < other.burden() }
  order = @outlook.short.compare(other.outlook.short)
  if order != 0 { return order < 0 }
  for at, move in @moves {
    if place(move) != place(other.moves[at]) { return place(move) < place(other.moves[at]) }
  }

  false
}

// Moves are in the order of their lines when they're in the order of this.
fn place(move: Move) -> (Int, Int) { (move.entry, move.terms.date.day_number()) }

// `unchanged` is how the month looks with no moves.
pub fn best_set(plan: Plan, risk: Chance, unchanged: Outlook, room: Room, cores: Int) -> MoveSet {
  require cores > 0

  var best = MoveSet { moves: [], outlook: unchanged }
  if unchanged.cushion > 0 { improve(edit best, plan, [], 0, risk, room, cores) }
  best
}

// Tries each set that has just the `decided` moves for the entries before `from`.
fn improve(
  edit best: MoveSet,
  plan: Plan,
  decided: [Move],
  from: Size,
  risk: Chance,
  room: Room,
  cores: Int,
) {
  require cores > 0

  bill = next_movable(plan, from) else return
  sets = with_each_choice(plan, decided, bill)
  if next_movable(plan, bill + 1) is not none {
    for moves in sets { improve(edit best, plan, moves, bill + 1, risk, room, cores) }
    return
  }

  var left = room
  for at, outlook in trials.outlooks_after(plan, sets, risk, edit left, cores) {
    set = MoveSet { moves: sets[at], outlook }
    if set.is_better_than(best) { best = set }
  }
}

fn next_movable(plan: Plan, from: Size) -> Size? {
  from + try plan.entries[from..].find_where(entry => entry.is_movable())
}

// The bill may be left where it is, or moved by any one of its lines.
fn with_each_choice(plan: Plan, decided: [Move], bill: Size) -> List<List<Move>> {
  var sets: List<List<Move>> = [copy decided]
  for terms in plan.entries[bill].movable_to { sets.push(decided + [Move { entry: bill, terms }]) }
  sets
}
