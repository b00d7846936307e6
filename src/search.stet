// Which set of moves is best.
//
// The bills are decided one at a time. The most that can be hoped of those that are left is that
// each waits until its latest date for free. If even that wouldn't beat the best set so far, no way
// of deciding them would, so none is tried.
import ./chance { Chance }
import ./outlook { Outlook }
import ./plan { Move, Plan, Terms }
import ./room { Room }
import ./trials

// Some moves, in the plan's order, and how the month looks after them.
pub data MoveSet { moves: List<Move>, outlook: Outlook }

pub fn MoveSet.fees(self) -> Int { @moves.sum(move => move.terms.fee) }

// What counts first, in order. Less of each is better.
fn MoveSet.burden(self) -> (Bool, i128, Int) {
  (@outlook.cushion > 0, i128(@outlook.cushion) + @fees(), @moves.size)
}

fn MoveSet.is_better_than(self, other: MoveSet) -> Bool {
  if @burden() != other.burden() { return @burden() < other.burden() }
  order = @outlook.short.compare(other.outlook.short)
  if order != 0 { return order < 0 }
  for at, move in @moves {
    if place(move) != place(other.moves[at]) { return place(move) < place(other.moves[at]) }
  }

  false
}

// Moves are in the order of their lines when they're in the order of this.
fn place(move: Move) -> (Int, Int) { (move.entry, move.terms.date.day_number()) }

// `unchanged` is how the month looks with no moves.
pub fn best_set(plan: Plan, risk: Chance, unchanged: Outlook, room: Room, cores: Int) -> MoveSet {
  require cores > 0

  var best = MoveSet { moves: [], outlook: unchanged }
  if unchanged.cushion > 0 { improve(edit best, plan, [], 0, risk, room, cores) }
  best
}

// Looks for a better set among those that have just the `decided` moves for the entries before
// `from`.
fn improve(
  edit best: MoveSet,
  plan: Plan,
  decided: [Move],
  from: Size,
  risk: Chance,
  room: Room,
  cores: Int,
) {
  require cores > 0

  bill = next_movable(plan, from) else return
  sets = with_each_choice(plan, decided, bill)
  free = free_moves(plan, bill + 1)
  var left = room, hopes = List<MoveSet>()
  outlooks = trials.outlooks_after(plan, sets.map(moves => moves + free), risk, edit left, cores)
  for at, outlook in take outlooks { hopes.push(MoveSet { moves: sets[at], outlook }) }

  // The sooner a good set is found, the more it rules out.
  hopes.sort_by(hope => hope.burden())
  for hope in hopes {
    if not hope.is_better_than(best) { continue }
    if free.is_empty() {
      best = hope
    } else {
      improve(edit best, plan, hope.moves, bill + 1, risk, left, cores)
    }
  }
}

// Each movable bill from this entry on, moved to its latest date with no fee.
fn free_moves(plan: Plan, from: Size) -> List<Move> {
  var moves = List<Move>()
  for entry in from..plan.entries.size {
    latest = plan.entries[entry].movable_to.max_by(terms => terms.date.day_number()) else continue
    moves.push(Move { entry, terms: Terms { date: latest.date, fee: 0 } })
  }

  moves
}

fn next_movable(plan: Plan, from: Size) -> Size? {
  from + try plan.entries[from..].find_where(entry => entry.is_movable())
}

// The bill may be left where it is, or moved by any one of its lines.
fn with_each_choice(plan: Plan, decided: [Move], bill: Size) -> List<List<Move>> {
  var sets: List<List<Move>> = [copy decided]
  for terms in plan.entries[bill].movable_to { sets.push(decided + [Move { entry: bill, terms }]) }
  sets
}
