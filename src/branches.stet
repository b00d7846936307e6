// The outcomes of part of a month, grouped by which entries have landed in that part.
//
// Two outcomes with the same balance can be merged only if the same entries have landed in both.
// Otherwise a bill with an uncertain date could be paid twice, or never.
import ./spread { Spread }
import ./timeline { Landing }

// A key has a flag for each entry of the plan. An entry that hasn't landed yet has added nothing to
// a branch's ways.
pub data Branches { spreads: Map<List<Bool>, Spread> }

// Starts with a certain sum, and with nothing landed.
pub fn Branches.new(entry_count: Size, cents: Int) -> Branches {
  Branches { spreads: Map.of_pairs([(List.filled(entry_count, false), Spread.certain(cents))]) }
}

// Adds the outcomes in which the entry lands now, for each branch in which it hasn't yet.
pub fn Branches.land(edit self, landing: Landing) {
  for before in @spreads.keys() {
    if before[landing.entry] { continue }
    var after = copy before
    after[landing.entry] = true

    var spread = @spreads.swap_remove(after) else Spread.empty()
    for change in landing.changes { spread.add_changed(@spreads[before], change) }
    @spreads[after] = spread
  }
}

// Drops the branches that are still waiting for an entry that has no dates left.
pub fn Branches.insist_on(edit self, entry: Size) { @spreads.retain((landed, _) => landed[entry]) }

pub fn Branches.cap_at_zero(edit self) {
  for _, edit spread in @spreads { spread.cap_at_zero() }
}
