// The outcomes of part of a month, grouped by which entries have landed in that part.
//
// Two outcomes with the same balance can be merged only if the same entries have landed in both.
// Otherwise a bill with an uncertain date could be paid twice, or never.
import ./spread { Point, Purse, Spread, ways_short, ways_short_after }
import ./timeline { Landing }

// A key has a flag for each entry of the plan. An entry that hasn't landed yet has added nothing to
// a branch's ways.
pub data Branches { spreads: Map<List<Bool>, Spread> }

// The points of one branch. A branch that's missing has none.
pub spec fn Branches.points(self, landed: [Bool]) -> [Point] {
  if @spreads.get(landed) is some(found) { found.points } else { [] }
}

// The ways for `purse` to be short that a branch gains when the entry lands.
pub spec fn Branches.ways_gained(self, landed: [Bool], landing: Landing, purse: Purse) -> Int {
  if landed.get(landing.entry) != true { return 0 }
  ways_short_after(@points(landed.with_item_at(landing.entry, false)), landing.changes, purse)
}

// Starts with a certain sum, and with nothing landed.
pub fn Branches.new(entry_count: Size, cents: Int) -> Branches {
  claim every landed: List<Bool> {
    every purse: Purse {
      ways_short(result.points(landed), purse)
        == if landed.size == entry_count and not landed.has(true) and purse.plus(cents).is_short() {
          1
        } else {
          0
        }
    }
  }

  Branches { spreads: Map.of_pairs([(List.filled(entry_count, false), Spread.certain(cents))]) }
}

// Adds the outcomes in which the entry lands now, for each branch in which it hasn't yet.
pub fn Branches.land(edit self, landing: Landing) {
  claim every landed: List<Bool> {
    every purse: Purse {
      ways_short(@points(landed), purse)
        == ways_short((old self).points(landed), purse)
          + (old self).ways_gained(landed, landing, purse)
    }
  }

  keys = @spreads.keys()
  for at, before in keys {
    invariant every landed: List<Bool> {
      if landed.get(landing.entry) == true
          and keys[..at].has(landed.with_item_at(landing.entry, false)) {
        every purse: Purse {
          ways_short(@points(landed), purse)
            == ways_short((old self).points(landed), purse)
              + (old self).ways_gained(landed, landing, purse)
        }
      } else {
        @points(landed) == (old self).points(landed)
      }
    }

    if not before[landing.entry] { @land_in(before, landing) }
  }
}

fn Branches.land_in(edit self, before: [Bool], landing: Landing) {
  require landing.entry < before.size and not before[landing.entry]
  claim every landed: List<Bool> {
    if landed == before.with_item_at(landing.entry, true) {
      every purse: Purse {
        ways_short(@points(landed), purse)
          == ways_short((old self).points(landed), purse)
            + ways_short_after((old self).points(before), landing.changes, purse)
      }
    } else {
      @points(landed) == (old self).points(landed)
    }
  }

  var after = copy before
  after[landing.entry] = true
  var spread = @spreads.swap_remove(after) else Spread.empty()
  spread.add_each_changed(@spreads[before], landing.changes)
  @spreads[after] = spread
}

// Drops the branches that are still waiting for an entry that has no dates left.
pub fn Branches.insist_on(edit self, entry: Size) {
  claim every landed: List<Bool> {
    @points(landed) == if landed.get(entry) == true { (old self).points(landed) } else { [] }
  }

  @spreads.retain((landed, _) => landed[entry])
}

pub fn Branches.cap_at_zero(edit self) {
  claim every landed: List<Bool> {
    every purse: Purse {
      ways_short(@points(landed), purse) == ways_short((old self).points(landed), purse.counted())
    }
  }

  for _, edit spread in @spreads { spread.cap_at_zero() }
}
