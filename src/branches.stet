// The outcomes of part of a month, grouped by which entries have landed in that part.
//
// Two outcomes with the same balance can be merged only if the same entries have landed in both.
// Otherwise a bill with an uncertain date could be paid twice, or never.
import ./reckoning { Future, Progress }
import ./room { Room, block_bytes }
import ./spread {
  Point, Purse, Spread, bytes_of, ways_from, ways_from_after, ways_short, ways_short_after,
}
import ./timeline { Landing, Step }

// A key has a flag for each entry of the plan. An entry that hasn't landed yet has added nothing to
// a branch's ways.
pub data Branches { spreads: Map<List<Bool>, Spread> }

// What a branch takes up in the map, apart from its flags and its points.
const slot_bytes = 64

fn key_bytes(landed: [Bool]) -> Size { slot_bytes + block_bytes(landed.size) }

pub spec fn Branches.all_bytes(self) -> Int {
  @spreads.entry_list().sum(branch => key_bytes(branch.key) + bytes_of(branch.value.points))
}

pub fn Branches.bytes(self) -> Size {
  claim result == @all_bytes()

  var total = 0
  for landed, spread in @spreads { total += key_bytes(landed) + spread.bytes() }
  total
}

// The points of one branch. A branch that's missing has none.
pub spec fn Branches.points(self, landed: [Bool]) -> [Point] {
  if @spreads.get(landed) is some(found) { found.points } else { [] }
}

// The ways for `purse` to be short that a branch gains when the entry lands.
pub spec fn Branches.ways_gained(self, landed: [Bool], landing: Landing, purse: Purse) -> Int {
  if landed.get(landing.entry) != true { return 0 }
  ways_short_after(@points(landed.with_item_at(landing.entry, false)), landing.changes, purse)
}

// The steps that are left, and the last day on which a dip counts.
pub spec data Rest { steps: List<Step>, last_day: Int }

pub spec fn Rest.future(self, landed: [Bool]) -> Future {
  Future { steps: @steps, now: Progress { landed, cash: 0, last_day: @last_day } }
}

// The ways to dip in the rest of the month, going on from any balance of any branch.
pub spec fn Branches.ways_to_dip_in(self, rest: Rest) -> Int {
  @spreads.entry_list().sum(branch => ways_from(branch.value.points, rest.future(branch.key)))
}

// Those of one branch, if the entry lands just before the rest.
pub spec fn ways_if_landed(landed: [Bool], points: [Point], landing: Landing, rest: Rest) -> Int {
  if landed.get(landing.entry) != false { return 0 }
  ways_from_after(points, landing.changes, rest.future(landed.with_item_at(landing.entry, true)))
}

// Starts with a certain sum, and with nothing landed.
pub fn Branches.new(entry_count: Size, cents: Int) -> Branches {
  claim every landed: List<Bool> {
    every purse: Purse {
      ways_short(result.points(landed), purse)
        == if landed.size == entry_count and not landed.has(true) and purse.plus(cents).is_short() {
          1
        } else {
          0
        }
    }
  }

  claim every rest: Rest {
    result.ways_to_dip_in(rest)
      == rest.future(range_list(0, entry_count).map(_ => false)).ways_with(cents)
  }

  Branches { spreads: Map.of_pairs([(List.filled(entry_count, false), Spread.certain(cents))]) }
}

// Adds the outcomes in which the entry lands now, for each branch in which it hasn't yet.
// `room` is for all the branches, old and new.
pub fn Branches.land(edit self, landing: Landing, room: Room) {
  claim if succeeds {
    every landed: List<Bool> {
      every purse: Purse {
        ways_short(@points(landed), purse)
          == ways_short((old self).points(landed), purse)
            + (old self).ways_gained(landed, landing, purse)
      }
    }
  }

  claim if succeeds {
    every rest: Rest {
      @ways_to_dip_in(rest)
        == (old self).ways_to_dip_in(rest) + (old @spreads).entry_list()
          .sum(branch => ways_if_landed(branch.key, branch.value.points, landing, rest))
    }
  }

  claim if succeeds { @all_bytes() <= room.free }

  var left = room.without(@bytes())
  for landed, _ in @spreads { left.hold(key_bytes(landed)) }  // for their copies in `keys`
  keys = @spreads.keys()
  for at, before in keys {
    invariant every rest: Rest {
      @ways_to_dip_in(rest)
        == (old self).ways_to_dip_in(rest) + (old @spreads).entry_list()[..at]
          .sum(branch => ways_if_landed(branch.key, branch.value.points, landing, rest))
    }

    invariant every landed: List<Bool> {
      if landed.get(landing.entry) == true
          and keys[..at].has(landed.with_item_at(landing.entry, false)) {
        every purse: Purse {
          ways_short(@points(landed), purse)
            == ways_short((old self).points(landed), purse)
              + (old self).ways_gained(landed, landing, purse)
        }
      } else {
        @points(landed) == (old self).points(landed)
      }
    }

    invariant left.free + @all_bytes() <= room.free

    if not before[landing.entry] { @land_in(before, landing, edit left) }
  }
}

fn Branches.land_in(edit self, before: [Bool], landing: Landing, edit room: Room) {
  require landing.entry < before.size and not before[landing.entry]
  claim if succeeds {
    every landed: List<Bool> {
      if landed == before.with_item_at(landing.entry, true) {
        every purse: Purse {
          ways_short(@points(landed), purse)
            == ways_short((old self).points(landed), purse)
              + ways_short_after((old self).points(before), landing.changes, purse)
        }
      } else {
        @points(landed) == (old self).points(landed)
      }
    }
  }

  claim if succeeds {
    every rest: Rest {
      @ways_to_dip_in(rest)
        == (old self).ways_to_dip_in(rest)
          + ways_if_landed(before, (old self).points(before), landing, rest)
    }
  }

  claim if succeeds {
    room.free + @all_bytes() == old room.free + (old self).all_bytes()
  }

  var after = copy before
  after[landing.entry] = true
  var spread = @spreads.swap_remove(after) else {
    room.hold(key_bytes(after))
    Spread.empty()
  }

  spread.add_each_changed(@spreads[before], landing.changes, edit room)
  @spreads[after] = spread
}

// Drops the branches that are still waiting for an entry that has no dates left.
pub fn Branches.insist_on(edit self, entry: Size) {
  claim every landed: List<Bool> {
    @points(landed) == if landed.get(entry) == true { (old self).points(landed) } else { [] }
  }

  claim @spreads.entry_list()
    == (old @spreads).entry_list().filter(branch => branch.key.get(entry) == true)
  claim every landed, _ in old @spreads { entry < landed.size }

  @spreads.retain((landed, _) => landed[entry])
  @spreads.shrink_to_fit()  // `bytes` no longer counts their slots.
}

pub fn Branches.cap_at_zero(edit self) {
  claim every landed: List<Bool> {
    every purse: Purse {
      ways_short(@points(landed), purse) == ways_short((old self).points(landed), purse.counted())
    }
  }

  bytes_before = @bytes()
  for _, edit spread in @spreads { spread.cap_at_zero() }
  @repack(bytes_before)
}

// Call this after taking points out. A few that are left can keep all the others' memory from being
// used again, by being scattered through it. A copy of them is packed together.
pub fn Branches.repack(edit self, bytes_before: Size) {
  claim identical(self, old self)

  if 2 * @bytes() < bytes_before { @spreads = copy @spreads }
}
