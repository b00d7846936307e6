// How much memory the work may hold, so that a plan that's too big is refused in time.
//
// Whatever can outgrow the plan's text is counted here as it's made. The bytes are worked out from
// the sizes of values, and never asked of the machine, so a plan is refused on all machines or
// none.
//
// A day's slots in the timeline, the findings and the report's rows aren't counted. There are too
// few days in the calendar for them to use up the margin, as slow/near_the_limit.py checks.
import big { Nat }

// A plan that takes 1 GB mustn't be refused, and none may take 3 GB. This leaves a margin on both
// sides for what the count can't see, such as spare capacity and the allocator's rounding.
const max_bytes = 1_400_000_000

pub data TooBig {}

// A function that takes a Room may use that much while it runs. One that edits a Room also counts
// what it leaves behind.
pub type Room { pub readonly free: Size }

pub fn Room.new(free: Size = max_bytes) -> Room { Room { free } }

pub fn Room.hold(edit self, bytes: Size) {
  // Only what doesn't fit is refused.
  claim fails == (bytes > old @free)
  claim if succeeds { @free == old @free - bytes }

  if bytes > @free { fail TooBig {} }
  @free -= bytes
}

pub fn Room.release(edit self, bytes: Size) { @free += bytes }

// What's left while this many bytes are held.
pub fn Room.without(self, bytes: Size) -> Room {
  claim fails == (bytes > @free)
  claim if succeeds { result.free == @free - bytes }

  var left = self
  left.hold(bytes)
  left
}

// An equal part, for one of several jobs that run at once.
pub fn Room.share(self, jobs: Int) -> Room {
  require jobs > 0
  claim result.free * jobs <= @free

  Room { free: @free / jobs }
}

// The allocator gives out nothing smaller.
const smallest_block = 32

pub fn block_bytes(contents: Size) -> Size { max(contents, smallest_block) }

// The digits of a number, with the one that's allowed for a carry. They're in a block of their own.
pub fn digit_bytes(number: Nat) -> Size { block_bytes(8 * (number.limbs.size + 1)) }
