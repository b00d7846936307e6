// One choice on a `date` line, which stands for each of its days.
import big { Nat }
import time { Date }
import ./arithmetic { quotient }
import ./meaning { day_of }
import ./plan { Choice }
import ./room { Room }

// Both ends are included. A lone date is a range from itself to itself.
pub data Range { first: Date, last: Date } where first <= last

fn Range.day_count(self) -> Int {
  claim result == day_of(@last) - day_of(@first) + 1 and result > 0

  @last.day_number() - @first.day_number() + 1
}

// What a range means: the days from `first` to `last` have this many ways between them.
pub spec data Stretch { first: Int, last: Int, ways: Int }

pub spec fn Stretch.of(range: Range, ways: Int) -> Stretch {
  Stretch { first: day_of(range.first), last: day_of(range.last), ways }
}

spec fn Stretch.size(self) -> Int { max(@last - @first + 1, 1) }

// Each day once, with an equal part of the ways once they're multiplied by `scale`.
spec fn Stretch.days(self, scale: Int) -> List<(Int, Int)> {
  range_list(@first, @last + 1).map(day => (day, @ways * (scale / @size())))
}

spec fn numbered(days: [Choice<Date>]) -> List<(Int, Int)> {
  days.map(day => (day_of(day.value), day.ways.value()))
}

pub spec fn stretches_of(ranges: [Choice<Range>]) -> List<Stretch> {
  ranges.map(choice => Stretch.of(choice.value, choice.ways.value()))
}

spec fn are_scaled_days(days: [Choice<Date>], stretches: [Stretch], scale: Int) -> Bool {
  scale > 0
    and numbered(days) == stretches.flat_map(stretch => stretch.days(scale))
    // Nothing is rounded, so no chance is lost or added.
    and (every stretch in stretches { scale % stretch.size() == 0 })
    and days.sum(day => day.ways.value()) == scale * stretches.sum(stretch => stretch.ways)
}

// These are just the ranges' days, in order, and each has exactly its part of its range's chance.
pub spec fn are_written_out(days: [Choice<Date>], stretches: [Stretch]) -> Bool {
  whole = stretches.sum(stretch => stretch.ways)
  whole > 0 and are_scaled_days(days, stretches, days.sum(day => day.ways.value()) / whole)
}

// Lists each range's days in its place, with equal parts of its chance. All the ways are scaled up
// alike, so that those parts are whole numbers.
pub fn written_out(ranges: [Choice<Range>], edit room: Room) -> List<Choice<Date>> {
  require not ranges.is_empty()
  claim if succeeds { are_written_out(result, stretches_of(ranges)) }

  // No day is left out, and none is made up.
  claim if succeeds {
    every date: Date {
      result.any(day => day.value == date)
        == ranges.any(choice => choice.value.first <= date <= choice.value.last)
    }
  }

  claim if succeeds { room.free == old room.free - result.sum(day => day.bytes()) }

  scale = common_multiple(ranges)
  var days = List<Choice<Date>>()
  for at, choice in ranges {
    invariant numbered(days)
      == stretches_of(ranges[..at]).flat_map(stretch => stretch.days(scale.value()))
    invariant days.sum(day => day.ways.value())
      == scale.value() * ranges[..at].sum(done => done.ways.value())
    invariant every date: Date {
      days.any(day => day.value == date)
        == ranges[..at].any(done => done.value.first <= date <= done.value.last)
    }

    invariant room.free == old room.free - days.sum(day => day.bytes())

    days.append(days_of(choice, scale, edit room))
  }

  prove every stretch in stretches_of(ranges) { stretch.ways >= 1 }
  prove stretches_of(ranges).sum(stretch => stretch.ways) >= ranges.size
  prove are_scaled_days(days, stretches_of(ranges), scale.value())
  days
}

fn days_of(choice: Choice<Range>, scale: Nat, edit room: Room) -> List<Choice<Date>> {
  proved require scale.value() % choice.value.day_count() == 0
  claim if succeeds {
    numbered(result) == Stretch.of(choice.value, choice.ways.value()).days(scale.value())
  }

  claim if succeeds {
    result.sum(day => day.ways.value()) == scale.value() * choice.ways.value()
  }

  claim if succeeds {
    every date: Date {
      result.any(day => day.value == date) == (choice.value.first <= date <= choice.value.last)
    }
  }

  claim if succeeds { room.free == old room.free - result.sum(day => day.bytes()) }

  range = choice.value
  ways = choice.ways.mul(quotient(scale, Nat.from_u64(u64(range.day_count()))))
  room.hold(range.day_count() * Choice { value: range.first, ways }.bytes())
  range.first.through(range.last).map(date => Choice { value: date, ways })
}

// The smallest number that each range's count of days divides.
fn common_multiple(ranges: [Choice<Range>]) -> Nat {
  claim result.value() > 0
  claim every choice in ranges { result.value() % choice.value.day_count() == 0 }

  var multiple = Nat.from_u64(1)
  for at, choice in ranges {
    invariant multiple.value() > 0
    invariant every done in ranges[..at] { multiple.value() % done.value.day_count() == 0 }

    count = choice.value.day_count()
    division = multiple.div_rem(Nat.from_u64(u64(count))) else panic("a range has a day")
    left_over = Int(division.remainder.to_u64() else panic("it's less than the count"))
    multiple = multiple.mul(Nat.from_u64(u64(count / count.gcd(left_over))))
  }

  multiple
}
