// One choice on a `date` line, which stands for each of its days.
import big { Nat }
import time { Date }
import ./chance { quotient }
import ./plan { Choice }
import ./room { Room }

// Both ends are included. A lone date is a range from itself to itself.
pub data Range { first: Date, last: Date } where first <= last

fn Range.day_count(self) -> Int { @last.day_number() - @first.day_number() + 1 }

// Lists each range's days in its place, with equal parts of its chance. All the ways are scaled up
// alike, so that those parts are whole numbers.
pub fn written_out(ranges: [Choice<Range>], edit room: Room) -> List<Choice<Date>> {
  scale = common_multiple(ranges)
  var days = List<Choice<Date>>()
  for choice in ranges {
    range = choice.value
    ways = choice.ways.mul(quotient(scale, Nat.from_u64(u64(range.day_count()))))
    room.hold(range.day_count() * Choice { value: range.first, ways }.bytes())
    days.append(range.first.through(range.last).map(date => Choice { value: date, ways }))
  }

  days
}

// The smallest number that each range's count of days divides.
fn common_multiple(ranges: [Choice<Range>]) -> Nat {
  var multiple = Nat.from_u64(1)
  for choice in ranges {
    count = choice.value.day_count()
    division = multiple.div_rem(Nat.from_u64(u64(count))) else panic("a range has a day")
    left_over = Int(division.remainder.to_u64() else panic("it's less than the count"))
    multiple = multiple.mul(Nat.from_u64(u64(count / count.gcd(left_over))))
  }

  multiple
}
