// The scripts in test/ try the real limit. These try many more kinds of plan in a small room.
import random { Rng }
import tasks
import ./drawn { pick }
import ./model { chance, january }
import ./reader
import ./refusal { TooManySets }
import ./report { Style }
import ./work

// The fewest bytes in which some small piece of work fits. With one less, it's refused.
pub fn least_room(fits: fn(Size) -> Bool) -> Size {
  var too_few = -1, enough = 1 << 20
  while enough - too_few > 1 {
    middle = (too_few + enough) / 2
    if fits(middle) { enough = middle } else { too_few = middle }
  }

  enough
}

const small_room = 1 << 19

// Any of a plan's amounts, dates, ranges, chances' digits, names and movable bills may be many or
// long.
fn plan_that_may_be_huge(edit rng: Rng) -> Text {
  most_amounts = pick(edit rng, [1, 2, 4, 400])
  most_dates = pick(edit rng, [1, 2, 4, 400])
  longest_range = pick(edit rng, [1, 1, 1, 4, 1000, 700_000])
  most_digits = pick(edit rng, [0, 0, 30, 1000])
  longest_name = pick(edit rng, [1, 1, 100_000])
  var text = "cash {pick(edit rng, [0, 500, 1_000_000])}\n"
  for index in 0..rng.between(1, if max(most_amounts, most_dates) > 4 { 3 } else { 30 }) {
    kind = pick<Str>(edit rng, ["bill", "bill", "pay"])
    name = "x".repeat(if index == 0 { longest_name } else { 1 })
    amounts = List.filled_by(rng.between(1, most_amounts), _ => "{rng.below(100_000)}")
    dates = List.filled_by(rng.between(1, most_dates), _ => {
      last = january(1).plus_days(rng.below(5 * most_dates)) else panic("it's before 2033")
      days_before = pick(edit rng, [0, rng.below(longest_range)])
      first = last.plus_days(-days_before) else panic("it's after the year 100")
      if days_before == 0 { "{last}" } else { "{first} to {last}" }
    })

    text.add("{kind} {name}\namount {with_chances(amounts, rng.between(0, most_digits))}\n")
    text.add("date {with_chances(dates, rng.between(0, most_digits))}\n")
    if kind == "bill" and rng.below(3) == 0 { text.add("movable to 2040-01-01\n") }
  }

  text
}

// Every value but the first has a chance of one in 10^(3 + digits).
fn with_chances(values: [Text], digits: Int) -> Text {
  if digits == 0 or values.size == 1 { return values.join(" or ") }
  whole = "1{"0".repeat(3 + digits)}"
  most = "{"9".repeat(digits)}{1000 - (values.size - 1)}"
  others = values[1..].map(value => " or {value} (1/{whole})")
  "{values[0]} ({most}/{whole}){others.join("")}"
}

test "no plan takes much more memory than its room, or gets another report for having less" (
  seed: u64,
  style: Style,
  with_moves: Bool,
) {
  set_time_limit(120s)
  var rng = random.new(seed)
  draft = reader.read(plan_that_may_be_huge(edit rng))
  written = tasks.isolated(limits: tasks.Limits { memory: 4 * small_room }, () => {
    work.report_on(draft, chance(1, 20), style, Room.new(small_room), 4, with_moves)
  }) catch TooBig(_) | TooManySets(_) {
    return
  }

  expect written == work.report_on(draft, chance(1, 20), style, Room.new(), 1, with_moves)
}
