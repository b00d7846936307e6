import random
import ./drawn { LongMonth }
import ./model { january }
import ./plan { Choice, Entry }
import ./room { Room }
import ./written

fn choice<T>(take value: T, ways: u64) -> Choice<T> { Choice { value, ways: Nat.from_u64(ways) } }

// What's wrong with a plan, as in "3: the message".
fn complaint(text: Str) -> Text {
  _ = read(text) catch e { return "{e.line else 0}: {e.message}" }
  "nothing"
}

fn with_amount(amount: Str) -> Text { "cash 0\nbill Gas\namount {amount}\ndate 2027-01-05" }

test "a plan is read with its choices in their proportions" {
  draft = read("""
    # January
    pay Sam's   shifts #2
      date 2027-01-15 (70%) or 2027-01-18 (30%)
      amount $1,020.50 (1/4) or 0 (75%) or 9 (0%)

    cash -12.30
    risk 2.5%
    bill Power
    \tamount 80 or 95
    \tdate 2027-01-09
    \tmovable to 2027-01-12
    \tmovable to 2027-01-20 fee $1,008.5
    """)

  var room = Room.new()
  plan = draft.plan(edit room)
  expect plan.cash == -1230
  expect draft.risk?.fraction() == "1/40"
  expect plan.entries == [
    Entry {
      kind: :pay,
      name: "Sam's shifts #2",
      line: 2,
      amounts: [choice<Cents>(102_050, 1), choice<Cents>(0, 3)],
      dates: [choice(january(15), 7), choice(january(18), 3)],
    },
    Entry {
      kind: :bill,
      name: "Power",
      line: 8,
      amounts: [choice<Cents>(8000, 1), choice<Cents>(9500, 1)],
      dates: [choice(january(9), 1)],
      movable_to: [Terms { date: january(12), fee: 0 }, Terms { date: january(20), fee: 100_850 }],
    },
  ]
}

test "a file from a Windows editor is read" { expect read("\u{FEFF}cash 5\r\n\r\n").cash == 500 }

test "a comment or a name ends at a carriage return or a line separator" {
  end = each("\r", "\u{2028}")
  rent = "bill Rent{end}amount 550{end}date 2027-01-05"
  expect read("cash 100\n# Due soon{end}{rent}").entries.map(entry => entry.name) == ["Rent"]

  pay = "pay Sam{end}amount 10{end}date 2027-01-04{end}"
  plan = read("cash 100\n{pay}bill Rent\namount 550\ndate 2027-01-05")
  expect plan.entries.map(entry => entry.name) == ["Sam", "Rent"]
}

test "a no-break space is a space, as in a plan that was pasted from an e-mail" {
  space = each("\u{A0}", "\u{202F}", "\u{3000}")
  typed = "cash 100\n \n  # Due soon\nbill Car loan\n  amount 5 or 6 \n  date 2027-01-05"
  expect read(typed.replace(" ", space)) == read(typed)

  // Between thousands, it's still not guessed at.
  expect complaint("cash 1{space}250") == "1: expected one sum, as in: cash 250.00"
  expect complaint(with_amount("1{space}250")).starts_with("3: ")
}

test "a line that's missing, repeated or out of place is pointed out" {
  expect complaint("") == "0: add your opening cash, as in: cash 250.00"
  expect complaint("cash 1\n\ncash 2") == "3: this is a second 'cash' line"
  expect complaint("cash 1 or 2") == "1: expected one sum, as in: cash 250.00"
  expect complaint("cash 1\nbil Gas")
    .starts_with("2: a line can't begin with 'bil', only with one of: cash,")
  expect complaint("cash 1\namount 5") == "2: 'amount' belongs under a 'bill' or 'pay' line"
  expect complaint("risk 5") == "1: expected one chance, as in: risk 5%"
  expect complaint("bill") == "1: expected a name after 'bill'"
  expect complaint("bill Gas\namount 5\npay Sam") == "1: 'Gas' needs a 'date' line"
  expect complaint("bill Gas\ndate 2027-01-05") == "1: 'Gas' needs an 'amount' line"
  expect complaint("bill Gas\namount 5\namount 6") == "3: this is a second 'amount' line"
  expect complaint("bill Gas\ndate 2027-02-29\namount 5")
    == "2: '2027-02-29' isn't a date such as 2027-01-15"
}

test "a mistake in a list of choices is pointed out" {
  expect complaint(with_amount("5.001")) == "3: '5.001' isn't an amount such as 1,250.50"
  expect complaint(with_amount("-5")) == "3: write an amount without a minus sign, even for a bill"
  expect complaint(with_amount(each("", "5 or", "or 5", "5 or or 6", "5 (50%) 6 (50%)")))
    == "3: expected one amount, or several as in: A (70%) or B (30%)"
  expect complaint(with_amount("5 6"))
    == "3: expected 'or', or a chance such as (30%) or (1/3), but found '6'"
  expect complaint(with_amount("5 (100%) or 6")) == "3: give a chance for every choice, or for none"
  expect complaint(with_amount(each("5 (60%)", "5 (0%)", "5 (60%) or 6 (41%)")))
    == "3: the chances don't add up to exactly 100% (for a third, write 1/3)"
}

// A plan with these dates on its fourth line. "@05" is short for the 5th of January.
fn with_dates(dates: Str) -> Text {
  "cash 0\nbill Gas\namount 5\ndate {dates.replace("@", "2027-01-")}"
}

test "a mistake in a range is pointed out" {
  expect complaint(with_dates(each("@09 to @08", "@01 (100%) or @09 to @08 (0%)")))
    == "4: the range 2027-01-09 to 2027-01-08 ends before it begins"

  lacking = each(
    "to",
    "@05 to",
    "to @05",
    "@05 to or @07",
    "@05 or to @07",
    "@05 to to",
    "to to @07",
    "@05 to to @07",
    "@05 to @06 to",
    "@05 to @06 to @07",
    "@05 (50%) to @06 (50%)",
  )
  expect complaint(with_dates(lacking))
    == "4: expected one 'to' between two dates, as in: 2027-02-01 to 2027-02-28"
  expect complaint(with_dates("@05 to (100%)")) == "4: '(100%)' isn't a date such as 2027-01-15"
  expect complaint(with_dates("@05 to @32")) == "4: '2027-01-32' isn't a date such as 2027-01-15"
  expect complaint(with_dates("@05 to @06 @07")).starts_with("4: expected 'or', or a chance")
  expect complaint(with_dates("@05 to @06 (50%) @07")).starts_with("4: expected one date, or")
  expect complaint(with_dates("@05 to @06 (50%)")).starts_with("4: the chances don't add up")
}

test "only a date line can have a range" {
  expect complaint(with_amount(each("5 to 9", "5 to 5", "1 (100%) or 5 to 9 (0%)")))
    == "3: only dates can be a range, so list each amount, as in: A or B"
  expect complaint(with_dates("@05\nmovable to {each("@07 to @09", "@07 to @07 fee 5")}"))
    == "5: expected one date, as in: movable to 2027-01-20"
  expect complaint(with_dates("@05\nmovable to @07 fee 5 to 9")).starts_with("5: expected one fee")
}

test "a bill can't be moved to before the end of any range that's possible" {
  dates = each("@02 to @09 or @03 to @04", "@02 to @09 (100%) or @20 to @25 (0%)")
  expect complaint(with_dates("{dates}\nmovable to @09")) == "nothing"
  expect complaint(with_dates("{dates}\nmovable to @08"))
    == "5: 2027-01-08 is before a date that the bill already has"
}

type Slip = misspelled | stray_word | stray_to | repeated | over_100_percent

// The line with this slip in it, or none if that wouldn't be a mistake on such a line.
fn Slip.made_in(self, line: Str) -> Text? {
  keyword = try line.words().first()
  is_heading = keyword == "bill" or keyword == "pay"
  if keyword == "#" { return none }
  match self {
    :misspelled => "x{line.trim()}"
    :stray_word if not is_heading => "{line} 5"
    :stray_to if not is_heading => "{line} to"
    :repeated if not is_heading => "{line}\n{line}"
    :over_100_percent if keyword == "amount" => "{line} or 5 (0.0000000000000000000001%)"
    :over_100_percent if keyword == "date" => "{line} or 0000-01-01 (1/1000000007)"
    else => none
  }
}

test "one slip anywhere in a plan is pointed out on its line" (
  sample: LongMonth,
  slip: Slip,
  seed: u64,
) {
  var rng = random.new(seed)
  correct = written.plan_lines(sample.month(), 1, edit rng)
  expect complaint(written.as_file(correct, edit rng)) == "nothing"
  for at, line in correct {
    var lines = copy correct
    lines[at] = slip.made_in(line) else continue
    number = if slip is :repeated { at + 2 } else { at + 1 }
    expect complaint(written.as_file(lines, edit rng)).starts_with("{number}: ")
  }
}

test "only a bill can be moved, and never to an earlier date" {
  gas = "cash 0\nbill Gas\namount 5\ndate 2027-01-09 or 2027-01-05\n"
  expect complaint("{gas}movable to 2027-01-09") == "nothing"
  expect complaint("{gas}movable to 2027-01-08")
    == "5: 2027-01-08 is before a date that the bill already has"
  expect complaint("{gas}movable") == "5: expected one date, as in: movable to 2027-01-20"
  expect complaint("{gas.replace("bill", "pay")}movable to 2027-01-20")
    == "5: only a bill can be movable"
}

test "each of a bill's movable lines needs a later date than the one before" {
  gas = "{with_amount("5")}\nmovable to 2027-01-07 fee 9\nmovable to 2027-01-09"
  expect complaint("{gas}\nmovable to 2027-01-10") == "nothing"
  expect complaint("{gas}\nmovable to {each("2027-01-09", "2027-01-09 fee 1", "2027-01-08")}")
    == "7: expected a date after 2027-01-09, which the bill is already movable to"
}

test "a mistake in a fee is pointed out" {
  gas = "{with_amount("5")}\nmovable to 2027-01-09"
  expect complaint("{gas} fee 0") == "nothing"
  expect complaint("{gas} {each("fee", "fee 5 or 6", "fee 5 fee 5")}")
    == "5: expected one fee, as in: movable to 2027-01-20 fee 50"
  expect complaint("{gas} fee 5%") == "5: '5%' isn't an amount such as 1,250.50"
  expect complaint("{gas} fee 0.001") == "5: '0.001' isn't an amount such as 1,250.50"
  expect complaint("{gas} fee -5") == "5: write an amount without a minus sign, even for a bill"
  expect complaint("{gas} {each("5", "for 5")}").starts_with("5: expected one date")
}

test "sums that are too large to count are refused" {
  largest = with_amount("92233720368547758.07")
  expect complaint(largest) == "nothing"
  expect complaint("{largest}\npay Sam\namount 0.01\ndate 2027-01-05")
    == "0: the sums add up to more than $92,233,720,368,547,758.07, which is too much to count"
}

test "an overdraft and an entry's largest amount count toward that limit" {
  too_much = with_amount(each("1 or 92233720368547758.07", "92233720368547758.07 or 1"))
    .replace("cash 0", each("cash -0.01", "cash 0.01"))
  expect complaint(too_much).starts_with("0: the sums add up to more than")
}

test "a bill's largest fee counts toward that limit" {
  debt = "{with_amount("92233720368547758.06")}\nmovable to 2027-01-09"
  expect complaint("{debt} fee 0.01\nmovable to 2027-01-10 fee 0.01") == "nothing"
  expect complaint("{debt} fee 0.02\nmovable to 2027-01-10")
    .starts_with("0: the sums add up to more than")
}
