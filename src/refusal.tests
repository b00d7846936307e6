import random
import ./drawn { SmallMonth }
import ./reader
import ./written

const ways_to_shrink = """
  These make a plan smaller, and can only overstate the risk:
  - give a bill just its earliest date
  - give pay just its latest date
  - round bills up and pay down to whole dollars
  """

fn entry(heading: Str, dates: Str) -> Text { "{heading}\namount 5\ndate {dates}\n" }

fn refusal_of(entries: [Text]) -> Text { too_big(reader.read("cash 0\n{entries.join("")}")) }

test "a refusal names the first of the entries whose dates are the most days apart" {
  gas = entry("bill Gas", "2027-02-02 or 2027-02-03 or 2027-02-04 or 2027-02-05")
  vet = entry("bill Vet", "2027-02-20 or 2027-02-01")
  tips = entry("pay Tips", "2027-02-03 or 2027-02-22")
  expect refusal_of([gas, vet, tips]) == """
    this plan is too big to work out exactly.
    Narrow Vet (line 5) first, since its dates are the most days apart.
    {ways_to_shrink}
    """
  expect refusal_of([gas, tips, vet]).contains("Tips (line 5)")

  new_year = entry("bill Tax", "2028-01-02 or 2028-01-19 or 2027-12-30")
  expect refusal_of([vet, new_year]).contains("Tax (line 5)")

  dentist = entry("bill Dentist", "2027-02-05 to 2027-02-06 or 2027-02-02 to 2027-02-22")
  expect refusal_of([vet, dentist]).contains("Dentist (line 5)")
}

test "a refusal names no entry if each has just one possible date" {
  rent = entry(
    "bill Rent",
    each(
      "2027-02-01",
      "2027-02-01 or 2027-02-01",
      "2027-02-01 (100%) or 2027-03-01 (0%)",
      "2027-02-01 to 2027-02-01",
      "2027-02-01 (100%) or 2027-03-01 to 2027-03-09 (0%)",
    ),
  )
  expect refusal_of([rent]) == "this plan is too big to work out exactly.\n{ways_to_shrink}"
}

test "a refusal can't send a name's codes to the terminal" {
  expect not refusal_of([entry("bill Vet\u{1B}[31m", "2027-02-01 or 2027-02-02")])
    .contains("\u{1B}")
}

test "a refusal leaves out a name's direction mark, as the tables do" {
  expect refusal_of([entry("bill Vet\u{200E}", "2027-02-01 to 2027-02-20")])
    .contains("Narrow Vet (line 2) first")
}

const movable_advice = "Taking out 'movable' lines can also make a plan smaller."

test "a movable line is mentioned last, and isn't a date to narrow" {
  expect refusal_of([entry("bill Rent", "2027-02-01\nmovable to 2027-03-01")]) == """
    this plan is too big to work out exactly.
    {ways_to_shrink}
    {movable_advice}
    """
}

test "a refusal mentions movable lines just when the plan has any" (sample: SmallMonth, seed: u64) {
  var rng = random.new(seed)
  month = sample.month()
  said = too_big(reader.read(written.plan_lines(month, 1, edit rng).join("\n")))
  if month.moves().is_empty() {
    expect not said.contains("movable")
  } else {
    expect said.ends_with("{ways_to_shrink}\n{movable_advice}")
  }
}
