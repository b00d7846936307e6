// One of the model's months on paper: the plan that a family might write for it, and the report
// that README.md promises. None of the program's reading or formatting is used.
import random { Rng }
import time { Date }
import ./chance { Chance }
import ./drawn { pick }
import ./model { Choices, Item, Month, Offer, Risk }

// Some entries share a name, as they may in a plan. The two cafés look alike, but aren't typed
// alike.
const names: List<Text> = ["Rent", "Café #2", "Rent", "Cafe\u{301} #2", "Car loan", "Gas", "Rent 2"]

fn name(index: Int) -> Text { names[index % names.size] }

fn look_alike(a: Str, b: Str) -> Bool { a.replace("e\u{301}", "é") == b.replace("e\u{301}", "é") }

// The number of each entry's first line.
fn heading_numbers(lines: [Text]) -> List<Int> {
  var numbers = List<Int>()
  for at, line in lines {
    if line.starts_with("bill ") or line.starts_with("pay ") { numbers.push(at + 1) }
  }

  numbers
}

// The movable bills that a family could take these words to mean, when they look in their plan.
pub fn bills_called(words: Str, month: Month, lines: [Text]) -> List<Int> {
  (called, place) = words.cut_text(" (line ")
  var found = List<Int>()
  for index, number in heading_numbers(lines) {
    is_there = place is none or place == "{number})"
    if not month.items[index].movable_to.is_empty()
        and look_alike(name(index), called)
        and is_there {
      found.push(index)
    }
  }

  found
}

// Writes the plan's lines in any of the ways that README.md and NOTES.md allow.
pub fn plan_lines(month: Month, risk: Risk, edit rng: Rng) -> List<Text> {
  var parts = List<Text>()
  for index, item in month.items { parts.push(entry(month, index, item, edit rng)) }
  others: List<Text> = [
    "cash {any_money(month.cash, edit rng)}",
    "risk {any_chance(risk, 12, edit rng)}",
    "# bill Not this one",
    "",
  ]

  for line in others { parts.insert(rng.between(0, parts.size), line) }
  parts.join("\n").split('\n').map(line => "{line}")
}

// Every break that Unicode says must begin a new line.
const line_ends: List<Text> = [
  "\n",
  "\r\n",
  "\r",
  "\u{B}",
  "\u{C}",
  "\u{85}",
  "\u{2028}",
  "\u{2029}",
]

// Most lines end in the same way, but any may have been pasted from somewhere else.
pub fn as_file(lines: [Text], edit rng: Rng) -> Text {
  usual = pick(edit rng, line_ends)
  var text = ""
  for at, line in lines {
    text.add(line)
    if at + 1 == lines.size and rng.below(2) == 0 { break }
    end = if rng.below(4) == 0 { pick(edit rng, line_ends) } else { usual }

    // An LF straight after a CR would finish that break, and not be another.
    text.add(if end == "\n" and text.ends_with("\r") { "\r\n" } else { end })
  }

  text
}

fn entry(month: Month, index: Int, item: Item, edit rng: Rng) -> Text {
  amounts = item.amounts.map(((cents, _)) => any_money(cents, edit rng))
  (dates, date_weights) = dates_and_ranges(month, item.days, edit rng)
  impossible = pick<Str>(edit rng, ["9999-12-31", "0000-01-01 to 9999-12-31"])
  var details: List<Text> = [
    "amount {choices(amounts, item.amounts.map(((_, weight)) => weight), "99,999", edit rng)}",
    "date {choices(dates, date_weights, impossible, edit rng)}",
    "# date 2027-01-01",
  ]

  rng.shuffle(edit details)
  var at = 0
  for offer in item.movable_to {
    at = rng.between(at, details.size)
    details.insert(at, movable_line(month, offer, edit rng))
    at += 1
  }

  indent = pick<Str>(edit rng, ["", "  ", "\t"])
  "{item.kind.name} {name(index)}\n{indent}{details.join("\n{indent}")}"
}

// Days that follow each other and are equally likely are usually written as a range, which has all
// of their weights.
fn dates_and_ranges(month: Month, days: Choices, edit rng: Rng) -> (List<Text>, List<Int>) {
  var written = List<Text>(), weights = List<Int>(), start = 0
  for at, (day, weight) in days {
    goes_on = days.get(at + 1) is some((next, next_weight))
      and next_weight == weight
      and month.date(day).plus_days(1) == month.date(next)
    if goes_on and rng.below(8) > 0 { continue }
    first = date_digits(month.date(days[start].0))
    is_lone = start == at and rng.below(8) > 0
    written.push(if is_lone { first } else { "{first} to {date_digits(month.date(day))}" })
    weights.push(weight * (at + 1 - start))
    start = at + 1
  }

  (written, weights)
}

fn movable_line(month: Month, offer: Offer, edit rng: Rng) -> Text {
  line = "movable to {date_digits(month.date(offer.day))}"
  if offer.fee == 0 and rng.below(3) > 0 {
    line
  } else {
    "{line} fee {any_money(offer.fee, edit rng)}"
  }
}

// `impossible` is a value that may be listed too, at 0%.
fn choices(values: [Text], weights: [Int], impossible: Str, edit rng: Rng) -> Text {
  if weights.all(weight => weight == weights[0]) and rng.below(3) > 0 { return values.join(" or ") }

  var listed = List<Text>()
  for at, value in values {
    listed.push("{value} ({any_chance(weights[at], weights.sum(), edit rng)})")
  }

  if rng.below(4) == 0 {
    listed.insert(rng.between(0, listed.size), "{impossible} ({any_chance(0, 3, edit rng)})")
  }

  listed.join(" or ")
}

fn any_chance(ways: Int, out_of: Int, edit rng: Rng) -> Text {
  places = rng.between(0, 4)
  scaled = ways * 100 * Int(10).pow(places)
  if scaled % out_of == 0 and rng.below(4) > 0 { return "{decimal(scaled / out_of, places)}%" }
  factor = pick(edit rng, [1, 1, 3, 1_000_003])
  "{ways * factor}/{out_of * factor}"
}

fn any_money(cents: Int, edit rng: Rng) -> Text {
  size = cents.abs()
  dollars = if rng.below(2) == 0 { thousands(size / 100) } else { "{size / 100}" }
  var endings: List<Text> = [".{(size % 100).zero_pad(2)}"]
  if size % 10 == 0 { endings.push(".{size % 100 / 10}") }
  if size % 100 == 0 { endings.push("") }
  sign = if cents < 0 { "-" } else { "" }
  "{sign}{pick<Str>(edit rng, ["", "$"])}{dollars}{pick(edit rng, endings)}"
}

// The report's lines, with two spaces between a table's cells in place of their padding.
pub fn report(month: Month, plan: [Text], risk: Risk, is_exact: Bool) -> List<Text> {
  month_lines("Chance of running short", month, risk, is_exact)
    + [""]
    + advice(month, plan, risk, is_exact)
}

pub fn report_with_moves(month: Month, plan: [Text], risk: Risk, is_exact: Bool) -> List<Text> {
  var lines = report(month, plan, risk, is_exact) + [""]
  moves = month.best_set(risk)
  if moves.is_empty() {
    is_met = month.outcomes().short_with(0).compare(model.chance(risk, 12)) <= 0
    return lines + ["Moves to make: {if is_met { "none needed" } else { "none worth making" }}"]
  }

  lines.push("Moves to make:")
  for (index, offer) in moves {
    lines.push("- {label(index, month, plan)} {where_to(month, offer)}")
  }

  lines += ["Fees in all: {money(moves.sum(((_, offer)) => offer.fee))}", ""]
  lines
    + month_lines("Chance of running short after these moves", month.after(moves), risk, is_exact)
}

// The month's chance, its days and its cushion.
fn month_lines(title: Str, month: Month, risk: Risk, is_exact: Bool) -> List<Text> {
  outcomes = month.outcomes()
  var lines: List<Text> = [
    "{title}: {figure(outcomes.short_with(0), is_exact)}",
    "",
    "Day  First short  Short by then  What may land",
  ]

  for day in 0..=month.calendar.size {
    var landing = List<Text>()
    for index, item in month.items {
      if item.may_land_on(day) { landing.push(name(index)) }
    }

    first_short = figure(outcomes.first_short_on(day), is_exact)
    chances = "{first_short}  {figure(outcomes.short_by(day), is_exact)}"
    if day == 0 {
      lines.push("Start  {chances}  Opening cash of {money(month.cash)}")
    }

    if not landing.is_empty() {
      lines.push("{day_name(month, day)}  {chances}  {landing.join(", ")}")
    }
  }

  lines.push("")
  heading = "Cushion for a risk of at most {figure(model.chance(risk, 12), is_exact)}"
  cushion = outcomes.cushion(risk)
  if cushion == 0 {
    lines.push("{heading}: none needed")
  } else {
    with_cushion = figure(outcomes.short_with(cushion), is_exact)
    lines.push("{heading}: {money(cushion)}")
    lines.push("With that much more at the start, the chance is {with_cushion}.")
  }

  lines
}

fn label(index: Int, month: Month, plan: [Text]) -> Text {
  is_plain = bills_called(name(index), month, plan) == [index]
  if is_plain { name(index) } else { "{name(index)} (line {heading_numbers(plan)[index]})" }
}

fn where_to(month: Month, offer: Offer) -> Text {
  "to {day_name(month, offer.day)}{if offer.fee > 0 { ", for a fee of {money(offer.fee)}" } else { "" }}"
}

fn advice(month: Month, plan: [Text], risk: Risk, is_exact: Bool) -> List<Text> {
  var rows = List<Text>(), verdict = "none would help"
  best = month.best_to_postpone(risk)
  has_fees = month.moves().any(((_, offer)) => offer.fee > 0)
  for (index, offer) in month.moves() {
    moved = month.moved(index, offer).outcomes()
    figures = "{figure(moved.short_with(0), is_exact)}  {money(moved.cushion(risk))}"
    called = label(index, month, plan)
    fee = if has_fees { "{money(offer.fee)}  " } else { "" }
    rows.push("{called}  {day_name(month, offer.day)}  {fee}{figures}")
    if best == (index, offer) {
      var due = List<Text>()
      for (day, _) in month.items[index].days { due.push_unique(day_name(month, day)) }
      verdict = "{called}, from {due.join(" or ")} {where_to(month, offer)}"
    }
  }

  if rows.is_empty() { return ["Best bill to postpone: none is marked as movable"] }
  heading: List<Text> = [
    "Best bill to postpone: {verdict}",
    "",
    "Bill  Moved to  {if has_fees { "Fee  " } else { "" }}Chance short  Cushion",
  ]

  heading + rows
}

// Puts a printed report in the form that `report` gives.
pub fn without_padding(output: Str) -> List<Text> {
  output.lines().map(line => {
    line.split_text("  ").map(cell => cell.trim()).filter(cell => not cell.is_empty()).join("  ")
  })
}

fn figure(shown: Chance, is_exact: Bool) -> Text {
  ways = Int(shown.ways.to_u64() else panic("the model's weights are small"))
  out_of = Int(shown.out_of.to_u64() else panic("the model's weights are small"))
  if is_exact {
    return "{ways / ways.gcd(out_of)}/{out_of / ways.gcd(out_of)}"
  }

  if ways == 0 { return "0%" }
  if ways == out_of { return "100%" }

  is_half_or_more = 2 * (ways * 10_000 % out_of) >= out_of
  hundredths = ways * 10_000 / out_of + if is_half_or_more { 1 } else { 0 }
  match hundredths {
    0 => "<0.01%"
    10_000 => ">99.99%"
    else => "{decimal(hundredths, 2)}%"
  }
}

fn decimal(units: Int, places: Int) -> Text {
  one = Int(10).pow(places)
  if places == 0 { "{units}" } else { "{units / one}.{(units % one).zero_pad(places)}" }
}

fn money(cents: Int) -> Text {
  sign = if cents < 0 { "-" } else { "" }
  "{sign}${thousands(cents.abs() / 100)}.{(cents.abs() % 100).zero_pad(2)}"
}

fn thousands(number: Int) -> Text {
  if number < 1000 {
    "{number}"
  } else {
    "{thousands(number / 1000)},{(number % 1000).zero_pad(3)}"
  }
}

fn date_digits(date: Date) -> Text {
  "{Int(date.year).zero_pad(4)}-{Int(date.month).zero_pad(2)}-{Int(date.day).zero_pad(2)}"
}

fn day_name(month: Month, day: Int) -> Text {
  date = month.date(day)
  since_a_monday = date.day_number() - model.january(4).day_number()
  weekday = ["Mon", "Tue", "Wed", "Thu", "Fri", "Sat", "Sun"][since_a_monday.floor_mod(7)]
  "{weekday} {date_digits(date)}"
}
