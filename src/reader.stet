// Reads a plan from its text, which README.md describes.
import big { Nat }
import time { Date }
import unicode
import ./chance { Chance, common_whole }
import ./draft { Draft, DraftEntry, Odds }
import ./money
import ./plan { Cents, Kind, Terms }
import ./range { Range }

// `line` is none if the mistake is in the plan as a whole.
pub data Mistake { line: Int?, message: Text }

// A line that isn't blank or a comment, split into its first word and the rest.
type Line { number: Int, keyword: Str, words: List<Str> }

fn Line.mistake(self, take message: Text) -> Mistake { Mistake { line: @number, message } }

pub fn read(text: Str) -> Draft {
  lines = split_lines(text)
  var cash: Int? = none, risk: Chance? = none, entries = List<DraftEntry>(), at = 0
  while at < lines.size {
    line = lines[at]
    at += 1
    if Kind.from_name(line.keyword) is some(kind) {
      start = at
      while at < lines.size and is_detail(lines[at]) { at += 1 }
      entries.push(read_entry(kind, line, lines[start..at]))
    } else if line.keyword == "cash" {
      set_once(edit cash, read_cash(line), line)
    } else if line.keyword == "risk" {
      set_once(edit risk, read_risk(line), line)
    } else {
      fail line.mistake("'{line.keyword}' belongs under a 'bill' or 'pay' line")
    }
  }

  opening = cash
    else fail Mistake { line: none, message: "add your opening cash, as in: cash 250.00" }
  check_sums_fit(opening, entries)
  Draft { cash: opening, risk, entries }
}

const heading_keywords: List<Text> = ["cash", "risk", "bill", "pay"]
const detail_keywords: List<Text> = ["amount", "date", "movable"]

fn is_detail(line: Line) -> Bool { detail_keywords.has(line.keyword) }

// `Str.lines` only knows LF and CR LF, but an editor may show a new line at any of these too.
fn is_other_line_break(c: Char) -> Bool {
  c is '\r' | '\u{B}' | '\u{C}' | '\u{85}' | '\u{2028}' | '\u{2029}'
}

fn split_lines(text: Str) -> List<Line> {
  as_shown = text.trim_prefix("\u{FEFF}")
    .lines()
    .flat_map(line => unicode.split_where(line, is_other_line_break))
  var lines = List<Line>()
  for index, written in as_shown {
    var words = unicode.words(written)
    if words.is_empty() or words[0].starts_with("#") { continue }
    keyword = words.remove(0)
    line = Line { number: index + 1, keyword, words }
    if not (heading_keywords.has(keyword) or is_detail(line)) {
      known = (heading_keywords + detail_keywords).join(", ")
      fail line.mistake("a line can't begin with '{keyword}', only with one of: {known}")
    }

    lines.push(line)
  }

  lines
}

fn set_once<T>(edit slot: T?, take value: T, line: Line) {
  if slot is not none { fail line.mistake("this is a second '{line.keyword}' line") }
  slot = value
}

fn read_cash(line: Line) -> Int {
  money.read(line.words.join(" ")) else fail line.mistake("expected one sum, as in: cash 250.00")
}

fn read_risk(line: Line) -> Chance {
  Chance.read(line.words.join(" ")) else fail line.mistake("expected one chance, as in: risk 5%")
}

fn read_entry(kind: Kind, heading: Line, details: [Line]) -> DraftEntry {
  name = heading.words.join(" ")
  if name.is_empty() {
    fail heading.mistake("expected a name after '{heading.keyword}'")
  }

  amount_line =
    find_detail(details, "amount") else fail heading.mistake("'{name}' needs an 'amount' line")
  date_line = find_detail(details, "date") else fail heading.mistake("'{name}' needs a 'date' line")
  amounts = read_choices(amount_line, words => read_amount(amount_line, words[0]))
  dates = read_choices(date_line, words => read_range(date_line, words))
  movable_to = read_movable(details, kind, dates.values)
  DraftEntry { kind, name, line: heading.number, amounts, dates, movable_to }
}

fn find_detail(details: [Line], keyword: Str) -> Line? {
  var found: Line? = none
  for line in details {
    if line.keyword == keyword { set_once(edit found, line, line) }
  }

  found
}

fn read_movable(details: [Line], kind: Kind, dates: [Range]) -> List<Terms> {
  last_due = dates.map(range => range.last).max() else panic("an entry has a date")
  var movable_to = List<Terms>()
  for line in details {
    if line.keyword != "movable" { continue }
    if kind is not :bill { fail line.mistake("only a bill can be movable") }
    terms = read_terms(line)
    if terms.date < last_due {
      fail line.mistake("{terms.date} is before a date that the bill already has")
    }

    if movable_to.last() is some(before) and terms.date <= before.date {
      fail line.mistake("expected a date after {before.date}, which the bill is already movable to")
    }

    movable_to.push(terms)
  }

  movable_to
}

fn read_terms(line: Line) -> Terms {
  match line.words {
    ["to", date] => Terms { date: read_date(line, date), fee: 0 }
    ["to", date, "fee", fee] => Terms { date: read_date(line, date), fee: read_amount(line, fee) }
    ["to", _, "fee", ..] =>
      fail line.mistake("expected one fee, as in: movable to 2027-01-20 fee 50")
    else => fail line.mistake("expected one date, as in: movable to 2027-01-20")
  }
}

fn read_amount(line: Line, word: Str) -> Cents {
  cents = money.read(word) else fail line.mistake("'{word}' isn't an amount such as 1,250.50")
  Cents.of(cents) else fail line.mistake("write an amount without a minus sign, even for a bill")
}

fn read_date(line: Line, word: Str) -> Date {
  Date.parse(word) else fail line.mistake("'{word}' isn't a date such as 2027-01-15")
}

// Reads "A to B", or just "A".
fn read_range(line: Line, words: [Str]) -> Range {
  first = read_date(line, words[0])
  last = read_date(line, words[words.size - 1])
  if last < first {
    fail line.mistake("the range {first} to {last} ends before it begins")
  }

  Range { first, last }
}

// How many of a choice's words are its value, which is three for a range.
fn value_size(line: Line, words: [Str]) -> Int {
  if not words.has("to") { return 1 }
  if line.keyword != "date" {
    fail line.mistake("only dates can be a range, so list each {line.keyword}, as in: A or B")
  }

  if words is not [_, "to", _, ..] or words.count(word => word == "to") > 1 {
    fail line.mistake("expected one 'to' between two dates, as in: 2027-02-01 to 2027-02-28")
  }

  3
}

// Reads "A (70%) or B (30%)", or "A or B" if they're equally likely. A choice at 0% is left out.
fn read_choices<T: Copy>(line: Line, read_value: fn([Str]) -> T fails Mistake) -> Odds<T> {
  var values = List<T>(), chances = List<Chance>()
  for words in line.words.split_where(word => word == "or") {
    size = value_size(line, words)
    if not (size <= words.size <= size + 1) {
      fail line.mistake("expected one {line.keyword}, or several as in: A (70%) or B (30%)")
    }

    values.push(read_value(words[..size]))
    if words.size > size { chances.push(read_bracketed_chance(line, words[size])) }
  }

  if chances.is_empty() {
    whole = Nat.from_u64(u64(values.size))
    equal = Chance { ways: Nat.from_u64(1), out_of: whole }
    return Odds { chances: List.filled(values.size, equal), values, whole }
  }

  if chances.size < values.size {
    fail line.mistake("give a chance for every choice, or for none")
  }

  whole = common_whole(chances)
    else fail line.mistake("the chances don't add up to exactly 100% (for a third, write 1/3)")

  var possible = List<T>()
  for at, chance in chances {
    if not chance.ways.is_zero() { possible.push(values[at]) }
  }

  Odds { values: possible, chances: chances.filter(chance => not chance.ways.is_zero()), whole }
}

fn read_bracketed_chance(line: Line, word: Str) -> Chance {
  if word.strip_prefix("(")?.strip_suffix(")") is some(inside)
      and Chance.read(inside) is some(chance) {
    return chance
  }

  fail line.mistake("expected 'or', or a chance such as (30%) or (1/3), but found '{word}'")
}

// No balance or cushion is larger than all of a plan's sums put together, so none overflows if that
// total doesn't.
fn check_sums_fit(cash: Int, entries: [DraftEntry]) {
  var total = cash.abs()
  for entry in entries {
    largest = entry.amounts.values.max() else panic("an entry has an amount")
    fee = entry.movable_to.map(terms => terms.fee).max() else 0
    total = total.checked_add(largest)?.checked_add(fee) else fail Mistake {
      line: none,
      message: "the sums add up to more than {money.show(Int.max_value())}, which is too much to count",
    }
  }
}
