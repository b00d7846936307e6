import ./model
import ./reader
import ./refusal
import ./work
import ./written

// Each part of a report, and a refusal, with the movable bill under this name.
fn all_that_is_said_of(name: Str) -> Text {
  bill = "bill {name}\namount 5\ndate 2027-02-01 or 2027-02-02\nmovable to 2027-02-05"
  draft = reader.read("cash 0\n{bill}\npay Wages\namount 5\ndate 2027-02-05\n")
  work.report_on(draft, model.chance(1, 20), :percentages, Room.new(), 1, with_moves: true)
    + refusal.too_big(draft)
}

// Direction marks, an override, an escape, a joiner and an accent.
const unseen: [Char; 7] = [
  '\u{200E}', '\u{200F}', '\u{61C}', '\u{202E}', '\u{1B}', '\u{200D}', '\u{301}',
]

test "any name reads the same everywhere as it does in a table" (letters: List<(Char, u8)>) {
  var name = "x"
  for (letter, pick) in letters {
    if not letter.is_space() { name.push_char(letter) }
    if unseen.get(pick % 16) is some(mark) { name.push_char(mark) }
  }

  in_a_table = unicode.format_table([[name]], []).trim_suffix("\n")
  expect written.without_padding(all_that_is_said_of(name))
    == written.without_padding(all_that_is_said_of("NAME").replace("NAME", in_a_table))
}
