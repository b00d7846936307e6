const pieces: List<Text> = [
  "a",
  "Car loan",
  "é",
  "e\u{301}",
  "中",
  "\u{1}",
  "\u{9F}",
  "\u{200E}",
  "❤\u{FE0F}",
]

// Like every cell of a report, it isn't blank.
fn cell(picks: [u8]) -> Text {
  "x" + picks.map(pick => pieces[Int(pick) % pieces.size]).join("")
}

test "a table's size is known to the byte before it's laid out" (
  rows: [(List<u8>, List<u8>, List<u8>)],
  is_last_padded: Bool,
) {
  var room = Room.new()
  var table = Columns.new(if is_last_padded { [:left, :right, :right] } else { [:left, :right] })
  for (a, b, c) in rows { table.add([cell(a), cell(b), cell(c)], edit room) }
  text = table.text(edit room)
  expect room.free == Room.new().free - 2 * text.size
}
