// A table of the report. Its text can be far longer than the plan's, since a name is repeated on
// each of its days, and every row is padded to the longest.
import unicode { Align }
import ./room { Room }

// Each column that has an alignment is padded. One more may follow them, which isn't.
pub type Columns { alignments: List<Align>, rows: List<List<Text>> }

pub fn Columns.new(take alignments: List<Align>) -> Columns { Columns { alignments, rows: [] } }

pub fn Columns.add(edit self, take row: List<Text>, edit room: Room) {
  room.hold(row_bytes(row))
  @rows.push(row)
}

fn row_bytes(row: [Text]) -> Size { row.sum(cell => cell.size) }

// Leaves the text counted twice, since it's copied into the report.
pub fn Columns.text(take self, edit room: Room) -> Text {
  bytes = @printed_bytes()
  room.hold(bytes)
  text = unicode.format_table(@rows, @alignments)
  room.release(@rows.sum(row => row_bytes(row)))
  room.hold(bytes)
  text
}

fn Columns.printed_bytes(self) -> Size {
  var bytes = 0, widest = List.filled(@alignments.size, 0)
  for row in @rows {
    bytes += 2 * (row.size - 1) + 1  // the gaps between its cells, and its line break
    for column, cell in row {
      printed = as_printed(cell)
      bytes += printed.size
      if column < widest.size {
        width = unicode.display_width(printed)
        widest[column] = max(widest[column], width)
        bytes -= width  // This much of the column's width isn't padding.
      }
    }
  }

  bytes + @rows.size * widest.sum()
}

// A table leaves some characters out, and replaces others with longer ones. A name that's outside
// any table goes through this, so that it reads the same everywhere.
pub fn as_printed(cell: Str) -> Text { unicode.format_table([[cell]], []).trim_suffix("\n") }
