// Reads a CSV file by the names of the columns that are wanted, whatever the others are called.

import csv
import ./events { BadRow }
import ./layout { line_count }

// A first row that names each wanted column once.
pub type Header { pub readonly line: Size, pub readonly cells: List<Text>, wanted: List<Text> }

pub fn read_header(text: Str, wanted: [Text]) -> Header {
  var reader = csv.reader(text, ',')
  if not reader.next() { fail BadRow { line: 1, mistake: :missing_header } }

  for name in wanted {
    if reader.row.count(cell => cell == name) > 1 {
      fail BadRow { line: reader.line, mistake: :repeated_column(name) }
    }
  }

  if not wanted.all(name => reader.row.has(name)) {
    fail BadRow { line: 1, mistake: :missing_header }
  }

  Header { line: reader.line, cells: reader.row, wanted }
}

// Calls `handle` with a reader that's at each later row of the header's text in turn.
pub fn Header.for_each_row<E>(self, text: Str, handle: fn(csv.Reader) fails E) {
  simplified = @without_other_names(text)
  var reader = csv.named_reader(simplified, ',')
  while reader.next() { handle(reader) }
}

// `csv.named_reader` has to read the header itself, and refuses a repeated name unless it's empty.
// So it gets a copy of the text in which the ignored columns have lost their names. The header then
// fits on its last line, and every later row stays on the line where it was.
fn Header.without_other_names(self, text: Str) -> Text {
  last_line = @line + line_count(@cells) - 1
  var later_rows = text
  for _ in 0..last_line { later_rows = later_rows.cut('\n').1 else "" }

  names = @cells.map(name => if @wanted.has(name) { name[..] } else { "" })
  "{"\n".repeat(last_line - 1)}{names.join(",")}\n{later_rows}"
}
