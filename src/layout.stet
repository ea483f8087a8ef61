// How a CSV file's rows lie on its lines. A file can be valid and still not say what was meant, so
// the rows that look suspect get warnings.

// `line` is where the row starts.
pub data Warning { line: Size, doubt: Doubt }
pub type Doubt = several_lines(count: Int) | no_line_ending

// What has been noticed about the rows so far.
pub type Layout { warnings: List<Warning>, latest_row_line: Size }

pub fn Layout.new() -> Layout { Layout { warnings: [], latest_row_line: 1 } }

// Takes the file's next row, which starts on this line. The header counts as a row.
pub fn Layout.add_row(edit self, line: Size, cells: [Text]) {
  @latest_row_line = line
  count = line_count(cells)
  if count > 1 {
    @warnings.push(Warning { line, doubt: :several_lines(count) })
  }
}

// The warnings in order, once every row of this text has been added.
pub fn Layout.finish(take self, text: Str) -> List<Warning> {
  if not text.ends_with("\n") {
    @warnings.push(Warning { line: @latest_row_line, doubt: :no_line_ending })
  }

  @warnings
}

// How many lines of the file a row takes.
pub fn line_count(cells: [Text]) -> Int { 1 + cells.sum(cell => cell.count("\n")) }
