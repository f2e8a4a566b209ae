// Reads one of the back office's CSV files, and says where any mistake in it is.
import csv

pub data Sheet { name: Text, text: Text }
pub data BadInput { message: Text }

pub fn Sheet.problem(self, message: Str) -> BadInput { BadInput { message: "{@name}: {message}" } }

pub fn Sheet.problem_at(self, line: Int, message: Str) -> BadInput {
  @problem("line {line}: {message}")
}

fn column_name(heading: Str) -> Text { heading.trim().lower_ascii() }

// Counts those of `columns` that the header has if it's split at `separator`, or returns -1 if
// that leaves a quote out of place.
fn Sheet.header_fit(self, columns: [Text], separator: csv.Separator) -> Int {
  var header = csv.reader(@text, separator)
  _ = header.next() catch _ { return -1 }
  columns.count(column => header.row.map(column_name).has(column))
}

// Checks that the header has all of `columns` that aren't `optional`. Any other heading gets a
// number in front, since csv's reader refuses one that's repeated.
fn Sheet.text_for(self, columns: [Text], optional: [Str], separator: csv.Separator) -> Text {
  var header = csv.reader(@text, separator)
  _ = header.next()
  names = header.row.map(column_name)
  for column in columns {
    if optional.has(column) { continue }
    if not names.has(column) { fail @problem("the header has no column {column}") }
  }

  var changes = List<csv.Change>()
  for at, heading in header.row {
    if not columns.has(names[at]) { changes.push(:set(header.row_number, at, "{at} {heading}")) }
  }

  csv.with_changes(@text, csv.Writer.for_programs(separator), changes) catch csv.MissingRow(_) {
    panic("the header was just read")
  }
}

// Returns each row with its line number. A German spreadsheet writes semicolons and decimal commas.
// The header decides both, so that 1.500 is never guessed to be one number or the other.
pub fn Sheet.rows<T: csv.Csv + Owned>(self, optional: [Str] = []) -> List<(Int, T)> {
  columns = csv.column_names<T>()
  is_german = @header_fit(columns, ';') >= @header_fit(columns, ',')
  separator: csv.Separator = if is_german { ';' } else { ',' }
  if @line_hiding_row<T>(optional, separator) is some(line) {
    separators = if is_german { "semicolons" } else { "commas" }
    advice = "Remove any stray quote, or the note's line breaks or {separators}"
    fail @problem_at(line, "quotes join several lines here, and may hide a row. {advice}")
  }

  @decode<T>(optional, separator)
}

const line_breaks = ascii_set("\r\n")

// Two stray quotes, such as ditto marks, make one cell of all that's between them. This returns
// where the first row or header begins that may have swallowed a row in that way. It stops at any
// text that isn't CSV, which `decode` refuses.
fn Sheet.line_hiding_row<T: csv.Csv + Owned>(
  self,
  optional: [Str],
  separator: csv.Separator,
) -> Int? {
  var reader = csv.reader(@text, separator)
  _ = reader.next() catch _ { return none }
  if has_row_in_header<T>(reader.row, optional, separator) { return reader.line }

  column_count = reader.row.size
  loop {
    if reader.row.any(cell => cell.find_in(line_breaks) is not none)
        and reader.row.sum(cell => cell.bytes.count(byte => byte == separator))
          >= column_count - 1 {
      return reader.line
    }

    has_more = reader.next() catch _ { return none }
    if not has_more { return none }
  }
}

// A quote from the header to an earlier column of a row makes the header wider, so counting
// separators would miss it. Then one of the header's later lines reads as a row below its first.
fn has_row_in_header<T: csv.Csv + Owned>(
  header: [Text],
  optional: [Str],
  separator: csv.Separator,
) -> Bool {
  unquoted = header.join("{Char(separator)}").replace("\"", "")
  lines = unquoted.split_in(line_breaks).list()
  lines[1..].any(line => {
    alone = Sheet { name: "", text: "{lines[0]}\n{line}" }
    rows = alone.decode<T>(optional, separator) catch _ { return false }
    not rows.is_empty()
  })
}

fn Sheet.decode<T: csv.Csv + Owned>(
  self,
  optional: [Str],
  separator: csv.Separator,
) -> List<(Int, T)> {
  options = csv.RecordOptions {
    allow_missing: optional,
    trim_cells: true,
    decimal_mark: if separator == ';' { :comma } else { :point },
  }

  var rows = List<(Int, T)>()
  {
    text = @text_for(csv.column_names<T>(), optional, separator)
    var reader = csv.named_reader(text, separator)
    reader.rename_columns(column_name)
    while reader.next() {
      if reader.row.all(cell => cell.is_blank()) { continue }
      rows.push((reader.line, reader.decode<T>(options)))
    }
  } catch e {
    fail match e {
      BadInput(problem) => problem
      csv.ParseError(problem) => @problem_at(problem.line, "{problem.kind.message()}")
      csv.RecordError(problem) => {
        hint = if problem.hint.is_empty() { "" } else { " ({problem.hint})" }
        @problem_at(problem.line, "{problem.column} {problem.message}{hint}")
      }
    }
  }

  rows
}
