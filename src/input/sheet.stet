// Reads one of the back office's CSV files, and says where any mistake in it is.
import csv

pub data Sheet { name: Text, text: Text }
pub data BadInput { message: Text }

pub fn Sheet.problem(self, message: Str) -> BadInput { BadInput { message: "{@name}: {message}" } }

pub fn Sheet.problem_at(self, line: Int, message: Str) -> BadInput {
  @problem("line {line}: {message}")
}

fn column_name(heading: Str) -> Text { heading.trim().lower_ascii() }

// Counts those of `columns` that the header has if it's split at `separator`, or returns -1 if
// that leaves a quote out of place.
fn Sheet.header_fit(self, columns: [Text], separator: csv.Separator) -> Int {
  var header = csv.reader(@text, separator)
  _ = header.next() catch _ { return -1 }
  columns.count(column => header.row.map(column_name).has(column))
}

// Checks that the header has all of `columns` that aren't `optional`. Any other heading gets a
// number in front, since csv's reader refuses one that's repeated.
fn Sheet.text_for(self, columns: [Text], optional: [Str], separator: csv.Separator) -> Text {
  var header = csv.reader(@text, separator)
  _ = header.next()
  names = header.row.map(column_name)
  for column in columns {
    if optional.has(column) { continue }
    if not names.has(column) { fail @problem("the header has no column {column}") }
  }

  var changes = List<csv.Change>()
  for at, heading in header.row {
    if not columns.has(names[at]) { changes.push(:set(header.row_number, at, "{at} {heading}")) }
  }

  csv.with_changes(@text, csv.Writer.for_programs(separator), changes) catch csv.MissingRow(_) {
    panic("the header was just read")
  }
}

// Returns each row with its line number. A German spreadsheet writes semicolons and decimal commas.
// The header decides both, so that 1.500 is never guessed to be one number or the other.
pub fn Sheet.rows<T: csv.Csv + Owned>(self, optional: [Str] = []) -> List<(Int, T)> {
  columns = csv.column_names<T>()
  is_german = @header_fit(columns, ';') >= @header_fit(columns, ',')
  separator: csv.Separator = if is_german { ';' } else { ',' }
  options = csv.RecordOptions {
    allow_missing: optional,
    trim_cells: true,
    decimal_mark: if is_german { :comma } else { :point },
  }

  var rows = List<(Int, T)>()
  {
    text = @text_for(columns, optional, separator)
    var reader = csv.named_reader(text, separator)
    reader.rename_columns(column_name)
    while reader.next() {
      if reader.row.all(cell => cell.is_blank()) { continue }
      rows.push((reader.line, reader.decode<T>(options)))
    }
  } catch e {
    fail match e {
      BadInput(problem) => problem
      csv.ParseError(problem) => @problem_at(problem.line, "{problem.kind.message()}")
      csv.RecordError(problem) => {
        hint = if problem.hint.is_empty() { "" } else { " ({problem.hint})" }
        @problem_at(problem.line, "{problem.column} {problem.message}{hint}")
      }
    }
  }

  rows
}
