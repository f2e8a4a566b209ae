// Turns CSV text into records, finding the columns by their headings.
import csv

pub table Dialect | separator: csv.Separator | separator_plural: Str
    | decimal_mark: csv.DecimalMark {
  english | ',' | "commas"     | :point
  german  | ';' | "semicolons" | :comma
}

// `header` has read the first row of `text`, and no more.
pub type CsvFile { text: Str, pub readonly dialect: Dialect, pub readonly header: csv.Reader }

pub data MissingColumn { name: Text }

pub fn CsvFile.new(text: Str, dialect: Dialect) -> CsvFile {
  var header = csv.reader(text, dialect.separator)
  _ = header.next()
  CsvFile { text, dialect, header }
}

// The header decides the dialect, so that 1.500 is never guessed to be one number or the other.
pub fn in_best_dialect(text: Str, columns: [Text]) -> CsvFile {
  english = CsvFile(text, :english) catch _ { return CsvFile(text, :german) }
  german = CsvFile(text, :german) catch _ { return english }
  if english.missing(columns).size < german.missing(columns).size { english } else { german }
}

fn column_name(heading: Str) -> Text { heading.trim().lower_ascii() }

fn CsvFile.missing(self, columns: [Text]) -> List<Text> {
  names = @header.row.map(column_name)
  columns.filter(column => not names.has(column))
}

// csv's reader refuses a heading that's repeated, even if its column isn't used.
fn CsvFile.with_other_headings_numbered(self, columns: [Text]) -> Text {
  var changes = List<csv.Change>()
  for at, heading in @header.row {
    if columns.has(column_name(heading)) { continue }
    changes.push(:set(@header.row_number, at, "{at} {heading}"))
  }

  writer = csv.Writer.for_programs(@dialect.separator)
  csv.with_changes(@text, writer, changes) catch csv.MissingRow(_) {
    panic("the header was read from this text")
  }
}

// Returns each row that isn't blank, with its line number.
pub fn CsvFile.records<T: csv.Csv + Owned>(self, optional: [Str]) -> List<(Int, T)> {
  columns = csv.column_names<T>()
  for name in @missing(columns) {
    if not optional.has(name) { fail MissingColumn { name } }
  }

  options = csv.RecordOptions {
    allow_missing: optional,
    trim_cells: true,
    decimal_mark: @dialect.decimal_mark,
  }

  text = @with_other_headings_numbered(columns)
  var reader = csv.named_reader(text, @dialect.separator), rows = List<(Int, T)>()
  reader.rename_columns(column_name)
  while reader.next() {
    if reader.row.all(cell => cell.is_blank()) { continue }
    rows.push((reader.line, reader.decode<T>(options)))
  }

  rows
}
