// Two stray quotes, such as ditto marks, make one cell of all that's between them. That's valid
// CSV, but it may swallow a row.
import csv
import ./csv_file { CsvFile }

const line_breaks = ascii_set("\r\n")

// Returns where the first row or header begins that may have swallowed a row. It stops at any text
// that isn't CSV, which `CsvFile.records` refuses.
pub fn line_hiding_row<T: csv.Csv + Owned>(file: CsvFile, optional: [Str]) -> Int? {
  if has_row_in_header<T>(file, optional) { return file.header.line }

  var reader = copy file.header
  while not has_room_for_row(reader.row, file) {
    has_more = reader.next() catch _ { return none }
    if not has_more { return none }
  }

  reader.line
}

fn has_room_for_row(cells: [Text], file: CsvFile) -> Bool {
  if cells.all(cell => cell.find_in(line_breaks) is none) { return false }
  separators = cells.sum(cell => cell.bytes.count(byte => byte == file.dialect.separator))
  separators >= file.header.row.size - 1
}

// A quote from the header to an earlier column of a row makes the header wider, so counting
// separators would miss it. Then one of the header's later lines reads as a row below its first.
fn has_row_in_header<T: csv.Csv + Owned>(file: CsvFile, optional: [Str]) -> Bool {
  unquoted = file.header.row.join("{Char(file.dialect.separator)}").replace("\"", "")
  lines = unquoted.split_in(line_breaks).list()
  lines[1..].any(line => {
    two_lines = "{lines[0]}\n{line}"
    rows = CsvFile(two_lines, file.dialect).records<T>(optional) catch _ { return false }
    not rows.is_empty()
  })
}
