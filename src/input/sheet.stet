// Reads one of the back office's CSV files, and says where any mistake in it is.
import csv
import ./csv_file { Dialect, MissingColumn }
import ./stray_quotes

pub data Sheet { name: Text, text: Text }
pub data BadInput { message: Text }

pub fn Sheet.problem(self, message: Str) -> BadInput { BadInput { message: "{@name}: {message}" } }

pub fn Sheet.problem_at(self, line: Int, message: Str) -> BadInput {
  @problem("line {line}: {message}")
}

// Returns each row with its line number. The header needs all of T's columns that aren't
// `optional`.
pub fn Sheet.rows<T: csv.Csv + Owned>(self, optional: [Str] = []) -> List<(Int, T)> {
  read_rows<T>(@text, optional) catch e {
    fail match e {
      MissingColumn(column) => @problem("the header has no column {column.name}")
      HiddenRow(hidden) => {
        separators = hidden.dialect.separator_plural
        advice = "Remove any stray quote, or the note's line breaks or {separators}"
        @problem_at(hidden.line, "quotes join several lines here, and may hide a row. {advice}")
      }
      csv.ParseError(problem) => @problem_at(problem.line, "{problem.kind.message()}")
      csv.RecordError(problem) => {
        hint = if problem.hint.is_empty() { "" } else { " ({problem.hint})" }
        @problem_at(problem.line, "{problem.column} {problem.message}{hint}")
      }
    }
  }
}

data HiddenRow { line: Int, dialect: Dialect }

fn read_rows<T: csv.Csv + Owned>(text: Str, optional: [Str]) -> List<(Int, T)> {
  file = csv_file.in_best_dialect(text, csv.column_names<T>())
  if stray_quotes.line_hiding_row<T>(file, optional) is some(line) {
    fail HiddenRow { line, dialect: file.dialect }
  }

  file.records<T>(optional)
}
