// Reads one of the back office's CSV files, and says where any mistake in it is.
import csv

pub data Sheet { name: Text, text: Text }
pub data BadInput { message: Text }

pub fn Sheet.problem(self, message: Str) -> BadInput { BadInput { message: "{@name}: {message}" } }

pub fn Sheet.problem_at(self, line: Int, message: Str) -> BadInput {
  @problem("line {line}: {message}")
}

// Returns each row with its line number. A German spreadsheet writes semicolons and decimal commas.
// The header decides both, so that 1.500 is never guessed to be one number or the other.
pub fn Sheet.rows<T: csv.Csv + Owned>(self) -> List<(Int, T)> {
  is_german = @text.trim_start().cut('\n').0.has(';')
  options = csv.RecordOptions {
    trim_cells: true,
    decimal_mark: if is_german { :comma } else { :point },
  }

  var rows = List<(Int, T)>()
  {
    var reader = csv.named_reader(@text, if is_german { ';' } else { ',' })
    reader.rename_columns(name => name.trim().lower_ascii())
    for column in csv.column_names<T>() {
      if not reader.names.has(column) { fail @problem("the header has no column {column}") }
    }

    while reader.next() {
      if reader.row.all(cell => cell.is_blank()) { continue }
      rows.push((reader.line, reader.decode<T>(options)))
    }
  } catch e {
    fail match e {
      BadInput(problem) => problem
      csv.ParseError(problem) => @problem_at(problem.line, "{problem.kind.message()}")
      csv.RecordError(problem) => {
        hint = if problem.hint.is_empty() { "" } else { " ({problem.hint})" }
        @problem_at(problem.line, "{problem.column} {problem.message}{hint}")
      }
    }
  }

  rows
}
