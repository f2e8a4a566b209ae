import random
import ../units { Power }

data Row { mw: Power, note: Text }
Row is csv.Csv

fn powers(text: Str) -> List<(Int, Power)> {
  Sheet { name: "a.csv", text }.rows<Row>().map(((line, row)) => (line, row.mw))
}

fn refusal(text: Str) -> Text {
  _ = powers(text) catch e { return e.message }
  "accepted"
}

test "both dialects are read, with their line numbers" {
  expect powers("mw,note\n1.5,x\n\n 2 ,y") == [(2, 1.5), (4, 2)]
  expect powers("\u{feff}Note; MW;extra\r\nx;1,500;z\r\n;;\r\n") == [(2, 1.5)]
}

test "a number that could be misread is refused" {
  expect refusal("mw;note\n1.500;x")
    == "a.csv: line 2: mw has a point, but its decimal mark should be a comma"
  expect refusal("mw,note\n1,5,x")
    == "a.csv: line 2: a row has a different number of cells than the header"
  expect refusal("mw,note\n1.0005,x")
    == "a.csv: line 2: mw must be a number with at most 3 decimal places"
  expect refusal("mw,note\n-1,x") == "a.csv: line 2: mw must be 0 to 1000000"
  expect refusal("mw,note\n,x")
    == "a.csv: line 2: mw is empty, but must be a number with at most 3 decimal places"
}

test "an empty file isn't taken for an empty list" {
  expect refusal("") == "a.csv: the header has no column mw"
  expect powers("mw,note\n").is_empty()
}

const odd_cells: List<Text> = [
  "",
  " ",
  "x",
  "X",
  "x;y",
  "x,y",
  "x\ny",
  "\r\n",
  "\"",
  "1 x",
  "x;note",
  "x,note",
  "\u{fffd}",
]

// It's only quoted if it has to be, as a spreadsheet does it.
fn cell_text(cell: Str, separator: Str) -> Text {
  is_plain = not [separator, "\"", "\n", "\r"].any(special => cell.contains(special))
  if is_plain { cell } else { "\"{cell.replace("\"", "\"\"")}\"" }
}

data OtherColumn { place: u8, heading: u8, cell: u8 }

test "other columns change no row, whatever they hold" (others: List<OtherColumn>) {
  (separator, number) = each((",", "1.5"), (";", "1,5"))
  var header: List<Text> = ["MW", " note"], row: List<Text> = [number, "x"]
  for other in others {
    at = Int(other.place) % (header.size + 1)
    header.insert(at, cell_text(odd_cells[Int(other.heading) % odd_cells.size], separator))
    row.insert(at, cell_text(odd_cells[Int(other.cell) % odd_cells.size], separator))
  }

  top = "{each("", "\u{feff}", "\u{feff}\r\n")}{header.join(separator)}\n"
  expect powers(top + row.join(separator)) == [(top.count("\n") + 1, 1.5)]
}

test "a column that's used can't be there twice" {
  expect refusal("mw,note,{each("mw", " MW", "Note")}\n1,x,2")
    == "a.csv: line 1: two columns have the same name"
}

test "wrong headings are reported as such, in either dialect" {
  text = each("\"Last\";\"Notiz\"\n1,5;x", "Last;Notiz\n1,5;\"x\"", "\"Load\",\"Notes\"\n1.5,x")
  expect refusal(text) == "a.csv: the header has no column mw"
}

data MwRow { mw: Power }
MwRow is csv.Csv

// Each line is written as a whole row, and a quote that lands in a note isn't escaped.
test "wherever stray quotes are, a file is refused or has every one of its rows read" {
  var rng = random.new(each(0..20))
  notes = ["x", "", "\"", "\"x", "x\"", "\"\"\""]
  for _ in 0..1000 {
    (width, row_count) = (2 + rng.below(3), 1 + rng.below(3))
    (mw_at, separator) = (rng.below(width), [",", ";"][rng.below(2)])
    var text = ""
    for row in 0..=row_count {
      var cells = List.filled_by(width, _ => "{notes[rng.below(1 + rng.below(notes.size))]}")
      cells[mw_at] = if row == 0 { "mw" } else { "{row}" }
      text.add(cells.join(separator) + ["\n", "\r\n", "\r"][rng.below(3)])
    }

    rows = Sheet { name: "a.csv", text }.rows<MwRow>() catch _ { continue }
    expect (text, rows.map(((line, row)) => (line, row.mw.units)))
      == (text, List.filled_by(row_count, at => (at + 2, 1000 * (at + 1))))
  }
}

fn hidden_at(line: Int, separators: Str = "commas") -> Text {
  "a.csv: line {line}: quotes join several lines here, and may hide a row. "
    + "Remove any stray quote, or the note's line breaks or {separators}"
}

test "a row or header is refused just if it has several lines and the separators for another row" {
  (separator, other, name) = each((",", ";", "commas"), (";", ",", "semicolons"))
  (in_first, in_second, line_break) = (each(0..5), each(0..4), each("", "\n", "\r\n", "\r"))
  first = cell_text("a{line_break}{separator.repeat(in_first)}{other.repeat(3)}", separator)
  notes = first + separator + cell_text(separator.repeat(in_second), separator)
  line = each(1, 3)
  var text = ""
  for at, start in ["mw,note,", "1,x,", "2,y,"] {
    text.add(start.replace(",", separator))
    text.add("{if at + 1 == line { notes[..] } else { separator }}\n")
  }

  is_refused = line_break != "" and in_first + in_second >= 3
  expect refusal(text) == if is_refused { hidden_at(line, name) } else { "accepted" }
}

test "quotes in different columns are refused too, even if they only make the header wider" {
  expect refusal("a,mw,note\n\n\",1,x\ny,2,\"") == hidden_at(3)
  expect refusal("a,mw,note\n\nx,1,\"\n\",2,y")
    == "a.csv: line 3: a row has a different number of cells than the header"
  expect refusal("a,mw,note,\"\n\",1,x,y") == hidden_at(1)
  expect refusal("\",mw,note\n\",1,x") == hidden_at(1)
  expect refusal("a,mw,note,\"Deal\nNr\",b,c,d") == "accepted"
}
