import ../units { Power }

data Row { mw: Power, note: Text }
Row is csv.Csv

fn powers(text: Str) -> List<(Int, Power)> {
  Sheet { name: "a.csv", text }.rows<Row>().map(((line, row)) => (line, row.mw))
}

fn refusal(text: Str) -> Text {
  _ = powers(text) catch e { return e.message }
  "accepted"
}

test "both dialects are read, with their line numbers" {
  expect powers("mw,note\n1.5,x\n\n 2 ,y") == [(2, 1.5), (4, 2)]
  expect powers("\u{feff}Note; MW;extra\r\nx;1,500;z\r\n;;\r\n") == [(2, 1.5)]
}

test "a number that could be misread is refused" {
  expect refusal("mw;note\n1.500;x")
    == "a.csv: line 2: mw has a point, but its decimal mark should be a comma"
  expect refusal("mw,note\n1,5,x")
    == "a.csv: line 2: a row has a different number of cells than the header"
  expect refusal("mw,note\n1.0005,x")
    == "a.csv: line 2: mw must be a number with at most 3 decimal places"
  expect refusal("mw,note\n-1,x") == "a.csv: line 2: mw must be 0 to 1000000"
  expect refusal("mw,note\n,x")
    == "a.csv: line 2: mw is empty, but must be a number with at most 3 decimal places"
}

test "an empty file isn't taken for an empty list" {
  expect refusal("") == "a.csv: the header has no column mw"
  expect powers("mw,note\n").is_empty()
}
