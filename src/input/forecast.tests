import ../fixtures { forecast_text, german_changes }
import ./sheet { BadInput }

fn changes_of(rows: Str) -> ClockChanges {
  read_clock_changes(Sheet { name: "c.csv", text: "date,from,to\n{rows}" })
}

test "clock changes are read as the clock's jump" {
  expect changes_of("2028-03-26,02:00,03:00\n2028-10-29,3:00,2:00") == german_changes()
  expect changes_of("2028-03-26,02:00,{each("02:00", "04:00")}") fails BadInput {
    message: "c.csv: line 2: the clocks must move by one hour",
  }

  expect changes_of("2028-03-26,02:00,03:00\n2028-03-26,03:00,02:00") fails BadInput {
    message: "c.csv: line 3: 2028-03-26 is listed twice",
  }
}

// Returns the number of hours in each month, or the first sentence of the refusal.
fn outcome(text: Str, changes: ClockChanges) -> Text {
  months = read_forecast(Sheet { name: "f.csv", text }, changes) catch e {
    return e.message.cut_text(". ").0
  }

  "{months.map(((_, demand)) => demand.size)}"
}

test "the two hours at 02:00 keep their own amounts" {
  text = forecast_text("2028-10", "2028-10", "1")
    .replace("29,01:00,1\n2028-10-29,02:00,1", "29,01:00,1\n2028-10-29,02:00,7")
  (_, demand) = read_forecast(Sheet { name: "f.csv", text }, german_changes())[0]
  expect demand[28 * 24..28 * 24 + 5].map(hour => hour.power) == [1, 1, 7, 1, 1]
}

test "the forecast and the clock changes have to agree" {
  spring = forecast_text("2028-02", "2028-03", "1")
  autumn = forecast_text("2028-10", "2028-10", "1")
  expect outcome(spring, german_changes()) == "[696, 743]"
  expect outcome(spring, Map())
    == "f.csv: line 1300: expected 2028-03-26 02:00, but found 2028-03-26 03:00"
  expect outcome(spring.replace("03-26,03:00", "03-26,02:00,1\n2028-03-26,03:00"), german_changes())
    == "f.csv: line 1300: expected 2028-03-26 03:00, but found 2028-03-26 02:00"
  expect outcome(autumn, Map())
    == "f.csv: line 677: expected 2028-10-29 03:00, but found 2028-10-29 02:00"
}

test "a forecast that lacks any one hour is refused" (line: u16) {
  text = forecast_text("2028-10", "2028-11", "1")
  var lines = text.lines()
  _ = lines.remove(1 + Int(line) % (745 + 720))
  expect outcome(lines.join("\n"), german_changes()).starts_with("f.csv: ")
}

test "a forecast that has any one hour again, anywhere, is refused" (line: u16, place: u16) {
  text = forecast_text("2028-10", "2028-11", "1")
  var lines = text.lines()
  lines.insert(1 + Int(place) % lines.size, lines[1 + Int(line) % (745 + 720)])
  expect outcome(lines.join("\n"), german_changes()).starts_with("f.csv: ")
}

test "a forecast may cross a year's end, but not skip a year or go back" {
  december = forecast_text("2027-12", "2027-12", "1")
  expect outcome(forecast_text("2027-12", "2028-02", "1"), Map()) == "[744, 744, 696]"

  next = each("2029-01", "2027-01", "2027-12")
  expect outcome(december + forecast_text(next, next, "1").trim_prefix("date,hour,mw\n"), Map())
    == "f.csv: line 746: expected 2028-01-01 00:00, but found {next}-01 00:00"
}

test "the forecast has to be whole months in a row" {
  january = forecast_text("2028-01", "2028-01", "1")
  expect outcome("date,hour,mw\n", Map()) == "f.csv: there are no hours"
  expect outcome(january + "2028-02-01,00:00,1", Map())
    == "f.csv: it ends before 2028-02-01 01:00, and must cover whole months"
  expect outcome(january + "2028-03-01,00:00,1", Map())
    == "f.csv: line 746: expected 2028-02-01 00:00, but found 2028-03-01 00:00"
  expect outcome(forecast_text("9999-12", "9999-12", "1") + "9999-12-31,23:00,1", Map())
    == "f.csv: line 746: no month comes after 9999-12"
}
