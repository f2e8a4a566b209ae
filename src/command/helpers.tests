// The tests in this folder run the real main on a simulated machine, with these helpers.
import server/scenarios { CommandResult, read_file, write_file }
import ../calendar { ClockChanges, Hour }
import ../fixtures { forecast_text, german_changes, month_of, weekday_peak }
import ../main
import ../units { Mw }

pub const inputs: List<(Text, Text)> = [
  ("in/clock-changes.csv", "date,from,to\n2028-03-26,02:00,03:00\n2028-10-29,03:00,02:00\n"),
  (
    "in/blocks.csv",
    "block,days,hours,lot_mw\nbase,Mon-Sun,00:00-24:00,1\npeak,Mon-Fri,08:00-20:00,1\n",
  ),
  ("in/prices.csv", "block;period;eur_per_mwh\n"),
  ("in/purchases.csv", "block,period,mw\n"),
  ("in/limits.csv", "period,min_percent,max_percent\n2028,90,110\n"),
  ("in/forecast.csv", "date,hour,mw\n"),
]

// The folder "in" has no forecast, prices or purchases yet.
pub fn with_folder(scene: fn()) {
  files = inputs.map(((path, text)) => (path[..], text.bytes))
  scenarios.run(main.main, autostart: false, files: files, scene)
}

// The folder is complete, and its plan is to buy 4 MW of base for October.
pub fn with_october(scene: fn()) {
  with_folder(() => {
    set_forecast("2028-10", "2028-10", _ => 10.25)
    set_rows("prices", "base;2028-10;80,50\npeak;2028-10;100\n")
    set_rows("purchases", "base,2028,6\n")
    scene()
  })
}

// Replaces a file's rows, and keeps its header.
pub fn set_rows(name: Str, rows: Str) {
  text = read_file("in/{name}.csv") else panic("it's one of the inputs")
  write_file("in/{name}.csv", "{text.lines()[0]}\n{rows}")
}

// This gives prices.csv commas and a bid column.
pub fn set_market(prices: Str, purchases: Str) {
  write_file("in/prices.csv", "block,period,eur_per_mwh,bid_eur_per_mwh\n{prices}")
  set_rows("purchases", purchases)
}

pub fn set_forecast(
  first: Str,
  last: Str,
  demand_in: fn(Hour) -> Mw,
  changes: ClockChanges = german_changes(),
) {
  var rows = ""
  for month in month_of(first).through(month_of(last)) {
    for hour in calendar.hours_of_month(month, changes) {
      mw = demand_in(hour).text().without_trailing_zeros()
      rows.add("{hour.date},{hour.start.zero_pad(2)}:00,{mw}\n")
    }
  }

  set_rows("forecast", rows)
}

pub fn two_levels(hour: Hour, peak: Mw, off_peak: Mw) -> Mw {
  if weekday_peak().has(hour) { peak } else { off_peak }
}

// `levels` has one for each month of a quarter.
pub fn by_month(hour: Hour, levels: [Mw; 3]) -> Mw { levels[(hour.date.month - 1) % 3] }

// Returns the lines of a summary that come after the mismatch.
pub fn footer(run: CommandResult) -> List<Text> {
  (_, some(rest)) = run.stdout.cut_text(" with these orders.\n") else panic("there's no summary")
  rest.lines().map(line => "{line}")
}

pub fn on_stderr(lines: [Text]) -> Text { lines.map(line => "powerplan: {line}\n").join("") }

pub fn refused(message: Str) -> CommandResult {
  CommandResult { exit_code: 2, stderr: "powerplan: {message}\n" }
}

// What --hourly prints for a month whose hours all have the same figures.
pub fn hourly_text(month: Str, figures: Str) -> Text {
  forecast_text(month, month, figures)
    .replace(",mw", ",forecast_mw,existing_mw,proposed_mw,remainder_mw")
}
