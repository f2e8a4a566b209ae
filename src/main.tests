// These tests run the real main on a simulated machine, apart from the last, which calls a step of
// it.
import random
import server/scenarios {
  CommandResult, read_file, read_file_bytes, run_command, start_command, write_file,
}
import time
import ./calendar { ClockChanges, Hour }
import ./coverage { Limits }
import ./fixtures {
  asking, day, forecast_text, german_changes, month_of, portfolio_of, product, weekday_peak,
}
import ./units { Mw }

const inputs: List<(Text, Text)> = [
  ("in/clock-changes.csv", "date,from,to\n2028-03-26,02:00,03:00\n2028-10-29,03:00,02:00\n"),
  (
    "in/blocks.csv",
    "block,days,hours,lot_mw\nbase,Mon-Sun,00:00-24:00,1\npeak,Mon-Fri,08:00-20:00,1\n",
  ),
  ("in/prices.csv", "block;period;eur_per_mwh\n"),
  ("in/purchases.csv", "block,period,mw\n"),
  ("in/limits.csv", "period,min_percent,max_percent\n2028,90,110\n"),
  ("in/forecast.csv", "date,hour,mw\n"),
]

// The folder "in" has no forecast, prices or purchases yet.
fn with_folder(scene: fn()) {
  files = inputs.map(((path, text)) => (path[..], text.bytes))
  scenarios.run(main, autostart: false, files: files, scene)
}

// The folder is complete, and its plan is to buy 4 MW of base for October.
fn with_october(scene: fn()) {
  with_folder(() => {
    set_forecast("2028-10", "2028-10", _ => 10.25)
    set_rows("prices", "base;2028-10;80,50\npeak;2028-10;100\n")
    set_rows("purchases", "base,2028,6\n")
    scene()
  })
}

// Replaces a file's rows, and keeps its header.
fn set_rows(name: Str, rows: Str) {
  text = read_file("in/{name}.csv") else panic("it's one of the inputs")
  write_file("in/{name}.csv", "{text.lines()[0]}\n{rows}")
}

// This gives prices.csv commas and a bid column.
fn set_market(prices: Str, purchases: Str) {
  write_file("in/prices.csv", "block,period,eur_per_mwh,bid_eur_per_mwh\n{prices}")
  set_rows("purchases", purchases)
}

fn set_forecast(
  first: Str,
  last: Str,
  demand_in: fn(Hour) -> Mw,
  changes: ClockChanges = german_changes(),
) {
  var rows = ""
  for month in month_of(first).through(month_of(last)) {
    for hour in calendar.hours_of_month(month, changes) {
      mw = demand_in(hour).text().without_trailing_zeros()
      rows.add("{hour.date},{hour.start.zero_pad(2)}:00,{mw}\n")
    }
  }

  set_rows("forecast", rows)
}

fn two_levels(hour: Hour, peak: Mw, off_peak: Mw) -> Mw {
  if weekday_peak().has(hour) { peak } else { off_peak }
}

// `levels` has one for each month of a quarter.
fn by_month(hour: Hour, levels: [Mw; 3]) -> Mw { levels[(hour.date.month - 1) % 3] }

// Returns the lines of a summary that come after the mismatch.
fn footer(run: CommandResult) -> List<Text> {
  (_, some(rest)) = run.stdout.cut_text(" with these orders.\n") else panic("there's no summary")
  rest.lines().map(line => "{line}")
}

fn on_stderr(lines: [Text]) -> Text { lines.map(line => "powerplan: {line}\n").join("") }

fn refused(message: Str) -> CommandResult {
  CommandResult { exit_code: 2, stderr: "powerplan: {message}\n" }
}

// What --hourly prints for a month whose hours all have the same figures.
fn hourly_text(month: Str, figures: Str) -> Text {
  forecast_text(month, month, figures)
    .replace(",mw", ",forecast_mw,existing_mw,proposed_mw,remainder_mw")
}

// Lists these years' periods, each with its first and last month, counted from 0 for January 2028.
fn periods_of_years(first: Int, last: Int) -> List<(Text, Int, Int)> {
  var periods = List<(Text, Int, Int)>()
  for year in first..=last {
    start = (year - 2028) * 12
    periods.push(("{year}", start, start + 11))
    for q in 0..4 {
      periods.push(("{year}-Q{q + 1}", start + 3 * q, start + 3 * q + 2))
    }

    for month in start..start + 12 { periods.push((month_name(month), month, month)) }
  }

  periods
}

fn month_name(month: Int) -> Text {
  "{2028 + month.floor_div(12)}-{(month.floor_mod(12) + 1).zero_pad(2)}"
}

fn line_naming(words: Str, names: [Text]) -> List<Text> {
  if names.is_empty() { [] } else { ["{words}: {names.join(", ")}."] }
}

fn set_first_quarter() {
  set_forecast("2028-01", "2028-03", _ => 10)
  prices = "base,2028-Q1,90,\nbase,2028-01,98,\nbase,2028-02,96,\nbase,2028-03,82,"
  set_market(prices, purchases: "base,2028-Q1,9")
}

const under_warning = "powerplan: 2028-10 is under its coverage limits: 97.56%, against 100-110%\n"

test "a plan within its limits is printed" with scenarios {
  stdout = """
    Proposed orders
    Buy           Lots     MW  Hours        MWh  EUR/MWh         EUR
    base 2028-10     4  4.000    745  2,980.000    80.50  239,890.00
    Total                             2,980.000           239,890.00

    Months, in MWh
    Month     Forecast   Existing   Proposed  Shortage  Surplus   Cover   Limits  Flag
    2028-10  7,636.250  4,470.000  2,980.000   186.250    0.000  97.56%  90-110%
    Total    7,636.250  4,470.000  2,980.000   186.250    0.000

    Mismatch: 3,166.250 MWh now, 186.250 MWh with these orders.

    """
  with_october(() => { expect run_command("in") == CommandResult { stdout } })
}

test "a breach shows in the table, on standard error and in the exit code" with scenarios {
  with_october(() => {
    set_rows("limits", "2028,100,110")
    run = run_command("in")
    expect run.stdout.contains("97.56%  100-110%  UNDER\n")
    expect (run.exit_code, run.stderr) == (1, under_warning)
  })
}

test "--hourly prints all 25 hours of the long day, and still flags the month" with scenarios {
  with_october(() => {
    set_rows("limits", "2028,100,110")
    stdout = hourly_text("2028-10", "10.250,6.000,4.000,0.250")
    expect stdout.count("2028-10-29") == 25
    expect run_command("in --hourly")
      == CommandResult { exit_code: 1, stdout, stderr: under_warning }
  })
}

test "--keep-limits mends a breach if whole lots can, and else still flags it" with scenarios {
  with_october(() => {
    set_rows("limits", "2028,100,110")
    expect run_command("in --keep-limits").exit_code == 0
    set_rows("limits", "2028,100,100")
    run = run_command("in --keep-limits")
    expect run.exit_code == 1 and run.stdout.contains("97.56%  100-100%  UNDER\n")
  })
}

test "--min-gain drops an order that gains no more than it asks" with scenarios {
  with_october(() => {
    expect run_command("in --min-gain 2979.999") == run_command("in")
    expect run_command("in --min-gain 2980").stdout.starts_with("Proposed orders\nNone.\n")
    expect run_command("in --min-gain=-1").exit_code == 2
  })
}

test "bad input gives no plan" with scenarios {
  with_october(() => {
    expect run_command("x") == refused("x/clock-changes.csv: no such file or folder")

    set_rows("limits", "2028-Q3,90,110")
    expect run_command("in") == refused("limits.csv: there are no limits for 2028-10")
  })
}

test "a column that isn't used may be in another encoding" with scenarios {
  with_october(() => {
    expected = run_command("in")
    write_file("in/purchases.csv", concat([
      "block,period,mw,seller\nbase,2028,6,M",
      [0xfc],
      "ller",
    ]))
    expect run_command("in") == expected
  })
}

test "a column that isn't used may have any heading" with scenarios {
  with_october(() => {
    expected = run_command("in")
    write_file(
      "in/purchases.csv",
      each(
        "block,period,mw,note,note\nbase,2028,6,a,b",
        "block,period,mw,seller; broker\nbase,2028,6,a",
        "\"Deal\nNr\";block;period;mw\n1;base;2028;6,0",
      ),
    )
    expect run_command("in") == expected
  })
}

test "lost output has its own exit code" with scenarios {
  with_october(() => {
    process = start_command("in")
    process.close_output()
    expect process.wait_for_exit(1m) == 3
  })
}

// Changes one byte of a file, or cuts the file off there.
test "damaged input gives a plan or a refusal" (file: u8, position: u16, new_byte: u8?)
    with scenarios {
  with_october(() => {
    (path, _) = inputs[Int(file) % inputs.size]
    var bytes = read_file_bytes(path) else panic("it's one of the inputs")
    at = Int(position) % bytes.size
    if new_byte is some(byte) { bytes[at] = byte } else { bytes.truncate(at) }
    write_file(path, bytes)

    run = run_command("in")
    is_flagged = run.stdout.contains("UNDER") or run.stdout.contains("OVER")
    expect run.exit_code == if run.stdout.is_empty() { 2 } else if is_flagged { 1 } else { 0 }
  })
}

test "a purchase with a mistyped year is named once, and with --hourly only on standard error"
    with scenarios {
  with_folder(() => {
    set_forecast("2028-02", "2028-02", _ => 20)
    set_rows("prices", "base;2028-02;96,25")
    set_rows("purchases", "base,2082,15\nbase,2028-Q1,5\npeak,2028-01,1\nbase,2082,0.5")
    line = "Purchases not counted, since they are outside the forecast: base 2082, peak 2028-01."
    run = run_command("in")
    expect run.stdout.contains("base 2028-02    15  ") and footer(run) == [line]
    expect (run.exit_code, run.stderr) == (0, on_stderr([line]))

    stdout = hourly_text("2028-02", "20.000,5.000,15.000,0.000")
    expect run_command("in --hourly") == CommandResult { stdout, stderr: run.stderr }
  })
}

test "a limit with a mistyped year is named, but not one that's overridden" with scenarios {
  with_folder(() => {
    set_forecast("2028-02", "2028-02", _ => 10.4)
    set_rows("prices", "base;2028-02;96,25")
    set_rows("purchases", "base,2028,6")
    set_rows("limits", "2082-02,97,103\n2028,80,120\n2028-Q1,90,110\n2027,90,110")
    line = "Limits not used, since they are outside the forecast: 2082-02, 2027."
    run = run_command("in")
    expect run.stdout.contains("96.15%  90-110%\n") and footer(run) == [line]
    expect (run.exit_code, run.stderr) == (0, on_stderr([line]))
  })
}

// The longest files have more names than fit in a line of a log.
test "every price, purchase and limit that's left out is named, in its file's order, and no other"
    with scenarios {
  set_time_limit(120s)
  var rng = random.new(each(0..40))
  first = rng.below(13) - 2
  last = first + rng.below(4)
  (periods, size) = if rng.chance(0.2) {
    (periods_of_years(2020, 2036), 280)
  } else {
    (periods_of_years(2027, 2029), rng.below(12))
  }

  var prices = "", purchases = "", limits = ""
  var unoffered = List<Text>(), uncounted = List<Text>(), unused = List<Text>()
  for (name, from, to) in rng.sample(periods, size) {
    prices.add("peak;{name};80\n")
    if from < first or last < to { unoffered.push("peak {name}") }
  }

  for _ in 0..size {
    (name, from, to) = periods[rng.below(periods.size)]
    shape = ["base", "peak"][rng.below(2)]
    purchases.add("{shape},{name},{rng.below(3)}\n")
    if to < first or last < from { uncounted.push_unique("{shape} {name}") }
  }

  var limited = rng.sample(periods, size)
  for month in first..=last { limited.push_unique((month_name(month), month, month)) }
  for (name, from, to) in limited {
    limits.add("{name},0,1000\n")
    if to < first or last < from { unused.push(name) }
  }

  lines = line_naming("Not considered, since they deliver outside the forecast", unoffered)
    + line_naming("Purchases not counted, since they are outside the forecast", uncounted)
    + line_naming("Limits not used, since they are outside the forecast", unused)
  with_folder(() => {
    set_forecast(month_name(first), month_name(last), _ => 10)
    set_rows("prices", prices)
    set_rows("purchases", purchases)
    set_rows("limits", limits)
    run = run_command("in")
    expect (footer(run), run.stderr, run.exit_code) == (lines, on_stderr(lines), 0)
  })
}

test "a March with last year's clock changes is named last, and before the flags" with scenarios {
  with_folder(() => {
    set_forecast("2028-03", "2028-03", _ => 10.4, changes: Map())
    set_rows("clock-changes", "2027-03-28,02:00,03:00\n2027-10-31,03:00,02:00")
    set_rows("prices", "base;2028-03;82,60\nbase;2028;81,40")
    set_rows("purchases", "peak,2027,2.5")
    set_rows("limits", "2028,97,103\n2028-Q2,90,110")
    lines: List<Text> = [
      "Not considered, since they deliver outside the forecast: base 2028.",
      "Purchases not counted, since they are outside the forecast: peak 2027.",
      "Limits not used, since they are outside the forecast: 2028-Q2.",
      "No clock change is listed for: 2028-03.",
    ]
    stderr = on_stderr(lines + ["2028-03 is under its coverage limits: 96.15%, against 97-103%"])
    run = run_command("in")
    expect run.stdout.contains("base 2028-03    10  10.000    744  ") and footer(run) == lines
    expect (run.exit_code, run.stderr) == (1, stderr)
    expect run_command("in --hourly").stderr == stderr
  })
}

// A change may be on any day of any month, and go either way.
test "every March and October with no clock change of its own is named, in calendar order"
    with scenarios {
  set_time_limit(120s)
  var rng = random.new(each(0..30))
  first = rng.below(12)
  last = first + rng.below(15)
  var changes: ClockChanges = Map(), rows = List<Text>(), missing = List<Text>()
  for month in -12..36 {
    name = month_name(month)
    if rng.chance(0.5) {
      days = time.days_in_month(month_of(name).year, month_of(name).month)
      date = day("{name}-{[1, 26, days][rng.below(3)].zero_pad(2)}")
      skips = rng.chance(0.5)
      changes[date] = if skips { :skips(2) } else { :repeats(2) }
      rows.push(if skips { "{date},02:00,03:00" } else { "{date},03:00,02:00" })
    } else if first <= month <= last and (name.ends_with("-03") or name.ends_with("-10")) {
      missing.push(name)
    }
  }

  rng.shuffle(edit rows)
  lines = line_naming("No clock change is listed for", missing)
  with_folder(() => {
    set_forecast(month_name(first), month_name(last), _ => 6, changes)
    set_rows("clock-changes", rows.join("\n"))
    set_rows("purchases", "base,2028,6")
    set_rows("limits", List.filled_by(last / 12 + 1, years => "{2028 + years},0,1000").join("\n"))
    run = run_command("in")
    expect (footer(run), run.stderr, run.exit_code) == (lines, on_stderr(lines), 0)
  })
}

test "--sell names each order's side, and its totals are net" with scenarios {
  stdout = """
    Proposed orders
    Order              Lots      MW  Hours         MWh  EUR/MWh          EUR
    sell base 2028-02     8  -8.000    696  -5,568.000    89.50  -498,336.00
    buy peak 2028-02      8   8.000    252   2,016.000   110.00   221,760.00
    Total                                   -3,552.000           -276,576.00

    Months, in MWh
    Month     Forecast   Existing    Proposed  Shortage  Surplus    Cover   Limits  Flag
    2028-02  3,408.000  6,960.000  -3,552.000     0.000    0.000  100.00%  90-110%
    Total    3,408.000  6,960.000  -3,552.000     0.000    0.000

    Mismatch: 3,552.000 MWh now, 0.000 MWh with these orders.

    """
  with_folder(() => {
    set_forecast("2028-02", "2028-02", hour => two_levels(hour, peak: 10, off_peak: 2))
    set_market("base,2028-02,90,89.50\npeak,2028-02,110,110", purchases: "base,2028,10")
    expect run_command("in --sell") == CommandResult { stdout }
  })
}

test "a sale at a negative bid costs money, and a bid outside the forecast is named"
    with scenarios {
  stdout = """
    Proposed orders
    Order              Lots      MW  Hours       MWh  EUR/MWh       EUR
    sell peak 2028-02     2  -2.000    252  -504.000    -3.55  1,789.20
    Total                                   -504.000           1,789.20

    Months, in MWh
    Month     Forecast   Existing  Proposed  Shortage    Surplus    Cover   Limits  Flag
    2028-02  5,448.000  7,590.000  -504.000     0.000  1,638.000  130.07%  90-110%  OVER
    Total    5,448.000  7,590.000  -504.000     0.000  1,638.000

    Mismatch: 2,142.000 MWh now, 1,638.000 MWh with these orders.
    Not considered, since they deliver outside the forecast: base 2028.

    """
  with_folder(() => {
    set_forecast("2028-02", "2028-02", hour => two_levels(hour, peak: 4, off_peak: 10))
    set_rows("purchases", "base,2028,10\npeak,2028-Q1,2.5")
    header = "block;period;eur_per_mwh;bid_eur_per_mwh"
    write_file("in/prices.csv", "{header}\npeak;2028-02;;-3,55\nbase;2028;;80,00")
    run = run_command("in --sell")
    expect (run.exit_code, run.stdout) == (1, stdout)
  })
}

test "a sale out of a quarter that's bought has to gain the minimum too" with scenarios {
  stdout = """
    Proposed orders
    Order              Lots      MW  Hours         MWh  EUR/MWh           EUR
    buy base 2028-Q2      9   9.000  2,184  19,656.000    70.00  1,375,920.00
    sell base 2028-06     5  -5.000    720  -3,600.000    71.25   -256,500.00
    Total                                   16,056.000           1,119,420.00

    Months, in MWh
    Month      Forecast  Existing    Proposed  Shortage  Surplus    Cover   Limits  Flag
    2028-04   7,200.000     0.000   6,480.000   720.000    0.000   90.00%  90-110%
    2028-05   6,696.000     0.000   6,696.000     0.000    0.000  100.00%  90-110%
    2028-06   2,880.000     0.000   2,880.000     0.000    0.000  100.00%  90-110%
    Total    16,776.000     0.000  16,056.000   720.000    0.000

    Mismatch: 16,776.000 MWh now, 720.000 MWh with these orders.

    """
  with_folder(() => {
    set_forecast("2028-04", "2028-06", hour => by_month(hour, [10, 9, 4]))
    set_market("base,2028-Q2,70,\nbase,2028-05,68,67.50\nbase,2028-06,72,71.25", purchases: "")
    expect run_command("in --sell --min-gain 1000") == CommandResult { stdout }
  })
}

test "a month that's oversold already stops its quarter from being sold" with scenarios {
  stdout = """
    Proposed orders
    Order              Lots      MW  Hours         MWh  EUR/MWh          EUR
    sell base 2028-04     7  -7.000    720  -5,040.000    70.00  -352,800.00
    Total                                   -5,040.000           -352,800.00

    Months, in MWh
    Month     Forecast    Existing    Proposed   Shortage    Surplus    Cover   Limits  Flag
    2028-04  2,160.000   7,200.000  -5,040.000      0.000      0.000  100.00%  90-110%
    2028-05  2,232.000   7,440.000       0.000      0.000  5,208.000  333.34%  90-110%  OVER
    2028-06  2,160.000    -720.000       0.000  2,880.000      0.000  -33.34%  90-110%  UNDER
    Total    6,552.000  13,920.000  -5,040.000  2,880.000  5,208.000

    Mismatch: 13,128.000 MWh now, 8,088.000 MWh with these orders.

    """
  with_folder(() => {
    set_forecast("2028-04", "2028-06", hour => by_month(hour, [3, 3, 3]))
    set_market("base,2028-Q2,,69\nbase,2028-04,71,70", "base,2028-Q2,10\nbase,2028-06,-11")
    run = run_command("in --sell")
    expect (run.exit_code, run.stdout) == (1, stdout) and run.stderr.contains("-33.34%")
  })
}

test "without --sell, past sales count and nothing is sold" with scenarios {
  stdout = """
    Proposed orders
    Buy           Lots     MW  Hours        MWh  EUR/MWh         EUR
    base 2028-04     2  2.000    720  1,440.000    71.00  102,240.00
    Total                             1,440.000           102,240.00

    Months, in MWh
    Month      Forecast    Existing   Proposed  Shortage    Surplus    Cover   Limits  Flag
    2028-04   5,760.000   4,320.000  1,440.000     0.000      0.000  100.00%  90-110%
    2028-05   5,952.000   7,440.000      0.000     0.000  1,488.000  125.00%  90-110%  OVER
    2028-06       0.000    -360.000      0.000   360.000      0.000      n/a  90-110%  UNDER
    Total    11,712.000  11,400.000  1,440.000   360.000  1,488.000

    Mismatch: 3,288.000 MWh now, 1,848.000 MWh with these orders.
    Purchases not counted, since they are outside the forecast: peak 2082.

    """
  with_folder(() => {
    set_forecast("2028-04", "2028-06", hour => by_month(hour, [8, 8, 0]))
    purchases = "base,2028-Q2,10\nbase,2028-04,-4\nbase,2028-06,-10.5\npeak,2082,-1"
    set_market("base,2028-04,71,70\nbase,2028-05,68,67.50", purchases)
    run = run_command("in")
    expect (run.exit_code, run.stdout) == (1, stdout) and run.stderr.contains("peak 2082")
  })
}

test "--hourly has net amounts" with scenarios {
  with_folder(() => {
    set_forecast("2028-10", "2028-10", _ => 7.9)
    set_market("base,2028-10,90,89", purchases: "base,2028,12\nbase,2028-Q4,-2")
    stdout = hourly_text("2028-10", "7.900,10.000,-2.000,-0.100")
    expect run_command("in --sell --hourly") == CommandResult { stdout }
  })
}

// Without --sell, April would be within its limits.
test "--keep-limits measures against the plan with --sell" with scenarios {
  stdout = """
    Proposed orders
    Order              Lots      MW  Hours          MWh  EUR/MWh            EUR
    sell base 2028-Q2     9  -9.000  2,184  -19,656.000    69.00  -1,356,264.00
    Total                                   -19,656.000           -1,356,264.00

    Months, in MWh
    Month      Forecast    Existing     Proposed   Shortage  Surplus    Cover   Limits  Flag
    2028-04  14,400.000  14,400.000   -6,480.000  6,480.000    0.000   55.00%  97-103%  UNDER
    2028-05   7,812.000  14,880.000   -6,696.000      0.000  372.000  104.77%  97-103%  OVER
    2028-06   7,560.000  14,400.000   -6,480.000      0.000  360.000  104.77%  97-103%  OVER
    Total    29,772.000  43,680.000  -19,656.000  6,480.000  732.000

    Mismatch: 13,908.000 MWh now, 7,212.000 MWh with these orders.

    """
  with_folder(() => {
    set_forecast("2028-04", "2028-06", hour => by_month(hour, [20, 10.5, 10.5]))
    set_market("base,2028-Q2,70,69", purchases: "base,2028,20")
    set_rows("limits", "2028,97,103")
    run = run_command("in --sell --keep-limits")
    expect (run.exit_code, run.stdout) == (1, stdout)
  })
}

test "a bid above its buying price is refused on every run" with scenarios {
  with_october(() => {
    set_market("base,2028-02,90,90.01", purchases: "")
    expect run_command(each("in", "in --sell"))
      == refused("prices.csv: line 2: bid_eur_per_mwh is above eur_per_mwh")
  })
}

test "--sell needs the bid column, though it may be empty" with scenarios {
  with_october(() => {
    if each(false, true) { set_rows("prices", "") }
    expect run_command("in --sell")
      == refused("prices.csv: the header has no column bid_eur_per_mwh")
    set_market("base,2028-10,90,", purchases: "base,2028,11")
    run = run_command("in --sell")
    expect run.exit_code == 0 and run.stdout.starts_with("Proposed orders\nNone.\n")
  })
}

test "--from with the forecast's first month changes nothing" with scenarios {
  with_folder(() => {
    set_first_quarter()
    expect run_command("in --from 2028-01").stdout.contains("base 2028-Q1     1  1.000  2,183")
    command = "in {each("", "--hourly", "--sell --keep-limits --min-gain 1000")}"
    expect run_command("{command} --from 2028-01") == run_command(command)
  })
}

test "--from has to be a month of the forecast" with scenarios {
  with_folder(() => {
    set_first_quarter()
    for month in ["2027-12", "2028-04", "2029-02"] {
      expect run_command("in --from {month}")
        == refused("--from {month} isn't a month of the forecast")
    }

    for text in ["2028-Q1", "2028", "2028-2", "2028-13", "2028-02-01", "28-02", "2028-+2", ""] {
      run = run_command("in --from {text}")
      expect (run.exit_code, run.stdout) == (2, "") and run.stderr.lines()[0].contains("--from")
    }
  })
}

test "--from still sells April out of a year that's held, and names a bid that has begun"
    with scenarios {
  stdout = """
    Proposed orders
    Order              Lots      MW  Hours         MWh  EUR/MWh          EUR
    sell base 2028-04     4  -4.000    720  -2,880.000    67.50  -194,400.00
    buy peak 2028-04      2   2.000    240     480.000    70.00    33,600.00
    Total                                   -2,400.000           -160,800.00

    Months, in MWh
    Month     Forecast   Existing    Proposed  Shortage  Surplus    Cover   Limits  Flag
    2028-04  4,800.000  7,200.000  -2,400.000     0.000    0.000  100.00%  90-110%
    Total    4,800.000  7,200.000  -2,400.000     0.000    0.000

    Mismatch: 2,400.000 MWh now, 0.000 MWh with these orders.
    Not considered, since their delivery has begun: base 2028-03.
    Not considered, since they deliver outside the forecast: base 2028, base 2028-Q1.

    """
  prices = """
    base,2028,81,80.50
    peak,2028-04,70,
    base,2028-03,,82
    base,2028-Q1,92,
    base,2028-04,68,67.50
    """
  with_folder(() => {
    set_forecast("2028-03", "2028-04", hour => {
      if hour.date.month == 3 { 10 } else { two_levels(hour, peak: 8, off_peak: 6) }
    })

    set_market(prices, purchases: "base,2028,10")
    run = run_command("in --sell --from 2028-04")
    expect run == CommandResult { stdout, stderr: on_stderr(footer(run)) }
  })
}

test "--from may leave nothing to order for a month that's short" with scenarios {
  stdout = """
    Proposed orders
    None.

    Months, in MWh
    Month     Forecast   Existing  Proposed   Shortage  Surplus   Cover   Limits  Flag
    2028-12  5,952.000  3,720.000     0.000  2,232.000    0.000  62.50%  90-110%  UNDER
    Total    5,952.000  3,720.000     0.000  2,232.000    0.000

    Mismatch: 2,232.000 MWh now, 2,232.000 MWh with these orders.
    Not considered, since their delivery has begun: base 2028-Q4.

    """
  with_folder(() => {
    set_forecast("2028-10", "2028-12", hour => by_month(hour, [5, 5, 8]))
    set_market("base,2028-Q4,91,", purchases: "base,2028-Q4,5\npeak,2028-10,0.5")
    run = run_command("in --from 2028-12")
    lines = footer(run) + ["2028-12 is under its coverage limits: 62.50%, against 90-110%"]
    expect run == CommandResult { exit_code: 1, stdout, stderr: on_stderr(lines) }
  })
}

test "--hourly begins with the month of --from" with scenarios {
  with_folder(() => {
    set_forecast("2028-09", "2028-10", hour => if hour.date.month == 9 { 4 } else { 6.25 })
    set_market("base,2028-09,75,\nbase,2028-10,85,", purchases: "base,2028,4")
    stdout = hourly_text("2028-10", "6.250,4.000,2.000,0.250")
    stderr = on_stderr(["Not considered, since their delivery has begun: base 2028-09."])
    expect run_command("in --from 2028-10 --hourly") == CommandResult { stdout, stderr }
  })
}

test "--from works with --keep-limits and --min-gain" with scenarios {
  stdout = """
    Proposed orders
    Buy           Lots     MW  Hours      MWh  EUR/MWh        EUR
    base 2028-06     1  1.000    720  720.000    70.00  50,400.00
    Total                             720.000           50,400.00

    Months, in MWh
    Month      Forecast    Existing  Proposed  Shortage  Surplus    Cover   Limits  Flag
    2028-05   8,184.000   7,440.000     0.000   744.000    0.000   90.91%  90-110%
    2028-06   7,920.000   7,200.000   720.000     0.000    0.000  100.00%  97-103%
    Total    16,104.000  14,640.000   720.000   744.000    0.000

    Mismatch: 1,464.000 MWh now, 744.000 MWh with these orders.
    Not considered, since their delivery has begun: base 2028-Q2.

    """
  with_folder(() => {
    set_forecast("2028-04", "2028-06", hour => by_month(hour, [11, 11, 11]))
    set_market("base,2028-Q2,68,\nbase,2028-05,66,\nbase,2028-06,70,", purchases: "base,2028,10")
    set_rows("limits", "2028,90,110\n2028-06,97,103")
    run = run_command("in --keep-limits --min-gain 1000 --from 2028-05")
    expect run == CommandResult { stdout, stderr: on_stderr(footer(run)) }
  })
}

test "a month before --from has no row, but is still flagged" with scenarios {
  (mw, warning) = each(
    ("-1", "2028-01 is under its coverage limits: 80.00%, against 90-110%"),
    ("3", "2028-01 is over its coverage limits: 120.00%, against 90-110%"),
  )
  with_folder(() => {
    set_first_quarter()
    command = "in --from 2028-02 {each("", "--hourly", "--sell --keep-limits")}"
    within = run_command(command)
    set_rows("purchases", "base,2028-Q1,9\nbase,2028-01,{mw}")
    stderr = "{within.stderr}powerplan: {warning}\n"
    expect within.exit_code == 0
    expect run_command(command) == CommandResult { exit_code: 1, stdout: within.stdout, stderr }
  })
}

test "the months before --from are still part of the forecast" with scenarios {
  with_folder(() => {
    forecast = forecast_text("2028-03", "2028-04", "6", changes: Map())
    write_file("in/forecast.csv", forecast)
    set_rows("clock-changes", "2028-10-29,03:00,02:00")
    set_market("", purchases: "base,2028-03,6\nbase,2028-04,6")
    set_rows("limits", "2028-03,90,110\n2028-04,90,110")
    expect footer(run_command("in --from 2028-04")) == ["No clock change is listed for: 2028-03."]

    write_file("in/forecast.csv", forecast.replace("2028-03-05,07:00,6\n", ""))
    run = run_command("in --from 2028-04")
    expect run.exit_code == 2 and run.stderr.contains("expected 2028-03-05 07:00")
  })
}

test "every price that --from rules out is named on one line, in its file's order" with scenarios {
  set_time_limit(120s)
  var rng = random.new(each(0..30))
  first = rng.below(6) - 4
  last = first + rng.below(20)
  start = first + rng.below(last - first + 1)
  var prices = "", begun = List<Text>(), outside = List<Text>()
  for (name, from, to) in rng.sample(periods_of_years(2027, 2029), 30) {
    shape = ["base", "peak"][rng.below(2)]
    prices.add("{shape},{name},{["80,", ",79", "80,79"][rng.below(3)]}\n")
    if from < first or last < to {
      outside.push("{shape} {name}")
    } else if from < start {
      begun.push("{shape} {name}")
    }
  }

  lines = line_naming("Not considered, since their delivery has begun", begun)
    + line_naming("Not considered, since they deliver outside the forecast", outside)
  with_folder(() => {
    set_forecast(month_name(first), month_name(last), _ => 10)
    set_market(prices, purchases: "")
    set_rows("limits", "2027,0,1000\n2028,0,1000\n2029,0,1000")
    run = run_command("in --from {month_name(start)}")
    expect footer(run).filter(line => line.starts_with("Not considered")) == lines
    expect footer(run)[..lines.size] == lines
    expect (run.stderr, run.exit_code) == (on_stderr(footer(run)), 0)
  })
}

test "a huge load before --from isn't searched, or warned of" with scenarios {
  with_folder(() => {
    set_forecast("2028-04", "2028-06", hour => by_month(hour, [1000000, 10, 10]))
    set_market("base,2028-Q2,68,\npeak,2028-04,70,\nbase,2028-05,66,", purchases: "")
    set_rows("limits", "2028,0,110")
    run = run_command("in --from 2028-05")
    expect run.stdout.contains("base 2028-05    10  ")
    expect (run.stderr, run.exit_code) == (on_stderr(footer(run)), 0)
  })
}

test "ditto marks that would swallow a row are refused" with scenarios {
  (name, line, text) = each(
    (
      "purchases.csv",
      3,
      "block,period,mw,note\nbase,2028-Q1,2,EEX\npeak,2028,2.5,\"\nbase,2028,15,\"\n",
    ),
    (
      "limits.csv",
      2,
      "note;period;min_percent;max_percent\r\n\";2028-02;97;103\r\n\";2028;90;110\r\n",
    ),
  )
  separators = if text.contains(";") { "semicolons" } else { "commas" }
  with_october(() => {
    write_file("in/{name}", text)
    expect run_command("in {each("", "--hourly")}") == refused(
      "{name}: line {line}: quotes join several lines here, and may hide a row. "
        + "Remove any stray quote, or the note's line breaks or {separators}"
    )
  })
}

test "a sale with a positive power is refused" with scenarios {
  with_october(() => {
    write_file("in/purchases.csv", "block,period,mw,side\nbase,2028,15,buy\nbase,2028,5,sell\n")
    expect run_command("in {each("", "--sell")}") == refused(
      "purchases.csv: line 3: side and mw disagree. Write a sale as negative, and a purchase as positive"
    )
  })
}

test "sides that agree, notes of several lines and prices of one cent are accepted" with scenarios {
  purchases = """
    block,period,mw,Side,note
    base,2028,15,Buy,"EEX, by phone,
    confirmed, signed; filed; paid"
    base,2028,-5, SELL ,
    base,2028-Q1,2,,"one, two, three, four, five"
    base,2028-02,0,sell,
    """
  stdout = """
    Proposed orders
    Buy           Lots     MW  Hours        MWh  EUR/MWh    EUR
    base 2028-02     8  8.000    696  5,568.000     0.01  55.68
    Total                             5,568.000           55.68

    Months, in MWh
    Month      Forecast   Existing   Proposed  Shortage  Surplus    Cover   Limits  Flag
    2028-02  13,920.000  8,352.000  5,568.000     0.000    0.000  100.00%  90-110%
    Total    13,920.000  8,352.000  5,568.000     0.000    0.000

    Mismatch: 5,568.000 MWh now, 0.000 MWh with these orders.

    """
  with_folder(() => {
    set_forecast("2028-02", "2028-02", _ => 20)
    set_market("base,2028-02,0.01,-0.01", purchases: "")
    write_file("in/purchases.csv", purchases)
    expect run_command("in") == CommandResult { stdout }
  })
}

test "a bid of zero is refused" with scenarios {
  with_folder(() => {
    set_forecast("2028-01", "2028-03", _ => 5)
    prices = "base,2028-Q1,92.10,91.60\nbase,2028-01,98.50,0\n"
      + "base,2028-02,96.25,95.75\nbase,2028-03,82.60,82.10"
    set_market(prices, purchases: "base,2028-01,5")
    expect run_command("in {each("--sell", "", "--from 2028-02")}") == refused(
      "prices.csv: line 3: bid_eur_per_mwh is zero. Leave the cell empty if there's no price"
    )
  })
}

test "a price of zero is refused however it's written, even if it isn't considered" with scenarios {
  zero = each("0,00", "0", "-0,0", " 000 ", "\"0\"")
  with_october(() => {
    set_rows("prices", "base;2028-10;90,00\npeak;2029;{zero}")
    expect run_command("in") == refused(
      "prices.csv: line 3: eur_per_mwh is zero. Leave the cell empty if there's no price"
    )
  })
}

test "a price that isn't considered brings no warning of a long search" with scenarios {
  stdout = """
    Proposed orders
    Buy              Lots       MW  Hours         MWh  EUR/MWh           EUR
    base 2028-02  100,000  100.000    696  69,600.000    90.00  6,264,000.00
    Total                                  69,600.000           6,264,000.00

    Months, in MWh
    Month      Forecast  Existing    Proposed  Shortage  Surplus    Cover   Limits  Flag
    2028-02  69,600.000     0.000  69,600.000     0.000    0.000  100.00%  90-110%
    Total    69,600.000     0.000  69,600.000     0.000    0.000

    Mismatch: 69,600.000 MWh now, 0.000 MWh with these orders.
    Not considered, since they deliver outside the forecast: peak 2029.

    """
  stderr = "powerplan: Not considered, since they deliver outside the forecast: peak 2029.\n"
  with_folder(() => {
    set_forecast("2028-02", "2028-02", _ => 100)
    set_rows("blocks", "base,Mon-Sun,00:00-24:00,0.001\npeak,Mon-Fri,08:00-20:00,0.001")
    set_market("base,2028-02,90,\npeak,2029,90.80,", purchases: "")
    expect run_command("in") == CommandResult { stdout, stderr }
  })
}

test "--keep-limits gives a plan that's within them with no warning, however short the peak"
    with scenarios {
  set_time_limit(120s)
  stdout = """
    Proposed orders
    Buy             Lots         MW  Hours          MWh  EUR/MWh            EUR
    base 2028-02  12,000  1,200.000    696  835,200.000    90.00  75,168,000.00
    Total                                   835,200.000           75,168,000.00

    Months, in MWh
    Month       Forecast  Existing     Proposed  Shortage  Surplus    Cover   Limits  Flag
    2028-02  835,200.000     0.000  835,200.000     0.000    0.000  100.00%  90-110%
    Total    835,200.000     0.000  835,200.000     0.000    0.000

    Mismatch: 835,200.000 MWh now, 0.000 MWh with these orders.

    """
  with_folder(() => {
    set_forecast("2028-02", "2028-02", _ => 1200)
    set_rows("blocks", "base,Mon-Sun,00:00-24:00,0.1\npeak,Mon-Fri,18:00-19:00,0.1")
    set_market("base,2028-02,90,\npeak,2028-02,110,", purchases: "")
    expect run_command("in --keep-limits") == CommandResult { stdout }
  })
}

// April is far under its limits, but has no row. The lots of peak are so small that a second search
// would be warned of.
test "--keep-limits changes nothing, not even a warning, if no row of the table is flagged"
    with scenarios {
  set_time_limit(120s)
  peak = each("Mon,18:00-19:00", "Sat-Sun,03:00-04:00")
  command = "in --from 2028-05 {each("", "--sell", "--min-gain 500", "--hourly")}"
  with_folder(() => {
    set_forecast("2028-04", "2028-06", hour => by_month(hour, [500, 100, 90]))
    set_rows("blocks", "base,Mon-Sun,00:00-24:00,2\npeak,{peak},0.001")
    set_market(
      "base,2028-05,66,65\npeak,2028-05,70,69\nbase,2028-06,66,65\npeak,2028-06,70,69",
      purchases: "base,2028,2",
    )
    set_rows("limits", "2028,99,110")
    usual = run_command(command)
    expect usual.stderr.count("\n") == 1 and usual.stderr.contains("2028-04 is under")
    expect run_command("{command} --keep-limits") == usual
  })
}

// With so low a limit, which no list meets, the second search is just as long as the first.
test "both searches of --keep-limits count towards a long one, which is warned of once" {
  var given = portfolio_of("2028-02", "2028-02", _ => 250)
  for shape in ["base", "peak"] { given.prices[product("{shape} 2028-02")] = asking(80) }
  (is_flagged, keep_limits) = (each(false, true), each(false, true))
  if is_flagged { given.months[0].limits = Limits { min: 0.01, max: 0.01 } }

  steps = search.steps_to_draft(given, Goals {}) * if is_flagged and keep_limits { 2 } else { 1 }
  (most_unwarned, warnings) = each((steps, 0), (steps - 1, 1), (0, 1))
  _ = plan_with_warning(given, Goals { keep_limits }, from: none, most_unwarned: most_unwarned)
  expect Log.line.calls.size == warnings
}
