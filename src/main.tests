// These tests run the real main on a simulated machine.
import random
import server/scenarios {
  CommandResult, read_file, read_file_bytes, run_command, start_command, write_file,
}
import time
import ./calendar
import ./fixtures { day, forecast_text, month_of }

const inputs: List<(Text, Text)> = [
  ("in/clock-changes.csv", "date,from,to\n2028-10-29,03:00,02:00\n"),
  (
    "in/blocks.csv",
    "block,days,hours,lot_mw\nbase,Mon-Sun,00:00-24:00,1\npeak,Mon-Fri,08:00-20:00,1\n",
  ),
  ("in/prices.csv", "block;period;eur_per_mwh\nbase;2028-10;80,50\npeak;2028-10;100\n"),
  ("in/purchases.csv", "block,period,mw\nbase,2028,6\n"),
  ("in/limits.csv", "period,min_percent,max_percent\n2028,90,110\n"),
  ("in/forecast.csv", forecast_text("2028-10", "2028-10", "10.25")),
]

fn with_october(scene: fn()) {
  files = inputs.map(((path, text)) => (path[..], text.bytes))
  scenarios.run(main, autostart: false, files: files, scene)
}

fn set_limits(row: Str) {
  write_file("in/limits.csv", "period,min_percent,max_percent\n{row}")
}

const under_warning = "powerplan: 2028-10 is under its coverage limits: 97.56%, against 100-110%\n"

test "a plan within its limits is printed" with scenarios {
  stdout = """
    Proposed orders
    Buy           Lots     MW  Hours        MWh  EUR/MWh         EUR
    base 2028-10     4  4.000    745  2,980.000    80.50  239,890.00
    Total                             2,980.000           239,890.00

    Months, in MWh
    Month     Forecast   Existing   Proposed  Shortage  Surplus   Cover   Limits  Flag
    2028-10  7,636.250  4,470.000  2,980.000   186.250    0.000  97.56%  90-110%
    Total    7,636.250  4,470.000  2,980.000   186.250    0.000

    Mismatch: 3,166.250 MWh now, 186.250 MWh with these orders.

    """
  with_october(() => { expect run_command("in") == CommandResult { stdout } })
}

test "a breach shows in the table, on standard error and in the exit code" with scenarios {
  with_october(() => {
    set_limits("2028,100,110")
    run = run_command("in")
    expect run.stdout.contains("97.56%  100-110%  UNDER\n")
    expect (run.exit_code, run.stderr) == (1, under_warning)
  })
}

test "--hourly prints all 25 hours of the long day, and still flags the month" with scenarios {
  with_october(() => {
    set_limits("2028,100,110")
    stdout = forecast_text("2028-10", "2028-10", "10.250,6.000,4.000,0.250")
      .replace(",mw", ",forecast_mw,existing_mw,proposed_mw,remainder_mw")
    expect stdout.count("2028-10-29") == 25
    expect run_command("in --hourly")
      == CommandResult { exit_code: 1, stdout, stderr: under_warning }
  })
}

test "--keep-limits mends a breach if whole lots can, and else still flags it" with scenarios {
  with_october(() => {
    set_limits("2028,100,110")
    expect run_command("in --keep-limits").exit_code == 0
    set_limits("2028,100,100")
    run = run_command("in --keep-limits")
    expect run.exit_code == 1 and run.stdout.contains("97.56%  100-100%  UNDER\n")
  })
}

test "--min-gain drops an order that gains no more than it asks" with scenarios {
  with_october(() => {
    expect run_command("in --min-gain 2979.999") == run_command("in")
    expect run_command("in --min-gain 2980").stdout.starts_with("Proposed orders\nNone.\n")
    expect run_command("in --min-gain=-1").exit_code == 2
  })
}

test "bad input gives no plan" with scenarios {
  with_october(() => {
    expect run_command("x") == CommandResult {
      exit_code: 2,
      stderr: "powerplan: x/clock-changes.csv: no such file or folder\n",
    }

    set_limits("2028-Q3,90,110")
    expect run_command("in") == CommandResult {
      exit_code: 2,
      stderr: "powerplan: limits.csv: there are no limits for 2028-10\n",
    }
  })
}

test "a column that isn't used may be in another encoding" with scenarios {
  with_october(() => {
    expected = run_command("in")
    write_file("in/purchases.csv", concat([
      "block,period,mw,seller\nbase,2028,6,M",
      [0xfc],
      "ller",
    ]))
    expect run_command("in") == expected
  })
}

test "a column that isn't used may have any heading" with scenarios {
  with_october(() => {
    expected = run_command("in")
    write_file(
      "in/purchases.csv",
      each(
        "block,period,mw,note,note\nbase,2028,6,a,b",
        "block,period,mw,seller; broker\nbase,2028,6,a",
        "\"Deal\nNr\";block;period;mw\n1;base;2028;6,0",
      ),
    )
    expect run_command("in") == expected
  })
}

test "lost output has its own exit code" with scenarios {
  with_october(() => {
    process = start_command("in")
    process.close_output()
    expect process.wait_for_exit(1m) == 3
  })
}

// Changes one byte of a file, or cuts the file off there.
test "damaged input gives a plan or a refusal" (file: u8, position: u16, new_byte: u8?)
    with scenarios {
  with_october(() => {
    (path, _) = inputs[Int(file) % inputs.size]
    var bytes = read_file_bytes(path) else panic("it's one of the inputs")
    at = Int(position) % bytes.size
    if new_byte is some(byte) { bytes[at] = byte } else { bytes.truncate(at) }
    write_file(path, bytes)

    run = run_command("in")
    is_flagged = run.stdout.contains("UNDER") or run.stdout.contains("OVER")
    expect run.exit_code == if run.stdout.is_empty() { 2 } else if is_flagged { 1 } else { 0 }
  })
}

// Replaces a file's rows, and keeps its header.
fn set_rows(name: Str, rows: Str) {
  text = read_file("in/{name}.csv") else panic("it's one of the inputs")
  write_file("in/{name}.csv", "{text.lines()[0]}\n{rows}")
}

// Returns the lines of a summary that come after the mismatch.
fn footer(run: CommandResult) -> List<Text> {
  (_, some(rest)) = run.stdout.cut_text(" with these orders.\n") else panic("there's no summary")
  rest.lines().map(line => "{line}")
}

fn on_stderr(lines: [Text]) -> Text { lines.map(line => "powerplan: {line}\n").join("") }

test "a purchase with a mistyped year is named once, and with --hourly only on standard error"
    with scenarios {
  with_october(() => {
    write_file("in/forecast.csv", forecast_text("2028-02", "2028-02", "20"))
    set_rows("prices", "base;2028-02;96,25")
    set_rows("purchases", "base,2082,15\nbase,2028-Q1,5\npeak,2028-01,1\nbase,2082,0.5")
    line = "Purchases not counted, since they are outside the forecast: base 2082, peak 2028-01."
    run = run_command("in")
    expect run.stdout.contains("base 2028-02    15  ") and footer(run) == [line]
    expect (run.exit_code, run.stderr) == (0, on_stderr([line]))

    stdout = forecast_text("2028-02", "2028-02", "20.000,5.000,15.000,0.000")
      .replace(",mw", ",forecast_mw,existing_mw,proposed_mw,remainder_mw")
    expect run_command("in --hourly") == CommandResult { stdout, stderr: run.stderr }
  })
}

test "a limit with a mistyped year is named, but not one that's overridden" with scenarios {
  with_october(() => {
    write_file("in/forecast.csv", forecast_text("2028-02", "2028-02", "10.4"))
    set_rows("prices", "base;2028-02;96,25")
    set_limits("2082-02,97,103\n2028,80,120\n2028-Q1,90,110\n2027,90,110")
    line = "Limits not used, since they are outside the forecast: 2082-02, 2027."
    run = run_command("in")
    expect run.stdout.contains("96.15%  90-110%\n") and footer(run) == [line]
    expect (run.exit_code, run.stderr) == (0, on_stderr([line]))
  })
}

// Lists these years' periods, each with its first and last month, counted from 0 for January 2028.
fn periods_of_years(first: Int, last: Int) -> List<(Text, Int, Int)> {
  var periods = List<(Text, Int, Int)>()
  for year in first..=last {
    start = (year - 2028) * 12
    periods.push(("{year}", start, start + 11))
    for q in 0..4 {
      periods.push(("{year}-Q{q + 1}", start + 3 * q, start + 3 * q + 2))
    }

    for month in start..start + 12 { periods.push((month_name(month), month, month)) }
  }

  periods
}

fn month_name(month: Int) -> Text {
  "{2028 + month.floor_div(12)}-{(month.floor_mod(12) + 1).zero_pad(2)}"
}

fn line_naming(words: Str, names: [Text]) -> List<Text> {
  if names.is_empty() { [] } else { ["{words}: {names.join(", ")}."] }
}

// The longest files have more names than fit in a line of a log.
test "every price, purchase and limit that's left out is named, in its file's order, and no other"
    with scenarios {
  set_time_limit(120s)
  var rng = random.new(each(0..40))
  first = rng.below(13) - 2
  last = first + rng.below(4)
  (periods, size) = if rng.chance(0.2) {
    (periods_of_years(2020, 2036), 280)
  } else {
    (periods_of_years(2027, 2029), rng.below(12))
  }

  var prices = "", purchases = "", limits = ""
  var unoffered = List<Text>(), uncounted = List<Text>(), unused = List<Text>()
  for (name, from, to) in rng.sample(periods, size) {
    prices.add("peak;{name};80\n")
    if from < first or last < to { unoffered.push("peak {name}") }
  }

  for _ in 0..size {
    (name, from, to) = periods[rng.below(periods.size)]
    shape = ["base", "peak"][rng.below(2)]
    purchases.add("{shape},{name},{rng.below(3)}\n")
    if to < first or last < from { uncounted.push_unique("{shape} {name}") }
  }

  var limited = rng.sample(periods, size)
  for month in first..=last { limited.push_unique((month_name(month), month, month)) }
  for (name, from, to) in limited {
    limits.add("{name},0,1000\n")
    if to < first or last < from { unused.push(name) }
  }

  lines = line_naming("Not considered, since they deliver outside the forecast", unoffered)
    + line_naming("Purchases not counted, since they are outside the forecast", uncounted)
    + line_naming("Limits not used, since they are outside the forecast", unused)
  with_october(() => {
    write_file("in/forecast.csv", forecast_text(month_name(first), month_name(last), "10"))
    set_rows("clock-changes", "2028-03-26,02:00,03:00\n2028-10-29,03:00,02:00")
    set_rows("prices", prices)
    set_rows("purchases", purchases)
    set_limits(limits)
    run = run_command("in")
    expect (footer(run), run.stderr, run.exit_code) == (lines, on_stderr(lines), 0)
  })
}

test "a March with last year's clock changes is named last, and before the flags" with scenarios {
  with_october(() => {
    write_file(
      "in/forecast.csv",
      forecast_text("2028-01", "2028-01", "10.4").replace("2028-01", "2028-03"),
    )
    set_rows("clock-changes", "2027-03-28,02:00,03:00\n2027-10-31,03:00,02:00")
    set_rows("prices", "base;2028-03;82,60\nbase;2028;81,40")
    set_rows("purchases", "peak,2027,2.5")
    set_limits("2028,97,103\n2028-Q2,90,110")
    lines: List<Text> = [
      "Not considered, since they deliver outside the forecast: base 2028.",
      "Purchases not counted, since they are outside the forecast: peak 2027.",
      "Limits not used, since they are outside the forecast: 2028-Q2.",
      "No clock change is listed for: 2028-03.",
    ]
    stderr = on_stderr(lines + ["2028-03 is under its coverage limits: 96.15%, against 97-103%"])
    run = run_command("in")
    expect run.stdout.contains("base 2028-03    10  10.000    744  ") and footer(run) == lines
    expect (run.exit_code, run.stderr) == (1, stderr)
    expect run_command("in --hourly").stderr == stderr
  })
}

// A change may be on any day of any month, and go either way.
test "every March and October with no clock change of its own is named, in calendar order"
    with scenarios {
  set_time_limit(120s)
  var rng = random.new(each(0..30))
  first = rng.below(12)
  last = first + rng.below(15)
  var changes: calendar.ClockChanges = Map(), rows = List<Text>(), missing = List<Text>()
  for month in -12..36 {
    name = month_name(month)
    if rng.chance(0.5) {
      days = time.days_in_month(month_of(name).year, month_of(name).month)
      date = day("{name}-{[1, 26, days][rng.below(3)].zero_pad(2)}")
      skips = rng.chance(0.5)
      changes[date] = if skips { :skips(2) } else { :repeats(2) }
      rows.push(if skips { "{date},02:00,03:00" } else { "{date},03:00,02:00" })
    } else if first <= month <= last and (name.ends_with("-03") or name.ends_with("-10")) {
      missing.push(name)
    }
  }

  rng.shuffle(edit rows)
  lines = line_naming("No clock change is listed for", missing)
  with_october(() => {
    write_file("in/forecast.csv", forecast_text(month_name(first), month_name(last), "6", changes))
    set_rows("clock-changes", rows.join("\n"))
    set_rows("prices", "")
    set_limits(List.filled_by(last / 12 + 1, years => "{2028 + years},0,1000").join("\n"))
    run = run_command("in")
    expect (footer(run), run.stderr, run.exit_code) == (lines, on_stderr(lines), 0)
  })
}
