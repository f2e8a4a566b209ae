// How the command names what it left out of the plan.
import random
import time
import server/scenarios { CommandResult, run_command }
import ../calendar { ClockChanges }
import ../fixtures { day, month_of }
import ../models/spans { Span, month_name, month_number, month_span, year_from }
import ./helpers { footer, hourly_text, on_stderr, set_forecast, set_market, set_rows, with_folder }

// Lists these years, each followed by its quarters and its months.
fn periods_of_years(first: Int, last: Int) -> List<Span> {
  years = List.filled_by(last - first + 1, at => year_from(month_number(first + at, 1)))
  years.flat_map(year => [year] + year.parts() + year.parts().flat_map(quarter => quarter.parts()))
}

fn line_naming(words: Str, names: [Text]) -> List<Text> {
  if names.is_empty() { [] } else { ["{words}: {names.join(", ")}."] }
}

test "a purchase with a mistyped year is named once, and with --hourly only on standard error"
    with scenarios {
  with_folder(() => {
    set_forecast("2028-02", "2028-02", _ => 20)
    set_rows("prices", "base;2028-02;96,25")
    set_rows("purchases", "base,2082,15\nbase,2028-Q1,5\npeak,2028-01,1\nbase,2082,0.5")
    line = "Purchases not counted, since they are outside the forecast: base 2082, peak 2028-01."
    run = run_command("in")
    expect run.stdout.contains("base 2028-02    15  ") and footer(run) == [line]
    expect (run.exit_code, run.stderr) == (0, on_stderr([line]))

    stdout = hourly_text("2028-02", "20.000,5.000,15.000,0.000")
    expect run_command("in --hourly") == CommandResult { stdout, stderr: run.stderr }
  })
}

test "a limit with a mistyped year is named, but not one that's overridden" with scenarios {
  with_folder(() => {
    set_forecast("2028-02", "2028-02", _ => 10.4)
    set_rows("prices", "base;2028-02;96,25")
    set_rows("purchases", "base,2028,6")
    set_rows("limits", "2082-02,97,103\n2028,80,120\n2028-Q1,90,110\n2027,90,110")
    line = "Limits not used, since they are outside the forecast: 2082-02, 2027."
    run = run_command("in")
    expect run.stdout.contains("96.15%  90-110%\n") and footer(run) == [line]
    expect (run.exit_code, run.stderr) == (0, on_stderr([line]))
  })
}

// The longest files have more names than fit in a line of a log.
test "every price, purchase and limit that's left out is named, in its file's order, and no other"
    with scenarios {
  set_time_limit(120s)
  var rng = random.new(each(0..40))
  first = rng.below(13) - 1
  last = first + rng.below(4)
  (periods, size) = if rng.chance(0.2) {
    (periods_of_years(2020, 2036), 280)
  } else {
    (periods_of_years(2027, 2029), rng.below(12))
  }

  var prices = "", purchases = "", limits = ""
  var unoffered = List<Text>(), uncounted = List<Text>(), unused = List<Text>()
  for span in rng.sample(periods, size) {
    prices.add("peak;{span.name()};80\n")
    if span.first < first or last < span.last { unoffered.push("peak {span.name()}") }
  }

  for _ in 0..size {
    span = periods[rng.below(periods.size)]
    shape = ["base", "peak"][rng.below(2)]
    purchases.add("{shape},{span.name()},{rng.below(3)}\n")
    if span.last < first or last < span.first { uncounted.push_unique("{shape} {span.name()}") }
  }

  var limited = rng.sample(periods, size)
  for month in first..=last { limited.push_unique(month_span(month)) }
  for span in limited {
    limits.add("{span.name()},0,1000\n")
    if span.last < first or last < span.first { unused.push(span.name()) }
  }

  lines = line_naming("Not considered, since they deliver outside the forecast", unoffered)
    + line_naming("Purchases not counted, since they are outside the forecast", uncounted)
    + line_naming("Limits not used, since they are outside the forecast", unused)
  with_folder(() => {
    set_forecast(month_name(first), month_name(last), _ => 10)
    set_rows("prices", prices)
    set_rows("purchases", purchases)
    set_rows("limits", limits)
    run = run_command("in")
    expect (footer(run), run.stderr, run.exit_code) == (lines, on_stderr(lines), 0)
  })
}

test "every price that --from rules out is named on one line, in its file's order" with scenarios {
  set_time_limit(120s)
  var rng = random.new(each(0..30))
  first = rng.below(6) - 3
  last = first + rng.below(20)
  start = first + rng.below(last - first + 1)
  var prices = "", begun = List<Text>(), outside = List<Text>()
  for span in rng.sample(periods_of_years(2027, 2029), 30) {
    shape = ["base", "peak"][rng.below(2)]
    prices.add("{shape},{span.name()},{["80,", ",79", "80,79"][rng.below(3)]}\n")
    if span.first < first or last < span.last {
      outside.push("{shape} {span.name()}")
    } else if span.first < start {
      begun.push("{shape} {span.name()}")
    }
  }

  lines = line_naming("Not considered, since their delivery has begun", begun)
    + line_naming("Not considered, since they deliver outside the forecast", outside)
  with_folder(() => {
    set_forecast(month_name(first), month_name(last), _ => 10)
    set_market(prices, purchases: "")
    set_rows("limits", "2027,0,1000\n2028,0,1000\n2029,0,1000")
    run = run_command("in --from {month_name(start)}")
    expect footer(run).filter(line => line.starts_with("Not considered")) == lines
    expect footer(run)[..lines.size] == lines
    expect (run.stderr, run.exit_code) == (on_stderr(footer(run)), 0)
  })
}

test "a March with last year's clock changes is named last, and before the flags" with scenarios {
  with_folder(() => {
    set_forecast("2028-03", "2028-03", _ => 10.4, changes: Map())
    set_rows("clock-changes", "2027-03-28,02:00,03:00\n2027-10-31,03:00,02:00")
    set_rows("prices", "base;2028-03;82,60\nbase;2028;81,40")
    set_rows("purchases", "peak,2027,2.5")
    set_rows("limits", "2028,97,103\n2028-Q2,90,110")
    lines: List<Text> = [
      "Not considered, since they deliver outside the forecast: base 2028.",
      "Purchases not counted, since they are outside the forecast: peak 2027.",
      "Limits not used, since they are outside the forecast: 2028-Q2.",
      "No clock change is listed for: 2028-03.",
    ]
    stderr = on_stderr(lines + ["2028-03 is under its coverage limits: 96.15%, against 97-103%"])
    run = run_command("in")
    expect run.stdout.contains("base 2028-03    10  10.000    744  ") and footer(run) == lines
    expect (run.exit_code, run.stderr) == (1, stderr)
    expect run_command("in --hourly").stderr == stderr
  })
}

// A change may be on any day of any month, and go either way.
test "every March and October with no clock change of its own is named, in calendar order"
    with scenarios {
  set_time_limit(120s)
  var rng = random.new(each(0..30))
  first = 1 + rng.below(12)
  last = first + rng.below(15)
  var changes: ClockChanges = Map(), rows = List<Text>(), missing = List<Text>()
  for month in -11..=36 {
    name = month_name(month)
    if rng.chance(0.5) {
      days = time.days_in_month(month_of(name).year, month_of(name).month)
      date = day("{name}-{[1, 26, days][rng.below(3)].zero_pad(2)}")
      skips = rng.chance(0.5)
      changes[date] = if skips { :skips(2) } else { :repeats(2) }
      rows.push(if skips { "{date},02:00,03:00" } else { "{date},03:00,02:00" })
    } else if first <= month <= last and (name.ends_with("-03") or name.ends_with("-10")) {
      missing.push(name)
    }
  }

  rng.shuffle(edit rows)
  lines = line_naming("No clock change is listed for", missing)
  with_folder(() => {
    set_forecast(month_name(first), month_name(last), _ => 6, changes)
    set_rows("clock-changes", rows.join("\n"))
    set_rows("purchases", "base,2028,6")
    set_rows(
      "limits",
      List.filled_by(last.ceil_div(12), years => "{2028 + years},0,1000").join("\n"),
    )
    run = run_command("in")
    expect (footer(run), run.stderr, run.exit_code) == (lines, on_stderr(lines), 0)
  })
}
