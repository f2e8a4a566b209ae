// The command with --from.
import server/scenarios { CommandResult, run_command, write_file }
import ../fixtures { forecast_text }
import ./helpers {
  by_month, footer, hourly_text, on_stderr, refused, set_forecast, set_market, set_rows, two_levels,
  with_folder,
}

fn set_first_quarter() {
  set_forecast("2028-01", "2028-03", _ => 10)
  prices = "base,2028-Q1,90,\nbase,2028-01,98,\nbase,2028-02,96,\nbase,2028-03,82,"
  set_market(prices, purchases: "base,2028-Q1,9")
}

test "--from with the forecast's first month changes nothing" with scenarios {
  with_folder(() => {
    set_first_quarter()
    expect run_command("in --from 2028-01").stdout.contains("base 2028-Q1     1  1.000  2,183")
    command = "in {each("", "--hourly", "--sell --keep-limits --min-gain 1000")}"
    expect run_command("{command} --from 2028-01") == run_command(command)
  })
}

test "--from has to be a month of the forecast" with scenarios {
  with_folder(() => {
    set_first_quarter()
    for month in ["2027-12", "2028-04", "2029-02"] {
      expect run_command("in --from {month}")
        == refused("--from {month} isn't a month of the forecast")
    }

    for text in ["2028-Q1", "2028", "2028-2", "2028-13", "2028-02-01", "28-02", "2028-+2", ""] {
      run = run_command("in --from {text}")
      expect (run.exit_code, run.stdout) == (2, "") and run.stderr.lines()[0].contains("--from")
    }
  })
}

test "--from still sells April out of a year that's held, and names a bid that has begun"
    with scenarios {
  stdout = """
    Proposed orders
    Order              Lots      MW  Hours         MWh  EUR/MWh          EUR
    sell base 2028-04     4  -4.000    720  -2,880.000    67.50  -194,400.00
    buy peak 2028-04      2   2.000    240     480.000    70.00    33,600.00
    Total                                   -2,400.000           -160,800.00

    Months, in MWh
    Month     Forecast   Existing    Proposed  Shortage  Surplus    Cover   Limits  Flag
    2028-04  4,800.000  7,200.000  -2,400.000     0.000    0.000  100.00%  90-110%
    Total    4,800.000  7,200.000  -2,400.000     0.000    0.000

    Mismatch: 2,400.000 MWh now, 0.000 MWh with these orders.
    Not considered, since their delivery has begun: base 2028-03.
    Not considered, since they deliver outside the forecast: base 2028, base 2028-Q1.

    """
  prices = """
    base,2028,81,80.50
    peak,2028-04,70,
    base,2028-03,,82
    base,2028-Q1,92,
    base,2028-04,68,67.50
    """
  with_folder(() => {
    set_forecast("2028-03", "2028-04", hour => {
      if hour.date.month == 3 { 10 } else { two_levels(hour, peak: 8, off_peak: 6) }
    })

    set_market(prices, purchases: "base,2028,10")
    run = run_command("in --sell --from 2028-04")
    expect run == CommandResult { stdout, stderr: on_stderr(footer(run)) }
  })
}

test "--from may leave nothing to order for a month that's short" with scenarios {
  stdout = """
    Proposed orders
    None.

    Months, in MWh
    Month     Forecast   Existing  Proposed   Shortage  Surplus   Cover   Limits  Flag
    2028-12  5,952.000  3,720.000     0.000  2,232.000    0.000  62.50%  90-110%  UNDER
    Total    5,952.000  3,720.000     0.000  2,232.000    0.000

    Mismatch: 2,232.000 MWh now, 2,232.000 MWh with these orders.
    Not considered, since their delivery has begun: base 2028-Q4.

    """
  with_folder(() => {
    set_forecast("2028-10", "2028-12", hour => by_month(hour, [5, 5, 8]))
    set_market("base,2028-Q4,91,", purchases: "base,2028-Q4,5\npeak,2028-10,0.5")
    run = run_command("in --from 2028-12")
    lines = footer(run) + ["2028-12 is under its coverage limits: 62.50%, against 90-110%"]
    expect run == CommandResult { exit_code: 1, stdout, stderr: on_stderr(lines) }
  })
}

test "--from works with --keep-limits and --min-gain" with scenarios {
  stdout = """
    Proposed orders
    Buy           Lots     MW  Hours      MWh  EUR/MWh        EUR
    base 2028-06     1  1.000    720  720.000    70.00  50,400.00
    Total                             720.000           50,400.00

    Months, in MWh
    Month      Forecast    Existing  Proposed  Shortage  Surplus    Cover   Limits  Flag
    2028-05   8,184.000   7,440.000     0.000   744.000    0.000   90.91%  90-110%
    2028-06   7,920.000   7,200.000   720.000     0.000    0.000  100.00%  97-103%
    Total    16,104.000  14,640.000   720.000   744.000    0.000

    Mismatch: 1,464.000 MWh now, 744.000 MWh with these orders.
    Not considered, since their delivery has begun: base 2028-Q2.

    """
  with_folder(() => {
    set_forecast("2028-04", "2028-06", hour => by_month(hour, [11, 11, 11]))
    set_market("base,2028-Q2,68,\nbase,2028-05,66,\nbase,2028-06,70,", purchases: "base,2028,10")
    set_rows("limits", "2028,90,110\n2028-06,97,103")
    run = run_command("in --keep-limits --min-gain 1000 --from 2028-05")
    expect run == CommandResult { stdout, stderr: on_stderr(footer(run)) }
  })
}

test "--hourly begins with the month of --from" with scenarios {
  with_folder(() => {
    set_forecast("2028-09", "2028-10", hour => if hour.date.month == 9 { 4 } else { 6.25 })
    set_market("base,2028-09,75,\nbase,2028-10,85,", purchases: "base,2028,4")
    stdout = hourly_text("2028-10", "6.250,4.000,2.000,0.250")
    stderr = on_stderr(["Not considered, since their delivery has begun: base 2028-09."])
    expect run_command("in --from 2028-10 --hourly") == CommandResult { stdout, stderr }
  })
}

test "a month before --from has no row, but is still flagged" with scenarios {
  (mw, warning) = each(
    ("-1", "2028-01 is under its coverage limits: 80.00%, against 90-110%"),
    ("3", "2028-01 is over its coverage limits: 120.00%, against 90-110%"),
  )
  with_folder(() => {
    set_first_quarter()
    command = "in --from 2028-02 {each("", "--hourly", "--sell --keep-limits")}"
    within = run_command(command)
    set_rows("purchases", "base,2028-Q1,9\nbase,2028-01,{mw}")
    stderr = "{within.stderr}powerplan: {warning}\n"
    expect within.exit_code == 0
    expect run_command(command) == CommandResult { exit_code: 1, stdout: within.stdout, stderr }
  })
}

test "--keep-limits doesn't mend a month before --from" with scenarios {
  stdout = """
    Proposed orders
    Buy           Lots     MW  Hours        MWh  EUR/MWh         EUR
    base 2028-02     2  2.000    696  1,392.000    96.25  133,980.00
    Total                             1,392.000           133,980.00

    Months, in MWh
    Month     Forecast   Existing   Proposed  Shortage  Surplus    Cover   Limits  Flag
    2028-02  6,960.000  5,568.000  1,392.000     0.000    0.000  100.00%  90-110%
    Total    6,960.000  5,568.000  1,392.000     0.000    0.000

    Mismatch: 1,392.000 MWh now, 0.000 MWh with these orders.
    Not considered, since their delivery has begun: base 2028-01.

    """
  with_folder(() => {
    set_forecast("2028-01", "2028-02", _ => 10)
    set_market("base,2028-01,98.50,\nbase,2028-02,96.25,", purchases: "base,2028-Q1,8")
    stderr = on_stderr([
      "Not considered, since their delivery has begun: base 2028-01.",
      "2028-01 is under its coverage limits: 80.00%, against 90-110%",
    ])
    expect run_command("in --from 2028-02 --keep-limits")
      == CommandResult { exit_code: 1, stdout, stderr }
  })
}

test "the months before --from are still part of the forecast" with scenarios {
  with_folder(() => {
    forecast = forecast_text("2028-03", "2028-04", "6", changes: Map())
    write_file("in/forecast.csv", forecast)
    set_rows("clock-changes", "2028-10-29,03:00,02:00")
    set_market("", purchases: "base,2028-03,6\nbase,2028-04,6")
    set_rows("limits", "2028-03,90,110\n2028-04,90,110")
    expect footer(run_command("in --from 2028-04")) == ["No clock change is listed for: 2028-03."]

    write_file("in/forecast.csv", forecast.replace("2028-03-05,07:00,6\n", ""))
    run = run_command("in --from 2028-04")
    expect run.exit_code == 2 and run.stderr.contains("expected 2028-03-05 07:00")
  })
}
