// What the command prints, and its exit codes.
import server/scenarios { CommandResult, read_file, run_command, start_command, write_file }
import ./helpers {
  hourly_text, inputs, set_forecast, set_market, set_rows, two_levels, with_folder, with_october,
}

const under_warning = "powerplan: 2028-10 is under its coverage limits: 97.56%, against 100-110%\n"

test "a plan within its limits is printed" with scenarios {
  stdout = """
    Proposed orders
    Buy           Lots     MW  Hours        MWh  EUR/MWh         EUR
    base 2028-10     4  4.000    745  2,980.000    80.50  239,890.00
    Total                             2,980.000           239,890.00

    Months, in MWh
    Month     Forecast   Existing   Proposed  Shortage  Surplus   Cover   Limits  Flag
    2028-10  7,636.250  4,470.000  2,980.000   186.250    0.000  97.56%  90-110%
    Total    7,636.250  4,470.000  2,980.000   186.250    0.000

    Mismatch: 3,166.250 MWh now, 186.250 MWh with these orders.

    """
  with_october(() => { expect run_command("in") == CommandResult { stdout } })
}

test "a breach shows in the table, on standard error and in the exit code" with scenarios {
  with_october(() => {
    set_rows("limits", "2028,100,110")
    run = run_command("in")
    expect run.stdout.contains("97.56%  100-110%  UNDER\n")
    expect (run.exit_code, run.stderr) == (1, under_warning)
  })
}

test "--hourly prints all 25 hours of the long day, and still flags the month" with scenarios {
  with_october(() => {
    set_rows("limits", "2028,100,110")
    stdout = hourly_text("2028-10", "10.250,6.000,4.000,0.250")
    expect stdout.count("2028-10-29") == 25
    expect run_command("in --hourly")
      == CommandResult { exit_code: 1, stdout, stderr: under_warning }
  })
}

test "a peak block lacks the hour that the clocks skip" with scenarios {
  stdout = """
    Proposed orders
    Buy           Lots     MW  Hours        MWh  EUR/MWh         EUR
    base 2028-03     5  5.000    743  3,715.000    82.60  306,859.00
    peak 2028-03     3  3.000     19     57.000    40.00    2,280.00
    Total                             3,772.000           309,139.00

    Months, in MWh
    Month     Forecast  Existing   Proposed  Shortage  Surplus    Cover   Limits  Flag
    2028-03  3,772.000     0.000  3,772.000     0.000    0.000  100.00%  90-110%
    Total    3,772.000     0.000  3,772.000     0.000    0.000

    Mismatch: 3,772.000 MWh now, 0.000 MWh with these orders.

    """
  with_folder(() => {
    set_forecast("2028-03", "2028-03", hour => {
      if hour.date.weekday() == 7 and (hour.start is 1..=3 | 22..=23) { 8 } else { 5 }
    })

    set_rows("blocks", "base,Mon-Sun,00:00-24:00,1\npeak,Sun,01:00-04:00 22:00-24:00,1")
    set_market("base,2028-03,82.60,\npeak,2028-03,40,", purchases: "")
    expect run_command("in") == CommandResult { stdout }
  })
}

test "German files across a year's end give costs whose half cents go away from zero"
    with scenarios {
  stdout = """
    Proposed orders
    Buy           Lots     MW  Hours     MWh  EUR/MWh       EUR
    peak 2028-12     1  0.125    252  31.500   100.01  3,150.32
    peak 2029-01     1  0.125    276  34.500    -3.55   -122.48
    Total                             66.000           3,027.84

    Months, in MWh
    Month     Forecast   Existing  Proposed  Shortage  Surplus    Cover        Limits  Flag
    2028-12    775.500    744.000    31.500     0.000    0.000  100.00%       90-110%
    2029-01    778.500    744.000    34.500     0.000    0.000  100.00%  97.5-102.25%
    Total    1,554.000  1,488.000    66.000     0.000    0.000

    Mismatch: 66.000 MWh now, 0.000 MWh with these orders.

    """
  with_folder(() => {
    set_forecast("2028-12", "2029-01", hour => two_levels(hour, peak: 1.125, off_peak: 1))
    set_rows("blocks", "base,Mon-Sun,00:00-24:00,0.125\npeak,Mon-Fri,08:00-20:00,0.125")
    set_market("peak,2028-12,100.01,\npeak,2029-01,-3.55,", purchases: "base,2028,1\nbase,2029,1")
    set_rows("limits", "2028,90,110\n2029,97.50,102.25")
    for (path, _) in inputs {
      text = read_file(path) else panic("it's one of the inputs")
      write_file(path, text.replace(",", ";").replace(".", ","))
    }

    expect run_command("in") == CommandResult { stdout }
  })
}

test "lost output has its own exit code" with scenarios {
  with_october(() => {
    process = start_command("in")
    process.close_output()
    expect process.wait_for_exit(1m) == 3
  })
}
