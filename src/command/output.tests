// What the command prints, and its exit codes.
import server/scenarios { CommandResult, run_command, start_command }
import ./helpers { hourly_text, set_rows, with_october }

const under_warning = "powerplan: 2028-10 is under its coverage limits: 97.56%, against 100-110%\n"

test "a plan within its limits is printed" with scenarios {
  stdout = """
    Proposed orders
    Buy           Lots     MW  Hours        MWh  EUR/MWh         EUR
    base 2028-10     4  4.000    745  2,980.000    80.50  239,890.00
    Total                             2,980.000           239,890.00

    Months, in MWh
    Month     Forecast   Existing   Proposed  Shortage  Surplus   Cover   Limits  Flag
    2028-10  7,636.250  4,470.000  2,980.000   186.250    0.000  97.56%  90-110%
    Total    7,636.250  4,470.000  2,980.000   186.250    0.000

    Mismatch: 3,166.250 MWh now, 186.250 MWh with these orders.

    """
  with_october(() => { expect run_command("in") == CommandResult { stdout } })
}

test "a breach shows in the table, on standard error and in the exit code" with scenarios {
  with_october(() => {
    set_rows("limits", "2028,100,110")
    run = run_command("in")
    expect run.stdout.contains("97.56%  100-110%  UNDER\n")
    expect (run.exit_code, run.stderr) == (1, under_warning)
  })
}

test "--hourly prints all 25 hours of the long day, and still flags the month" with scenarios {
  with_october(() => {
    set_rows("limits", "2028,100,110")
    stdout = hourly_text("2028-10", "10.250,6.000,4.000,0.250")
    expect stdout.count("2028-10-29") == 25
    expect run_command("in --hourly")
      == CommandResult { exit_code: 1, stdout, stderr: under_warning }
  })
}

test "lost output has its own exit code" with scenarios {
  with_october(() => {
    process = start_command("in")
    process.close_output()
    expect process.wait_for_exit(1m) == 3
  })
}
