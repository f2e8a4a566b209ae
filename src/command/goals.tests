// How prices, --min-gain and --keep-limits decide which orders the command proposes.
import server/scenarios { run_command }
import ./helpers { by_month, set_forecast, set_market, set_rows, with_folder, with_october }

test "--min-gain drops an order that gains no more than it asks" with scenarios {
  with_october(() => {
    expect run_command("in --min-gain 2979.999") == run_command("in")
    expect run_command("in --min-gain 2980").stdout.starts_with("Proposed orders\nNone.\n")
    expect run_command("in --min-gain=-1").exit_code == 2
  })
}

test "--keep-limits mends a breach if whole lots can, and else still flags it" with scenarios {
  with_october(() => {
    set_rows("limits", "2028,100,110")
    expect run_command("in --keep-limits").exit_code == 0
    set_rows("limits", "2028,100,100")
    run = run_command("in --keep-limits")
    expect run.exit_code == 1 and run.stdout.contains("97.56%  100-100%  UNDER\n")
  })
}

// Without --sell, April would be within its limits.
test "--keep-limits measures against the plan with --sell" with scenarios {
  stdout = """
    Proposed orders
    Order              Lots      MW  Hours          MWh  EUR/MWh            EUR
    sell base 2028-Q2     9  -9.000  2,184  -19,656.000    69.00  -1,356,264.00
    Total                                   -19,656.000           -1,356,264.00

    Months, in MWh
    Month      Forecast    Existing     Proposed   Shortage  Surplus    Cover   Limits  Flag
    2028-04  14,400.000  14,400.000   -6,480.000  6,480.000    0.000   55.00%  97-103%  UNDER
    2028-05   7,812.000  14,880.000   -6,696.000      0.000  372.000  104.77%  97-103%  OVER
    2028-06   7,560.000  14,400.000   -6,480.000      0.000  360.000  104.77%  97-103%  OVER
    Total    29,772.000  43,680.000  -19,656.000  6,480.000  732.000

    Mismatch: 13,908.000 MWh now, 7,212.000 MWh with these orders.

    """
  with_folder(() => {
    set_forecast("2028-04", "2028-06", hour => by_month(hour, [20, 10.5, 10.5]))
    set_market("base,2028-Q2,70,69", purchases: "base,2028,20")
    set_rows("limits", "2028,97,103")
    run = run_command("in --sell --keep-limits")
    expect (run.exit_code, run.stdout) == (1, stdout)
  })
}
