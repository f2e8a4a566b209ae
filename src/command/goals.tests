// How prices, --min-gain and --keep-limits decide which orders the command proposes.
import server/scenarios { CommandResult, run_command }
import ./helpers {
  by_month, on_stderr, set_forecast, set_market, set_rows, with_folder, with_october,
}

test "one cent on a quarter's price decides for its three months" with scenarios {
  stdout = """
    Proposed orders
    Buy           Lots      MW  Hours         MWh  EUR/MWh           EUR
    base 2028-01    12  12.000    744   8,928.000    80.00    714,240.00
    base 2028-02    11  11.000    696   7,656.000    80.00    612,480.00
    base 2028-03    10  10.000    743   7,430.000    80.00    594,400.00
    Total                              24,014.000           1,921,120.00

    Months, in MWh
    Month      Forecast  Existing    Proposed  Shortage  Surplus    Cover   Limits  Flag
    2028-01   8,928.000     0.000   8,928.000     0.000    0.000  100.00%  90-110%
    2028-02   7,656.000     0.000   7,656.000     0.000    0.000  100.00%  90-110%
    2028-03   7,430.000     0.000   7,430.000     0.000    0.000  100.00%  90-110%
    Total    24,014.000     0.000  24,014.000     0.000    0.000

    Mismatch: 24,014.000 MWh now, 0.000 MWh with these orders.

    """
  with_folder(() => {
    set_forecast("2028-01", "2028-03", hour => by_month(hour, [12, 11, 10]))
    prices = "base,2028-Q1,80.01,\nbase,2028-01,80,\nbase,2028-02,80,\nbase,2028-03,80,"
    set_market(prices, purchases: "")
    expect run_command("in") == CommandResult { stdout }
  })
}

test "--min-gain drops an order that gains no more than it asks" with scenarios {
  with_october(() => {
    expect run_command("in --min-gain 2979.999") == run_command("in")
    expect run_command("in --min-gain 2980").stdout.starts_with("Proposed orders\nNone.\n")
    expect run_command("in --min-gain=-1").exit_code == 2
  })
}

test "--min-gain drops an order even if that leaves its month flagged" with scenarios {
  stdout = """
    Proposed orders
    None.

    Months, in MWh
    Month     Forecast   Existing  Proposed   Shortage  Surplus   Cover   Limits  Flag
    2028-02  7,134.000  4,176.000     0.000  2,958.000    0.000  58.53%  90-110%  UNDER
    Total    7,134.000  4,176.000     0.000  2,958.000    0.000

    Mismatch: 2,958.000 MWh now, 2,958.000 MWh with these orders.

    """
  with_folder(() => {
    set_forecast("2028-02", "2028-02", _ => 10.25)
    set_market("base,2028-02,96.25,", purchases: "base,2028,6")
    stderr = on_stderr(["2028-02 is under its coverage limits: 58.53%, against 90-110%"])
    expect run_command("in --min-gain 2784") == CommandResult { exit_code: 1, stdout, stderr }
  })
}

test "--keep-limits reaches a lower limit with more of a short peak" with scenarios {
  stdout = """
    Proposed orders
    Buy           Lots      MW  Hours         MWh  EUR/MWh           EUR
    base 2028-02    20  20.000    696  13,920.000    96.25  1,339,800.00
    peak 2028-02     7   7.000     63     441.000   119.35     52,633.35
    Total                              14,361.000           1,392,433.35

    Months, in MWh
    Month      Forecast  Existing    Proposed  Shortage  Surplus   Cover   Limits  Flag
    2028-02  14,790.000     0.000  14,361.000   660.000  231.000  97.10%  97-103%
    Total    14,790.000     0.000  14,361.000   660.000  231.000

    Mismatch: 14,790.000 MWh now, 891.000 MWh with these orders.

    """
  with_folder(() => {
    set_forecast("2028-02", "2028-02", hour => if hour.start < 18 { 20 } else { 25 })
    set_rows("blocks", "base,Mon-Sun,00:00-24:00,1\npeak,Mon-Fri,17:00-20:00,1")
    set_market("base,2028-02,96.25,\npeak,2028-02,119.35,", purchases: "")
    set_rows("limits", "2028,97,103")
    expect run_command("in --keep-limits") == CommandResult { stdout }
  })
}

test "--keep-limits mends a breach if whole lots can, and else still flags it" with scenarios {
  with_october(() => {
    set_rows("limits", "2028,100,110")
    expect run_command("in --keep-limits").exit_code == 0
    set_rows("limits", "2028,100,100")
    run = run_command("in --keep-limits")
    expect run.exit_code == 1 and run.stdout.contains("97.56%  100-100%  UNDER\n")
  })
}

// Without --sell, April would be within its limits.
test "--keep-limits measures against the plan with --sell" with scenarios {
  stdout = """
    Proposed orders
    Order              Lots      MW  Hours          MWh  EUR/MWh            EUR
    sell base 2028-Q2     9  -9.000  2,184  -19,656.000    69.00  -1,356,264.00
    Total                                   -19,656.000           -1,356,264.00

    Months, in MWh
    Month      Forecast    Existing     Proposed   Shortage  Surplus    Cover   Limits  Flag
    2028-04  14,400.000  14,400.000   -6,480.000  6,480.000    0.000   55.00%  97-103%  UNDER
    2028-05   7,812.000  14,880.000   -6,696.000      0.000  372.000  104.77%  97-103%  OVER
    2028-06   7,560.000  14,400.000   -6,480.000      0.000  360.000  104.77%  97-103%  OVER
    Total    29,772.000  43,680.000  -19,656.000  6,480.000  732.000

    Mismatch: 13,908.000 MWh now, 7,212.000 MWh with these orders.

    """
  with_folder(() => {
    set_forecast("2028-04", "2028-06", hour => by_month(hour, [20, 10.5, 10.5]))
    set_market("base,2028-Q2,70,69", purchases: "base,2028,20")
    set_rows("limits", "2028,97,103")
    run = run_command("in --sell --keep-limits")
    expect (run.exit_code, run.stdout) == (1, stdout)
  })
}
