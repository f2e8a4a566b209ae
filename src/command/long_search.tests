// Large loads whose search is short, so that the command mustn't warn of a long one.
import server/scenarios { CommandResult, run_command }
import ./helpers { by_month, footer, on_stderr, set_forecast, set_market, set_rows, with_folder }

test "a huge load before --from isn't searched, or warned of" with scenarios {
  with_folder(() => {
    set_forecast("2028-04", "2028-06", hour => by_month(hour, [1000000, 10, 10]))
    set_market("base,2028-Q2,68,\npeak,2028-04,70,\nbase,2028-05,66,", purchases: "")
    set_rows("limits", "2028,0,110")
    run = run_command("in --from 2028-05")
    expect run.stdout.contains("base 2028-05    10  ")
    expect (run.stderr, run.exit_code) == (on_stderr(footer(run)), 0)
  })
}

test "a price that isn't considered brings no warning of a long search" with scenarios {
  stdout = """
    Proposed orders
    Buy              Lots       MW  Hours         MWh  EUR/MWh           EUR
    base 2028-02  100,000  100.000    696  69,600.000    90.00  6,264,000.00
    Total                                  69,600.000           6,264,000.00

    Months, in MWh
    Month      Forecast  Existing    Proposed  Shortage  Surplus    Cover   Limits  Flag
    2028-02  69,600.000     0.000  69,600.000     0.000    0.000  100.00%  90-110%
    Total    69,600.000     0.000  69,600.000     0.000    0.000

    Mismatch: 69,600.000 MWh now, 0.000 MWh with these orders.
    Not considered, since they deliver outside the forecast: peak 2029.

    """
  stderr = "powerplan: Not considered, since they deliver outside the forecast: peak 2029.\n"
  with_folder(() => {
    set_forecast("2028-02", "2028-02", _ => 100)
    set_rows("blocks", "base,Mon-Sun,00:00-24:00,0.001\npeak,Mon-Fri,08:00-20:00,0.001")
    set_market("base,2028-02,90,\npeak,2029,90.80,", purchases: "")
    expect run_command("in") == CommandResult { stdout, stderr }
  })
}

test "--keep-limits gives a plan that's within them with no warning, however short the peak"
    with scenarios {
  set_time_limit(120s)
  stdout = """
    Proposed orders
    Buy             Lots         MW  Hours          MWh  EUR/MWh            EUR
    base 2028-02  12,000  1,200.000    696  835,200.000    90.00  75,168,000.00
    Total                                   835,200.000           75,168,000.00

    Months, in MWh
    Month       Forecast  Existing     Proposed  Shortage  Surplus    Cover   Limits  Flag
    2028-02  835,200.000     0.000  835,200.000     0.000    0.000  100.00%  90-110%
    Total    835,200.000     0.000  835,200.000     0.000    0.000

    Mismatch: 835,200.000 MWh now, 0.000 MWh with these orders.

    """
  with_folder(() => {
    set_forecast("2028-02", "2028-02", _ => 1200)
    set_rows("blocks", "base,Mon-Sun,00:00-24:00,0.1\npeak,Mon-Fri,18:00-19:00,0.1")
    set_market("base,2028-02,90,\npeak,2028-02,110,", purchases: "")
    expect run_command("in --keep-limits") == CommandResult { stdout }
  })
}

// April is far under its limits, but has no row. The lots of peak are so small that a second search
// would be warned of.
test "--keep-limits changes nothing, not even a warning, if no row of the table is flagged"
    with scenarios {
  set_time_limit(120s)
  peak = each("Mon,18:00-19:00", "Sat-Sun,03:00-04:00")
  command = "in --from 2028-05 {each("", "--sell", "--min-gain 500", "--hourly")}"
  with_folder(() => {
    set_forecast("2028-04", "2028-06", hour => by_month(hour, [500, 100, 90]))
    set_rows("blocks", "base,Mon-Sun,00:00-24:00,2\npeak,{peak},0.001")
    set_market(
      "base,2028-05,66,65\npeak,2028-05,70,69\nbase,2028-06,66,65\npeak,2028-06,70,69",
      purchases: "base,2028,2",
    )
    set_rows("limits", "2028,99,110")
    closest = run_command(command)
    expect closest.stderr.count("\n") == 1 and closest.stderr.contains("2028-04 is under")
    expect run_command("{command} --keep-limits") == closest
  })
}
