// The command with --sell, and with past sales.
import server/scenarios { CommandResult, run_command, write_file }
import ./helpers {
  by_month, hourly_text, refused, set_forecast, set_market, set_rows, two_levels, with_folder,
  with_october,
}

test "--sell names each order's side, and its totals are net" with scenarios {
  stdout = """
    Proposed orders
    Order              Lots      MW  Hours         MWh  EUR/MWh          EUR
    sell base 2028-02     8  -8.000    696  -5,568.000    89.50  -498,336.00
    buy peak 2028-02      8   8.000    252   2,016.000   110.00   221,760.00
    Total                                   -3,552.000           -276,576.00

    Months, in MWh
    Month     Forecast   Existing    Proposed  Shortage  Surplus    Cover   Limits  Flag
    2028-02  3,408.000  6,960.000  -3,552.000     0.000    0.000  100.00%  90-110%
    Total    3,408.000  6,960.000  -3,552.000     0.000    0.000

    Mismatch: 3,552.000 MWh now, 0.000 MWh with these orders.

    """
  with_folder(() => {
    set_forecast("2028-02", "2028-02", hour => two_levels(hour, peak: 10, off_peak: 2))
    set_market("base,2028-02,90,89.50\npeak,2028-02,110,110", purchases: "base,2028,10")
    expect run_command("in --sell") == CommandResult { stdout }
  })
}

test "--sell needs the bid column, though it may be empty" with scenarios {
  with_october(() => {
    if each(false, true) { set_rows("prices", "") }
    expect run_command("in --sell")
      == refused("prices.csv: the header has no column bid_eur_per_mwh")
    set_market("base,2028-10,90,", purchases: "base,2028,11")
    run = run_command("in --sell")
    expect run.exit_code == 0 and run.stdout.starts_with("Proposed orders\nNone.\n")
  })
}

test "a sale at a negative bid costs money, and a bid outside the forecast is named"
    with scenarios {
  stdout = """
    Proposed orders
    Order              Lots      MW  Hours       MWh  EUR/MWh       EUR
    sell peak 2028-02     2  -2.000    252  -504.000    -3.55  1,789.20
    Total                                   -504.000           1,789.20

    Months, in MWh
    Month     Forecast   Existing  Proposed  Shortage    Surplus    Cover   Limits  Flag
    2028-02  5,448.000  7,590.000  -504.000     0.000  1,638.000  130.07%  90-110%  OVER
    Total    5,448.000  7,590.000  -504.000     0.000  1,638.000

    Mismatch: 2,142.000 MWh now, 1,638.000 MWh with these orders.
    Not considered, since they deliver outside the forecast: base 2028.

    """
  with_folder(() => {
    set_forecast("2028-02", "2028-02", hour => two_levels(hour, peak: 4, off_peak: 10))
    set_rows("purchases", "base,2028,10\npeak,2028-Q1,2.5")
    header = "block;period;eur_per_mwh;bid_eur_per_mwh"
    write_file("in/prices.csv", "{header}\npeak;2028-02;;-3,55\nbase;2028;;80,00")
    run = run_command("in --sell")
    expect (run.exit_code, run.stdout) == (1, stdout)
  })
}

test "a sale out of a quarter that's bought has to gain the minimum too" with scenarios {
  stdout = """
    Proposed orders
    Order              Lots      MW  Hours         MWh  EUR/MWh           EUR
    buy base 2028-Q2      9   9.000  2,184  19,656.000    70.00  1,375,920.00
    sell base 2028-06     5  -5.000    720  -3,600.000    71.25   -256,500.00
    Total                                   16,056.000           1,119,420.00

    Months, in MWh
    Month      Forecast  Existing    Proposed  Shortage  Surplus    Cover   Limits  Flag
    2028-04   7,200.000     0.000   6,480.000   720.000    0.000   90.00%  90-110%
    2028-05   6,696.000     0.000   6,696.000     0.000    0.000  100.00%  90-110%
    2028-06   2,880.000     0.000   2,880.000     0.000    0.000  100.00%  90-110%
    Total    16,776.000     0.000  16,056.000   720.000    0.000

    Mismatch: 16,776.000 MWh now, 720.000 MWh with these orders.

    """
  with_folder(() => {
    set_forecast("2028-04", "2028-06", hour => by_month(hour, [10, 9, 4]))
    set_market("base,2028-Q2,70,\nbase,2028-05,68,67.50\nbase,2028-06,72,71.25", purchases: "")
    expect run_command("in --sell --min-gain 1000") == CommandResult { stdout }
  })
}

test "a month that's oversold already stops its quarter from being sold" with scenarios {
  stdout = """
    Proposed orders
    Order              Lots      MW  Hours         MWh  EUR/MWh          EUR
    sell base 2028-04     7  -7.000    720  -5,040.000    70.00  -352,800.00
    Total                                   -5,040.000           -352,800.00

    Months, in MWh
    Month     Forecast    Existing    Proposed   Shortage    Surplus    Cover   Limits  Flag
    2028-04  2,160.000   7,200.000  -5,040.000      0.000      0.000  100.00%  90-110%
    2028-05  2,232.000   7,440.000       0.000      0.000  5,208.000  333.34%  90-110%  OVER
    2028-06  2,160.000    -720.000       0.000  2,880.000      0.000  -33.34%  90-110%  UNDER
    Total    6,552.000  13,920.000  -5,040.000  2,880.000  5,208.000

    Mismatch: 13,128.000 MWh now, 8,088.000 MWh with these orders.

    """
  with_folder(() => {
    set_forecast("2028-04", "2028-06", hour => by_month(hour, [3, 3, 3]))
    set_market("base,2028-Q2,,69\nbase,2028-04,71,70", "base,2028-Q2,10\nbase,2028-06,-11")
    run = run_command("in --sell")
    expect (run.exit_code, run.stdout) == (1, stdout) and run.stderr.contains("-33.34%")
  })
}

test "--hourly has net amounts" with scenarios {
  with_folder(() => {
    set_forecast("2028-10", "2028-10", _ => 7.9)
    set_market("base,2028-10,90,89", purchases: "base,2028,12\nbase,2028-Q4,-2")
    stdout = hourly_text("2028-10", "7.900,10.000,-2.000,-0.100")
    expect run_command("in --sell --hourly") == CommandResult { stdout }
  })
}

test "without --sell, past sales count and nothing is sold" with scenarios {
  stdout = """
    Proposed orders
    Buy           Lots     MW  Hours        MWh  EUR/MWh         EUR
    base 2028-04     2  2.000    720  1,440.000    71.00  102,240.00
    Total                             1,440.000           102,240.00

    Months, in MWh
    Month      Forecast    Existing   Proposed  Shortage    Surplus    Cover   Limits  Flag
    2028-04   5,760.000   4,320.000  1,440.000     0.000      0.000  100.00%  90-110%
    2028-05   5,952.000   7,440.000      0.000     0.000  1,488.000  125.00%  90-110%  OVER
    2028-06       0.000    -360.000      0.000   360.000      0.000      n/a  90-110%  UNDER
    Total    11,712.000  11,400.000  1,440.000   360.000  1,488.000

    Mismatch: 3,288.000 MWh now, 1,848.000 MWh with these orders.
    Purchases not counted, since they are outside the forecast: peak 2082.

    """
  with_folder(() => {
    set_forecast("2028-04", "2028-06", hour => by_month(hour, [8, 8, 0]))
    purchases = "base,2028-Q2,10\nbase,2028-04,-4\nbase,2028-06,-10.5\npeak,2082,-1"
    set_market("base,2028-04,71,70\nbase,2028-05,68,67.50", purchases)
    run = run_command("in")
    expect (run.exit_code, run.stdout) == (1, stdout) and run.stderr.contains("peak 2082")
  })
}
