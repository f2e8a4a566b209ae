import ./fixtures { asking, block, forecast_text, month_of, portfolio_of, product, weekday_peak }
import ./money { Cents }
import ./search { Goals }
import ./units { EurPerMwh, Mw, Power }

test "the summary has the orders, the months and the flags" {
  var given =
    portfolio_of("2028-02", "2028-03", hour => if weekday_peak().has(hour) { 14 } else { 9.75 })
  given.existing = [block("base 2028", 6)]
  given.prices[product("base 2028-03")] = asking(80)
  given.prices[product("peak 2028-03")] = asking(100.5)
  given.prices[product("base 2028-Q1")] = asking(70)

  // February has 252 peak hours and 444 others, and March has 276 and 467.
  expect summary(Plan(given), given) == """
    Proposed orders
    Buy           Lots     MW  Hours        MWh  EUR/MWh         EUR
    base 2028-03     4  4.000    743  2,972.000    80.00  237,760.00
    peak 2028-03     4  4.000    276  1,104.000   100.50  110,952.00
    Total                             4,076.000           348,712.00

    Months, in MWh
    Month      Forecast   Existing   Proposed   Shortage  Surplus    Cover   Limits  Flag
    2028-02   7,857.000  4,176.000      0.000  3,681.000    0.000   53.15%  90-110%  UNDER
    2028-03   8,417.250  4,458.000  4,076.000      0.000  116.750  101.39%  90-110%
    Total    16,274.250  8,634.000  4,076.000  3,681.000  116.750

    Mismatch: 7,640.250 MWh now, 3,797.750 MWh with these orders.
    Not considered, since they deliver outside the forecast: base 2028-Q1.

    """
}

test "the tables and the mismatch begin with the plan's first month, and what has begun is named" {
  var given = portfolio_of("2028-01", "2028-03", _ => 10)
  given.existing = [block("base 2028-Q1", 9)]
  given.prices[product("base 2028-Q1")] = asking(90)
  given.prices[product("base 2028-01")] = asking(98)
  given.prices[product("base 2028-02")] = asking(96)
  given.prices[product("base 2028-03")] = asking(82)
  given.first_tradable = month_of("2028-02")
  plan = Plan(given)
  expect summary(plan, given) == """
    Proposed orders
    Buy           Lots     MW  Hours        MWh  EUR/MWh         EUR
    base 2028-02     1  1.000    696    696.000    96.00   66,816.00
    base 2028-03     1  1.000    743    743.000    82.00   60,926.00
    Total                             1,439.000           127,742.00

    Months, in MWh
    Month      Forecast    Existing   Proposed  Shortage  Surplus    Cover   Limits  Flag
    2028-02   6,960.000   6,264.000    696.000     0.000    0.000  100.00%  90-110%
    2028-03   7,430.000   6,687.000    743.000     0.000    0.000  100.00%  90-110%
    Total    14,390.000  12,951.000  1,439.000     0.000    0.000

    Mismatch: 1,439.000 MWh now, 0.000 MWh with these orders.
    Not considered, since their delivery has begun: base 2028-Q1, base 2028-01.

    """
  hours = forecast_text("2028-02", "2028-03", "10.000,9.000,1.000,0.000")
  expect hourly_csv(plan, given).lines()[1..] == hours.lines()[1..]
}

fn cover_and_flag(demand: Power, bought: Mw) -> Text {
  var given = portfolio_of("2028-02", "2028-02", _ => demand)
  given.existing = [block("base 2028", bought)]
  cells = month_row(Plan(given).months[0])
  "{cells[6]} {cells[8]}"
}

test "the smallest breach shows in the percentage" {
  expect cover_and_flag(1000, 899.999) == "89.99% UNDER"
  expect cover_and_flag(1000, 900) == "90.00% "
  expect cover_and_flag(1000, 1100) == "110.00% "
  expect cover_and_flag(1000, 1100.001) == "110.01% OVER"
}

test "a month with no demand has no percentage, but can be flagged" {
  expect cover_and_flag(0, 0) == "n/a "
  expect cover_and_flag(0, 1) == "n/a OVER"
  expect cover_and_flag(0, -1) == "n/a UNDER"
}

test "a negative cover is rounded away from the limit too" {
  expect cover_and_flag(3, -1) == "-33.34% UNDER"
  expect cover_and_flag(1000, -0.001) == "-0.01% UNDER"
}

test "the largest amounts that can be read don't overflow" {
  var given = portfolio_of("2028-01", "2028-12", _ => 1_000_000)
  given.definitions.base_lot = 1_000_000
  given.prices[product("base 2028")] = asking(100_000)
  for edit month in given.months { month.limits = coverage.Limits { min: 1000, max: 1000 } }
  expect summary(Plan(given, Goals { keep_limits: true }), given)
    .contains(" 8,784,000,000,000,000.00\n")
}

test "nor does the total cost of eleven such years" {
  var given = portfolio_of("2030-01", "2040-12", _ => 1_000_000)
  given.definitions.base_lot = 1_000_000
  for year in 2030..=2040 { given.prices[product("base {year}")] = asking(100_000) }
  for edit month in given.months { month.limits = coverage.Limits { min: 1000, max: 1000 } }
  expect summary(Plan(given, Goals { keep_limits: true }), given)
    .contains(" 96,432,000,000,000,000.00\n")
}

test "nor does buying back any number of the largest past sales" {
  var given = portfolio_of("2028-01", "2028-12", _ => 0)
  given.definitions.base_lot = 1_000_000
  given.existing = List.filled(200, block("base 2028", -1_000_000))
  given.prices[product("base 2028")] = asking(100_000)
  expect summary(Plan(given), given).count(" 175,680,000,000,000,000.00\n") == 2
}

test "a cost is written like a price" (price: EurPerMwh) {
  expect Cents(price.units).in_euros() == amount(price)
}
