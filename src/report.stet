// Writes a plan out for the trader.
import csv
import unicode { Align }
import ./balance { MonthBalance, Totals }
import ./calendar
import ./coverage { Percent, Status }
import ./orders { Order }
import ./plan { Plan }
import ./portfolio { Portfolio }

pub fn summary(plan: Plan, portfolio: Portfolio) -> Text {
  before = totals_of(balance.of_months(portfolio, [])).mismatch()
  after = totals_of(plan.months).mismatch()
  var text = "Proposed orders\n{order_table(plan.orders)}\n"
  text.add("Months, in MWh\n{month_table(plan.months)}\n")
  text.add("Mismatch: {amount(before)} MWh now, {amount(after)} MWh with these orders.\n")

  unusable =
    portfolio.prices.keys().filter(product => not portfolio.has_forecast_for(product.period))
  if not unusable.is_empty() {
    names = unusable.map(product => "{product}").join(", ")
    text.add("Not considered, since they deliver outside the forecast: {names}.\n")
  }

  text
}

fn amount<D: Decimal>(value: D) -> Text { value.text().with_commas() }
fn totals_of(months: [MonthBalance]) -> Totals { Totals(months.flat_map(month => month.hours)) }

fn order_table(list: [Order]) -> Text {
  if list.is_empty() { return "None.\n" }

  var rows: List<List<Text>> = [["Buy", "Lots", "MW", "Hours", "MWh", "EUR/MWh", "EUR"]]
  for order in list {
    rows.push([
      "{order.offer.product}",
      order.lots.with_commas(),
      amount(order.block().power),
      order.offer.hours.with_commas(),
      amount(order.energy()),
      amount(order.offer.price),
      amount(order.cost()),
    ])
  }

  energy = list.sum(order => order.energy())
  cost = list.sum(order => order.cost())
  rows.push(["Total", "", "", "", amount(energy), "", amount(cost)])
  unicode.format_table(rows, [Align.left] + List.filled(6, Align.right))
}

fn month_table(months: [MonthBalance]) -> Text {
  var rows: List<List<Text>> = [
    ["Month", "Forecast", "Existing", "Proposed", "Shortage", "Surplus", "Cover", "Limits", "Flag"],
  ]
  for month in months { rows.push(month_row(month)) }
  rows.push(energy_cells("Total", totals_of(months)))
  unicode.format_table(rows, [Align.left] + List.filled(7, Align.right))
}

fn month_row(month: MonthBalance) -> List<Text> {
  claim (result.last() == "UNDER" or result.last() == "OVER") == month.is_outside_limits()

  var cells = energy_cells("{month.month}", Totals(month.hours))
  cells.push(coverage_text(month))
  cells.push(limits_text(month))
  cells.push(flag(month.status()))
  cells
}

table flag(status: Status) -> Str {
  :under  => "UNDER"
  :within => ""
  :over   => "OVER"
}

fn energy_cells(label: Str, totals: Totals) -> List<Text> {
  [
    label,
    amount(totals.forecast),
    amount(totals.existing),
    amount(totals.proposed),
    amount(totals.shortage),
    amount(totals.surplus),
  ]
}

// A breach is rounded away from its limit, so that a flagged month never seems to be on it.
table rounding(status: Status) -> Round {
  :under  => :down
  :within => :half_up
  :over   => :up
}

// There's no percentage if the forecast is zero, or so near zero that the number won't fit.
fn coverage_text(month: MonthBalance) -> Text {
  totals = Totals(month.hours)
  share = Percent(100)
      .mul_div(totals.bought().units, totals.forecast.units, rounding(month.status()))
    else return "n/a"
  "{share}%"
}

fn limits_text(month: MonthBalance) -> Text {
  low = month.limits.min.text().without_trailing_zeros()
  high = month.limits.max.text().without_trailing_zeros()
  "{low}-{high}%"
}

pub fn warning(month: MonthBalance) -> Text {
  figures = "{coverage_text(month)}, against {limits_text(month)}"
  "{month.month} is {month.status().name} its coverage limits: {figures}"
}

pub fn hourly_csv(plan: Plan) -> Text {
  var out = csv.Writer.for_programs(',', line_ending: :lf)
  out.write_row(["date", "hour", "forecast_mw", "existing_mw", "proposed_mw", "remainder_mw"])
  for month in plan.months {
    for row in month.hours {
      out.write_row([
        "{row.hour.date}",
        calendar.clock_text(row.hour.start),
        "{row.forecast}",
        "{row.existing}",
        "{row.proposed}",
        "{row.remainder}",
      ])
    }
  }

  out.take_text()
}
