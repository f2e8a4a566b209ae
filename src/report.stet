// Writes a plan out for the trader.
import csv
import unicode { Align }
import ./balance { HourBalance, MonthBalance, Totals }
import ./coverage { Percent, Status }
import ./omissions
import ./orders { Order }
import ./plan { Plan }
import ./portfolio { Portfolio }

// `with_sides` begins each order with "buy" or "sell".
pub fn summary(plan: Plan, portfolio: Portfolio, with_sides: Bool = false) -> Text {
  spec month_table = format_rows(month_rows(shown(plan.months, portfolio)))
  claim result.starts_with(
    "Proposed orders\n{order_table(plan.orders, with_sides)}\nMonths, in MWh\n{month_table}"
  )
  claim result.ends_with(notice_lines(portfolio))

  months = shown(plan.months, portfolio)
  before = totals_of(shown(balance.of_months(portfolio, []), portfolio)).mismatch()
  after = totals_of(months).mismatch()
  var text = "Proposed orders\n{order_table(plan.orders, with_sides)}\n"
  text.add("Months, in MWh\n{format_rows(month_rows(months))}\n")
  text.add("Mismatch: {amount(before)} MWh now, {amount(after)} MWh with these orders.\n")
  text.add(notice_lines(portfolio))
  text
}

fn shown(months: [MonthBalance], portfolio: Portfolio) -> List<MonthBalance> {
  claim result == months.filter(month => month.month >= portfolio.first_tradable)

  months.filter(month => not portfolio.is_past(month.month))
}

fn notice_lines(portfolio: Portfolio) -> Text {
  notices(portfolio).map(line => "{line}\n").join("")
}

// Names what was left out of the plan.
pub fn notices(portfolio: Portfolio) -> List<Text> {
  claim every product in omissions.begun_products(portfolio) {
    result.any(line => line.contains("{product}"))
  }

  claim every product in omissions.uncounted_purchases(portfolio) {
    result.any(line => line.contains("{product}"))
  }

  claim every period in omissions.unused_limits(portfolio) {
    result.any(line => line.contains("{period}"))
  }

  claim every month in omissions.missing_clock_changes(portfolio) {
    result.any(line => line.contains("{month}"))
  }

  begun = omissions.begun_products(portfolio)
  prices = omissions.unusable_prices(portfolio)
  purchases = omissions.uncounted_purchases(portfolio)
  limits = omissions.unused_limits(portfolio)
  notice("Not considered, since their delivery has begun", begun)
    + notice("Not considered, since they deliver outside the forecast", prices)
    + notice("Purchases not counted, since they are outside the forecast", purchases)
    + notice("Limits not used, since they are outside the forecast", limits)
    + notice("No clock change is listed for", omissions.missing_clock_changes(portfolio))
}

// Returns one line, or no line if there's nothing to name.
fn notice<T: Shown>(words: Str, items: [T]) -> List<Text> {
  if items.is_empty() { return [] }
  names = items.map(item => "{item}").join(", ")
  ["{words}: {names}."]
}

fn amount<D: Decimal>(value: D) -> Text { value.text().with_commas() }
fn totals_of(months: [MonthBalance]) -> Totals { Totals(months.flat_map(month => month.hours)) }

// A label, up to seven figures, and then any flag.
fn format_rows(rows: [List<Text>]) -> Text {
  unicode.format_table(rows, [Align.left] + List.filled(7, Align.right))
}

fn order_table(list: [Order], with_sides: Bool) -> Text {
  claim if list.size > 0 { result == format_rows(order_rows(list, with_sides)) }

  if list.is_empty() { "None.\n" } else { format_rows(order_rows(list, with_sides)) }
}

fn order_rows(list: [Order], with_sides: Bool) -> List<List<Text>> {
  // Between the header and the total, each order has its row.
  claim result.size == list.size + 2
    and every at, order in list { result[at + 1] == order_row(order, with_sides) }

  heading = if with_sides { "Order" } else { "Buy" }
  var rows: List<List<Text>> = [[heading, "Lots", "MW", "Hours", "MWh", "EUR/MWh", "EUR"]]
  for order in list { rows.push(order_row(order, with_sides)) }

  energy = list.sum(order => order.energy())
  cents = list.sum(order => order.cents())
  rows.push(["Total", "", "", "", amount(energy), "", cents.in_euros()])
  rows
}

fn order_row(order: Order, with_sides: Bool) -> List<Text> {
  // A sale is never written as a purchase, nor a purchase as a sale.
  claim if with_sides {
    result[0].starts_with(if order.block().power < 0 { "sell " } else { "buy " })
  }

  [
    if with_sides {
      "{order.offer.side.name} {order.offer.product}"
    } else {
      "{order.offer.product}"
    },
    order.lots.with_commas(),
    amount(order.block().power),
    order.offer.hours.with_commas(),
    amount(order.energy()),
    amount(order.offer.price),
    order.cents().in_euros(),
  ]
}

fn month_rows(months: [MonthBalance]) -> List<List<Text>> {
  // Between the header and the total, each month has its row.
  claim result.size == months.size + 2
    and every at, month in months { result[at + 1] == month_row(month) }

  var rows: List<List<Text>> = [
    ["Month", "Forecast", "Existing", "Proposed", "Shortage", "Surplus", "Cover", "Limits", "Flag"],
  ]
  for month in months { rows.push(month_row(month)) }
  rows.push(energy_cells("Total", totals_of(months)))
  rows
}

fn month_row(month: MonthBalance) -> List<Text> {
  claim (result.last() == "UNDER" or result.last() == "OVER") == month.is_outside_limits()
  claim (result.last() == "UNDER") == month.is_under_limits()

  // It names its month, and has what remains under the headings Shortage and Surplus.
  claim result.size == 9 and result[0] == "{month.month}"
  claim result[4] == amount(Totals(month.hours).shortage)
  claim result[5] == amount(Totals(month.hours).surplus)

  var cells = energy_cells("{month.month}", Totals(month.hours))
  cells.push(coverage_text(month))
  cells.push(limits_text(month))
  cells.push(flag(month.status()))
  cells
}

table flag(status: Status) -> Str {
  :under  => "UNDER"
  :within => ""
  :over   => "OVER"
}

fn energy_cells(label: Str, totals: Totals) -> List<Text> {
  [
    label,
    amount(totals.forecast),
    amount(totals.existing),
    amount(totals.proposed),
    amount(totals.shortage),
    amount(totals.surplus),
  ]
}

// A breach is rounded away from its limit, so that a flagged month never seems to be on it.
table rounding(status: Status) -> Round {
  :under  => :floor
  :within => :half_up
  :over   => :ceiling
}

// There's no percentage if the forecast is zero, or so near zero that the number won't fit.
fn coverage_text(month: MonthBalance) -> Text {
  totals = Totals(month.hours)
  share = Percent(100)
      .mul_div(totals.bought().units, totals.forecast.units, rounding(month.status()))
    else return "n/a"
  "{share}%"
}

fn limits_text(month: MonthBalance) -> Text {
  low = month.limits.min.text().without_trailing_zeros()
  high = month.limits.max.text().without_trailing_zeros()
  "{low}-{high}%"
}

pub fn warning(month: MonthBalance) -> Text {
  figures = "{coverage_text(month)}, against {limits_text(month)}"
  "{month.month} is {month.status().name} its coverage limits: {figures}"
}

spec fn csv_lines(rows: [List<Text>]) -> [u8] {
  rows.flat_map(row => csv.format_row(row, row.size, ',') + "\n")
}

pub fn hourly_csv(plan: Plan, portfolio: Portfolio) -> Text {
  claim result == csv_lines(hourly_rows(shown(plan.months, portfolio)))

  rows = hourly_rows(shown(plan.months, portfolio))
  var out = csv.Writer.for_programs(',', line_ending: :lf)
  for at, row in rows {
    invariant out.pending_text() == csv_lines(rows[..at])

    out.write_row(row)
  }

  out.take_text()
}

fn hourly_rows(months: [MonthBalance]) -> List<List<Text>> {
  // Below the header, each hour of each month has its row.
  spec hours = months.flat_map(month => month.hours)
  claim result.size == hours.size + 1
    and every at, hour in hours { result[at + 1] == hour_row(hour) }

  var rows: List<List<Text>> = [
    ["date", "hour", "forecast_mw", "existing_mw", "proposed_mw", "remainder_mw"],
  ]
  for hour in months.flat_map(month => month.hours) { rows.push(hour_row(hour)) }
  rows
}

fn hour_row(row: HourBalance) -> List<Text> {
  [
    "{row.hour.date}",
    "{row.hour.clock_time()}",
    "{row.forecast}",
    "{row.existing}",
    "{row.proposed}",
    "{row.remainder}",
  ]
}
