// Reads the block definitions, prices, existing purchases and coverage limits.
import csv
import time { YearMonth }
import ../blocks { Block, Definitions, PeakHours, Product, Shape }
import ../coverage { Limit, Limits }
import ../period { Period }
import ../units { LotSize, Power, Price }
import ./forecast { ClockTime }
import ./sheet { Sheet }

const weekday_names: [Str; 7] = ["mon", "tue", "wed", "thu", "fri", "sat", "sun"]

// Reads days and ranges of days, as in "Mon-Wed Fri".
fn read_weekdays(text: Str) -> [Bool; 7]? {
  var days = [false; 7]
  for range in text.lower_ascii().words() {
    (first_name, last_name) = range.cut('-')
    first = try weekday_names.find(first_name)
    last = try weekday_names.find(last_name else first_name)
    if last < first { return none }
    for day in first..=last { days[day] = true }
  }

  if days.has(true) { days } else { none }
}

// Reads ranges of hours, as in "07:00-10:00 17:00-20:00".
fn read_hour_ranges(text: Str) -> [Bool; 24]? {
  var hours = [false; 24]
  for range in text.words() {
    (from_text, to_text) = range.cut('-')
    from = try ClockTime.read(from_text)
    to = try ClockTime.read(try to_text)
    if to.hour <= from.hour { return none }
    for hour in from.hour..to.hour { hours[hour] = true }
  }

  if hours.has(true) { hours } else { none }
}

data BlockRow { block: Shape, days: Text, hours: Text, lot_mw: LotSize }
BlockRow is csv.Csv

pub fn read_definitions(sheet: Sheet) -> Definitions {
  var found = Map<Shape, (LotSize, PeakHours)>()
  for (line, row) in sheet.rows<BlockRow>() {
    if found.has(row.block) {
      fail sheet.problem_at(line, "{row.block.name} is listed twice")
    }

    weekdays = read_weekdays(row.days)
      else fail sheet.problem_at(line, "days must run forward from Mon to Sun, as in Mon-Fri")
    hours = read_hour_ranges(row.hours)
      else fail sheet.problem_at(line, "hours must run forward by full hours, as in 08:00-20:00")
    if row.block is :base and (weekdays.has(false) or hours.has(false)) {
      fail sheet.problem_at(line, "base must cover every hour: Mon-Sun, 00:00-24:00")
    }

    found[row.block] = (row.lot_mw, PeakHours { weekdays, hours })
  }

  (base_lot, _) = found.get(:base) else fail sheet.problem("base isn't defined")
  (peak_lot, peak_hours) = found.get(:peak) else fail sheet.problem("peak isn't defined")
  Definitions { base_lot, peak_lot, peak_hours }
}

data PriceRow { block: Shape, period: Period, eur_per_mwh: Price }
PriceRow is csv.Csv

pub fn read_prices(sheet: Sheet) -> Map<Product, Price> {
  var prices = Map<Product, Price>()
  for (line, row) in sheet.rows<PriceRow>() {
    product = Product { shape: row.block, period: row.period }
    if prices.has(product) { fail sheet.problem_at(line, "{product} is listed twice") }
    prices[product] = row.eur_per_mwh
  }

  prices
}

data PurchaseRow { block: Shape, period: Period, mw: Power }
PurchaseRow is csv.Csv

pub fn read_purchases(sheet: Sheet) -> List<Block> {
  sheet.rows<PurchaseRow>().map(((_, row)) => {
    Block { product: Product { shape: row.block, period: row.period }, power: row.mw }
  })
}

data LimitRow { period: Period, min_percent: Limit, max_percent: Limit }
LimitRow is csv.Csv

pub fn read_limits(sheet: Sheet) -> Map<Period, Limits> {
  // Every row's limits are kept for its period, and there are no others.
  claim if succeeds {
    every (_, row) in sheet.rows<LimitRow>() {
      result.get(row.period) is some(found)
        and found.min == row.min_percent
        and found.max == row.max_percent
    }
  }

  claim if succeeds {
    every period, _ in result {
      any (_, row) in sheet.rows<LimitRow>() { row.period == period }
    }
  }

  var limits = Map<Period, Limits>()
  for (line, row) in sheet.rows<LimitRow>() {
    if limits.has(row.period) { fail sheet.problem_at(line, "{row.period} is listed twice") }
    if row.min_percent > row.max_percent {
      fail sheet.problem_at(line, "min_percent is above max_percent")
    }

    limits[row.period] = Limits { min: row.min_percent, max: row.max_percent }
  }

  limits
}

// A month's own limits come before its quarter's, and those before its year's.
pub fn limits_for(month: YearMonth, limits: Map<Period, Limits>) -> Limits? {
  spec own = limits.get(:month(month))
  spec of_quarter = limits.get(:quarter(month.year, (month.month + 2) / 3))
  spec of_year = limits.get(:year(month.year))
  claim result == (own else of_quarter else of_year)

  around = limits.entry_list().filter(entry => entry.key.has(month))
  around.min_by(entry => entry.key.months().size)?.value
}
