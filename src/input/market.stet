// Reads the block definitions, prices, existing purchases and coverage limits.
import csv
import time { YearMonth }
import ../blocks { Block, Definitions, PeakHours, Product, Shape }
import ../calendar { ClockTime }
import ../coverage { Limit, Limits }
import ../period { Period }
import ../portfolio { Prices }
import ../units { LotSize, Price, TradedPower }
import ./sheet { Sheet }

const weekday_names: [Str; 7] = ["mon", "tue", "wed", "thu", "fri", "sat", "sun"]

// A range of days includes both of its ends.
spec fn has_day(range: [u8], day: Int) -> Bool {
  (first, last) = range.cut('-')
  (any at in 0..7 { at <= day and weekday_names[at] == first })
    and (any at in 0..7 { day <= at and weekday_names[at] == (last else first) })
}

// Reads days and ranges of days, as in "Mon-Wed Fri".
fn read_weekdays(text: Str) -> [Bool; 7]? {
  claim if result is some(days) {
    every day in 0..7 {
      days[day] == text.lower_ascii().word_list().any(range => has_day(range, day))
    }
  }

  var days = [false; 7]
  ranges = text.lower_ascii()
  for at, range in ranges.words().list() {
    invariant every day in 0..7 {
      days[day] == ranges.word_list()[..at].any(done => has_day(done, day))
    }

    (first_name, last_name) = range.cut('-')
    first = try weekday_names.find(first_name)
    last = try weekday_names.find(last_name else first_name)
    if last < first { return none }

    // The names are all different, so the range has just the days from the first to the last.
    prove every day in 0..7 { has_day(range, day) == (first <= day <= last) }
    for day in first..last + 1 { days[day] = true }
  }

  if days.has(true) { days } else { none }
}

// A range of hours has the hour that begins at its start, but not the one that begins at its end.
fn has_hour(range: Str, hour: Int) -> Bool {
  (start, some(end)) = range.cut('-') else return false
  ClockTime.read(start) is some(from)
    and ClockTime.read(end) is some(to)
    and from.hour <= hour < to.hour
}

// Reads ranges of hours, as in "07:00-10:00 17:00-20:00".
fn read_hour_ranges(text: Str) -> [Bool; 24]? {
  claim if result is some(hours) {
    every hour in 0..24 {
      hours[hour] == text.word_list().any(range => has_hour(range, hour))
    }
  }

  var hours = [false; 24]
  for range in text.words() {
    (from_text, to_text) = range.cut('-')
    from = try ClockTime.read(from_text)
    to = try ClockTime.read(try to_text)
    if to.hour <= from.hour { return none }
    for hour in from.hour..to.hour { hours[hour] = true }
  }

  if hours.has(true) { hours } else { none }
}

data BlockRow { block: Shape, days: Text, hours: Text, lot_mw: LotSize }
BlockRow is csv.Csv

pub fn read_definitions(sheet: Sheet) -> Definitions {
  // Both shapes have a row, each has its own row's lot size, and peak has its row's days and hours.
  claim if succeeds {
    every shape: Shape {
      any (_, row) in sheet.rows<BlockRow>() { row.block == shape }
    }
  }

  claim if succeeds {
    every (_, row) in sheet.rows<BlockRow>() {
      match row.block {
        :base => result.base_lot == row.lot_mw
        :peak => result.peak_lot == row.lot_mw
          and read_weekdays(row.days) == result.peak_hours.weekdays
          and read_hour_ranges(row.hours) == result.peak_hours.hours
      }
    }
  }

  var found = Map<Shape, (LotSize, PeakHours)>()
  rows = sheet.rows<BlockRow>()
  for at, (line, row) in rows {
    invariant every shape, _ in found {
      any (_, done) in rows[..at] { done.block == shape }
    }

    invariant every (_, done) in rows[..at] {
      found.get(done.block) is some((lot, times))
        and lot == done.lot_mw
        and read_weekdays(done.days) == times.weekdays
        and read_hour_ranges(done.hours) == times.hours
    }

    if found.has(row.block) {
      fail sheet.problem_at(line, "{row.block.name} is listed twice")
    }

    weekdays = read_weekdays(row.days)
      else fail sheet.problem_at(line, "days must run forward from Mon to Sun, as in Mon-Fri")
    hours = read_hour_ranges(row.hours)
      else fail sheet.problem_at(line, "hours must run forward by full hours, as in 08:00-20:00")
    if row.block is :base and (weekdays.has(false) or hours.has(false)) {
      fail sheet.problem_at(line, "base must cover every hour: Mon-Sun, 00:00-24:00")
    }

    found[row.block] = (row.lot_mw, PeakHours { weekdays, hours })
  }

  (base_lot, _) = found.get(:base) else fail sheet.problem("base isn't defined")
  (peak_lot, peak_hours) = found.get(:peak) else fail sheet.problem("peak isn't defined")
  Definitions { base_lot, peak_lot, peak_hours }
}

data PriceRow { block: Shape, period: Period, eur_per_mwh: Price?, bid_eur_per_mwh: Price? }
PriceRow is csv.Csv

fn price_rows(sheet: Sheet, needs_bids: Bool) -> List<(Int, PriceRow)> {
  sheet.rows<PriceRow>(optional: if needs_bids { [] } else { ["bid_eur_per_mwh"] })
}

pub fn read_prices(sheet: Sheet, needs_bids: Bool = false) -> Map<Product, Prices> {
  // Every row's prices are kept for its product, and there are no others.
  claim if succeeds {
    every (_, row) in price_rows(sheet, needs_bids) {
      result.get(Product { shape: row.block, period: row.period })
        == Prices { ask: row.eur_per_mwh, bid: row.bid_eur_per_mwh }
    }
  }

  claim if succeeds {
    every product, _ in result {
      any (_, row) in price_rows(sheet, needs_bids) {
        row.block == product.shape and row.period == product.period
      }
    }
  }

  // Each product can be traded some way, and never sold for more than it costs.
  claim if succeeds {
    every _, listed in result {
      if listed.bid is some(bid) { bid <= (listed.ask else bid) } else { listed.ask is not none }
    }
  }

  // No power is given away, or taken to be free.
  claim if succeeds {
    every _, listed in result { listed.ask != 0 and listed.bid != 0 }
  }

  var prices = Map<Product, Prices>()
  for (line, row) in price_rows(sheet, needs_bids) {
    product = Product { shape: row.block, period: row.period }
    if prices.has(product) { fail sheet.problem_at(line, "{product} is listed twice") }
    if row.eur_per_mwh is none and row.bid_eur_per_mwh is none {
      fail sheet.problem_at(line, "eur_per_mwh is empty, and there's no bid_eur_per_mwh")
    }

    if row.eur_per_mwh == 0 or row.bid_eur_per_mwh == 0 {
      column = if row.eur_per_mwh == 0 { "eur_per_mwh" } else { "bid_eur_per_mwh" }
      fail sheet.problem_at(line, "{column} is zero. Leave the cell empty if there's no price")
    }

    if row.eur_per_mwh is some(ask) and row.bid_eur_per_mwh is some(bid) and bid > ask {
      fail sheet.problem_at(line, "bid_eur_per_mwh is above eur_per_mwh")
    }

    prices[product] = Prices { ask: row.eur_per_mwh, bid: row.bid_eur_per_mwh }
  }

  prices
}

data PurchaseRow { block: Shape, period: Period, mw: TradedPower, side: Text = "" }
PurchaseRow is csv.Csv

fn purchase_rows(sheet: Sheet) -> List<(Int, PurchaseRow)> {
  sheet.rows<PurchaseRow>(optional: ["side"])
}

// The power's sign decides whether a row is a sale, and its side may only confirm that.
fn PurchaseRow.side_problem(self) -> Text? {
  agrees = match @side.trim().lower_ascii() {
    "" => true
    "buy" => @mw >= 0
    "sell" => @mw <= 0
    else => return "side must be buy, sell or empty"
  }

  if agrees { return none }
  "side and mw disagree. Write a sale as negative, and a purchase as positive"
}

pub fn read_purchases(sheet: Sheet) -> List<Block> {
  // Each row is one purchase, even if another row is just the same.
  claim if succeeds {
    rows = purchase_rows(sheet)
    result.size == rows.size and every at, (_, row) in rows {
      result[at].product.shape == row.block
        and result[at].product.period == row.period
        and result[at].power == row.mw
    }
  }

  trades = purchase_rows(sheet)
  for (line, row) in trades {
    if row.side_problem() is some(problem) { fail sheet.problem_at(line, problem) }
  }

  trades.map(((_, row)) => {
    Block { product: Product { shape: row.block, period: row.period }, power: row.mw }
  })
}

data LimitRow { period: Period, min_percent: Limit, max_percent: Limit }
LimitRow is csv.Csv

pub fn read_limits(sheet: Sheet) -> Map<Period, Limits> {
  // Every row's limits are kept for its period, and there are no others.
  claim if succeeds {
    every (_, row) in sheet.rows<LimitRow>() {
      result.get(row.period) is some(found)
        and found.min == row.min_percent
        and found.max == row.max_percent
    }
  }

  claim if succeeds {
    every period, _ in result {
      any (_, row) in sheet.rows<LimitRow>() { row.period == period }
    }
  }

  var limits = Map<Period, Limits>()
  for (line, row) in sheet.rows<LimitRow>() {
    if limits.has(row.period) { fail sheet.problem_at(line, "{row.period} is listed twice") }
    if row.min_percent > row.max_percent {
      fail sheet.problem_at(line, "min_percent is above max_percent")
    }

    limits[row.period] = Limits { min: row.min_percent, max: row.max_percent }
  }

  limits
}

// A month's own limits come before its quarter's, and those before its year's.
pub fn limits_for(month: YearMonth, limits: Map<Period, Limits>) -> Limits? {
  spec own = limits.get(:month(month))
  spec of_quarter = limits.get(:quarter(month.year, (month.month + 2) / 3))
  spec of_year = limits.get(:year(month.year))
  claim result == (own else of_quarter else of_year)

  around = limits.entry_list().filter(entry => entry.key.has(month))
  around.min_by(entry => entry.key.months().size)?.value
}
