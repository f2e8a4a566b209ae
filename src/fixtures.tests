// Values that several modules' tests share.
import time { Date, YearMonth }
import ./blocks { Block, Definitions, PeakHours, Product, Shape }
import ./calendar { ClockChange, ClockChanges, Hour }
import ./coverage { Limits }
import ./period { Period }
import ./portfolio { Demand, MonthForecast, Portfolio, Prices }
import ./units { Mw, Power, Price }

pub fn day(text: Str) -> Date { Date.parse(text) else panic("not a date") }
pub fn month_of(text: Str) -> YearMonth { YearMonth.parse(text) else panic("not a month") }

pub fn german_changes() -> ClockChanges {
  Map.of_pairs([
    (day("2028-03-26"), ClockChange.skips(2)),
    (day("2028-10-29"), ClockChange.repeats(2)),
  ])
}

pub fn period_of(text: Str) -> Period { Period.read(text) else panic("not a period") }

// Reads a name such as "peak 2028-Q1".
pub fn product(name: Str) -> Product {
  (shape, some(period)) = name.cut(' ') else panic("not a product")
  Product { shape: Shape.from_name(shape) else panic("not a shape"), period: period_of(period) }
}

pub fn block(name: Str, power: Mw) -> Block { Block { product: product(name), power } }

pub fn asking(ask: Price) -> Prices { Prices { ask, bid: none } }
pub fn bidding(bid: Price) -> Prices { Prices { ask: none, bid } }

pub fn peak_between(from: Int, to: Int, last_weekday: Int) -> PeakHours {
  var peak = PeakHours { weekdays: [false; 7], hours: [false; 24] }
  for weekday in 0..last_weekday { peak.weekdays[weekday] = true }
  for hour in from..to { peak.hours[hour] = true }
  peak
}

pub fn weekday_peak() -> PeakHours { peak_between(8, 20, last_weekday: 5) }

// It has lots of 1 MW, limits of 90% and 110%, and no purchases or prices yet.
pub fn portfolio_of(first: Str, last: Str, demand_in: fn(Hour) -> Power) -> Portfolio {
  months = month_of(first).through(month_of(last)).map(month => {
    hours = calendar.hours_of_month(month, german_changes())
    demand = hours.map(hour => Demand { hour, power: demand_in(hour) })
    MonthForecast { month, demand, limits: Limits { min: 90, max: 110 } }
  })

  definitions = Definitions { base_lot: 1, peak_lot: 1, peak_hours: weekday_peak() }
  Portfolio {
    months,
    definitions,
    existing: [],
    prices: Map(),
    limit_periods: months.map(given => Period.month(given.month)),
    clock_changes: german_changes(),
    first_tradable: month_of(first),
  }
}

// Writes a forecast file with the same amount in every hour.
pub fn forecast_text(
  first: Str,
  last: Str,
  mw: Str,
  changes: ClockChanges = german_changes(),
) -> Text {
  var text = "date,hour,mw\n"
  for month in month_of(first).through(month_of(last)) {
    for hour in calendar.hours_of_month(month, changes) {
      text.add("{hour.date},{hour.start.zero_pad(2)}:00,{mw}\n")
    }
  }

  text
}
