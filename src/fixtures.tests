// Values that several modules' tests share.
import time { Date, YearMonth }
import ./blocks { Block, PeakHours, Product, Shape }
import ./calendar { ClockChange, ClockChanges }
import ./period { Period }
import ./units { Mw }

pub fn day(text: Str) -> Date { Date.parse(text) else panic("not a date") }
pub fn month_of(text: Str) -> YearMonth { YearMonth.parse(text) else panic("not a month") }

pub fn german_changes() -> ClockChanges {
  Map.of_pairs([
    (day("2028-03-26"), ClockChange.skips(2)),
    (day("2028-10-29"), ClockChange.repeats(2)),
  ])
}

pub fn period_of(text: Str) -> Period { Period.read(text) else panic("not a period") }

// Reads a name such as "peak 2028-Q1".
pub fn product(name: Str) -> Product {
  (shape, some(period)) = name.cut(' ') else panic("not a product")
  Product { shape: Shape.from_name(shape) else panic("not a shape"), period: period_of(period) }
}

pub fn block(name: Str, power: Mw) -> Block { Block { product: product(name), power } }

pub fn peak_between(from: Int, to: Int, last_weekday: Int) -> PeakHours {
  var peak = PeakHours { weekdays: [false; 7], hours: [false; 24] }
  for weekday in 0..last_weekday { peak.weekdays[weekday] = true }
  for hour in from..to { peak.hours[hour] = true }
  peak
}

pub fn weekday_peak() -> PeakHours { peak_between(8, 20, last_weekday: 5) }
