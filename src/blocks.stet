// What can be traded, and when it delivers.
import time { YearMonth }
import ./calendar { Hour }
import ./period { Period }
import ./units { LotSize, Mw }

pub type Shape = base | peak

pub fn Shape.other(self) -> Shape {
  if self is :base { :peak } else { :base }
}

pub data Product { shape: Shape, period: Period }

pub Product is Shown {
  fn text(self) -> Text { "{@shape.name} {@period}" }
}

// `weekdays` begins with Monday, and `hours` with the hour from midnight.
pub data PeakHours { weekdays: [Bool; 7], hours: [Bool; 24] }

pub fn PeakHours.has(self, hour: Hour) -> Bool {
  @weekdays[hour.date.weekday() - 1] and @hours[hour.start]
}

pub data Definitions { base_lot: LotSize, peak_lot: LotSize, peak_hours: PeakHours }

pub fn Definitions.lot(self, shape: Shape) -> LotSize {
  match shape {
    :base => @base_lot
    :peak => @peak_lot
  }
}

pub fn Product.delivers_in(self, hour: Hour, peak: PeakHours) -> Bool {
  spec is_in_period = match @period {
    :year(year) => hour.date.year == year
    :quarter(year, quarter) => hour.date.year == year and (hour.date.month + 2) / 3 == quarter
    :month(month) => hour.date.year == month.year and hour.date.month == month.month
  }

  spec is_peak = peak.weekdays[hour.date.weekday() - 1] and peak.hours[hour.start]
  claim result == match @shape {
    :base => is_in_period
    :peak => is_in_period and is_peak
  }

  @period.has(hour.date.year_month()) and (@shape is :base or peak.has(hour))
}

// An amount of one product, whether it's already traded or only proposed. A sale is negative.
pub data Block { product: Product, power: Mw }

pub fn delivery(blocks: [Block], hour: Hour, peak: PeakHours) -> Mw {
  claim result
    == blocks.filter(block => block.product.delivers_in(hour, peak)).sum(block => block.power)

  var total: Mw = 0
  for block in blocks {
    if block.product.delivers_in(hour, peak) { total += block.power }
  }

  total
}

pub spec fn kw_held(blocks: [Block], shape: Shape, month: YearMonth) -> Int {
  blocks.sum(block => {
    if block.product.shape == shape and block.product.period.has(month) {
      block.power.units
    } else {
      0
    }
  })
}

pub fn net_power(blocks: [Block], shape: Shape, month: YearMonth) -> Mw {
  claim result.units == kw_held(blocks, shape, month)

  blocks
    .filter(block => block.product.shape == shape and block.product.period.has(month))
    .sum(block => block.power)
}
