// A month's coverage is the net energy bought for it, as a share of its forecast.
import ./units { Mwh }

pub type Percent = Decimal(2)
pub type Limit = Percent where 0 <= it <= 1000
pub data Limits { min: Limit, max: Limit } where min <= max
pub type Status = under | within | over

// Compares exact amounts, so that rounding can't hide a breach.
pub fn Limits.status(self, bought: Mwh, forecast: Mwh) -> Status {
  require forecast >= 0
  claim (result is :under) == (bought.units * 10_000 < forecast.units * @min.units)
  claim (result is :over) == (bought.units * 10_000 > forecast.units * @max.units)

  // Whatever the rule, power that nobody needs is flagged, and so is demand with nothing bought.
  claim if forecast == 0 and bought > 0 { result is :over }
  claim if forecast > 0 and bought == 0 and @min > 0 { result is :under }

  // So is a month that has sold more than it bought.
  claim if bought < 0 { result is :under }

  // A perfect cover isn't, unless the limits rule it out.
  claim if bought == forecast and @min <= 100 <= @max { result is :within }

  if scaled(bought, 100) < scaled(forecast, @min) { return :under }
  if scaled(bought, 100) > scaled(forecast, @max) { return :over }
  :within
}

// Energy below a lower limit or above an upper one. It's in ten-thousandths of a kWh, which needs
// no rounding.
pub type Distance = i128

pub fn Limits.distance(self, bought: Mwh, forecast: Mwh) -> Distance {
  below = scaled(forecast, @min) - scaled(bought, 100)
  above = scaled(bought, 100) - scaled(forecast, @max)
  max(max(below, above), 0)
}

pub fn Limits.least_allowed(self, forecast: Mwh) -> Mwh {
  forecast.mul_div(@min.units, Percent(100).units, :up)
    else panic("the ranges of Power and Limit keep a month's energy in range")
}

fn scaled(energy: Mwh, share: Percent) -> i128 { i128(energy.units) * share.units }

test "the limits themselves are within, and a kilowatt-hour beyond them isn't" {
  limits = Limits { min: 95, max: 102.5 }
  expect limits.status(949_999.999, 1_000_000) == :under
  expect limits.status(950_000, 1_000_000) == :within
  expect limits.status(1_025_000, 1_000_000) == :within
  expect limits.status(1_025_000.001, 1_000_000) == :over
}

test "the distance from the limits is exact on both sides, and zero between them" {
  limits = Limits { min: 97, max: 103 }  // These are 970.97 and 1,031.03 kWh.
  expect limits.distance(0.970, 1.001) == 9700
  expect limits.distance(each(0.971, 1.001, 1.031), 1.001) == 0
  expect limits.distance(1.032, 1.001) == 9700
}

test "a month with no demand is within its limits until something is bought" {
  expect Limits { min: 95, max: 105 }.status(0, 0) == :within
  expect Limits { min: 95, max: 105 }.status(0.001, 0) == :over
}

test "the least that's allowed is just not under" (min: Limit, kwh: u32) {
  limits = Limits { min, max: 1000 }
  forecast = Mwh.units(kwh)
  expect limits.status(limits.least_allowed(forecast), forecast) != :under
  expect limits.status(limits.least_allowed(forecast) - 0.001, forecast) == :under
}
