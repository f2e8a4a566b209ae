// What a month still needs after its past trades, arranged so that the search can work out
// the mismatch of any amount of base and peak without visiting each hour.
import ./blocks { Shape }
import ./coverage { Distance, Limits, Status }
import ./portfolio { MonthForecast, Portfolio }
import ./units { Mw, Mwh, for_one_hour }

// Some hours' needs in rising order. `sums[n]` is the total of the first n.
type Curve { needs: List<Mw>, sums: List<Mw> }

fn Curve.new(take needs: List<Mw>) -> Curve {
  needs.sort()
  var sums: List<Mw> = [0]
  for i, need in needs { sums.push(sums[i] + need) }
  Curve { needs, sums }
}

fn Curve.hours_covered(self, supply: Mw) -> Size { @needs.partition_point(need => need <= supply) }

// This is quicker if `supply` is known to cover nearly as many hours.
fn Curve.hours_covered_from(self, supply: Mw, known: Size) -> Size {
  var covered = known
  while covered < @needs.size and @needs[covered] <= supply { covered += 1 }
  covered
}

fn Curve.mismatch(self, supply: Mw, hours_covered: Size) -> Mwh {
  surplus = supply * hours_covered - @sums[hours_covered]
  shortage = @sums[@needs.size] - @sums[hours_covered] - supply * (@needs.size - hours_covered)
  for_one_hour(surplus + shortage)
}

// Returns the least supply that covers more than half of the hours. From there on, more power adds
// surplus in more hours than it removes shortage.
fn covers_most(needs: [Mw]) -> Mw {
  claim needs.is_empty() or 2 * needs.count(need => need <= result) > needs.size

  if needs.is_empty() { 0 } else { max(needs.sorted()[needs.size / 2], 0) }
}

pub type OpenPosition { peak: Curve, off_peak: Curve, forecast: Mwh, existing: Mwh, limits: Limits }
  claim @forecast >= 0

pub fn OpenPosition.new(month: MonthForecast, portfolio: Portfolio) -> OpenPosition {
  peak_hours = portfolio.definitions.peak_hours
  var peak = List<Mw>(), off_peak = List<Mw>()
  for demand in month.demand {
    need = demand.power - blocks.delivery(portfolio.existing, demand.hour, peak_hours)
    if peak_hours.has(demand.hour) { peak.push(need) } else { off_peak.push(need) }
  }

  forecast = month.demand.sum(demand => for_one_hour(demand.power))
  existing = forecast - for_one_hour(peak.sum() + off_peak.sum())
  OpenPosition {
    peak: Curve(peak),
    off_peak: Curve(off_peak),
    forecast,
    existing,
    limits: month.limits,
  }
}

fn OpenPosition.hours_of(self, shape: Shape) -> Int {
  match shape {
    :base => @peak.needs.size + @off_peak.needs.size
    :peak => @peak.needs.size
  }
}

// More than this much of one shape only adds mismatch, so long as no more than `other_sold` of the
// other is sold.
pub fn OpenPosition.most_useful(self, shape: Shape, other_sold: Mw) -> Mw {
  spec in_peak = @peak.needs.map(need => need + other_sold)
  spec needs = if shape is :base { in_peak + @off_peak.needs } else { in_peak }
  claim needs.size == 0 or 2 * needs.count(need => need <= result) > needs.size

  peak_needs = @peak.needs.map(need => need + other_sold)
  match shape {
    :base => covers_most(peak_needs + @off_peak.needs)
    :peak => covers_most(peak_needs)
  }
}

// This much of one shape lifts the month to its lower limit, after `other_sold` of the other is
// sold.
pub fn OpenPosition.enough_for_limit(self, shape: Shape, other_sold: Mw) -> Mw {
  spec count = @peak.needs.size + if shape is :base { @off_peak.needs.size } else { 0 }
  spec other_count = @peak.needs.size + if shape is :base { 0 } else { @off_peak.needs.size }
  spec left = @existing.units - other_sold.units * other_count
  claim count == 0 or (left + result.units * count) * 10_000 >= @forecast.units * @limits.min.units

  hours = @hours_of(shape)
  sold = for_one_hour(other_sold) * @hours_of(shape.other())
  missing = @limits.least_allowed(@forecast) - @existing + sold
  if hours == 0 or missing <= 0 { 0 } else { Mw.units(missing.units.ceil_div(hours)) }
}

// With this much peak, no amount of base in the range leaves less mismatch.
pub fn OpenPosition.least_mismatch(self, peak: Mw, least_base: Mw, most_base: Mw) -> Mwh {
  needs = (@peak.needs.map(need => need - peak) + @off_peak.needs).sorted()
  base = needs[needs.size / 2].clamp(least_base, most_base)
  for_one_hour(needs.sum(need => (need - base).abs()))
}

pub fn OpenPosition.status(self, base: Mw, peak: Mw) -> Status {
  added = for_one_hour(base) * @hours_of(:base) + for_one_hour(peak) * @hours_of(:peak)
  @limits.status(@existing + added, @forecast)
}

// How well some new trades suit a month. `bought` is net, and includes the existing ones.
pub data Fit { mismatch: Mwh, bought: Mwh }

pub fn OpenPosition.distance(self, fit: Fit) -> Distance { @limits.distance(fit.bought, @forecast) }

// A run of amounts to try: always `base`, with `first_peak` and then one more `peak_lot` each time.
pub data Run { base: Mw, first_peak: Mw, peak_lot: Mw, size: Size }

pub fn OpenPosition.each_fit(self, run: Run, visit: fn(Int, Fit)) {
  off_peak = @off_peak.mismatch(run.base, @off_peak.hours_covered(run.base))
  with_base = @existing + for_one_hour(run.base) * (@peak.needs.size + @off_peak.needs.size)
  var covered = @peak.hours_covered(run.base + run.first_peak)
  for at in 0..run.size {
    peak = run.first_peak + run.peak_lot * at
    covered = @peak.hours_covered_from(run.base + peak, known: covered)
    mismatch = off_peak + @peak.mismatch(run.base + peak, covered)
    visit(at, Fit { mismatch, bought: with_base + for_one_hour(peak) * @peak.needs.size })
  }
}
