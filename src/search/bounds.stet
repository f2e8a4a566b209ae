// Bounds the amounts that the search tries.
//
// No holding is tried beyond the bounds of the period's months. That loses nothing, even if a year
// costs less than its quarters fetch: a holding that no month ends up with can be moved until one
// of its orders vanishes, and fewer orders come before a lower cost.
part of search

data Lots { base: Int = 0, peak: Int = 0 }

fn Lots.max(self, other: Lots) -> Lots {
  Lots { base: max(@base, other.base), peak: max(@peak, other.peak) }
}

fn Lots.min(self, other: Lots) -> Lots {
  Lots { base: min(@base, other.base), peak: min(@peak, other.peak) }
}

// The holdings that a table has, including both ends.
data Grid { least: Lots, most: Lots }

fn Grid.row_count(self) -> Int { @most.base - @least.base + 1 }
fn Grid.row_size(self) -> Size { @most.peak - @least.peak + 1 }

fn Grid.run(self, base: Int, definitions: Definitions) -> Run {
  Run {
    base: definitions.base_lot * base,
    first_peak: definitions.peak_lot * @least.peak,
    peak_lot: definitions.peak_lot,
    size: @row_size(),
  }
}

fn least_lots(month: YearMonth, portfolio: Portfolio, goals: Goals) -> Lots {
  claim if goals.sell {
    result.base == -orders.sellable_lots(:base, month, portfolio)
      and result.peak == -orders.sellable_lots(:peak, month, portfolio)
  }

  if not goals.sell { return Lots {} }
  Lots {
    base: -orders.sellable_lots(:base, month, portfolio),
    peak: -orders.sellable_lots(:peak, month, portfolio),
  }
}

// One shape may have to make up for a sale of up to `other_sold` lots of the other.
fn useful_lots(
  month: YearMonth,
  position: OpenPosition,
  shape: Shape,
  other_sold: Int,
  portfolio: Portfolio,
  goals: Goals,
) -> Int {
  spec is_offered = any product, prices in portfolio.prices {
    product.shape == shape
      and product.period.has(month)
      and prices.ask is not none
      and portfolio.has_forecast_for(product.period)
      and not portfolio.has_begun(product.period)
  }

  claim if is_offered {
    kw = result * portfolio.definitions.lot(shape).units
    gap = portfolio.definitions.lot(shape.other()) * other_sold
    kw >= position.most_useful(shape, gap).units
      and (not goals.keep_limits or kw >= position.enough_for_limit(shape, gap).units)
  } else {
    result == 0
  }

  if not portfolio.can_trade(:buy, shape, month) { return 0 }

  sold: Mw = portfolio.definitions.lot(shape.other()) * other_sold
  var power = position.most_useful(shape, sold)
  if goals.keep_limits { power = max(power, position.enough_for_limit(shape, sold)) }
  power.units.ceil_div(portfolio.definitions.lot(shape).units)
}

// Returns the holdings that are worth trying, if the longer periods hold `held`.
fn Node.grid(self, held: Lots) -> Grid {
  // A period that can sell looks down to its lower bound, unless its survey has done that.
  claim if @peak.sell is not none { result.least.peak <= @least_allowed.peak }
  claim if @base.sell is not none and @survey is none { result.least.base <= @least_allowed.base }

  var least = @least_allowed.min(held)
  if not @can_sell(:base) { least.base = held.base }
  if not @can_sell(:peak) { least.peak = held.peak }
  if @survey is some(survey) {
    sale_ends = survey.columns.filter_map(column => column.below(held.base)?.0)
    least.base = sale_ends.min() else held.base
  }

  Grid { least, most: @most_useful.max(held) }
}
