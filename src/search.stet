// Finds the best order list exactly, by dynamic programming over years, quarters and months.
//
// Periods nest, so all that a period needs to know about the longer ones around it is how many base
// and peak lots they hold. Given that, its parts can be planned apart from each other. So each
// period has a table of its best score for each holding, which is made from its parts' tables.
//
// Only one row of each table is kept at a time. A row has one number of base lots and every number
// of peak lots, and the rows go from the most base to the least, so a purchase leads to a row
// that's been seen. A sale of base leads to one that hasn't, and an earlier pass surveys where it
// may end.
//
// No holding is tried beyond the bounds of the period's months. That loses nothing, even if a year
// costs less than its quarters fetch: a holding that no month ends up with can be moved until one
// of its orders vanishes, and fewer orders come before a lower cost.
part narrowing

import time { YearMonth }
import ./balance { MonthBalance }
import ./blocks { Definitions, Product, Shape }
import ./coverage { Distance, Status }
import ./open_position { OpenPosition, Run }
import ./orders { LotCount, Offer, Order }
import ./period { Period, is_past }
import ./portfolio { Portfolio, Side }
import ./units { LotSize, Mw, Mwh }
import ./valleys { Valleys }

pub type Gain = Mwh where 0 <= it <= 1_000_000_000

// What the trader wants apart from the least mismatch.
pub data Goals {
  keep_limits: Bool = false,  // First have the fewest months outside their limits, but worsen none.
  min_gain: Gain = 0,         // Each order counts as this much mismatch, and so has to remove more.
  sell: Bool = false,         // Orders may be sales too.
}

// Lower is better, and each field only breaks the ties of those before it.
data Score { breaches: Int = 0, mismatch: Mwh = 0, orders: Int = 0, cost: i128 = 0 }
Score is Ordered

fn Score.plus(self, other: Score) -> Score {
  Score {
    breaches: @breaches + other.breaches,
    mismatch: @mismatch + other.mismatch,
    orders: @orders + other.orders,
    cost: @cost + other.cost,
  }
}

// A month that's further outside than it may be counts for more than a whole year of breaches. So
// no list that has one beats the closest list, which has none.
fn breaches_at(distance: Distance, furthest: Distance) -> Int {
  if distance > furthest { 13 } else if distance > 0 { 1 } else { 0 }
}

// A month that sells more than it holds counts for more than a whole year of those. So no list that
// has one beats ordering nothing.
const oversold = Score { breaches: 13 * 13 }

// An offer, and what ordering it adds to a score.
data Choice { offer: Offer, per_order: Score, lot_cost: i128 }

// Returns the better of `as_is` and ordering some lots. It's called for each holding in turn, from
// the largest for a purchase and from the smallest for a sale. `with_more` carries the best score
// that an order can reach, if there's room for one.
fn Choice.best(self, as_is: Score, edit with_more: Score?) -> Score {
  if with_more is some(ordered) and ordered < as_is {
    with_more = ordered.plus(Score { cost: @lot_cost })
    return ordered
  }

  var reached = as_is.plus(@per_order)
  if with_more is some(ordered) and ordered < reached { reached = ordered }
  with_more = reached.plus(Score { cost: @lot_cost })
  as_is
}

// The ways in which one product can be traded.
data Choices { buy: Choice?, sell: Choice? }

fn Choices.count(self) -> Int { [@buy, @sell].count(choice => choice is not none) }

// In the search, a negative number of lots is a sale.
fn Choices.for_lots(self, lots: Int) -> Choice? {
  if lots < 0 { @sell } else { @buy }
}

// Returns none if that many lots can't be ordered.
fn order_score(choices: Choices, lots: Int) -> Score? {
  claim (result is none)
    == ((lots > 0 and choices.buy is none) or (lots < 0 and choices.sell is none))

  if lots == 0 { return Score {} }
  chosen = try choices.for_lots(lots)
  chosen.per_order.plus(Score { cost: chosen.lot_cost * lots.abs() })
}

data Lots { base: Int = 0, peak: Int = 0 }

fn Lots.max(self, other: Lots) -> Lots {
  Lots { base: max(@base, other.base), peak: max(@peak, other.peak) }
}

fn Lots.min(self, other: Lots) -> Lots {
  Lots { base: min(@base, other.base), peak: min(@peak, other.peak) }
}

// The holdings that a table has, including both ends.
data Grid { least: Lots, most: Lots }

fn Grid.row_count(self) -> Int { @most.base - @least.base + 1 }
fn Grid.row_size(self) -> Size { @most.peak - @least.peak + 1 }

fn Grid.run(self, base: Int, definitions: Definitions) -> Run {
  Run {
    base: definitions.base_lot * base,
    first_peak: definitions.peak_lot * @least.peak,
    peak_lot: definitions.peak_lot,
    size: @row_size(),
  }
}

// If limits are to be kept, `furthest` is how far outside them the month may be left.
type Content = month(position: OpenPosition, furthest: Distance?) | parts(List<Node>)

type Node {
  content: Content,
  base: Choices,
  peak: Choices,
  least_allowed: Lots,  // Holding less than this oversells all of the period's months.
  most_useful: Lots,    // Holding more than this helps none of them.
  row: List<Score> = [],
  with_more_base: List<Score?> = [],
  survey: Survey? = none,
}

// Where a sale of base may end, for each amount of peak from `least_peak` up. The scores include
// the sale, as if it began from a holding of no lots.
type Survey { least_peak: Int, columns: List<Valleys<Score>> }

fn Node.new(period: Period, portfolio: Portfolio, goals: Goals, usual: [MonthBalance]) -> Node {
  // A period looks as far as any of its months needs.
  claim match result.content {
    :month(open, _) => {
      least = result.least_allowed
      period is :month(month)
        and least == least_lots(month, portfolio, goals)
        and result.most_useful.base
          >= useful_lots(month, open, :base, -least.peak, portfolio, goals)
        and result.most_useful.peak
          >= useful_lots(month, open, :peak, -least.base, portfolio, goals)
    }
    :parts(inside) => every part in inside {
      result.most_useful.base >= part.most_useful.base
        and result.most_useful.peak >= part.most_useful.peak
        and result.least_allowed.base <= part.least_allowed.base
        and result.least_allowed.peak <= part.least_allowed.peak
    }
  }

  base = choices_of(Product { shape: :base, period }, portfolio, goals)
  peak = choices_of(Product { shape: :peak, period }, portfolio, goals)
  if portfolio.months.first_where(forecast => period == :month(forecast.month)) is some(forecast) {
    position = OpenPosition(forecast, portfolio)
    least_allowed = least_lots(forecast.month, portfolio, goals)
    most_useful = Lots {
      base: useful_lots(forecast.month, position, :base, -least_allowed.peak, portfolio, goals),
      peak: useful_lots(forecast.month, position, :peak, -least_allowed.base, portfolio, goals),
    }

    furthest = usual.first_where(balanced => balanced.month == forecast.month)?.distance()
    return Node { content: :month(position, furthest), base, peak, least_allowed, most_useful }
  }

  // A month with no forecast gets here too. It has no parts, and so adds nothing to a score.
  parts = period.parts().map(part => Node(part, portfolio, goals, usual))
  var least_allowed = Lots {}, most_useful = Lots {}
  for part in parts {
    least_allowed = least_allowed.min(part.least_allowed)
    most_useful = most_useful.max(part.most_useful)
  }

  Node { content: :parts(parts), base, peak, least_allowed, most_useful }
}

fn choices_of(product: Product, portfolio: Portfolio, goals: Goals) -> Choices {
  Choices {
    buy: choice_of(product, :buy, portfolio, goals),
    sell: if goals.sell { choice_of(product, :sell, portfolio, goals) } else { none },
  }
}

fn choice_of(product: Product, side: Side, portfolio: Portfolio, goals: Goals) -> Choice? {
  offer = try orders.offer_for(product, side, portfolio)
  per_order = Score { mismatch: goals.min_gain, orders: 1 }
  Choice { offer, per_order, lot_cost: offer.exact_lot_cost() }
}

fn least_lots(month: YearMonth, portfolio: Portfolio, goals: Goals) -> Lots {
  claim if goals.sell {
    result.base == -orders.sellable_lots(:base, month, portfolio)
      and result.peak == -orders.sellable_lots(:peak, month, portfolio)
  }

  if not goals.sell { return Lots {} }
  Lots {
    base: -orders.sellable_lots(:base, month, portfolio),
    peak: -orders.sellable_lots(:peak, month, portfolio),
  }
}

// One shape may have to make up for a sale of up to `other_sold` lots of the other.
fn useful_lots(
  month: YearMonth,
  position: OpenPosition,
  shape: Shape,
  other_sold: Int,
  portfolio: Portfolio,
  goals: Goals,
) -> Int {
  spec is_offered = any product, prices in portfolio.prices {
    product.shape == shape
      and product.period.has(month)
      and prices.ask is not none
      and portfolio.has_forecast_for(product.period)
  }

  claim if is_offered {
    kw = result * portfolio.definitions.lot(shape).units
    gap = portfolio.definitions.lot(shape.other()) * other_sold
    kw >= position.most_useful(shape, gap).units
      and (not goals.keep_limits or kw >= position.enough_for_limit(shape, gap).units)
  } else {
    result == 0
  }

  can_buy = portfolio.prices.any((product, prices) => {
    product.shape == shape
      and product.period.has(month)
      and prices.ask is not none
      and portfolio.has_forecast_for(product.period)
  })

  if not can_buy { return 0 }

  sold: Mw = portfolio.definitions.lot(shape.other()) * other_sold
  var power = position.most_useful(shape, sold)
  if goals.keep_limits { power = max(power, position.enough_for_limit(shape, sold)) }
  power.units.ceil_div(portfolio.definitions.lot(shape).units)
}

fn Node.parts(self) -> [Node] {
  match @content {
    :month(_, _) => []
    :parts(parts) => parts
  }
}

fn Node.offer_count(self) -> Int { @base.count() + @peak.count() }

// Says whether this period, or any within it, can sell a shape.
fn Node.can_sell(self, shape: Shape) -> Bool {
  claim if (if shape is :base { @base } else { @peak }).sell is not none { result }

  own = if shape is :base { @base } else { @peak }
  own.sell is not none or @parts().any(part => part.can_sell(shape))
}

// Returns the holdings that are worth trying, if the longer periods hold `held`.
fn Node.grid(self, held: Lots) -> Grid {
  // A period that can sell looks down to its lower bound, unless its survey has done that.
  claim if @peak.sell is not none { result.least.peak <= @least_allowed.peak }
  claim if @base.sell is not none and @survey is none { result.least.base <= @least_allowed.base }

  var least = @least_allowed.min(held)
  if not @can_sell(:base) { least.base = held.base }
  if not @can_sell(:peak) { least.peak = held.peak }
  if @survey is some(survey) {
    sale_ends = survey.columns.filter_map(column => column.below(held.base)?.0)
    least.base = sale_ends.min() else held.base
  }

  Grid { least, most: @most_useful.max(held) }
}

fn Node.start_table(edit self, row_size: Size) {
  @row = List.filled(row_size, Score {})
  @with_more_base = List.filled(row_size, none)
  if edit @content is :parts(parts) {
    for edit part in parts { part.start_table(row_size) }
  }
}

// Fills the next row, supposing that this period's own products aren't ordered.
fn Node.score_content(edit self, base: Int, grid: Grid, definitions: Definitions) {
  if @content is :month(_, _) and base < @least_allowed.base {
    for edit score in @row { score = oversold }
    return
  }

  match edit @content {
    :month(position, furthest) => {
      position.each_fit(grid.run(base, definitions), (at, fit) => {
        breaches = if furthest is some(most) {
          breaches_at(position.distance(fit), most)
        } else {
          0
        }

        @row[at] = Score { breaches, mismatch: fit.mismatch }
      })

      for at in 0..@least_allowed.peak - grid.least.peak { @row[at] = oversold }
    }
    :parts(parts) => {
      for edit score in @row { score = Score {} }
      for edit part in parts {
        part.score_content(base, grid, definitions)
        part.allow_base_orders(base, grid)
        part.allow_peak_orders()
        for at, score in part.row { @row[at] = @row[at].plus(score) }
      }
    }
  }
}

// These two let a product be both bought and sold, but one order for the difference beats that.
fn Node.allow_peak_orders(edit self) {
  if @peak.buy is some(purchase) {
    var with_more: Score? = none
    for at in reverse 0..@row.size { @row[at] = purchase.best(@row[at], edit with_more) }
  }

  if @peak.sell is some(sale) {
    var with_more: Score? = none
    for at in 0..@row.size { @row[at] = sale.best(@row[at], edit with_more) }
  }
}

// Base comes first, since whole lots of peak would give a survey's columns many more valleys.
fn Node.allow_base_orders(edit self, base: Int, grid: Grid) {
  if @base.buy is some(purchase) {
    for at in 0..@row.size { @row[at] = purchase.best(@row[at], edit @with_more_base[at]) }
  }

  if @base.sell is some(sale) and @survey is some(survey) {
    down_to_none = Score { cost: sale.lot_cost * base }
    columns = survey.columns[grid.least.peak - survey.least_peak..]
    for at in 0..@row.size {
      (_, valley) = columns[at].below(base) else continue
      sold = valley.plus(down_to_none)
      if sold < @row[at] { @row[at] = sold }
    }
  }
}

// Surveys each period within this one that can sell base, the shortest first. A survey also serves
// the smaller grids that come later.
fn Node.survey_parts(edit self, grid: Grid, definitions: Definitions) {
  if edit @content is :parts(parts) {
    for edit part in parts {
      part.survey_parts(grid, definitions)
      if part.survey is none { part.survey = part.new_survey(grid, definitions) }
    }
  }
}

fn Node.new_survey(edit self, grid: Grid, definitions: Definitions) -> Survey? {
  sale = try @base.sell
  var columns = List.filled(grid.row_size(), Valleys<Score>())
  @start_table(grid.row_size())
  for base in reverse grid.least.base..grid.most.base + 1 {
    @score_content(base, grid, definitions)
    @allow_base_orders(base, grid)
    from_none = sale.per_order.plus(Score { cost: sale.lot_cost * -base })
    for at, score in @row { columns[at].add(base, score.plus(from_none)) }
  }

  Survey { least_peak: grid.least.peak, columns }
}

// Returns the best of the row's first `size` amounts of peak, with `base` lots of this period's
// own. The first of them takes `first_peak` lots of its own.
fn Node.best_in_row(self, base: Int, first_peak: Int, size: Size) -> (Score, Lots)? {
  require size <= @row.size and first_peak <= 0
  claim if result is some((score, lots)) {
    lots.base == base
      and order_score(@base, base) is some(for_base)
      and order_score(@peak, lots.peak) is some(for_peak)
      and score == @row[lots.peak - first_peak].plus(for_base).plus(for_peak)
  }

  claim every at in 0..size {
    if order_score(@base, base) is some(for_base)
        and order_score(@peak, first_peak + at) is some(for_peak) {
      result is some((score, _)) and score <= @row[at].plus(for_base).plus(for_peak)
    }
  }

  base_order = try order_score(@base, base)
  var best: (Score, Lots)? = none
  for at in reverse 0..size {
    peak = first_peak + at
    peak_order = order_score(@peak, peak) else continue
    score = @row[at].plus(base_order).plus(peak_order)
    if best is some((lowest, _)) and lowest <= score { continue }
    best = (score, Lots { base, peak })
  }

  best
}

// Says that `base` lots were tried with all from `least_peak` to `most_peak`, and that nothing
// there beat `best`.
spec fn was_row_no_better(base: Int, least_peak: Int, most_peak: Int, best: Score?) -> Bool {
  any Node.best_in_row(_, tried, first, size) returned found {
    tried == base
      and first <= least_peak
      and first + size > most_peak
      and if found is some((score, _)) { best is some(lowest) and lowest <= score }
  }
}

// Returns the best score if the longer periods hold `held`, and this period's own lots for it.
fn Node.best_lots(edit self, held: Lots, definitions: Definitions) -> (Score, Lots) {
  // Every useful amount is tried, however large, and none scores better than the result.
  spec least = (old self).grid(held).least.min(held)
  spec most_peak = max(old @most_useful.peak, held.peak)
  claim any Node.best_in_row(_, _, _, _) returned some((chosen, own)) {
    (chosen, own) == result and every total in least.base..=max(old @most_useful.base, held.base) {
      was_row_no_better(total - held.base, least.peak - held.peak, most_peak - held.peak, chosen)
    }
  }

  // The amounts that are tried have been scored.
  claim before Node.best_in_row(_, more, first, count) {
    any Node.score_content(_, total, scored, sizes) returned _ {
      run = scored.run(total, sizes)
      run.base.units == definitions.base_lot.units * (held.base + more)
        and run.first_peak.units == definitions.peak_lot.units * (held.peak + first)
        and run.size == count
    }
  }

  grid = @grid(held)
  size = grid.row_size()
  first_peak = grid.least.peak - held.peak
  @survey_parts(grid, definitions)
  @start_table(size)

  var best: (Score, Lots)? = none
  for base in reverse grid.least.base..grid.most.base + 1 {
    invariant best is none or any Node.best_in_row(_, _, _, _) returned kept { kept == best }
    invariant every done in base..grid.most.base + 1 {
      was_row_no_better(done - held.base, first_peak, first_peak + size - 1, best?.0)
    }

    @score_content(base, grid, definitions)

    // A full tie goes to the first that's seen, which has the most in the longer product.
    found = @best_in_row(base - held.base, first_peak, size) else continue
    if best is some((lowest, _)) and lowest <= found.0 { continue }
    best = found
  }

  best else panic("ordering nothing is always possible")
}

fn Node.add_orders(edit self, held: Lots, definitions: Definitions, edit list: List<Order>) {
  var own = Lots {}
  if @offer_count() > 0 { own = @best_lots(held, definitions).1 }
  for (choices, lots) in [(@base, own.base), (@peak, own.peak)] {
    if lots == 0 { continue }
    choice = choices.for_lots(lots) else panic("only what's on offer is chosen")
    list.push(Order { offer: choice.offer, lots: lots.abs() })
  }

  if edit @content is :parts(parts) {
    now_held = Lots { base: held.base + own.base, peak: held.peak + own.peak }
    for edit part in parts { part.add_orders(now_held, definitions, edit list) }
  }
}

fn years_of(portfolio: Portfolio) -> List<Period> {
  Set.of(portfolio.months.map(forecast => forecast.month.year)).map(year => Period.year(year))
}

fn search(take years: List<Node>, definitions: Definitions) -> List<Order> {
  var list = List<Order>()
  for edit year in years { year.add_orders(Lots {}, definitions, edit list) }
  list
}

fn usual_years(portfolio: Portfolio, goals: Goals) -> List<Node> {
  usual_goals = Goals { ..goals, keep_limits: false }
  years_of(portfolio).map(year => Node(year, portfolio, usual_goals, usual: []))
}

fn closest_orders(portfolio: Portfolio, goals: Goals) -> List<Order> {
  search(usual_years(portfolio, goals), portfolio.definitions)
}

// A second search, to keep the limits. `usual` has the months as they'd be without that goal.
type Mending { years: List<Node>, usual: List<MonthBalance> }

// The list that follows the forecast most closely, and any search that still has to mend it.
pub type Draft { closest: List<Order>, mending: Mending? = none }

// `remaining` is the portfolio with just the months that can still be traded.
pub fn Draft.new(portfolio: Portfolio, remaining: Portfolio, goals: Goals) -> Draft {
  closest = closest_orders(remaining, goals)
  if not goals.keep_limits { return Draft { closest } }

  usual = balance.with_orders(portfolio, closest)
  has_flagged_row = usual.any(
    balanced => balanced.distance() > 0 and remaining.has_forecast_for(:month(balanced.month))
  )

  if not has_flagged_row { return Draft { closest } }
  years = years_of(remaining).map(year => narrowed_year(year, remaining, goals, usual))
  Draft { closest, mending: Mending { years, usual } }
}

pub fn Draft.finish(self, portfolio: Portfolio) -> List<Order> {
  mending = @mending else return @closest
  list = search(mending.years, portfolio.definitions)
  for at, month in balance.with_orders(portfolio, list) {
    if month.distance() > mending.usual[at].distance() {
      panic("the closest list worsens no month, so the best one can't")
    }
  }

  list
}

// Each period's orders come before those of its parts. None of them delivers before `from`.
pub fn best_orders(portfolio: Portfolio, goals: Goals, from: YearMonth? = none) -> List<Order> {
  spec usual_orders = closest_orders(portfolio.starting(from), goals)
  claim if goals.keep_limits {
    every at, usual in balance.with_orders(portfolio, usual_orders) {
      balance.with_orders(portfolio, result)[at].energy_outside_limits()
        <= usual.energy_outside_limits()
    }
  } else {
    identical(result, usual_orders)
  }

  // If no month from `from` on is flagged, keeping the limits changes no order.
  spec has_flagged_row = any usual in balance.with_orders(portfolio, usual_orders) {
    usual.is_outside_limits() and not is_past(usual.month, from)
  }

  claim has_flagged_row or identical(result, usual_orders)

  Draft(portfolio, portfolio.starting(from), goals).finish(portfolio)
}

// The search's work is counted in steps, each of which scores one holding in one month. These
// figures are rough, and slow/warning.py checks them against the clock.
const steps_per_offer = 2
const steps_to_begin_row = 25
pub const steps_in_half_minute = 4_000_000_000

// A period only needs a table if a longer one has offers. Otherwise its sales and purchases share
// one sweep. A survey is one more pass over all that's within the period.
fn Node.steps_per_row(self, row_size: Int, has_table: Bool = false, outer_passes: Int = 1) -> Int {
  has_sale = @base.sell is not none or @peak.sell is not none
  offers = if has_sale and not has_table { 1 } else { @offer_count() }
  passes = if has_table and @base.sell is not none { outer_passes + 1 } else { outer_passes }
  inside = match @content {
    :month(_, _) => passes * (steps_to_begin_row + row_size)
    :parts(parts) =>
      parts.sum(part => part.steps_per_row(row_size, has_table or offers > 0, passes))
  }

  inside + passes * steps_per_offer * offers * row_size
}

fn search_steps(years: [Node]) -> i128 {
  years.sum(year => {
    grid = year.grid(Lots {})
    i128(grid.row_count()) * year.steps_per_row(grid.row_size())
  })
}

pub fn steps_to_draft(remaining: Portfolio, goals: Goals) -> i128 {
  search_steps(usual_years(remaining, goals))
}

pub fn Draft.steps_to_finish(self) -> i128 {
  mending = @mending else return 0
  search_steps(mending.years)
}
