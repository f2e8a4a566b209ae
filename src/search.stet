// Finds the best order list exactly, by dynamic programming over years, quarters and months.
//
// Periods nest, so all that a period needs to know about the longer ones around it is how many base
// and peak lots they hold. Given that, its parts can be planned apart from each other. So each
// period has a table of its best score for each holding, which is made from its parts' tables.
//
// Only one row of each table is kept at a time. A row has one number of base lots and every number
// of peak lots, and the rows go from the most base to the least, since orders only add.
import ./balance { MonthBalance }
import ./blocks { Product, Shape }
import ./coverage { Distance }
import ./open_position { OpenPosition, Run }
import ./orders { LotCount, Offer, Order }
import ./period { Period }
import ./portfolio { Portfolio }
import ./units { Mwh }

pub type Gain = Mwh where 0 <= it <= 1_000_000_000

// What the trader wants apart from the least mismatch.
pub data Goals {
  keep_limits: Bool = false,  // First have the fewest months outside their limits, but worsen none.
  min_gain: Gain = 0,         // Each order counts as this much mismatch, and so has to remove more.
}

// Lower is better, and each field only breaks the ties of those before it.
data Score { breaches: Int = 0, mismatch: Mwh = 0, orders: Int = 0, cost: i128 = 0 }
Score is Ordered

fn Score.plus(self, other: Score) -> Score {
  Score {
    breaches: @breaches + other.breaches,
    mismatch: @mismatch + other.mismatch,
    orders: @orders + other.orders,
    cost: @cost + other.cost,
  }
}

// A month that's further outside than it may be counts for more than a whole year of breaches. So
// no list that has one beats the closest list, which has none.
fn breaches_at(distance: Distance, furthest: Distance) -> Int {
  if distance > furthest { 13 } else if distance > 0 { 1 } else { 0 }
}

// An offer, and what ordering it adds to a score.
data Choice { offer: Offer, per_order: Score, lot_cost: i128 }

// Returns the better of `as_is` and ordering some lots. It's called for each holding from the
// largest down, and `with_more` carries the best score that an order can reach, if there's room
// for one.
fn Choice.best(self, as_is: Score, edit with_more: Score?) -> Score {
  var best = as_is, reached = as_is.plus(@per_order)
  if with_more is some(ordered) {
    if ordered < best { best = ordered }
    if ordered < reached { reached = ordered }
  }

  with_more = reached.plus(Score { cost: @lot_cost })
  best
}

// Returns none if that many lots can't be ordered.
fn order_score(choice: Choice?, lots: Int) -> Score? {
  claim (result is none) == (lots != 0 and choice is none)

  if lots == 0 { return Score {} }
  chosen = try choice
  chosen.per_order.plus(Score { cost: chosen.lot_cost * lots })
}

data Lots { base: Int = 0, peak: Int = 0 }

fn Lots.max(self, other: Lots) -> Lots {
  Lots { base: max(@base, other.base), peak: max(@peak, other.peak) }
}

// If limits are to be kept, `furthest` is how far outside them the month may be left.
type Content = month(position: OpenPosition, furthest: Distance?) | parts(List<Node>)

type Node {
  content: Content,
  base: Choice?,
  peak: Choice?,
  most_useful: Lots,  // Holding more than this helps none of the period's months.
  row: List<Score> = [],
  with_more_base: List<Score?> = [],
}

fn Node.new(period: Period, portfolio: Portfolio, goals: Goals, usual: [MonthBalance]) -> Node {
  // A period looks as far as any of its months needs.
  claim match result.content {
    :month(open, _) => result.most_useful.base >= useful_lots(open, :base, portfolio, goals)
      and result.most_useful.peak >= useful_lots(open, :peak, portfolio, goals)
    :parts(inside) => every part in inside {
      result.most_useful.base >= part.most_useful.base
        and result.most_useful.peak >= part.most_useful.peak
    }
  }

  base = choice_of(Product { shape: :base, period }, portfolio, goals)
  peak = choice_of(Product { shape: :peak, period }, portfolio, goals)
  if portfolio.months.first_where(forecast => period == :month(forecast.month)) is some(forecast) {
    position = OpenPosition(forecast, portfolio)
    most_useful = Lots {
      base: useful_lots(position, :base, portfolio, goals),
      peak: useful_lots(position, :peak, portfolio, goals),
    }

    furthest = usual.first_where(balanced => balanced.month == forecast.month)?.distance()
    return Node { content: :month(position, furthest), base, peak, most_useful }
  }

  // A month with no forecast gets here too. It has no parts, and so adds nothing to a score.
  parts = period.parts().map(part => Node(part, portfolio, goals, usual))
  var most_useful = Lots {}
  for part in parts { most_useful = most_useful.max(part.most_useful) }
  Node { content: :parts(parts), base, peak, most_useful }
}

fn choice_of(product: Product, portfolio: Portfolio, goals: Goals) -> Choice? {
  offer = try orders.offer_for(product, :buy, portfolio)
  per_order = Score { mismatch: goals.min_gain, orders: 1 }
  Choice { offer, per_order, lot_cost: offer.exact_lot_cost() }
}

fn useful_lots(position: OpenPosition, shape: Shape, portfolio: Portfolio, goals: Goals) -> Int {
  claim if any product, prices in portfolio.prices {
    product.shape == shape and prices.ask is not none
  } {
    kw = result * portfolio.definitions.lot(shape).units
    kw >= position.most_useful(shape, 0).units
      and (not goals.keep_limits or kw >= position.enough_for_limit(shape, 0).units)
  }

  if not portfolio.prices.any(
    (product, prices) => product.shape == shape and prices.ask is not none
  ) {
    return 0
  }

  var power = position.most_useful(shape, 0)
  if goals.keep_limits { power = max(power, position.enough_for_limit(shape, 0)) }
  power.units.ceil_div(portfolio.definitions.lot(shape).units)
}

fn Node.start_table(edit self, row_size: Size) {
  @row = List.filled(row_size, Score {})
  @with_more_base = List.filled(row_size, none)
  if edit @content is :parts(parts) {
    for edit part in parts { part.start_table(row_size) }
  }
}

// Fills the next row, supposing that this period's own products aren't ordered.
fn Node.score_content(edit self, run: Run) {
  match edit @content {
    :month(position, furthest) => position.each_fit(run, (at, fit) => {
      breaches = if furthest is some(most) { breaches_at(position.distance(fit), most) } else { 0 }
      @row[at] = Score { breaches, mismatch: fit.mismatch }
    })
    :parts(parts) => {
      for edit score in @row { score = Score {} }
      for edit part in parts {
        part.score_content(run)
        part.allow_own_orders()
        for at, score in part.row { @row[at] = @row[at].plus(score) }
      }
    }
  }
}

fn Node.allow_own_orders(edit self) {
  if @peak is some(peak) {
    var with_more_peak: Score? = none
    for at in reverse 0..@row.size { @row[at] = peak.best(@row[at], edit with_more_peak) }
  }

  if @base is some(base) {
    for at in 0..@row.size { @row[at] = base.best(@row[at], edit @with_more_base[at]) }
  }
}

// Returns the best of the row's first `size` amounts of peak, with `base` lots of this period's
// own.
fn Node.best_in_row(self, base: Int, size: Size) -> (Score, Lots)? {
  require size <= @row.size
  claim if result is some((score, lots)) {
    lots.base == base
      and order_score(@base, base) is some(for_base)
      and order_score(@peak, lots.peak) is some(for_peak)
      and score == @row[lots.peak].plus(for_base).plus(for_peak)
  }

  claim every peak in 0..size {
    if order_score(@base, base) is some(for_base) and order_score(@peak, peak) is some(for_peak) {
      result is some((score, _)) and score <= @row[peak].plus(for_base).plus(for_peak)
    }
  }

  base_order = try order_score(@base, base)
  var best: (Score, Lots)? = none
  for peak in reverse 0..size {
    peak_order = order_score(@peak, peak) else continue
    score = @row[peak].plus(base_order).plus(peak_order)
    if best is some((lowest, _)) and lowest <= score { continue }
    best = (score, Lots { base, peak })
  }

  best
}

// Says that `base` lots were tried with up to `most_peak`, and that nothing there beat `best`.
spec fn was_row_no_better(base: Int, most_peak: Int, best: Score?) -> Bool {
  any Node.best_in_row(_, tried, size) returned found {
    tried == base
      and size > max(most_peak, 0)
      and if found is some((score, _)) { best is some(lowest) and lowest <= score }
  }
}

// Returns the best amounts of this period's own products, if the longer periods hold `held`.
fn Node.best_lots(edit self, held: Lots, definitions: blocks.Definitions) -> Lots {
  // Every useful amount is tried, however large, and none scores better than the result.
  claim any Node.best_in_row(_, _, _) returned some((chosen, own)) {
    own == result and every total in held.base..=max(old @most_useful.base, held.base) {
      was_row_no_better(total - held.base, old @most_useful.peak - held.peak, chosen)
    }
  }

  // The amounts that are tried have been scored.
  claim before Node.best_in_row(_, more, count) {
    any Node.score_content(_, run) returned _ {
      run.base.units == definitions.base_lot.units * (held.base + more)
        and run.first_peak.units == definitions.peak_lot.units * held.peak
        and run.size == count
    }
  }

  most = @most_useful.max(held)
  size = most.peak - held.peak + 1
  peak_lot = definitions.peak_lot
  @start_table(size)

  var best: (Score, Lots)? = none
  for base in reverse held.base..most.base + 1 {
    invariant best is none or any Node.best_in_row(_, _, _) returned kept { kept == best }
    invariant every done in base..most.base + 1 {
      was_row_no_better(done - held.base, size - 1, best?.0)
    }

    @score_content(Run {
      base: definitions.base_lot * base,
      first_peak: peak_lot * held.peak,
      peak_lot,
      size,
    })

    // A full tie goes to the first that's seen, which has the most in the longer product.
    found = @best_in_row(base - held.base, size) else continue
    if best is some((lowest, _)) and lowest <= found.0 { continue }
    best = found
  }

  (_, lots) = best else panic("ordering nothing is always possible")
  lots
}

fn Node.add_orders(edit self, held: Lots, definitions: blocks.Definitions, edit list: List<Order>) {
  var own = Lots {}
  if @base is not none or @peak is not none { own = @best_lots(held, definitions) }
  for (choice, lots) in [(@base, own.base), (@peak, own.peak)] {
    if lots == 0 { continue }
    list.push(Order { offer: choice?.offer else panic("only what's on offer is chosen"), lots })
  }

  if edit @content is :parts(parts) {
    now_held = Lots { base: held.base + own.base, peak: held.peak + own.peak }
    for edit part in parts { part.add_orders(now_held, definitions, edit list) }
  }
}

fn years_of(portfolio: Portfolio, goals: Goals, usual: [MonthBalance]) -> List<Node> {
  years = Set.of(portfolio.months.map(forecast => forecast.month.year))
  years.map(year => Node(:year(year), portfolio, goals, usual))
}

// To keep the limits, it needs the months as they'd be without that goal, in `usual`.
fn search(portfolio: Portfolio, goals: Goals, usual: [MonthBalance]) -> List<Order> {
  var list = List<Order>(), years = years_of(portfolio, goals, usual)
  for edit year in years { year.add_orders(Lots {}, portfolio.definitions, edit list) }
  list
}

fn closest_orders(portfolio: Portfolio, min_gain: Gain) -> List<Order> {
  search(portfolio, Goals { min_gain }, usual: [])
}

// Each period's orders come before those of its parts.
pub fn best_orders(portfolio: Portfolio, goals: Goals) -> List<Order> {
  claim if goals.keep_limits {
    every at, usual in balance.with_orders(portfolio, closest_orders(portfolio, goals.min_gain)) {
      balance.with_orders(portfolio, result)[at].energy_outside_limits()
        <= usual.energy_outside_limits()
    }
  } else {
    identical(result, closest_orders(portfolio, goals.min_gain))
  }

  closest = closest_orders(portfolio, goals.min_gain)
  if not goals.keep_limits { return closest }

  usual = balance.with_orders(portfolio, closest)
  list = search(portfolio, goals, usual)
  for at, month in balance.with_orders(portfolio, list) {
    if month.distance() > usual[at].distance() {
      panic("the closest list worsens no month, so the best one can't")
    }
  }

  list
}

// The search's work is counted in steps, each of which scores one holding in one month. These
// figures are rough, and slow/warning.py checks them against the clock.
const steps_per_offer = 2
const steps_to_begin_row = 25
const steps_in_half_minute = 4_000_000_000

fn Node.steps_per_row(self, row_size: Int) -> Int {
  offers = [@base, @peak].count(choice => choice is not none)
  inside = match @content {
    :month(_, _) => steps_to_begin_row + row_size
    :parts(parts) => parts.sum(part => part.steps_per_row(row_size))
  }

  inside + steps_per_offer * offers * row_size
}

fn search_steps(portfolio: Portfolio, goals: Goals) -> i128 {
  years_of(portfolio, goals, usual: []).sum(year => {
    i128(year.most_useful.base + 1) * year.steps_per_row(year.most_useful.peak + 1)
  })
}

pub fn may_take_minutes(portfolio: Portfolio, goals: Goals) -> Bool {
  var steps = search_steps(portfolio, Goals { ..goals, keep_limits: false })
  if goals.keep_limits { steps += search_steps(portfolio, goals) }
  steps > steps_in_half_minute
}
