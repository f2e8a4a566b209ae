// Compares plans with the best of every possible order list in small markets, and with a plain
// search in larger ones. The models work on plain numbers, in kW and cents, and call none of the
// program's code.
import random
import ./balance { Totals }
import ./coverage { Limits, Percent }
import ./fixtures { block, month_of, peak_between, portfolio_of, product }
import ./portfolio { Prices }
import ./units { EurPerMwh, Mw, Price }

// Months are numbered on from January 2028, so 0 is December 2027 and 13 is January 2029.
data Span { first: Int, last: Int }

fn Span.has(self, month: Int) -> Bool { @first <= month <= @last }
fn Span.covers(self, other: Span) -> Bool { @has(other.first) and @has(other.last) }
fn month_span(month: Int) -> Span { Span { first: month, last: month } }
fn quarter_from(first: Int) -> Span { Span { first, last: first + 2 } }
fn year_from(first: Int) -> Span { Span { first, last: first + 11 } }

fn Span.name(self) -> Text {
  year = 2028 + (@first - 1).floor_div(12)
  month = (@first - 1).floor_mod(12) + 1
  match @last - @first {
    0 => "{year}-{month.zero_pad(2)}"
    2 => "{year}-Q{(month + 2) / 3}"
    else => "{year}"
  }
}

const first_quarter: List<Span> = [quarter_from(1), month_span(1), month_span(2), month_span(3)]

const across_2028: List<Span> = [
  year_from(1),
  quarter_from(1),
  quarter_from(10),
  month_span(1),
  month_span(2),
  month_span(3),
  month_span(10),
]

data Quote { name: Text, is_peak: Bool, span: Span, lot: Int, price: Int?, bid: Int? = none }

fn Quote.prices(self) -> Prices {
  Prices { ask: @price.map(cents => price_of(cents)), bid: @bid.map(cents => price_of(cents)) }
}

fn price_of(cents: Int) -> Price { EurPerMwh.units(cents) }

// Negative lots are sold.
fn Quote.hourly_cost(self, lots: Int) -> Int {
  if lots == 0 { return 0 }
  price = (if lots > 0 { @price } else { @bid }) else panic("it can't be traded that way")
  lots * @lot * price
}

// Hours that are alike are counted together, to keep the model quick.
data HourKind { is_peak: Bool, demand: Int, existing: Int }

data Month {
  number: Int,
  kinds: Map<HourKind, Int>,
  min_percent: Int,
  max_percent: Int,
  closest_distance: Int? = none,  // How far outside its limits it is without --keep-limits.
  held: [Int; 2] = [0, 0],        // Its net base and peak before any order.
}

data Market {
  quotes: List<Quote>,
  months: List<Month>,
  top_mw: Int = 3,
  short_mw: Int = 0,  // No holding is further below zero than this.
}

data Outcome {
  mismatch: Int = 0,
  orders: Int,
  cost: Int = 0,
  flagged: Int = 0,
  distance: Int = 0,  // The energy outside the limits, in hundredths of a kWh.
  worsened: Int = 0,  // The months that are further outside than in the closest plan.
  oversold: Int = 0,  // The holdings that end below zero, and lower than they were.
}

fn Market.outcome(self, lots: [Int]) -> Outcome {
  var outcome = Outcome { orders: lots.count(n => n != 0) }
  for month in @months {
    var held = month.held
    for q, quote in @quotes {
      if quote.span.has(month.number) {
        held[if quote.is_peak { 1 } else { 0 }] += lots[q] * quote.lot
      }
    }

    for shape, left in held {
      if left < 0 and left < month.held[shape] { outcome.oversold += 1 }
    }

    var bought = 0, forecast = 0
    for kind, hours in month.kinds {
      var supply = kind.existing
      for q, quote in @quotes {
        if quote.span.has(month.number) and (kind.is_peak or not quote.is_peak) {
          supply += lots[q] * quote.lot
          outcome.cost += quote.hourly_cost(lots[q]) * hours
        }
      }

      outcome.mismatch += (kind.demand - supply).abs() * hours
      bought += supply * hours
      forecast += kind.demand * hours
    }

    is_within = forecast * month.min_percent <= bought * 100 <= forecast * month.max_percent
    if not is_within { outcome.flagged += 1 }

    nearest = (bought * 100).clamp(forecast * month.min_percent, forecast * month.max_percent)
    distance = (bought * 100 - nearest).abs()
    outcome.distance += distance
    if month.closest_distance is some(closest) and distance > closest { outcome.worsened += 1 }
  }

  outcome
}

// Returns more lots than could be needed. No demand is above `top_mw`, and no lot is below
// 1 MW, but a lower limit may ask for more. Peak may have only a quarter of the hours, and so take
// four times as many to reach it.
fn Market.most_lots(self, is_peak: Bool, goals: Goals) -> Int {
  percent = if goals.keep_limits { @months.map(month => month.min_percent).max() else 0 } else { 0 }
  times = if is_peak and goals.keep_limits { 4 } else { 1 }
  max(@top_mw, (@top_mw * percent * times).ceil_div(100)) + @short_mw * (times + 1) + 1
}

// Returns more lots than any month holds, if any may be sold.
fn Market.most_sold(self, goals: Goals) -> Int {
  held = @months.map(month => max(month.held[0], month.held[1])).max() else 0
  if goals.sell { max(held, 0) / 1000 + 1 } else { 0 }
}

// Lists the amounts of one product that lead from any holding within those bounds to any other.
fn Market.amounts(self, quote: Quote, goals: Goals) -> List<Int> {
  reach = @most_lots(quote.is_peak, goals) + @most_sold(goals)
  least = if goals.sell and quote.bid is not none { -reach } else { 0 }
  most = if quote.price is none { 0 } else { reach }
  List.filled_by(most - least + 1, at => least + at)
}

fn Market.every_outcome(self, goals: Goals) -> List<Outcome> {
  var lists: List<List<Int>> = [[]]
  for quote in @quotes {
    amounts = @amounts(quote, goals)
    lists = lists.flat_map(list => amounts.map(lots => list + [lots]))
  }

  lists.map(list => @outcome(list))
}

// What a case is drawn from. Each month draws its own limits.
data Draw {
  forecast: Span = year_from(1),
  spans: List<Span> = across_2028,
  limits: List<(Int, Int)> = [(90, 110)],
  top_mw: Int = 3,
  pattern_count: Size = 3,  // The months share this many daily patterns of demand.
  has_sales: Bool = false,  // There are bids, past sales and larger holdings.
  has_begun: Bool = false,  // Trading starts in any month of the forecast.
}

const any_limits: List<(Int, Int)> = [
  (90, 110),
  (0, 1000),
  (100, 100),
  (97, 103),
  (0, 0),
  (0, 60),
  (50, 85),
  (105, 125),
  (130, 200),
]

// Makes up one case, both as the program sees it and as the model does. It draws from few values,
// so that there are often ties.
fn random_case(seed: Int, draw: Draw, quote_count: Size) -> (Portfolio, Market) {
  var rng = random.new(seed)
  patterns = List.filled_by(
    draw.pattern_count,
    _ => List.filled_by(4, _ => 500 * rng.below(2 * draw.top_mw + 1)),
  )
  by_month = List.filled_by(
    draw.forecast.last - draw.forecast.first + 1,
    _ => patterns[rng.below(patterns.size)],
  )
  (first, last) = (month_span(draw.forecast.first), month_span(draw.forecast.last))
  var given = portfolio_of(first.name(), last.name(), hour => {
    number = (hour.date.year - 2028) * 12 + hour.date.month
    Mw.units(by_month[number - draw.forecast.first][hour.start / 6])
  })

  (from, to, last_weekday) = [(8, 20, 5), (6, 18, 7), (0, 6, 7), (0, 24, 7)][rng.below(4)]
  given.definitions.peak_hours = peak_between(from, to, last_weekday)
  (base_lot, peak_lot) = [(1000, 1000), (1000, 1500), (1300, 1000)][rng.below(3)]
  given.definitions.base_lot = Mw.units(base_lot)
  given.definitions.peak_lot = Mw.units(peak_lot)
  (year_base, q1_peak) = (250 * rng.below(3), 500 * rng.below(3))
  given.existing = [
    block("base 2028", Mw.units(year_base)),
    block("peak 2028-Q1", Mw.units(q1_peak)),
  ]

  // Each month trades once more, to hold anything from -1 MW to the top demand.
  var holdings = List<[Int; 2]>()
  for number in draw.forecast.first..=draw.forecast.last {
    var held = [
      if 1 <= number <= 12 { year_base } else { 0 },
      if 1 <= number <= 3 { q1_peak } else { 0 },
    ]
    if draw.has_sales {
      for at, shape in ["base", "peak"] {
        var wanted = 250 * rng.below(4 * draw.top_mw + 5) - 1000
        if holdings.last() is some(before) and rng.chance(0.6) { wanted = before[at] }
        given.existing.push(
          block("{shape} {month_span(number).name()}", Mw.units(wanted - held[at]))
        )
        held[at] = wanted
      }
    }

    holdings.push(held)
  }

  var quotes = List<Quote>()
  for (shape, lot) in [("base", base_lot), ("peak", peak_lot)] {
    if rng.chance(0.2) { continue }
    for span in draw.spans {
      price = [-500, 7000, 8000, 8001][rng.below(4)]
      quotes.push(Quote {
        name: "{shape} {span.name()}",
        is_peak: shape == "peak",
        span,
        lot,
        price,
      })
    }
  }

  quotes = rng.sample(quotes, min(quotes.size, quote_count))
  for edit quote in quotes {
    if draw.has_sales and rng.chance(0.75) {
      spread = [0, 1, 900][rng.below(3)]
      quote.bid = quote.price.map(price => price - spread)
      if rng.chance(0.35) { quote.price = none }
    }

    given.prices[product(quote.name)] = quote.prices()
  }

  var months = List<Month>()
  for edit month in given.months {
    number = draw.forecast.first + months.size
    held = holdings[months.size]
    var kinds = Map<HourKind, Int>()
    for demand in month.demand {
      is_peak = demand.hour.date.weekday() <= last_weekday and from <= demand.hour.start < to
      existing = held[0] + if is_peak { held[1] } else { 0 }
      kinds.increment(HourKind { is_peak, demand: demand.power.units, existing })
    }

    (min_percent, max_percent) = draw.limits[rng.below(draw.limits.size)]
    month.limits = Limits { min: Percent(min_percent), max: Percent(max_percent) }
    months.push(Month { number, kinds, min_percent, max_percent, held })
  }

  // What reaches outside the forecast keeps its price, but no list may have it.
  quotes.retain(quote => draw.forecast.covers(quote.span))

  // Nor may a list have what delivers in any month before trading starts.
  if draw.has_begun {
    number = draw.forecast.first + rng.below(months.size)
    quotes.retain(quote => quote.span.first >= number)
    given.first_tradable = month_of(month_span(number).name())
  }

  short_mw = if draw.has_sales { 1 } else { 0 }
  (given, Market { quotes, months, top_mw: draw.top_mw, short_mw })
}

fn Market.lots_of(self, plan: Plan) -> List<Int> {
  @quotes.map(quote => {
    plan.orders
      .filter(order => "{order.offer.product}" == quote.name)
      .sum(order => if order.offer.side is :sell { -order.lots } else { order.lots })
  })
}

// Lists that tie may leave different distances, so these come from the program's own closest plan.
fn Market.set_closest_distances(edit self, given: Portfolio, goals: Goals) {
  if not goals.keep_limits { return }
  lots = @lots_of(Plan(given, Goals { ..goals, keep_limits: false }))
  for edit month in @months {
    month.closest_distance = Market { quotes: @quotes, months: [month] }.outcome(lots).distance
  }
}

// Also checks that what the plan reports about itself is what the model finds.
fn Market.outcome_of(self, plan: Plan) -> Outcome {
  outcome = @outcome(@lots_of(plan))
  expect plan.orders.size == outcome.orders
  expect plan.months.sum(month => Totals(month.hours).mismatch().units) == outcome.mismatch
  expect plan.flagged_months().size == outcome.flagged
  outcome
}

type Rank = (Int, Int, Int, Int, Int, Int)
const zero_rank: Rank = (0, 0, 0, 0, 0, 0)

fn Outcome.rank(self, goals: Goals) -> Rank {
  flagged = if goals.keep_limits { @flagged } else { 0 }
  (@oversold, @worsened, flagged, @mismatch + goals.min_gain.units * @orders, @orders, @cost)
}

fn plus(a: Rank, b: Rank) -> Rank {
  (a.0 + b.0, a.1 + b.1, a.2 + b.2, a.3 + b.3, a.4 + b.4, a.5 + b.5)
}

fn Span.parts(self) -> List<Span> {
  match @last - @first {
    0 => []
    2 => List.filled_by(3, i => month_span(@first + i))
    else => List.filled_by(4, i => quarter_from(@first + 3 * i))
  }
}

// Returns the rank of a month that gets so many lots, apart from their orders and cost.
fn Market.fit(self, month: Month, base: Int, peak: Int, goals: Goals) -> Rank {
  quotes = [false, true].map(is_peak => {
    lot = @quotes.first_where(quote => quote.is_peak == is_peak)?.lot else 0
    Quote { name: "", is_peak, span: month_span(month.number), lot, price: 0, bid: 0 }
  })

  Outcome { ..Market { quotes, months: [month] }.outcome([base, peak]), orders: 0 }.rank(goals)
}

// Lists each amount of one product that can be ordered, with what it adds to a rank.
fn Market.order_ranks(self, span: Span, is_peak: Bool, goals: Goals) -> List<(Int, Rank)> {
  quote =
    @quotes.first_where(q => q.span == span and q.is_peak == is_peak) else return [(0, zero_rank)]
  alone = Market { quotes: [quote], months: @months }
  @amounts(quote, goals).map(lots => {
    outcome = alone.outcome([lots])
    (lots, Outcome { orders: outcome.orders, cost: outcome.cost }.rank(goals))
  })
}

// Returns a span's best rank for each number of base and peak lots that's held around it, from the
// most that's sold up. It tries every amount of the span's own two products on top of each.
fn Market.best_ranks(self, span: Span, goals: Goals) -> List<List<Rank>> {
  sold = @most_sold(goals)
  (bases, peaks) = (sold + @most_lots(false, goals) + 1, sold + @most_lots(true, goals) + 1)
  parts = span.parts().map(part => @best_ranks(part, goals))
  month = @months.first_where(month => month_span(month.number) == span)
  inside = List.filled_by(bases, base => List.filled_by(peaks, peak => {
    var rank: Rank = zero_rank
    if month is some(only) { rank = @fit(only, base - sold, peak - sold, goals) }
    for part in parts { rank = plus(rank, part[base][peak]) }
    rank
  }))

  (base_orders, peak_orders) = (@order_ranks(span, false, goals), @order_ranks(span, true, goals))
  List.filled_by(bases, base => List.filled_by(peaks, peak => {
    var best = inside[base][peak]
    for (more_base, base_order) in base_orders {
      row = inside.get(base + more_base) else continue
      for (more_peak, peak_order) in peak_orders {
        reached = row.get(peak + more_peak) else continue
        rank = plus(reached, plus(base_order, peak_order))
        if rank < best { best = rank }
      }
    }

    best
  }))
}

const all_years: List<Span> = [year_from(-11), year_from(1), year_from(13)]

// The plain search, for markets with too many lists to try them all.
fn Market.best_rank(self, goals: Goals) -> Rank {
  nothing = @most_sold(goals)
  var total: Rank = zero_rank
  for year in all_years {
    if @months.any(month => year.has(month.number)) {
      total = plus(total, @best_ranks(year, goals)[nothing][nothing])
    }
  }

  total
}

fn expect_best(seed: Int, goals: Goals, draw: Draw = Draw {}) {
  quote_count = (if goals.keep_limits { 4 } else { 5 }) - if draw.has_sales { 1 } else { 0 }
  var (given, market) = random_case(seed, draw, quote_count)
  market.set_closest_distances(given, goals)
  ours = market.outcome_of(Plan(given, goals))
  expect market.every_outcome(goals).map(other => other.rank(goals)).min() == ours.rank(goals)
}

test "no list has less mismatch, or as little with fewer orders, or as few at a lower cost" {
  set_time_limit(120s)
  expect_best(each(0..300), Goals {})
}

test "of the lists that worsen no month, none has fewer flagged, or as few and is better otherwise" {
  set_time_limit(120s)
  expect_best(each(0..300), Goals { keep_limits: true })
}

test "with a minimum gain, no list has less mismatch once each order is charged that much" {
  set_time_limit(120s)
  expect_best(each(0..150), Goals { keep_limits: each(false, true), min_gain: 372 })
}

// Price mostly decides when a quarter and all three of its months are on offer.
test "a quarter is weighed against its own months" {
  set_time_limit(120s)
  expect_best(each(0..300), Goals {}, Draw { spans: first_quarter })
}

const all_goals = [
  Goals {},
  Goals { keep_limits: true },
  Goals { min_gain: 372 },
  Goals { keep_limits: true, min_gain: 372 },
]

test "the best list is found when limits differ by month, and may rule out a perfect cover" {
  set_time_limit(120s)
  draw = Draw { forecast: quarter_from(1), spans: first_quarter, limits: any_limits }
  expect_best(each(0..100), each(all_goals), draw)
}

// Neither year can be bought, nor 2029-Q1, whose March has no forecast.
test "the best list is found across a year's end" {
  set_time_limit(120s)
  quarters = [10, 13].map(quarter_from)
  spans = [1, 13].map(year_from) + quarters + [11, 12, 13, 14].map(month_span)
  draw = Draw { forecast: Span { first: 10, last: 14 }, spans, limits: any_limits }
  expect_best(each(0..100), each(all_goals), draw)
}

test "a whole year is bought beside parts of the years before and after it" {
  set_time_limit(120s)
  spans = [year_from(1), quarter_from(-2)] + [0, 1, 12, 13].map(month_span)
  draw = Draw { forecast: Span { first: -2, last: 13 }, spans, limits: any_limits }
  expect_best(each(0..25), each(all_goals), draw)
}

// Random cases seldom give three months three different levels, so this tries every combination.
test "the cheapest way to buy any three monthly levels is found" {
  levels = [each(0..4), each(0..4), each(0..4)]
  var given = portfolio_of("2028-01", "2028-03", hour => Mw(levels[hour.date.month - 1]))
  quarter_price = each(7000, 9000)
  quotes = first_quarter.map(span => {
    price = if span.first == span.last { 8000 } else { quarter_price }
    Quote { name: "base {span.name()}", is_peak: false, span, lot: 1000, price }
  })

  for quote in quotes { given.prices[product(quote.name)] = quote.prices() }

  months = List.filled_by(3, month => {
    kind = HourKind { is_peak: false, demand: 1000 * levels[month], existing: 0 }
    kinds = Map.of_pairs([(kind, [744, 696, 743][month])])
    Month { number: month + 1, kinds, min_percent: 90, max_percent: 110 }
  })

  market = Market { quotes, months }
  expect market.every_outcome(Goals {}).map(other => other.rank(Goals {})).min()
    == market.outcome_of(Plan(given)).rank(Goals {})
}

test "the plain search agrees with trying every list" {
  set_time_limit(120s)
  goals = each(all_goals)
  spans = across_2028 + [month_span(0)]
  draw = Draw { forecast: Span { first: 0, last: 12 }, spans, limits: any_limits }
  (_, market) = random_case(each(0..15), draw, 4)
  expect market.every_outcome(goals).map(other => other.rank(goals)).min()
    == market.best_rank(goals)
}

// Any stretch of 2027 to 2029 is forecast, and a half or all of those years' products are priced.
fn expect_best_of_many(seed: Int, goals: Goals, top_mw: Int, has_begun: Bool = false) {
  var rng = random.new(-seed)
  first = 1 - rng.below(5)
  forecast = Span { first, last: first + [2, 5, 11, 15, 19][rng.below(5)] }
  quarters = all_years.flat_map(year => year.parts())
  spans = all_years + quarters + quarters.flat_map(quarter => quarter.parts())
  draw = Draw {
    forecast,
    spans,
    limits: any_limits,
    top_mw,
    pattern_count: 2 + rng.below(8),
    has_sales: goals.sell,
    has_begun,
  }

  var (given, market) = random_case(seed, draw, spans.size * (1 + rng.below(2)))
  market.set_closest_distances(given, goals)
  expect market.outcome_of(Plan(given, goals)).rank(goals) == market.best_rank(goals)
}

test "the best list is found among all the products, for up to 20 lots of demand" {
  set_time_limit(120s)
  expect_best_of_many(each(0..60), Goals { min_gain: each(0, 372) }, top_mw: 20)
}

test "the limits are kept best among all the products, for up to 6 lots of demand" {
  set_time_limit(120s)
  expect_best_of_many(each(0..60), Goals { keep_limits: true, min_gain: each(0, 372) }, top_mw: 6)
}

test "with bids and past sales, no allowed list for a quarter is better, whether or not it may sell" {
  set_time_limit(120s)
  draw = Draw {
    forecast: quarter_from(1),
    spans: first_quarter,
    limits: any_limits,
    has_sales: true,
  }

  expect_best(each(0..80), Goals { ..each(all_goals), sell: each(false, true) }, draw)
}

const year_with_sales = Draw {
  forecast: Span { first: 0, last: 12 },
  spans: [year_from(1), quarter_from(-2), quarter_from(1), month_span(2)],
  limits: any_limits,
  has_sales: true,
}

test "no allowed list is better when a year, its quarter and its month are traded against each other" {
  set_time_limit(120s)
  expect_best(each(0..50), Goals { ..each(all_goals), sell: true }, year_with_sales)
}

test "the plain search agrees with trying every list that may sell" {
  set_time_limit(120s)
  goals = Goals { ..each(all_goals), sell: true }
  (_, market) = random_case(each(0..15), year_with_sales, 3)
  expect market.every_outcome(goals).map(other => other.rank(goals)).min()
    == market.best_rank(goals)
}

test "the best purchases and sales are found among all the products" {
  set_time_limit(120s)
  goals = Goals { ..each(all_goals), sell: true }
  expect_best_of_many(each(0..60), goals, top_mw: if goals.keep_limits { 4 } else { 10 })
}

test "from any month on, no list of the products that haven't begun is better" {
  set_time_limit(120s)
  draw = Draw {
    forecast: Span { first: 0, last: 3 },
    spans: first_quarter + [month_span(0)],
    limits: any_limits,
    has_sales: true,
    has_begun: true,
  }

  expect_best(each(0..40), Goals { ..each(all_goals), sell: each(false, true) }, draw)
}

test "from any month on, the best list is found among all the products" {
  set_time_limit(120s)
  goals = Goals { ..each(all_goals), sell: each(false, true) }
  expect_best_of_many(each(0..30), goals, top_mw: 4, has_begun: true)
}
