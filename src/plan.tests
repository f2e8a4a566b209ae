// Compares plans with the best of every possible order list, in small markets. The model that
// scores a list works on plain numbers, in kW and cents, and calls none of the program's code.
import random
import ./balance { Totals }
import ./coverage { Limits, Percent }
import ./fixtures { block, peak_between, portfolio_of, product }
import ./units { EurPerMwh, Mw }

// Months are numbered on from January 2028, so 0 is December 2027 and 13 is January 2029.
data Span { first: Int, last: Int }

fn Span.has(self, month: Int) -> Bool { @first <= month <= @last }
fn Span.covers(self, other: Span) -> Bool { @has(other.first) and @has(other.last) }
fn month_span(month: Int) -> Span { Span { first: month, last: month } }
fn quarter_from(first: Int) -> Span { Span { first, last: first + 2 } }
fn year_from(first: Int) -> Span { Span { first, last: first + 11 } }

fn Span.name(self) -> Text {
  year = 2028 + (@first - 1).floor_div(12)
  month = (@first - 1).floor_mod(12) + 1
  match @last - @first {
    0 => "{year}-{month.zero_pad(2)}"
    2 => "{year}-Q{(month + 2) / 3}"
    else => "{year}"
  }
}

const first_quarter: List<Span> = [quarter_from(1), month_span(1), month_span(2), month_span(3)]

const across_2028: List<Span> = [
  year_from(1),
  quarter_from(1),
  quarter_from(10),
  month_span(1),
  month_span(2),
  month_span(3),
  month_span(10),
]

data Quote { name: Text, is_peak: Bool, span: Span, lot: Int, price: Int }

// Hours that are alike are counted together, to keep the model quick.
data HourKind { is_peak: Bool, demand: Int, existing: Int }
data Month { number: Int, kinds: Map<HourKind, Int>, min_percent: Int, max_percent: Int }
data Market { quotes: List<Quote>, months: List<Month> }

data Outcome { mismatch: Int = 0, orders: Int, cost: Int = 0, flagged: Int = 0 }

fn Market.outcome(self, lots: [Int]) -> Outcome {
  var outcome = Outcome { orders: lots.count(n => n > 0) }
  for month in @months {
    var bought = 0, forecast = 0
    for kind, hours in month.kinds {
      var supply = kind.existing
      for q, quote in @quotes {
        if quote.span.has(month.number) and (kind.is_peak or not quote.is_peak) {
          supply += lots[q] * quote.lot
          outcome.cost += lots[q] * quote.lot * quote.price * hours
        }
      }

      outcome.mismatch += (kind.demand - supply).abs() * hours
      bought += supply * hours
      forecast += kind.demand * hours
    }

    is_within = forecast * month.min_percent <= bought * 100 <= forecast * month.max_percent
    if not is_within { outcome.flagged += 1 }
  }

  outcome
}

// Returns more lots than could be needed. No demand is above three lots, but a lower limit may ask
// for more. Peak may have only a quarter of the hours, and so take four times as many to reach it.
fn Market.most_lots(self, is_peak: Bool, goals: Goals) -> Int {
  percent = if goals.keep_limits { @months.map(month => month.min_percent).max() else 0 } else { 0 }
  max(3, (3 * percent * if is_peak { 4 } else { 1 }).ceil_div(100)) + 1
}

fn Market.every_outcome(self, goals: Goals) -> List<Outcome> {
  var lists: List<List<Int>> = [[]]
  for quote in @quotes {
    most_lots = @most_lots(quote.is_peak, goals)
    lists = lists.flat_map(list => List.filled_by(most_lots + 1, lots => list + [lots]))
  }

  lists.map(list => @outcome(list))
}

// What a case is drawn from. Each month draws its own limits.
data Draw {
  forecast: Span = year_from(1),
  spans: List<Span> = across_2028,
  limits: List<(Int, Int)> = [(90, 110)],
}

const any_limits: List<(Int, Int)> = [
  (90, 110),
  (0, 1000),
  (100, 100),
  (97, 103),
  (0, 0),
  (0, 60),
  (50, 85),
  (105, 125),
  (130, 200),
]

// Makes up one case, both as the program sees it and as the model does. It draws from few values,
// so that there are often ties.
fn random_case(seed: Int, draw: Draw, quote_count: Size) -> (Portfolio, Market) {
  var rng = random.new(seed)
  patterns = List.filled_by(3, _ => List.filled_by(4, _ => 500 * rng.below(7)))
  by_month =
    List.filled_by(draw.forecast.last - draw.forecast.first + 1, _ => patterns[rng.below(3)])
  (first, last) = (month_span(draw.forecast.first), month_span(draw.forecast.last))
  var given = portfolio_of(first.name(), last.name(), hour => {
    number = (hour.date.year - 2028) * 12 + hour.date.month
    Mw.units(by_month[number - draw.forecast.first][hour.start / 6])
  })

  (from, to, last_weekday) = [(8, 20, 5), (6, 18, 7), (0, 6, 7), (0, 24, 7)][rng.below(4)]
  given.definitions.peak_hours = peak_between(from, to, last_weekday)
  (base_lot, peak_lot) = [(1000, 1000), (1000, 1500), (1300, 1000)][rng.below(3)]
  given.definitions.base_lot = Mw.units(base_lot)
  given.definitions.peak_lot = Mw.units(peak_lot)
  (year_base, q1_peak) = (250 * rng.below(3), 500 * rng.below(3))
  given.existing = [
    block("base 2028", Mw.units(year_base)),
    block("peak 2028-Q1", Mw.units(q1_peak)),
  ]

  var quotes = List<Quote>()
  for (shape, lot) in [("base", base_lot), ("peak", peak_lot)] {
    if rng.chance(0.2) { continue }
    for span in draw.spans {
      price = [-500, 7000, 8000, 8001][rng.below(4)]
      quotes.push(Quote {
        name: "{shape} {span.name()}",
        is_peak: shape == "peak",
        span,
        lot,
        price,
      })
    }
  }

  quotes = rng.sample(quotes, min(quotes.size, quote_count))
  for quote in quotes {
    given.prices[product(quote.name)] = EurPerMwh.units(quote.price)
  }

  var months = List<Month>()
  for edit month in given.months {
    number = draw.forecast.first + months.size
    var kinds = Map<HourKind, Int>()
    for demand in month.demand {
      is_peak = demand.hour.date.weekday() <= last_weekday and from <= demand.hour.start < to
      var existing = if 1 <= number <= 12 { year_base } else { 0 }
      if is_peak and 1 <= number <= 3 { existing += q1_peak }
      kinds.increment(HourKind { is_peak, demand: demand.power.units, existing })
    }

    (min_percent, max_percent) = draw.limits[rng.below(draw.limits.size)]
    month.limits = Limits { min: Percent(min_percent), max: Percent(max_percent) }
    months.push(Month { number, kinds, min_percent, max_percent })
  }

  // What reaches outside the forecast keeps its price, but no list may have it.
  quotes.retain(quote => draw.forecast.covers(quote.span))
  (given, Market { quotes, months })
}

// Also checks that what the plan reports about itself is what the model finds.
fn Market.outcome_of(self, plan: Plan) -> Outcome {
  outcome = @outcome(@quotes.map(quote => {
    plan.orders.filter(order => "{order.offer.product}" == quote.name).sum(order => order.lots)
  }))

  expect plan.orders.size == outcome.orders
  expect plan.months.sum(month => Totals(month.hours).mismatch().units) == outcome.mismatch
  expect plan.flagged_months().size == outcome.flagged
  outcome
}

fn Outcome.rank(self, goals: Goals) -> (Int, Int, Int, Int) {
  flagged = if goals.keep_limits { @flagged } else { 0 }
  (flagged, @mismatch + goals.min_gain.units * @orders, @orders, @cost)
}

fn expect_best(seed: Int, goals: Goals, draw: Draw = Draw {}) {
  (given, market) = random_case(seed, draw, if goals.keep_limits { 4 } else { 5 })
  ours = market.outcome_of(Plan(given, goals))
  expect market.every_outcome(goals).map(other => other.rank(goals)).min() == ours.rank(goals)
}

test "no list has less mismatch, or as little with fewer orders, or as few at a lower cost" {
  set_time_limit(120s)
  expect_best(each(0..300), Goals {})
}

test "to keep the limits, no list has fewer flagged months, or as few and is better otherwise" {
  set_time_limit(120s)
  expect_best(each(0..300), Goals { keep_limits: true })
}

test "with a minimum gain, no list has less mismatch once each order is charged that much" {
  set_time_limit(120s)
  expect_best(each(0..150), Goals { keep_limits: each(false, true), min_gain: 372 })
}

// Price mostly decides when a quarter and all three of its months are on offer.
test "a quarter is weighed against its own months" {
  set_time_limit(120s)
  expect_best(each(0..300), Goals {}, Draw { spans: first_quarter })
}

const all_goals = [
  Goals {},
  Goals { keep_limits: true },
  Goals { min_gain: 372 },
  Goals { keep_limits: true, min_gain: 372 },
]

test "the best list is found when limits differ by month, and may rule out a perfect cover" {
  set_time_limit(120s)
  draw = Draw { forecast: quarter_from(1), spans: first_quarter, limits: any_limits }
  expect_best(each(0..100), each(all_goals), draw)
}

// Neither year can be bought, nor 2029-Q1, whose March has no forecast.
test "the best list is found across a year's end" {
  set_time_limit(120s)
  quarters = [10, 13].map(quarter_from)
  spans = [1, 13].map(year_from) + quarters + [11, 12, 13, 14].map(month_span)
  draw = Draw { forecast: Span { first: 10, last: 14 }, spans, limits: any_limits }
  expect_best(each(0..100), each(all_goals), draw)
}

test "a whole year is bought beside parts of the years before and after it" {
  set_time_limit(120s)
  spans = [year_from(1), quarter_from(-2)] + [0, 1, 12, 13].map(month_span)
  draw = Draw { forecast: Span { first: -2, last: 13 }, spans, limits: any_limits }
  expect_best(each(0..25), each(all_goals), draw)
}

// Random cases seldom give three months three different levels, so this tries every combination.
test "the cheapest way to buy any three monthly levels is found" {
  levels = [each(0..4), each(0..4), each(0..4)]
  var given = portfolio_of("2028-01", "2028-03", hour => Mw(levels[hour.date.month - 1]))
  quarter_price = each(7000, 9000)
  quotes = first_quarter.map(span => {
    price = if span.first == span.last { 8000 } else { quarter_price }
    Quote { name: "base {span.name()}", is_peak: false, span, lot: 1000, price }
  })

  for quote in quotes {
    given.prices[product(quote.name)] = EurPerMwh.units(quote.price)
  }

  months = List.filled_by(3, month => {
    kind = HourKind { is_peak: false, demand: 1000 * levels[month], existing: 0 }
    kinds = Map.of_pairs([(kind, [744, 696, 743][month])])
    Month { number: month + 1, kinds, min_percent: 90, max_percent: 110 }
  })

  market = Market { quotes, months }
  expect market.every_outcome(Goals {}).map(other => other.rank(Goals {})).min()
    == market.outcome_of(Plan(given)).rank(Goals {})
}
