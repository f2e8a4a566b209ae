// Compares the search's plans with the best of every possible order list in small markets, and with
// a plain search in larger ones.
import random
import ../balance { Totals }
import ../fixtures { portfolio_of, product }
import ../models/every_list
import ../models/market { HourKind, Market, Month, Outcome, Quote }
import ../models/plain_search
import ../models/random_cases { Draw, across_2028, prices_of, random_case }
import ../models/spans { Span, all_years, month_span, quarter_from, year_from }
import ../plan { Plan }
import ../portfolio { Portfolio }
import ../search { Goals }
import ../units { Mw }

const first_quarter: List<Span> = [quarter_from(1), month_span(1), month_span(2), month_span(3)]

const any_limits: List<(Int, Int)> = [
  (90, 110),
  (0, 1000),
  (100, 100),
  (97, 103),
  (0, 0),
  (0, 60),
  (50, 85),
  (105, 125),
  (130, 200),
]

const all_goals = [
  Goals {},
  Goals { keep_limits: true },
  Goals { min_gain: 372 },
  Goals { keep_limits: true, min_gain: 372 },
]

fn Market.lots_of(self, plan: Plan) -> List<Int> {
  @quotes.map(quote => {
    plan.orders
      .filter(order => "{order.offer.product}" == quote.name)
      .sum(order => if order.offer.side is :sell { -order.lots } else { order.lots })
  })
}

// Lists that tie may leave different distances, so these come from the program's own closest plan.
fn Market.set_closest_distances(edit self, given: Portfolio, goals: Goals) {
  if not goals.keep_limits { return }
  lots = @lots_of(Plan(given, Goals { ..goals, keep_limits: false }))
  for edit month in @months {
    month.closest_distance = Market { quotes: @quotes, months: [month] }.outcome(lots).distance
  }
}

// Also checks that what the plan reports about itself is what the model finds.
fn Market.outcome_of(self, plan: Plan) -> Outcome {
  outcome = @outcome(@lots_of(plan))
  expect plan.orders.size == outcome.orders
  expect plan.months.sum(month => Totals(month.hours).mismatch().units) == outcome.mismatch
  expect plan.flagged_months().size == outcome.flagged
  outcome
}

fn expect_best(seed: Int, goals: Goals, draw: Draw = Draw {}) {
  quote_count = (if goals.keep_limits { 4 } else { 5 }) - if draw.has_sales { 1 } else { 0 }
  drawn = random_case(seed, draw, quote_count)
  var (given, market) = (drawn.portfolio(), drawn.market())
  market.set_closest_distances(given, goals)
  ours = market.outcome_of(Plan(given, goals))
  expect every_list.best_rank(market, goals) == ours.rank(goals)
}

// Any stretch of 2027 to 2029 is forecast, and a half or all of those years' products are priced.
fn expect_best_of_many(seed: Int, goals: Goals, top_mw: Int, has_begun: Bool = false) {
  var rng = random.new(-seed)
  first = 1 - rng.below(5)
  forecast = Span { first, last: first + [2, 5, 11, 15, 19][rng.below(5)] }
  quarters = all_years.flat_map(year => year.parts())
  spans = all_years + quarters + quarters.flat_map(quarter => quarter.parts())
  draw = Draw {
    forecast,
    spans,
    limits: any_limits,
    top_mw,
    pattern_count: 2 + rng.below(8),
    has_sales: goals.sell,
    has_begun,
  }

  drawn = random_case(seed, draw, spans.size * (1 + rng.below(2)))
  var (given, market) = (drawn.portfolio(), drawn.market())
  market.set_closest_distances(given, goals)
  expect market.outcome_of(Plan(given, goals)).rank(goals) == plain_search.best_rank(market, goals)
}

test "no list has less mismatch, or as little with fewer orders, or as few at a lower cost" {
  set_time_limit(120s)
  expect_best(each(0..300), Goals {})
}

test "of the lists that worsen no month, none has fewer flagged, or as few and is better otherwise" {
  set_time_limit(120s)
  expect_best(each(0..300), Goals { keep_limits: true })
}

test "with a minimum gain, no list has less mismatch once each order is charged that much" {
  set_time_limit(120s)
  expect_best(each(0..150), Goals { keep_limits: each(false, true), min_gain: 372 })
}

// Price mostly decides when a quarter and all three of its months are on offer.
test "a quarter is weighed against its own months" {
  set_time_limit(120s)
  expect_best(each(0..300), Goals {}, Draw { spans: first_quarter })
}

test "the best list is found when limits differ by month, and may rule out a perfect cover" {
  set_time_limit(120s)
  draw = Draw { forecast: quarter_from(1), spans: first_quarter, limits: any_limits }
  expect_best(each(0..100), each(all_goals), draw)
}

// Neither year can be bought, nor 2029-Q1, whose March has no forecast.
test "the best list is found across a year's end" {
  set_time_limit(120s)
  quarters = [10, 13].map(quarter_from)
  spans = [1, 13].map(year_from) + quarters + [11, 12, 13, 14].map(month_span)
  draw = Draw { forecast: Span { first: 10, last: 14 }, spans, limits: any_limits }
  expect_best(each(0..100), each(all_goals), draw)
}

test "a whole year is bought beside parts of the years before and after it" {
  set_time_limit(120s)
  spans = [year_from(1), quarter_from(-2)] + [0, 1, 12, 13].map(month_span)
  draw = Draw { forecast: Span { first: -2, last: 13 }, spans, limits: any_limits }
  expect_best(each(0..25), each(all_goals), draw)
}

// Random cases seldom give three months three different levels, so this tries every combination.
test "the cheapest way to buy any three monthly levels is found" {
  levels = [each(0..4), each(0..4), each(0..4)]
  var given = portfolio_of("2028-01", "2028-03", hour => Mw(levels[hour.date.month - 1]))
  quarter_price = each(7000, 9000)
  quotes = first_quarter.map(span => {
    price = if span.first == span.last { 8000 } else { quarter_price }
    Quote { name: "base {span.name()}", is_peak: false, span, lot: 1000, price }
  })

  for quote in quotes { given.prices[product(quote.name)] = prices_of(quote) }

  months = List.filled_by(3, month => {
    kind = HourKind { is_peak: false, demand: 1000 * levels[month], existing: 0 }
    kinds = Map.of_pairs([(kind, [744, 696, 743][month])])
    Month { number: month + 1, kinds, min_percent: 90, max_percent: 110 }
  })

  market = Market { quotes, months }
  expect every_list.best_rank(market, Goals {}) == market.outcome_of(Plan(given)).rank(Goals {})
}

test "the plain search agrees with trying every list" {
  set_time_limit(120s)
  goals = each(all_goals)
  spans = across_2028 + [month_span(0)]
  draw = Draw { forecast: Span { first: 0, last: 12 }, spans, limits: any_limits }
  market = random_case(each(0..15), draw, 4).market()
  expect every_list.best_rank(market, goals) == plain_search.best_rank(market, goals)
}

test "the best list is found among all the products, for up to 20 lots of demand" {
  set_time_limit(120s)
  expect_best_of_many(each(0..60), Goals { min_gain: each(0, 372) }, top_mw: 20)
}

test "the limits are kept best among all the products, for up to 6 lots of demand" {
  set_time_limit(120s)
  expect_best_of_many(each(0..60), Goals { keep_limits: true, min_gain: each(0, 372) }, top_mw: 6)
}

test "with bids and past sales, no allowed list for a quarter is better, whether or not it may sell" {
  set_time_limit(120s)
  draw = Draw {
    forecast: quarter_from(1),
    spans: first_quarter,
    limits: any_limits,
    has_sales: true,
  }

  expect_best(each(0..80), Goals { ..each(all_goals), sell: each(false, true) }, draw)
}

const year_with_sales = Draw {
  forecast: Span { first: 0, last: 12 },
  spans: [year_from(1), quarter_from(-2), quarter_from(1), month_span(2)],
  limits: any_limits,
  has_sales: true,
}

test "no allowed list is better when a year, its quarter and its month are traded against each other" {
  set_time_limit(120s)
  expect_best(each(0..50), Goals { ..each(all_goals), sell: true }, year_with_sales)
}

test "the plain search agrees with trying every list that may sell" {
  set_time_limit(120s)
  goals = Goals { ..each(all_goals), sell: true }
  market = random_case(each(0..15), year_with_sales, 3).market()
  expect every_list.best_rank(market, goals) == plain_search.best_rank(market, goals)
}

test "the best purchases and sales are found among all the products" {
  set_time_limit(120s)
  goals = Goals { ..each(all_goals), sell: true }
  expect_best_of_many(each(0..60), goals, top_mw: if goals.keep_limits { 4 } else { 10 })
}

test "from any month on, no list of the products that haven't begun is better" {
  set_time_limit(120s)
  draw = Draw {
    forecast: Span { first: 0, last: 3 },
    spans: first_quarter + [month_span(0)],
    limits: any_limits,
    has_sales: true,
    has_begun: true,
  }

  expect_best(each(0..40), Goals { ..each(all_goals), sell: each(false, true) }, draw)
}

test "from any month on, the best list is found among all the products" {
  set_time_limit(120s)
  goals = Goals { ..each(all_goals), sell: each(false, true) }
  expect_best_of_many(each(0..30), goals, top_mw: 4, has_begun: true)
}
