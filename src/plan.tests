// Compares plans with the best of every possible order list, in small markets. The model that
// scores a list works on plain numbers, in kW and cents, and calls none of the program's code.
import random
import ./balance { Totals }
import ./fixtures { block, peak_between, portfolio_of, product }
import ./units { EurPerMwh, Mw }

data Span { name: Str, first: Int, last: Int }

const all_spans = [
  Span { name: "2028", first: 1, last: 12 },
  Span { name: "2028-Q1", first: 1, last: 3 },
  Span { name: "2028-Q4", first: 10, last: 12 },
  Span { name: "2028-01", first: 1, last: 1 },
  Span { name: "2028-02", first: 2, last: 2 },
  Span { name: "2028-03", first: 3, last: 3 },
  Span { name: "2028-10", first: 10, last: 10 },
]

data Quote { name: Text, is_peak: Bool, first: Int, last: Int, lot: Int, price: Int }

// Hours that are alike are counted together, to keep the model quick.
data HourKind { is_peak: Bool, demand: Int, existing: Int }
data Market { quotes: List<Quote>, months: List<Map<HourKind, Int>> }

data Outcome { mismatch: Int = 0, orders: Int, cost: Int = 0, flagged: Int = 0 }

fn Market.outcome(self, lots: [Int]) -> Outcome {
  var outcome = Outcome { orders: lots.count(n => n > 0) }
  for index, kinds in @months {
    var bought = 0, forecast = 0
    for kind, hours in kinds {
      var supply = kind.existing
      for q, quote in @quotes {
        if quote.first <= index + 1 <= quote.last and (kind.is_peak or not quote.is_peak) {
          supply += lots[q] * quote.lot
          outcome.cost += lots[q] * quote.lot * quote.price * hours
        }
      }

      outcome.mismatch += (kind.demand - supply).abs() * hours
      bought += supply * hours
      forecast += kind.demand * hours
    }

    if bought * 100 < forecast * 90 or bought * 100 > forecast * 110 { outcome.flagged += 1 }
  }

  outcome
}

// No demand is above three lots, so four is more than could be needed. But peak may have only a
// quarter of the hours, and so take four times as many to reach a lower limit.
fn Market.every_outcome(self, goals: Goals) -> List<Outcome> {
  var lists: List<List<Int>> = [[]]
  for quote in @quotes {
    most_lots = if quote.is_peak and goals.keep_limits { 12 } else { 4 }
    lists = lists.flat_map(list => List.filled_by(most_lots + 1, lots => list + [lots]))
  }

  lists.map(list => @outcome(list))
}

// Makes up one case, both as the program sees it and as the model does. It draws from few values,
// so that there are often ties.
fn random_case(seed: Int, spans: [Span], quote_count: Size) -> (Portfolio, Market) {
  var rng = random.new(seed)
  patterns = List.filled_by(3, _ => List.filled_by(4, _ => 500 * rng.below(7)))
  by_month = List.filled_by(12, _ => patterns[rng.below(3)])
  var given = portfolio_of(
    "2028-01",
    "2028-12",
    hour => Mw.units(by_month[hour.date.month - 1][hour.start / 6]),
  )

  (from, to, last_weekday) = [(8, 20, 5), (6, 18, 7), (0, 6, 7), (0, 24, 7)][rng.below(4)]
  given.definitions.peak_hours = peak_between(from, to, last_weekday)
  (base_lot, peak_lot) = [(1000, 1000), (1000, 1500), (1300, 1000)][rng.below(3)]
  given.definitions.base_lot = Mw.units(base_lot)
  given.definitions.peak_lot = Mw.units(peak_lot)
  (year_base, q1_peak) = (250 * rng.below(3), 500 * rng.below(3))
  given.existing = [
    block("base 2028", Mw.units(year_base)),
    block("peak 2028-Q1", Mw.units(q1_peak)),
  ]

  var quotes = List<Quote>()
  for (shape, lot) in [("base", base_lot), ("peak", peak_lot)] {
    if rng.chance(0.2) { continue }
    for span in spans {
      price = [-500, 7000, 8000, 8001][rng.below(4)]
      quotes.push(Quote {
        name: "{shape} {span.name}",
        is_peak: shape == "peak",
        first: span.first,
        last: span.last,
        lot,
        price,
      })
    }
  }

  quotes = rng.sample(quotes, min(quotes.size, quote_count))
  for quote in quotes {
    given.prices[product(quote.name)] = EurPerMwh.units(quote.price)
  }

  months = given.months.map(month => {
    var kinds = Map<HourKind, Int>()
    for demand in month.demand {
      is_peak = demand.hour.date.weekday() <= last_weekday and from <= demand.hour.start < to
      existing = year_base + if is_peak and demand.hour.date.month <= 3 { q1_peak } else { 0 }
      kinds.increment(HourKind { is_peak, demand: demand.power.units, existing })
    }

    kinds
  })

  (given, Market { quotes, months })
}

// Also checks that what the plan reports about itself is what the model finds.
fn Market.outcome_of(self, plan: Plan) -> Outcome {
  outcome = @outcome(@quotes.map(quote => {
    plan.orders.filter(order => "{order.offer.product}" == quote.name).sum(order => order.lots)
  }))

  expect plan.orders.size == outcome.orders
  expect plan.months.sum(month => Totals(month.hours).mismatch().units) == outcome.mismatch
  expect plan.flagged_months().size == outcome.flagged
  outcome
}

fn Outcome.rank(self, goals: Goals) -> (Int, Int, Int, Int) {
  flagged = if goals.keep_limits { @flagged } else { 0 }
  (flagged, @mismatch + goals.min_gain.units * @orders, @orders, @cost)
}

fn expect_best(seed: Int, goals: Goals, spans: [Span] = all_spans) {
  (given, market) = random_case(seed, spans, if goals.keep_limits { 4 } else { 5 })
  ours = market.outcome_of(Plan(given, goals))
  expect market.every_outcome(goals).map(other => other.rank(goals)).min() == ours.rank(goals)
}

test "no list has less mismatch, or as little with fewer orders, or as few at a lower cost" {
  set_time_limit(120s)
  expect_best(each(0..300), Goals {})
}

test "to keep the limits, no list has fewer flagged months, or as few and is better otherwise" {
  set_time_limit(120s)
  expect_best(each(0..300), Goals { keep_limits: true })
}

test "with a minimum gain, no list has less mismatch once each order is charged that much" {
  set_time_limit(120s)
  expect_best(each(0..150), Goals { keep_limits: each(false, true), min_gain: 372 })
}

// Price mostly decides when a quarter and all three of its months are on offer.
test "a quarter is weighed against its own months" {
  set_time_limit(120s)
  expect_best(each(0..300), Goals {}, all_spans.filter(span => span.last <= 3))
}

// Random cases seldom give three months three different levels, so this tries every combination.
test "the cheapest way to buy any three monthly levels is found" {
  levels = [each(0..4), each(0..4), each(0..4)]
  var given = portfolio_of("2028-01", "2028-03", hour => Mw(levels[hour.date.month - 1]))
  quarter_price = each(7000, 9000)
  quotes = all_spans.filter(span => span.last <= 3).map(span => {
    price = if span.first == span.last { 8000 } else { quarter_price }
    Quote {
      name: "base {span.name}",
      is_peak: false,
      first: span.first,
      last: span.last,
      lot: 1000,
      price,
    }
  })

  for quote in quotes {
    given.prices[product(quote.name)] = EurPerMwh.units(quote.price)
  }

  months = List.filled_by(3, month => {
    kind = HourKind { is_peak: false, demand: 1000 * levels[month], existing: 0 }
    Map.of_pairs([(kind, [744, 696, 743][month])])
  })

  market = Market { quotes, months }
  expect market.every_outcome(Goals {}).map(other => other.rank(Goals {})).min()
    == market.outcome_of(Plan(given)).rank(Goals {})
}
