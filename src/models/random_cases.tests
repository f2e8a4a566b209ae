// Makes up cases, both as the program sees them and as the models do.
import random
import ../coverage { Limits, Percent }
import ../fixtures { block, month_of, peak_between, portfolio_of, product }
import ../portfolio { Portfolio, Prices }
import ../units { EurPerMwh, Mw, Price }
import ./market { HourKind, Market, Month, Quote }
import ./spans { Span, month_span, quarter_from, year_from }

pub const across_2028: List<Span> = [
  year_from(1),
  quarter_from(1),
  quarter_from(10),
  month_span(1),
  month_span(2),
  month_span(3),
  month_span(10),
]

// What a case is drawn from. Each month draws its own limits.
pub data Draw {
  forecast: Span = year_from(1),
  spans: List<Span> = across_2028,
  limits: List<(Int, Int)> = [(90, 110)],
  top_mw: Int = 3,
  pattern_count: Size = 3,  // The months share this many daily patterns of demand.
  has_sales: Bool = false,  // There are bids, past sales and larger holdings.
  has_begun: Bool = false,  // Trading starts in any month of the forecast.
}

pub fn prices_of(quote: Quote) -> Prices {
  Prices {
    ask: quote.price.map(cents => price_of(cents)),
    bid: quote.bid.map(cents => price_of(cents)),
  }
}

fn price_of(cents: Int) -> Price { EurPerMwh.units(cents) }

// Makes up one case, both as the program sees it and as the model does. It draws from few values,
// so that there are often ties.
pub fn random_case(seed: Int, draw: Draw, quote_count: Size) -> (Portfolio, Market) {
  var rng = random.new(seed)
  patterns = List.filled_by(
    draw.pattern_count,
    _ => List.filled_by(4, _ => 500 * rng.below(2 * draw.top_mw + 1)),
  )
  by_month = List.filled_by(
    draw.forecast.last - draw.forecast.first + 1,
    _ => patterns[rng.below(patterns.size)],
  )
  (first, last) = (month_span(draw.forecast.first), month_span(draw.forecast.last))
  var given = portfolio_of(first.name(), last.name(), hour => {
    number = (hour.date.year - 2028) * 12 + hour.date.month
    Mw.units(by_month[number - draw.forecast.first][hour.start / 6])
  })

  (from, to, last_weekday) = [(8, 20, 5), (6, 18, 7), (0, 6, 7), (0, 24, 7)][rng.below(4)]
  given.definitions.peak_hours = peak_between(from, to, last_weekday)
  (base_lot, peak_lot) = [(1000, 1000), (1000, 1500), (1300, 1000)][rng.below(3)]
  given.definitions.base_lot = Mw.units(base_lot)
  given.definitions.peak_lot = Mw.units(peak_lot)
  (year_base, q1_peak) = (250 * rng.below(3), 500 * rng.below(3))
  given.existing = [
    block("base 2028", Mw.units(year_base)),
    block("peak 2028-Q1", Mw.units(q1_peak)),
  ]

  // Each month trades once more, to hold anything from -1 MW to the top demand.
  var holdings = List<[Int; 2]>()
  for number in draw.forecast.first..=draw.forecast.last {
    var held = [
      if 1 <= number <= 12 { year_base } else { 0 },
      if 1 <= number <= 3 { q1_peak } else { 0 },
    ]
    if draw.has_sales {
      for at, shape in ["base", "peak"] {
        var wanted = 250 * rng.below(4 * draw.top_mw + 5) - 1000
        if holdings.last() is some(before) and rng.chance(0.6) { wanted = before[at] }
        given.existing.push(
          block("{shape} {month_span(number).name()}", Mw.units(wanted - held[at]))
        )
        held[at] = wanted
      }
    }

    holdings.push(held)
  }

  var quotes = List<Quote>()
  for (shape, lot) in [("base", base_lot), ("peak", peak_lot)] {
    if rng.chance(0.2) { continue }
    for span in draw.spans {
      price = [-500, 7000, 8000, 8001][rng.below(4)]
      quotes.push(Quote {
        name: "{shape} {span.name()}",
        is_peak: shape == "peak",
        span,
        lot,
        price,
      })
    }
  }

  quotes = rng.sample(quotes, min(quotes.size, quote_count))
  for edit quote in quotes {
    if draw.has_sales and rng.chance(0.75) {
      spread = [0, 1, 900][rng.below(3)]
      quote.bid = quote.price.map(price => price - spread)
      if rng.chance(0.35) { quote.price = none }
    }

    given.prices[product(quote.name)] = prices_of(quote)
  }

  var months = List<Month>()
  for edit month in given.months {
    number = draw.forecast.first + months.size
    held = holdings[months.size]
    var kinds = Map<HourKind, Int>()
    for demand in month.demand {
      is_peak = demand.hour.date.weekday() <= last_weekday and from <= demand.hour.start < to
      existing = held[0] + if is_peak { held[1] } else { 0 }
      kinds.increment(HourKind { is_peak, demand: demand.power.units, existing })
    }

    (min_percent, max_percent) = draw.limits[rng.below(draw.limits.size)]
    month.limits = Limits { min: Percent(min_percent), max: Percent(max_percent) }
    months.push(Month { number, kinds, min_percent, max_percent, held })
  }

  // What reaches outside the forecast keeps its price, but no list may have it.
  quotes.retain(quote => draw.forecast.covers(quote.span))

  // Nor may a list have what delivers in any month before trading starts.
  if draw.has_begun {
    number = draw.forecast.first + rng.below(months.size)
    quotes.retain(quote => quote.span.first >= number)
    given.first_tradable = month_of(month_span(number).name())
  }

  short_mw = if draw.has_sales { 1 } else { 0 }
  (given, Market { quotes, months, top_mw: draw.top_mw, short_mw })
}
