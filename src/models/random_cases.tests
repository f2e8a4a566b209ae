// Makes up cases in plain numbers, from which the program and the models each get their own form.
import random
import ../calendar
import ../coverage { Limits, Percent }
import ../fixtures { block, german_changes, month_of, peak_between, portfolio_of, product }
import ../portfolio { Portfolio, Prices }
import ../units { EurPerMwh, Mw, Price }
import ./market { HourKind, Market, Month, Quote }
import ./spans { Span, month_name, month_number, month_span, quarter_from, year_from }

pub const across_2028: List<Span> = [
  year_from(1),
  quarter_from(1),
  quarter_from(10),
  month_span(1),
  month_span(2),
  month_span(3),
  month_span(10),
]

// What a case is drawn from. Each month draws its own limits.
pub data Draw {
  forecast: Span = year_from(1),
  spans: List<Span> = across_2028,
  limits: List<(Int, Int)> = [(90, 110)],
  top_mw: Int = 3,
  pattern_count: Size = 3,  // The months share this many daily patterns of demand.
  has_sales: Bool = false,  // There are bids, past sales and larger holdings.
  has_begun: Bool = false,  // Trading starts in any month of the forecast.
}

// Peak is the hours from `start` up to `end`, from Monday to `last_weekday`.
data Peak { start: Int, end: Int, last_weekday: Int }
data Trade { is_peak: Bool, span: Span, kw: Int }

// The two lists that are by month begin with the forecast's first.
pub type Case {
  draw: Draw,
  demand_by_month: List<List<Int>>,  // The kW in each six hours of a day.
  limits_by_month: List<(Int, Int)>,
  peak: Peak,
  base_lot: Int,
  peak_lot: Int,
  trades: List<Trade>,
  quotes: List<Quote>,
  first_tradable: Int,
}

// It draws from few values, so that there are often ties.
pub fn random_case(seed: Int, draw: Draw, quote_count: Size) -> Case {
  var rng = random.new(seed)
  month_count = draw.forecast.last - draw.forecast.first + 1
  demand_by_month = draw.demand(edit rng, month_count)
  (start, end, last_weekday) = [(8, 20, 5), (6, 18, 7), (0, 6, 7), (0, 24, 7)][rng.below(4)]
  (base_lot, peak_lot) = [(1000, 1000), (1000, 1500), (1300, 1000)][rng.below(3)]
  Case {
    draw,
    demand_by_month,
    peak: Peak { start, end, last_weekday },
    base_lot,
    peak_lot,
    trades: draw.trades(edit rng),
    quotes: draw.quotes(edit rng, base_lot, peak_lot, quote_count),
    limits_by_month: List.filled_by(month_count, _ => draw.limits[rng.below(draw.limits.size)]),
    first_tradable: draw.forecast.first + if draw.has_begun { rng.below(month_count) } else { 0 },
  }
}

fn Draw.demand(self, edit rng: random.Rng, month_count: Size) -> List<List<Int>> {
  patterns =
    List.filled_by(@pattern_count, _ => List.filled_by(4, _ => 500 * rng.below(2 * @top_mw + 1)))
  List.filled_by(month_count, _ => patterns[rng.below(patterns.size)])
}

fn Draw.trades(self, edit rng: random.Rng) -> List<Trade> {
  var trades: List<Trade> = [
    Trade { is_peak: false, span: year_from(1), kw: 250 * rng.below(3) },
    Trade { is_peak: true, span: quarter_from(1), kw: 500 * rng.below(3) },
  ]
  if not @has_sales { return trades }

  // Each month trades once more, to hold anything from -1 MW to the top demand.
  for month in @forecast.first..=@forecast.last {
    for is_peak in [false, true] {
      var wanted = 250 * rng.below(4 * @top_mw + 5) - 1000
      if month > @forecast.first and rng.chance(0.6) { wanted = held(trades, is_peak, month - 1) }
      kw = wanted - held(trades, is_peak, month)
      trades.push(Trade { is_peak, span: month_span(month), kw })
    }
  }

  trades
}

fn held(trades: [Trade], is_peak: Bool, month: Int) -> Int {
  trades.filter(trade => trade.is_peak == is_peak and trade.span.has(month)).sum(trade => trade.kw)
}

fn Draw.quotes(
  self,
  edit rng: random.Rng,
  base_lot: Int,
  peak_lot: Int,
  count: Size,
) -> List<Quote> {
  var quotes = List<Quote>()
  for (is_peak, lot) in [(false, base_lot), (true, peak_lot)] {
    if rng.chance(0.2) { continue }
    for span in @spans {
      price = [-500, 7000, 8000, 8001][rng.below(4)]
      quotes.push(Quote { name: product_name(is_peak, span), is_peak, span, lot, price })
    }
  }

  quotes = rng.sample(quotes, min(quotes.size, count))
  for edit quote in quotes {
    if @has_sales and rng.chance(0.75) {
      spread = [0, 1, 900][rng.below(3)]
      quote.bid = quote.price.map(price => price - spread)
      if rng.chance(0.35) { quote.price = none }
    }
  }

  quotes
}

fn product_name(is_peak: Bool, span: Span) -> Text {
  "{if is_peak { "peak" } else { "base" }} {span.name()}"
}

// The case as the program sees it.
pub fn Case.portfolio(self) -> Portfolio {
  forecast = @draw.forecast
  var given = portfolio_of(month_name(forecast.first), month_name(forecast.last), hour => {
    at = month_number(hour.date.year, hour.date.month) - forecast.first
    Mw.units(@demand_by_month[at][hour.start / 6])
  })

  for at, (min, max) in @limits_by_month {
    given.months[at].limits = Limits { min: Percent(min), max: Percent(max) }
  }

  given.definitions.peak_hours = peak_between(@peak.start, @peak.end, @peak.last_weekday)
  given.definitions.base_lot = Mw.units(@base_lot)
  given.definitions.peak_lot = Mw.units(@peak_lot)
  given.existing =
    @trades.map(trade => block(product_name(trade.is_peak, trade.span), Mw.units(trade.kw)))
  for quote in @quotes { given.prices[product(quote.name)] = prices_of(quote) }
  given.first_tradable = month_of(month_name(@first_tradable))
  given
}

pub fn prices_of(quote: Quote) -> Prices {
  Prices {
    ask: quote.price.map(cents => price_of(cents)),
    bid: quote.bid.map(cents => price_of(cents)),
  }
}

fn price_of(cents: Int) -> Price { EurPerMwh.units(cents) }

// The case as the models see it. No list may have what reaches outside the tradable months.
pub fn Case.market(self) -> Market {
  tradable = Span { first: @first_tradable, last: @draw.forecast.last }
  Market {
    quotes: @quotes.filter(quote => tradable.covers(quote.span)),
    months: List.filled_by(@demand_by_month.size, at => @month_at(at)),
    top_mw: @draw.top_mw,
    short_mw: if @draw.has_sales { 1 } else { 0 },
  }
}

fn Case.month_at(self, at: Int) -> Month {
  number = @draw.forecast.first + at
  (base, peak) = (held(@trades, false, number), held(@trades, true, number))
  var kinds = Map<HourKind, Int>()
  for hour in calendar.hours_of_month(month_of(month_name(number)), german_changes()) {
    is_peak = hour.date.weekday() <= @peak.last_weekday and @peak.start <= hour.start < @peak.end
    existing = base + if is_peak { peak } else { 0 }
    kinds.increment(HourKind { is_peak, demand: @demand_by_month[at][hour.start / 6], existing })
  }

  (min_percent, max_percent) = @limits_by_month[at]
  Month { number, kinds, min_percent, max_percent, held: [base, peak] }
}
