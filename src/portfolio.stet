// All that the back office supplies, once it's been read and checked, and when trading starts.
import time { YearMonth }
import ./blocks { Block, Definitions, Product, Shape }
import ./calendar { ClockChanges, Hour }
import ./coverage { Limits }
import ./period { Period }
import ./units { Mw, Power, Price }

pub data Demand { hour: Hour, power: Power }

pub data MonthForecast { month: YearMonth, demand: List<Demand>, limits: Limits }
  where every listed in demand { listed.hour.date.year_month() == month }

pub type Side = buy | sell

// The trader pays `ask` to buy, and gets `bid` for selling. Without one, that trade isn't possible.
pub data Prices { ask: Price?, bid: Price? }

pub fn Prices.to(self, side: Side) -> Price? {
  match side {
    :buy => @ask
    :sell => @bid
  }
}

pub data Portfolio {
  months: List<MonthForecast>,
  definitions: Definitions,
  existing: List<Block>,
  prices: Map<Product, Prices>,
  limit_periods: List<Period>,  // All that have limits, whether or not a month is judged by them.
  clock_changes: ClockChanges,
  first_tradable: YearMonth,  // The month of --from, or else the forecast's first.
}

pub fn Portfolio.has_forecast_for(self, period: Period) -> Bool {
  claim result == every month: YearMonth {
    if period.has(month) { @months.any(forecast => forecast.month == month) }
  }

  period.months().all(month => @months.any(forecast => forecast.month == month))
}

pub fn Portfolio.starting(take self, first: YearMonth) -> Portfolio {
  claim identical(result, Portfolio { ..old self, first_tradable: first })

  Portfolio { ..self, first_tradable: first }
}

pub fn Portfolio.is_past(self, month: YearMonth) -> Bool { month < @first_tradable }

pub fn Portfolio.has_begun(self, period: Period) -> Bool {
  claim result == any month: YearMonth { period.has(month) and month < @first_tradable }

  period.months().any(month => @is_past(month))
}

// Returns none if the product can't be traded that way.
pub fn Portfolio.price_for(self, product: Product, side: Side) -> Price? {
  price = try @prices.get(product)?.to(side)
  if @has_forecast_for(product.period) and not @has_begun(product.period) { price } else { none }
}

// Says whether any product that delivers this shape in this month can be traded that way.
pub fn Portfolio.can_trade(self, side: Side, shape: Shape, month: YearMonth) -> Bool {
  @prices.any((product, _) => {
    product.shape == shape and product.period.has(month) and @price_for(product, side) is not none
  })
}

// The net power of one shape that past trades deliver in a month.
pub fn Portfolio.holding(self, shape: Shape, month: YearMonth) -> Mw {
  blocks.net_power(@existing, shape, month)
}
