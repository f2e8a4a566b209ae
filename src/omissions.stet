// What the plan goes without. None of it is refused, since old rows may stay in the files. But a
// mistyped year looks just the same, so the trader is told.
import time { YearMonth }
import ./blocks { Product }
import ./period { Period }
import ./portfolio { Portfolio }

// What also delivers outside the forecast is left to `unusable_prices`.
pub fn begun_products(portfolio: Portfolio) -> List<Product> {
  claim every product: Product {
    result.has(product)
      == (portfolio.prices.has(product)
        and portfolio.has_begun(product.period)
        and portfolio.has_forecast_for(product.period))
  }

  begun = portfolio.prices.keys().filter(product => portfolio.has_begun(product.period))
  begun.filter(product => portfolio.has_forecast_for(product.period))
}

pub fn unusable_prices(portfolio: Portfolio) -> List<Product> {
  portfolio.prices.keys().filter(product => not portfolio.has_forecast_for(product.period))
}

pub fn uncounted_purchases(portfolio: Portfolio) -> List<Product> {
  claim every product: Product {
    result.has(product)
      == (portfolio.existing.any(block => block.product == product)
        and every given in portfolio.months { not product.period.has(given.month) })
  }

  bought = Set.of(portfolio.existing.map(block => block.product))
  bought.keys().filter(product => is_outside_forecast(product.period, portfolio))
}

pub fn unused_limits(portfolio: Portfolio) -> List<Period> {
  claim every period: Period {
    result.has(period)
      == (portfolio.limit_periods.has(period)
        and every given in portfolio.months { not period.has(given.month) })
  }

  portfolio.limit_periods.filter(period => is_outside_forecast(period, portfolio))
}

fn is_outside_forecast(period: Period, portfolio: Portfolio) -> Bool {
  not portfolio.months.any(forecast => period.has(forecast.month))
}

// German clocks change in March and in October.
pub fn missing_clock_changes(portfolio: Portfolio) -> List<YearMonth> {
  claim every month: YearMonth {
    result.has(month)
      == (portfolio.months.any(given => given.month == month)
        and (month.month == 3 or month.month == 10)
        and every date, _ in portfolio.clock_changes {
          date.year != month.year or date.month != month.month
        })
  }

  listed = portfolio.clock_changes.keys().map(date => date.year_month())
  months = portfolio.months.map(forecast => forecast.month)
  months.filter(month => (month.month is 3 | 10) and not listed.has(month))
}
