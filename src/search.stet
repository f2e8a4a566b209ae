// Finds the best order list. The first search finds the closest list, which is the plan without
// --keep-limits. With that option, a second search mends it if it leaves a row flagged.
part search/bounds, search/narrowing, search/scores, search/steps, search/tables, search/tree

import time { YearMonth }
import ./balance { MonthBalance }
import ./blocks { Definitions, Product, Shape }
import ./coverage { Distance, Status }
import ./money { ExactCost }
import ./open_position { OpenPosition, Run }
import ./orders { Offer, Order }
import ./period { Period }
import ./portfolio { Portfolio, Side }
import ./units { LotSize, Mw, Mwh }
import ./valleys { Valleys }

pub type Gain = Mwh where 0 <= it <= 1_000_000_000

// What the trader wants apart from the least mismatch.
pub data Goals {
  keep_limits: Bool = false,  // First have the fewest months outside their limits, but worsen none.
  min_gain: Gain = 0,         // Each order counts as this much mismatch, and so has to remove more.
  sell: Bool = false,         // Orders may be sales too.
}

fn years_of(portfolio: Portfolio) -> List<Period> {
  months = portfolio.months.map(forecast => forecast.month)
  years = months.filter(month => not portfolio.is_past(month)).map(month => month.year)
  Set.of(years).map(year => Period.year(year))
}

fn search(take years: List<Node>, definitions: Definitions) -> List<Order> {
  var list = List<Order>()
  for edit year in years { year.add_orders(Lots {}, definitions, edit list) }
  list
}

fn closest_years(portfolio: Portfolio, goals: Goals) -> List<Node> {
  closest_goals = Goals { ..goals, keep_limits: false }
  years_of(portfolio).map(year => Node(year, portfolio, closest_goals, closest_months: []))
}

fn closest_orders(portfolio: Portfolio, goals: Goals) -> List<Order> {
  search(closest_years(portfolio, goals), portfolio.definitions)
}

// `closest_months` are as the closest list leaves them.
fn mending_years(portfolio: Portfolio, goals: Goals, closest_months: [MonthBalance]) -> List<Node> {
  years_of(portfolio).map(year => narrowed_year(year, portfolio, goals, closest_months))
}

// The second search, before it has run.
type Mending { years: List<Node>, closest_months: List<MonthBalance> }

// The list that follows the forecast most closely, and any search that still has to mend it.
pub type Draft { portfolio: read Portfolio, closest: List<Order>, mending: Mending? = none }

pub fn Draft.new(portfolio: Portfolio, goals: Goals) -> Draft {
  closest = closest_orders(portfolio, goals)
  if not goals.keep_limits { return Draft { portfolio, closest } }

  closest_months = balance.with_orders(portfolio, closest)
  has_flagged_row =
    closest_months.any(month => month.distance() > 0 and not portfolio.is_past(month.month))
  if not has_flagged_row { return Draft { portfolio, closest } }
  years = mending_years(portfolio, goals, closest_months)
  Draft { portfolio, closest, mending: Mending { years, closest_months } }
}

pub fn Draft.finish(self) -> List<Order> {
  mending = @mending else return @closest
  list = search(mending.years, @portfolio.definitions)
  for at, month in balance.with_orders(@portfolio, list) {
    if month.distance() > mending.closest_months[at].distance() {
      panic("the closest list worsens no month, so the best one can't")
    }
  }

  list
}

// Each period's orders come before those of its parts.
pub fn best_orders(portfolio: Portfolio, goals: Goals) -> List<Order> {
  spec closest = closest_orders(portfolio, goals)
  claim if goals.keep_limits {
    every at, month in balance.with_orders(portfolio, closest) {
      balance.with_orders(portfolio, result)[at].energy_outside_limits()
        <= month.energy_outside_limits()
    }
  } else {
    identical(result, closest)
  }

  // If only past months are flagged, or none is, keeping the limits changes no order.
  spec has_flagged_row = any month in balance.with_orders(portfolio, closest) {
    month.is_outside_limits() and not portfolio.is_past(month.month)
  }

  claim has_flagged_row or identical(result, closest)

  // Otherwise it gives what the second search finds.
  claim if goals.keep_limits and has_flagged_row {
    years = mending_years(portfolio, goals, balance.with_orders(portfolio, closest))
    result == search(years, portfolio.definitions)
  }

  Draft(portfolio, goals).finish()
}
