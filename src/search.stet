// Finds the best order list. The first search finds the closest list, which is the plan without
// --keep-limits. With that option, a second search mends it if it leaves a row flagged.
part search/bounds, search/narrowing, search/scores, search/steps, search/tables, search/tree

import time { YearMonth }
import ./balance { MonthBalance }
import ./blocks { Definitions, Product, Shape }
import ./coverage { Distance, Status }
import ./open_position { OpenPosition, Run }
import ./orders { LotCount, Offer, Order }
import ./period { Period, is_past }
import ./portfolio { Portfolio, Side }
import ./units { LotSize, Mw, Mwh }
import ./valleys { Valleys }

pub type Gain = Mwh where 0 <= it <= 1_000_000_000

// What the trader wants apart from the least mismatch.
pub data Goals {
  keep_limits: Bool = false,  // First have the fewest months outside their limits, but worsen none.
  min_gain: Gain = 0,         // Each order counts as this much mismatch, and so has to remove more.
  sell: Bool = false,         // Orders may be sales too.
}

fn years_of(portfolio: Portfolio) -> List<Period> {
  Set.of(portfolio.months.map(forecast => forecast.month.year)).map(year => Period.year(year))
}

fn search(take years: List<Node>, definitions: Definitions) -> List<Order> {
  var list = List<Order>()
  for edit year in years { year.add_orders(Lots {}, definitions, edit list) }
  list
}

fn usual_years(portfolio: Portfolio, goals: Goals) -> List<Node> {
  usual_goals = Goals { ..goals, keep_limits: false }
  years_of(portfolio).map(year => Node(year, portfolio, usual_goals, usual: []))
}

fn closest_orders(portfolio: Portfolio, goals: Goals) -> List<Order> {
  search(usual_years(portfolio, goals), portfolio.definitions)
}

// A second search, to keep the limits. `usual` has the months as they'd be without that goal.
type Mending { years: List<Node>, usual: List<MonthBalance> }

// The list that follows the forecast most closely, and any search that still has to mend it.
pub type Draft { closest: List<Order>, mending: Mending? = none }

// `remaining` is the portfolio with just the months that can still be traded.
pub fn Draft.new(portfolio: Portfolio, remaining: Portfolio, goals: Goals) -> Draft {
  closest = closest_orders(remaining, goals)
  if not goals.keep_limits { return Draft { closest } }

  usual = balance.with_orders(portfolio, closest)
  has_flagged_row = usual.any(
    balanced => balanced.distance() > 0 and remaining.has_forecast_for(:month(balanced.month))
  )

  if not has_flagged_row { return Draft { closest } }
  years = years_of(remaining).map(year => narrowed_year(year, remaining, goals, usual))
  Draft { closest, mending: Mending { years, usual } }
}

pub fn Draft.finish(self, portfolio: Portfolio) -> List<Order> {
  mending = @mending else return @closest
  list = search(mending.years, portfolio.definitions)
  for at, month in balance.with_orders(portfolio, list) {
    if month.distance() > mending.usual[at].distance() {
      panic("the closest list worsens no month, so the best one can't")
    }
  }

  list
}

// Each period's orders come before those of its parts. None of them delivers before `from`.
pub fn best_orders(portfolio: Portfolio, goals: Goals, from: YearMonth? = none) -> List<Order> {
  spec usual_orders = closest_orders(portfolio.starting(from), goals)
  claim if goals.keep_limits {
    every at, usual in balance.with_orders(portfolio, usual_orders) {
      balance.with_orders(portfolio, result)[at].energy_outside_limits()
        <= usual.energy_outside_limits()
    }
  } else {
    identical(result, usual_orders)
  }

  // If no month from `from` on is flagged, keeping the limits changes no order.
  spec has_flagged_row = any usual in balance.with_orders(portfolio, usual_orders) {
    usual.is_outside_limits() and not is_past(usual.month, from)
  }

  claim has_flagged_row or identical(result, usual_orders)

  Draft(portfolio, portfolio.starting(from), goals).finish(portfolio)
}
