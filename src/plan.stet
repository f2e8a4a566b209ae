// The search only proposes orders. All that's reported about them is worked out here, hour by hour.
import time { YearMonth }
import ./balance { MonthBalance }
import ./blocks { Shape }
import ./omissions
import ./orders { Order }
import ./portfolio { Portfolio }
import ./search { Goals }

// `months` has the past ones too, since they may have to be flagged.
pub data Plan { orders: List<Order>, months: List<MonthBalance> }

// The command takes the same steps one by one, to warn between them, and is proved to get this
// plan.
pub fn Plan.new(portfolio: Portfolio, goals: Goals = Goals {}) -> Plan {
  claim identical(result.orders, search.best_orders(portfolio, goals))

  Plan.of_orders(search.best_orders(portfolio, goals), portfolio, goals)
}

// Every plan is made here, so these claims hold of `Plan.new` too.
pub fn Plan.of_orders(take proposed: List<Order>, portfolio: Portfolio, goals: Goals) -> Plan {
  claim identical(result.orders, proposed)
  claim every order in result.orders { orders.is_on_offer(order.offer, portfolio) }

  // No order delivers before the first month that can be traded.
  claim every order in result.orders {
    every month: YearMonth {
      if order.offer.product.period.has(month) { month >= portfolio.first_tradable }
    }
  }

  // Nothing is sold unless that was asked for, and then only at its bid.
  claim every order in result.orders {
    if order.block().power < 0 {
      goals.sell and portfolio.prices.get(order.offer.product)?.bid == order.offer.price
    }
  }

  // No month is left to deliver base or peak that it doesn't hold, beyond what it owed already.
  claim every given in portfolio.months {
    every shape: Shape {
      held = blocks.kw_held(portfolio.existing, shape, given.month)
      ordered = blocks.kw_held(result.orders.map(order => order.block()), shape, given.month)
      held + ordered >= 0 or ordered >= 0
    }
  }

  claim every order in result.orders {
    result.orders.count(other => other.offer.product == order.offer.product) == 1
  }

  // The balance is that of the very orders that are listed.
  claim result.months == balance.of_months(portfolio, result.orders.map(order => order.block()))
  claim result.months == balance.with_orders(portfolio, result.orders)

  // The energy that's ordered and charged for is the energy that the hours get.
  claim result.orders.sum(order => order.kwh())
    == result.months.sum(month => month.hours.sum(hour => hour.proposed.units))

  if proposed.any(
    order => orders.offer_for(order.offer.product, order.offer.side, portfolio) != order.offer
  ) {
    panic("the search proposed something that isn't on offer")
  }

  if proposed.any(order => portfolio.has_begun(order.offer.product.period)) {
    panic("the search proposed a product whose delivery has begun")
  }

  if not goals.sell and proposed.any(order => order.offer.side is :sell) {
    panic("the search proposed a sale that wasn't asked for")
  }

  if orders.oversells(proposed, portfolio) { panic("the search sold more than is held") }
  if orders.repeats_product(proposed) { panic("the search proposed a product twice") }

  months = balance.with_orders(portfolio, proposed)
  spec peak = portfolio.definitions.peak_hours
  proof orders.total_is_delivered(proposed, portfolio)
  prove every m, given in portfolio.months {
    every h, demand in given.demand {
      months[m].hours[h].proposed.units == orders.kw_of(proposed, demand.hour, peak)
    }
  }

  prove every m, given in portfolio.months {
    months[m].hours.sum(hour => hour.proposed.units)
      == given.demand.sum(demand => orders.kw_of(proposed, demand.hour, peak))
  }

  Plan { orders: proposed, months }
}

// Keeping the limits leaves no month further outside them, and so flags none that wasn't flagged.
pub proof fn keeping_limits_harms_no_month(portfolio: Portfolio, goals: Goals) {
  claim if Plan(portfolio, Goals { ..goals, keep_limits: false }) returns closest
      and Plan(portfolio, Goals { ..goals, keep_limits: true }) returns kept {
    every m, month in kept.months {
      month.energy_outside_limits() <= closest.months[m].energy_outside_limits()
        and (closest.months[m].is_outside_limits() or not month.is_outside_limits())
    }
  }
}

// Starting in the forecast's first month rules nothing out, and gives the same orders and balance.
pub proof fn first_month_changes_nothing(portfolio: Portfolio, goals: Goals, first: YearMonth) {
  // This is how a portfolio is read, before any --from.
  require portfolio.first_tradable == first
  require every given in portfolio.months { given.month >= first }

  claim omissions.begun_products(portfolio.starting(first)).is_empty()
  claim if Plan(portfolio, goals) returns whole
      and Plan(portfolio.starting(first), goals) returns started {
    started.orders == whole.orders and started.months == whole.months
  }
}

pub fn Plan.flagged_months(self) -> List<MonthBalance> {
  claim result == @months.filter(month => month.is_outside_limits())

  @months.filter(month => month.status() is not :within)
}
