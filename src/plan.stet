// The search only proposes orders. All that's reported about them is worked out here, hour by hour.
import ./balance { MonthBalance }
import ./orders { Order }
import ./portfolio { Portfolio }
import ./search { Goals }

pub data Plan { orders: List<Order>, months: List<MonthBalance> }

pub fn Plan.new(portfolio: Portfolio, goals: Goals = Goals {}) -> Plan {
  claim every order in result.orders { orders.is_on_offer(order.offer, portfolio) }

  // The balance is that of the very orders that are listed.
  claim result.months == balance.of_months(portfolio, result.orders.map(order => order.block()))

  proposed = search.best_orders(portfolio, goals)
  if proposed.any(order => orders.offer_for(order.offer.product, portfolio) != order.offer) {
    panic("the search proposed something that isn't on offer")
  }

  Plan {
    orders: proposed,
    months: balance.of_months(portfolio, proposed.map(order => order.block())),
  }
}

pub fn Plan.flagged_months(self) -> List<MonthBalance> {
  claim result == @months.filter(month => month.is_outside_limits())

  @months.filter(month => month.status() is not :within)
}
