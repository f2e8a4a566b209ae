// Ties the energy of orders to the hours in which they deliver.
part of orders

// An order is charged for just what it delivers, hour by hour.
pub proof fn energy_is_delivered(order: Order, portfolio: Portfolio) {
  require is_on_offer(order.offer, portfolio)

  spec peak = portfolio.definitions.peak_hours
  claim order.kwh()
    == portfolio.months.sum(month => month.demand.sum(demand => order.kw_in(demand.hour, peak)))

  kw = order.offer.kw() * order.lots
  prove every month in portfolio.months {
    month.demand.sum(demand => order.kw_in(demand.hour, peak))
      == kw * month.demand.count(demand => order.offer.product.delivers_in(demand.hour, peak))
  } by {
    flat_delivery(order, month.demand, peak)
  }

  sum_scaled(
    portfolio.months,
    kw,
    month => month.demand.count(demand => order.offer.product.delivers_in(demand.hour, peak)),
    month => month.demand.sum(demand => order.kw_in(demand.hour, peak)),
  )
}

proof fn flat_delivery(order: Order, hours: [Demand], peak: PeakHours) {
  claim hours.sum(demand => order.kw_in(demand.hour, peak))
    == order.offer.kw() * order.lots
      * hours.count(demand => order.offer.product.delivers_in(demand.hour, peak))
}

pub spec fn kw_of(list: [Order], hour: Hour, peak: PeakHours) -> Int {
  list.sum(order => order.kw_in(hour, peak))
}

// So a list's energy is what it delivers.
pub proof fn total_is_delivered(list: [Order], portfolio: Portfolio) {
  require every order in list { is_on_offer(order.offer, portfolio) }

  spec peak = portfolio.definitions.peak_hours
  claim list.sum(order => order.kwh())
    == portfolio.months.sum(month => month.demand.sum(demand => kw_of(list, demand.hour, peak)))

  prove every order in list {
    order.kwh()
      == portfolio.months.sum(month => month.demand.sum(demand => order.kw_in(demand.hour, peak)))
  } by {
    energy_is_delivered(order, portfolio)
  }

  prove every month in portfolio.months {
    month.demand.sum(demand => kw_of(list, demand.hour, peak))
      == list.sum(order => month.demand.sum(demand => order.kw_in(demand.hour, peak)))
  } by {
    sum_by_rows_or_columns(
      list,
      month.demand,
      (order, demand) => order.kw_in(demand.hour, peak),
      order => month.demand.sum(demand => order.kw_in(demand.hour, peak)),
      demand => kw_of(list, demand.hour, peak),
    )
  }

  sum_by_rows_or_columns(
    list,
    portfolio.months,
    (order, month) => month.demand.sum(demand => order.kw_in(demand.hour, peak)),
    order => order.kwh(),
    month => month.demand.sum(demand => kw_of(list, demand.hour, peak)),
  )
}
