// Sets purchases and sales against the forecast, by the hour and by the month.
import time { YearMonth }
import ./blocks { Block, PeakHours }
import ./calendar { Hour }
import ./coverage { Distance, Limits, Status }
import ./orders { Order }
import ./portfolio { Demand, MonthForecast, Portfolio }
import ./units { Mw, Mwh, Power, for_one_hour }

// A positive remainder is a shortage, and a negative one is a surplus.
pub type HourBalance {
  pub readonly hour: Hour,
  pub readonly forecast: Power,
  pub readonly existing: Mw,
  pub readonly proposed: Mw,
  pub readonly remainder: Mw,
}
  claim @existing + @proposed + @remainder == @forecast

fn of_hour(demand: Demand, existing: [Block], proposed: [Block], peak: PeakHours) -> HourBalance {
  claim result.hour == demand.hour and result.forecast == demand.power
  claim result.existing == blocks.delivery(existing, demand.hour, peak)
  claim result.proposed == blocks.delivery(proposed, demand.hour, peak)

  existing_power = blocks.delivery(existing, demand.hour, peak)
  proposed_power = blocks.delivery(proposed, demand.hour, peak)
  HourBalance {
    hour: demand.hour,
    forecast: demand.power,
    existing: existing_power,
    proposed: proposed_power,
    remainder: demand.power - existing_power - proposed_power,
  }
}

pub type Totals {
  pub readonly forecast: Mwh,
  pub readonly existing: Mwh,
  pub readonly proposed: Mwh,
  pub readonly shortage: Mwh,
  pub readonly surplus: Mwh,
}
  claim @existing + @proposed + @shortage - @surplus == @forecast
  claim @forecast >= 0 and @shortage >= 0 and @surplus >= 0

pub fn Totals.new(hours: [HourBalance]) -> Totals {
  claim result.forecast.units == hours.sum(hour => hour.forecast.units)
  claim result.existing.units == hours.sum(hour => hour.existing.units)
  claim result.proposed.units == hours.sum(hour => hour.proposed.units)

  // One hour's surplus never hides another's shortage.
  claim result.shortage.units == hours.sum(hour => max(hour.remainder.units, 0))

  var forecast: Mwh = 0, existing: Mwh = 0, proposed: Mwh = 0, shortage: Mwh = 0, surplus: Mwh = 0
  for hour in hours {
    forecast += for_one_hour(hour.forecast)
    existing += for_one_hour(hour.existing)
    proposed += for_one_hour(hour.proposed)
    remainder = for_one_hour(hour.remainder)
    if remainder > 0 { shortage += remainder } else { surplus -= remainder }
  }

  Totals { forecast, existing, proposed, shortage, surplus }
}

pub fn Totals.bought(self) -> Mwh { @existing + @proposed }
pub fn Totals.mismatch(self) -> Mwh { @shortage + @surplus }

pub data MonthBalance { month: YearMonth, hours: List<HourBalance>, limits: Limits }

pub spec fn MonthBalance.is_outside_limits(self) -> Bool {
  bought = @hours.sum(hour => hour.existing.units) + @hours.sum(hour => hour.proposed.units)
  forecast = @hours.sum(hour => hour.forecast.units)
  not (forecast * @limits.min.units <= bought * 10_000 <= forecast * @limits.max.units)
}

pub spec fn MonthBalance.is_under_limits(self) -> Bool {
  bought = @hours.sum(hour => hour.existing.units) + @hours.sum(hour => hour.proposed.units)
  bought * 10_000 < @hours.sum(hour => hour.forecast.units) * @limits.min.units
}

// The energy below the lower limit or above the upper one, in ten-thousandths of a kWh.
pub spec fn MonthBalance.energy_outside_limits(self) -> Int {
  bought = @hours.sum(hour => hour.existing.units) + @hours.sum(hour => hour.proposed.units)
  forecast = @hours.sum(hour => hour.forecast.units)
  max(forecast * @limits.min.units - bought * 10_000, 0)
    + max(bought * 10_000 - forecast * @limits.max.units, 0)
}

pub fn MonthBalance.status(self) -> Status {
  claim (result is not :within) == @is_outside_limits()
  claim (result is :under) == @is_under_limits()

  totals = Totals(@hours)
  @limits.status(totals.bought(), totals.forecast)
}

pub fn MonthBalance.distance(self) -> Distance {
  claim result == @energy_outside_limits()

  totals = Totals(@hours)
  @limits.distance(totals.bought(), totals.forecast)
}

fn of_month(forecast: MonthForecast, portfolio: Portfolio, proposed: [Block]) -> MonthBalance {
  peak = portfolio.definitions.peak_hours
  MonthBalance {
    month: forecast.month,
    hours: forecast.demand.map(demand => of_hour(demand, portfolio.existing, proposed, peak)),
    limits: forecast.limits,
  }
}

pub fn of_months(portfolio: Portfolio, proposed: [Block]) -> List<MonthBalance> {
  // No month and no hour is left out, and each hour's remainder is what the blocks leave.
  spec peak = portfolio.definitions.peak_hours
  claim result.size == portfolio.months.size
  claim every m, given in portfolio.months {
    result[m].month == given.month
      and result[m].limits == given.limits
      and result[m].hours.size == given.demand.size
  }

  claim every m, given in portfolio.months {
    every h, demand in given.demand {
      row = result[m].hours[h]
      row.hour == demand.hour
        and row.existing == blocks.delivery(portfolio.existing, demand.hour, peak)
        and row.proposed == blocks.delivery(proposed, demand.hour, peak)
        and row.existing + row.proposed + row.remainder == demand.power
    }
  }

  portfolio.months.map(forecast => of_month(forecast, portfolio, proposed))
}

pub fn with_orders(portfolio: Portfolio, list: [Order]) -> List<MonthBalance> {
  of_months(portfolio, list.map(order => order.block()))
}
