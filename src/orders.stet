// What's on offer for a forecast, and what an order for it delivers and costs.
part proofs/orders

import time { YearMonth }
import ./blocks { Block, PeakHours, Product, Shape }
import ./calendar { Hour }
import ./money { Cents, ExactCost }
import ./portfolio { Demand, Portfolio, Side }
import ./units { LotSize, Mw, Mwh, Price, for_one_hour }

pub data Offer { product: Product, side: Side, lot: LotSize, price: Price, hours: Int }

// What one lot adds to the hours in which it delivers.
pub spec fn Offer.kw(self) -> Int {
  if @side is :sell { -@lot.units } else { @lot.units }
}

fn Offer.lot_power(self) -> Mw {
  match @side {
    :buy => @lot
    :sell => -@lot
  }
}

pub fn Offer.exact_lot_cost(self) -> ExactCost {
  claim i128(result) == @kw() * @hours * @price.units

  ExactCost(i128(@lot_power().units) * @hours * @price.units)
}

// How many of the forecast's hours a product delivers in.
pub spec fn hours_delivered(product: Product, portfolio: Portfolio) -> Int {
  peak = portfolio.definitions.peak_hours
  portfolio.months.sum(
    month => month.demand.count(demand => product.delivers_in(demand.hour, peak))
  )
}

pub spec fn is_on_offer(offer: Offer, portfolio: Portfolio) -> Bool {
  portfolio.prices.get(offer.product) is some(prices)
    and match offer.side {
      :buy => prices.ask == offer.price
      :sell => prices.bid == offer.price
    }
    and offer.lot == match offer.product.shape {
      :base => portfolio.definitions.base_lot
      :peak => portfolio.definitions.peak_lot
    }
    and portfolio.has_forecast_for(offer.product.period)
    and not portfolio.has_begun(offer.product.period)
    and offer.hours == hours_delivered(offer.product, portfolio)
}

// A product can be traded one way if it has a price for that, there's a forecast for all of its
// months, and none of them is past.
pub fn offer_for(product: Product, side: Side, portfolio: Portfolio) -> Offer? {
  claim if result is some(offer) {
    offer.product == product and offer.side == side and is_on_offer(offer, portfolio)
  }

  spec has_price = portfolio.prices.get(product)?.to(side) is not none
  claim (result is not none)
    == (has_price
      and portfolio.has_forecast_for(product.period)
      and not portfolio.has_begun(product.period))

  price = try portfolio.price_for(product, side)
  lot = portfolio.definitions.lot(product.shape)
  Offer { product, side, lot, price, hours: delivery_hours(product, portfolio) }
}

fn delivery_hours(product: Product, portfolio: Portfolio) -> Int {
  claim result == hours_delivered(product, portfolio)

  peak = portfolio.definitions.peak_hours
  portfolio.months.sum(forecast => {
    if not product.period.has(forecast.month) { return 0 }
    forecast.demand.count(demand => product.delivers_in(demand.hour, peak))
  })
}

// Returns the most lots by which a list may lower a month's holding.
pub fn sellable_lots(shape: Shape, month: YearMonth, portfolio: Portfolio) -> Int {
  // It's never more than is held. If a bid covers the month, less than one lot is left over.
  spec kw = max(blocks.kw_held(portfolio.existing, shape, month), 0)
  spec lot = portfolio.definitions.lot(shape).units
  claim 0 <= result * lot <= kw
  claim every product, prices in portfolio.prices {
    if product.shape == shape
        and product.period.has(month)
        and prices.bid is not none
        and portfolio.has_forecast_for(product.period)
        and not portfolio.has_begun(product.period) {
      kw < (result + 1) * lot
    }
  }

  if not portfolio.can_trade(:sell, shape, month) { return 0 }
  held = portfolio.holding(shape, month)
  if held > 0 { held.units / portfolio.definitions.lot(shape).units } else { 0 }
}

pub type LotCount = Int where it >= 1
pub data Order { offer: Offer, lots: LotCount }

pub fn Order.block(self) -> Block {
  claim result.product == @offer.product and result.power.units == @offer.kw() * @lots

  Block { product: @offer.product, power: @offer.lot_power() * @lots }
}

pub spec fn Order.kwh(self) -> Int { @offer.kw() * @lots * @offer.hours }

pub spec fn Order.kw_in(self, hour: Hour, peak: PeakHours) -> Int {
  if @offer.product.delivers_in(hour, peak) { @offer.kw() * @lots } else { 0 }
}

pub fn Order.energy(self) -> Mwh {
  claim result.units == @kwh()

  for_one_hour(@block().power) * @offer.hours
}

pub fn Order.cents(self) -> Cents {
  // It's within half a cent of the exact cost.
  spec exact = @offer.price.units * @kwh()
  claim exact - 500 <= i128(result) * 1000 <= exact + 500

  ExactCost(i128(@offer.price.units) * @energy().units).rounded()
}

// A holding may not end below zero, or lower than it was if it's below zero already.
pub fn oversells(list: [Order], portfolio: Portfolio) -> Bool {
  ordered = list.map(order => order.block())
  portfolio.months.any(given => Shape.all.any(shape => {
    held = portfolio.holding(shape, given.month)
    held + blocks.net_power(ordered, shape, given.month) < min(held, 0)
  }))
}

pub fn repeats_product(list: [Order]) -> Bool {
  list.any(order => list.count(other => other.offer.product == order.offer.product) != 1)
}
