// What's on offer for a forecast, and what an order for it delivers and costs.
part proofs/orders

import ./blocks { Block, PeakHours, Product }
import ./calendar { Hour }
import ./portfolio { Demand, Portfolio }
import ./units { LotSize, Mwh, Price, for_one_hour }

pub data Offer { product: Product, lot: LotSize, price: Price, hours: Int }

// In thousandths of a cent, which needs no rounding.
pub fn Offer.exact_lot_cost(self) -> i128 {
  claim result == @lot.units * @hours * @price.units

  i128(@lot.units) * @hours * @price.units
}

// How many of the forecast's hours a product delivers in.
pub spec fn hours_delivered(product: Product, portfolio: Portfolio) -> Int {
  peak = portfolio.definitions.peak_hours
  portfolio.months.sum(
    month => month.demand.count(demand => product.delivers_in(demand.hour, peak))
  )
}

pub spec fn is_on_offer(offer: Offer, portfolio: Portfolio) -> Bool {
  portfolio.prices.get(offer.product)?.ask == offer.price
    and offer.lot == match offer.product.shape {
      :base => portfolio.definitions.base_lot
      :peak => portfolio.definitions.peak_lot
    }
    and portfolio.has_forecast_for(offer.product.period)
    and offer.hours == hours_delivered(offer.product, portfolio)
}

// A product can be bought if it has a price, and there's a forecast for all of its months.
pub fn offer_for(product: Product, portfolio: Portfolio) -> Offer? {
  claim if result is some(offer) { offer.product == product and is_on_offer(offer, portfolio) }
  claim (result is not none)
    == (portfolio.prices.get(product)?.ask is not none
      and portfolio.has_forecast_for(product.period))

  price = try portfolio.prices.get(product)?.ask
  if not portfolio.has_forecast_for(product.period) { return none }
  lot = portfolio.definitions.lot(product.shape)
  Offer { product, lot, price, hours: delivery_hours(product, portfolio) }
}

fn delivery_hours(product: Product, portfolio: Portfolio) -> Int {
  peak = portfolio.definitions.peak_hours
  portfolio.months.sum(
    month => month.demand.count(demand => product.delivers_in(demand.hour, peak))
  )
}

pub type LotCount = Int where it >= 1
pub data Order { offer: Offer, lots: LotCount }

pub fn Order.block(self) -> Block {
  claim result.product == @offer.product and result.power.units == @offer.lot.units * @lots

  Block { product: @offer.product, power: @offer.lot * @lots }
}

pub spec fn Order.kwh(self) -> Int { @offer.lot.units * @lots * @offer.hours }

pub spec fn Order.kw_in(self, hour: Hour, peak: PeakHours) -> Int {
  if @offer.product.delivers_in(hour, peak) { @offer.lot.units * @lots } else { 0 }
}

pub fn Order.energy(self) -> Mwh {
  claim result.units == @kwh()

  for_one_hour(@block().power) * @offer.hours
}

// Past trades can add up to any amount, so an order's cost may not fit in a Eur.
pub fn Order.cents(self) -> i128 {
  // It's within half a cent of the exact cost.
  spec exact = @offer.price.units * @kwh()
  claim exact - 500 <= result * 1000 <= exact + 500

  cost = i128(@offer.price.units) * @energy().units
  (cost + if cost < 0 { -500 } else { 500 }) / 1000
}
