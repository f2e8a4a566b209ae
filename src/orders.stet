// What's on offer for a forecast, and what an order for it delivers and costs.
import ./blocks { Block, Product }
import ./portfolio { Portfolio }
import ./units { Eur, LotSize, Mwh, Price, for_one_hour }

pub data Offer { product: Product, lot: LotSize, price: Price, hours: Int }

// In thousandths of a cent, which needs no rounding.
pub fn Offer.exact_lot_cost(self) -> i128 { i128(@lot.units) * @hours * @price.units }

pub spec fn is_on_offer(offer: Offer, portfolio: Portfolio) -> Bool {
  portfolio.prices.get(offer.product) == offer.price
    and offer.lot == portfolio.definitions.lot(offer.product.shape)
    and portfolio.has_forecast_for(offer.product.period)
}

// A product can be bought if it has a price, and there's a forecast for all of its months.
pub fn offer_for(product: Product, portfolio: Portfolio) -> Offer? {
  claim if result is some(offer) { offer.product == product and is_on_offer(offer, portfolio) }
  claim (result is not none)
    == (portfolio.prices.has(product) and portfolio.has_forecast_for(product.period))

  price = try portfolio.prices.get(product)
  if not portfolio.has_forecast_for(product.period) { return none }
  lot = portfolio.definitions.lot(product.shape)
  Offer { product, lot, price, hours: delivery_hours(product, portfolio) }
}

fn delivery_hours(product: Product, portfolio: Portfolio) -> Int {
  peak = portfolio.definitions.peak_hours
  portfolio.months.sum(
    month => month.demand.count(demand => product.delivers_in(demand.hour, peak))
  )
}

pub type LotCount = Int where it >= 1
pub data Order { offer: Offer, lots: LotCount }

pub fn Order.block(self) -> Block {
  claim result.product == @offer.product and result.power.units == @offer.lot.units * @lots

  Block { product: @offer.product, power: @offer.lot * @lots }
}

pub fn Order.energy(self) -> Mwh { for_one_hour(@block().power) * @offer.hours }

pub fn Order.cost(self) -> Eur {
  Eur.units(@offer.price.units).mul(@energy(), :half_up)
    else panic("the ranges of Power and Price keep a year's cost in range")
}
