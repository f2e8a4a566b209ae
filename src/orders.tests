import ./fixtures { asking, bidding, block, portfolio_of, product }
import ./money { Cents }
import ./portfolio { Prices }
import ./units { EurPerMwh }

test "a product needs a price, and a forecast for all of its months" {
  var given = portfolio_of("2028-02", "2028-06", _ => 10)
  for name in ["base 2028", "base 2028-Q1", "base 2028-Q2", "base 2028-07"] {
    given.prices[product(name)] = asking(80)
  }

  expect offer_for(product("base 2028-Q2"), :buy, given)?.hours == 91 * 24
  expect offer_for(
    product(each("base 2028", "base 2028-Q1", "base 2028-07", "peak 2028-Q2")),
    :buy,
    given,
  ) is none
}

test "an order's cost counts the short day, and is rounded once" {
  var given = portfolio_of("2028-03", "2028-03", _ => 10)
  given.definitions.base_lot = 0.1
  given.prices[product("base 2028-03")] = asking(80.05)
  offer = offer_for(product("base 2028-03"), :buy, given) else panic("it has a price")
  order = Order { offer, lots: 3 }
  expect order.energy() == 222.9     // 0.3 MW for 743 hours
  expect order.cents() == 1_784_315  // from 17,843.145 EUR
}

test "a peak order has the peak hours, and half a cent is rounded away from zero" {
  var given = portfolio_of("2028-02", "2028-03", _ => 10)
  given.definitions.peak_lot = 0.125
  (price, cost) = each((EurPerMwh(0.01), Cents(32)), (EurPerMwh(-0.01), Cents(-32)))
  given.prices[product("peak 2028-02")] = asking(price)
  offer = offer_for(product("peak 2028-02"), :buy, given) else panic("it has a price")
  order = Order { offer, lots: 1 }
  expect (offer.hours, order.energy(), order.cents()) == (21 * 12, 31.5, cost)
}

test "a sale needs a bid, and a forecast for all of its months" {
  var given = portfolio_of("2028-02", "2028-03", _ => 10)
  given.prices[product("base 2028-02")] = asking(80)
  given.prices[product("base 2028-Q1")] = bidding(80)
  expect offer_for(product(each("base 2028-02", "base 2028-Q1")), :sell, given) is none
}

test "a sale has negative power and energy, and costs minus its bid for each MWh" {
  var given = portfolio_of("2028-03", "2028-03", _ => 10)
  given.definitions.base_lot = 0.1
  given.prices[product("base 2028-03")] = Prices { ask: 99, bid: 80.05 }
  offer = offer_for(product("base 2028-03"), :sell, given) else panic("it has a bid")
  order = Order { offer, lots: 3 }
  expect order.block() == block("base 2028-03", -0.3)
  expect order.energy() == -222.9 and order.cents() == -1_784_315
}

test "whole lots of a month's own net holding can be sold, if a bid covers the month" {
  var given = portfolio_of("2028-01", "2028-04", _ => 10)
  given.definitions.peak_lot = 0.5
  given.existing = [
    block("base 2028", 2.5),
    block("base 2028-02", -0.501),
    block("base 2028-03", -4),
    block("peak 2028-03", 7),
  ]
  for name in ["base 2028", "base 2028-Q1", "peak 2028-Q1"] {
    given.prices[product(name)] = bidding(80)
  }

  expect given.months.map(forecast => sellable_lots(:base, forecast.month, given)) == [2, 1, 0, 0]
  expect given.months.map(forecast => sellable_lots(:peak, forecast.month, given)) == [0, 0, 14, 0]
}

test "a list oversells if any one month can't cover it" {
  var given = portfolio_of("2028-01", "2028-03", _ => 10)
  given.existing = [block("base 2028", 5), block("base 2028-03", -3), block("peak 2028", -1)]
  given.prices[product("base 2028-Q1")] = bidding(80)
  offer = offer_for(product("base 2028-Q1"), :sell, given) else panic("it has a bid")
  expect not oversells([Order { offer, lots: 2 }], given)
  expect oversells([Order { offer, lots: 3 }], given)
}
