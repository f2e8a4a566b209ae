import random
import ./fixtures {
  asking, bidding, block, peak_between, period_of, portfolio_of, product, weekday_peak,
}
import ./portfolio { Prices }
import ./units { Mw, Power }

// Offers all 34 products of 2028 at one price.
fn with_all_prices(take given: Portfolio) -> Portfolio {
  quarters = period_of("2028").parts()
  for period in quarters + quarters.flat_map(quarter => quarter.parts()) + [period_of("2028")] {
    for shape in Shape.all { given.prices[Product { shape, period }] = asking(80) }
  }

  given
}

fn planned(given: Portfolio, goals: Goals = Goals {}) -> List<Text> {
  best_orders(given, goals).map(order => {
    "{if order.offer.side is :sell { -order.lots } else { order.lots }} {order.offer.product}"
  })
}

fn may_take_minutes(given: Portfolio, goals: Goals) -> Bool {
  steps_to_draft(given, goals) > steps_in_half_minute
}

test "steady demand takes two yearly orders, even if the quarters are cheaper" {
  var given = with_all_prices(
    portfolio_of("2028-01", "2028-12", hour => if weekday_peak().has(hour) { 14 } else { 10 })
  )
  given.prices[product("base 2028")] = asking(99)
  expect planned(given) == ["10 base 2028", "4 peak 2028"]
}

test "years, quarters and months are stacked" {
  given = portfolio_of("2028-01", "2028-12", hour => match hour.date.month {
    1 => 17
    2 | 3 => 15
    else => 10
  })

  expect planned(with_all_prices(given)) == ["10 base 2028", "5 base 2028-Q1", "2 base 2028-01"]
}

test "a month may take over a thousand lots of both shapes" {
  var given =
    portfolio_of("2028-02", "2028-02", hour => if weekday_peak().has(hour) { 2700 } else { 1200 })
  given.prices[product("base 2028-02")] = asking(96.25)
  given.prices[product("peak 2028-02")] = asking(119.35)
  expect planned(given) == ["1200 base 2028-02", "1500 peak 2028-02"]
}

// The demand is just what some orders deliver, and only their products are on offer. So no other
// list fits it exactly, and no model is needed.
test "a large exact fit is found, for either shape and any stack of years, quarters and months" {
  set_time_limit(120s)
  shape = each(Shape.all)
  (year, quarter, month) = (each(0, 70_001), each(0, 66_003), each(0, 68_007))

  // Most parts need more than the period around them, whose amount is then only right if it allows
  // for their orders.
  levels = [
    ("2028", year),
    ("2028-Q2", quarter),
    ("2028-Q3", quarter),
    ("2028-Q4", quarter),
    ("2028-10", month),
    ("2028-11", month),
  ]
  wanted = levels.filter(((_, lots)) => lots > 0)
  stack = wanted.map(((period, lots)) => block("{shape.name} {period}", Mw(lots)))
  var given =
    portfolio_of("2028-01", "2028-12", hour => blocks.delivery(stack, hour, weekday_peak()))
  for bought in stack { given.prices[bought.product] = asking(80) }
  expect planned(given) == wanted.map(((period, lots)) => "{lots} {shape.name} {period}")
}

test "a lower limit is reached by any one product, even if that takes thousands of lots" {
  set_time_limit(120s)
  name = "{each("base", "peak")} {each("2028", "2028-Q1", "2028-02")}"
  var given = portfolio_of("2028-01", "2028-12", hour => if hour.start == 12 { 240_000 } else { 0 })
  given.definitions.peak_hours = peak_between(8, 20, last_weekday: 7)
  for edit month in given.months { month.limits = coverage.Limits { min: 0, max: 110 } }
  given.months[1].limits = coverage.Limits { min: 90, max: 110 }
  given.prices[product(name)] = asking(80)
  lots = if name.starts_with("base") { 9000 } else { 18_000 }  // 90% of a mean of 10,000 MW
  expect planned(given, Goals { keep_limits: true }) == ["{lots} {name}"]
}

test "price decides between lists that are as good and as short" {
  var given = with_all_prices(portfolio_of("2028-01", "2028-03", hour => match hour.date.month {
    1 => 12
    2 => 11
    else => 10
  }))

  given.prices[product("base 2028-Q1")] = asking(79.99)
  expect planned(given) == ["10 base 2028-Q1", "2 base 2028-01", "1 base 2028-02"]
  given.prices[product("base 2028-Q1")] = asking(80.01)
  expect planned(given) == ["12 base 2028-01", "11 base 2028-02", "10 base 2028-03"]
}

test "nothing is ordered if it would only turn shortage into as much surplus, or add surplus" {
  var given = with_all_prices(portfolio_of("2028-01", "2028-12", _ => 10))
  given.existing = [block("base 2028", each(9.5, 10, 30))]
  given.prices[product("base 2028")] = asking(-5)
  expect planned(given).is_empty()
}

test "what only has a bid isn't bought, and doesn't lengthen the search" {
  var given = portfolio_of("2028-02", "2028-03", _ => 50_000)
  given.prices[product("base 2028-02")] = asking(80)
  given.prices[product("base 2028-03")] = bidding(80)
  given.prices[product("peak 2028-03")] = bidding(80)
  expect not may_take_minutes(given, Goals {})
  expect planned(given) == ["50000 base 2028-02"]
}

test "a rare spike isn't bought" {
  given = portfolio_of("2028-02", "2028-02", hour => if hour.start == 12 { 1_000_000 } else { 3 })
  expect planned(with_all_prices(given)) == ["3 base 2028-02"]
}

test "a forecast may run into another year" {
  var given = portfolio_of("2027-12", "2028-03", _ => 5)
  given.prices[product("base 2027-12")] = asking(80)
  expect planned(with_all_prices(given)) == ["5 base 2027-12", "5 base 2028-Q1"]
}

test "keeping the limits may take more than the best fit would" {
  var given = portfolio_of("2028-02", "2028-02", hour => if hour.start == 12 { 171 } else { 3 })
  given.prices[product("base 2028-02")] = asking(80)
  expect planned(given) == ["3 base 2028-02"]
  expect planned(given, Goals { keep_limits: true }) == ["9 base 2028-02"]  // 90% of a mean of 10
}

test "one more lot is bought if a lower limit is missed by a kilowatt-hour" {
  var given = portfolio_of("2028-02", "2028-02", hour => if hour.start == 12 { 171 } else { 3 })
  given.months[0].demand[0].power = 3.001
  given.prices[product("base 2028-02")] = asking(80)
  expect planned(given, Goals { keep_limits: true }) == ["10 base 2028-02"]
}

test "two months aren't ruined to bring one within its limits" {
  var given =
    portfolio_of("2028-04", "2028-06", hour => if hour.date.month == 4 { 20 } else { 10.5 })
  for edit month in given.months { month.limits = coverage.Limits { min: 97, max: 103 } }
  given.prices[product("base 2028-Q2")] = asking(68.75)
  expect planned(given, Goals { keep_limits: each(false, true) }) == ["11 base 2028-Q2"]
}

test "a month isn't taken outside its limits to bring two within theirs" {
  var given = portfolio_of("2028-04", "2028-06", hour => {
    if hour.date.month > 4 and hour.start == 12 { 171 } else { 3 }
  })

  given.prices[product("base 2028-Q2")] = asking(68.75)
  expect planned(given, Goals { keep_limits: true }) == ["3 base 2028-Q2"]
}

test "two months are brought within their limits while a third only comes nearer" {
  var given = portfolio_of("2028-10", "2028-12", hour => {
    if hour.start != 12 { 3 } else if hour.date.month < 12 { 171 } else { 411 }
  })

  given.prices[product("base 2028-Q4")] = asking(91.2)
  expect planned(given, Goals { keep_limits: true }) == ["9 base 2028-Q4"]
}

// One lot of 4 MW would bring June within its limits, and take April from about 2 MW under to about
// 2 MW over.
fn rescue_with(first_hour: Power) -> List<Text> {
  var given = portfolio_of("2028-04", "2028-06", hour => match hour.date.month {
    4 => 2
    5 => 0
    else => 4
  })

  given.definitions.base_lot = 4
  given.prices[product("base 2028-Q2")] = asking(80)
  given.months[0].demand[0].power = first_hour
  given.months[1].demand[0].power = 3000
  given.months[1].limits = coverage.Limits { min: 0, max: 1000 }
  expect planned(given).is_empty()
  planned(given, Goals { keep_limits: true })
}

test "a month may cross its limits and be as far outside, but no further" {
  expect rescue_with(first_hour: each(2, 2.001)) == ["1 base 2028-Q2"]
  expect rescue_with(first_hour: 1.999).is_empty()
}

test "a long search is foreseen, and one shape alone is quick" {
  var given = portfolio_of("2028-02", "2028-02", _ => 50_000)
  expect may_take_minutes(with_all_prices(given), Goals {})
  given.prices[product("base 2028-02")] = asking(80)
  expect not may_take_minutes(given, Goals {})
  expect planned(given) == ["50000 base 2028-02"]
}

// This search takes over a minute.
test "a long search is foreseen when all the products are on offer" {
  var given =
    portfolio_of("2028-01", "2028-12", hour => if weekday_peak().has(hour) { 1700 } else { 1300 })
  given.definitions.base_lot = 0.1
  given.definitions.peak_lot = 0.1
  expect may_take_minutes(with_all_prices(given), Goals {})
}

const selling = Goals { sell: true }

fn with_all_bids(take given: Portfolio) -> Portfolio {
  var market = with_all_prices(given)
  for listed in market.prices.keys() { market.prices[listed] = Prices { ask: 80, bid: 79 } }
  market
}

test "June is sold out of a year that's held, or that the same list buys, but only on request" {
  var given = with_all_bids(portfolio_of("2028-01", "2028-12", hour => if hour.date.month == 6 {
    4
  } else {
    10
  }))

  expect planned(given, selling) == ["10 base 2028", "-6 base 2028-06"]
  given.existing = [block("base 2028", 10)]
  expect planned(given, selling) == ["-6 base 2028-06"]
  expect planned(given).is_empty()
}

test "no more is sold than is held, and one shape never covers a sale of the other" {
  var given = portfolio_of("2028-02", "2028-02", _ => 0)
  (shape, other) = each(("base", "peak"), ("peak", "base"))
  given.definitions.peak_hours = peak_between(0, 20, last_weekday: 7)
  given.existing = [block("{shape} 2028", 2.999), block("{other} 2028", 10)]
  given.prices[product("{shape} 2028-02")] = bidding(80)
  expect planned(given, selling) == ["-2 {shape} 2028-02"]
}

test "a holding that's below zero needn't be made good, but may not end lower" {
  var given = portfolio_of("2028-04", "2028-06", hour => if hour.date.month == 6 { 0 } else { 3 })
  given.existing = [block("base 2028-Q2", 10), block("base 2028-06", -10.25)]
  given.prices[product("base 2028-Q2")] = bidding(69)
  expect planned(given, selling).is_empty()
  given.prices[product("base 2028-06")] = asking(72)
  expect planned(given, selling) == ["-7 base 2028-Q2", "7 base 2028-06"]
}

test "peak is bought in place of base, though no hour is short" {
  var given =
    portfolio_of("2028-02", "2028-02", hour => if weekday_peak().has(hour) { 10 } else { 2 })
  given.existing = [block("base 2028", 10)]
  expect planned(with_all_bids(given), selling) == ["-8 base 2028-02", "8 peak 2028-02"]
}

test "nothing is traded just for a profit" {
  var given = with_all_bids(portfolio_of("2028-01", "2028-12", _ => 10))
  given.existing = [block("base 2028", 10)]
  given.prices[product("base 2028")] = each(asking(1), bidding(1000))
  expect planned(given, selling).is_empty()
}

test "a long search is foreseen for a large holding, if it may be sold" {
  var given = with_all_bids(portfolio_of("2028-02", "2028-02", _ => 1))
  given.existing = [block("base 2028", 50_000), block("peak 2028", 50_000)]
  expect may_take_minutes(given, selling) and not may_take_minutes(given, Goals {})
}

test "the passes that look for sales count towards a long search" {
  given = with_all_bids(portfolio_of("2028-01", "2028-12", _ => 5000))
  expect may_take_minutes(given, selling) and not may_take_minutes(given, Goals {})
}

// As above, only the one list fits. Each product can only be traded in the way that's needed.
test "a large exact fit is found for any mix of purchases and sales" {
  set_time_limit(120s)
  shape = each(Shape.all)
  (year, quarter, month) = (each(20_001, -20_001), each(16_003, -16_003), each(18_007, -18_007))
  wanted = [
    ("2028", year),
    ("2028-Q2", quarter),
    ("2028-Q3", quarter),
    ("2028-Q4", quarter),
    ("2028-10", month),
    ("2028-11", month),
  ]
  stack = wanted.map(((period, lots)) => block("{shape.name} {period}", Mw(lots)))
  held = block("{shape.name} 2028", 54_011)  // Three sales use all of it.
  var given = portfolio_of("2028-01", "2028-12", hour => {
    blocks.delivery(stack + [held], hour, weekday_peak())
  })

  given.existing = [held]
  for traded in stack {
    given.prices[traded.product] = if traded.power < 0 { bidding(80) } else { asking(80) }
  }

  expect planned(given, selling) == wanted.map(((period, lots)) => "{lots} {shape.name} {period}")
}

test "an upper limit is reached by selling, even at more mismatch" {
  var given = portfolio_of("2028-02", "2028-02", hour => if hour.start < 6 { 0 } else { 20 })
  given.existing = [block("base 2028", 20)]
  given.prices[product("base 2028-02")] = bidding(80)
  expect planned(given, selling).is_empty()
  expect planned(given, Goals { keep_limits: true, sell: true }) == ["-4 base 2028-02"]
}

// The search as it is before any narrowing.
fn whole_years(given: Portfolio, goals: Goals, closest_months: [MonthBalance]) -> List<Node> {
  years_of(given).map(year => Node(year, given, goals, closest_months))
}

// The forecast has December 2027 to April 2028, and trading may start in any of its months.
test "no price or bid that isn't considered adds a step to the search" {
  var rng = random.new(each(0..40))
  goals = Goals { keep_limits: each(false, true), sell: each(false, true) }
  var given = portfolio_of("2027-12", "2028-04", _ => 100)
  given.existing = [block("base 2028", 20), block("peak 2028", 10)]
  from = given.months[rng.below(5)].month
  var with_more = given.starting(from), without = given.starting(from)
  for period in ["2027-Q4", "2027-12", "2028", "2028-Q1", "2028-02", "2028-Q2", "2028-04", "2029"] {
    for shape in Shape.all {
      if rng.chance(0.7) { continue }
      listed = product("{shape.name} {period}")
      prices = [asking(80), bidding(79), Prices { ask: 80, bid: 79 }][rng.below(3)]
      with_more.prices[listed] = prices
      if listed.period.months().all(month => from <= month <= given.months[4].month) {
        without.prices[listed] = prices
      }
    }
  }

  expect search_steps(whole_years(with_more, goals, closest_months: []))
    == search_steps(whole_years(without, goals, closest_months: []))
}

// A quarter with uneven load and a short peak, where lists often tie. One shape may have lots so
// small that the quick search has to use larger ones.
fn uneven_quarter(seed: Int) -> Portfolio {
  var rng = random.new(seed)
  levels = List.filled_by(12, _ => 2 + rng.below(1 + rng.below(12)))
  var given = portfolio_of(
    "2028-01",
    "2028-03",
    hour => Mw(levels[4 * (hour.date.month - 1) + hour.start / 6]),
  )
  lots: List<(LotSize, LotSize)> = [(1, 1), (3, 0.5), (1, 0.1), (0.02, 4)]
  (base_lot, peak_lot) = lots[rng.below(4)]
  peak_hours = peak_between([8, 17, 19][rng.below(3)], 20, last_weekday: 5)
  given.definitions = Definitions { base_lot, peak_lot, peak_hours }
  given.existing = [
    block("base 2028", Mw(rng.below(3))),
    block("base 2028-02", Mw([0, 0, -3, 9][rng.below(4)])),
    block("peak 2028", Mw([0, 1, 12][rng.below(3)])),
  ]

  for period in ["2028-Q1", "2028-01", "2028-02", "2028-03"] {
    for shape in Shape.all {
      if rng.chance(0.3) { continue }
      given.prices[product("{shape.name} {period}")] =
        [asking(80), asking(80), bidding(80), Prices { ask: 80, bid: 80 }][rng.below(4)]
    }
  }

  for edit month in given.months {
    (min, max) = [(90, 110), (97, 103), (100, 101), (120, 150), (0, 80)][rng.below(5)]
    month.limits = coverage.Limits { min: coverage.Percent(min), max: coverage.Percent(max) }
  }

  given
}

test "neither narrowing nor skipping the second search changes an order, even among ties" {
  set_time_limit(120s)
  goals = Goals { keep_limits: true, sell: each(false, true), min_gain: each(0, 100) }
  var narrowed = 0
  for seed in 0..200 {
    given = uneven_quarter(seed)
    draft = Draft(given, goals)
    whole = whole_years(given, goals, balance.with_orders(given, draft.closest))
    if 0 < draft.steps_to_finish() < search_steps(whole) { narrowed += 1 }
    expect (seed, draft.finish()) == (seed, search(whole, given.definitions))
  }

  expect narrowed >= 50
}

// April has no product, and so is flagged whatever is ordered.
test "a short peak doesn't lengthen the second search if base can mend the limits" {
  var given = portfolio_of("2028-02", each("2028-03", "2028-04"), hour => if hour.start < 18 {
    400
  } else {
    500
  })

  given.definitions.peak_hours = peak_between(each(17, 19), 20, last_weekday: 5)
  for edit month in given.months { month.limits = coverage.Limits { min: 97, max: 103 } }
  for name in ["base 2028-02", "peak 2028-02", "base 2028-03", "peak 2028-03"] {
    given.prices[product(name)] = asking(80)
  }

  goals = Goals { keep_limits: true }
  expect 0 < Draft(given, goals).steps_to_finish() < 2 * steps_to_draft(given, goals)
}
