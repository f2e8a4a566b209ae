// How order lists are ranked, and what each order adds to that.
part of search

// Lower is better, and each field only breaks the ties of those before it.
data Score { breaches: Int = 0, mismatch: Mwh = 0, orders: Int = 0, cost: ExactCost = 0 }
Score is Ordered

fn Score.plus(self, other: Score) -> Score {
  Score {
    breaches: @breaches + other.breaches,
    mismatch: @mismatch + other.mismatch,
    orders: @orders + other.orders,
    cost: @cost + other.cost,
  }
}

// A month that's further outside than it may be counts for more than a whole year of breaches. So
// no list that has one beats the closest list, which has none.
fn breaches_at(distance: Distance, furthest: Distance) -> Int {
  if distance > furthest { 13 } else if distance > 0 { 1 } else { 0 }
}

// A month that sells more than it holds counts for more than a whole year of those. So no list that
// has one beats ordering nothing.
const oversold = Score { breaches: 13 * 13 }

// An offer, and what ordering it adds to a score.
data Choice { offer: Offer, per_order: Score, lot_cost: ExactCost }

// Returns the better of `as_is` and ordering some lots. It's called for each holding in turn, from
// the largest for a purchase and from the smallest for a sale. `with_more` carries the best score
// that an order can reach, if there's room for one.
fn Choice.best(self, as_is: Score, edit with_more: Score?) -> Score {
  if with_more is some(ordered) and ordered < as_is {
    with_more = ordered.plus(Score { cost: @lot_cost })
    return ordered
  }

  var reached = as_is.plus(@per_order)
  if with_more is some(ordered) and ordered < reached { reached = ordered }
  with_more = reached.plus(Score { cost: @lot_cost })
  as_is
}

// The ways in which one product can be traded.
data Choices { buy: Choice?, sell: Choice? }

fn Choices.count(self) -> Int { [@buy, @sell].count(choice => choice is not none) }

// In the search, a negative number of lots is a sale.
fn Choices.for_lots(self, lots: Int) -> Choice? {
  if lots < 0 { @sell } else { @buy }
}

// Returns none if that many lots can't be ordered.
fn order_score(choices: Choices, lots: Int) -> Score? {
  claim (result is none)
    == ((lots > 0 and choices.buy is none) or (lots < 0 and choices.sell is none))

  if lots == 0 { return Score {} }
  chosen = try choices.for_lots(lots)
  chosen.per_order.plus(Score { cost: chosen.lot_cost * lots.abs() })
}

fn choices_of(product: Product, portfolio: Portfolio, goals: Goals) -> Choices {
  Choices {
    buy: choice_of(product, :buy, portfolio, goals),
    sell: if goals.sell { choice_of(product, :sell, portfolio, goals) } else { none },
  }
}

fn choice_of(product: Product, side: Side, portfolio: Portfolio, goals: Goals) -> Choice? {
  offer = try orders.offer_for(product, side, portfolio)
  per_order = Score { mismatch: goals.min_gain, orders: 1 }
  Choice { offer, per_order, lot_cost: offer.exact_lot_cost() }
}
