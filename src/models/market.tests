// What both models know of a case, and how they rank an order list. They work on plain numbers, in
// kW and cents, and call none of the program's code.
import ../search { Goals }
import ./spans { Span }

pub data Quote { name: Text, is_peak: Bool, span: Span, lot: Int, price: Int?, bid: Int? = none }

// Negative lots are sold.
fn Quote.hourly_cost(self, lots: Int) -> Int {
  if lots == 0 { return 0 }
  price = (if lots > 0 { @price } else { @bid }) else panic("it can't be traded that way")
  lots * @lot * price
}

// Hours that are alike are counted together, to keep the model quick.
pub data HourKind { is_peak: Bool, demand: Int, existing: Int }

pub data Month {
  number: Int,
  kinds: Map<HourKind, Int>,
  min_percent: Int,
  max_percent: Int,
  closest_distance: Int? = none,  // How far outside its limits it is without --keep-limits.
  held: [Int; 2] = [0, 0],        // Its net base and peak before any order.
}

pub data Market {
  quotes: List<Quote>,
  months: List<Month>,
  top_mw: Int = 3,
  short_mw: Int = 0,  // No holding is further below zero than this.
}

pub data Outcome {
  mismatch: Int = 0,
  orders: Int,
  cost: Int = 0,
  flagged: Int = 0,
  distance: Int = 0,  // The energy outside the limits, in hundredths of a kWh.
  worsened: Int = 0,  // The months that are further outside than in the closest plan.
  oversold: Int = 0,  // The holdings that end below zero, and lower than they were.
}

pub type Rank = (Int, Int, Int, Int, Int, Int)

pub fn Outcome.rank(self, goals: Goals) -> Rank {
  flagged = if goals.keep_limits { @flagged } else { 0 }
  (@oversold, @worsened, flagged, @mismatch + goals.min_gain.units * @orders, @orders, @cost)
}

pub fn Market.outcome(self, lots: [Int]) -> Outcome {
  var outcome = Outcome { orders: lots.count(n => n != 0) }
  for month in @months {
    var held = month.held
    for q, quote in @quotes {
      if quote.span.has(month.number) {
        held[if quote.is_peak { 1 } else { 0 }] += lots[q] * quote.lot
      }
    }

    for shape, left in held {
      if left < 0 and left < month.held[shape] { outcome.oversold += 1 }
    }

    var bought = 0, forecast = 0
    for kind, hours in month.kinds {
      var supply = kind.existing
      for q, quote in @quotes {
        if quote.span.has(month.number) and (kind.is_peak or not quote.is_peak) {
          supply += lots[q] * quote.lot
          outcome.cost += quote.hourly_cost(lots[q]) * hours
        }
      }

      outcome.mismatch += (kind.demand - supply).abs() * hours
      bought += supply * hours
      forecast += kind.demand * hours
    }

    is_within = forecast * month.min_percent <= bought * 100 <= forecast * month.max_percent
    if not is_within { outcome.flagged += 1 }

    nearest = (bought * 100).clamp(forecast * month.min_percent, forecast * month.max_percent)
    distance = (bought * 100 - nearest).abs()
    outcome.distance += distance
    if month.closest_distance is some(closest) and distance > closest { outcome.worsened += 1 }
  }

  outcome
}

// Returns more lots than could be needed. No demand is above `top_mw`, and no lot is below
// 1 MW, but a lower limit may ask for more. Peak may have only a quarter of the hours, and so take
// four times as many to reach it.
pub fn Market.most_lots(self, is_peak: Bool, goals: Goals) -> Int {
  percent = if goals.keep_limits { @months.map(month => month.min_percent).max() else 0 } else { 0 }
  times = if is_peak and goals.keep_limits { 4 } else { 1 }
  max(@top_mw, (@top_mw * percent * times).ceil_div(100)) + @short_mw * (times + 1) + 1
}

// Returns more lots than any month holds, if any may be sold.
pub fn Market.most_sold(self, goals: Goals) -> Int {
  held = @months.map(month => max(month.held[0], month.held[1])).max() else 0
  if goals.sell { max(held, 0) / 1000 + 1 } else { 0 }
}

// Lists the amounts of one product that lead from any holding within those bounds to any other.
pub fn Market.amounts(self, quote: Quote, goals: Goals) -> List<Int> {
  reach = @most_lots(quote.is_peak, goals) + @most_sold(goals)
  least = if goals.sell and quote.bid is not none { -reach } else { 0 }
  most = if quote.price is none { 0 } else { reach }
  List.filled_by(most - least + 1, at => least + at)
}
