// The model for markets with too many lists to try them all.
import ../search { Goals }
import ./market { Market, Month, Outcome, Quote, Rank }
import ./spans { Span, all_years, month_span }

const zero_rank: Rank = (0, 0, 0, 0, 0, 0)

fn plus(a: Rank, b: Rank) -> Rank {
  (a.0 + b.0, a.1 + b.1, a.2 + b.2, a.3 + b.3, a.4 + b.4, a.5 + b.5)
}

// Returns the rank of a month that gets so many lots, apart from their orders and cost.
fn Market.fit(self, month: Month, base: Int, peak: Int, goals: Goals) -> Rank {
  quotes = [false, true].map(is_peak => {
    lot = @quotes.first_where(quote => quote.is_peak == is_peak)?.lot else 0
    Quote { name: "", is_peak, span: month_span(month.number), lot, price: 0, bid: 0 }
  })

  Outcome { ..Market { quotes, months: [month] }.outcome([base, peak]), orders: 0 }.rank(goals)
}

// Lists each amount of one product that can be ordered, with what it adds to a rank.
fn Market.order_ranks(self, span: Span, is_peak: Bool, goals: Goals) -> List<(Int, Rank)> {
  quote =
    @quotes.first_where(q => q.span == span and q.is_peak == is_peak) else return [(0, zero_rank)]
  alone = Market { quotes: [quote], months: @months }
  @amounts(quote, goals).map(lots => {
    outcome = alone.outcome([lots])
    (lots, Outcome { orders: outcome.orders, cost: outcome.cost }.rank(goals))
  })
}

// Returns a span's best rank for each number of base and peak lots that's held around it, from the
// most that's sold up. It tries every amount of the span's own two products on top of each.
fn Market.best_ranks(self, span: Span, goals: Goals) -> List<List<Rank>> {
  sold = @most_sold(goals)
  (bases, peaks) = (sold + @most_lots(false, goals) + 1, sold + @most_lots(true, goals) + 1)
  parts = span.parts().map(part => @best_ranks(part, goals))
  month = @months.first_where(month => month_span(month.number) == span)
  inside = List.filled_by(bases, base => List.filled_by(peaks, peak => {
    var rank: Rank = zero_rank
    if month is some(only) { rank = @fit(only, base - sold, peak - sold, goals) }
    for part in parts { rank = plus(rank, part[base][peak]) }
    rank
  }))

  (base_orders, peak_orders) = (@order_ranks(span, false, goals), @order_ranks(span, true, goals))
  List.filled_by(bases, base => List.filled_by(peaks, peak => {
    var best = inside[base][peak]
    for (more_base, base_order) in base_orders {
      row = inside.get(base + more_base) else continue
      for (more_peak, peak_order) in peak_orders {
        reached = row.get(peak + more_peak) else continue
        rank = plus(reached, plus(base_order, peak_order))
        if rank < best { best = rank }
      }
    }

    best
  }))
}

pub fn best_rank(market: Market, goals: Goals) -> Rank {
  nothing = market.most_sold(goals)
  var total: Rank = zero_rank
  for year in all_years {
    if market.months.any(month => year.has(month.number)) {
      total = plus(total, market.best_ranks(year, goals)[nothing][nothing])
    }
  }

  total
}
