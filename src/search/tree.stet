// What's searched: a node for each year, which holds its quarters, which hold their months.
part of search

// If limits are to be kept, `furthest` is how far outside them the month may be left.
type Content = month(position: OpenPosition, furthest: Distance?) | parts(List<Node>)

type Node {
  content: Content,
  base: Choices,
  peak: Choices,
  least_allowed: Lots,  // Holding less than this oversells all of the period's months.
  most_useful: Lots,    // Holding more than this helps none of them.
  row: List<Score> = [],
  with_more_base: List<Score?> = [],
  survey: Survey? = none,
}

// Where a sale of base may end, for each amount of peak from `least_peak` up. The scores include
// the sale, as if it began from a holding of no lots.
type Survey { least_peak: Int, columns: List<Valleys<Score>> }

fn Node.new(
  period: Period,
  portfolio: Portfolio,
  goals: Goals,
  closest_months: [MonthBalance],
) -> Node {
  // A period looks as far as any of its months needs.
  claim match result.content {
    :month(open, _) => {
      least = result.least_allowed
      period is :month(month)
        and least == least_lots(month, portfolio, goals)
        and result.most_useful.base
          >= useful_lots(month, open, :base, -least.peak, portfolio, goals)
        and result.most_useful.peak
          >= useful_lots(month, open, :peak, -least.base, portfolio, goals)
    }
    :parts(inside) => every part in inside {
      result.most_useful.base >= part.most_useful.base
        and result.most_useful.peak >= part.most_useful.peak
        and result.least_allowed.base <= part.least_allowed.base
        and result.least_allowed.peak <= part.least_allowed.peak
    }
  }

  base = choices_of(Product { shape: :base, period }, portfolio, goals)
  peak = choices_of(Product { shape: :peak, period }, portfolio, goals)
  if portfolio.months.first_where(forecast => period == :month(forecast.month)) is some(forecast)
      and not portfolio.is_past(forecast.month) {
    position = OpenPosition(forecast, portfolio)
    least_allowed = least_lots(forecast.month, portfolio, goals)
    most_useful = Lots {
      base: useful_lots(forecast.month, position, :base, -least_allowed.peak, portfolio, goals),
      peak: useful_lots(forecast.month, position, :peak, -least_allowed.base, portfolio, goals),
    }

    furthest = closest_months.first_where(balanced => balanced.month == forecast.month)?.distance()
    return Node { content: :month(position, furthest), base, peak, least_allowed, most_useful }
  }

  // A month that's past or has no forecast gets here too. With no parts, it adds nothing to a
  // score.
  parts = period.parts().map(part => Node(part, portfolio, goals, closest_months))
  var least_allowed = Lots {}, most_useful = Lots {}
  for part in parts {
    least_allowed = least_allowed.min(part.least_allowed)
    most_useful = most_useful.max(part.most_useful)
  }

  Node { content: :parts(parts), base, peak, least_allowed, most_useful }
}

fn Node.parts(self) -> [Node] {
  match @content {
    :month(_, _) => []
    :parts(parts) => parts
  }
}

fn Node.offer_count(self) -> Int { @base.count() + @peak.count() }

// Says whether this period, or any within it, can sell a shape.
fn Node.can_sell(self, shape: Shape) -> Bool {
  claim if (if shape is :base { @base } else { @peak }).sell is not none { result }

  own = if shape is :base { @base } else { @peak }
  own.sell is not none or @parts().any(part => part.can_sell(shape))
}
