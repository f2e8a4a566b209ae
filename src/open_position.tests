import ./balance { MonthBalance, Totals }
import ./coverage { Limit }
import ./fixtures { block, portfolio_of }
import ./units { Power }

type Small = Power where it <= 20

// October, whose demand goes round `pattern`, and which may already be overbought.
fn october(pattern: [Small; 5], bought: Small) -> Portfolio {
  var given = portfolio_of("2028-10", "2028-10", hour => pattern[(hour.date.day + hour.start) % 5])
  given.existing = [block("peak 2028", bought), block("base 2028-Q4", 1)]
  given
}

fn balanced(given: Portfolio, base: Mw, peak: Mw) -> MonthBalance {
  balance.of_months(given, [block("base 2028-10", base), block("peak 2028-10", peak)])[0]
}

fn mismatch_by_hour(given: Portfolio, base: Mw, peak: Mw) -> Mwh {
  Totals(balanced(given, base, peak).hours).mismatch()
}

test "a fit agrees with the hourly balance" (pattern: [Small; 5], bought: Small, base: Small) {
  given = october(pattern, bought)
  var fits = List<Fit>()
  run = Run { base, first_peak: 0.5, peak_lot: 2.5, size: 6 }
  OpenPosition(given.months[0], given).each_fit(run, (_, fit) => fits.push(fit))

  peaks: List<Mw> = [0.5, 3, 5.5, 8, 10.5, 13]
  expect fits.map(fit => fit.mismatch) == peaks.map(peak => mismatch_by_hour(given, base, peak))
  expect fits.map(fit => fit.bought)
    == peaks.map(peak => Totals(balanced(given, base, peak).hours).bought())
}

test "more than is useful adds mismatch" (pattern: [Small; 5], bought: Small, more: Small) {
  given = october(pattern, bought)
  position = OpenPosition(given.months[0], given)
  sold: Mw = each(0, 7.5)
  other = more - sold
  (base, peak) = (position.most_useful(:base, sold), position.most_useful(:peak, sold))
  expect mismatch_by_hour(given, base + 0.001, other) > mismatch_by_hour(given, base, other)
  expect mismatch_by_hour(given, other, peak + 0.001) > mismatch_by_hour(given, other, peak)
}

test "what's enough for the lower limit is just enough" (pattern: [Small; 5], min: Limit) {
  var given = october(pattern, bought: 0.5)
  given.months[0].limits = Limits { min, max: 1000 }
  position = OpenPosition(given.months[0], given)
  sold: Mw = each(0, 0.4)
  (base, peak) = (position.enough_for_limit(:base, sold), position.enough_for_limit(:peak, sold))
  expect balanced(given, base, -sold).status() != :under
  expect balanced(given, -sold, peak).status() != :under
  expect base == 0 or balanced(given, base - 0.001, -sold).status() == :under
  expect peak == 0 or balanced(given, -sold, peak - 0.001).status() == :under
}
