import ./fixtures { block, day, portfolio_of }

test "the repeated hour is balanced twice" {
  var given = portfolio_of("2028-10", "2028-10", _ => 10)
  given.existing = [block("base 2028", 6), block("base 2028-11", 50)]
  october = of_months(given, [block("base 2028-Q4", 3)])[0]
  repeated = october.hours.filter(row => row.hour == Hour { date: day("2028-10-29"), start: 2 })
  expect repeated.map(row => (row.existing, row.proposed, row.remainder)) == [(6, 3, 1), (6, 3, 1)]
  expect Totals(october.hours)
    == Totals { forecast: 7450, existing: 4470, proposed: 2235, shortage: 745, surplus: 0 }
}

test "a surplus by day doesn't cancel a shortage by night" {
  given = portfolio_of("2028-02", "2028-02", _ => 10)
  totals = Totals(of_months(given, [block("peak 2028-02", 25)])[0].hours)
  expect totals.surplus == Mwh(252 * 15) and totals.shortage == Mwh(444 * 10)
}

test "each month is judged by existing and proposed purchases together" {
  var given = portfolio_of("2028-01", "2028-03", _ => 10)
  given.existing = [block("base 2028-Q1", 8)]
  months = of_months(given, [block("base 2028-02", 1), block("base 2028-03", 3.001)])
  expect months.map(month => month.status()) == [:under, :within, :over]
}
