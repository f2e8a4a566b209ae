import ./fixtures { month_of, period_of, portfolio_of }

test "a period has begun if any of its months is before the first that can be traded" {
  whole = portfolio_of("2027-01", "2028-02", _ => 10)
  from_february = whole.starting(month_of("2028-02"))
  for name in ["2027", "2027-12", "2028", "2028-Q1", "2028-01"] {
    expect from_february.has_begun(period_of(name)) and not whole.has_begun(period_of(name))
  }

  for name in ["2028-02", "2028-03", "2028-Q2", "2029-01", "2029"] {
    expect not from_february.has_begun(period_of(name))
  }
}
