import ./fixtures { month_of, period_of }

test "a period reads back as it's written" (period: Period) {
  expect Period.read("{period}") == period
}

test "other text isn't a period" {
  expect Period.read(each("", "28", "2028-", "2028-Q0", "2028-Q5", "2028-13", "2028-5", "Cal-28"))
    is none
}

test "a quarter has its three months" {
  months = month_of("2027-01").through(month_of("2029-12"))
  expect months.filter(month => period_of("2028-Q2").has(month)).map(month => "{month}")
    == ["2028-04", "2028-05", "2028-06"]
}

test "each month of a year or a quarter is in just one of its parts" {
  period = period_of(each("2028", "2028-Q1", "2028-Q2", "2028-Q3", "2028-Q4"))
  months = month_of("2027-01").through(month_of("2029-12"))
  expect months.filter(month => period.has(month)) == period.months()
  for month in months {
    expect period.parts().count(part => part.has(month)) == if period.has(month) { 1 } else { 0 }
  }
}
