import ./calendar
import ./fixtures { block, day, german_changes, month_of, peak_between, product, weekday_peak }

fn hours_delivered(name: Str, peak: PeakHours) -> Int {
  months = month_of("2027-12").through(month_of("2029-01"))
  hours = months.flat_map(month => calendar.hours_of_month(month, german_changes()))
  wanted = product(name)
  hours.count(hour => wanted.delivers_in(hour, peak))
}

test "base delivers in every hour of its period" {
  expect hours_delivered("base 2028", weekday_peak()) == 366 * 24
  expect hours_delivered("base 2028-Q1", weekday_peak()) == 91 * 24 - 1
  expect hours_delivered("base 2028-10", weekday_peak()) == 31 * 24 + 1
}

test "peak delivers for twelve hours of each weekday" {
  expect hours_delivered("peak 2028", weekday_peak()) == 260 * 12
  expect hours_delivered("peak 2028-02", weekday_peak()) == 21 * 12
}

test "peak hours that span a clock change lose or gain the hour" {
  nights = peak_between(1, 4, last_weekday: 7)
  expect hours_delivered("peak 2028-03", nights) == 31 * 3 - 1
  expect hours_delivered("peak 2028-10", nights) == 31 * 3 + 1
}

test "overlapping blocks add up, and peak runs from 08:00 to 20:00" {
  held = [block("base 2028", 10), block("base 2028-Q2", 5), block("peak 2028-03", 0.5)]
  friday = [7, 8, 19, 20].map(start => Hour { date: day("2028-03-31"), start })
  expect friday.map(hour => delivery(held, hour, weekday_peak())) == [10, 10.5, 10.5, 10]
  expect delivery(held, Hour { date: day("2028-04-01"), start: 12 }, weekday_peak()) == 15
}
