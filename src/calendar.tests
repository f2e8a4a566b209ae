import ./fixtures { day, german_changes, month_of }

test "the clocks skip an hour in spring, and repeat it in autumn" {
  spring = hours_of_day(day("2028-03-26"), :skips(2)).map(hour => hour.start)
  autumn = hours_of_day(day("2028-10-29"), :repeats(2)).map(hour => hour.start)
  expect spring.size == 23 and spring[..4] == [0, 1, 3, 4]
  expect autumn.size == 25 and autumn[..5] == [0, 1, 2, 2, 3]
}

test "the months of a leap year have their hours" {
  months = month_of("2028-01").through(month_of("2028-12"))
  expect months.map(month => hours_of_month(month, german_changes()).size)
    == [744, 696, 743, 720, 744, 720, 744, 744, 720, 745, 720, 744]
}

test "a month's hours are in order" {
  names = hours_of_month(month_of("2028-10"), german_changes()).map(hour => "{hour}")
  expect names.is_sorted()
  expect names[0] == "2028-10-01 00:00" and names[744] == "2028-10-31 23:00"
}

test "only a full hour of the day is read as a clock time" {
  expect ClockTime.read(each("25:00", "02:30", "2", ":00", "-1:00")) is none
}
