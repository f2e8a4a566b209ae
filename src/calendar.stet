// Delivery hours, named as the local clock shows them.
import time { Date, YearMonth }

pub type HourOfDay = Int where 0 <= it < 24

// A full hour on the clock. 24:00 is the end of the day.
pub data ClockTime { hour: Int } where 0 <= hour <= 24

pub ClockTime is Shown {
  fn text(self) -> Text { "{@hour.zero_pad(2)}:00" }
}

pub ClockTime is FromText {
  misfit = "must be a full hour, such as 08:00"

  fn read(text: Str) -> ClockTime? {
    claim if result is some(time) {
      text.ends_with(":00") and text.bytes[..text.size - 3].parse_digits(10) == time.hour
    }

    hour = try (try text.strip_suffix(":00")).parse_digits(10)
    if hour > 24 { return none }
    ClockTime { hour: Int(hour) }
  }
}

// When the clocks go back, two hours in a row have the same name.
pub data Hour { date: Date, start: HourOfDay }

pub Hour is Shown {
  fn text(self) -> Text { "{@date} {@clock_time()}" }
}

pub fn Hour.clock_time(self) -> ClockTime { ClockTime { hour: @start } }

pub type ClockChange = skips(HourOfDay) | repeats(HourOfDay)
pub type ClockChanges = Map<Date, ClockChange>

// How many hours begin at this time on the clock, on a day with this change.
pub spec fn times_shown(start: HourOfDay, change: ClockChange?) -> Int {
  match change {
    some(:skips(skipped)) if skipped == start => 0
    some(:repeats(repeated)) if repeated == start => 2
    else => 1
  }
}

spec fn is_in_order(hours: [Hour]) -> Bool {
  every at in 1..hours.size {
    (earlier, later) = (hours[at - 1], hours[at])
    earlier.date.day < later.date.day
      or (earlier.date == later.date and earlier.start <= later.start)
  }
}

pub fn hours_of_day(date: Date, change: ClockChange?) -> List<Hour> {
  claim is_in_order(result) and every hour in result { hour.date == date }
  claim result.size == match change {
    none => 24
    some(:skips(_)) => 23
    some(:repeats(_)) => 25
  }

  claim every hour: Hour {
    result.count(listed => listed == hour)
      == if hour.date == date { times_shown(hour.start, change) } else { 0 }
  }

  var hours = List<Hour>()
  for start in 0..24 {
    invariant hours.size == match change {
      some(:skips(skipped)) if skipped < start => start - 1
      some(:repeats(repeated)) if repeated < start => start + 1
      else => start
    }

    invariant every hour: Hour {
      hours.count(listed => listed == hour)
        == if hour.date == date and hour.start < start {
          times_shown(hour.start, change)
        } else {
          0
        }
    }

    if change != :skips(start) { hours.push(Hour { date, start }) }
    if change == :repeats(start) { hours.push(Hour { date, start }) }
  }

  hours
}

// Lists a month's hours in the order in which they pass.
pub fn hours_of_month(month: YearMonth, changes: ClockChanges) -> List<Hour> {
  claim is_in_order(result)
  claim every hour: Hour {
    result.count(listed => listed == hour)
      == if hour.date.year_month() == month {
        times_shown(hour.start, changes.get(hour.date))
      } else {
        0
      }
  }

  var hours = List<Hour>()
  for days_before in 0..time.days_in_month(month.year, month.month) {
    invariant is_in_order(hours) and every hour in hours { hour.date.day <= days_before }
    invariant every hour: Hour {
      is_done = hour.date.year_month() == month and hour.date.day <= days_before
      hours.count(listed => listed == hour)
        == if is_done { times_shown(hour.start, changes.get(hour.date)) } else { 0 }
    }

    date = Date { year: month.year, month: month.month, day: days_before + 1 }
    hours.append(hours_of_day(date, changes.get(date)))
  }

  hours
}
