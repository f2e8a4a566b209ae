// Reads the clock changes, and the forecast that has to agree with them.
import csv
import time { Date, YearMonth }
import ../calendar { ClockChanges, ClockTime, Hour }
import ../portfolio { Demand }
import ../units { Power }
import ./sheet { Sheet }

data ChangeRow { date: Date, from: ClockTime, to: ClockTime }
ChangeRow is csv.Csv

pub fn read_clock_changes(sheet: Sheet) -> ClockChanges {
  // Every row's change is kept for its date, and there are no others.
  claim if succeeds {
    every (_, row) in sheet.rows<ChangeRow>() {
      match result.get(row.date) {
        some(:skips(hour)) => row.from.hour == hour and row.to.hour == hour + 1
        some(:repeats(hour)) => row.from.hour == hour + 1 and row.to.hour == hour
        none => false
      }
    }
  }

  claim if succeeds {
    every date, _ in result {
      any (_, row) in sheet.rows<ChangeRow>() { row.date == date }
    }
  }

  var changes: ClockChanges = Map()
  for (line, row) in sheet.rows<ChangeRow>() {
    if changes.has(row.date) { fail sheet.problem_at(line, "{row.date} is listed twice") }
    changes[row.date] = match row.to.hour - row.from.hour {
      1 => :skips(row.from.hour)
      -1 => :repeats(row.to.hour)
      else => fail sheet.problem_at(line, "the clocks must move by one hour")
    }
  }

  changes
}

data ForecastRow { date: Date, hour: ClockTime, mw: Power }
ForecastRow is csv.Csv

spec fn is_copy_of(demand: [Demand], rows: [(Int, ForecastRow)]) -> Bool {
  demand.size == rows.size and every at, (_, row) in rows {
    demand[at].hour.date == row.date
      and demand[at].hour.start == row.hour.hour
      and demand[at].power == row.mw
  }
}

// The rows have to be the hours of whole months, with no gap, in the order in which they pass.
pub fn read_forecast(sheet: Sheet, changes: ClockChanges) -> List<(YearMonth, List<Demand>)> {
  claim if succeeds {
    every read_month in result {
      read_month.1.map(demand => demand.hour) == calendar.hours_of_month(read_month.0, changes)
    }
  }

  // Every row is used once and in order, with its own hour and amount, and nothing is filled in.
  claim if succeeds {
    is_copy_of(result.flat_map(read_month => read_month.1), sheet.rows<ForecastRow>())
  }

  claim if succeeds {
    result.size > 0
      and every at in 1..result.size { result[at - 1].0.months_until(result[at].0) == 1 }
      and every read_month in result { read_month.0 >= result[0].0 }
  }

  rows = sheet.rows<ForecastRow>()
  (_, first) = rows.first() else fail sheet.problem("there are no hours")
  var months = List<(YearMonth, List<Demand>)>(), month = first.date.year_month(), at = 0
  loop {
    invariant is_copy_of(months.flat_map(read_month => read_month.1), rows[..at])
    invariant if months.last() is some(latest) { latest.0.months_until(month) == 1 }

    demand = read_hours(sheet, rows[at..], calendar.hours_of_month(month, changes))
    at += demand.size
    months.push((month, demand))
    (line, _) = rows.get(at) else return months
    month = month.plus_months(1) else fail sheet.problem_at(line, "no month comes after {month}")
  }
}

fn read_hours(sheet: Sheet, rows: [(Int, ForecastRow)], hours: [Hour]) -> List<Demand> {
  claim if succeeds { result.map(demand => demand.hour) == hours }

  // Each amount stays with the hour that its row names.
  claim if succeeds {
    result.size <= rows.size and is_copy_of(result, rows[..result.size])
  }

  var demand = List<Demand>()
  for at, hour in hours {
    (line, row) =
      rows.get(at) else fail sheet.problem("it ends before {hour}, and must cover whole months")
    if row.date != hour.date or row.hour.hour != hour.start {
      advice = "List every hour of whole months in order, as the clock changes have them."
      fail sheet.problem_at(line, "expected {hour}, but found {row.date} {row.hour}. {advice}")
    }

    demand.push(Demand { hour, power: row.mw })
  }

  demand
}
