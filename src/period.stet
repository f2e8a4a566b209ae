// The standard delivery periods, written 2028, 2028-Q2 and 2028-05.
import time { YearMonth }

pub type Quarter = Int where 1 <= it <= 4
pub type Period = year(time.Year) | quarter(time.Year, Quarter) | month(YearMonth)

pub Period is Shown {
  fn text(self) -> Text {
    match self {
      :year(year) => year.zero_pad(4)
      :quarter(year, quarter) => "{year.zero_pad(4)}-Q{quarter}"
      :month(month) => "{month}"
    }
  }
}

pub Period is FromText {
  misfit = "must be written like 2028, 2028-Q2 or 2028-05"

  fn read(text: Str) -> Period? {
    (digits, part) = text.cut('-')
    if digits.size != 4 { return none }
    year = try time.Year.of(try digits.parse_digits(10))
    within_year = part else return :year(year)
    quarter = within_year.strip_prefix("Q") else return :month(try YearMonth.parse(text))
    :quarter(year, try Quarter.of(try quarter.parse_digits(10)))
  }
}

pub fn Period.has(self, month: YearMonth) -> Bool {
  match self {
    :year(year) => month.year == year
    :quarter(year, quarter) => month.year == year and 3 * quarter - 2 <= month.month <= 3 * quarter
    :month(only) => month == only
  }
}

pub fn Period.months(self) -> List<YearMonth> {
  claim every month: YearMonth { result.has(month) == @has(month) }

  match self {
    :year(year) => months_of(year, 1, 12)
    :quarter(year, quarter) => months_of(year, 3 * quarter - 2, 3 * quarter)
    :month(month) => [month]
  }
}

fn months_of(year: time.Year, first: time.Month, last: time.Month) -> List<YearMonth> {
  var months = List<YearMonth>()
  for month in first..last + 1 { months.push(YearMonth { year, month }) }

  months
}

// Returns a year's quarters, or a quarter's months.
pub fn Period.parts(self) -> List<Period> {
  match self {
    :year(year) => List.filled_by(4, i => Period.quarter(year, i + 1))
    :quarter(_, _) => @months().map(month => Period.month(month))
    :month(_) => []
  }
}
