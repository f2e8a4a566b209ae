// Years, quarters and months as plain numbers, so that tests needn't rely on Period.

// Month 1 is January 2028, so 0 is December 2027 and 13 is January 2029.
pub data Span { first: Int, last: Int }

pub fn Span.has(self, month: Int) -> Bool { @first <= month <= @last }
pub fn Span.covers(self, other: Span) -> Bool { @has(other.first) and @has(other.last) }
pub fn month_span(month: Int) -> Span { Span { first: month, last: month } }
pub fn quarter_from(first: Int) -> Span { Span { first, last: first + 2 } }
pub fn year_from(first: Int) -> Span { Span { first, last: first + 11 } }

pub fn Span.name(self) -> Text {
  year = 2028 + (@first - 1).floor_div(12)
  month = (@first - 1).floor_mod(12) + 1
  match @last - @first {
    0 => "{year}-{month.zero_pad(2)}"
    2 => "{year}-Q{(month + 2) / 3}"
    else => "{year}"
  }
}

pub fn month_name(month: Int) -> Text { month_span(month).name() }
pub fn month_number(year: Int, month: Int) -> Int { (year - 2028) * 12 + month }

pub fn Span.parts(self) -> List<Span> {
  match @last - @first {
    0 => []
    2 => List.filled_by(3, i => month_span(@first + i))
    else => List.filled_by(4, i => quarter_from(@first + 3 * i))
  }
}

pub const all_years: List<Span> = [year_from(-11), year_from(1), year_from(13)]
