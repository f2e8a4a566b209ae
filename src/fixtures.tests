// Values that several modules' tests share.
import time { Date, YearMonth }
import ./calendar { ClockChange, ClockChanges }

pub fn day(text: Str) -> Date { Date.parse(text) else panic("not a date") }
pub fn month_of(text: Str) -> YearMonth { YearMonth.parse(text) else panic("not a month") }

pub fn german_changes() -> ClockChanges {
  Map.of_pairs([
    (day("2028-03-26"), ClockChange.skips(2)),
    (day("2028-10-29"), ClockChange.repeats(2)),
  ])
}
