import time

// A calendar month, counted from January of the year 0.
pub type Month = Int where 0 <= it < 10_000 * 12

// Reads a month such as 2027-01.
pub fn parse(text: Str) -> Month? {
  parsed = try time.YearMonth.parse(text)
  parsed.year * 12 + parsed.month - 1
}

pub fn name(month: Month) -> Text {
  "{time.YearMonth { year: month / 12, month: month % 12 + 1 }}"
}

test "a month's name reads back" (month: Month) { expect parse(name(month)) == month }

expect parse("2027-01") == 2027 * 12 and parse("2026-12") == 2027 * 12 - 1
expect parse("2027-13") is none
