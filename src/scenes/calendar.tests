// The times that scenes use. A scene's clock starts on Monday 2027-03-01, just after 09:00 UTC, so
// days in March are this week or soon, and hours in 2030 are all ahead.
import json
import /src/dates { Dates }
import /src/samples

// A day in March 2027, at midnight. The 5th is next Friday.
pub fn march(day: Int) -> Moment { samples.day(20_877 + day) }

pub fn march_days(first: Int, end: Int) -> Dates {
  Dates { starts_at: march(first), ends_at: march(end) }
}

// An hour of 2030-01-01.
pub fn hour(n: Int) -> Moment { samples.day(21_915) + 1h * n }

expect "{hour(7)}" == "2030-01-01T07:00:00.000Z"

pub fn hours(first: Int, end: Int? = none) -> Dates {
  Dates { starts_at: hour(first), ends_at: end.map(n => hour(n)) }
}

pub fn moment_at(written: Str) -> Moment { json.decode<Moment>(json.quote(written)) }

pub fn at_hour(n: Int) -> Text { "at={hour(n)}" }

pub fn range_query(range: Dates) -> Text {
  "starts_at={range.starts_at}&ends_at={range.ends_at.map(end => "{end}") else ""}"
}
