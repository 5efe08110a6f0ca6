import time { Date, TimeOfDay }
import tzdata
import ./calendar { Calendar }
import ./schedule { Window }

pub fn date(text: Str) -> Date { Date.parse(text) else panic("not a date: {text}") }

// Reads a time in UTC, such as "2027-01-08 09:30".
pub fn utc(text: Str) -> Moment { time.parse("{text}:00Z") else panic("not a time: {text}") }

pub fn between(start: Str, end: Str) -> Window { Window { start: utc(start), end: utc(end) } }

// The year 2027.
pub fn year_in(zone_name: Str, day_starts: Str = "00:00") -> Calendar {
  Calendar {
    first: date("2027-01-01"),
    last: date("2027-12-31"),
    zone: tzdata.load(zone_name) else panic("no such zone"),
    day_starts: TimeOfDay.parse(day_starts) else panic("not a time of day"),
  }
}
