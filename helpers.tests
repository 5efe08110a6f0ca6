import time { Date, TimeOfDay }
import tzdata
import ./calendar { Calendar }
import ./cover { Use }
import ./prices { Change }
import ./schedule { Window }
import ./tariff { Pass }

pub fn date(text: Str) -> Date { Date.parse(text) else panic("not a date: {text}") }

// Reads a time in UTC, such as "2027-01-08 09:30".
pub fn utc(text: Str) -> Moment { time.parse("{text}:00Z") else panic("not a time: {text}") }

pub fn between(start: Str, end: Str) -> Window { Window { start: utc(start), end: utc(end) } }

// The year 2027.
pub fn year_in(zone_name: Str, day_starts: Str = "00:00") -> Calendar {
  Calendar {
    first: date("2027-01-01"),
    last: date("2027-12-31"),
    zone: tzdata.load(zone_name) else panic("no such zone"),
    day_starts: TimeOfDay.parse(day_starts) else panic("not a time of day"),
  }
}

pub fn priced(day: Str, price: Int) -> Change { Change { on: date(day), price } }

pub fn off_sale(day: Str) -> Change { Change { on: date(day), price: none } }

pub fn week_pass(changes: [Change]) -> Pass {
  Pass { name: "Week", price: 2000, period: :calendar_week, changes }
}

// One use at 08:00 UTC on each of `count` days.
pub fn daily(first: Str, count: Size, rate: Int) -> List<Use> {
  List.filled_by(count, day => Use { at: utc("{first} 08:00") + 24h * day, rate })
}

// Monday to Friday, from 1 March 2027.
pub fn two_weeks() -> List<Use> { daily("2027-03-01", 5, 600) + daily("2027-03-08", 5, 600) }
