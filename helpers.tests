import time { Date }
import ./schedule { Window }

pub fn date(text: Str) -> Date { Date.parse(text) else panic("not a date: {text}") }

// Reads a time in UTC, such as "2027-01-08 09:30".
pub fn utc(text: Str) -> Moment { time.parse("{text}:00Z") else panic("not a time: {text}") }

pub fn between(start: Str, end: Str) -> Window { Window { start: utc(start), end: utc(end) } }
