// Turns a period such as "a calendar week" into the windows for which its pass is sold.

import time { Date, TimeOfDay }
import zone { LocalTime, Zone }
import ./schedule { Schedule, Timetable, Window }

// From 1 for Monday to 7 for Sunday.
pub type Weekday = Int where 1 <= it <= 7

// The dates on which a tariff is in force, both included, and how its days are counted.
pub data Calendar {
  first: Date,
  last: Date,
  zone: Zone = Zone.new_utc(),
  // With 04:30, a use at 02:00 belongs to the day before.
  day_starts: TimeOfDay = TimeOfDay { hour: 0, minute: 0, second: 0, ms: 0 },
  week_starts: Weekday = 1,
}

// How long a pass lasts, and when it can start.
pub type Period =
  | calendar_day
  | calendar_week
  | calendar_month
  | calendar_year
  // Any one of these windows, such as terms or billing cycles. They may overlap or leave gaps.
  | fixed(List<Window>)
  // This long, from any moment.
  | rolling(Duration)
  // This many whole days, or months, from the start of any day.
  | rolling_days(Int)
  | rolling_months(Int)

// Whether the period, or any one of its windows, lasts for no time.
internal fn Period.is_empty(self) -> Bool {
  match self {
    :calendar_day | :calendar_week | :calendar_month | :calendar_year => false
    :fixed(windows) => windows.any(window => window.end <= window.start)
    :rolling(length) => length <= 0s
    :rolling_days(count) | :rolling_months(count) => count <= 0
  }
}

// The time for which the calendar is in force, or none if its last day has no day after it.
internal fn Calendar.term(self) -> Window? { @days_from(@first, try @last.plus_days(1)) }

// Returns none if one of the windows would reach outside the years 0 to 9999.
internal fn Calendar.schedule(self, period: Period) -> Schedule? {
  :listed(match period {
    :rolling(length) => return :any_time(length)
    :fixed(windows) => Timetable(windows)
    :calendar_day => try @timetable(@first, :days(1), every: :days(1))
    :calendar_week => try @timetable(try @first_week(), :days(7), every: :days(7))
    :calendar_month => try @timetable(@first.with_day(1), :months(1), every: :months(1))
    :calendar_year => try @timetable(@first_year(), :months(12), every: :months(12))
    :rolling_days(count) => try @timetable(@first, :days(count), every: :days(1))
    :rolling_months(count) => try @timetable(@first, :months(count), every: :days(1))
  })
}

fn Calendar.first_week(self) -> Date? {
  @first.plus_days(-(@first.weekday() - @week_starts).floor_mod(7))
}

fn Calendar.first_year(self) -> Date { Date { year: @first.year, month: 1, day: 1 } }

fn Calendar.timetable(self, origin: Date, length: Length, every: Length) -> Timetable? {
  var windows = List<Window>(), start = origin
  while start <= @last {
    windows.push(@days_from(start, try length.after(start)))
    start = try every.after(start)
  }

  Timetable(windows)
}

fn Calendar.days_from(self, start: Date, end: Date) -> Window {
  Window { start: @start_of(start), end: @start_of(end) }
}

fn Calendar.start_of(self, date: Date) -> Moment {
  match @zone.to_moment(LocalTime { date, time: @day_starts }) {
    :unique(moment) => moment
    :ambiguous(earlier, _) => earlier
    :skipped(_, later) => later
  }
}

type Length = days(Int) | months(Int)

// The first date that's no longer within this length of `start`.
fn Length.after(self, start: Date) -> Date? {
  match self {
    :days(count) => start.plus_days(count)
    :months(count) => {
      // A month from January 31 includes the whole of February.
      date = try start.plus_months(count)
      if date.day < start.day { date.plus_days(1) } else { date }
    }
  }
}
