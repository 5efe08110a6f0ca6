// Turns a period such as "a calendar week" into the windows for which its pass is sold.

part calendar_rules, proofs/calendar

import time { Date, TimeOfDay, epoch_day }
import zone { LocalTime, Zone }
import ./schedule { Layout, Window }

// From 1 for Monday to 7 for Sunday.
pub type Weekday = Int where 1 <= it <= 7

// The dates on which a tariff is in force, both included, and how its days are counted.
pub data Calendar {
  first: Date,
  last: Date,
  zone: Zone = Zone.new_utc(),
  // With 04:30, a use at 02:00 belongs to the day before.
  day_starts: TimeOfDay = TimeOfDay { hour: 0, minute: 0, second: 0, ms: 0 },
  week_starts: Weekday = 1,
}

// How long a pass lasts, and when it can start.
pub type Period =
  | calendar_day
  | calendar_week
  | calendar_month
  | calendar_year
  // Any one of these windows, such as terms or billing cycles. They may overlap or leave gaps.
  | fixed(List<Window>)
  // This long, from any moment.
  | rolling(Duration)
  // This many whole days, or months, from the start of any day.
  | rolling_days(Int)
  | rolling_months(Int)

// Whether the period, or any one of its windows, lasts for no time.
internal fn Period.is_empty(self) -> Bool {
  claim result == not @lasts()

  match self {
    :calendar_day | :calendar_week | :calendar_month | :calendar_year => false
    :fixed(windows) => windows.any(window => window.end <= window.start)
    :rolling(length) => length <= 0s
    :rolling_days(count) | :rolling_months(count) => count <= 0
  }
}

// The time for which the calendar is in force, or none if its last day has no day after it.
internal fn Calendar.term(self) -> Window? {
  claim (result is none) == (@last == last_date)
  claim if result is some(term) { @is_in_force_for(term) }

  @days_from(@first, try @last.plus_days(1))
}

// Returns none if one of the windows would reach outside the years 0 to 9999.
internal fn Calendar.layout(self, period: Period) -> Layout? {
  proved require @first <= @last and period.lasts()
  claim (result is not none) == @has_room_for(period)
  claim if result is some(layout) { @is_laid_out(period, layout) }

  series = match period {
    :rolling(length) => return :any_time(length)
    :fixed(windows) => return :listed(windows)
    :calendar_day => Series { origin: @first, length: :days(1), step: :days(1) }
    :calendar_week => Series { origin: try @first_week(), length: :days(7), step: :days(7) }
    :calendar_month => Series { origin: @first.with_day(1), length: :months(1), step: :months(1) }
    :calendar_year => Series { origin: @first_year(), length: :months(12), step: :months(12) }
    :rolling_days(count) => Series { origin: @first, length: :days(count), step: :days(1) }
    :rolling_months(count) => Series { origin: @first, length: :months(count), step: :days(1) }
  }

  prove @is_series_for(period, series)
  prove @has_room_for(period) == not series.overflows_by(@last) by { last_starts(self, series) }

  :listed(try @windows_of(series))
}

fn Calendar.first_week(self) -> Date? {
  @first.plus_days(-(@first.weekday() - @week_starts).floor_mod(7))
}

fn Calendar.first_year(self) -> Date { Date { year: @first.year, month: 1, day: 1 } }

// Periods of one length, which start at the origin and at every step after it.
data Series { origin: Date, length: Length, step: Length }

fn Calendar.windows_of(self, series: Series) -> List<Window>? {
  proved require series.starts_on(series.origin)
  claim (result is none) == series.overflows_by(@last)
  claim if result is some(all) {
    every window: Window { all.has(window) == @is_in_series(series, window) }
  }

  var windows = List<Window>(), start = series.origin
  while start <= @last {
    invariant @has_all_before(series, start, windows)
    decreases epoch_day(last_date) - epoch_day(start)

    windows.push(@days_from(start, try series.length.after(start)))
    next = try series.step.after(start)
    proof skips_no_start(series, start, next)
    start = next
  }

  windows
}

fn Calendar.days_from(self, start: Date, end: Date) -> Window {
  Window { start: @start_of(start), end: @start_of(end) }
}

internal fn Calendar.start_of(self, date: Date) -> Moment {
  // A day starts when the clocks first show its starting time, unless they never do.
  spec wall = LocalTime { date, time: @day_starts }
  claim every moment: Moment {
    if 0 < date.year < 9999 and @zone.shows(moment, wall) {
      @zone.shows(result, wall) and result <= moment
    }
  }

  match @zone.to_moment(LocalTime { date, time: @day_starts }) {
    :unique(moment) => moment
    :ambiguous(earlier, _) => earlier
    :skipped(_, later) => later
  }
}

type Length = days(Int) | months(Int)

// The first date that's no longer within this length of `start`.
fn Length.after(self, start: Date) -> Date? {
  claim (result is none) == @overflows(start)
  claim every end: Date { (result == end) == @runs(start, end) }

  match self {
    :days(count) => start.plus_days(count)
    :months(count) => {
      // A month from January 31 includes the whole of February.
      date = try start.plus_months(count)
      if date.day < start.day { date.plus_days(1) } else { date }
    }
  }
}
