// A slow way to list a period's windows, written from the words of README.md and NOTES.md. It looks
// through a list of dates, and shares no logic with calendar.stet.

import time { Date }
import zone { LocalTime }
import ./calendar { Calendar, Period }
import ./cover { Amount, AssumedPass, Use }
import ./schedule { Window }
import ./tariff { Pass }

// The first time that the clocks show the day's starting time, or else when they would have.
pub fn dawn(calendar: Calendar, date: Date) -> Moment {
  wall = date.at(calendar.day_starts)
  guesses = [-48h, 48h].map(away => wall - 1s * calendar.zone.offset_at(wall + away).seconds)
  wanted = LocalTime { date, time: calendar.day_starts }
  guesses.filter(guess => calendar.zone.to_local(guess) == wanted).min() else guesses[0]
}

// Every window of the period near the calendar's dates, including those that start before them. A
// period may last for up to 13 months. One that starts at any moment is tried around each use.
pub fn windows(calendar: Calendar, period: Period, uses: [Use]) -> List<Window> {
  earliest = Date.from_day_number(calendar.first.day_number() - 400)
  dates = earliest.through(Date.from_day_number(calendar.last.day_number() + 400))
  spans = match period {
    :fixed(given) => return given
    :rolling(length) => return uses.flat_map(use => around(use.at, length))
    :calendar_day => pairs(dates, 1)
    :calendar_week => pairs(dates.filter(date => date.weekday() == calendar.week_starts), 1)
    :calendar_month => pairs(dates.filter(date => date.day == 1), 1)
    :calendar_year => pairs(dates.filter(date => date.day_of_year() == 1), 1)
    :rolling_days(count) => pairs(dates, count)
    :rolling_months(count) => dates.filter_map(start => {
      due = (12 * start.year + start.month + count, start.day)
      end = dates.partition_point(date => (12 * date.year + date.month, date.day) < due)
      some((start, try dates.get(end)))
    })
  }

  spans.map(((start, end)) => Window { start: dawn(calendar, start), end: dawn(calendar, end) })
}

// Every pass that someone with these uses could want.
pub fn on_sale(calendar: Calendar, passes: [Pass], uses: [Use]) -> List<AssumedPass> {
  passes.flat_map(pass => {
    var wanted = windows(calendar, pass.period, uses)
    if pass.period is :rolling(length) {
      for change in pass.changes {
        start = dawn(calendar, change.on) - 1us
        wanted.push(Window { start, end: start + length })
      }
    }

    wanted.filter_map(window => {
      price = try price_at(calendar, pass, window.start)
      some(AssumedPass { name: pass.name, price, level: pass.level, window })
    })
  })
}

// What the pass costs for a window with this start, or none if it's off sale.
fn price_at(calendar: Calendar, pass: Pass, start: Moment) -> Amount? {
  moment = max(start, dawn(calendar, calendar.first))
  so_far = pass.changes.filter(change => dawn(calendar, change.on) <= moment)
  latest = so_far.max_by(change => change.on) else return pass.price
  latest.price
}

fn pairs(dates: [Date], apart: Int) -> List<(Date, Date)> {
  List.filled_by(dates.size - apart, i => (dates[i], dates[i + apart]))
}

// The windows that only just have this moment.
fn around(moment: Moment, length: Duration) -> List<Window> {
  [moment, moment + 1us - length].map(start => Window { start, end: start + length })
}
