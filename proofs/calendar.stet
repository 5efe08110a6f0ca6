// Why stepping through a series gives just the windows that its period sells.

part of calendar

spec fn Length.runs(self, start: Date, end: Date) -> Bool {
  match self {
    :days(count) => are_days_apart(start, end, count)
    :months(count) => are_months_apart(start, end, count)
  }
}

// Whether this length from `start` would end after the last date that there is.
spec fn Length.overflows(self, start: Date) -> Bool {
  match self {
    :days(count) => not (epoch_day(first_date) <= epoch_day(start) + count <= epoch_day(last_date))
    :months(count) => not (0 <= month_number(start) + count <= month_number(last_date))
  }
}

// Whether some number of steps leads from the origin to this date, for the steps that periods use.
spec fn Series.starts_on(self, date: Date) -> Bool {
  @origin <= date and match @step {
    :days(1) => true
    :days(7) => time.weekday_of(date) == time.weekday_of(@origin)
    :months(1) => date.day == 1
    :months(12) => date.day == 1 and date.month == 1
    else => false
  }
}

proof fn skips_no_start(series: Series, start: Date, next: Date) {
  require series.starts_on(start), series.step.runs(start, next)
  claim start < next and series.starts_on(next)
  claim every date: Date {
    not (series.starts_on(date) and start < date and date < next)
  }
}

spec fn Series.overflows_by(self, last: Date) -> Bool {
  any start: Date {
    @starts_on(start) and start <= last and (@length.overflows(start) or @step.overflows(start))
  }
}

// Names the last start of each kind of series, which is the first to overflow.
proof fn last_starts(calendar: Calendar, series: Series) {
  spec last = calendar.last
  spec week = time.date_of_epoch_day(epoch_day(last) - calendar.days_into_week(last))
  claim every start in [last, week, Date { ..last, day: 1 }, Date { ..last, month: 1, day: 1 }] {
    if series.starts_on(start) and series.length.overflows(start) { series.overflows_by(last) }
  }
}

spec fn Series.runs(self, last: Date, start: Date, end: Date) -> Bool {
  @starts_on(start) and start <= last and @length.runs(start, end)
}

spec fn Calendar.is_series_for(self, period: Period, series: Series) -> Bool {
  every start: Date {
    every end: Date { @runs(period, start, end) == series.runs(@last, start, end) }
  }
}

spec fn Calendar.is_in_series(self, series: Series, window: Window) -> Bool {
  any start: Date {
    any end: Date {
      series.runs(@last, start, end) and @spans(window, start, end)
    }
  }
}

spec fn Calendar.has_all_before(self, series: Series, limit: Date, windows: [Window]) -> Bool {
  every start: Date {
    if series.starts_on(start) and start < limit {
      not series.step.overflows(start) and not series.length.overflows(start) and every end: Date {
        if series.length.runs(start, end) { windows.has(@days_from(start, end)) }
      }
    }
  }
}
