// What a calendar and its periods mean, for the claims to measure calendar.stet against. The only
// code that this shares with it is `start_of`, which has a claim of its own.

part of calendar

// Whether a pass for this period can be bought for just this window.
pub spec fn Calendar.sells(self, period: Period, window: Window) -> Bool {
  match period {
    :fixed(windows) => windows.has(window)
    :rolling(length) => window.end == window.start + length
    else => any start: Date {
      any end: Date { @runs(period, start, end) and @spans(window, start, end) }
    }
  }
}

// Whether such a pass can start on one date and run out as the other begins. It has to include a
// day of the term, and a rolling one has to start on one.
spec fn Calendar.runs(self, period: Period, start: Date, end: Date) -> Bool {
  epoch_day(start) <= epoch_day(@last) and epoch_day(@first) < epoch_day(end) and match period {
    :calendar_day => are_days_apart(start, end, 1)
    :calendar_week => time.weekday_of(start) == @week_starts and are_days_apart(start, end, 7)
    :calendar_month => start.day == 1 and are_months_apart(start, end, 1)
    :calendar_year => start.month == 1 and start.day == 1 and are_months_apart(start, end, 12)
    :rolling_days(count) => @first <= start and are_days_apart(start, end, count)
    :rolling_months(count) => @first <= start and are_months_apart(start, end, count)
    :fixed(_) | :rolling(_) => false
  }
}

spec fn are_days_apart(start: Date, end: Date, count: Int) -> Bool {
  epoch_day(end) == epoch_day(start) + count
}

// If the month that's due doesn't have the start's day, the whole of that month is included.
spec fn are_months_apart(start: Date, end: Date, count: Int) -> Bool {
  due = month_number(start) + count
  if start.day <= time.month_length(due.floor_div(12), due.floor_mod(12) + 1) {
    month_number(end) == due and end.day == start.day
  } else {
    month_number(end) == due + 1 and end.day == 1
  }
}

spec fn month_number(date: Date) -> Int { 12 * date.year + date.month - 1 }

spec fn Calendar.spans(self, window: Window, start: Date, end: Date) -> Bool {
  window.start == @start_of(start) and window.end == @start_of(end)
}

// The term is from the start of the first date to the start of the day after the last.
internal spec fn Calendar.is_in_force_for(self, term: Window) -> Bool {
  any end: Date { are_days_apart(@last, end, 1) and @spans(term, @first, end) }
}

// The layout has all of the period's windows, and no others.
internal spec fn Calendar.is_laid_out(self, period: Period, layout: Layout) -> Bool {
  every window: Window { layout.has(window) == @sells(period, window) }
}

// Whether each of the period's windows has a moment in it.
internal spec fn Period.lasts(self) -> Bool {
  match self {
    :calendar_day | :calendar_week | :calendar_month | :calendar_year => true
    :fixed(windows) => every window in windows { window.has(window.start) }
    :rolling(length) => length > 0s
    :rolling_days(count) | :rolling_months(count) => count > 0
  }
}

const first_date = Date { year: 0, month: 1, day: 1 }
internal const last_date = Date { year: 9999, month: 12, day: 31 }

// Whether the period's first and last windows are between dates in the years 0 to 9999.
internal spec fn Calendar.has_room_for(self, period: Period) -> Bool {
  days_before = epoch_day(@first) - epoch_day(first_date)
  days_after = epoch_day(last_date) - epoch_day(@last)
  months_after = month_number(last_date) - month_number(@last)
  match period {
    :calendar_day => days_after >= 1
    :calendar_week =>
      days_before >= @days_into_week(@first) and days_after >= 7 - @days_into_week(@last)
    :calendar_month => months_after >= 1
    :calendar_year => months_after >= 12
    :rolling_days(count) => days_after >= count
    :rolling_months(count) => months_after >= count
    :fixed(_) | :rolling(_) => true
  }
}

spec fn Calendar.days_into_week(self, date: Date) -> Int {
  (time.weekday_of(date) - @week_starts).floor_mod(7)
}
