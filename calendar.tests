import ./helpers { between, date, utc, year_in }
import ./schedule { Season }

fn Calendar.window_at(self, period: Period, moment: Str) -> Window? {
  (try @layout(period)).schedule(Season {}).window_over(utc(moment), utc(moment))
}

test "the small hours belong to the day before, and a day is shorter when the clocks go forward" {
  london = year_in("Europe/London", "04:30")
  expect london.window_at(:calendar_day, "2027-03-28 02:00")
    == between("2027-03-27 04:30", "2027-03-28 03:30")
  expect london.term() == between("2027-01-01 04:30", "2028-01-01 04:30")
}

test "a day that starts at a skipped or a repeated time starts once" {
  london = year_in("Europe/London", "01:30")
  expect london.window_at(:calendar_day, "2027-03-28 12:00")
    == between("2027-03-28 01:30", "2027-03-29 00:30")
  expect london.window_at(:calendar_day, "2027-10-31 01:15")
    == between("2027-10-31 00:30", "2027-11-01 01:30")
}

test "the first week, month and year reach back before the first date" {
  calendar = Calendar { first: date("2027-03-10"), last: date("2027-03-10") }
  noon = "2027-03-10 12:00"
  expect calendar.window_at(:calendar_week, noon) == between("2027-03-08 00:00", "2027-03-15 00:00")
  expect calendar.window_at(:calendar_month, noon)
    == between("2027-03-01 00:00", "2027-04-01 00:00")
  expect calendar.window_at(:calendar_year, noon) == between("2027-01-01 00:00", "2028-01-01 00:00")
  expect Calendar { ..calendar, week_starts: 7 }.window_at(:calendar_week, noon)
    == between("2027-03-07 00:00", "2027-03-14 00:00")
}

test "rolling days and months start with the day of the use" {
  calendar = year_in("UTC")
  expect calendar.window_at(:rolling_days(7), "2027-12-29 18:00")
    == between("2027-12-29 00:00", "2028-01-05 00:00")
  expect calendar.window_at(:rolling_months(1), "2027-01-28 18:00")
    == between("2027-01-28 00:00", "2027-02-28 00:00")
  expect calendar.window_at(:rolling_months(1), "2027-01-31 18:00")?.end == utc("2027-03-01 00:00")
}

// Samoa skipped 30 December 2011, and Sao Paulo changed its clocks at midnight.
test "calendar periods fill the term, with no gap or overlap" {
  calendar = Calendar {
    ..year_in(each("Pacific/Apia", "America/Sao_Paulo"), each("00:00", "23:30")),
    first: date("2010-05-19"),
    last: date("2013-02-03"),
  }

  period = each(Period.calendar_day, :calendar_week, :calendar_month, :calendar_year)
  layout = calendar.layout(period) else panic("it's within the calendar")
  schedule = layout.schedule(Season {})
  term = calendar.term() else panic("it's within the calendar")
  var moment = term.start
  while moment < term.end {
    window = schedule.window_over(moment, moment) else panic("a gap at {moment}")
    expect window.start == moment or moment == term.start
    expect schedule.window_over(window.end - 1us, window.end - 1us) == window
    moment = window.end
  }
}

test "a period that reaches past the year 9999 has no layout" {
  expect year_in("UTC").layout(:rolling_days(Int.max_value())) is none
  expect year_in("UTC").layout(:rolling_months(Int.max_value())) is none
  expect Calendar { first: date("9999-12-01"), last: date("9999-12-31") }.term() is none
}
