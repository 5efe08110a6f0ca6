import time { Date }
import ./helpers { between, date, day_pass, year_in }

fn year() -> Calendar {
  Calendar { first: date("2027-01-01"), last: date("2027-12-31") }
}

fn only(period: Period) -> List<Pass> { [Pass { name: "Saver", price: 500, period }] }

test "a tariff is in force through the whole of its last day" {
  expect Tariff(year(), only(:calendar_day)).term == between("2027-01-01 00:00", "2028-01-01 00:00")
  expect Tariff(year_in("Asia/Kolkata", "04:00"), []).term
    == between("2026-12-31 22:30", "2027-12-31 22:30")
}

test "a calendar has to have a day, and an end" {
  expect Tariff(Calendar { ..year(), last: date("2026-12-31") }, []) fails :no_dates
  expect Tariff(Calendar { ..year(), last: date("9999-12-31") }, []) fails :dates_out_of_range
}

test "a period that lasts for no time is refused" {
  period = each(
    Period.rolling(0s),
    :rolling(-1h),
    :rolling_days(0),
    :rolling_days(-1),
    :rolling_months(0),
    :rolling_months(-1),
    :fixed([between("2027-06-01 00:00", "2027-05-01 00:00")]),
    :fixed([between("2027-06-01 00:00", "2027-06-01 00:00")]),
  )

  expect Tariff(year(), only(period)) fails :empty_period("Saver")
}

test "one window that lasts for no time is refused among good ones, and a microsecond is enough" {
  may = between("2027-05-01 00:00", "2027-06-01 00:00")
  instant = Window { start: may.end, end: may.end }
  expect Tariff(year(), only(:fixed([may, instant, may]))) fails :empty_period("Saver")
  expect Tariff(year(), only(:fixed([may, Window { ..instant, end: may.end + 1us }]))) succeeds
  expect Tariff(year(), only(:rolling(1us))) succeeds
}

test "a period may reach the last date that there is, and no further" {
  (period, latest) = each(
    (Period.calendar_week, "9999-12-26"),
    (Period.calendar_month, "9999-11-30"),
    (Period.calendar_year, "9998-12-31"),
    (Period.rolling_days(10), "9999-12-21"),
    (Period.rolling_months(2), "9999-10-31"),
  )

  calendar = Calendar { first: date("9998-12-01"), last: date(latest) }
  longer = Calendar { ..calendar, last: Date.from_day_number(calendar.last.day_number() + 1) }
  expect Tariff(calendar, only(period)) succeeds
  expect Tariff(longer, only(period)) fails :period_out_of_range("Saver")
}

test "a week can't start before the first date that there is" {
  saturday = Calendar { first: date("0000-01-01"), last: date("0000-01-01"), week_starts: 6 }
  expect Tariff(saturday, only(:calendar_week)) succeeds
  expect Tariff(
    Calendar { ..saturday, week_starts: 5 },
    only(:calendar_week),
  ) fails :period_out_of_range("Saver")
}

test "a pass that outlasts the calendar is named" {
  expect Tariff(year(), only(:rolling_months(100_000))) fails :period_out_of_range("Saver")
}

test "an error names the pass that's at fault, among good ones" {
  good = day_pass()
  empty = Pass { ..good, name: "Empty", period: :rolling_days(0) }
  endless = Pass { ..good, name: "Endless", period: :rolling_days(3_000_000) }
  expect Tariff(year(), [good, empty, good]) fails :empty_period("Empty")
  expect Tariff(year(), [good, endless, good]) fails :period_out_of_range("Endless")
}

// The claim on `start_of` leaves these two years out, as the zone library's own claims do.
test "days start by the zone's clocks in the years 0 and 9999 too" {
  ever = Calendar {
    ..year_in("Etc/GMT+5", "04:00"),
    first: date("0000-01-01"),
    last: date("9999-12-30"),
  }

  expect Tariff(ever, []).term == between("0000-01-01 09:00", "9999-12-31 09:00")
}

test "a period that isn't counted in dates may outlast the year 9999" {
  start = date("2027-01-01").start_of_day()
  ages = 24h * 4_000_000
  period = each(Period.rolling(ages), :fixed([Window { start, end: start + ages }]))
  expect Tariff(year(), only(period)) succeeds
}
