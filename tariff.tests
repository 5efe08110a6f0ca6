import ./helpers { between, date }

fn year() -> Calendar {
  Calendar { first: date("2027-01-01"), last: date("2027-12-31") }
}

fn only(period: Period) -> List<Pass> { [Pass { name: "Saver", price: 500, period }] }

test "a tariff is in force through the whole of its last day" {
  expect Tariff(year(), only(:calendar_day)).term == between("2027-01-01 00:00", "2028-01-01 00:00")
}

test "a calendar has to have a day, and an end" {
  expect Tariff(Calendar { ..year(), last: date("2026-12-31") }, []) fails :no_dates
  expect Tariff(Calendar { ..year(), last: date("9999-12-31") }, []) fails :dates_out_of_range
}

test "a pass that could never cover anything is refused, and not ignored" {
  period = each(
    Period.rolling(0s),
    :rolling(-1h),
    :rolling_days(0),
    :rolling_days(-1),
    :rolling_months(0),
    :rolling_months(-1),
    :fixed([between("2027-06-01 00:00", "2027-05-01 00:00")]),
    :fixed([between("2027-06-01 00:00", "2027-06-01 00:00")]),
  )

  expect Tariff(year(), only(period)) fails :empty_period("Saver")
}

test "one window that lasts for no time is refused among good ones, and a microsecond is enough" {
  may = between("2027-05-01 00:00", "2027-06-01 00:00")
  instant = Window { start: may.end, end: may.end }
  expect Tariff(year(), only(:fixed([may, instant, may]))) fails :empty_period("Saver")
  expect Tariff(year(), only(:fixed([may, Window { ..instant, end: may.end + 1us }]))) succeeds
  expect Tariff(year(), only(:rolling(1us))) succeeds
}

test "a pass that outlasts the calendar is named" {
  expect Tariff(year(), only(:rolling_months(100_000))) fails :period_out_of_range("Saver")
}
