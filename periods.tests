// What a customer is charged under real calendars, through the package's public calls.

import random
import time { Date }
import zone { Zone }
import ./almanac
import ./helpers { between, date, utc, year_in }
import ./hindsight { Account, Calendar, Change, Pass, Period, Tariff, Use, Window }
import ./model

fn selling(calendar: Calendar, period: Period) -> Tariff {
  Tariff(calendar, [Pass { name: "Saver", price: 1, period }])
}

// The window of the pass that's assumed for one dear use.
fn assumed_window(tariff: Tariff, at: Moment) -> Window? {
  Account.resume(tariff, [Use { at, rate: 100 }]).passes().first()?.window
}

// It has a leap day, two New Years, and clock changes in both directions.
fn over_leap_year(calendar: Calendar) -> Calendar {
  Calendar { ..calendar, first: date("2027-11-17"), last: date("2029-03-01") }
}

test "a pass follows the tariff's zone, the start of its day and the start of its week" {
  new_york = Calendar { ..over_leap_year(year_in("America/New_York", "04:00")), week_starts: 4 }
  (period, start, end) = each(
    (Period.calendar_day, "2028-02-29 09:00", "2028-03-01 09:00"),
    (Period.calendar_week, "2028-02-24 09:00", "2028-03-02 09:00"),
    (Period.calendar_month, "2028-02-01 09:00", "2028-03-01 09:00"),
    (Period.calendar_year, "2028-01-01 09:00", "2029-01-01 09:00"),
    (Period.rolling(480h), "2028-03-01 08:00", "2028-03-21 08:00"),
    (Period.rolling_days(20), "2028-02-29 09:00", "2028-03-20 08:00"),
    (Period.rolling_months(3), "2028-02-29 09:00", "2028-05-29 08:00"),
    (Period.rolling_months(12), "2028-02-29 09:00", "2029-03-01 09:00"),
  )

  // This is 03:00 there, which still belongs to Tuesday 29 February.
  expect assumed_window(selling(new_york, period), utc("2028-03-01 08:00")) == between(start, end)
}

// At both ends of every day, the window assumed is the almanac's that lasts furthest past then.
// Months from 30 and 31 January end together, and then it's the longer one.
fn expect_almanac(calendar: Calendar, period: Period) {
  tariff = selling(calendar, period)
  windows = almanac.windows(calendar, period, [])
  for day in calendar.first.through(calendar.last) {
    next = Date.from_day_number(day.day_number() + 1)
    for at in [almanac.dawn(calendar, day), almanac.dawn(calendar, next) - 1us] {
      latest = windows.last_where(window => window.start <= at < window.end)
        else panic("the almanac has a gap at {at}")
      expect assumed_window(tariff, at) == windows.first_where(window => window.end == latest.end)
    }
  }
}

// London skips 01:30 and repeats it, Lord Howe's clocks change by half an hour, and Samoa skipped
// the whole of 30 December 2011.
fn awkward_calendars() -> List<Calendar> {
  [
    over_leap_year(year_in("Europe/London", "01:30")),
    over_leap_year(year_in("Australia/Lord_Howe", "02:15:30.250")),
    Calendar { ..year_in("Pacific/Apia"), first: date("2011-08-31"), last: date("2012-04-30") },
  ]
}

test "every day of the term gets the almanac's window" {
  expect_almanac(
    each(awkward_calendars()),
    each(
      Period.calendar_day,
      :calendar_month,
      :calendar_year,
      :rolling_days(1),
      :rolling_days(45),
      :rolling_months(1),
      :rolling_months(3),
      :rolling_months(13),
    ),
  )
}

test "a week can start on any day" {
  expect_almanac(Calendar { ..each(awkward_calendars()), week_starts: each(1..=7) }, :calendar_week)
}

const prices: List<(Int, Period)> = [
  (5, :calendar_day),
  (6, :rolling(36h)),
  (8, :rolling_days(3)),
  (10, :calendar_week),
  (14, :calendar_month),
  (17, :rolling_months(1)),
  (22, :rolling_months(3)),
  (25, :calendar_year),
]

// Ten uses in random order, which are between hours and months apart.
fn scattered_uses(edit rng: random.Rng, term: Window) -> List<Use> {
  var since_start = 0s
  var uses = List.filled_by(10, _ => {
    since_start = (since_start + 1h * rng.below(4 << rng.below(11))) % (term.end - term.start)
    Use { at: term.start + since_start, level: rng.below(2), rate: 3 + rng.below(6) }
  })

  rng.shuffle(edit uses)
  uses
}

// Changes in no order, which are each within a few days of a use, so that they often matter.
fn scattered_changes(edit rng: random.Rng, uses: [Use], price: Int) -> List<Change> {
  days = List.filled_by(rng.below(5), _ => {
    near = uses[rng.below(uses.size)].at + 24h * (rng.below(7) - 4)
    Zone.new_utc().to_local(near).date
  })

  Set.of(days).map(on => {
    Change { on, price: if rng.below(4) == 0 { none } else { rng.below(3 * price) } }
  })
}

test "the bill is the least that any of the almanac's passes could make it" {
  var rng = random.new(each(0..20))
  calendar = Calendar { ..each(awkward_calendars()), week_starts: 1 + rng.below(7) }
  var passes = prices.map(((price, period)) => {
    Pass { name: "{period}", price: price + rng.below(price), level: rng.below(2), period }
  })

  uses = scattered_uses(edit rng, Tariff(calendar, []).term)
  is_dated = each(false, true)
  if is_dated {
    for edit pass in passes { pass.changes = scattered_changes(edit rng, uses, pass.price) }
  }

  var account = Account(Tariff(calendar, passes)), billed = 0
  for use in uses {
    receipt = account.record(use)
    billed += receipt.charge + receipt.correction
  }

  on_sale = almanac.on_sale(calendar, passes, uses)
  expect billed == model.set_cover(on_sale, uses)
  expect billed == model.cost_with(account.passes(), uses)
  expect account.passes().all(pass => on_sale.has(pass))
}
