// Passes whose prices change, or that go on or off sale, through the package's public calls.

import zone { Offset, Zone }
import ./helpers {
  between, daily, date, off_sale, priced, tariff_with, two_weeks, utc, week_pass, year_in,
}
import ./hindsight { Account, Pass, Period, Tariff, Use }

// Records the uses, and returns what each receipt says to bill.
fn bills(edit account: Account, uses: [Use]) -> List<Int> {
  uses.map(use => {
    receipt = account.record(use)
    receipt.charge + receipt.correction
  })
}

fn prices_and_starts(account: Account) -> List<(Int, Moment)> {
  account.passes().map(pass => (Int(pass.price), pass.window.start))
}

test "a week keeps the price that it started at, in whatever order its uses arrive" {
  pass = week_pass([priced("2027-03-03", 2400)])
  var account = Account(tariff_with([pass])), backward = Account(tariff_with([pass]))
  expect bills(edit account, two_weeks()) == [600, 600, 600, 200, 0, 600, 600, 600, 600, 0]
  expect account.total() == 4400
  expect prices_and_starts(account)
    == [(2000, utc("2027-03-01 00:00")), (2400, utc("2027-03-08 00:00"))]
  expect bills(edit backward, two_weeks().reversed()).sum() == 4400
}

test "a pass of rolling days may start the day before a rise, ahead of its first use" {
  var account = Account(tariff_with([
    Pass { ..week_pass([priced("2027-03-03", 2600)]), period: :rolling_days(7) },
  ]))
  expect bills(edit account, daily("2027-03-04", 5, 700)) == [700, 700, 600, 0, 0]
  expect prices_and_starts(account) == [(2000, utc("2027-03-02 00:00"))]
  expect bills(edit account, daily("2027-03-09", 1, 700)) == [600]
  expect account.passes().map(pass => pass.price) == [2600]
}

test "a rolling pass may start just before it rises or goes off sale, by the calendar's clocks" {
  (change, later_total) = each((priced("2027-07-01", 900), 900), (off_sale("2027-07-01"), 1000))
  tariff = Tariff(year_in("Europe/London", "04:30"), [
    Pass { name: "Day", price: 700, period: :rolling(24h), changes: [change] },
  ])

  // London is an hour ahead of UTC in July.
  noon = Use { at: utc("2027-07-01 11:00"), rate: 500 }
  next_day = utc("2027-07-02 03:30")
  account = Account.resume(tariff, [noon, Use { at: next_day - 1s, rate: 500 }])
  expect account.total() == 700
  expect prices_and_starts(account) == [(700, utc("2027-07-01 03:30") - 1us)]
  expect Account.resume(tariff, [noon, Use { at: next_day, rate: 500 }]).total() == later_total
}

test "a pass is only assumed for the windows that start while it's on sale" {
  var account = Account(tariff_with([
    week_pass([off_sale("2027-01-13"), priced("2027-01-06", 1500), off_sale("2027-01-01")]),
  ]))

  days = ["02", "07", "14", "21"].map(day => daily("2027-01-{day}", 1, 1000))
  expect days.map(day => bills(edit account, day + day + day).sum()) == [3000, 3000, 1500, 3000]
  expect account.total() == 10_500
  expect prices_and_starts(account) == [(1500, utc("2027-01-11 00:00"))]
}

test "a fixed window inside a longer one is assumed while it's the cheaper" {
  spring = between("2027-03-01 00:00", "2027-06-01 00:00")
  april = between("2027-04-01 00:00", "2027-05-01 00:00")
  changes = [priced("2027-03-15", 3000)]
  var account = Account(tariff_with([
    Pass { name: "Term", price: 5000, period: :fixed([spring, april]), changes },
  ]))
  expect bills(edit account, daily("2027-04-10", 2, 2000)) == [2000, 1000]
  expect account.passes().map(pass => (Int(pass.price), pass.window)) == [(3000, april)]
  expect bills(edit account, daily("2027-05-10", 2, 2000)) == [2000, 0]
  expect account.passes().map(pass => (Int(pass.price), pass.window)) == [(5000, spring)]
  expect account.total() == 5000
}

test "two changes on one date are refused, even if they agree or are outside the calendar" {
  day = each("2027-03-03", "2020-01-01", "2030-01-01")
  second = each(priced(day, 2400), priced(day, 2500), off_sale(day))
  good = Pass { ..week_pass([priced(day, 2400)]), name: "Other" }
  bad = week_pass([priced(day, 2400), priced("2027-06-01", 2600), second])
  expect Tariff(year_in("UTC"), [good, good]) succeeds
  expect Tariff(year_in("UTC"), [good, bad, good]) fails :two_changes("Week")
}

test "changes may be dated outside the calendar, however far" {
  changes = [priced("2020-06-01", 2200), priced("2026-06-01", 2400), priced("2030-01-01", 100)]
  extremes = [off_sale("0000-01-01"), priced("9999-12-31", 0)]
  var account = Account(tariff_with([week_pass(each(changes, changes[..] + extremes))]))
  expect bills(edit account, two_weeks()).sum() == 4800
}

test "a window that starts before the first date has that date's price" {
  period = each(Period.calendar_week, :fixed([between("2026-06-01 00:00", "2027-06-01 00:00")]))
  changes = [priced(each("2026-12-30", "2027-01-01"), 2400), priced("2027-01-02", 100)]
  var account = Account(tariff_with([Pass { ..week_pass(changes), period }]))
  expect bills(edit account, daily("2027-01-01", 3, 1000)) == [1000, 1000, 400]
}

test "a rolling pass can't dodge a change on the first date by starting before it" {
  period = each(Period.rolling(168h), :rolling_days(7), :rolling_months(1))
  (change, total) = each((priced("2027-01-01", 2400), 2400), (off_sale("2027-01-01"), 3000))
  var account = Account(tariff_with([Pass { ..week_pass([change]), period }]))
  expect bills(edit account, daily("2027-01-01", 3, 1000)).sum() == total
}

test "months that end together each have the price of their own first day" {
  changes = [priced("2027-01-31", 0), priced("2027-02-01", 2400)]
  var account = Account(tariff_with([Pass { ..week_pass(changes), period: :rolling_months(1) }]))
  expect bills(edit account, daily("2027-02-01", 28, 1000)).sum() == 0
  expect prices_and_starts(account) == [(0, utc("2027-01-31 00:00"))]
}

// Samoa skipped 30 December 2011, so that day and the next start at the same moment.
test "a price for a date that the clocks skip gives way to the next date's" {
  samoa = Calendar {
    ..year_in("Pacific/Apia"),
    first: date("2011-12-01"),
    last: date("2012-01-31"),
  }

  period = each(Period.rolling(168h), :rolling_days(7))
  changes = [priced("2011-12-31", 2400), priced("2011-12-30", 1)]
  tariff = Tariff(samoa, [Pass { ..week_pass(changes), period }])
  expect Account.resume(tariff, daily("2012-01-02", 1, 5000)).total() == 2000
}

// These clocks jump from 3 March at 00:00 to 4 March at 02:00. So 4 March starts at 12:30 UTC that
// day, which is two hours after 5 March has.
test "a change holds from the start of its day, even if an earlier date starts after it" {
  zone = Zone.from_changes(Offset { seconds: -12 * 3600, name: "West" }, [
    (utc("2027-03-03 12:00"), Offset { seconds: 14 * 3600, name: "East" }),
  ])

  changes = [priced("2027-03-04", 2200), priced("2027-03-05", 2400)]
  tariff = Tariff(Calendar { ..year_in("UTC", "00:30"), zone }, [
    Pass { ..week_pass(changes), period: :rolling(1m) },
  ])

  expect Account.resume(tariff, [Use { at: utc("2027-03-04 10:00"), rate: 5000 }]).total() == 2000
  expect Account.resume(tariff, [Use { at: utc("2027-03-04 11:00"), rate: 5000 }]).total() == 2400
}
