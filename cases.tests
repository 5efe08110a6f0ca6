// Worked examples that each cross several subjects, through the package's public calls.

import ./helpers {
  amounts, between, charges, daily, day_pass, off_sale, priced, ride, tariff_with, utc, week_pass,
  year_in,
}
import ./hindsight { Account, Pass, Tariff, Use }

test "a late batch can bill only a correction, and withdrawing it refunds that" {
  tariff = tariff_with([Pass { ..day_pass(), level: 1 }, Pass { ..week_pass([]), price: 1000 }])
  var account = Account.resume(tariff, daily("2027-01-04", 2, 900))
  expect account.total() == 1000

  batch = [ride("08:00", 300, "2027-01-06"), Use { ..ride("09:00", 250), level: 1 }]
  receipt = account.record_batch(batch)
  expect amounts(receipt) == (0, 250, 0, 1250) and charges(account) == [700, 0, 550, 0]
  expect amounts(account.withdraw_batch(batch)) == (0, -250, 0, 1000)
  expect receipt.total == 1250
}

test "a move to days that start later can bring a night's uses under one pass" {
  from_midnight = tariff_with([day_pass()])
  uses = [ride("18:00"), ride("23:00"), ride("02:00", day: "2027-01-05")]
  var account = Account.resume(from_midnight, uses)
  expect account.total() == 840

  there = account.move_to(Tariff(year_in("UTC", "04:30"), [day_pass()]))
  expect there.charge == 0 and there.correction == -140 and there.passes().size == 1

  back = account.move_to(from_midnight)
  expect back.charge == 0 and back.correction == 140 and back.passes().is_empty()
}

test "a later fall in price alters a late use's correction, and not its charge" {
  pass = Pass { name: "Seven days", price: 2000, period: :rolling_days(7) }
  (row, correction, total) =
    each((pass, -700, 2000), (Pass { ..pass, changes: [priced("2027-03-03", 100)] }, 0, 800))
  var account = Account.resume(tariff_with([row]), daily("2027-03-03", 3, 700))
  receipt = account.record(ride("08:00", 700, "2027-03-02"))
  expect receipt.charge == 700 and receipt.correction == correction and receipt.total == total
}

test "passes that can never be used are accepted, and never assumed" {
  june = between("2026-06-01 00:00", "2026-07-01 00:00")
  var account = Account(tariff_with([
    Pass { name: "No windows", price: 1, period: :fixed([]) },
    Pass { name: "Last June", price: 1, period: :fixed([june]) },
    Pass { name: "Off sale", price: 1, period: :calendar_day, changes: [off_sale("2026-01-01")] },
  ]))

  receipt = account.record(ride("08:00"))
  expect receipt.charge == 280 and receipt.passes().is_empty()
}

test "daily sums cost what their hourly uses do, if every period is of whole days" {
  tariff = tariff_with([week_pass([]), Pass { ..day_pass(), level: 1 }])
  (monday, wednesday) = (utc("2027-01-04 00:00"), utc("2027-01-06 00:00"))
  hourly = List.filled_by(8 * 24, hour => Use { at: monday + 1h * hour, rate: 20 })
    + List.filled_by(24, hour => Use { at: wednesday + 1h * hour, level: 1, rate: 50 })
  account = Account.resume(tariff, hourly)
  expect account.total() == 3180 and account.passes().map(pass => pass.name) == ["Week", "Day"]

  sums = List.filled_by(8, day => Use { at: monday + 24h * day, rate: 480 })
    + [Use { at: wednesday, level: 1, rate: 1200 }]
  expect Account.resume(tariff, sums).total() == 3180
}

test "resuming gives the earliest fault, but a batch names a use outside the calendar first" {
  tariff = tariff_with([])
  uses = [
    Use { at: utc("2028-01-02 08:00"), rate: 1 },
    Use { at: utc("2027-01-04 08:00"), rate: Int.max_value() },
    Use { at: utc("2027-01-05 08:00"), rate: 1 },
  ]

  var account = Account(tariff), messages = List<Text>()
  _ = Account.resume(tariff, uses) catch error { messages.push("{error}") }
  _ = account.record_batch(uses) catch error { messages.push("{error}") }
  expect messages == [
    "the account's single rates add up to more than 2^63 - 1",
    "the tariff isn't in force at 2028-01-02T08:00:00.000Z",
  ]
}

fn refusal_of(last: Str, pass: Pass) -> Text? {
  _ = tariff_with([pass], last: last) catch error { return "{error}" }
  none
}

test "a tariff's refusal says what's wrong, and names the pass" {
  saver = Pass { name: "Saver", price: 500, period: :calendar_day }
  changes = [priced("2027-03-03", 600), priced("2027-03-03", 700)]
  expect refusal_of("2026-12-31", saver) == "the calendar's last date is before its first"
  expect refusal_of("9999-12-31", saver) == "the calendar has to end before 9999-12-31"
  expect refusal_of("2027-12-31", Pass { ..saver, period: :rolling_days(0) })
    == `the pass "Saver" has a period that lasts for no time`
  expect refusal_of("2027-12-31", Pass { ..saver, period: :rolling_months(100_000) })
    == `the pass "Saver" reaches outside the years 0 to 9999`
  expect refusal_of("2027-12-31", Pass { ..saver, changes })
    == `the pass "Saver" has two changes on one date`
}
