// Worked examples that each cross several subjects, through the package's public calls.

import ./helpers { between, daily, date, off_sale, priced, utc, year_in }
import ./hindsight { Account, Calendar, Pass, Tariff, Use }

test "a late batch can bill only a correction, and withdrawing it refunds that" {
  tariff = Tariff(year_in("UTC"), [
    Pass { name: "Day", price: 700, level: 1, period: :calendar_day },
    Pass { name: "Week", price: 1000, level: 0, period: :calendar_week },
  ])

  var account = Account.resume(tariff, daily("2027-01-04", 2, 900))
  expect account.total() == 1000

  batch = [
    Use { at: utc("2027-01-06 08:00"), rate: 300 },
    Use { at: utc("2027-01-04 09:00"), level: 1, rate: 250 },
  ]

  receipt = account.record_batch(batch)
  expect receipt.charge == 0 and receipt.correction == 250
  expect account.statement().map(line => Int(line.charge)) == [700, 0, 550, 0]

  refund = account.withdraw_batch(batch)
  expect refund.withdrawn_charge == 0 and refund.charge == 0 and refund.correction == -250
  expect receipt.total == 1250
}

test "a move to days that start later can bring a night's uses under one pass" {
  table = [Pass { name: "Day", price: 700, period: :calendar_day }]
  times = ["2027-01-04 18:00", "2027-01-04 23:00", "2027-01-05 02:00"]
  from_midnight = Tariff(year_in("UTC"), table)
  var account = Account.resume(from_midnight, times.map(time => Use { at: utc(time), rate: 280 }))
  expect account.total() == 840

  there = account.move_to(Tariff(year_in("UTC", "04:30"), table))
  expect there.charge == 0 and there.correction == -140 and there.passes().size == 1

  back = account.move_to(from_midnight)
  expect back.charge == 0 and back.correction == 140 and back.passes().is_empty()
}

test "a later fall in price alters a late use's correction, and not its charge" {
  pass = Pass { name: "Seven days", price: 2000, period: :rolling_days(7) }
  (row, correction, total) =
    each((pass, -700, 2000), (Pass { ..pass, changes: [priced("2027-03-03", 100)] }, 0, 800))
  var account = Account.resume(Tariff(year_in("UTC"), [row]), daily("2027-03-03", 3, 700))
  receipt = account.record(Use { at: utc("2027-03-02 08:00"), rate: 700 })
  expect receipt.charge == 700 and receipt.correction == correction and receipt.total == total
}

test "passes that can never be used are accepted, and never assumed" {
  june = between("2026-06-01 00:00", "2026-07-01 00:00")
  var account = Account(Tariff(year_in("UTC"), [
    Pass { name: "No windows", price: 1, period: :fixed([]) },
    Pass { name: "Last June", price: 1, period: :fixed([june]) },
    Pass { name: "Off sale", price: 1, period: :calendar_day, changes: [off_sale("2026-01-01")] },
  ]))

  receipt = account.record(Use { at: utc("2027-01-04 08:00"), rate: 280 })
  expect receipt.charge == 280 and receipt.passes().is_empty()
}

test "daily sums cost what their hourly uses do, if every period is of whole days" {
  tariff = Tariff(year_in("UTC"), [
    Pass { name: "Week", price: 2000, level: 0, period: :calendar_week },
    Pass { name: "Day", price: 700, level: 1, period: :calendar_day },
  ])

  (monday, wednesday) = (utc("2027-01-04 00:00"), utc("2027-01-06 00:00"))
  hourly = List.filled_by(8 * 24, hour => Use { at: monday + 1h * hour, rate: 20 })
    + List.filled_by(24, hour => Use { at: wednesday + 1h * hour, level: 1, rate: 50 })
  account = Account.resume(tariff, hourly)
  expect account.total() == 3180 and account.passes().map(pass => pass.name) == ["Week", "Day"]

  sums = List.filled_by(8, day => Use { at: monday + 24h * day, rate: 480 })
    + [Use { at: wednesday, level: 1, rate: 1200 }]
  expect Account.resume(tariff, sums).total() == 3180
}

test "resuming gives the earliest fault, but a batch names a use outside the calendar first" {
  tariff = Tariff(year_in("UTC"), [])
  uses = [
    Use { at: utc("2028-01-02 08:00"), rate: 1 },
    Use { at: utc("2027-01-04 08:00"), rate: Int.max_value() },
    Use { at: utc("2027-01-05 08:00"), rate: 1 },
  ]

  var account = Account(tariff), messages = List<Text>()
  _ = Account.resume(tariff, uses) catch error { messages.push("{error}") }
  _ = account.record_batch(uses) catch error { messages.push("{error}") }
  expect messages == [
    "the account's single rates add up to more than 2^63 - 1",
    "the tariff isn't in force at 2028-01-02T08:00:00.000Z",
  ]
}

fn refusal_of(last: Str, pass: Pass) -> Text? {
  _ = Tariff(Calendar { ..year_in("UTC"), last: date(last) }, [pass]) catch error {
    return "{error}"
  }

  none
}

test "a tariff's refusal says what's wrong, and names the pass" {
  saver = Pass { name: "Saver", price: 500, period: :calendar_day }
  changes = [priced("2027-03-03", 600), priced("2027-03-03", 700)]
  expect refusal_of("2026-12-31", saver) == "the calendar's last date is before its first"
  expect refusal_of("9999-12-31", saver) == "the calendar has to end before 9999-12-31"
  expect refusal_of("2027-12-31", Pass { ..saver, period: :rolling_days(0) })
    == `the pass "Saver" has a period that lasts for no time`
  expect refusal_of("2027-12-31", Pass { ..saver, period: :rolling_months(100_000) })
    == `the pass "Saver" reaches outside the years 0 to 9999`
  expect refusal_of("2027-12-31", Pass { ..saver, changes })
    == `the pass "Saver" has two changes on one date`
}
