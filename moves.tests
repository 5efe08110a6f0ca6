// Moving an account to a revised tariff, through the package's public calls.

import random
import ./helpers {
  account_with, between, charges, daily, date, expect_refused, off_sale, priced, tariff_with,
  two_weeks, utc, week_pass, year_in,
}
import ./hindsight { Account, Calendar, Change, Pass, Period, Tariff, Use }
import ./model

fn weekly(changes: [Change], first: Str = "2027-01-01", last: Str = "2027-12-31") -> Tariff {
  tariff_with([week_pass(changes)], first, last)
}

fn rise() -> List<Change> { [priced("2027-03-03", 2400)] }

test "a move to a backdated rise bills the difference, and a move back refunds it" {
  var account = Account.resume(weekly([]), two_weeks())
  expect account.total() == 4000

  receipt = account.move_to(weekly(rise()))
  expect receipt.charge == 0 and receipt.correction == 400 and receipt.total == 4400
  expect receipt.passes().map(pass => pass.price) == [2000, 2400]
  expect account.uses() == two_weeks() and account.single_total == 6000
  expect account.move_to(weekly([])).correction == -400
}

test "a saved account is resumed under its old tariff, and then billed by the move" {
  running = account_with(two_weeks(), weekly([]))
  var resumed = Account.resume(weekly([]), running.uses())
  revised = weekly(rise(), last: "2028-12-31")
  expect resumed.move_to(revised).correction == 400
  expect Account.resume(revised, resumed.uses()).total() == 4400
}

test "a move to a change that's still to come alters no charge" {
  var account = Account.resume(weekly([]), two_weeks())
  before = charges(account)
  expect account.move_to(weekly([priced("2027-03-13", 100)])).correction == 0
  expect charges(account) == before
}

test "a move to a backdated cut is a refund" {
  var account = Account.resume(weekly([]), two_weeks())
  receipt = account.move_to(weekly([priced("2027-03-08", 100)]))
  expect receipt.correction == -1900 and receipt.total == 2100
  expect charges(account) == [600, 600, 600, 200, 0, 100, 0, 0, 0, 0]
}

test "a move can extend the calendar, and can't then leave a use outside it" {
  var account = Account.resume(weekly(rise()), two_weeks())
  [third, fourth, fifth] = daily("2028-01-03", 3, 600) else panic("there are three")
  expect account.record(fourth) fails :outside_tariff(_)
  expect account.move_to(weekly(rise(), last: "2028-12-31")).correction == 0
  _ = account.record(fourth)
  expect account.record(third).total == 5600

  expect_refused(edit account, :move_to(weekly(rise())), :outside_tariff(third.at))
  expect account.total() == 5600
  expect account.record(fifth).charge == 600
}

test "a move that leaves out uses at both ends names the earliest" {
  var account = account_with(two_weeks().reversed(), weekly([]))
  narrow = weekly([], "2027-03-03", "2027-03-09")
  expect_refused(edit account, :move_to(narrow), :outside_tariff(utc("2027-03-01 08:00")))
}

// The changes that launch a pass, in the way that README.md gives.
fn launch(day: Str, price: Int) -> List<Change> { [off_sale("0000-01-01"), priced(day, price)] }

fn yearly(changes: [Change], first: Str) -> Tariff {
  tariff_with([Pass { name: "Year", price: 2000, period: :rolling_months(12), changes }], first)
}

test "a launched pass isn't sold early when the first date moves back for a late record" {
  changes = launch("2027-09-01", 2000)
  var account = Account.resume(yearly(changes, "2027-01-01"), daily("2027-03-08", 5, 600))
  expect account.total() == 3000

  receipt = account.move_to(yearly(changes, "2026-12-31"))
  expect receipt.charge == 0 and receipt.correction == 0
  expect account.record(Use { at: utc("2026-12-31 08:00"), rate: 600 }).total == 3600
  expect account.passes().is_empty()
}

test "no first date before a launch sells the pass early, or alters the total" {
  period = each(
    Period.calendar_week,
    :calendar_year,
    :rolling(8760h),
    :rolling_days(400),
    :rolling_months(12),
    :fixed([between("2020-01-01 00:00", "2030-01-01 00:00")]),
  )

  pass = Pass { name: "New", price: 2000, period, changes: launch("2027-09-01", 2000) }
  uses = daily("2027-08-31", 14, 600)
  calendar = year_in(each("UTC", "Pacific/Auckland"), "04:30")
  var account = Account.resume(Tariff(calendar, [pass]), uses)
  var rng = random.new(1)
  for _ in 0..20 {
    first = date("2027-08-31").plus_days(-rng.below(1000)) else panic("it's a recent date")
    expect account.move_to(Tariff(Calendar { ..calendar, first }, [pass])).correction == 0
    expect account.passes().all(assumed => assumed.window.start > uses[0].at)
  }
}

test "moving the first date back across a change can refund, and forward can bill" {
  stopped = [off_sale("2027-01-01")]
  var account = Account.resume(yearly(stopped, "2027-01-01"), daily("2027-03-08", 5, 600))
  expect account.move_to(yearly(stopped, "2026-12-31")).correction == -1000

  var holder = Account.resume(weekly(rise()), daily("2027-03-04", 4, 700))
  expect holder.move_to(weekly(rise(), "2027-03-04")).correction == 400
}

test "an account with no uses moves to any dates" {
  var account = Account(weekly([]))
  receipt = account.move_to(weekly([], "2030-01-01", "2030-01-01"))
  expect receipt.correction == 0 and receipt.total == 0 and receipt.passes().is_empty()
  expect account.record(two_weeks()[0]) fails :outside_tariff(_)
}

test "a move leaves other accounts and earlier receipts alone" {
  tariff = weekly([])
  var account = Account(tariff), other = Account.resume(tariff, two_weeks()[..9])
  receipts = two_weeks().map(use => account.record(use))
  _ = account.move_to(weekly(rise()))
  expect receipts[9].total == 4000 and receipts[9].passes().map(pass => pass.price) == [2000, 2000]
  expect other.record(two_weeks()[9]).total == 4000
}

test "a move can refund or charge as much as an Int holds" {
  most = Int.max_value()
  none_sold = Tariff(year_in("UTC"), [])
  var account = Account.resume(none_sold, daily("2027-03-01", 1, most))
  expect account.move_to(weekly([priced("2027-03-01", 0)])).correction == -most
  expect account.move_to(none_sold).correction == most
}

test "after any moves, an account is one that had its present tariff all along" {
  for seed in 0..200 {
    var rng = random.new(seed)
    (first_passes, uses) = model.sample(seed, true)
    var passes = first_passes, billed = 0
    var account = Account(model.tariff_of(passes))
    for i, use in uses {
      is_moving = rng.below(3) == 0
      if is_moving { passes = model.sample(rng.below(10_000), true).0 }
      var all_along = account_with(uses[..i], model.tariff_of(passes))

      if is_moving {
        moved = account.move_to(model.tariff_of(passes))
        billed += moved.charge + moved.correction
        expect billed == model.least_cost(passes, uses[..i]) and moved.total == billed
        expect moved.charge == 0 and moved.passes() == all_along.passes()
      }

      (a, b) = (account.record(use), all_along.record(use))
      billed += a.charge + a.correction
      expect a.charge == b.charge and a.correction == b.correction and a.passes() == b.passes()
      expect account.statement() == all_along.statement() and account.total() == billed
    }
  }
}

test "a change alters no charge for a use before it, whenever that's reported" {
  for seed in 0..300 {
    var rng = random.new(seed)
    (passes, uses) = model.sample(seed, true)
    day = 1 + rng.below(3)
    var revised = copy passes
    for edit pass in revised {
      pass.changes[day] = if rng.below(4) == 0 { none } else { rng.below(13) }
    }

    var kept = Account.resume(model.tariff_of(passes), uses[..5])
    var moved = copy kept
    _ = moved.move_to(model.tariff_of(revised))
    takes_effect = kept.tariff().term.start + 24h * day
    for use in uses[5..] {
      (a, b) = (kept.record(use), moved.record(use))
      expect a.charge == b.charge or use.at >= takes_effect
    }

    count = uses.count(use => use.at < takes_effect)
    expect charges(moved)[..count] == charges(kept)[..count]
  }
}
