// The helpers that several test files share.

import time { Date, TimeOfDay }
import tzdata
import ./account { Account, Receipt, RecordError }
import ./calendar { Calendar }
import ./cover { Use }
import ./prices { Change }
import ./schedule { Window }
import ./tariff { Pass, Tariff }

pub fn date(text: Str) -> Date { Date.parse(text) else panic("not a date: {text}") }

// Reads a time in UTC, such as "2027-01-08 09:30".
pub fn utc(text: Str) -> Moment { time.parse("{text}:00Z") else panic("not a time: {text}") }

pub fn between(start: Str, end: Str) -> Window { Window { start: utc(start), end: utc(end) } }

// The year 2027.
pub fn year_in(zone_name: Str, day_starts: Str = "00:00") -> Calendar {
  Calendar {
    first: date("2027-01-01"),
    last: date("2027-12-31"),
    zone: tzdata.load(zone_name) else panic("no such zone"),
    day_starts: TimeOfDay.parse(day_starts) else panic("not a time of day"),
  }
}

pub fn priced(day: Str, price: Int) -> Change { Change { on: date(day), price } }

pub fn off_sale(day: Str) -> Change { Change { on: date(day), price: none } }

pub fn day_pass(changes: [Change] = []) -> Pass {
  Pass { name: "Day", price: 700, period: :calendar_day, changes }
}

pub fn week_pass(changes: [Change]) -> Pass {
  Pass { name: "Week", price: 2000, period: :calendar_week, changes }
}

// Its calendar has the defaults, which are midnight UTC and weeks from Monday.
pub fn tariff_with(passes: [Pass], first: Str = "2027-01-01", last: Str = "2027-12-31") -> Tariff {
  Tariff(Calendar { first: date(first), last: date(last) }, passes)
}

pub fn ride(time: Str, rate: Int = 280, day: Str = "2027-01-04") -> Use {
  Use { at: utc("{day} {time}"), rate }
}

pub fn rides(times: [Str]) -> List<Use> { times.map(time => ride(time)) }

// One use at 08:00 UTC on each of `count` days.
pub fn daily(first: Str, count: Size, rate: Int) -> List<Use> {
  List.filled_by(count, day => Use { at: utc("{first} 08:00") + 24h * day, rate })
}

// Monday to Friday, from 1 March 2027.
pub fn two_weeks() -> List<Use> { daily("2027-03-01", 5, 600) + daily("2027-03-08", 5, 600) }

// An account that has recorded these uses, one by one.
pub fn account_with(uses: [Use], tariff: Tariff = tariff_with([day_pass()])) -> Account {
  var account = Account(tariff)
  for use in uses { _ = account.record(use) }
  account
}

pub fn charges(account: Account) -> List<Int> { account.statement().map(line => Int(line.charge)) }

// The charge, the correction, the withdrawn charge and the new total.
pub fn amounts(receipt: Receipt) -> (Int, Int, Int, Int) {
  (receipt.charge, receipt.correction, receipt.withdrawn_charge, receipt.total)
}

pub type Call =
  | record(Use)
  | record_batch(List<Use>)
  | move_to(Tariff)
  | withdraw(Use)
  | withdraw_batch(List<Use>)

fn make(edit account: Account, call: Call) -> Receipt {
  match call {
    :record(use) => account.record(use)
    :record_batch(uses) => account.record_batch(uses)
    :move_to(tariff) => account.move_to(tariff)
    :withdraw(use) => account.withdraw(use)
    :withdraw_batch(uses) => account.withdraw_batch(uses)
  }
}

// The call has to fail for this reason, and leave the account as it was.
pub fn expect_refused(edit account: Account, call: Call, reason: RecordError) {
  (lines, total, single_total) = (account.statement(), account.total(), account.single_total)
  expect make(edit account, call) fails
  _ = make(edit account, call) catch error { expect error == reason }
  expect account.statement() == lines
  expect account.total() == total and account.single_total == single_total
}
