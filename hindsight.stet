// Charges a stream of uses as though the cheapest mix of single rates and timed passes had been
// bought. Make one Tariff from a Calendar and a table of passes, and an Account for each customer.
//
//     var account = Account(tariff)
//     receipt = account.record(Use { at, level: 0, rate: 280 })
//     owed = receipt.charge + receipt.correction
//
// A pass's `changes` give its later prices, and `account.move_to(revised)` brings a new tariff to
// an account that's already running. `account.withdraw(use)` takes back a use that was recorded by
// mistake. For many late records or withdrawals, use `record_batch` or `withdraw_batch`.

pub module

import ./account
import ./calendar
import ./cover
import ./prices
import ./schedule
import ./tariff

pub type Calendar = calendar.Calendar
pub type Weekday = calendar.Weekday
pub type Period = calendar.Period
pub type Window = schedule.Window
pub type Change = prices.Change
pub type Pass = tariff.Pass
pub type Tariff = tariff.Tariff
pub type TariffError = tariff.TariffError

pub type Amount = cover.Amount
pub type Level = cover.Level
pub type Use = cover.Use
pub type AssumedPass = cover.AssumedPass

pub type Account = account.Account
pub type Receipt = account.Receipt
pub type Line = account.Line
pub type RecordError = account.RecordError
