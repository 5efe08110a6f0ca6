// Taking back a use, through the package's public calls.

import random
import ./helpers {
  account_with, amounts, charges, day_pass, expect_refused, priced, ride, rides, tariff_with, utc,
}
import ./hindsight { Account, Pass, Use }
import ./model

test "a withdrawal refunds the fall in the total, and the use can be recorded again" {
  var account = account_with(rides(["08:00", "12:00"]))
  original = account.record(ride("18:00"))
  expect charges(account) == [280, 280, 140]

  receipt = account.withdraw(ride("18:00"))
  expect amounts(receipt) == (0, -140, 140, 560) and receipt.passes().is_empty()
  expect account.total() == 560 and account.passes().is_empty() and account.single_total == 560
  expect account.uses() == rides(["08:00", "12:00"])
  expect original.total == 700 and original.passes().map(pass => pass.name) == ["Day"]
  expect amounts(account.record(ride("18:00"))) == (140, 0, 0, 700)
}

test "a withdrawal that leaves the total as it was refunds nothing" {
  var account = account_with(rides(["08:00", "12:00", "18:00", "20:00", "22:00"]))
  expect account.total() == 700

  receipt = account.withdraw(ride("20:00"))
  expect amounts(receipt) == (0, 0, 0, 700) and receipt.passes().map(pass => pass.name) == ["Day"]
  expect account.single_total == 1120
}

test "a use can be withdrawn just as often as it was recorded" {
  var account = account_with([ride("08:00"), ride("08:00"), ride("08:00", day: "2027-01-05")])
  expect account.total() == 840
  expect amounts(account.withdraw(ride("08:00"))) == (0, -280, 280, 560)
  expect amounts(account.withdraw(ride("08:00"))) == (0, -280, 280, 280)
  expect_refused(edit account, :withdraw(ride("08:00")), :no_such_use(ride("08:00").at))
  expect account.total() == 280
}

test "a withdrawal is refused unless its time, level and rate all match" {
  use = ride("08:00")
  var account = account_with([use])
  others = [
    Use { ..use, rate: 300 },
    Use { ..use, level: 1 },
    Use { ..use, at: use.at + 1us },
    ride("08:00", day: "2028-01-04"),
  ]

  for other in others {
    expect_refused(edit account, :withdraw(other), :no_such_use(other.at))
  }

  expect account.uses() == [use] and account.total() == 280
}

test "of several uses that match, the one that was recorded last is withdrawn" {
  var account = account_with([300, 200, 300].map(rate => ride("08:00", rate)))
  expect charges(account) == [300, 200, 200]
  expect amounts(account.withdraw(ride("08:00", 300))) == (0, -200, 200, 500)
  expect account.statement().map(line => line.use) == [ride("08:00", 300), ride("08:00", 200)]
}

test "the withdrawn charge is as corrected by a late record, even after a resume" {
  var account = account_with(rides(["12:00", "18:00"]))
  expect charges(account) == [280, 280]
  expect account.record(ride("08:00")).total == 700

  if each(false, true) { account = Account.resume(account.tariff(), account.uses()) }
  expect amounts(account.withdraw(ride("18:00"))) == (0, -140, 140, 560)
}

test "the withdrawn charge is as corrected by a move" {
  var account = account_with(rides(["08:00", "12:00", "18:00"]))
  expect account.move_to(tariff_with([day_pass([priced("2027-01-04", 600)])])).total == 600
  expect amounts(account.withdraw(ride("18:00"))) == (0, -40, 40, 560)
}

test "a withdrawn use no longer stops a move, and the last one leaves an empty account" {
  july = ride("08:00", day: "2027-07-01")
  half_year = tariff_with([day_pass()], last: "2027-06-30")
  var account = account_with([ride("08:00"), july])
  expect account.move_to(half_year) fails :outside_tariff(_)
  expect amounts(account.withdraw(july)) == (0, -280, 280, 280)
  expect account.move_to(half_year).correction == 0
  expect amounts(account.withdraw(ride("08:00"))) == (0, -280, 280, 0)
  expect account.total() == 0 and account.statement().is_empty()
  expect_refused(edit account, :withdraw(ride("08:00")), :no_such_use(ride("08:00").at))
}

test "a refund is less than the use's charge if later uses have to make up a pass's price" {
  var account = account_with(rides(["08:00", "12:00", "18:00", "20:00", "22:00"]))
  expect amounts(account.withdraw(ride("08:00"))) == (0, 0, 280, 700)
  expect amounts(account.withdraw(ride("12:00"))) == (0, 0, 280, 700)
  expect amounts(account.withdraw(ride("18:00"))) == (0, -140, 280, 560)
  expect charges(account) == [280, 280]
}

test "a refund is more than the use's charge if that use made later ones dearer" {
  tariff = tariff_with([
    Pass { ..day_pass(), level: 1 },
    Pass { name: "Week", price: 1000, level: 0, period: :calendar_week },
  ])

  outer = Use { ..ride("09:00", 250), level: 1 }
  var account = account_with([ride("08:00", 900), outer, ride("08:00", 900, "2027-01-05")], tariff)
  expect charges(account) == [700, 0, 550]
  expect amounts(account.withdraw(outer)) == (0, -250, 0, 1000)
}

test "a withdrawal leaves other accounts alone, even a copy" {
  uses = rides(["08:00", "12:00", "18:00"])
  var account = account_with(uses)
  var other = if each(false, true) { copy account } else { account_with(uses, account.tariff()) }
  _ = account.withdraw(ride("08:00"))
  expect other.uses() == uses and charges(other) == [280, 280, 140] and other.passes().size == 1
  expect amounts(other.withdraw(ride("08:00"))) == (0, -140, 280, 560)
}

test "a withdrawal can refund as much as an Int holds, which makes room for other uses" {
  most = Int.max_value()
  dear = Use { ..ride("08:00", most), level: 1 }
  var account = account_with([dear])
  expect account.record(ride("12:00")) fails :total_too_large
  expect amounts(account.withdraw(dear)) == (0, -most, most, 0)
  expect amounts(account.record(ride("12:00"))) == (280, 0, 0, 280)
}

test "a refusal's message has the time that was given" {
  expect "{hindsight.RecordError.no_such_use(utc("2027-01-04 08:00"))}"
    == "the account has no use at 2027-01-04T08:00:00.000Z with that level and single rate"
}

test "any mix of records, withdrawals, moves and resumes agrees with a plain list of uses" {
  set_time_limit(120s)
  is_dated = each(false, true)
  for seed in 0..150 {
    var rng = random.new(seed)
    (first_passes, pool) = model.sample(seed, is_dated)
    var passes = first_passes, recorded = List<Use>(), billed = 0
    var account = Account(model.tariff_of(passes))
    for _ in 0..30 {
      // The pool is small, so a use is often recorded twice, or withdrawn when it isn't there.
      use = pool[rng.below(pool.size)]
      match rng.below(10) {
        0 => account = Account.resume(account.tariff(), account.uses())
        1 => {
          passes = model.sample(rng.below(10_000), is_dated).0
          billed += account.move_to(model.tariff_of(passes)).correction
        }
        2..=6 if recorded.size < 9 => {
          recorded.push(use)
          receipt = account.record(use)
          billed += receipt.charge + receipt.correction
        }
        else => if model.withdraw(passes, edit recorded, use) is some(charge) {
          receipt = account.withdraw(use)
          billed += receipt.charge + receipt.correction
          expect receipt.withdrawn_charge == charge and receipt.total == billed
          expect -use.rate <= receipt.charge + receipt.correction <= 0
          expect model.cost_with(receipt.passes(), recorded) == billed
        } else {
          expect_refused(edit account, :withdraw(use), :no_such_use(use.at))
        }
      }

      lines = account.statement().map(line => (line.use, Int(line.charge)))
      expect lines == model.statement(passes, recorded)
      expect billed == model.least_cost(passes, recorded) and account.total() == billed
      expect account.single_total == recorded.sum(other => other.rate)
      expect account.passes() == account_with(recorded, account.tariff()).passes()
    }
  }
}
