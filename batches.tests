// Recording and withdrawing many uses at once, through the package's public calls.

import random
import ./helpers { account_with, amounts, expect_refused, ride, rides, utc }
import ./hindsight { Account, Use }
import ./model

test "a batch is charged what its uses are on the statement, and corrects the others" {
  var account = account_with(rides(["12:00", "18:00"]))
  expect account.total() == 560

  receipt = account.record_batch([ride("08:00", day: "2027-01-05"), ride("08:00")])
  expect amounts(receipt) == (560, -140, 0, 980)
  expect receipt.passes().map(pass => pass.name) == ["Day"]

  empty = account.record_batch([])
  expect amounts(empty) == (0, 0, 0, 980) and empty.passes() == receipt.passes()

  batch = ["2027-01-06", "2028-01-02", "2026-12-31"].map(day => ride("08:00", day: day))
  expect_refused(edit account, :record_batch(batch), :outside_tariff(utc("2026-12-31 08:00")))
  expect account.uses().size == 4
}

test "a batch's uses at one moment come after the account's, in the order given" {
  var account = account_with([ride("08:00", 300)])
  expect amounts(account.record_batch([ride("08:00", 350), ride("08:00", 200)])) == (400, 0, 0, 700)
  expect account.statement().map(line => (Int(line.use.rate), Int(line.charge)))
    == [(300, 300), (350, 350), (200, 50)]
}

test "a batch may fill an Int but not overflow it, and a use outside the calendar is named first" {
  most = Int.max_value()
  var account = account_with([ride("12:00")])
  dear = Use { ..ride("08:00", most - 560), level: 1 }
  expect_refused(edit account, :record_batch([dear, ride("09:00", 281)]), :total_too_large)

  outside = ride("08:00", day: "2028-01-02")
  expect_refused(edit account, :record_batch([dear, dear, outside]), :outside_tariff(outside.at))
  expect amounts(account.record_batch([dear, ride("09:00")])) == (most - 280, 0, 0, most)
}

test "recording any batch is recording its uses one by one" {
  is_dated = each(false, true)
  for seed in 0..200 {
    var rng = random.new(seed)
    (passes, pool) = model.sample(seed, is_dated)

    // The pool is small, so uses often match or share a moment.
    known = List.filled_by(rng.below(5), _ => pool[rng.below(pool.size)])
    batch = List.filled_by(rng.below(6), _ => pool[rng.below(pool.size)])
    var account = Account.resume(model.tariff_of(passes), known)
    var singly = copy account
    billed = batch.map(use => singly.record(use)).sum(each => each.charge + each.correction)

    receipt = account.record_batch(batch)
    expect receipt.charge + receipt.correction == billed and receipt.total == singly.total()
    expect account.statement() == singly.statement() and receipt.passes() == singly.passes()
    expect account.single_total == singly.single_total
    expect receipt.charge == model.batch_charge(passes, known + batch, batch)
  }
}

test "a withdrawn batch shows its uses' charges, and refunds the fall in the total" {
  var account = account_with(rides(["08:00", "12:00", "18:00", "20:00", "22:00"]))
  expect_refused(
    edit account,
    :withdraw_batch(rides(["12:00", "18:00", "18:00"])),
    :no_such_use(ride("18:00").at),
  )
  expect amounts(account.withdraw_batch([])) == (0, 0, 0, 700)

  receipt = account.withdraw_batch(rides(["20:00", "08:00", "22:00"]))
  expect amounts(receipt) == (0, -140, 280, 560)
  expect account.uses() == rides(["12:00", "18:00"]) and receipt.passes().is_empty()
}

test "a batch that can't be withdrawn names its earliest use at fault, even outside the calendar" {
  var account = account_with(rides(["08:00", "12:00"]))
  batch = [ride("18:00"), ride("08:00"), ride("12:00", 300)]
  expect_refused(edit account, :withdraw_batch(batch), :no_such_use(ride("12:00").at))

  outside = ride("08:00", Int.max_value(), "2026-12-31")
  expect_refused(
    edit account,
    :withdraw_batch(batch[..] + [outside, outside]),
    :no_such_use(outside.at),
  )
}

test "withdrawing any batch is withdrawing its uses one by one" {
  is_dated = each(false, true)
  for seed in 0..300 {
    var rng = random.new(seed)
    (passes, pool) = model.sample(seed, is_dated)
    known = List.filled_by(9, _ => pool[rng.below(6)])
    batch = List.filled_by(rng.below(5), _ => pool[rng.below(6)])
    var account = Account.resume(model.tariff_of(passes), known)
    var singly = copy account, billed = 0, refused = List<Moment>()
    for use in batch {
      receipt = singly.withdraw(use) catch _ {
        refused.push(use.at)
        continue
      }

      billed += receipt.charge + receipt.correction
    }

    if refused.min() is some(moment) {
      expect_refused(edit account, :withdraw_batch(batch), :no_such_use(moment))
      continue
    }

    receipt = account.withdraw_batch(batch)
    expect amounts(receipt) == (0, billed, model.batch_charge(passes, known, batch), singly.total())
    expect account.statement() == singly.statement() and receipt.passes() == singly.passes()
    expect account.single_total == singly.single_total
  }
}
