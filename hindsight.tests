import ./helpers { account_with, between, charges, day_pass, expect_refused, tariff_with, utc }
import ./model

// Records a use, and returns its charge and its correction.
fn record_at(edit account: Account, at: Str, rate: Amount = 300, level: Level = 0) -> (Int, Int) {
  receipt = account.record(Use { at: utc(at), level, rate })
  (receipt.charge, receipt.correction)
}

test "single rates are charged until a pass would have been cheaper" {
  var account = Account(tariff_with([day_pass()]))
  expect record_at(edit account, "2027-01-04 08:00") == (300, 0)
  expect record_at(edit account, "2027-01-04 12:00") == (300, 0)
  expect account.passes().is_empty()
  expect record_at(edit account, "2027-01-04 18:00") == (100, 0)
  expect record_at(edit account, "2027-01-04 23:59") == (0, 0)
  expect record_at(edit account, "2027-01-05 00:00") == (300, 0)

  window = between("2027-01-04 00:00", "2027-01-05 00:00")
  expect account.passes() == [AssumedPass { name: "Day", price: 700, level: 0, window }]
  expect account.total() == 1000 and account.single_total == 1500
}

test "a week pass replaces day passes, but an earlier receipt keeps its own" {
  var account =
    Account(tariff_with([day_pass(), Pass { name: "Week", price: 1000, period: :calendar_week }]))
  monday = account.record(Use { at: utc("2027-01-04 08:00"), rate: 900 })
  sunday = account.record(Use { at: utc("2027-01-10 08:00"), rate: 900 })
  expect monday.charge == 700 and monday.passes().map(pass => pass.name) == ["Day"]
  expect sunday.charge == 300 and sunday.passes().map(pass => pass.name) == ["Week"]
}

test "a use above every pass is paid singly" {
  var account = Account(tariff_with([day_pass()]))
  expect record_at(edit account, "2027-01-04 08:00", 900) == (700, 0)
  expect record_at(edit account, "2027-01-04 09:00", 2500, Int.max_value()) == (2500, 0)
  expect record_at(edit account, "2027-01-04 10:00") == (0, 0)
}

test "a free pass is assumed once, however often other uses come between those that it covers" {
  var account =
    Account(tariff_with([Pass { name: "Concession", price: 0, period: :calendar_year }]))
  for day in 1..=9 {
    _ = record_at(edit account, "2027-01-0{day} 08:00")
    _ = record_at(edit account, "2027-01-0{day} 18:00", 500, 1)
  }

  expect account.passes().map(pass => pass.name) == ["Concession"]
}

test "a late record is charged as if on time, and the uses after it are refunded" {
  var account = Account(tariff_with([day_pass()]))
  _ = record_at(edit account, "2027-01-04 12:00")
  _ = record_at(edit account, "2027-01-04 18:00")
  expect record_at(edit account, "2027-01-04 08:00") == (300, -200)
}

test "a correction can be a further charge, within the late use's rate" {
  var account = Account(tariff_with([
    Pass { ..day_pass(), level: 1 },
    Pass { name: "Week", price: 1000, level: 0, period: :calendar_week },
  ]))

  _ = record_at(edit account, "2027-01-04 08:00", 900)
  _ = record_at(edit account, "2027-01-05 08:00", 900)

  // On Monday, this would have been free with the day pass, but the week pass doesn't cover it.
  expect record_at(edit account, "2027-01-04 09:00", 250, 1) == (0, 250)
}

test "uses at the same moment are all charged, and none of them is late" {
  var account = Account(tariff_with([day_pass()]))
  for charge in [300, 300, 100, 0] {
    expect record_at(edit account, "2027-01-04 08:00") == (charge, 0)
  }
}

test "a use outside the tariff's dates is refused, and changes nothing" {
  var account = Account(tariff_with([day_pass()]))
  _ = record_at(edit account, "2027-01-01 00:00")
  at = each(utc("2027-01-01 00:00") - 1us, utc("2028-01-01 00:00"), Moment.epoch())
  expect_refused(edit account, :record(Use { at, rate: 300 }), :outside_tariff(at))
  expect account.total() == 300 and account.single_total == 300 and account.uses().size == 1
}

test "amounts may fill an Int, and a use that would overflow one is refused" {
  most = Int.max_value()
  var account = Account(tariff_with([
    Pass { name: "Near", price: most, period: :rolling(Duration.from_seconds(most)) },
    Pass { name: "Far", price: most - 2, level: 1, period: :calendar_day },
  ]))

  expect record_at(edit account, "2027-01-04 08:00", most - 1, 1) == (most - 2, 0)
  expect record_at(edit account, "2027-01-03 08:00", 1, 1) == (1, 0)
  expect record_at(edit account, "2027-01-05 08:00", 1) fails :total_too_large
  expect account.total() == most - 1 and account.uses().size == 2
}

test "the cheapest cover is the same when its amounts are scaled up to fill an Int" {
  is_dated = each(false, true)
  for seed in 0..300 {
    (passes, uses) = model.sample(seed, is_dated)
    scale = Int.max_value() / max(uses.sum(use => use.rate), 12)
    dear = uses.map(use => Use { ..use, rate: use.rate * scale })
    expect Account.resume(model.tariff_of(passes, scale), dear).total()
      == model.least_cost(passes, uses) * scale
  }
}

test "every receipt keeps the rules, in whatever order the uses arrive" {
  is_dated = each(false, true)
  for seed in 0..300 {
    (passes, uses) = model.sample(seed, is_dated)
    var account = Account(model.tariff_of(passes)), billed = 0
    for i, use in uses {
      receipt = account.record(use)
      billed += receipt.charge + receipt.correction
      expect billed == model.least_cost(passes, uses[..i + 1]) and receipt.total == billed
      expect billed == model.cost_with(receipt.passes(), uses[..i + 1])
      expect 0 <= receipt.charge + receipt.correction <= use.rate

      earlier = uses[..i].filter(other => other.at <= use.at)
      expect receipt.charge
        == model.least_cost(passes, earlier + [use]) - model.least_cost(passes, earlier)
    }
  }
}

test "a receipt's charge and correction are the changes in the statement" {
  is_dated = each(false, true)
  for seed in 0..300 {
    (passes, uses) = model.sample(seed, is_dated)
    var account = Account(model.tariff_of(passes))
    for use in uses {
      before = charges(account)
      position = account.uses().count(other => other.at <= use.at)
      receipt = account.record(use)
      after = charges(account)
      expect after[..position] == before[..position] and after[position] == receipt.charge
      expect after[position + 1..].sum() - before[position..].sum() == receipt.correction
    }
  }
}

test "a statement gives each use its corrected charge, and the pass that covers it" {
  var account = Account(tariff_with([day_pass()]))
  for time in ["18:00", "12:00", "08:00"] { _ = record_at(edit account, "2027-01-04 {time}") }
  _ = record_at(edit account, "2027-01-04 09:00", 500, 1)
  expect account.statement().map(line => (Int(line.charge), line.pass is not none))
    == [(300, true), (500, false), (300, true), (100, true)]
}

test "a statement adds up to the total, both by its charges and by what's paid for" {
  is_dated = each(false, true)
  for seed in 0..300 {
    (passes, uses) = model.sample(seed, is_dated)
    account = Account.resume(model.tariff_of(passes), uses)
    lines = account.statement()
    singles = lines.filter(line => line.pass is none).sum(line => line.use.rate)
    expect lines.map(line => line.use) == uses.sorted_by(use => use.at)
    expect lines.sum(line => line.charge) == account.total()
    expect singles + account.passes().sum(pass => pass.price) == account.total()
    for line in lines {
      if line.pass is some(pass) {
        expect account.passes().has(pass) and model.is_within(line.use, pass)
      }
    }
  }
}

test "a resumed account carries on just as the one that was saved" {
  is_dated = each(false, true)
  for seed in 0..300 {
    (passes, uses) = model.sample(seed, is_dated)
    tariff = model.tariff_of(passes)
    var saved = account_with(uses[..7], tariff)
    var resumed = Account.resume(tariff, saved.uses())
    for use in uses[7..] {
      (a, b) = (saved.record(use), resumed.record(use))
      expect a.charge == b.charge and a.correction == b.correction and a.passes() == b.passes()
    }
  }
}

test "resuming under another tariff reprices the uses, and no later receipt corrects for that" {
  var saved = Account(tariff_with([]))
  for time in ["08:00", "12:00", "18:00"] { _ = record_at(edit saved, "2027-01-04 {time}") }

  var resumed = Account.resume(tariff_with([day_pass()]), saved.uses())
  expect saved.total() == 900 and resumed.total() == 700
  expect record_at(edit resumed, "2027-01-05 08:00") == (300, 0)
}

test "resuming refuses a use that the tariff doesn't reach" {
  expect Account.resume(model.tariff_of([]), [
    Use { at: Moment.epoch(), rate: 1 },
  ]) fails :outside_tariff(_)
}

test "resuming accepts single rates that just fill an Int, and refuses one more" {
  tariff = model.tariff_of([])
  uses = [Int.max_value() - 1, 1, 1].map(rate => Use { at: tariff.term.start, rate })
  expect Account.resume(tariff, uses[..2]).uses() == uses[..2]
  expect Account.resume(tariff, uses) fails :total_too_large
  expect Account.resume(tariff, []).statement().is_empty()
}
