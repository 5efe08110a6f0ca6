// Recording and withdrawing many uses at once, through the package's public calls.

import random
import tasks
import ./helpers { date }
import ./hindsight { Account, Calendar, Pass, RecordError, Tariff, Use }

fn tariff_of(passes: [Pass]) -> Tariff {
  Tariff(Calendar { first: date("2027-01-01"), last: date("2027-12-31") }, passes)
}

fn metered_tariff() -> Tariff {
  tariff_of([
    Pass { name: "24 hours", price: 700, period: :rolling(24h) },
    Pass { name: "Week", price: 3000, period: :calendar_week },
    Pass { name: "Month", price: 12_000, period: :rolling_months(1) },
  ])
}

// One use every two minutes.
fn readings(first: Moment, count: Size) -> List<Use> {
  List.filled_by(count, i => Use { at: first + 2m * i, rate: 2 })
}

// The test fails if this takes more work than the limit. Under the metered tariff, a rebuild needs
// about 5 ms for each thousand uses.
fn within<T: Copy + Owned>(limit: Duration, work: fn() -> T fails RecordError) -> T {
  tasks.isolated(limits: tasks.Limits { cpu: :total(limit) }, () => work())
}

test "a second meter's two weeks are billed quickly, in either order" {
  tariff = metered_tariff()
  late = readings(tariff.term.start + 1m, 10_080)
  batch = each(copy late, late.reversed())
  account = Account.resume(tariff, readings(tariff.term.start, 10_080))
  expect account.total() == 7900

  total = within(150ms, () => {
    var billed = copy account
    for use in batch.sorted_by(use => use.at) { _ = billed.record(use) }
    billed.total()
  })

  expect total == 7900
}

test "a large account's first day is withdrawn quickly, in either order" {
  set_time_limit(120s)
  tariff = metered_tariff()
  uses = readings(tariff.term.start, 200_000)
  batch = each(copy uses[..720], uses[..720].reversed())
  account = Account.resume(tariff, uses)
  expect account.total() == 111_000

  total = within(1.5s, () => {
    var billed = copy account
    for use in batch.sorted_by(use => use.at).reversed() { _ = billed.withdraw(use) }
    billed.total()
  })

  expect total == 110_800
}

test "any batch takes about the work of pricing the uses from its earliest on, just once" {
  set_time_limit(120s)
  tariff = metered_tariff()
  var rng = random.new(each(0..12))
  uses = if each(false, true) {
    readings(tariff.term.start, 4000)
  } else {
    List.filled_by(4000, i => Use { at: tariff.term.start + 24h * (i / 2000), rate: 1 + i })
  }

  // The batch is some of the uses from `first` on, in any order.
  first = rng.below(2) * 2000
  share = 1 + rng.below(10)
  var batch = uses[first..].filter(_ => rng.below(10) < share)
  rng.shuffle(edit batch)

  is_withdrawing = each(false, true)
  account = Account.resume(tariff, uses)
  priced_count = uses.size - first + if is_withdrawing { 0 } else { batch.size }
  count = within(8us * priced_count, () => {
    var billed = copy account
    in_order = batch.sorted_by(use => use.at)
    if is_withdrawing {
      for use in reverse in_order { _ = billed.withdraw(use) }
    } else {
      for use in in_order { _ = billed.record(use) }
    }

    billed.uses().size
  })

  expect count == if is_withdrawing { uses.size - batch.size } else { uses.size + batch.size }
}
