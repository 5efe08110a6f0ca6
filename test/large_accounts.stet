// Times large accounts, and checks that each one's bill, statement and resumed total agree.

import hindsight { Account, Calendar, Change, Pass, Period, Tariff, Use }
import random
import time { Date }

// `rise` says how seldom a use goes up one more level: 4 is one time in four. Each price
// changes once in each of the first `years`.
table Workload | count: Size | levels: Int | rise: Int | rate: Int | gap: Duration
    | is_shuffled: Bool | years: Size {
  commuter | 7300    | 3 | 4 | 280 | 12h | false | 0
  dated    | 7300    | 3 | 4 | 280 | 12h | false | 10
  shuffled | 365     | 3 | 4 | 280 | 12h | true  | 0
  zones    | 2000    | 6 | 2 | 280 | 12h | false | 0
  metered  | 200_000 | 1 | 1 | 2   | 2m  | false | 0
  tiered   | 10_000  | 2 | 4 | 2   | 2m  | false | 0
  light    | 10_000  | 3 | 2 | 2   | 20m | false | 0
  busy     | 5000    | 3 | 2 | 20  | 15m | false | 0
}

const lengths: List<(Int, Period)> = [
  (700, :rolling(24h)),
  (3000, :calendar_week),
  (3300, :rolling_days(7)),
  (12_000, :rolling_months(1)),
  (130_000, :rolling_months(12)),
]

fn tariff_for(workload: Workload, years: Size) -> Tariff {
  var passes = List<Pass>()
  for level in 0..workload.levels {
    for (price, period) in lengths {
      plain = price * (3 + level) / 3
      changes = List.filled_by(years, i => {
        Change { on: Date { year: 2027 + i, month: 3, day: 3 }, price: plain * (31 + i) / 30 }
      })

      passes.push(Pass { name: "Pass", price: plain, level, period, changes })
    }
  }

  first = Date { year: 2027, month: 1, day: 1 }
  Tariff(Calendar { first, last: Date { ..first, year: 2127 } }, passes)
}

fn uses_for(workload: Workload, start: Moment) -> List<Use> {
  var rng = random.new(1), at = start
  var uses = List.filled_by(workload.count, _ => {
    var level = 0
    while level + 1 < workload.levels and rng.below(workload.rise) == 0 { level += 1 }
    at += 1s * rng.below(2 * workload.gap.seconds())
    Use { at, level, rate: workload.rate * (2 + level) / 2 + rng.below(2) }
  })

  if workload.is_shuffled { rng.shuffle(edit uses) }
  uses
}

// Whether an account that began with no changes comes to the same total, once it's moved to them.
fn moves_in(workload: Workload, uses: [Use], total: Int) -> Bool {
  var account = Account.resume(tariff_for(workload, 0), uses)
  billed = account.total()
  revised = tariff_for(workload, workload.years)
  started = Clock.monotonic()
  correction = account.move_to(revised).correction
  Console.print("{workload.name}: moving cost {correction}, in {Clock.monotonic() - started}")
  billed + correction == total
}

// Whether withdrawing the oldest use gives the total of an account that never had it, and reporting
// it again charges just what was refunded.
fn takes_back(workload: Workload, edit account: Account) -> Bool {
  oldest = copy account.uses()[0]
  started = Clock.monotonic()
  refund = account.withdraw(oldest)
  withdrawn = Clock.monotonic()
  late = account.record(oldest)
  late_took = Clock.monotonic() - withdrawn
  Console.print(
    "{workload.name}: withdrawing took {withdrawn - started}, and reporting late {late_took}"
  )

  refund.charge + refund.correction == -(late.charge + late.correction)
    and refund.total == Account.resume(account.tariff(), account.uses()[1..]).total()
}

// Whether withdrawing every other use as a batch, and reporting them again, bills nothing in all.
fn takes_back_half(workload: Workload, edit account: Account) -> Bool {
  batch = List.filled_by(workload.count / 2, i => account.uses()[2 * i]).reversed()
  started = Clock.monotonic()
  refund = account.withdraw_batch(batch)
  withdrawn = Clock.monotonic()
  late = account.record_batch(batch)
  late_took = Clock.monotonic() - withdrawn
  Console.print(
    "{workload.name}: withdrawing half took {withdrawn - started}, and reporting them {late_took}"
  )

  refund.correction == -(late.charge + late.correction) and account.uses().size == workload.count
}

fn adds_up(workload: Workload) -> Bool {
  tariff = tariff_for(workload, workload.years)
  uses = uses_for(workload, tariff.term.start)
  started = Clock.monotonic()
  var account = Account(tariff), billed = 0
  for use in uses {
    receipt = account.record(use)
    billed += receipt.charge + receipt.correction
  }

  took = Clock.monotonic() - started
  passes = account.passes()
  Console.print(
    "{workload.name}: {uses.size} uses and {passes.size} passes cost {billed}, in {took}"
  )

  singles = account.statement().filter(line => line.pass is none).sum(line => line.use.rate)
  billed == singles + passes.sum(pass => pass.price)
    and billed == Account.resume(tariff, uses.reversed()).total()
    and (workload.years == 0 or moves_in(workload, uses, billed))
    and takes_back(workload, edit account)
    and takes_back_half(workload, edit account)
}

fn main() -> u8 {
  if Workload.all.all(workload => adds_up(workload)) { 0 } else { 1 }
}
