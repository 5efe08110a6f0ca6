// Times large accounts. Its arguments are a workload's name and a number of uses.

import hindsight { Account, Calendar, Pass, Period, Tariff, Use }
import random
import time { Date }

// `rise` says how seldom a use goes up one more level: 4 is one time in four.
table Workload | levels: Int | rise: Int | rate: Int | gap: Duration | is_shuffled: Bool {
  commuter     | 3           | 4         | 280       | 12h           | false
  shuffled     | 3           | 4         | 280       | 12h           | true
  zones        | 6           | 2         | 280       | 12h           | false
  metered      | 1           | 1         | 2         | 2m            | false
  tiered       | 2           | 4         | 2         | 2m            | false
}

const lengths: List<(Int, Period)> = [
  (700, :rolling(24h)),
  (3000, :calendar_week),
  (3300, :rolling_days(7)),
  (12_000, :rolling_months(1)),
  (130_000, :rolling_months(12)),
]

fn tariff_for(workload: Workload) -> Tariff {
  var passes = List<Pass>()
  for level in 0..workload.levels {
    for (price, period) in lengths {
      passes.push(Pass { name: "Pass", price: price * (3 + level) / 3, level, period })
    }
  }

  first = Date { year: 2027, month: 1, day: 1 }
  Tariff(Calendar { first, last: Date { ..first, year: 2127 } }, passes)
}

fn uses_for(workload: Workload, start: Moment, count: Size) -> List<Use> {
  var rng = random.new(1), at = start
  var uses = List.filled_by(count, _ => {
    var level = 0
    while level + 1 < workload.levels and rng.below(workload.rise) == 0 { level += 1 }
    at += 1s * rng.below(2 * workload.gap.seconds())
    Use { at, level, rate: workload.rate * (2 + level) / 2 + rng.below(2) }
  })

  if workload.is_shuffled { rng.shuffle(edit uses) }
  uses
}

fn main() -> u8 {
  args = Env.args()
  [name, size] = args else return usage()
  workload = Workload.from_name("{name}") else return usage()
  count = Size.of(size.to_int() else -1) else return usage()

  tariff = tariff_for(workload)
  uses = uses_for(workload, tariff.term.start, count)
  started = Clock.monotonic()
  var account = Account(tariff), billed = 0
  for use in uses {
    receipt = account.record(use)
    billed += receipt.charge + receipt.correction
  }

  took = Clock.monotonic() - started
  singles = account.statement().filter(line => line.pass is none).sum(line => line.use.rate)
  passes = account.passes()
  Console.print("{name}: {count} uses and {passes.size} passes cost {billed}, found in {took}")
  if billed == singles + passes.sum(pass => pass.price) { 0 } else { 1 }
}

fn usage() -> u8 {
  Log.line("give a workload, such as commuter, and a number of uses")
  2
}
