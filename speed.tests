// Limits on how much work an account takes. In a test, CPU time is counted from calls and loop
// passes, so these give the same verdict on any machine.

import tasks
import ./helpers { date }
import ./hindsight { Account, Calendar, Pass, Period, Tariff, Use }

// Each level has all of these passes, at a multiple of their price.
fn tariff_for(prices: [(Int, Period)], levels: Int) -> Tariff {
  var passes = List<Pass>()
  for level in 0..levels {
    for (price, period) in prices {
      passes.push(Pass { name: "Pass", price: price * (1 + level), level, period })
    }
  }

  Tariff(Calendar { first: date("2027-01-01"), last: date("2036-12-31") }, passes)
}

// The test fails if this takes more work than the limit, which is at least twice what's needed.
fn quickly_billed(tariff: Tariff, uses: [Use]) -> Int {
  tasks.isolated(limits: tasks.Limits { cpu: :total(500ms) }, () => {
    var account = Account(tariff)
    for use in uses { _ = account.record(use) }
    account.total()
  })
}

test "a month of calls at three levels, too cheap for any pass, is billed quickly" {
  tariff = tariff_for([(12_000, :calendar_month)], 3)
  uses = List.filled_by(2400, i => Use { at: tariff.term.start + 15m * i, level: i % 3, rate: 1 })
  expect quickly_billed(tariff, uses) == 2400
}
