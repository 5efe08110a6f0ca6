// Limits on how much work an account takes. In a test, CPU time is counted from calls and loop
// passes, so these give the same verdict on any machine.

import random
import tasks
import ./helpers { between, date, priced, utc, year_in }
import ./hindsight { Account, Calendar, Pass, Period, Tariff, Use }

// Each level has all of these passes, at a multiple of their price. That rises by 5% on 3 March, in
// each of the first `rises` years.
fn tariff_for(prices: [(Int, Period)], levels: Int, rises: Size = 0) -> Tariff {
  var passes = List<Pass>()
  for level in 0..levels {
    for (price, period) in prices {
      plain = price * (1 + level)
      changes = List.filled_by(rises, i => priced("{2027 + i}-03-03", plain * (21 + i) / 20))
      passes.push(Pass { name: "Pass", price: plain, level, period, changes })
    }
  }

  Tariff(Calendar { first: date("2027-01-01"), last: date("2036-12-31") }, passes)
}

// The test fails if this takes more work than the limit, or more than 500 MB. The default is twice
// what's needed, or more.
fn quickly_billed(tariff: Tariff, uses: [Use], limit: Duration = 500ms) -> Int {
  tasks.isolated(limits: tasks.Limits { cpu: :total(limit), memory: 500 << 20 }, () => {
    var account = Account(tariff)
    for use in uses { _ = account.record(use) }
    account.total()
  })
}

test "a month of calls at three levels, too cheap for any pass, is billed quickly" {
  tariff = tariff_for([(12_000, :calendar_month)], 3)
  uses = List.filled_by(2400, i => Use { at: tariff.term.start + 15m * i, level: i % 3, rate: 1 })
  expect quickly_billed(tariff, uses) == 2400
}

const price_lists: List<List<(Int, Period)>> = [
  [(12_000, :calendar_month)],
  [(12_000, :rolling_months(1))],
  [(700, :calendar_day), (12_000, :calendar_month)],
  [(700, :rolling(24h)), (3300, :rolling_days(7)), (12_000, :rolling(720h))],
]

// The rates should run from those at which no pass pays to those at which every one does.
fn expect_quick(count: Size, gap: Duration, rate: Int) {
  levels = each(1, 2, 4)
  tariff = tariff_for(each(price_lists), levels)
  var rng = random.new(1)
  uses = List.filled_by(count, i => {
    Use { at: tariff.term.start + gap * i, level: rng.below(levels), rate: rate + rng.below(rate) }
  })

  expect quickly_billed(tariff, uses) <= uses.sum(use => use.rate)
}

test "a crowded month is billed quickly, whatever its levels, periods and rates" {
  set_time_limit(120s)
  expect_quick(1500, 25m, each(1, 30, 300))
}

test "a long account is billed quickly, since a use only looks as far back as a pass could" {
  set_time_limit(120s)
  expect_quick(6000, 12h, each(100, 400, 3000))
}

// With no changes, each of these accounts needs a little more than a third of its limit.
test "ten years of commuting take at most three times the work, if every price changes yearly" {
  set_time_limit(120s)
  (prices, levels, limit) = each((price_lists[2], 1, 28ms), (price_lists[3], 3, 205ms))
  plain = tariff_for(prices, levels)
  var rng = random.new(1)
  uses = List.filled_by(7300, i => {
    Use { at: plain.term.start + 12h * i, level: rng.below(levels), rate: 400 + rng.below(400) }
  })

  expect quickly_billed(tariff_for(prices, levels, rises: 10), uses, limit)
    > quickly_billed(plain, uses, limit / 2)
}

// Three levels have a pass of this period, whose price changes by each of these percentages of its
// first one in turn, on 3 March of every year.
fn commuter_tariff(price: Int, period: Period, percentages: [Int]) -> Tariff {
  passes = List.filled_by(3, level => {
    plain = price * (2 + level) / 2
    changes = List.filled_by(percentages.size, i => {
      priced("{2027 + i}-03-03", plain + plain * percentages[..i + 1].sum() / 100)
    })

    Pass { name: "Pass", price: plain, level, period, changes }
  })

  Tariff(Calendar { first: date("2027-01-01"), last: date("2036-12-31") }, passes)
}

fn commutes(count: Size, gap: Duration) -> List<Use> {
  List.filled_by(count, i => {
    level = [0, 0, 1, 0, 0, 2, 0][i % 7]
    Use { at: utc("2027-01-01 00:00") + gap * i, level, rate: 280 + 140 * level }
  })
}

// With no changes, this needs a little more than a third of the limit for rises.
test "with five-year passes, yearly rises take at most three times the work of none" {
  set_time_limit(120s)
  (rises, limit, total) = each((0, 700ms, 2_182_140), (10, 1700ms, 2_269_140))
  tariff = commuter_tariff(580_000, :rolling_months(60), List.filled(rises, 3))
  expect quickly_billed(tariff, commutes(7300, 12h), limit) == total
}

// `work` is about what each account needs with no changes.
test "yearly changes take at most three times the work, for any long pass and in any direction" {
  set_time_limit(120s)
  (price, period, work) = each(
    (580_000, Period.rolling_months(120), 47ms),
    (20_000, Period.rolling_months(60), 24ms),
    (60_000, Period.rolling(26_280h), 28ms),
  )

  uses = commutes(1825, 48h)
  plain_total = quickly_billed(commuter_tariff(price, period, []), uses, work * 5 / 4)
  var rng = random.new(1)
  (least, most) = each((1, 5), (-5, -1), (-5, 5))
  percentages = List.filled_by(10, _ => least + rng.below(most - least + 1))
  total = quickly_billed(commuter_tariff(price, period, percentages), uses, work * 3)
  expect (least < 0 or total >= plain_total) and (most > 0 or total <= plain_total)
}

// Reporting them late needs about half of the limit.
test "withdrawing uses takes about as much work as reporting them late, whether old or recent" {
  set_time_limit(120s)
  tariff = tariff_for(price_lists[2], 2)
  uses = List.filled_by(2000, i => Use { at: tariff.term.start + 12h * i, level: i % 2, rate: 500 })
  chosen = each(uses[..10], uses[1800..])
  is_withdrawing = each(false, true)
  count = tasks.isolated(limits: tasks.Limits { cpu: :total(110ms) }, () => {
    var account = Account.resume(tariff, uses)
    for use in chosen {
      _ = if is_withdrawing { account.withdraw(use) } else { account.record(use) }
    }

    account.uses().size
  })

  expect count == if is_withdrawing { uses.size - chosen.size } else { uses.size + chosen.size }
}

fn pass_at(level: Int, price: Int, period: Period) -> Pass {
  Pass { name: "Pass", price, level, period }
}

// One use each hour, whose levels repeat.
fn hire(first: Moment, hours: Size, levels: [Int]) -> List<Use> {
  List.filled_by(hours, i => {
    level = levels[i % levels.size]
    Use { at: first + 1h * i, level, rate: 140 + 70 * level }
  })
}

test "a year of hourly hire is billed quickly, at four levels or three" {
  set_time_limit(120s)
  years = [pass_at(0, 130_000, :calendar_year), pass_at(1, 170_000, :calendar_year)]
  (shorter, levels, total) = each<(List<Pass>, List<Int>, Int)>(
    (
      [pass_at(2, 20_000, :rolling_months(1)), pass_at(3, 400, :rolling(2h))],
      [3, 3, 3, 3, 2, 1, 0],
      1_241_550,
    ),
    ([pass_at(2, 400, :rolling(2h))], [2, 2, 2, 2, 2, 1, 0], 1_521_760),
  )

  tariff = Tariff(year_in("UTC"), years[..] + shorter)
  expect quickly_billed(tariff, hire(tariff.term.start, 8760, levels), 3s) == total
}

test "a year of hourly sums at three levels is billed quickly" {
  set_time_limit(120s)
  tariff = Tariff(year_in("UTC"), [
    pass_at(0, 130_000, :calendar_year),
    pass_at(1, 20_000, :calendar_month),
  ])

  uses = List.filled_by(3 * 8760, i => {
    (hour, level) = (i / 3, i % 3)
    Use { at: tariff.term.start + 1h * hour, level, rate: 20 * (1 + level) + hour % 5 }
  })

  expect quickly_billed(tariff, uses, 3s) == 783_120
}

// Passes of up to a month, each at a price that an hourly hire makes worth paying.
const short_passes: List<(Int, Period)> = [
  (400, :rolling(2h)),
  (1500, :calendar_day),
  (2000, :rolling(24h)),
  (6000, :calendar_week),
  (7000, :rolling_days(7)),
  (20_000, :calendar_month),
  (20_000, :rolling_months(1)),
]

test "a year under calendar or fixed passes is billed quickly, whatever short passes go with them" {
  set_time_limit(120s)
  var rng = random.new(each(0..12))
  years = [
    between("2027-01-01 00:00", "2028-01-01 00:00"),
    between("2028-01-01 00:00", "2029-01-01 00:00"),
  ]

  long: Period = if rng.below(2) == 0 { :calendar_year } else { :fixed(years) }
  var passes = List.filled_by(1 + rng.below(2), level => pass_at(level, 130_000 + level, long))
  for level in [rng.below(4), 2, 3] {
    (price, period) = short_passes[rng.below(short_passes.size)]
    passes.push(pass_at(level, price, period))
  }

  // The hire may begin late in one year, so that a short pass can run on into the next.
  tariff = Tariff(Calendar { first: date("2027-01-01"), last: date("2028-12-31") }, passes)
  first = utc(if rng.below(2) == 0 { "2027-01-01 00:00" } else { "2027-12-01 00:00" })
  uses = hire(first, 8760, List.filled_by(23, _ => rng.below(4)))
  expect quickly_billed(tariff, uses, 3s) <= uses.sum(use => use.rate)
}
