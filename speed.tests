// Limits on how much work an account takes. In a test, CPU time is counted from calls and loop
// passes, so these give the same verdict on any machine.

import random
import tasks
import ./helpers { account_with, amounts, between, priced, tariff_with, utc, year_in }
import ./hindsight { Account, Pass, Period, RecordError, Tariff, Use }

// The test fails if this takes more work than the limit, or more than 500 MB.
fn within<T: Copy + Owned>(limit: Duration, work: fn() -> T fails RecordError) -> T {
  tasks.isolated(limits: tasks.Limits { cpu: :total(limit), memory: 500 << 20 }, () => work())
}

// The default limit is twice what's needed, or more.
fn quickly_billed(tariff: Tariff, uses: [Use], limit: Duration = 500ms) -> Int {
  within(limit, () => account_with(uses, tariff).total())
}

// Each level has all of these passes, and adds `markup` percent of their price to the level
// below's. On 3 March of each year from 2027, a pass changes by the next percentage of its first
// price.
fn decade_tariff(
  prices: [(Int, Period)],
  levels: Int,
  percentages: [Int] = [],
  markup: Int = 100,
) -> Tariff {
  var passes = List<Pass>()
  for level in 0..levels {
    for (price, period) in prices {
      plain = price * (100 + markup * level) / 100
      changes = List.filled_by(percentages.size, i => {
        priced("{2027 + i}-03-03", plain + plain * percentages[..i + 1].sum() / 100)
      })

      passes.push(Pass { name: "Pass", price: plain, level, period, changes })
    }
  }

  tariff_with(passes, last: "2036-12-31")
}

test "a month of calls at three levels, too cheap for any pass, is billed quickly" {
  tariff = decade_tariff([(12_000, :calendar_month)], 3)
  uses = List.filled_by(2400, i => Use { at: tariff.term.start + 15m * i, level: i % 3, rate: 1 })
  expect quickly_billed(tariff, uses) == 2400
}

const price_lists: List<List<(Int, Period)>> = [
  [(12_000, :calendar_month)],
  [(12_000, :rolling_months(1))],
  [(700, :calendar_day), (12_000, :calendar_month)],
  [(700, :rolling(24h)), (3300, :rolling_days(7)), (12_000, :rolling(720h))],
]

// The rates should run from those at which no pass pays to those at which every one does.
fn expect_quick(count: Size, gap: Duration, rate: Int) {
  levels = each(1, 2, 4)
  tariff = decade_tariff(each(price_lists), levels)
  var rng = random.new(1)
  uses = List.filled_by(count, i => {
    Use { at: tariff.term.start + gap * i, level: rng.below(levels), rate: rate + rng.below(rate) }
  })

  expect quickly_billed(tariff, uses) <= uses.sum(use => use.rate)
}

test "a crowded month is billed quickly, whatever its levels, periods and rates" {
  set_time_limit(120s)
  expect_quick(1500, 25m, each(1, 30, 300))
}

test "a long account is billed quickly, since a use only looks as far back as a pass could" {
  set_time_limit(120s)
  expect_quick(6000, 12h, each(100, 400, 3000))
}

// With no changes, each of these accounts needs a little more than a third of its limit.
test "ten years of commuting take at most three times the work, if every price changes yearly" {
  set_time_limit(120s)
  (prices, levels, limit) = each((price_lists[2], 1, 28ms), (price_lists[3], 3, 205ms))
  plain = decade_tariff(prices, levels)
  var rng = random.new(1)
  uses = List.filled_by(7300, i => {
    Use { at: plain.term.start + 12h * i, level: rng.below(levels), rate: 400 + rng.below(400) }
  })

  expect quickly_billed(decade_tariff(prices, levels, List.filled(10, 5)), uses, limit)
    > quickly_billed(plain, uses, limit / 2)
}

fn commutes(count: Size, gap: Duration) -> List<Use> {
  List.filled_by(count, i => {
    level = [0, 0, 1, 0, 0, 2, 0][i % 7]
    Use { at: utc("2027-01-01 00:00") + gap * i, level, rate: 280 + 140 * level }
  })
}

// With no changes, this needs a little more than a third of the limit for rises.
test "with five-year passes, yearly rises take at most three times the work of none" {
  set_time_limit(120s)
  (rises, limit, total) = each((0, 700ms, 2_182_140), (10, 1700ms, 2_269_140))
  tariff = decade_tariff([(580_000, :rolling_months(60))], 3, List.filled(rises, 3), markup: 50)
  expect quickly_billed(tariff, commutes(7300, 12h), limit) == total
}

// `work` is about what each account needs with no changes.
test "yearly changes take at most three times the work, for any long pass and in any direction" {
  set_time_limit(120s)
  (price, period, work) = each(
    (580_000, Period.rolling_months(120), 47ms),
    (20_000, Period.rolling_months(60), 24ms),
    (60_000, Period.rolling(26_280h), 28ms),
  )

  uses = commutes(1825, 48h)
  plain_total = quickly_billed(decade_tariff([(price, period)], 3, markup: 50), uses, work * 5 / 4)
  var rng = random.new(1)
  (least, most) = each((1, 5), (-5, -1), (-5, 5))
  percentages = List.filled_by(10, _ => least + rng.below(most - least + 1))
  dated = decade_tariff([(price, period)], 3, percentages, markup: 50)
  total = quickly_billed(dated, uses, work * 3)
  expect (least < 0 or total >= plain_total) and (most > 0 or total <= plain_total)
}

// Reporting them late needs about half of the limit.
test "withdrawing uses takes about as much work as reporting them late, whether old or recent" {
  set_time_limit(120s)
  tariff = decade_tariff(price_lists[2], 2)
  uses = List.filled_by(2000, i => Use { at: tariff.term.start + 12h * i, level: i % 2, rate: 500 })
  chosen = each(uses[..10], uses[1800..])
  is_withdrawing = each(false, true)
  count = within(110ms, () => {
    var account = Account.resume(tariff, uses)
    for use in chosen {
      _ = if is_withdrawing { account.withdraw(use) } else { account.record(use) }
    }

    account.uses().size
  })

  expect count == if is_withdrawing { uses.size - chosen.size } else { uses.size + chosen.size }
}

fn pass_at(level: Int, price: Int, period: Period) -> Pass {
  Pass { name: "Pass", price, level, period }
}

// One use each hour, whose levels repeat.
fn hire(first: Moment, hours: Size, levels: [Int]) -> List<Use> {
  List.filled_by(hours, i => {
    level = levels[i % levels.size]
    Use { at: first + 1h * i, level, rate: 140 + 70 * level }
  })
}

test "a year of hourly hire is billed quickly, at four levels or three" {
  set_time_limit(120s)
  years = [pass_at(0, 130_000, :calendar_year), pass_at(1, 170_000, :calendar_year)]
  (shorter, levels, total) = each<(List<Pass>, List<Int>, Int)>(
    (
      [pass_at(2, 20_000, :rolling_months(1)), pass_at(3, 400, :rolling(2h))],
      [3, 3, 3, 3, 2, 1, 0],
      1_241_550,
    ),
    ([pass_at(2, 400, :rolling(2h))], [2, 2, 2, 2, 2, 1, 0], 1_521_760),
  )

  tariff = Tariff(year_in("UTC"), years[..] + shorter)
  expect quickly_billed(tariff, hire(tariff.term.start, 8760, levels), 3s) == total
}

test "a year of hourly sums at three levels is billed quickly" {
  set_time_limit(120s)
  tariff = Tariff(year_in("UTC"), [
    pass_at(0, 130_000, :calendar_year),
    pass_at(1, 20_000, :calendar_month),
  ])

  uses = List.filled_by(3 * 8760, i => {
    (hour, level) = (i / 3, i % 3)
    Use { at: tariff.term.start + 1h * hour, level, rate: 20 * (1 + level) + hour % 5 }
  })

  expect quickly_billed(tariff, uses, 3s) == 783_120
}

// Passes of up to a month, each at a price that an hourly hire makes worth paying.
const short_passes: List<(Int, Period)> = [
  (400, :rolling(2h)),
  (1500, :calendar_day),
  (2000, :rolling(24h)),
  (6000, :calendar_week),
  (7000, :rolling_days(7)),
  (20_000, :calendar_month),
  (20_000, :rolling_months(1)),
]

test "a year under calendar or fixed passes is billed quickly, whatever short passes go with them" {
  set_time_limit(120s)
  var rng = random.new(each(0..12))
  years = [
    between("2027-01-01 00:00", "2028-01-01 00:00"),
    between("2028-01-01 00:00", "2029-01-01 00:00"),
  ]

  long: Period = if rng.below(2) == 0 { :calendar_year } else { :fixed(years) }
  var passes = List.filled_by(1 + rng.below(2), level => pass_at(level, 130_000 + level, long))
  for level in [rng.below(4), 2, 3] {
    (price, period) = short_passes[rng.below(short_passes.size)]
    passes.push(pass_at(level, price, period))
  }

  // The hire may begin late in one year, so that a short pass can run on into the next.
  tariff = tariff_with(passes, last: "2028-12-31")
  first = utc(if rng.below(2) == 0 { "2027-01-01 00:00" } else { "2027-12-01 00:00" })
  uses = hire(first, 8760, List.filled_by(23, _ => rng.below(4)))
  expect quickly_billed(tariff, uses, 3s) <= uses.sum(use => use.rate)
}

// Under this, a rebuild needs about 2 ms for each thousand uses.
fn metered_tariff() -> Tariff {
  tariff_with([
    Pass { name: "24 hours", price: 700, period: :rolling(24h) },
    Pass { name: "Week", price: 3000, period: :calendar_week },
    Pass { name: "Month", price: 12_000, period: :rolling_months(1) },
  ])
}

// One use every two minutes.
fn readings(first: Moment, count: Size) -> List<Use> {
  List.filled_by(count, i => Use { at: first + 2m * i, rate: 2 })
}

test "a second meter's two weeks are billed quickly, in either order" {
  tariff = metered_tariff()
  late = readings(tariff.term.start + 1m, 10_080)
  batch = each(copy late, late.reversed())
  account = Account.resume(tariff, readings(tariff.term.start, 10_080))
  expect account.total() == 7900

  receipt = within(50ms, () => {
    var billed = copy account
    billed.record_batch(batch)
  })

  expect amounts(receipt) == (3950, -3950, 0, 7900)
}

test "a large account's first day is withdrawn quickly, in either order" {
  set_time_limit(120s)
  tariff = metered_tariff()
  uses = readings(tariff.term.start, 200_000)
  batch = each(copy uses[..720], uses[..720].reversed())
  account = Account.resume(tariff, uses)
  expect account.total() == 111_000

  receipt = within(550ms, () => {
    var billed = copy account
    billed.withdraw_batch(batch)
  })

  expect amounts(receipt) == (0, -200, 700, 110_800)
}

test "any batch takes about the work of pricing the uses from its earliest on, just once" {
  set_time_limit(120s)
  tariff = metered_tariff()
  var rng = random.new(each(0..12))
  uses = if each(false, true) {
    readings(tariff.term.start, 4000)
  } else {
    List.filled_by(4000, i => Use { at: tariff.term.start + 24h * (i / 2000), rate: 1 + i })
  }

  // The batch is some of the uses from `first` on, in any order.
  first = rng.below(2) * 2000
  share = 1 + rng.below(10)
  var batch = uses[first..].filter(_ => rng.below(10) < share)
  rng.shuffle(edit batch)

  is_withdrawing = each(false, true)
  account = Account.resume(tariff, uses)
  priced_count = uses.size - first + if is_withdrawing { 0 } else { batch.size }
  count = within(3us * priced_count, () => {
    var billed = copy account
    _ = if is_withdrawing { billed.withdraw_batch(batch) } else { billed.record_batch(batch) }
    billed.uses().size
  })

  expect count == if is_withdrawing { uses.size - batch.size } else { uses.size + batch.size }
}
