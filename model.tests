// A small world, and a slow way to find its cheapest cover that's written from the words of
// SPEC.md and NOTES.md. It counts in ticks of six hours, and shares no logic with the package.

import random
import time { Date }
import ./calendar { Calendar, Period }
import ./cover { AssumedPass, Use }
import ./helpers { date, utc }
import ./prices { Change }
import ./schedule { Window }
import ./tariff { Pass, Tariff }

pub type Tick = Int where 0 <= it < 16
pub type Ticks = Int where 1 <= it <= 12
pub type SmallLevel = Int where 0 <= it <= 3
pub type SmallAmount = Int where 0 <= it <= 12

// The calendar has the days 0 to 3.
pub type SmallDay = Int where -2 <= it <= 5

pub type SmallPeriod = day | two_days | rolling(Ticks) | fixed(List<(Tick, Ticks)>)

pub data SmallPass {
  price: SmallAmount,
  level: SmallLevel,
  period: SmallPeriod,
  changes: Map<SmallDay, SmallAmount?> = Map(),
}

pub data SmallUse { tick: Tick, level: SmallLevel, rate: SmallAmount }

fn moment(tick: Int) -> Moment { utc("2027-01-01 00:00") + 6h * tick }

fn window(start: Int, length: Int) -> Window {
  Window { start: moment(start), end: moment(start + length) }
}

pub fn SmallUse.real(self) -> Use { Use { at: moment(@tick), level: @level, rate: @rate } }

pub fn tariff_of(passes: [SmallPass], scale: Int = 1) -> Tariff {
  calendar = Calendar { first: date("2027-01-01"), last: date("2027-01-04") }
  Tariff(calendar, passes.map(pass => {
    period: Period = match pass.period {
      :day => :calendar_day
      :two_days => :rolling_days(2)
      :rolling(length) => :rolling(6h * length)
      :fixed(spans) => :fixed(spans.map(((start, length)) => window(start, length)))
    }

    changes = pass.changes.map((day, price) => Change {
      on: Date.from_day_number(calendar.first.day_number() + day),
      price: price.map(amount => amount * scale),
    })

    Pass { name: "pass", price: pass.price * scale, level: pass.level, period, changes }
  }))
}

// What the pass costs for a window with this start, or none if it's off sale.
fn SmallPass.price_at(self, start: Moment) -> SmallAmount? {
  var price: SmallAmount? = @price
  for day in -2..=5 {
    has_come = day <= 0 or moment(4 * day) <= start
    if has_come and @changes.has(day) { price = @changes[day] }
  }

  price
}

// A rolling window may start at a tick or just before it, when the price may be another.
fn rolling_windows(length: Int) -> List<Window> {
  on_ticks = List.filled_by(28, i => window(i - 12, length))
  on_ticks + on_ticks.map(each => Window { start: each.start - 1us, end: each.end - 1us })
}

// Every pass that anyone could buy.
pub fn on_sale(passes: [SmallPass]) -> List<AssumedPass> {
  passes.flat_map(pass => {
    windows = match pass.period {
      :day => List.filled_by(4, day => window(4 * day, 4))
      :two_days => List.filled_by(4, day => window(4 * day, 8))
      :rolling(length) => rolling_windows(length)
      :fixed(spans) => spans.map(((start, length)) => window(start, length))
    }

    windows.filter_map(each => {
      price = try pass.price_at(each.start)
      some(AssumedPass { name: "pass", price, level: pass.level, window: each })
    })
  })
}

pub fn is_within(use: Use, pass: AssumedPass) -> Bool {
  pass.window.start <= use.at and use.at < pass.window.end and use.level <= pass.level
}

// What these passes cost, with the single rate of each use that they leave out.
pub fn cost_with(passes: [AssumedPass], uses: [Use]) -> Int {
  unpaid = uses.filter(use => not passes.any(pass => is_within(use, pass)))
  passes.sum(pass => pass.price) + unpaid.sum(use => use.rate)
}

pub fn least_cost(passes: [SmallPass], uses: [Use]) -> Int { set_cover(on_sale(passes), uses) }

// Solves it as a general set cover, which knows nothing of time or levels. `costs[set]` is the
// least that pays for the uses whose bits are in the set.
pub fn set_cover(passes: [AssumedPass], uses: [Use]) -> Int {
  var purchases = Set<(Int, Int)>()
  for i, use in uses { purchases.add((1 << i, use.rate)) }
  for pass in passes {
    var covered = 0
    for i, use in uses {
      if is_within(use, pass) { covered |= 1 << i }
    }

    purchases.add((covered, pass.price))
  }

  var costs = List.filled(1 << uses.size, Int.max_value())
  costs[0] = 0
  for set in 1..costs.size {
    for (covered, price) in purchases {
      if (set & covered) != 0 { costs[set] = min(costs[set], price + costs[set & ~covered]) }
    }
  }

  costs[costs.size - 1]
}

// Each use with its charge, in order of time. The uses are given in the order they were recorded.
pub fn statement(passes: [SmallPass], recorded: [Use]) -> List<(Use, Int)> {
  uses = recorded.sorted_by(use => use.at)
  costs = List.filled_by(uses.size + 1, count => least_cost(passes, uses[..count]))
  List.filled_by(uses.size, i => (uses[i], costs[i + 1] - costs[i]))
}

// Takes out the match that was recorded last, and returns the charge that it had on the statement.
pub fn withdraw(passes: [SmallPass], edit recorded: List<Use>, use: Use) -> Int? {
  (_, charge) = try statement(passes, recorded).last_where(line => line.0 == use)
  recorded.remove(try recorded.find_last_where(other => other == use))
  charge
}

// The sum of a batch's charges on the statement. Of the uses that match, the batch's are the last.
pub fn batch_charge(passes: [SmallPass], recorded: [Use], batch: [Use]) -> Int {
  var lines = statement(passes, recorded), sum = 0
  for use in batch {
    position = lines.find_last_where(line => line.0 == use) else panic("it was never recorded")
    sum += lines.remove(position).1
  }

  sum
}

// A busy case that a seed repeats. Its passes cost more as they get longer and wider, so that the
// cheapest cover often mixes several. If it's dated, most of them have changes.
pub fn sample(seed: Int, is_dated: Bool) -> (List<SmallPass>, List<Use>) {
  var rng = random.new(seed)
  var passes = List.filled_by(2 + rng.below(4), _ => {
    level = rng.below(4)
    length = 1 + rng.below(12 - 2 * level)
    period: SmallPeriod = match rng.below(6) {
      0 => :day
      1 => :two_days
      2 => :fixed(List.filled_by(3, _ => (rng.below(16), length)))
      else => :rolling(length)
    }

    SmallPass { price: 1 + level + length / 3 + rng.below(4), level, period }
  })

  uses = List.filled_by(10, _ => {
    level = min(rng.below(4), rng.below(4))
    SmallUse { tick: rng.below(16), level, rate: 1 + level + rng.below(5) }.real()
  })

  if is_dated {
    for edit pass in passes {
      for _ in 0..rng.below(5) {
        day = rng.below(6) - 1
        pass.changes[day] = if rng.below(4) == 0 { none } else { rng.below(13) }
      }
    }
  }

  (passes, uses)
}
