// Finds the cheapest cover by dynamic programming, one use at a time and in order of time.
//
// Any cover has an *ending*, which pays for everything from some position to the last use. That's
// either the last use's single rate, or a pass together with whatever pays for the uses above its
// level while it lasts. What comes before the ending is a cover of fewer uses.
//
// So after each use, the search keeps a column with two things: the cheapest cover so far, and for
// each level, the best ways to pay for the recent uses above it. The second is the same problem for
// fewer levels, and is solved from the same endings.

import ./cover { Amount, Level, Use }
import ./plan
import ./schedule { Window }
import ./stairs { Payment, Stairs, Step, merged }
import ./tariff { Offer, Tariff }

// `above` has an entry for each of the tariff's levels.
data Column { cheapest: Payment, above: List<Frozen<Above>> }

// What's known about the uses above one level.
data Above {
  // The position just after the last of them.
  end: Size,
  // The sum of their single rates.
  singles: Amount,
  // Any step can be stretched further back by paying single rates. These are the steps that can't
  // be made that way. Keeping all the others too would take memory in the square of the uses.
  corners: Stairs,
}

// `columns[n]` is about the first n uses.
pub type Search { pub readonly tariff: Tariff, pub readonly uses: List<Use>, columns: List<Column> }

pub fn Search.new(take tariff: Tariff) -> Search {
  above = tariff.levels.map(_ => Frozen.of(Above { end: 0, singles: 0, corners: [first_step(0)] }))
  Search { tariff, uses: [], columns: [Column { cheapest: Payment.without_passes(0), above }] }
}

// The cheapest cover of the first `count` uses.
pub fn Search.cheapest(self, count: Size) -> Payment {
  require count <= @uses.size

  @columns[count].cheapest
}

// Adds a use after all those that are no later, and returns its position. The columns from there on
// are worked out again. The single rates have to add up to an Int.
pub fn Search.insert(edit self, use: Use) -> Size {
  position = @uses.partition_point(other => other.at <= use.at)
  @uses.insert(position, use)
  @columns.truncate(position + 1)
  for last in position..@uses.size {
    @columns.push(next_column(@tariff, @uses[..last + 1], @columns))
  }

  position
}

// Here and below, `uses` ends with the new use, which has no column yet.
fn next_column(tariff: Tariff, uses: [Use], columns: [Column]) -> Column {
  use = uses[uses.size - 1]
  endings = best_endings(tariff, uses, columns)

  var above = columns[uses.size - 1].above
  for tier, level in tariff.levels {
    if use.level > level {
      stairs = stairs_above(columns, tier, endings, horizon(tariff, uses, level))
      singles = above[tier].singles + use.rate
      corners = corners_of(stairs, columns, tier, singles)
      above[tier] = Frozen.of(Above { end: uses.size, singles, corners })
    }
  }

  Column { cheapest: cheapest_cover(columns, endings), above }
}

fn best_endings(tariff: Tariff, uses: [Use], columns: [Column]) -> Stairs {
  use = uses[uses.size - 1]
  var endings: Stairs = [Step { from: uses.size - 1, payment: Payment.without_passes(use.rate) }]
  for offer in tariff.offers.value {
    if offer.level < use.level { continue }
    reach = longest_reach(offer, uses) else continue
    tier = tariff.levels.find(offer.level) else panic("a tariff lists the level of each pass")
    purchase = Payment { cost: offer.price, plan: plan.of(offer.bought_for(reach.window)) }
    endings = merged(endings, all_steps(uses, columns, tier, reach.from), purchase, reach.from)
  }

  endings
}

fn cheapest_cover(columns: [Column], endings: [Step]) -> Payment {
  best = endings.min_by(ending => i128(columns[ending.from].cheapest.cost) + ending.payment.cost)
    else panic("a use can always be paid singly")
  columns[best.from].cheapest.plus(best.payment)
}

fn stairs_above(columns: [Column], tier: Size, endings: [Step], horizon: Size) -> Stairs {
  var stairs = Stairs()
  for ending in endings {
    stairs = merged(stairs, columns[ending.from].above[tier].corners, ending.payment, horizon)
  }

  stairs
}

// A corner saves more on the single rates than any cheaper step does.
fn corners_of(stairs: [Step], columns: [Column], tier: Size, singles: Amount) -> Stairs {
  var corners: Stairs = [first_step(columns.size)], last_cost = 0, last_saving = 0
  for step in stairs {
    saving = singles - columns[step.from].above[tier].singles - step.payment.cost
    if last_cost <= step.payment.cost and last_saving >= saving { continue }
    corners.push(step)
    last_cost = step.payment.cost
    last_saving = saving
  }

  corners
}

// Puts back the steps between the last column's corners, as far as the horizon.
fn all_steps(uses: [Use], columns: [Column], tier: Size, horizon: Size) -> Stairs {
  corners = columns[columns.size - 1].above[tier].corners
  var steps = Stairs()
  for i, corner in corners {
    var from = corner.from, cost = corner.payment.cost
    loop {
      from = columns[from].above[tier].end
      if corners.get(i + 1) is some(next) and next.beats(from, cost) { break }
      steps.push(Step { from, payment: Payment { cost, plan: corner.payment.plan } })
      if from <= horizon { break }
      from -= 1
      cost += uses[from].rate
    }
  }

  steps
}

// It costs nothing to pay for no uses.
fn first_step(count: Size) -> Step { Step { from: count, payment: Payment.without_passes(0) } }

// A position that no pass at this level can reach back past, if it's to last until the last use.
fn horizon(tariff: Tariff, uses: [Use], level: Level) -> Size {
  var earliest = uses.size - 1
  for offer in tariff.offers.value {
    if offer.level == level and longest_reach(offer, uses) is some(reach) {
      earliest = min(earliest, reach.from)
    }
  }

  earliest
}

data Reach { from: Size, window: Window }

// Finds the window of this pass that holds the last use, and the most uses before it.
fn longest_reach(offer: Offer, uses: [Use]) -> Reach? {
  last = uses[uses.size - 1].at
  from = uses.partition_point(use => offer.schedule.window_over(use.at, last) is none)
  first = try uses.get(from)
  Reach { from, window: try offer.schedule.window_over(first.at, last) }
}
