// Finds the cheapest cover by dynamic programming, one use at a time and in order of time.
//
// Any cover has an *ending*, which pays for everything from some position to the last use. That's
// either the last use's single rate, or a pass together with whatever pays for the uses above its
// level while it lasts. What comes before the ending is a cover of fewer uses.
//
// So after each use, the search keeps a column with two things: the cheapest cover so far, and for
// each level, the best ways to pay for the recent uses above it. The second is the same problem for
// fewer levels, and is solved from the same endings.

import ./cover { Level, Use }
import ./plan
import ./schedule { Window }
import ./stairs { Payment, Stairs, Step, merged }
import ./tariff { Offer, Tariff }

// `above` has an entry for each of the tariff's levels.
data Column { cheapest: Payment, above: List<Frozen<Stairs>> }

// `columns[n]` is about the first n uses.
pub type Search { pub readonly tariff: Tariff, pub readonly uses: List<Use>, columns: List<Column> }

pub fn Search.new(take tariff: Tariff) -> Search {
  above = tariff.levels.map(_ => Frozen.of(first_step(0)))
  Search { tariff, uses: [], columns: [Column { cheapest: Payment.without_passes(0), above }] }
}

// The cheapest cover of the first `count` uses.
pub fn Search.cheapest(self, count: Size) -> Payment {
  require count <= @uses.size

  @columns[count].cheapest
}

// Adds a use after all those that are no later, and returns its position. The columns from there on
// are worked out again. The single rates have to add up to an Int.
pub fn Search.insert(edit self, use: Use) -> Size {
  position = @uses.partition_point(other => other.at <= use.at)
  @uses.insert(position, use)
  @columns.truncate(position + 1)
  for last in position..@uses.size {
    @columns.push(next_column(@tariff, @uses[..last + 1], @columns))
  }

  position
}

// `uses` ends with the new use, which has no column yet.
fn next_column(tariff: Tariff, uses: [Use], columns: [Column]) -> Column {
  previous = columns[uses.size - 1]
  endings = best_endings(tariff, uses, previous)

  var above = List<Frozen<Stairs>>()
  for tier, level in tariff.levels {
    above.push(
      if uses[uses.size - 1].level <= level {
        previous.above[tier]
      } else {
        Frozen.of(stairs_above(columns, tier, endings, horizon(tariff, uses, level)))
      }
    )
  }

  Column { cheapest: cheapest_cover(columns, endings), above }
}

fn best_endings(tariff: Tariff, uses: [Use], previous: Column) -> Stairs {
  use = uses[uses.size - 1]
  var endings: Stairs = [Step { from: uses.size - 1, payment: Payment.without_passes(use.rate) }]
  for offer in tariff.offers.value {
    if offer.level < use.level { continue }
    reach = longest_reach(offer, uses) else continue
    tier = tariff.levels.find(offer.level) else panic("a tariff lists the level of each pass")
    purchase = Payment { cost: offer.price, plan: plan.of(offer.bought_for(reach.window)) }
    endings = merged(endings, previous.above[tier].value, purchase, reach.from)
  }

  endings
}

fn cheapest_cover(columns: [Column], endings: [Step]) -> Payment {
  best = endings.min_by(ending => i128(columns[ending.from].cheapest.cost) + ending.payment.cost)
    else panic("a use can always be paid singly")
  columns[best.from].cheapest.plus(best.payment)
}

fn stairs_above(columns: [Column], tier: Size, endings: [Step], horizon: Size) -> Stairs {
  var stairs = first_step(columns.size)
  for ending in endings {
    stairs = merged(stairs, columns[ending.from].above[tier].value, ending.payment, horizon)
  }

  stairs
}

// It costs nothing to pay for no uses.
fn first_step(count: Size) -> Stairs { [Step { from: count, payment: Payment.without_passes(0) }] }

// A position that no pass at this level can reach back past, if it's to last until the last use.
fn horizon(tariff: Tariff, uses: [Use], level: Level) -> Size {
  var earliest = uses.size
  for offer in tariff.offers.value {
    if offer.level == level and longest_reach(offer, uses) is some(reach) {
      earliest = min(earliest, reach.from)
    }
  }

  earliest
}

data Reach { from: Size, window: Window }

// Finds the window of this pass that holds the last use, and the most uses before it.
fn longest_reach(offer: Offer, uses: [Use]) -> Reach? {
  last = uses[uses.size - 1].at
  from = uses.partition_point(use => offer.schedule.window_over(use.at, last) is none)
  first = try uses.get(from)
  Reach { from, window: try offer.schedule.window_over(first.at, last) }
}
