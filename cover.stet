// Uses, the passes that may cover them, and what that costs.

import ./schedule { Window }

// Money, in the smallest unit that's charged, such as pence.
pub type Amount = Int where it >= 0

// A pass covers the uses at its own level and at every lower one.
pub type Level = Int where it >= 0

// One journey, hour or call. Its rate is what it costs if no pass covers it.
pub data Use { at: Moment, level: Level = 0, rate: Amount }

// A pass that's treated as having been bought, for one window.
pub data AssumedPass { name: Text, price: Amount, level: Level, window: Window }

pub fn AssumedPass.covers(self, use: Use) -> Bool {
  claim result == (use.level <= @level and @window.start <= use.at < @window.end)

  use.level <= @level and @window.has(use.at)
}

// What someone who bought these passes pays in all: their prices, and the single rate of each use
// that none of them covers.
pub spec fn bill(passes: [AssumedPass], uses: [Use]) -> Int {
  passes.sum(pass => pass.price) + uses.sum(use => left_to_pay(passes, use))
}

pub spec fn left_to_pay(passes: [AssumedPass], use: Use) -> Int {
  if any pass in passes { pass.covers(use) } { 0 } else { use.rate }
}

// Whether two lists have the same passes, in any order and however many times.
pub spec fn are_same_passes(a: [AssumedPass], b: [AssumedPass]) -> Bool {
  (every pass in a { b.has(pass) }) and every pass in b { a.has(pass) }
}

// Any choice of passes, of any length.
pub spec data Mix { passes: [AssumedPass] }
