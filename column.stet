// What the search keeps after each use. The top of search.stet explains the terms.

part proofs/column

import ./cover { Amount, AssumedPass, Mix, Use }
import ./plan { contents }
import ./proofs/covers { all_levels, owed, part_bill }
import ./stairs { Payment, Stairs, Step, in_cost_order, in_reach_order }
import ./starts { Gap, is_start }
import ./tariff { Tariff }

// `above` has an entry for each of the tariff's levels. A *tier* is a position in those lists.
pub data Column { cheapest: Payment, above: List<Frozen<Above>> }

// What's known about the uses above one level.
pub data Above {
  // The position just after the last of them.
  end: Size,
  // The sum of their single rates.
  singles: Amount,
  // Any step can be stretched further back by paying single rates. These are the steps that can't
  // be made that way. Keeping all the others too would take memory in the square of the uses.
  corners: Stairs,
  // No pass needs to start at these positions, so the corners may not be the best from there.
  gap: Gap,
}

// The column for no uses.
pub fn first_column(tariff: Tariff) -> Column {
  empty = Above { end: 0, singles: 0, corners: [first_step(0)], gap: Gap { after: 0, before: 0 } }
  Column { cheapest: Payment.without_passes(0), above: tariff.levels.map(_ => Frozen.of(empty)) }
}

// It costs nothing to pay for no uses.
pub fn first_step(count: Size) -> Step { Step { from: count, payment: Payment.without_passes(0) } }
