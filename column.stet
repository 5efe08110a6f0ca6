// What the search keeps after each use. The top of search.stet explains the terms.

part proofs/column

import ./anchors { Gap, is_anchor, no_gap }
import ./cover { Amount, AssumedPass, Mix, Use }
import ./plan { contents }
import ./proofs/covers { all_levels, owed, part_bill }
import ./stairs { Payment, Stairs, Step, in_cost_order, in_reach_order }
import ./tariff { Tariff }

// `above` has an entry for each of the tariff's levels. A *tier* is an index into those lists.
pub data Column { cheapest: Payment, above: List<Frozen<Above>> }

// What's known about the uses above one level.
pub data Above {
  // The position just after the last of them.
  end: Size,
  // The sum of their single rates.
  singles: Amount,
  // The steps for them that can't be made by stretching a cheaper one, cheapest first.
  corners: Stairs,
  // None of these positions is an anchor, so the corners may not be the best from there.
  gap: Gap,
}

// The column for no uses.
pub fn first_column(tariff: Tariff) -> Column {
  empty = Above { end: 0, singles: 0, corners: [first_step(0)], gap: no_gap }
  Column { cheapest: Payment.without_passes(0), above: tariff.levels.map(_ => Frozen.of(empty)) }
}

// It costs nothing to pay for no uses.
pub fn first_step(count: Size) -> Step { Step { from: count, payment: Payment.without_passes(0) } }
