// Finds the cheapest cover by dynamic programming, one use at a time and in order of time. In these
// files a *position* is an index into the uses, and a *start* is always a moment.
//
// Any cover has an *ending*, which pays for everything from some position to the last use. That's
// either the last use's single rate, or a pass together with its *inner* passes and single rates,
// which pay for the uses above its level while it lasts. What comes before the ending is a cover of
// fewer uses.
//
// So after each use, the search keeps a *column* with two things: the cheapest cover so far, and
// for each level, the best ways to pay for the recent uses above it. The second is the same problem
// for fewer levels, and is solved from the same endings. Each of those ways is a *step*, which pays
// from one position on. Keeping a step for every position would take memory in the square of the
// uses, so a column leaves out three kinds:
//
// - Any step can be *stretched* further back by paying single rates. A column only keeps the
//   *corners*, which are the steps that can't be made that way. The rest are made when needed.
// - A pass that holds the last use can only reach back so far. The first position that it can reach
//   is its *horizon*, and a level's horizon is the earliest of its passes'. No step needs to reach
//   further than that.
// - From the horizon on, a pass only has to begin paying at certain positions, its *anchors*. A
//   column notes one *gap* that has no anchor in it, and needs no step for the positions there.
//
// column.stet says what a column holds, and round.stet works out each one from those before it.
// stairs.stet merges steps, and anchors.stet finds each level's horizon and gap.

import ./batch as batches {
  Placement, earliest, lacks_match, mixed_in, picked_out, with_each, without_each,
}
import ./column { Column, are_right, first_column }
import ./cover { Use }
import ./plan { contents }
import ./proofs/covers { in_time_order, rates_fit }
import ./round { next_column }
import ./stairs { Payment }
import ./tariff { Tariff }

// `columns[n]` is about the first n uses.
pub type Search { pub readonly tariff: Tariff, pub readonly uses: List<Use>, columns: List<Column> }
  claim @columns.size == @uses.size + 1 and in_time_order(@uses)
  claim are_right(@columns, @tariff, @uses)

pub fn Search.new(take tariff: Tariff) -> Search {
  claim identical(result.tariff, old tariff) and result.uses.is_empty()

  columns: List<Column> = [first_column(tariff)]
  Search { tariff, uses: [], columns }
}

// The cheapest cover of the first `count` uses.
pub fn Search.cheapest(self, count: Size) -> Payment {
  require count <= @uses.size
  claim @tariff.is_cheapest(contents(result.plan), @uses[..count], result.cost)
  claim result.cost == @cost_of(count)

  proof column.is_cheapest_by_bill(@columns[count].cheapest, @tariff, @uses, count)
  @columns[count].cheapest
}

pub spec fn Search.cost_of(self, count: Int) -> Int { @columns.get(count)?.cheapest.cost else 0 }

// Adds a use after all those that are no later, and returns its position.
pub fn Search.insert(edit self, use: Use) -> Size {
  proved require rates_fit(@uses + [use])
  claim result <= old @uses.size and @uses == (old @uses)[..result] + [use] + (old @uses)[result..]
  claim every i, other in old @uses { (i < result) == (other.at <= use.at) }
  claim identical(@tariff, old @tariff)

  position = @uses.partition_point(other => other.at <= use.at)
  @uses.insert(position, use)
  reprice(edit @columns, @tariff, @uses, position, proof_only(old @uses))
  position
}

// Adds the uses as `insert` would one by one, and returns where they now stand.
pub fn Search.insert_batch(edit self, batch: [Use]) -> Placement {
  proved require rates_fit(@uses + batch)
  claim @uses == with_each(old @uses, batch) and is_permutation(@uses, old @uses + batch)
  claim @uses.sum(use => use.rate) == (old @uses).sum(use => use.rate) + batch.sum(use => use.rate)
  claim result.first + result.entries.size == @uses.size
  claim identical(@tariff, old @tariff)

  moment = earliest(batch) else return Placement { first: @uses.size, entries: [] }
  first = @uses.partition_point(use => use.at <= moment)
  entries = mixed_in(@uses[first..], batch)
  proof batches.later_are_mixed(@uses, first, batch)
  @replace_from(first, entries.map(entry => entry.use))
  Placement { first, entries }
}

// The position of the last use that's equal to this one.
pub fn Search.find_last(self, use: Use) -> Size? {
  claim (result is none) == not @uses.has(use)
  claim if result is some(position) {
    position < @uses.size and @uses[position] == use and not @uses[position + 1..].has(use)
  }

  first = @uses.partition_point(other => other.at < use.at)
  end = @uses.partition_point(other => other.at <= use.at)
  first + try @uses[first..end].find_last_where(other => other == use)
}

// Where the last match for each of the batch's uses stands, and those that have too few matches.
pub fn Search.find_batch(self, batch: [Use]) -> (Placement, List<Use>) {
  claim result.0.marks_matches(@uses, batch)
  claim lacks_match(@uses, batch) == (result.1.size > 0)

  moment = earliest(batch) else return (Placement { first: @uses.size, entries: [] }, [])
  first = @uses.partition_point(use => use.at < moment)
  (entries, unmatched) = picked_out(@uses[first..], batch)
  proof batches.later_have_matches(@uses, first, batch, unmatched)
  (Placement { first, entries }, unmatched)
}

pub fn Search.remove(edit self, position: Size) {
  proved require position < @uses.size and rates_fit(@uses)
  claim @uses == (old @uses).without(position)
  claim identical(@tariff, old @tariff)

  @uses.remove(position)
  reprice(edit @columns, @tariff, @uses, position, proof_only(old @uses))
}

// Takes out the uses that `find_batch` found for this batch.
pub fn Search.remove_batch(edit self, batch: [Use], placement: Placement) {
  proved require placement.marks_matches(@uses, batch) and not lacks_match(@uses, batch)
  proved require rates_fit(@uses)
  claim @uses == without_each(old @uses, batch) and is_permutation(@uses + batch, old @uses)
  claim @uses.sum(use => use.rate) + batch.sum(use => use.rate) == (old @uses).sum(use => use.rate)
  claim identical(@tariff, old @tariff)

  others = placement.entries.filter(entry => not entry.is_in_batch).map(entry => entry.use)
  proof batches.others_are_left(@uses, batch, placement)
  @replace_from(placement.first, others)
}

// Puts other uses in place of those from `first` on.
fn Search.replace_from(edit self, first: Size, later: [Use]) {
  proved require first <= @uses.size
  proved require in_time_order(@uses[..first] + later) and rates_fit(@uses[..first] + later)
  claim @uses == (old @uses)[..first] + later
  claim identical(@tariff, old @tariff)

  @uses.truncate(first)
  @uses.extend(later)
  reprice(edit @columns, @tariff, @uses, first, proof_only(old @uses))
}

// Works the columns out again, now that the uses from `first` on differ from those `before`.
fn reprice(
  edit columns: List<Column>,
  tariff: Tariff,
  uses: [Use],
  first: Size,
  before: ProofOnly<List<Use>>,
) {
  proved require in_time_order(uses) and rates_fit(uses)
  proved require columns.size == before.size + 1 and are_right(columns, tariff, before)
  proved require first <= min(before.size, uses.size) and before[..first] == uses[..first]
  claim columns.size == uses.size + 1 and are_right(columns, tariff, uses)

  columns.truncate(first + 1)

  // The columns that are left only depend on the uses that haven't changed.
  proof column.stay_right(columns, tariff, before, uses)
  for last in first..uses.size {
    // Each column is worked out from those before it, which are already right.
    invariant columns.size == last + 1 and are_right(columns, tariff, uses)

    // No sum overflows in this round, since its rates are only some of the account's.
    proof covers.fewer_rates_fit(uses, last + 1)
    next = next_column(tariff, uses[..last + 1], columns)
    columns.push(next)
    proof column.stay_right(columns, tariff, uses[..last + 1], uses)
  }
}
