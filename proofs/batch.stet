// Why handling a batch all at once leaves the same uses as handling them one by one.

part of batch

// The uses that are no later than a moment are the first ones.
proof fn splits_at(uses: [Use], use: Use) {
  require in_time_order(uses)

  spec count = uses.filter(other => other.at <= use.at).size
  claim every i, other in uses { (i < count) == (other.at <= use.at) }

  if uses.size > 0 { splits_at(uses[..uses.size - 1], use) }
}

proof fn adding_keeps_order(uses: [Use], batch: [Use]) {
  require in_time_order(uses)
  claim in_time_order(with_each(uses, batch))
  claim is_permutation(with_each(uses, batch), uses + batch)

  use = batch.last() else return
  adding_keeps_order(uses, batch[..batch.size - 1])
  splits_at(with_each(uses, batch[..batch.size - 1]), use)
}

// Where each use of `with_each` comes from in `uses + batch`.
spec fn sources(uses: [Use], batch: [Use]) -> [Int] {
  claim result.size == uses.size + batch.size
  claim every source in result { 0 <= source < result.size }

  use = batch.last() else return range_list(0, uses.size)
  before = sources(uses, batch[..batch.size - 1])
  position = with_each(uses, batch[..batch.size - 1]).filter(other => other.at <= use.at).size
  before[..position] + [before.size] + before[position..]
}

proof fn sources_are_stable(uses: [Use], batch: [Use]) {
  require in_time_order(uses)

  spec (all, from) = (with_each(uses, batch), sources(uses, batch))
  claim every i, use in all { use == (uses + batch)[from[i]] }
  claim every source in 0..from.size { from.count_of(source) == 1 }
  claim every j in 0..all.size {
    every i in 0..j { from[i] < from[j] or all[i].at < all[j].at }
  }

  use = batch.last() else return
  sources_are_stable(uses, batch[..batch.size - 1])
  adding_keeps_order(uses, batch[..batch.size - 1])
  splits_at(with_each(uses, batch[..batch.size - 1]), use)
}

proof fn sorting_adds_each(uses: [Use], batch: [Use], given: [Entry], sorted: [Entry]) {
  require in_time_order(uses), given.size == uses.size + batch.size
  require every i, entry in given { entry.use == (uses + batch)[i] }
  require sorted.sorted((a, b) => a.use.at < b.use.at)
  require keeps_ties(sorted, given, (a, b) => a.use.at < b.use.at)
  claim sorted.map(entry => entry.use) == with_each(uses, batch)

  adding_keeps_order(uses, batch)
  sources_are_stable(uses, batch)
  from = sources(uses, batch)
  gathered = from.map(source => given.get(source) else given[0])
  keeps_ties_by_indexes(gathered, given, from, (a, b) => a.use.at < b.use.at)
  stable_sorts_agree(sorted, gathered, given, (a, b) => a.use.at < b.use.at)
}

proof fn adding_skips_earlier(earlier: [Use], later: [Use], batch: [Use]) {
  require every use in batch {
    every other in earlier { other.at <= use.at }
  }

  claim with_each(earlier + later, batch) == earlier + with_each(later, batch)

  use = batch.last() else return
  adding_skips_earlier(earlier, later, batch[..batch.size - 1])
  prove earlier.filter(other => other.at <= use.at) == earlier
}

// Only the uses from `first` on have to be sorted, if those before are no later than the batch's.
pub proof fn later_are_mixed(uses: [Use], first: Int, batch: [Use]) {
  require 0 <= first <= uses.size, in_time_order(uses)
  require every use in batch {
    every other in uses[..first] { other.at <= use.at }
  }

  spec all = with_each(uses, batch)
  claim uses[..first] + with_each(uses[first..], batch) == all
  claim in_time_order(all) and is_permutation(all, uses + batch)
  claim all.sum(use => use.rate) == uses.sum(use => use.rate) + batch.sum(use => use.rate)
  claim every use in all { uses.has(use) or batch.has(use) }

  adding_skips_earlier(uses[..first], uses[first..], batch)
  adding_keeps_order(uses, batch)
}

// Whether the first of these uses is among the last matches for the batch.
spec fn is_picked(uses: [Use], batch: [Use]) -> Bool {
  uses.size > 0 and uses[1..].count_of(uses[0]) < batch.count_of(uses[0])
}

spec fn are_picked(entries: [Entry], uses: [Use], batch: [Use]) -> Bool {
  entries.size == uses.size and every i, entry in entries {
    entry.use == uses[i] and entry.is_in_batch == is_picked(uses[i..], batch)
  }
}

spec fn unpicked(uses: [Use], batch: [Use]) -> [Use] {
  first = uses.first() else return []
  if is_picked(uses, batch) {
    unpicked(uses[1..], batch)
  } else {
    [first] + unpicked(uses[1..], batch)
  }
}

proof fn unpicked_count(uses: [Use], batch: [Use], use: Use) {
  claim unpicked(uses, batch).count_of(use) == max(0, uses.count_of(use) - batch.count_of(use))

  if uses.size > 0 { unpicked_count(uses[1..], batch, use) }
}

proof fn without_last_step(first: Use, rest: [Use], use: Use) {
  claim without_last([first] + rest, use)
    == if first == use and not rest.has(use) { rest } else { [first] + without_last(rest, use) }
}

proof fn one_more_picked(uses: [Use], batch: [Use], use: Use) {
  claim unpicked(uses, batch + [use]) == without_last(unpicked(uses, batch), use)

  first = uses.first() else return
  one_more_picked(uses[1..], batch, use)
  unpicked_count(uses[1..], batch, use)
  without_last_step(first, unpicked(uses[1..], batch), use)
}

proof fn picking_takes_each(uses: [Use], batch: [Use]) {
  claim unpicked(uses, batch) == without_each(uses, batch)

  if batch.last() is some(use) {
    picking_takes_each(uses, batch[..batch.size - 1])
    one_more_picked(uses, batch[..batch.size - 1], use)
  } else if uses.size > 0 {
    picking_takes_each(uses[1..], batch)
  }
}

proof fn others_are_unpicked(entries: [Entry], uses: [Use], batch: [Use]) {
  require are_picked(entries, uses, batch)
  claim entries.filter(entry => not entry.is_in_batch).map(entry => entry.use)
    == unpicked(uses, batch)

  if uses.size > 0 { others_are_unpicked(entries[1..], uses[1..], batch) }
}

proof fn picking_skips_earlier(earlier: [Use], later: [Use], batch: [Use]) {
  require every use in earlier { not batch.has(use) }
  claim unpicked(earlier + later, batch) == earlier + unpicked(later, batch)

  if earlier.size > 0 { picking_skips_earlier(earlier[1..], later, batch) }
}

proof fn taking_keeps_order(uses: [Use], batch: [Use]) {
  require in_time_order(uses), not lacks_match(uses, batch)
  claim in_time_order(without_each(uses, batch))
  claim is_permutation(without_each(uses, batch) + batch, uses)
}

// Only the uses from `first` on have to be searched, if the batch has none of those before.
pub proof fn later_have_matches(uses: [Use], first: Int, batch: [Use], unmatched: [Use]) {
  require 0 <= first <= uses.size, every use in uses[..first] { not batch.has(use) }
  require every use: Use {
    unmatched.has(use) == (uses[first..].count_of(use) < batch.count_of(use))
  }

  claim lacks_match(uses, batch) == (unmatched.size > 0)

  prove every use in batch { uses[first..].count_of(use) == uses.count_of(use) } by {
    prove uses[..first].count_of(use) == 0
  }

  prove every use in unmatched { batch.has(use) and uses.count_of(use) < batch.count_of(use) }

  if unmatched.size > 0 { prove batch.has(unmatched[0]) }
}

pub proof fn others_are_left(uses: [Use], batch: [Use], placement: Placement) {
  require in_time_order(uses), not lacks_match(uses, batch), placement.marks_matches(uses, batch)

  spec (first, entries) = (placement.first, placement.entries)
  spec left = without_each(uses, batch)
  claim uses[..first] + entries.filter(entry => not entry.is_in_batch).map(entry => entry.use)
    == left
  claim in_time_order(left) and is_permutation(left + batch, uses)
  claim left.sum(use => use.rate) + batch.sum(use => use.rate) == uses.sum(use => use.rate)

  others_are_unpicked(entries, uses[first..], batch)
  picking_skips_earlier(uses[..first], uses[first..], batch)
  picking_takes_each(uses, batch)
  taking_keeps_order(uses, batch)
  permutation_sum(left + batch, uses, use => use.rate)
}
