// Why handling a batch all at once leaves the same uses as handling them one by one.

part of batch

// The uses that are no later than a moment are the first ones.
pub proof fn splits_at(uses: [Use], use: Use) {
  require in_time_order(uses)

  spec count = uses.filter(other => other.at <= use.at).size
  claim every i, other in uses { (i < count) == (other.at <= use.at) }

  if uses.size > 0 { splits_at(uses[..uses.size - 1], use) }
}

pub proof fn adding_keeps_order(uses: [Use], batch: [Use]) {
  require in_time_order(uses)
  claim in_time_order(with_each(uses, batch))
  claim is_permutation(with_each(uses, batch), uses + batch)

  use = batch.last() else return
  adding_keeps_order(uses, batch[..batch.size - 1])
  splits_at(with_each(uses, batch[..batch.size - 1]), use)
}

// Where each use of `with_each` comes from in `uses + batch`.
spec fn sources(uses: [Use], batch: [Use]) -> [Int] {
  claim result.size == uses.size + batch.size
  claim every source in result { 0 <= source < result.size }

  use = batch.last() else return range_list(0, uses.size)
  before = sources(uses, batch[..batch.size - 1])
  position = with_each(uses, batch[..batch.size - 1]).filter(other => other.at <= use.at).size
  before[..position] + [before.size] + before[position..]
}

proof fn sources_are_stable(uses: [Use], batch: [Use]) {
  require in_time_order(uses)

  spec (all, from) = (with_each(uses, batch), sources(uses, batch))
  claim every i, use in all { use == (uses + batch)[from[i]] }
  claim every source in 0..from.size { from.count_of(source) == 1 }
  claim every j in 0..all.size {
    every i in 0..j { from[i] < from[j] or all[i].at < all[j].at }
  }

  use = batch.last() else return
  sources_are_stable(uses, batch[..batch.size - 1])
  adding_keeps_order(uses, batch[..batch.size - 1])
  splits_at(with_each(uses, batch[..batch.size - 1]), use)
}

proof fn sorting_adds_each(uses: [Use], batch: [Use], given: [Entry], sorted: [Entry]) {
  require in_time_order(uses), given.size == uses.size + batch.size
  require every i, entry in given { entry.use == (uses + batch)[i] }
  require sorted.sorted((a, b) => a.use.at < b.use.at)
  require keeps_ties(sorted, given, (a, b) => a.use.at < b.use.at)
  claim sorted.map(entry => entry.use) == with_each(uses, batch)

  adding_keeps_order(uses, batch)
  sources_are_stable(uses, batch)
  from = sources(uses, batch)
  gathered = from.map(source => given.get(source) else given[0])
  prove every i, entry in gathered { entry.use == with_each(uses, batch)[i] }
  keeps_ties_by_indexes(gathered, given, from, (a, b) => a.use.at < b.use.at)
  stable_sorts_agree(sorted, gathered, given, (a, b) => a.use.at < b.use.at)
}

// A batch leaves alone the uses that are no later than any of its own.
pub proof fn adding_skips_earlier(earlier: [Use], later: [Use], batch: [Use]) {
  require every use in batch {
    every other in earlier { other.at <= use.at }
  }

  claim with_each(earlier + later, batch) == earlier + with_each(later, batch)

  use = batch.last() else return
  adding_skips_earlier(earlier, later, batch[..batch.size - 1])
  prove earlier.filter(other => other.at <= use.at) == earlier
}

// Whether the first of these uses is among the last matches for the batch.
spec fn is_picked(uses: [Use], batch: [Use]) -> Bool {
  uses.size > 0 and uses[1..].count_of(uses[0]) < batch.count_of(uses[0])
}

pub spec fn are_picked(entries: [Entry], uses: [Use], batch: [Use]) -> Bool {
  entries.size == uses.size and every i, entry in entries {
    entry.use == uses[i] and entry.is_in_batch == is_picked(uses[i..], batch)
  }
}

spec fn unpicked(uses: [Use], batch: [Use]) -> [Use] {
  first = uses.first() else return []
  if is_picked(uses, batch) {
    unpicked(uses[1..], batch)
  } else {
    [first] + unpicked(uses[1..], batch)
  }
}

proof fn unpicked_count(uses: [Use], batch: [Use], use: Use) {
  claim unpicked(uses, batch).count_of(use) == max(0, uses.count_of(use) - batch.count_of(use))

  if uses.size > 0 { unpicked_count(uses[1..], batch, use) }
}

proof fn without_last_step(first: Use, rest: [Use], use: Use) {
  claim without_last([first] + rest, use)
    == if first == use and not rest.has(use) { rest } else { [first] + without_last(rest, use) }
}

proof fn one_more_picked(uses: [Use], batch: [Use], use: Use) {
  claim unpicked(uses, batch + [use]) == without_last(unpicked(uses, batch), use)

  first = uses.first() else return
  one_more_picked(uses[1..], batch, use)
  unpicked_count(uses[1..], batch, use)
  without_last_step(first, unpicked(uses[1..], batch), use)
}

proof fn picking_takes_each(uses: [Use], batch: [Use]) {
  claim unpicked(uses, batch) == without_each(uses, batch)

  if batch.last() is some(use) {
    picking_takes_each(uses, batch[..batch.size - 1])
    one_more_picked(uses, batch[..batch.size - 1], use)
    prove batch[..batch.size - 1] + [use] == batch
  } else if uses.size > 0 {
    picking_takes_each(uses[1..], batch)
  }
}

proof fn others_are_unpicked(entries: [Entry], uses: [Use], batch: [Use]) {
  require are_picked(entries, uses, batch)
  claim entries.filter(entry => not entry.is_in_batch).map(entry => entry.use)
    == unpicked(uses, batch)

  if uses.size > 0 {
    prove every i in 0..uses.size - 1 { uses[1..][i..] == uses[i + 1..] }
    others_are_unpicked(entries[1..], uses[1..], batch)
    prove entries == [entries[0]] + entries[1..]
  }
}

proof fn picking_skips_earlier(earlier: [Use], later: [Use], batch: [Use]) {
  require every use in earlier { not batch.has(use) }
  claim unpicked(earlier + later, batch) == earlier + unpicked(later, batch)

  if earlier.size > 0 {
    picking_skips_earlier(earlier[1..], later, batch)
    prove (earlier + later)[1..] == earlier[1..] + later
  }
}

// Only the uses from `first` on have to be searched, if the batch has none of those before.
pub proof fn others_are_left(uses: [Use], first: Int, batch: [Use], entries: [Entry]) {
  require 0 <= first <= uses.size, are_picked(entries, uses[first..], batch)
  require every use in uses[..first] { not batch.has(use) }
  claim uses[..first] + entries.filter(entry => not entry.is_in_batch).map(entry => entry.use)
    == without_each(uses, batch)

  others_are_unpicked(entries, uses[first..], batch)
  picking_skips_earlier(uses[..first], uses[first..], batch)
  prove uses[..first] + uses[first..] == uses
  picking_takes_each(uses, batch)
}

pub proof fn taking_counts(uses: [Use], batch: [Use], use: Use) {
  claim without_each(uses, batch).count_of(use) == max(0, uses.count_of(use) - batch.count_of(use))

  picking_takes_each(uses, batch)
  unpicked_count(uses, batch, use)
}

pub proof fn taking_keeps_order(uses: [Use], batch: [Use]) {
  require in_time_order(uses), not lacks_match(uses, batch)
  claim in_time_order(without_each(uses, batch))
  claim is_permutation(without_each(uses, batch) + batch, uses)

  prove every use: Use {
    (without_each(uses, batch) + batch).count_of(use) == uses.count_of(use)
  } by {
    taking_counts(uses, batch, use)
  }

  stays_in_order(uses, batch)
}

proof fn stays_in_order(uses: [Use], batch: [Use]) {
  require in_time_order(uses)
  claim in_time_order(without_each(uses, batch))

  if batch.size > 0 { stays_in_order(uses, batch[..batch.size - 1]) }
}
