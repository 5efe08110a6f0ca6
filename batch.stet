// Works out where a batch's uses stand among an account's, and what their single rates come to,
// before anything is priced.

part proofs/batch

import ./cover { Amount, Use }
import ./proofs/covers { in_time_order }

// One of a run of uses in order of time, and whether it's one of the batch's.
pub data Entry { use: Use, is_in_batch: Bool }

// Where a batch stands in an account. The entries are all the uses from the position `first` on.
pub data Placement { first: Size, entries: List<Entry> }

// Puts each of the batch's uses after those that are no later. The sort is stable, so uses at the
// same moment stay in the order that they were given.
pub fn mixed_in(uses: [Use], batch: [Use]) -> List<Entry> {
  proved require in_time_order(uses)
  claim result.map(entry => entry.use) == with_each(uses, batch)

  var entries = uses.map(use => Entry { use, is_in_batch: false })
  entries.append(batch.map(use => Entry { use, is_in_batch: true }))
  spec given = entries
  entries.sort_by(entry => entry.use.at)
  proof sorting_adds_each(uses, batch, given, entries)
  entries
}

// Finds the last match for each of the batch's uses, and never the same one twice. It also returns
// those of the batch that have too few matches.
pub fn picked_out(uses: [Use], batch: [Use]) -> (List<Entry>, List<Use>) {
  claim are_picked(result.0, uses, batch)
  claim every use: Use {
    result.1.has(use) == (uses.count_of(use) < batch.count_of(use))
  }

  var wanted = Map<Use, Int>()
  for i, use in batch {
    invariant every each: Use { (wanted.get(each) else 0) == batch[..i].count_of(each) }

    wanted.increment(use)
  }

  var entries = uses.map(use => Entry { use, is_in_batch: false })
  for i, use in reverse uses {
    invariant every each: Use {
      (wanted.get(each) else 0) == max(0, batch.count_of(each) - uses[i..].count_of(each))
    }

    invariant entries.size == uses.size and every j, entry in entries {
      entry.use == uses[j] and entry.is_in_batch == (i <= j and is_picked(uses[j..], batch))
    }

    if wanted.get(use) is some(count) and count > 0 {
      wanted[use] = count - 1
      entries[i].is_in_batch = true
    }
  }

  (entries, batch.filter(use => (wanted.get(use) else 0) > 0))
}

pub fn earliest(uses: [Use]) -> Moment? {
  claim (result is none) == uses.is_empty()
  claim if result is some(moment) {
    (any use in uses { use.at == moment }) and every use in uses { moment <= use.at }
  }

  uses.min_by(use => use.at)?.at
}

// The total with each of the batch's single rates added, or none if that overflows.
pub fn plus_rates(total: Amount, batch: [Use]) -> Amount? {
  spec exact = total + batch.sum(use => use.rate)
  claim if result is some(sum) { sum == exact } else { exact > Int.max_value() }

  var sum = total
  for use in batch { sum = try sum.checked_add(use.rate) }

  sum
}

pub fn minus_rates(total: Amount, batch: [Use]) -> Amount {
  spec exact = total - batch.sum(use => use.rate)
  proved require exact >= 0
  claim result == exact

  var left: Amount = total
  for i, use in batch {
    invariant left == exact + batch[i..].sum(each => each.rate)

    left -= use.rate
  }

  left
}

// The uses once each of the batch's has been put in turn after those that are no later.
pub spec fn with_each(uses: [Use], batch: [Use]) -> [Use] {
  claim result.size == uses.size + batch.size

  use = batch.last() else return uses
  before = with_each(uses, batch[..batch.size - 1])
  position = before.filter(other => other.at <= use.at).size
  before[..position] + [use] + before[position..]
}

// The uses once the last match for each of the batch's has been taken out in turn.
pub spec fn without_each(uses: [Use], batch: [Use]) -> [Use] {
  use = batch.last() else return uses
  without_last(without_each(uses, batch[..batch.size - 1]), use)
}

pub spec fn without_last(uses: [Use], use: Use) -> [Use] {
  position = uses.find_last_where(other => other == use) else return uses
  uses.without(position)
}

// Whether this marks the last match for each of the batch's uses, and none of those is before it.
pub spec fn Placement.marks_matches(self, uses: [Use], batch: [Use]) -> Bool {
  @first <= uses.size
    and (every use in uses[..@first] { not batch.has(use) })
    and are_picked(@entries, uses[@first..], batch)
}

// Whether the batch has some use more often than the uses do.
pub spec fn lacks_match(uses: [Use], batch: [Use]) -> Bool {
  any use in batch { uses.count_of(use) < batch.count_of(use) }
}
