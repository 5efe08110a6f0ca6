// Works out where a batch's uses stand among an account's, before anything is priced.

import ./cover { Use }

// One of a run of uses in order of time, and whether it's one of the batch's.
pub data Entry { use: Use, is_in_batch: Bool }

// Puts each of the batch's uses after those that are no later. The sort is stable, so uses at the
// same moment stay in the order that they were given.
pub fn mixed_in(uses: [Use], batch: [Use]) -> List<Entry> {
  var entries = uses.map(use => Entry { use, is_in_batch: false })
  entries.append(batch.map(use => Entry { use, is_in_batch: true }))
  entries.sort_by(entry => entry.use.at)
  entries
}

// Finds the last match for each of the batch's uses, and never the same one twice. It also returns
// those of the batch that have too few matches.
pub fn picked_out(uses: [Use], batch: [Use]) -> (List<Entry>, List<Use>) {
  var wanted = Map<Use, Int>()
  for use in batch { wanted.increment(use) }

  var entries = uses.map(use => Entry { use, is_in_batch: false })
  for i, use in reverse uses {
    if wanted.get(use) is some(count) and count > 0 {
      wanted[use] = count - 1
      entries[i].is_in_batch = true
    }
  }

  (entries, batch.filter(use => wanted.get(use) != 0))
}

pub fn earliest(uses: [Use]) -> Moment? { uses.map(use => use.at).min() }
