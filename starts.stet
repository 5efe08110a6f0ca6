// Finds the positions from which a pass that's still running may have to pay for the uses.
//
// A pass may as well pay from the first use in its window. It only takes over later if a higher
// pass that began before the window is still running. So most of the uses in a calendar year are
// never the first that its pass pays for, and the search needn't keep anything for them.

import ./cover { Level, Use }
import ./proofs/covers { in_time_order }
import ./schedule { Window }
import ./tariff { Offer, Tariff }

// The positions between these two, of which there may be none.
pub data Gap { after: Size, before: Size }

pub fn Gap.has_all_between(self, after: Size, before: Size) -> Bool {
  @after <= after and before <= @before
}

// The position before this one, or else the one before the gap.
pub fn Gap.step_back(self, position: Size) -> Size {
  proved require position > 0
  claim result < position and every skipped in result + 1..position { @has(skipped) }

  if @after < position <= @before { @after } else { position - 1 }
}

// The positions `first..end`, apart from those in the gap.
pub data Starts { first: Size, end: Size, gap: Gap }

// The starts for the passes at this level that last until the last use. One may lie inside a lower
// pass, so they include the starts of those too.
pub fn Starts.new(tariff: Tariff, uses: [Use], level: Level) -> Starts {
  proved require uses.size > 0 and in_time_order(uses)
  claim result.are_all(tariff, uses, level)

  last = uses[uses.size - 1].at
  var earliest = last + 1us
  for offer in tariff.offers.value {
    if offer.level == level and offer.schedule.first_window(last) is some(window) {
      earliest = min(earliest, window.start)
    }
  }

  first = min(count_before(uses, earliest), uses.size - 1)

  // The gap is between the starts of the passes that reach that far back, and those of the rest.
  var older_end = uses[first].at, newer_start = last + 1us
  for offer in tariff.offers.value {
    if newer_start <= older_end { break }  // There's no gap left.
    if offer.level > level { continue }
    window = offer.schedule.first_window(last) else continue
    if window.start <= uses[first].at {
      older_end = max(older_end, last_takeover(tariff, offer, last))
    } else {
      newer_start = min(newer_start, window.start)
    }
  }

  gap = Gap { after: count_before(uses, older_end), before: count_before(uses, newer_start) }
  Starts { first, end: uses.size, gap }
}

// The time by which a pass of this offer that has the moment `last` must have taken over.
fn last_takeover(tariff: Tariff, offer: Offer, last: Moment) -> Moment {
  latest = offer.schedule.window_over(last, last) else return last
  eve = latest.start - 1us
  var takeover = latest.start
  for higher in tariff.offers.value {
    if higher.level > offer.level and higher.schedule.window_over(eve, eve) is some(window) {
      takeover = max(takeover, window.end)
    }
  }

  takeover
}

fn count_before(uses: [Use], moment: Moment) -> Size {
  uses.partition_point(use => use.at < moment)
}

pub spec fn Gap.has(self, position: Int) -> Bool { @after < position < @before }

// Whether the gap lies within the first `count` uses, and has no start that they leave for this
// level.
pub spec fn Gap.is_clear(self, tariff: Tariff, uses: [Use], level: Int, count: Int) -> Bool {
  @before <= count and every from in 0..count {
    not (@has(from) and is_start(tariff, uses, level, from, count))
  }
}

pub spec fn Starts.has(self, position: Int) -> Bool {
  @first <= position < @end and not @gap.has(position)
}

// Whether these include every start that the uses leave for this level.
pub spec fn Starts.are_all(self, tariff: Tariff, uses: [Use], level: Int) -> Bool {
  @first < @end
    and @end == uses.size
    and @gap.is_clear(tariff, uses, level, uses.size)
    and every from in 0..@first { not is_spanned(tariff, uses, level, from, uses.size) }
}

// A use at this moment is before the start of a pass at this level, or else within a higher pass
// that began before it.
pub spec fn is_before_takeover(tariff: Tariff, level: Int, start: Moment, moment: Moment) -> Bool {
  moment < start or any higher in tariff.offers.value {
    higher.level > level and any window: Window {
      higher.schedule.sells(window) and window.start < start and window.has(moment)
    }
  }
}

// One pass at this level could last over all of these uses.
pub spec fn is_spanned(tariff: Tariff, uses: [Use], level: Int, from: Int, to: Int) -> Bool {
  0 <= from < to <= uses.size and any offer in tariff.offers.value {
    offer.level == level and any window: Window {
      offer.schedule.sells(window) and window.has(uses[from].at) and window.has(uses[to - 1].at)
    }
  }
}

// A pass at this level or a lower one could last over all of these uses, and take over at the
// first.
pub spec fn takes_over(tariff: Tariff, uses: [Use], level: Int, from: Int, to: Int) -> Bool {
  0 <= from < to <= uses.size
    and (from == 0 or any offer in tariff.offers.value {
      offer.level <= level and any window: Window {
        offer.schedule.sells(window)
          and window.has(uses[from].at)
          and window.has(uses[to - 1].at)
          and is_before_takeover(tariff, offer.level, window.start, uses[from - 1].at)
      }
    })
}

pub spec fn is_start(tariff: Tariff, uses: [Use], level: Int, from: Int, to: Int) -> Bool {
  is_spanned(tariff, uses, level, from, to) and takes_over(tariff, uses, level, from, to)
}
