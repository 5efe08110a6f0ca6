// Finds the anchors, which are the positions at which a pass that's still running may have to begin
// paying for the uses.
//
// A pass may as well pay from the first use in its window. It only takes over later if a higher
// pass that began before the window is still running. So most of the uses in a calendar year are
// never the first that its pass pays for, and the search needn't keep anything for them.

import ./cover { Level, Use }
import ./proofs/covers { in_time_order }
import ./schedule { Window }
import ./tariff { Offer, Tariff }

// The positions strictly between these two, of which there may be none.
pub data Gap { after: Size, before: Size }

// No position is both after 0 and before it, so this rules none out.
pub const no_gap = Gap { after: 0, before: 0 }

pub fn Gap.has_all_between(self, after: Size, before: Size) -> Bool {
  @after <= after and before <= @before
}

// The position before this one, or else the one before the gap.
pub fn Gap.step_back(self, position: Size) -> Size {
  proved require position > 0
  claim result < position and every skipped in result + 1..position { @has(skipped) }

  if @after < position <= @before { @after } else { position - 1 }
}

// Where one level's anchors may be, which is from its horizon to the last use, apart from the gap.
pub data Anchors { horizon: Size, gap: Gap }

// The anchors of the passes at this level that last until the last use. One may lie inside a lower
// pass, so they include the anchors of those too.
pub fn Anchors.new(tariff: Tariff, uses: [Use], level: Level) -> Anchors {
  proved require uses.size > 0 and in_time_order(uses)
  claim result.are_all(tariff, uses, level)

  horizon = horizon_of(tariff, uses, level)
  Anchors { horizon, gap: gap_after(tariff, uses, level, uses[horizon].at) }
}

// A position that no pass at this level can reach back past, if it's to last until the last use.
fn horizon_of(tariff: Tariff, uses: [Use], level: Level) -> Size {
  proved require uses.size > 0 and in_time_order(uses)
  claim result < uses.size
  claim every from in 0..result { not is_spanned(tariff, uses, level, from, uses.size) }

  last = uses[uses.size - 1].at
  var earliest = last + 1us
  for i, offer in tariff.offers.value {
    invariant every j in 0..i {
      every window: Window {
        if tariff.offers[j].level == level and is_running(tariff.offers[j], window, last) {
          earliest <= window.start
        }
      }
    }

    if offer.level == level and offer.schedule.first_window(last) is some(window) {
      earliest = min(earliest, window.start)
    }
  }

  min(count_before(uses, earliest), uses.size - 1)
}

// The gap between the anchors of the passes that could have started by this moment, and those of
// the rest.
fn gap_after(tariff: Tariff, uses: [Use], level: Level, moment: Moment) -> Gap {
  proved require uses.size > 0 and in_time_order(uses)
  claim result.is_clear(tariff, uses, level, uses.size)

  last = uses[uses.size - 1].at
  var older_end = moment, newer_start = last + 1us
  for i, offer in tariff.offers.value {
    invariant every j in 0..i {
      every window: Window {
        if tariff.offers[j].level <= level and is_running(tariff.offers[j], window, last) {
          newer_start <= window.start
            or takes_over_by(tariff, tariff.offers[j].level, window.start, older_end)
        }
      }
    }

    if offer.level > level { continue }
    window = offer.schedule.first_window(last) else continue
    if window.start <= moment {
      older_end = max(older_end, last_takeover(tariff, offer, last))
    } else {
      newer_start = min(newer_start, window.start)
    }

    if newer_start <= older_end { return no_gap }
  }

  Gap { after: count_before(uses, older_end), before: count_before(uses, newer_start) }
}

// The time by which any pass of this offer that lasts until `last` can have taken over.
fn last_takeover(tariff: Tariff, offer: Offer, last: Moment) -> Moment {
  claim every window: Window {
    if is_running(offer, window, last) { takes_over_by(tariff, offer.level, window.start, result) }
  }

  latest = offer.schedule.window_over(last, last) else return last
  eve = latest.start - 1us
  var takeover = latest.start
  for higher in tariff.offers.value {
    if higher.level > offer.level and higher.schedule.window_over(eve, eve) is some(window) {
      takeover = max(takeover, window.end)
    }
  }

  takeover
}

fn count_before(uses: [Use], moment: Moment) -> Size {
  proved require in_time_order(uses)
  claim result <= uses.size and every i, use in uses { (i < result) == (use.at < moment) }

  uses.partition_point(use => use.at < moment)
}

spec fn is_running(offer: Offer, window: Window, moment: Moment) -> Bool {
  offer.schedule.sells(window) and window.has(moment)
}

spec fn takes_over_by(tariff: Tariff, level: Int, start: Moment, end: Moment) -> Bool {
  every moment: Moment {
    if is_before_takeover(tariff, level, start, moment) { moment < end }
  }
}

pub spec fn Gap.has(self, position: Int) -> Bool { @after < position < @before }

// Whether the gap lies within the first `count` uses, and has no anchor that they leave for this
// level.
pub spec fn Gap.is_clear(self, tariff: Tariff, uses: [Use], level: Int, count: Int) -> Bool {
  @before <= count and every from in 0..count {
    not (@has(from) and is_anchor(tariff, uses, level, from, count))
  }
}

pub spec fn Anchors.has(self, position: Int) -> Bool {
  @horizon <= position and not @gap.has(position)
}

// Whether these include every anchor that the uses leave for this level.
pub spec fn Anchors.are_all(self, tariff: Tariff, uses: [Use], level: Int) -> Bool {
  @horizon < uses.size
    and @gap.is_clear(tariff, uses, level, uses.size)
    and every from in 0..@horizon { not is_spanned(tariff, uses, level, from, uses.size) }
}

// A use at this moment is before the start of a pass at this level, or else within a higher pass
// that began before it.
pub spec fn is_before_takeover(tariff: Tariff, level: Int, start: Moment, moment: Moment) -> Bool {
  moment < start or any higher in tariff.offers.value {
    higher.level > level and any window: Window {
      higher.schedule.sells(window) and window.start < start and window.has(moment)
    }
  }
}

// One pass at this level could last over all of these uses.
pub spec fn is_spanned(tariff: Tariff, uses: [Use], level: Int, from: Int, to: Int) -> Bool {
  0 <= from < to <= uses.size and any offer in tariff.offers.value {
    offer.level == level and any window: Window {
      offer.schedule.sells(window) and window.has(uses[from].at) and window.has(uses[to - 1].at)
    }
  }
}

// A pass at this level or a lower one could last over all of these uses, and take over at the
// first.
pub spec fn takes_over(tariff: Tariff, uses: [Use], level: Int, from: Int, to: Int) -> Bool {
  0 <= from < to <= uses.size
    and (from == 0 or any offer in tariff.offers.value {
      offer.level <= level and any window: Window {
        offer.schedule.sells(window)
          and window.has(uses[from].at)
          and window.has(uses[to - 1].at)
          and is_before_takeover(tariff, offer.level, window.start, uses[from - 1].at)
      }
    })
}

pub spec fn is_anchor(tariff: Tariff, uses: [Use], level: Int, from: Int, to: Int) -> Bool {
  is_spanned(tariff, uses, level, from, to) and takes_over(tariff, uses, level, from, to)
}
