// Works out one use's column from the columns before it. The top of search.stet explains the terms.

part proofs/round

import ./anchors { Anchors, Gap, is_anchor, is_before_takeover, takes_over }
import ./column {
  Above, Column, answers, are_right, first_step, is_cheapest, pays, serves, stretched,
}
import ./cover { Amount, AssumedPass, Level, Mix, Use }
import ./plan { contents }
import ./proofs/covers { all_levels, in_time_order, owed, part_bill, rates_fit }
import ./schedule { Window }
import ./stairs { Payment, Stairs, Step, in_cost_order, in_reach_order, merged, reaches }
import ./tariff { Offer, Tariff }

// The column for all of the uses, given one for each smaller number of them.
pub fn next_column(tariff: Tariff, uses: [Use], columns: [Column]) -> Column {
  proved require columns.size == uses.size > 0 and in_time_order(uses) and rates_fit(uses)
  proved require are_right(columns, tariff, uses)
  claim result.is_right(tariff, uses, uses.size)

  round = Round { tariff, uses, columns }
  endings = round.best_endings()
  var above = List<Frozen<Above>>()
  for tier in 0..tariff.levels.size { above.push(round.next_above(tier, endings)) }

  Column { cheapest: round.cheapest_cover(endings), above }
}

// The search as it meets one more use, which is the last of `uses` and has no column yet.
type Round { tariff: read Tariff, uses: [Use], columns: [Column] }
  claim @columns.size == @uses.size and @uses.size > 0 and in_time_order(@uses) and rates_fit(@uses)
  claim are_right(@columns, @tariff, @uses)

fn Round.last(self) -> Size { @uses.size - 1 }

// The endings that are worth keeping, since no other reaches as far back for as little.
fn Round.best_endings(self) -> Stairs {
  claim @are_best_endings(result)

  use = @uses[@last()]
  var endings: Stairs = [Step { from: @last(), payment: Payment.without_passes(use.rate) }]
  var previous: Tried? = none
  for i, offer in @tariff.offers.value {
    invariant every j in 0..i { @has_endings_for(endings, @tariff.offers[j]) }
    invariant if previous is some(tried) {
      tried.horizon < @uses.size
        and @has_endings_from(endings, tried.level, tried.price, tried.horizon)
    }

    if offer.level < use.level { continue }
    reach = @longest_reach(offer) else continue

    // A dearer pass at the same level is only worth trying where it reaches further back.
    end = if previous is some(tried) and tried.level == offer.level and tried.price <= offer.price {
      tried.horizon
    } else {
      @uses.size
    }

    prove @has_endings_from(endings, offer.level, offer.price, end)
    if end <= reach.horizon { continue }
    spec before = endings
    endings = @with_endings_for(offer, reach, end, endings)
    previous = Tried { level: offer.level, price: offer.price, horizon: reach.horizon }
    proof endings_are_kept(self, before, endings)
  }

  endings
}

// An offer whose endings are known, and its horizon.
data Tried { level: Level, price: Amount, horizon: Size }

// The positions to try as one offer's anchor. They run from its own horizon up to `end`, from which
// an offer that's no dearer has been tried, and leave out the gap of its level's previous column.
data Candidates { horizon: Size, end: Size, gap: Gap }

// Adds the offer's endings that pay from a position before `end`.
fn Round.with_endings_for(
  self,
  offer: Offer,
  reach: Reach,
  end: Size,
  take endings: Stairs,
) -> Stairs {
  proved require @tariff.offers.value.has(offer) and @uses[@last()].level <= offer.level
  proved require offer.schedule.sells(reach.window) and @holds(reach.window, reach.horizon)
  proved require reach.horizon < end <= @uses.size and @are_endings(endings)
  claim @are_endings(result)
  claim every from in reach.horizon..end { @has_endings_at(result, offer.level, offer.price, from) }
  claim every step in old endings { reaches(result, step.from, step.payment.cost) }

  tier = @tariff.levels.find(offer.level) else panic("a tariff lists the level of each pass")
  purchase = Payment { cost: offer.price, plan: plan.of(offer.bought_for(reach.window)) }
  candidates = Candidates { horizon: reach.horizon, end, gap: @columns[@last()].above[tier].gap }
  steps = @all_steps(tier, candidates)
  more = merged(endings, steps, purchase, reach.horizon)

  proof offer_is_merged(self, tier, offer, candidates, purchase, steps, old endings, more)
  more
}

// The cheapest of the endings, each with the cheapest cover of the uses before it.
fn Round.cheapest_cover(self, endings: [Step]) -> Payment {
  proved require @are_best_endings(endings)
  claim is_cheapest(result, @tariff, @uses, @uses.size)

  best = endings.min_by(ending => i128(@columns[ending.from].cheapest.cost) + ending.payment.cost)
    else panic("a use can always be paid singly")
  proof covers.singles_fit(@uses, all_levels, @uses.size)
  proof none_is_cheaper(self, endings, @columns[best.from].cheapest.cost + best.payment.cost, [])
  payment = @columns[best.from].cheapest.plus(best.payment)

  proof joined_pays(
    @tariff,
    @uses,
    all_levels,
    0,
    best.from,
    @columns[best.from].cheapest,
    best.payment,
    payment,
  )
  prove every mix: Mix {
    if @tariff.sells(mix.passes) {
      payment.cost <= part_bill(mix.passes, @uses, all_levels, 0, @uses.size)
    }
  } by {
    none_is_cheaper(self, endings, payment.cost, mix.passes)
  }

  payment
}

// What the new column keeps about the uses above this tier's level.
fn Round.next_above(self, tier: Size, endings: [Step]) -> Frozen<Above> {
  proved require tier < @tariff.levels.size and @are_best_endings(endings)
  claim result.is_right(@tariff, @uses, @tariff.levels[tier], @uses.size)

  level = @tariff.levels[tier]
  previous = @columns[@last()].above[tier]
  use = @uses[@last()]
  if use.level <= level {
    proof lower_use_changes_nothing(previous.value, @tariff, @uses, level)
    return previous
  }

  anchors = Anchors(@tariff, @uses, level)
  stairs = @stairs_above(tier, endings, anchors.horizon)
  proof covers.singles_fit(@uses, level, @uses.size)
  singles = previous.singles + use.rate
  corners = @corners_of(stairs, tier, anchors, singles)
  prove every from in 0..@uses.size + 1 {
    every mix: Mix {
      answers(corners, @tariff, @uses, level, from, @uses.size, mix.passes)
    }
  } by {
    corners_answer(self, tier, endings, anchors, stairs, corners, from, mix.passes)
  }

  Frozen.of(Above { end: @uses.size, singles, corners, gap: anchors.gap })
}

// The best ways to pay for the uses above a tier, which are each an ending and a corner before it.
fn Round.stairs_above(self, tier: Size, endings: [Step], horizon: Size) -> Stairs {
  proved require tier < @tariff.levels.size and @are_best_endings(endings) and horizon < @uses.size
  spec level = @tariff.levels[tier]
  proved require level < @uses[@last()].level
  claim in_cost_order(result)
  claim every step in result { step.from < @uses.size and @pays(step, level) }
  claim every ending in endings {
    @has_joined_outer(result, tier, ending, horizon)
      and reaches(result, max(ending.from, horizon), ending.payment.cost)
  }

  var stairs = Stairs()
  for i, ending in endings {
    invariant every j in 0..i { @has_joined_outer(stairs, tier, endings[j], horizon) }

    corners = @outer_corners(ending, tier, horizon)
    spec before = stairs
    stairs = merged(stairs, corners, ending.payment, horizon)
    prove every step in stairs { step.from < @uses.size and @pays(step, level) } by {
      if not before.has(step) { joined_step_pays(self, tier, ending, horizon, step) }
    }
  }

  // The endings themselves stand in for the corners that were left out. Those that were cut short
  // at a horizon may be out of order.
  by_cost = endings.sorted_by(ending => ending.payment.cost)
  nothing = Payment.without_passes(0)
  spec outer = stairs
  all = merged(stairs, by_cost, nothing, horizon)
  prove every step in all { step.from < @uses.size and @pays(step, level) } by {
    if not outer.has(step) {
      lone_ending_pays(self, level, by_cost, nothing, horizon, step)
    }
  }

  all
}

// The corners before an ending that reach back past the start of its pass. Any other is *enclosed*
// by that pass. It would only make a longer ending with it, and the best of those are known
// already.
fn Round.outer_corners(self, ending: Step, tier: Size, horizon: Size) -> [Step] {
  proved require tier < @tariff.levels.size and horizon < @uses.size and @is_ending(ending)
  spec all = @columns[ending.from].above[tier].corners
  claim in_cost_order(result) and every corner in result { all.has(corner) }
  claim every corner in all { result.has(corner) or @is_enclosed(corner, ending, horizon) }

  corners = @columns[ending.from].above[tier].corners
  pass = plan.newest(ending.payment.plan) else return corners
  if pass.window.start <= @uses[horizon].at { return [] }  // This saves a slow search.
  enclosed_count =
    corners.partition_point(corner => pass.window.start <= @uses[max(corner.from, horizon)].at)
  corners[enclosed_count..]
}

// Picks the corners out of the stairs, by keeping each step that saves more on the single rates
// than any cheaper one does. It also drops a corner that would only be the best within the gap.
fn Round.corners_of(self, stairs: [Step], tier: Size, anchors: Anchors, singles: Amount) -> Stairs {
  proved require tier < @tariff.levels.size
  spec level = @tariff.levels[tier]
  proved require singles == owed([], @uses, level, @uses.size)
  proved require every step in stairs { step.from < @uses.size and @pays(step, level) }
  proved require in_cost_order(stairs)
  claim in_cost_order(result) and in_reach_order(result)
  claim every corner in result { @pays(corner, level) }
  claim every corner in result { stretched(corner, @uses, level, 0) <= singles }
  claim serves(result, @uses, level, @uses.size, 0)
  claim every step in stairs { @stand_in_for(result, step, level, anchors) }

  var corners: Stairs = [first_step(@uses.size)], last_cost = 0, last_saving = 0
  for i, step in stairs {
    invariant every j in 0..i { @stand_in_for(corners, stairs[j], level, anchors) }

    invariant corners.last() is some(last)
      and last.payment.cost == last_cost
      and last_saving == singles - owed([], @uses, level, last.from) - last_cost

    saving = singles - @columns[step.from].above[tier].singles - step.payment.cost
    if last_cost <= step.payment.cost and last_saving >= saving { continue }
    proof if corners.last() is some(last) and last.from <= step.from {
      covers.owed_grows([], @uses, level, last.from, step.from)
    }

    // A corner isn't needed if there's no anchor between the one before it and this step.
    spec before = corners
    if corners.size > 1 and anchors.gap.has_all_between(step.from, corners[corners.size - 2].from) {
      _ = corners.pop()
    }

    corners.push(step)
    proof corner_is_added(self, level, anchors, before, corners)
    last_cost = step.payment.cost
    last_saving = saving
  }

  corners
}

// Puts back the steps between the previous column's corners, for each of the candidates.
fn Round.all_steps(self, tier: Size, candidates: Candidates) -> Stairs {
  proved require tier < @tariff.levels.size and candidates.horizon < candidates.end <= @uses.size
  spec level = @tariff.levels[tier]
  claim every step in result {
    pays(step.payment, @tariff, @uses, level, step.from, @last())
  }

  claim every from in 0..@uses.size {
    every corner in @columns[@last()].above[tier].corners {
      if candidates.has(from) { reaches(result, from, stretched(corner, @uses, level, from)) }
    }
  }

  // Once a corner reaches the horizon, the dearer ones are of no use.
  all = @columns[@last()].above[tier].corners
  corners = all.first_items(all.partition_point(corner => candidates.horizon < corner.from) + 1)
  var steps = Stairs()
  for i, corner in corners {
    invariant every at in 0..@uses.size {
      every j in 0..i {
        cost = stretched(corners[j], @uses, level, at)
        not candidates.has(at)
          or reaches(steps, at, cost)
          or (i < corners.size and stretched(corners[i], @uses, level, at) <= cost)
      }
    }

    @stretch(edit steps, corner, corners.get(i + 1), tier, candidates)
  }

  prove every from in 0..@uses.size {
    every j in 0..all.size {
      if candidates.has(from) { reaches(steps, from, stretched(all[j], @uses, level, from)) }
    }
  } by {
    if corners.size <= j {
      last = corners[corners.size - 1]
      covers.owed_grows([], @uses, level, last.from, from)
      prove stretched(last, @uses, level, from) <= stretched(all[j], @uses, level, from)
    }
  }

  steps
}

// Adds the corner's own step, and those that stretch it back until the `next` corner is better.
fn Round.stretch(
  self,
  edit steps: Stairs,
  corner: Step,
  next: Step?,
  tier: Size,
  candidates: Candidates,
) {
  proved require tier < @tariff.levels.size and candidates.horizon < candidates.end <= @uses.size
  spec level = @tariff.levels[tier]
  proved require pays(corner.payment, @tariff, @uses, level, corner.from, @last())
  proved require stretched(corner, @uses, level, 0) <= Int.max_value()
  proved require if next is some(better) {
    better.from < @uses.size and stretched(better, @uses, level, 0) <= Int.max_value()
  }

  proved require every step in steps {
    pays(step.payment, @tariff, @uses, level, step.from, @last())
  }

  claim every step in steps {
    pays(step.payment, @tariff, @uses, level, step.from, @last())
  }

  claim (old steps).is_prefix_of(steps)
  claim every at in 0..@uses.size {
    cost = stretched(corner, @uses, level, at)
    not candidates.has(at)
      or reaches(steps, at, cost)
      or (next is some(better) and stretched(better, @uses, level, at) <= cost)
  }

  var from = min(corner.from, candidates.end - 1)
  loop {
    invariant from <= corner.from

    invariant every at in 0..@uses.size {
      not candidates.has(at)
        or reaches(steps, at, stretched(corner, @uses, level, at))
        or stretched(corner, @uses, level, from) <= stretched(corner, @uses, level, at)
    }

    decreases from

    cost = @cost_from(corner, tier, from)
    if next is some(better) and @cost_from(better, tier, from) <= cost { return }
    from = @columns[from].above[tier].end
    steps.push(Step { from, payment: Payment { cost, plan: corner.payment.plan } })
    proof covers.owes_no_more(
      contents(corner.payment.plan),
      level,
      [],
      level,
      @uses,
      from,
      corner.from,
    )
    if from <= candidates.horizon { return }
    from = candidates.gap.step_back(from)
  }
}

// What a corner costs once single rates have stretched it back to `from`.
fn Round.cost_from(self, corner: Step, tier: Size, from: Size) -> Amount {
  proved require tier < @tariff.levels.size and corner.from < @uses.size and from < @uses.size
  spec level = @tariff.levels[tier]
  proved require stretched(corner, @uses, level, 0) <= Int.max_value()
  claim result == stretched(corner, @uses, level, from)

  if corner.from <= from { return corner.payment.cost }
  between = @columns[corner.from].above[tier].singles - @columns[from].above[tier].singles
  corner.payment.cost + between
}

// An offer's horizon, and a window that holds every use from there on.
data Reach { horizon: Size, window: Window }

// Finds the window of this pass that holds the new use, and the most uses before it.
fn Round.longest_reach(self, offer: Offer) -> Reach? {
  claim if result is some(reach) {
    reach.horizon < @uses.size
      and offer.schedule.sells(reach.window)
      and @holds(reach.window, reach.horizon)
  }

  claim @is_out_of_reach(offer, result?.horizon else @uses.size)

  last = @uses[@last()].at
  earliest = try offer.schedule.first_window(last)
  horizon = @uses.partition_point(use => use.at < earliest.start)
  first = try @uses.get(horizon)
  Reach { horizon, window: try offer.schedule.window_over(first.at, last) }
}
