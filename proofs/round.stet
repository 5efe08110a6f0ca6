// Why each new column keeps the promise that proofs/column.stet sets out.

part of round

// A later use can only rule an anchor out.
proof fn was_an_anchor(tariff: Tariff, uses: [Use], level: Int, count: Int) {
  require in_time_order(uses), count <= uses.size
  claim every from in 0..count {
    if is_anchor(tariff, uses, level, from, uses.size) {
      is_anchor(tariff, uses, level, from, count)
    }
  }
}

spec fn Round.pays(self, step: Step, level: Int) -> Bool {
  pays(step.payment, @tariff, @uses, level, step.from, @uses.size)
}

// The window has all the uses from `from` on.
spec fn Round.holds(self, window: Window, from: Int) -> Bool {
  0 <= from < @uses.size and window.has(@uses[from].at) and window.has(@uses[@uses.size - 1].at)
}

// No window of this pass has both the new use and one of the first `count`.
spec fn Round.is_out_of_reach(self, offer: Offer, count: Int) -> Bool {
  every from in 0..count {
    every window: Window { not (offer.schedule.sells(window) and @holds(window, from)) }
  }
}

// If an ending has any passes, the last of them covers the new use.
spec fn Round.is_ending(self, step: Step) -> Bool {
  step.from < @uses.size
    and @pays(step, all_levels)
    and if contents(step.payment.plan).last() is some(pass) {
      pass.covers(@uses[@uses.size - 1])
    } else {
      true
    }
}

spec fn Round.are_endings(self, steps: [Step]) -> Bool {
  every step in steps { @is_ending(step) }
}

// If a pass at this level and price makes an ending with the inner ones, one of these does as well.
spec fn Round.has_ending(
  self,
  endings: [Step],
  level: Int,
  price: Int,
  from: Int,
  inner: [AssumedPass],
) -> Bool {
  cost = price + part_bill(inner, @uses, level, from, @uses.size)
  not @tariff.sells(inner) or cost > Int.max_value() or reaches(endings, from, cost)
}

spec fn Round.has_endings_at(self, endings: [Step], level: Int, price: Int, from: Int) -> Bool {
  not is_anchor(@tariff, @uses, level, from, @uses.size)
    or every mix: Mix { @has_ending(endings, level, price, from, mix.passes) }
}

spec fn Round.has_endings_from(self, endings: [Step], level: Int, price: Int, first: Int) -> Bool {
  every from in first..@uses.size { @has_endings_at(endings, level, price, from) }
}

spec fn Round.has_endings_for(self, endings: [Step], offer: Offer) -> Bool {
  offer.level < @uses[@uses.size - 1].level or every from in 0..@uses.size {
    every window: Window {
      if offer.schedule.sells(window) and @holds(window, from) {
        @has_endings_at(endings, offer.level, offer.price, from)
      }
    }
  }
}

// However any passes on sale end, one of these endings does as well.
spec fn Round.are_best_endings(self, endings: [Step]) -> Bool {
  @are_endings(endings)
    and reaches(endings, @uses.size - 1, @uses[@uses.size - 1].rate)
    and every offer in @tariff.offers.value { @has_endings_for(endings, offer) }
}

proof fn endings_are_kept(round: Round, before: [Step], after: [Step]) {
  require every step in before { reaches(after, step.from, step.payment.cost) }
  claim every level: Level {
    every price: Amount {
      every from in 0..round.uses.size {
        if round.has_endings_at(before, level, price, from) {
          round.has_endings_at(after, level, price, from)
        }
      }
    }
  }
}

// The endings do as well as this pass does with the inner ones, from any anchor that it may have.
proof fn pass_has_ending(
  round: Round,
  endings: [Step],
  pass: AssumedPass,
  from: Int,
  inner: [AssumedPass],
) {
  require round.are_best_endings(endings), round.tariff.sells([pass])
  require round.holds(pass.window, from), pass.covers(round.uses[round.uses.size - 1])
  require takes_over(round.tariff, round.uses, pass.level, from, round.uses.size)
    or is_before_takeover(round.tariff, pass.level, pass.window.start, round.uses[from - 1].at)
  claim round.has_ending(endings, pass.level, pass.price, from, inner)

  offer = round.tariff.offers.value.first_where(each => each.sells(pass)) else return
  prove round.has_endings_at(endings, pass.level, pass.price, from)
}

proof fn split_has_ending(
  round: Round,
  endings: [Step],
  level: Int,
  passes: [AssumedPass],
  from: Int,
) {
  spec uses = round.uses

  require round.are_best_endings(endings), round.tariff.sells(passes)
  require takes_over(round.tariff, uses, level, from, uses.size), level < uses[uses.size - 1].level

  spec parts = covers.split(passes, uses, from)
  claim parts.cost(uses) > Int.max_value() or reaches(endings, parts.from, parts.cost(uses))

  covers.split_is_valid(passes, uses, from)
  last = parts.last else return
  pass_has_ending(round, endings, last, parts.from, parts.inner)
}

spec fn Candidates.has(self, position: Int) -> Bool {
  @horizon <= position < @end and not @gap.has(position)
}

proof fn offer_is_merged(
  round: Round,
  tier: Int,
  offer: Offer,
  candidates: Candidates,
  purchase: Payment,
  steps: [Step],
  endings: [Step],
  more: [Step],
) {
  spec uses = round.uses
  spec last = uses.size - 1

  require 0 <= tier < round.tariff.levels.size, round.tariff.levels[tier] == offer.level
  require round.tariff.offers.value.has(offer), uses[last].level <= offer.level
  require purchase.cost == offer.price, contents(purchase.plan).size == 1
  require offer.sells(contents(purchase.plan)[0])
  require round.holds(contents(purchase.plan)[0].window, candidates.horizon)
  require candidates.gap == round.columns[last].above[tier].gap, candidates.end <= uses.size
  require every step in steps {
    pays(step.payment, round.tariff, uses, offer.level, step.from, last)
  }

  require every from in 0..uses.size {
    every corner in round.columns[last].above[tier].corners {
      if candidates.has(from) {
        reaches(steps, from, stretched(corner, uses, offer.level, from))
      }
    }
  }

  require round.are_endings(endings)
  require every step in more {
    stairs.is_from(step, endings, steps, purchase, candidates.horizon)
  }

  require every step in steps { stairs.is_merged(more, step, purchase, candidates.horizon) }

  claim round.are_endings(more)
  claim every from in candidates.horizon..candidates.end {
    round.has_endings_at(more, offer.level, offer.price, from)
  }

  prove every new in more { round.is_ending(new) } by {
    if steps.first_where(
      step => new.from == max(step.from, candidates.horizon)
        and stairs.is_sum(new.payment, step.payment, purchase)
    ) is some(step) {
      pass_ends(round, step, contents(purchase.plan)[0], new)
    }
  }

  above = round.columns[last].above[tier]
  prove above.is_right(round.tariff, uses, offer.level, last)
  was_an_anchor(round.tariff, uses, offer.level, last)
  prove every from in 0..uses.size {
    every mix: Mix {
      if candidates.has(from) and is_anchor(round.tariff, uses, offer.level, from, uses.size) {
        round.has_ending(more, offer.level, offer.price, from, mix.passes)
      }
    }
  } by {
    if round.tariff.sells(mix.passes) {
      prove answers(above.corners, round.tariff, uses, offer.level, from, last, mix.passes)
    }
  }
}

// A pass, with a step for the uses above its level, is an ending.
proof fn pass_ends(round: Round, step: Step, pass: AssumedPass, new: Step) {
  require pays(step.payment, round.tariff, round.uses, pass.level, step.from, round.uses.size - 1)
  require round.tariff.sells([pass]), pass.covers(round.uses[round.uses.size - 1])
  require step.from <= new.from, round.holds(pass.window, new.from)
  require new.payment.cost == step.payment.cost + pass.price
  require contents(new.payment.plan) == contents(step.payment.plan) + [pass]
  claim round.is_ending(new)

  inner = contents(step.payment.plan)
  covers.owes_no_more(
    inner + [pass],
    all_levels,
    inner,
    pass.level,
    round.uses,
    new.from,
    round.uses.size,
  )
}

// A payment for the uses before an ending, with that ending, is enough for them all.
proof fn joined_pays(
  tariff: Tariff,
  uses: [Use],
  level: Int,
  from: Int,
  middle: Int,
  before: Payment,
  ending: Payment,
  sum: Payment,
) {
  require pays(before, tariff, uses, level, from, middle)
  require pays(ending, tariff, uses, all_levels, middle, uses.size)
  require stairs.is_sum(sum, before, ending)
  claim pays(sum, tariff, uses, level, from, uses.size)

  covers.owes_no_more(contents(sum.plan), level, contents(before.plan), level, uses, from, middle)
}

proof fn joined_step_pays(round: Round, tier: Int, ending: Step, horizon: Int, new: Step) {
  require 0 <= tier < round.tariff.levels.size, round.is_ending(ending), horizon < round.uses.size
  require stairs.is_from(
    new,
    [],
    round.columns[ending.from].above[tier].corners,
    ending.payment,
    horizon,
  )
  claim new.from < round.uses.size and round.pays(new, round.tariff.levels[tier])

  level = round.tariff.levels[tier]
  above = round.columns[ending.from].above[tier]
  if above.corners.first_where(
    corner => new.from == max(corner.from, horizon)
      and stairs.is_sum(new.payment, corner.payment, ending.payment)
  ) is some(corner) {
    joined_pays(
      round.tariff, round.uses, level, corner.from, ending.from, corner.payment, ending.payment,
      new.payment,
    )
    covers.owed_grows(contents(new.payment.plan), round.uses, level, corner.from, new.from)
  }
}

proof fn lone_ending_pays(
  round: Round,
  level: Int,
  endings: [Step],
  nothing: Payment,
  horizon: Int,
  new: Step,
) {
  require level >= 0, round.are_endings(endings), horizon < round.uses.size
  require nothing.cost == 0, contents(nothing.plan).size == 0
  require stairs.is_from(new, [], endings, nothing, horizon)
  claim new.from < round.uses.size and round.pays(new, level)

  if endings.first_where(
    ending => new.from == max(ending.from, horizon)
      and stairs.is_sum(new.payment, ending.payment, nothing)
  ) is some(ending) {
    passes = contents(ending.payment.plan)
    prove contents(new.payment.plan) == passes
    covers.owes_no_more(passes, level, passes, all_levels, round.uses, ending.from, round.uses.size)
    covers.owed_grows(passes, round.uses, level, ending.from, new.from)
  }
}

proof fn none_is_cheaper(round: Round, endings: [Step], cost: Int, passes: [AssumedPass]) {
  require round.are_best_endings(endings), round.tariff.sells(passes)
  require min(cost, part_bill(passes, round.uses, all_levels, 0, round.uses.size))
    <= Int.max_value()
  require every ending in endings {
    cost <= round.columns[ending.from].cheapest.cost + ending.payment.cost
  }

  claim cost <= part_bill(passes, round.uses, all_levels, 0, round.uses.size)

  parts = covers.split(passes, round.uses, 0)
  covers.split_is_valid(passes, round.uses, 0)
  split_has_ending(round, endings, all_levels, passes, 0)
  covers.split_is_no_dearer(passes, round.uses, all_levels, 0)
  prove round.tariff.sells(parts.before)
  if endings.first_where(
    ending => ending.from <= parts.from and ending.payment.cost <= parts.cost(round.uses)
  ) is some(ending) {
    prove is_cheapest(round.columns[ending.from].cheapest, round.tariff, round.uses, ending.from)
  }
}

proof fn lower_use_changes_nothing(above: Above, tariff: Tariff, uses: [Use], level: Int) {
  require uses.size > 0, in_time_order(uses), uses[uses.size - 1].level <= level
  require above.is_right(tariff, uses, level, uses.size - 1)
  claim above.is_right(tariff, uses, level, uses.size)
}

// The ending's pass lasts as far back as this corner reaches.
spec fn Round.is_enclosed(self, corner: Step, ending: Step, horizon: Int) -> Bool {
  pass = contents(ending.payment.plan).last() else return false
  @holds(pass.window, max(corner.from, horizon))
}

// The stairs do as well as this ending does with each corner before it, but for enclosed ones.
spec fn Round.has_joined_outer(self, steps: [Step], tier: Int, ending: Step, horizon: Int) -> Bool {
  ending.from < @columns.size
    and 0 <= tier < @columns[ending.from].above.size
    and every corner in @columns[ending.from].above[tier].corners {
      @is_enclosed(corner, ending, horizon)
        or stairs.is_merged(steps, corner, ending.payment, horizon)
    }
}

// An ending with an enclosed corner is just another ending, so the best ones do as well.
proof fn enclosed_corner_ends(
  round: Round,
  level: Int,
  endings: [Step],
  ending: Step,
  corner: Step,
  from: Int,
) {
  spec uses = round.uses
  spec cost = stretched(corner, uses, level, from) + ending.payment.cost

  require round.are_best_endings(endings), round.is_ending(ending)
  require 0 <= level < uses[uses.size - 1].level,
    takes_over(round.tariff, uses, level, from, uses.size)
  require round.is_enclosed(corner, ending, from)
  require pays(corner.payment, round.tariff, uses, level, corner.from, ending.from)

  claim cost > Int.max_value() or serves(endings, uses, level, from, cost)

  passes = contents(ending.payment.plan)
  pass = passes[passes.size - 1]
  inner = contents(corner.payment.plan) + passes[..passes.size - 1]

  // The longer ending pays from `from`, or else from the first use in its window.
  anchor = max(from, uses.find_where(use => pass.window.start <= use.at) else 0)
  prove anchor <= max(corner.from, from) and round.holds(pass.window, anchor)
  covers.owes_no_more(
    inner,
    pass.level,
    contents(corner.payment.plan),
    level,
    uses,
    corner.from,
    ending.from,
  )
  covers.owes_no_more(inner, pass.level, passes, all_levels, uses, ending.from, uses.size)
  if anchor < corner.from {
    covers.owes_no_more(inner, pass.level, [], level, uses, anchor, corner.from)
  }

  // The ending's other passes and the corner's pay for all that its last pass leaves.
  longer = pass.price + part_bill(inner, uses, pass.level, anchor, uses.size)
  prove longer <= stretched(corner, uses, level, anchor) + ending.payment.cost
  pass_has_ending(round, endings, pass, anchor, inner)
  covers.owed_grows([], uses, level, from, anchor)
  best =
    endings.first_where(each => each.from <= anchor and each.payment.cost <= longer) else return
  covers.owed_grows([], uses, level, best.from, anchor)
  prove stretched(best, uses, level, from) <= cost
}

// From each anchor, one of the corners is as good as this step.
spec fn Round.stand_in_for(
  self,
  corners: [Step],
  step: Step,
  level: Int,
  anchors: Anchors,
) -> Bool {
  every from in 0..@uses.size {
    if anchors.has(from) {
      serves(corners, @uses, level, from, stretched(step, @uses, level, from))
    }
  }
}

// The new corner saves more than the last, and takes its place if there's no anchor near that one.
proof fn corner_is_added(
  round: Round,
  level: Int,
  anchors: Anchors,
  before: [Step],
  after: [Step],
) {
  require before.size > 0, after.size > 0

  spec uses = round.uses
  spec (last, new) = (before[before.size - 1], after[after.size - 1])

  require in_cost_order(before), every corner in before { corner.from <= uses.size }
  require new.from <= uses.size, stretched(new, uses, level, 0) <= stretched(last, uses, level, 0)
  require identical(after, before + [new])
    or (before.size > 1
      and identical(after, before[..before.size - 1] + [new])
      and anchors.gap.has_all_between(new.from, before[before.size - 2].from))

  claim every corner in before { round.stand_in_for(after, corner, level, anchors) }

  if identical(after, before + [new]) { return }
  nearer = before[before.size - 2]
  prove every from in 0..uses.size {
    if anchors.has(from) {
      serves(after, uses, level, from, stretched(last, uses, level, from))
    }
  } by {
    if new.from < from { covers.owed_grows([], uses, level, nearer.from, from) }
  }
}

proof fn corners_answer(
  round: Round,
  tier: Int,
  endings: [Step],
  anchors: Anchors,
  steps: [Step],
  corners: [Step],
  from: Int,
  passes: [AssumedPass],
) {
  require 0 <= tier < round.tariff.levels.size, 0 <= from <= round.uses.size

  spec level = round.tariff.levels[tier]
  spec uses = round.uses
  spec horizon = anchors.horizon

  require level < uses[uses.size - 1].level, owed([], uses, level, uses.size) <= Int.max_value()
  require round.are_best_endings(endings)
  require anchors.are_all(round.tariff, uses, level)
  require every ending in endings {
    round.has_joined_outer(steps, tier, ending, horizon)
      and reaches(steps, max(ending.from, horizon), ending.payment.cost)
  }

  require serves(corners, uses, level, uses.size, 0)
  require every step in steps { round.stand_in_for(corners, step, level, anchors) }

  claim answers(corners, round.tariff, uses, level, from, uses.size, passes)

  budget = part_bill(passes, uses, level, from, uses.size)
  if from == uses.size or budget > Int.max_value() { return }
  if not (round.tariff.sells(passes) and is_anchor(round.tariff, uses, level, from, uses.size)) {
    return
  }

  parts = covers.split(passes, uses, from)
  covers.split_is_valid(passes, uses, from)
  covers.split_is_no_dearer(passes, uses, level, from)
  covers.owed_grows(parts.before, uses, level, from, parts.from)
  split_has_ending(round, endings, level, passes, from)
  prove round.tariff.sells(parts.before)
  ending = endings.first_where(
    each => each.from <= parts.from and each.payment.cost <= parts.cost(uses)
  ) else return

  // The column before that ending has a corner that's as good as the rest of the passes.
  first = min(from, ending.from)
  earlier = round.columns[ending.from].above[tier]
  prove earlier.is_right(round.tariff, uses, level, ending.from)

  // It was kept, since `from` was an anchor in that column too.
  was_an_anchor(round.tariff, uses, level, ending.from)
  prove answers(earlier.corners, round.tariff, uses, level, first, ending.from, parts.before)
  covers.owed_grows(parts.before, uses, level, ending.from, parts.from)
  covers.owed_grows([], uses, level, first, from)

  corner = earlier.corners.first_where(
    each => stretched(each, uses, level, from) + ending.payment.cost <= budget
  ) else return

  // The two were joined, or else make a longer ending, and whatever displaced them is as good.
  prove anchors.has(from)
  if round.is_enclosed(corner, ending, horizon) {
    enclosed_corner_ends(round, level, endings, ending, corner, from)
    longer = endings.first_where(each => stretched(each, uses, level, from) <= budget) else return
    reach_serves(steps, uses, level, longer.from, longer.payment.cost, horizon, from)
  } else {
    cost = corner.payment.cost + ending.payment.cost
    reach_serves(steps, uses, level, corner.from, cost, horizon, from)
  }
}

// Cutting a step short at the horizon makes no difference from there on.
proof fn reach_serves(
  steps: [Step],
  uses: [Use],
  level: Int,
  reach: Int,
  cost: Int,
  horizon: Int,
  from: Int,
) {
  require 0 <= horizon <= from <= uses.size, 0 <= reach <= uses.size
  require reaches(steps, max(reach, horizon), cost)

  spec singles = max(0, owed([], uses, level, reach) - owed([], uses, level, from))
  claim serves(steps, uses, level, from, cost + singles)
}
