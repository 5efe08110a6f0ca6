// What a column promises, and why the uses after it make no difference to that.

part of column

// The payment is enough for the uses above `level` at the positions `from..to`.
pub spec fn pays(
  payment: Payment,
  tariff: Tariff,
  uses: [Use],
  level: Int,
  from: Int,
  to: Int,
) -> Bool {
  0 <= from <= to <= uses.size
    and tariff.sells(contents(payment.plan))
    and part_bill(contents(payment.plan), uses, level, from, to) <= payment.cost
}

pub spec fn is_cheapest(payment: Payment, tariff: Tariff, uses: [Use], count: Int) -> Bool {
  pays(payment, tariff, uses, all_levels, 0, count) and every mix: Mix {
    if tariff.sells(mix.passes) {
      payment.cost <= part_bill(mix.passes, uses, all_levels, 0, count)
    }
  }
}

pub proof fn is_cheapest_by_bill(payment: Payment, tariff: Tariff, uses: [Use], count: Int) {
  require is_cheapest(payment, tariff, uses, count)
  claim tariff.is_cheapest(contents(payment.plan), uses[..count], payment.cost)
}

// What a step costs once single rates have stretched it back to `from`.
pub spec fn stretched(step: Step, uses: [Use], level: Int, from: Int) -> Int {
  step.payment.cost + max(0, owed([], uses, level, step.from) - owed([], uses, level, from))
}

// One of the steps stretches back to `from` for no more than `cost`.
pub spec fn serves(steps: [Step], uses: [Use], level: Int, from: Int, cost: Int) -> Bool {
  any step in steps { stretched(step, uses, level, from) <= cost }
}

// If these passes could be the inner ones of an ending, one of the corners does as well.
pub spec fn answers(
  corners: [Step],
  tariff: Tariff,
  uses: [Use],
  level: Int,
  from: Int,
  to: Int,
  passes: [AssumedPass],
) -> Bool {
  if tariff.sells(passes) and (from == to or is_anchor(tariff, uses, level, from, to)) {
    serves(corners, uses, level, from, part_bill(passes, uses, level, from, to))
  } else {
    true
  }
}

pub spec fn Above.is_right(self, tariff: Tariff, uses: [Use], level: Int, count: Int) -> Bool {
  @end <= count <= uses.size
    and (@end == 0 or uses[@end - 1].level > level)
    and @singles == owed([], uses, level, count)
    and @singles == owed([], uses, level, @end)
    and (every corner in @corners {
      pays(corner.payment, tariff, uses, level, corner.from, count)
        and stretched(corner, uses, level, 0) <= @singles
    })
    and in_cost_order(@corners)
    and in_reach_order(@corners)
    and @gap.is_clear(tariff, uses, level, count)
    and every from in 0..count + 1 {
      every mix: Mix {
        answers(@corners, tariff, uses, level, from, count, mix.passes)
      }
    }
}

pub spec fn Column.is_right(self, tariff: Tariff, uses: [Use], count: Int) -> Bool {
  is_cheapest(@cheapest, tariff, uses, count)
    and @above.size == tariff.levels.size
    and every tier in 0..@above.size {
      @above[tier].is_right(tariff, uses, tariff.levels[tier], count)
    }
}

pub spec fn are_right(columns: [Column], tariff: Tariff, uses: [Use]) -> Bool {
  every count in 0..columns.size { columns[count].is_right(tariff, uses, count) }
}

// A column doesn't depend on the uses after it.
pub proof fn stay_right(columns: [Column], tariff: Tariff, before: [Use], after: [Use]) {
  require columns.size <= before.size + 1, columns.size <= after.size + 1
  require every i in 0..columns.size - 1 { before[i] == after[i] }
  require are_right(columns, tariff, before)
  claim are_right(columns, tariff, after)

  prove every count in 0..columns.size { columns[count].is_right(tariff, after, count) } by {
    column_stays_right(columns[count], tariff, before, after, count)
  }
}

proof fn column_stays_right(
  column: Column,
  tariff: Tariff,
  before: [Use],
  after: [Use],
  count: Int,
) {
  require 0 <= count <= before.size, count <= after.size
  require every i in 0..count { before[i] == after[i] }
  require column.is_right(tariff, before, count)
  claim column.is_right(tariff, after, count)

  prove every tier in 0..column.above.size {
    column.above[tier].is_right(tariff, after, tariff.levels[tier], count)
  } by {
    above_stays_right(column.above[tier].value, tariff, before, after, tariff.levels[tier], count)
  }
}

proof fn above_stays_right(
  above: Above,
  tariff: Tariff,
  before: [Use],
  after: [Use],
  level: Int,
  count: Int,
) {
  require 0 <= count <= before.size, count <= after.size
  require every i in 0..count { before[i] == after[i] }
  require above.is_right(tariff, before, level, count)
  claim above.is_right(tariff, after, level, count)

  owed_ignores_the_rest([], before, after, level, count)
  anchor_ignores_the_rest(tariff, before, after, level, count)

  prove every mix: Mix {
    every from in 0..count + 1 {
      answers(above.corners, tariff, after, level, from, count, mix.passes)
    }
  } by {
    owed_ignores_the_rest(mix.passes, before, after, level, count)
  }
}

proof fn owed_ignores_the_rest(
  passes: [AssumedPass],
  before: [Use],
  after: [Use],
  level: Int,
  count: Int,
) {
  require 0 <= count <= before.size, count <= after.size
  require every i in 0..count { before[i] == after[i] }
  claim every n in 0..count + 1 {
    owed(passes, before, level, n) == owed(passes, after, level, n)
  }
}

proof fn anchor_ignores_the_rest(
  tariff: Tariff,
  before: [Use],
  after: [Use],
  level: Int,
  count: Int,
) {
  require 0 <= count <= before.size, count <= after.size
  require every i in 0..count { before[i] == after[i] }
  claim every from in 0..count + 1 {
    is_anchor(tariff, before, level, from, count) == is_anchor(tariff, after, level, from, count)
  }
}
