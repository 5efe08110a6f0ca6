// Facts about covers in general, which don't depend on how the search finds one.

import ../cover { AssumedPass, Use, bill, left_to_pay }

pub spec fn in_time_order(uses: [Use]) -> Bool {
  every j in 0..uses.size {
    every i in 0..j { uses[i].at <= uses[j].at }
  }
}

pub spec fn price(passes: [AssumedPass]) -> Int {
  claim result >= 0

  passes.sum(pass => pass.price)
}

// Every use is above this level.
pub const all_levels = -1

pub spec fn share(passes: [AssumedPass], use: Use, level: Int) -> Int {
  if use.level > level { left_to_pay(passes, use) } else { 0 }
}

// The single rates that the passes leave to pay, for the uses above `level` in the first `count`.
pub spec fn owed(passes: [AssumedPass], uses: [Use], level: Int, count: Int) -> Int {
  claim result >= 0

  if not (0 < count <= uses.size) { return 0 }
  owed(passes, uses, level, count - 1) + share(passes, uses[count - 1], level)
}

// Like `bill`, but only for the uses above `level` at the positions `from..to`.
pub spec fn part_bill(passes: [AssumedPass], uses: [Use], level: Int, from: Int, to: Int) -> Int {
  price(passes) + owed(passes, uses, level, to) - owed(passes, uses, level, from)
}

pub proof fn owed_grows(passes: [AssumedPass], uses: [Use], level: Int, from: Int, to: Int) {
  require 0 <= from <= to <= uses.size
  claim owed(passes, uses, level, from) <= owed(passes, uses, level, to)
}

pub proof fn owes_no_more(
  a: [AssumedPass],
  a_level: Int,
  b: [AssumedPass],
  b_level: Int,
  uses: [Use],
  from: Int,
  to: Int,
) {
  require 0 <= from <= to <= uses.size
  require every i in from..to { share(a, uses[i], a_level) <= share(b, uses[i], b_level) }
  claim owed(a, uses, a_level, to) - owed(a, uses, a_level, from)
    <= owed(b, uses, b_level, to) - owed(b, uses, b_level, from)
}

// No sum that the search keeps is more than the single rates, so none overflows if they don't.
pub spec fn rates_fit(uses: [Use]) -> Bool { uses.sum(use => use.rate) <= Int.max_value() }

pub proof fn fewer_rates_fit(uses: [Use], count: Int) {
  require 0 <= count <= uses.size, rates_fit(uses)
  claim rates_fit(uses[..count])
}

pub proof fn singles_fit(uses: [Use], level: Int, count: Int) {
  require 0 <= count <= uses.size, rates_fit(uses)
  claim owed([], uses, level, count) <= Int.max_value()
}

// The use is before the window of `last`, or else its highest pass is above that one and began
// first.
spec fn is_early(passes: [AssumedPass], last: AssumedPass, use: Use) -> Bool {
  index = highest(passes, use)
  use.at < last.window.start
    or (index >= 0
      and passes[index].level > last.level
      and passes[index].window.start < last.window.start)
}

// Finds the anchor of the ending that `last` gives, which is just after the last early use before
// `to`.
spec fn cut(passes: [AssumedPass], last: AssumedPass, uses: [Use], from: Int, to: Int) -> Int {
  require 0 <= from <= to <= uses.size
  decreases to
  claim from <= result <= to
  claim result == from or is_early(passes, last, uses[result - 1])
  claim every i in result..to { not is_early(passes, last, uses[i]) }

  if to == from or is_early(passes, last, uses[to - 1]) { return to }
  cut(passes, last, uses, from, to - 1)
}

// Whether this pass is the higher, or else begins first.
spec fn outranks(a: AssumedPass, b: AssumedPass) -> Bool {
  a.level > b.level or (a.level == b.level and a.window.start < b.window.start)
}

// The position of the highest pass that covers the use, or -1.
spec fn highest(passes: [AssumedPass], use: Use) -> Int {
  claim -1 <= result < passes.size
  claim result == -1 or passes[result].covers(use)
  claim every pass in passes {
    if pass.covers(use) { result >= 0 and not outranks(pass, passes[result]) }
  }

  last = passes.last() else return -1
  best = highest(passes[..passes.size - 1], use)
  if last.covers(use) and (best < 0 or outranks(last, passes[best])) {
    passes.size - 1
  } else {
    best
  }
}

// A cover, divided into its ending and the passes `before` that. The ending pays from `from`, and
// is the last use's single rate, or else the pass `last` with the `inner` passes.
pub spec data Split { from: Int, last: AssumedPass?, inner: [AssumedPass], before: [AssumedPass] }

pub spec fn Split.cost(self, uses: [Use]) -> Int {
  require uses.size > 0

  last = @last else return uses[uses.size - 1].rate
  last.price + part_bill(@inner, uses, last.level, @from, uses.size)
}

// Divides the passes that cover the uses from `from` on.
pub spec fn split(passes: [AssumedPass], uses: [Use], from: Int) -> Split {
  require 0 <= from < uses.size

  index = highest(passes, uses[uses.size - 1])
  if index < 0 {
    return Split { from: uses.size - 1, last: none, inner: [], before: passes }
  }

  last = passes[index]
  others = passes.without(index)
  at = cut(passes, last, uses, from, uses.size - 1)
  Split {
    from: at,
    last,
    inner: others.filter(pass => is_inner(pass, last, uses[at])),
    before: others.filter(pass => not is_inner(pass, last, uses[at])),
  }
}

// Whether the pass is one of those that pay for the uses above `last`, from the use `first` on.
spec fn is_inner(pass: AssumedPass, last: AssumedPass, first: Use) -> Bool {
  pass.level > last.level and last.window.start <= pass.window.start and first.at < pass.window.end
}

pub spec fn is_part(part: [AssumedPass], passes: [AssumedPass]) -> Bool {
  part.size <= passes.size and every pass in part { passes.has(pass) }
}

pub proof fn split_is_valid(passes: [AssumedPass], uses: [Use], from: Int) {
  require 0 <= from < uses.size, in_time_order(uses)

  spec parts = split(passes, uses, from)
  claim from <= parts.from < uses.size
  claim is_part(parts.inner, passes) and is_part(parts.before, passes)
  claim if parts.last is some(last) {
    passes.has(last) and last.covers(uses[uses.size - 1]) and last.window.has(uses[parts.from].at)
  } else {
    parts.from == uses.size - 1
  }

  // An ending only skips a use in its window if a higher pass that began earlier hands over to it.
  claim if parts.last is some(last) and from < parts.from {
    moment = uses[parts.from - 1].at
    moment < last.window.start or any pass in passes {
      pass.level > last.level and pass.window.start < last.window.start and pass.window.has(moment)
    }
  }
}

// The two parts cost no more than the whole. This is why the search only has to try endings.
pub proof fn split_is_no_dearer(passes: [AssumedPass], uses: [Use], level: Int, from: Int) {
  require 0 <= from < uses.size, in_time_order(uses), level < uses[uses.size - 1].level

  spec parts = split(passes, uses, from)
  claim parts.cost(uses) + part_bill(parts.before, uses, level, from, parts.from)
    <= part_bill(passes, uses, level, from, uses.size)

  if parts.last is some(last) {
    index = highest(passes, uses[uses.size - 1])
    others = passes.without(index)
    at = parts.from
    prove every i in at..uses.size { not is_early(passes, last, uses[i]) }
    prove every pass in passes { pass == last or others.has(pass) }
    prove price(passes) == last.price + price(others)
    prove price(others) == price(parts.inner) + price(parts.before)

    prove every i in from..at {
      top = highest(passes, uses[i])
      top < 0 or parts.before.has(passes[top])
    } by {
      if highest(passes, uses[i]) >= 0 { is_before(passes, last, uses[i], uses[at - 1], uses[at]) }
    }

    prove every i in at..uses.size {
      top = highest(passes, uses[i])
      top < 0 or uses[i].level <= last.level or parts.inner.has(passes[top])
    }

    prove every i in from..at {
      share(parts.before, uses[i], level) <= share(passes, uses[i], level)
    }

    prove every i in at..uses.size {
      share(parts.inner, uses[i], last.level) <= share(passes, uses[i], level)
    }

    owes_no_more(parts.before, level, passes, level, uses, from, at)
    owes_no_more(parts.inner, last.level, passes, level, uses, at, uses.size)
  }
}

// Up to an early use, no use's highest pass is `last` or one that's needed after that use.
proof fn is_before(passes: [AssumedPass], last: AssumedPass, use: Use, early: Use, next: Use) {
  require use.at <= early.at <= next.at, is_early(passes, last, early), highest(passes, use) >= 0

  spec top = passes[highest(passes, use)]
  claim top != last and not is_inner(top, last, next)
}
