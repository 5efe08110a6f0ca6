// How the cheapest covers of two lists of uses compare.

import ../cover { AssumedPass, Mix, Use, are_same_passes, bill, left_to_pay }
import ../tariff { Tariff }

pub proof fn same_uses(
  tariff: Tariff,
  a_passes: [AssumedPass],
  a: [Use],
  a_total: Int,
  b_passes: [AssumedPass],
  b: [Use],
  b_total: Int,
) {
  require tariff.is_cheapest(a_passes, a, a_total), tariff.is_cheapest(b_passes, b, b_total)
  require is_permutation(a, b)
  claim a_total == b_total
}

pub proof fn more(
  tariff: Tariff,
  a_passes: [AssumedPass],
  a: [Use],
  a_total: Int,
  b_passes: [AssumedPass],
  b: [Use],
  b_total: Int,
  added: [Use],
) {
  require tariff.is_cheapest(a_passes, a, a_total), tariff.is_cheapest(b_passes, b, b_total)
  require is_permutation(a + added, b)
  claim a_total <= b_total <= a_total + added.sum(use => use.rate)

  prove a_total <= bill(Mix { passes: b_passes }.passes, a)
}

// A cheapest cover is still one when each of its passes is listed just once, in any order.
pub proof fn listed_once(
  tariff: Tariff,
  a: [AssumedPass],
  b: [AssumedPass],
  uses: [Use],
  total: Int,
) {
  require tariff.is_cheapest(a, uses, total), are_same_passes(a, b), b.all_distinct(pass => pass)
  claim tariff.is_cheapest(b, uses, total)

  fewer_cost_no_more(b, a)
}

proof fn fewer_cost_no_more(some_of: [AssumedPass], all: [AssumedPass]) {
  require some_of.all_distinct(pass => pass), every pass in some_of { all.has(pass) }
  claim some_of.sum(pass => pass.price) <= all.sum(pass => pass.price)

  last = some_of.last() else return
  at = all.find(last) else return
  fewer_cost_no_more(some_of[..some_of.size - 1], all.without(at))
}

pub proof fn difference_is_added(
  tariff: Tariff,
  earlier: [Use],
  use: Use,
  before: Mix,
  was: Int,
  after: Mix,
  now: Int,
) {
  require tariff.is_cheapest(before.passes, earlier, was),
    tariff.is_cheapest(after.passes, earlier + [use], now)
  claim tariff.adds(earlier, use, now - was) and was <= now <= was + use.rate
}

pub proof fn adds_one_amount(tariff: Tariff, earlier: [Use], use: Use, a: Int, b: Int) {
  require tariff.adds(earlier, use, a), tariff.adds(earlier, use, b)
  claim a == b
}
