// How an account's total and charges follow from its uses.

part of account

// The total depends only on the tariff and the uses.
internal proof fn same_total(a: Account, b: Account) {
  require identical(a.tariff(), b.tariff()), a.uses() == b.uses()
  claim a.total() == b.total()
}

// More uses raise the cheapest cover by no more than their rates.
proof fn more_uses(before: Search, after: Search, batch: [Use]) {
  require identical(before.tariff, after.tariff), is_permutation(before.uses + batch, after.uses)

  spec (was, now) = (before.cheapest(before.uses.size), after.cheapest(after.uses.size))
  claim was.cost <= now.cost <= was.cost + batch.sum(use => use.rate)

  totals.more(
    after.tariff,
    contents(was.plan),
    before.uses,
    was.cost,
    contents(now.plan),
    after.uses,
    now.cost,
    batch,
  )
}

// A use's charge is what it adds to those before it, which is no more than its rate.
proof fn next_use_adds(search: Search, position: Size) {
  require position < search.uses.size

  spec charge = search.cost_of(position + 1) - search.cost_of(position)
  claim 0 <= charge <= search.uses[position].rate
  claim search.tariff.adds(search.uses[..position], search.uses[position], charge)

  (early, with_use) = (search.cheapest(position), search.cheapest(position + 1))
  prove search.uses[..position + 1] == search.uses[..position] + [search.uses[position]]
  totals.difference_is_added(
    search.tariff,
    search.uses[..position],
    search.uses[position],
    Mix { passes: contents(early.plan) },
    early.cost,
    Mix { passes: contents(with_use.plan) },
    with_use.cost,
  )
}

proof fn charges_add_up(search: Search, lines: [Line], count: Int) {
  require 0 <= count <= lines.size
  require every i, line in lines { line.charge == search.cost_of(i + 1) - search.cost_of(i) }
  claim lines[..count].sum(line => line.charge) == search.cost_of(count)

  if count > 0 {
    charges_add_up(search, lines, count - 1)
  } else {
    prove search.cheapest(0).cost <= cover.bill(Mix { passes: [] }.passes, search.uses[..0])
  }
}

proof fn earlier_uses_come_first(uses: [Use], use: Use, count: Int) {
  require 0 <= count <= uses.size, every i, other in uses { (i < count) == (other.at <= use.at) }
  claim uses.filter(other => other.at <= use.at) == uses[..count]
}
