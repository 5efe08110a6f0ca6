part of account

// One more use raises the cheapest cover by no more than its rate, both at its own time and in all.
proof fn one_more_use(before: Search, after: Search, position: Size) {
  require identical(before.tariff, after.tariff),
    position <= before.uses.size,
    after.uses.size == before.uses.size + 1

  spec use = after.uses[position]

  require after.uses == before.uses[..position] + [use] + before.uses[position..]

  claim 0 <= after.cheapest(position + 1).cost - after.cheapest(position).cost <= use.rate
  claim 0
    <= after.cheapest(after.uses.size).cost - before.cheapest(before.uses.size).cost
    <= use.rate
  claim if position == before.uses.size {
    after.cheapest(position).cost == before.cheapest(position).cost
  }

  (early, with_use) = (after.cheapest(position), after.cheapest(position + 1))
  (was, now) = (before.cheapest(before.uses.size), after.cheapest(after.uses.size))
  totals.one_more(
    after.tariff,
    contents(early.plan),
    after.uses[..position],
    early.cost,
    contents(with_use.plan),
    after.uses[..position + 1],
    with_use.cost,
    use,
  )
  totals.one_more(
    after.tariff,
    contents(was.plan),
    before.uses,
    was.cost,
    contents(now.plan),
    after.uses,
    now.cost,
    use,
  )
}
