import ./model { SmallPass, SmallUse }

fn search_of(passes: [SmallPass], uses: [Use]) -> Search {
  var search = Search(model.tariff_of(passes))
  for use in uses { _ = search.insert(use) }
  search
}

fn expect_cheapest(passes: [SmallPass], uses: [Use]) {
  found = search_of(passes, uses).cheapest(uses.size)
  assumed = plan.passes(found.plan)
  on_sale = model.on_sale(passes)
  expect found.cost == model.least_cost(passes, uses)
  expect found.cost == model.cost_with(assumed, uses)
  expect assumed.all(pass => on_sale.has(pass))
}

test "it finds the cheapest cover of any small case" (
  passes: List<SmallPass>,
  uses: List<SmallUse>,
) {
  expect_cheapest(passes, uses.first_items(9).map(use => use.real()))
}

test "it finds the cheapest cover of cases that mix passes" {
  is_dated = each(false, true)
  for seed in 0..1500 {
    (passes, uses) = model.sample(seed, is_dated)
    expect_cheapest(passes, uses)
  }
}

fn prices_paid(passes: [SmallPass], ticks_and_levels: [(Int, Int)]) -> List<Int> {
  uses = ticks_and_levels.map(((tick, level)) => SmallUse { tick, level, rate: 12 }.real())
  expect_cheapest(passes, uses)
  plan.passes(search_of(passes, uses).cheapest(uses.size).plan)
    .map(pass => Int(pass.price))
    .sorted()
}

test "a short, wide pass can lie inside a long, narrow one, three deep" {
  passes = [
    SmallPass { price: 3, level: 0, period: :rolling(12) },
    SmallPass { price: 4, level: 1, period: :rolling(5) },
    SmallPass { price: 5, level: 2, period: :rolling(1) },
  ]

  expect prices_paid(passes, [(0, 0), (3, 1), (5, 2), (7, 1), (11, 0)]) == [3, 4, 5]
}

test "a wide pass can straddle two narrow ones" {
  passes = [
    SmallPass { price: 3, level: 0, period: :day },
    SmallPass { price: 5, level: 1, period: :rolling(2) },
  ]

  expect prices_paid(passes, [(0, 0), (3, 1), (4, 1), (7, 0)]) == [3, 3, 5]
}

test "a long pass takes over from a higher one that began before it, however many uses follow" {
  passes = [
    SmallPass { price: 4, level: 0, period: :fixed([(3, 12)]) },
    SmallPass { price: 5, level: 1, period: :rolling(2) },
  ]

  uses = [(2, 1), (3, 1), (5, 0), (7, 1), (8, 1), (10, 0), (11, 1), (12, 1), (14, 0)]
  expect prices_paid(passes, uses) == [4, 5, 5, 5]
}
