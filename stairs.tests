type Small = Int where 0 <= it <= 9

fn step(from: Size, cost: Amount) -> Step { Step { from, payment: Payment.without_passes(cost) } }
fn shape(stairs: [Step]) -> List<(Int, Int)> { stairs.map(each => (each.from, each.payment.cost)) }

// The (from, cost) pairs that no other one beats, cheapest first.
fn unbeaten(pairs: [(Int, Int)]) -> List<(Int, Int)> {
  var best = pairs.filter(a => not pairs.any(b => b != a and b.0 <= a.0 and b.1 <= a.1))
  best.sort_by(pair => pair.1)
  best.dedup()
  best
}

fn stairs_of(pairs: [(Small, Small)]) -> Stairs {
  unbeaten(pairs.map(((from, cost)) => (Int(from), Int(cost))))
    .map(((from, cost)) => step(from, cost))
}

test "merging keeps just the steps that no other beats" (
  a: List<(Small, Small)>,
  b: List<(Small, Small)>,
  extra: Small,
  horizon: Small,
) {
  stairs = stairs_of(a)
  steps = stairs_of(b)
  moved = shape(steps).map(((from, cost)) => (max(from, horizon), cost + extra))
  expect shape(merged(stairs, steps, Payment.without_passes(extra), horizon))
    == unbeaten(shape(stairs) + moved)
}

test "a step whose cost would overflow is left out" {
  steps = [step(2, 1), step(1, 2)]
  expect shape(merged([], steps, Payment.without_passes(Int.max_value() - 1), 0))
    == [(2, Int.max_value())]
}
