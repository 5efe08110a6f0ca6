import ./helpers { between }

fn costing(price: Int) -> Plan {
  of(AssumedPass {
    name: "Day",
    price,
    level: 0,
    window: between("2027-01-01 00:00", "2027-01-02 00:00"),
  })
}

test "joined plans keep their order" {
  plan = join(join(empty(), costing(1)), join(join(costing(2), costing(3)), empty()))
  expect passes(plan).map(pass => pass.price) == [1, 2, 3]
}

test "a very deep plan is listed and freed without running out of stack" {
  day = costing(1)
  var plan = empty()
  for _ in 0..200_000 { plan = join(plan, day) }
  expect passes(plan).size == 200_000
}

test "the newest pass is the one that was joined on last" {
  expect newest(empty()) is none
  expect newest(join(empty(), costing(1)))?.price == 1
  expect newest(join(join(costing(1), costing(2)), costing(3)))?.price == 3
}
