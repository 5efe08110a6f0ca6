type Hour = Int where 0 <= it <= 12

fn at(hour: Int) -> Moment { Moment.epoch() + 1h * hour }
fn hours(start: Int, end: Int) -> Window { Window { start: at(start), end: at(end) } }

test "a rolling window starts at the first moment, and is over as its length runs out" {
  schedule = Schedule.any_time(24h)
  expect schedule.window_over(at(3), at(27) - 1us) == hours(3, 27)
  expect schedule.window_over(at(3), at(27)) is none
}

test "nothing is sold between listed windows, or across two of them" {
  schedule = Schedule.listed(Timetable([hours(6, 9), hours(1, 3), hours(3, 5)]))
  expect schedule.window_over(at(3), at(4)) == hours(3, 5)
  expect schedule.window_over(at(2), at(3)) is none
  expect [0, 5, 9].all(hour => schedule.window_over(at(hour), at(hour)) is none)
}

test "a listed window is found exactly when one was given that has both moments" (
  given: List<(Hour, Hour)>,
  a: Hour,
  b: Hour,
) {
  windows = given.map(((start, end)) => hours(start, end))
  first = at(min(a, b))
  last = at(max(a, b))
  fitting = windows.filter(window => window.start <= first and last < window.end)

  match Schedule.listed(Timetable(windows)).window_over(first, last) {
    some(found) => expect fitting.has(found)
    none => expect fitting.is_empty()
  }
}
