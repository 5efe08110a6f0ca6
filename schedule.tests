type Hour = Int where 0 <= it <= 12

fn at(hour: Int) -> Moment { Moment.epoch() + 1h * hour }
fn hours(start: Int, end: Int) -> Window { Window { start: at(start), end: at(end) } }

test "a rolling window starts at the first moment, and is over as its length runs out" {
  schedule = Schedule.any_time(24h, Season {})
  expect schedule.window_over(at(3), at(27) - 1us) == hours(3, 27)
  expect schedule.window_over(at(3), at(27)) is none
}

test "nothing is sold between listed windows, or across two of them" {
  schedule = Schedule.listed(Timetable([hours(6, 9), hours(1, 3), hours(3, 5)]))
  expect schedule.window_over(at(3), at(4)) == hours(3, 5)
  expect schedule.window_over(at(2), at(3)) is none
  expect [0, 5, 9].all(hour => schedule.window_over(at(hour), at(hour)) is none)
}

test "a listed window is found exactly when one was given that has both moments" (
  given: List<(Hour, Hour)>,
  a: Hour,
  b: Hour,
) {
  windows = given.map(((start, end)) => hours(start, end))
  first = at(min(a, b))
  last = at(max(a, b))
  fitting = windows.filter(window => window.start <= first and last < window.end)

  match Schedule.listed(Timetable(windows)).window_over(first, last) {
    some(found) => expect fitting.has(found)
    none => expect fitting.is_empty()
  }
}

test "a rolling window starts within its season, as late as it can" {
  schedule = Layout.any_time(24h).schedule(Season { start: at(2), end: at(6) })
  expect schedule.window_over(at(2) - 1us, at(3)) is none
  expect schedule.window_over(at(2), at(3)) == hours(2, 26)
  expect schedule.window_over(at(6), at(30) - 2us)
    == Window { start: at(6) - 1us, end: at(30) - 1us }
  expect schedule.window_over(at(6), at(30) - 1us) is none
}

test "a season that ends as it starts sells nothing" {
  layout = each(Layout.any_time(24h), :listed([hours(1, 9), hours(2, 10)]))
  expect layout.schedule(Season { start: at(2), end: at(2) }).window_over(at(3), at(3)) is none
}

test "a window that lies inside another is kept if they start in different seasons" {
  layout = Layout.listed([hours(1, 9), hours(3, 5)])
  expect layout.schedule(Season { end: at(3) }).window_over(at(4), at(4)) == hours(1, 9)
  expect layout.schedule(Season { start: at(3) }).window_over(at(4), at(4)) == hours(3, 5)
}

test "the first window that has a moment is the earliest that's sold" {
  rolling = Layout.any_time(4h).schedule(Season { start: at(2), end: at(6) })
  expect rolling.first_window(at(3)) == hours(2, 6)
  expect rolling.first_window(at(8) - 1us) == hours(4, 8)
  expect [1, 10].all(hour => rolling.first_window(at(hour)) is none)

  listed = Schedule.listed(Timetable([hours(1, 4), hours(2, 6), hours(8, 9)]))
  expect listed.first_window(at(3)) == hours(1, 4) and listed.first_window(at(4)) == hours(2, 6)
  expect [0, 6, 9].all(hour => listed.first_window(at(hour)) is none)
}
