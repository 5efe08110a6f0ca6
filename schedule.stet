// The windows of time for which a pass can be bought.

// A stretch of time that includes its start, but not its end.
pub data Window { start: Moment, end: Moment }

pub fn Window.has(self, moment: Moment) -> Bool {
  claim result == (@start <= moment < @end)

  @start <= moment and moment < @end
}

pub spec fn Window.contains(self, other: Window) -> Bool {
  @start <= other.start and other.end <= @end
}

// A stretch of time like a window, which may have no start or no end.
pub data Season { start: Moment? = none, end: Moment? = none }

pub fn Season.has(self, moment: Moment) -> Bool {
  (@start else moment) <= moment and if @end is some(end) { moment < end } else { true }
}

// A list of windows that can be searched by time, since none of them lies inside another.
pub type Timetable { pub readonly windows: List<Window> }
  claim in_order(@windows)

spec fn in_order(windows: [Window]) -> Bool {
  every j in 0..windows.size {
    every i in 0..j {
      windows[i].start <= windows[j].start and windows[i].end <= windows[j].end
    }
  }
}

// Takes windows in any order. One that lies inside another is left out, since the same price buys
// the longer one.
pub fn Timetable.new(windows: [Window]) -> Timetable {
  claim every kept in result.windows { windows.has(kept) }
  claim every given in windows {
    any kept in result.windows { kept.contains(given) }
  }

  var kept = List<Window>()
  by_start = windows.sorted_by(window => (window.start, -window.end.micros()))
  for i, window in by_start {
    invariant every each in kept { by_start[..i].has(each) }

    // The sort puts a window after any that contain it, so one of those has been kept by then.
    invariant every j in 0..i {
      any each in kept { each.contains(by_start[j]) }
    }

    if kept.last() is some(last) and (window.start < last.start or window.end <= last.end) {
      continue
    }

    kept.push(window)
  }

  Timetable { windows: kept }
}

// Most of a pass's prices are past or still to come, and need no search of their windows.
fn Timetable.is_open_at(self, moment: Moment) -> Bool {
  claim result or every window in @windows { not window.has(moment) }

  @windows.size > 0 and @windows[0].start <= moment < @windows[@windows.size - 1].end
}

// All of a period's windows, including any that lie inside others.
pub type Layout = any_time(Duration) | listed(List<Window>)

pub spec fn Layout.has(self, window: Window) -> Bool {
  match self {
    :any_time(length) => window.end == window.start + length
    :listed(windows) => windows.has(window)
  }
}

// The windows that start in this season. One is left out only if a wider one starts in it too.
pub fn Layout.schedule(self, season: Season) -> Schedule {
  claim every window: Window {
    if result.sells(window) { @has(window) and season.has(window.start) }
  }

  claim every window: Window {
    if @has(window) and season.has(window.start) { result.sells(result.around(window)) }
  }

  match self {
    :any_time(length) => :any_time(length, season)
    :listed(windows) => :listed(Timetable(windows.filter(window => season.has(window.start))))
  }
}

// The windows for which a pass is sold at one price.
pub type Schedule = any_time(Duration, Season) | listed(Timetable)

// Whether a pass can be bought for just this window.
pub spec fn Schedule.sells(self, window: Window) -> Bool {
  match self {
    :any_time(length, season) => window.end == window.start + length and season.has(window.start)
    :listed(timetable) => timetable.windows.has(window)
  }
}

// A listed window that contains this one, or else this one.
pub spec fn Schedule.around(self, window: Window) -> Window {
  claim result.contains(window)

  :listed(timetable) = self else return window
  timetable.windows.first_where(wider => wider.contains(window)) else window
}

// Returns the window that starts latest, of those that are sold and have both moments.
pub fn Schedule.window_over(self, first: Moment, last: Moment) -> Window? {
  require first <= last
  claim if result is some(window) { @sells(window) and window.has(first) and window.has(last) }
  claim every window: Window {
    if @sells(window) and window.has(first) and window.has(last) {
      result is some(latest) and window.start <= latest.start and window.end <= latest.end
    }
  }

  latest = match self {
    :any_time(length, season) => {
      start = if season.end is some(end) { min(first, end - 1us) } else { first }
      if not season.has(start) { return none }
      Window { start, end: start + length }
    }
    :listed(timetable) => {
      if not timetable.is_open_at(last) { return none }
      started = timetable.windows.partition_point(window => window.start <= first)
      try timetable.windows[..started].last()
    }
  }

  if latest.has(last) { latest } else { none }
}

// Returns the window that starts earliest, of those that are sold and have this moment.
pub fn Schedule.first_window(self, moment: Moment) -> Window? {
  claim every window: Window {
    if @sells(window) and window.has(moment) {
      result is some(first) and first.start <= window.start
    }
  }

  claim if result is some(window) { @sells(window) and window.has(moment) }

  earliest = match self {
    :any_time(length, season) => {
      longest_ago = moment - (length - 1us)
      start = max(longest_ago, season.start else longest_ago)
      if not season.has(start) { return none }
      Window { start, end: start + length }
    }
    :listed(timetable) => {
      if not timetable.is_open_at(moment) { return none }
      ended = timetable.windows.partition_point(window => window.end <= moment)
      try timetable.windows.get(ended)
    }
  }

  if earliest.has(moment) { earliest } else { none }
}
