// Shows that a backward lookup or an interval depends only on the past, and so does each call.
part of proved

// If no item passes the test after one that fails it, those that pass are the start of the list.
proof fn filter_is_the_start<T: Exact>(items: [T], test: fn(T) -> Bool) {
  require every j in 0..items.size {
    every i in 0..j { test(items[i]) or not test(items[j]) }
  }

  spec count = items.filter(test).size
  claim count <= items.size and identical(items.filter(test), items[..count])
  claim every i, item in items { test(item) == (i < count) }

  if items.size > 0 { filter_is_the_start(items[..items.size - 1], test) }
}

// The calls' own claims describe a result by position, and this takes that to its past.
proof fn filters_agree<T: Exact>(a: [T], b: [T], test: fn(T) -> Bool) {
  require every i, item in a { not test(item) or (i < b.size and identical(item, b[i])) }
  require every i, item in b { not test(item) or (i < a.size and identical(item, a[i])) }
  claim identical(a.filter(test), b.filter(test))
  decreases a.size + b.size

  if a.size > b.size {
    filters_agree(a[..a.size - 1], b, test)
  } else if b.size > a.size {
    filters_agree(a, b[..b.size - 1], test)
  } else if a.size > 0 {
    filters_agree(a[..a.size - 1], b[..b.size - 1], test)
  }
}

// Whether `:previous` finds the same value in both lists, and the same dropout, whatever its
// limits.
spec fn previous_agrees(a: [Point<Int>], b: [Point<Int>], time: Int) -> Bool {
  (every method: Method<Int>, max_age: MaxAge? {
    if method is :previous {
      rules.reading_at(a, time, method, max_age) == rules.reading_at(b, time, method, max_age)
    }
  })
    and (every limit: Int {
      rules.is_too_wide(a, time, true, limit) == rules.is_too_wide(b, time, true, limit)
    })
}

// Later points can't overtake a value that `:previous` could use, or end a dropout for it.
proof fn previous_needs_only_the_start(points: [Point<Int>], start: [Point<Int>], time: Int) {
  require start.size <= points.size, start == points[..start.size]
  require every i in start.size..points.size { points[i].time > time }
  claim previous_agrees(points, start, time)
}

proof fn lookups_agree(a: [Point<Int>], b: [Point<Int>], now: Int) {
  require rules.in_order(a), rules.in_order(b), past(a, now) == past(b, now)
  claim every time: Int {
    if time <= now { previous_agrees(a, b, time) }
  } by {
    filter_is_the_start(a, point => point.time <= now)
    filter_is_the_start(b, point => point.time <= now)
    previous_needs_only_the_start(a, past(a, now), time)
    previous_needs_only_the_start(b, past(b, now), time)
  }
}

proof fn intervals_need_only_the_past(points: [Point<Int>], now: Int, start: Int, end: Int) {
  require end <= now
  claim rules.inside(points, start, end) == rules.inside(past(points, now), start, end)

  if points.size > 0 {
    intervals_need_only_the_past(points[..points.size - 1], now, start, end)
  }
}

proof fn intervals_agree(a: [Point<Int>], b: [Point<Int>], now: Int, step: Int) {
  require past(a, now) == past(b, now)
  claim every end: Int {
    if end <= now {
      rules.inside(a, end - step, end) == rules.inside(b, end - step, end)
    }
  } by {
    intervals_need_only_the_past(a, now, end - step, end)
    intervals_need_only_the_past(b, now, end - step, end)
  }
}

proof fn fills_agree(
  a: Series<Int>,
  b: Series<Int>,
  now: Int,
  method: Method<Int>,
  max_age: MaxAge?,
  max_width: MaxWidth?,
) {
  require past(a.points, now) == past(b.points, now), method is :previous
  claim if a.fill(method, max_age, max_width) returns left {
    if b.fill(method, max_age, max_width) returns right {
      past(left.points, now) == past(right.points, now)
    }
  }

  lookups_agree(a.points, b.points, now)
  filter_is_the_start(a.points, point => point.time <= now)
  filter_is_the_start(b.points, point => point.time <= now)
  if a.fill(method, max_age, max_width) returns left
      and b.fill(method, max_age, max_width) returns right {
    filters_agree(left.points, right.points, point => point.time <= now)
  }
}

proof fn resamplings_agree(
  a: Series<Int>,
  b: Series<Int>,
  now: Int,
  grid: Grid,
  max_age: MaxAge?,
  max_width: MaxWidth?,
) {
  require past(a.points, now) == past(b.points, now)
  claim if a.resample(grid, :previous, max_age, max_width) returns left {
    if b.resample(grid, :previous, max_age, max_width) returns right {
      past(left.points, now) == past(right.points, now)
    }
  }

  lookups_agree(a.points, b.points, now)
  if a.resample(grid, :previous, max_age, max_width) returns left
      and b.resample(grid, :previous, max_age, max_width) returns right {
    filters_agree(left.points, right.points, point => point.time <= now)
  }
}

proof fn joins_agree(a: Series<Int>, b: Series<Int>, now: Int, times: [Int], max_age: MaxAge?) {
  require past(a.points, now) == past(b.points, now)
  claim if joined(times, a, :previous, max_age) returns left {
    if joined(times, b, :previous, max_age) returns right {
      past(Series.new(left).points, now) == past(Series.new(right).points, now)
    }
  }

  lookups_agree(a.points, b.points, now)
  if joined(times, a, :previous, max_age) returns left
      and joined(times, b, :previous, max_age) returns right {
    filters_agree(left, right, point => point.time <= now)
    sorting_ignores_the_future(left, right, now)
  }
}

proof fn step_ignores_the_future(a: Series<Int>, b: Series<Int>, step: Step, now: Int) {
  require past(a.points, now) == past(b.points, now), looks_backward(step)
  claim if apply(a, step) returns left {
    if apply(b, step) returns right { past(left.points, now) == past(right.points, now) }
  }

  match step {
    :fill(method, max_age, max_width) => fills_agree(a, b, now, method, max_age, max_width)
    :resample(grid, _, max_age, max_width) => resamplings_agree(a, b, now, grid, max_age, max_width)
    :join(times, _, max_age) => joins_agree(a, b, now, times, max_age)
    :aggregate(grid, summary) => aggregates_ignore_the_future(a, b, now, grid, summary)
  }
}
