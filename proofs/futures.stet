// Shows that each call of a chain ignores the future.
part of proved

proof fn equal_pasts_are_shared(a: Series<Int>, b: Series<Int>, now: Int) {
  require past(a.points, now) == past(b.points, now)
  claim differ_only_later(a, b, cut(a.points, now), now)

  past_is_a_prefix(a.points, now)
  past_is_a_prefix(b.points, now)
}

// Wherever either list has a point up to `now`, the other has the same one.
spec fn agree_until(a: [Point<Int>], b: [Point<Int>], now: Int) -> Bool {
  (every i in 0..a.size { a[i].time > now or (i < b.size and a[i] == b[i]) })
    and (every i in 0..b.size { b[i].time > now or (i < a.size and a[i] == b[i]) })
}

proof fn agreeing_pasts_are_equal(a: [Point<Int>], b: [Point<Int>], now: Int) {
  require agree_until(a, b, now)
  claim past(a, now) == past(b, now)
  decreases a.size + b.size

  if a.size > b.size {
    agreeing_pasts_are_equal(a[..a.size - 1], b, now)
  } else if b.size > a.size {
    agreeing_pasts_are_equal(a, b[..b.size - 1], now)
  } else if a.size > 0 {
    agreeing_pasts_are_equal(a[..a.size - 1], b[..b.size - 1], now)
  }
}

proof fn step_ignores_the_future(a: Series<Int>, b: Series<Int>, step: Step, now: Int) {
  require past(a.points, now) == past(b.points, now), looks_backward(step)
  claim if apply(a, step) returns left {
    if apply(b, step) returns right { past(left.points, now) == past(right.points, now) }
  }

  equal_pasts_are_shared(a, b, now)
  shared = cut(a.points, now)
  match step {
    :fill(method, max_age, max_width) => fill_agrees(a, b, shared, now, method, max_age, max_width)
    :resample(grid, _, max_age, max_width) =>
      resample_agrees(a, b, shared, now, grid, max_age, max_width)
    :join(times, _, max_age) => join_agrees(a, b, shared, now, times, max_age)
    :aggregate(grid, summary) => aggregate_agrees(a, b, shared, now, grid, summary)
  }
}

// A fill that `:previous` could use by `now` can't be overtaken by a point after `now`.
proof fn lookups_agree(a: Series<Int>, b: Series<Int>, shared: Size, now: Int, max_age: MaxAge?) {
  require differ_only_later(a, b, shared, now)
  claim every time: Int {
    if time <= now {
      rules.reading_at(a.points, time, :previous, max_age)
        == rules.reading_at(b.points, time, :previous, max_age)
    }
  }

  prove every i in 0..shared {
    if a.points[i].time <= now and rules.comes_by(a.points[i].reading, now) {
      rules.is_overtaken(a.points, a.points[i]) == rules.is_overtaken(b.points, b.points[i])
    }
  }
}

// Nor can a point after `now` change how wide `:previous` finds a dropout by then.
proof fn widths_agree(a: Series<Int>, b: Series<Int>, shared: Size, now: Int) {
  require differ_only_later(a, b, shared, now)
  claim every time: Int, limit: Int {
    if time <= now {
      rules.is_too_wide(a.points, time, true, limit)
        == rules.is_too_wide(b.points, time, true, limit)
    }
  }
}

proof fn fill_agrees(
  a: Series<Int>,
  b: Series<Int>,
  shared: Size,
  now: Int,
  method: Method<Int>,
  max_age: MaxAge?,
  max_width: MaxWidth?,
) {
  require differ_only_later(a, b, shared, now), method is :previous
  claim if a.fill(method, max_age, max_width) returns left {
    if b.fill(method, max_age, max_width) returns right {
      past(left.points, now) == past(right.points, now)
    }
  }

  lookups_agree(a, b, shared, now, max_age)

  // The width limit empties the same earlier gaps in both.
  widths_agree(a, b, shared, now)
  if a.fill(method, max_age, max_width) returns left
      and b.fill(method, max_age, max_width) returns right {
    agreeing_pasts_are_equal(left.points, right.points, now)
  }
}

proof fn resample_agrees(
  a: Series<Int>,
  b: Series<Int>,
  shared: Size,
  now: Int,
  grid: Grid,
  max_age: MaxAge?,
  max_width: MaxWidth?,
) {
  require differ_only_later(a, b, shared, now)
  claim if a.resample(grid, :previous, max_age, max_width) returns left {
    if b.resample(grid, :previous, max_age, max_width) returns right {
      past(left.points, now) == past(right.points, now)
    }
  }

  lookups_agree(a, b, shared, now, max_age)
  if a.resample(grid, :previous, max_age, max_width) returns left
      and b.resample(grid, :previous, max_age, max_width) returns right {
    agreeing_pasts_are_equal(left.points, right.points, now)
  }
}

proof fn join_agrees(
  a: Series<Int>,
  b: Series<Int>,
  shared: Size,
  now: Int,
  times: [Int],
  max_age: MaxAge?,
) {
  require differ_only_later(a, b, shared, now)
  claim if joined(times, a, :previous, max_age) returns left {
    if joined(times, b, :previous, max_age) returns right {
      past(Series.new(left).points, now) == past(Series.new(right).points, now)
    }
  }

  lookups_agree(a, b, shared, now, max_age)
  if joined(times, a, :previous, max_age) returns left
      and joined(times, b, :previous, max_age) returns right {
    agreeing_pasts_are_equal(left, right, now)
    sorting_ignores_the_future(left, right, now)
  }
}

proof fn aggregate_agrees(
  a: Series<Int>,
  b: Series<Int>,
  shared: Size,
  now: Int,
  grid: Grid,
  summary: Summary,
) {
  require differ_only_later(a, b, shared, now)
  claim if summaries(a, grid, summary) returns left {
    if summaries(b, grid, summary) returns right {
      past(left.points, now) == past(right.points, now)
    }
  }

  prove every end: Int {
    if end <= now {
      rules.inside(a.points, end - grid.step, end) == rules.inside(b.points, end - grid.step, end)
    }
  } by {
    later_points_are_outside(a.points, shared, end - grid.step, end)
    later_points_are_outside(b.points, shared, end - grid.step, end)
    prove a.points[..shared] == b.points[..shared]
  }

  if summaries(a, grid, summary) returns left and summaries(b, grid, summary) returns right {
    agreeing_pasts_are_equal(left.points, right.points, now)
  }
}
