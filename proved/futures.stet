// Looking backward never sees the future.
part of proved

// The points up to and including `now`, in the order given.
spec fn past(points: [Point<Int>], now: Int) -> [Point<Int>] {
  points.filter(point => point.time <= now)
}

// The two lists may be in any order, and have any later points at any positions.
pub proof fn sorting_ignores_the_future(a: List<Point<Int>>, b: List<Point<Int>>, now: Int) {
  require past(a, now) == past(b, now)

  claim past(Series.new(a).points, now) == past(Series.new(b).points, now)

  // Each side is then the insertion sort of the same earlier points.
  sorting_keeps_the_past(Series.new(a).points, a, now)
  sorting_keeps_the_past(Series.new(b).points, b, now)
}

// The two series share their first `shared` points, and everything else in them is after `now`.
spec fn differ_only_later(a: Series<Int>, b: Series<Int>, shared: Size, now: Int) -> Bool {
  shared <= a.points.size
    and shared <= b.points.size
    and (every i in 0..shared { a.points[i] == b.points[i] })
    and (every i in shared..a.points.size { a.points[i].time > now })
    and (every i in shared..b.points.size { b.points[i].time > now })
}

pub proof fn previous_ignores_the_future(
  a: Series<Int>,
  b: Series<Int>,
  shared: Size,
  now: Int,
  max_age: MaxAge?,
  max_width: MaxWidth?,
  times: [Int],
  grid: Grid,
) {
  require differ_only_later(a, b, shared, now)

  claim if joined(times, a, :previous, max_age) returns left {
    if joined(times, b, :previous, max_age) returns right {
      every k, time in times {
        if time <= now { left[k] == right[k] }
      }
    }
  }

  claim if a.resample(grid, :previous, max_age, max_width) returns left {
    if b.resample(grid, :previous, max_age, max_width) returns right {
      every k, each in left.points {
        if each.time <= now { each == right.points[k] }
      }
    }
  }

  claim if a.fill(:previous, max_age, max_width) returns left {
    if b.fill(:previous, max_age, max_width) returns right {
      every k in 0..shared {
        if a.points[k].time <= now { left.points[k] == right.points[k] }
      }
    }
  }

  lookups_agree(a, b, shared, now, max_age)
}

// Stands for any summary, since it keeps all that it's given.
fn keep_all(values: [Int], times: [Int]) -> (List<Int>, List<Int>) { (copy values, copy times) }

pub proof fn aggregates_ignore_the_future(
  a: Series<Int>,
  b: Series<Int>,
  shared: Size,
  now: Int,
  grid: Grid,
) {
  require differ_only_later(a, b, shared, now)

  claim if a.aggregate(grid, keep_all) returns left {
    if b.aggregate(grid, keep_all) returns right {
      every k, each in left.points {
        if each.time <= now { each == right.points[k] }
      }
    }
  }

  prove every end: Int {
    if end <= now {
      rules.inside(a.points, end - grid.step, end) == rules.inside(b.points, end - grid.step, end)
    }
  } by {
    later_points_are_outside(a.points, shared, end - grid.step, end)
    later_points_are_outside(b.points, shared, end - grid.step, end)
    prove a.points[..shared] == b.points[..shared]
  }
}

proof fn later_points_are_outside(points: [Point<Int>], shared: Size, start: Int, end: Int) {
  require shared <= points.size, every i in shared..points.size { points[i].time > end }
  claim rules.inside(points, start, end) == rules.inside(points[..shared], start, end)

  if points.size > shared {
    later_points_are_outside(points[..points.size - 1], shared, start, end)
  }
}

spec fn looks_backward(step: Step) -> Bool {
  match step {
    :fill(method, _, _) | :resample(_, method, _, _) | :join(_, method, _) => method is :previous
    :aggregate(_, _) => true
  }
}

// Runs one chain of calls on two lists of points, in any order. If the lists differ only after
// `now` and each call looks backward, the results differ only after `now` too.
pub fn chains_ignore_the_future(
  a: List<Point<Int>>,
  b: List<Point<Int>>,
  steps: [Step],
  now: Int,
) -> (Series<Int>, Series<Int>) {
  spec applies = past(a, now) == past(b, now) and every step in steps { looks_backward(step) }
  claim if applies { past(result.0.points, now) == past(result.1.points, now) }

  var left = Series.new(a), right = Series.new(b)
  prove if applies { past(left.points, now) == past(right.points, now) } by {
    sorting_ignores_the_future(a, b, now)
  }

  for step in steps {
    // The two runs agree up to `now` after each call, and not only at the end.
    invariant if applies { past(left.points, now) == past(right.points, now) }

    spec left_before = left
    spec right_before = right
    left = apply(left, step)
    right = apply(right, step)
    prove if applies { past(left.points, now) == past(right.points, now) } by {
      step_ignores_the_future(left_before, right_before, step, now)
    }
  }

  (left, right)
}

// Wherever either stream has a point up to `now`, the other has the same point, with the same key.
spec fn streams_agree(a: [KeyedPoint<Int, Int>], b: [KeyedPoint<Int, Int>], now: Int) -> Bool {
  (every i, each in a { each.point.time > now or (i < b.size and each == b[i]) })
    and (every i, each in b { each.point.time > now or (i < a.size and each == a[i]) })
}

// After `now`, the two series may have any points, under any keys. The results that are series
// agree in the same way, so this holds of a chain of calls too.
pub proof fn keyed_calls_ignore_the_future(
  a: KeyedSeries<Int, Int>,
  b: KeyedSeries<Int, Int>,
  now: Int,
  limits: Map<Int, MaxAge>,
  widths: Map<Int, MaxWidth>,
  items: [(Int, Int)],
  grid: Grid,
  summary: KeyedSummary,
  columns: [Column<Int, Int>],
) {
  require streams_agree(a.stream, b.stream, now)

  claim if joined_by_key(items, a, :previous, limits) returns left {
    if joined_by_key(items, b, :previous, limits) returns right {
      every k, item in items {
        if item.1 <= now { left[k] == right[k] }
      }
    }
  }

  claim if filled_in(a, :previous, limits, widths) returns left {
    if filled_in(b, :previous, limits, widths) returns right {
      streams_agree(left.stream, right.stream, now)
    }
  }

  claim if resampled(a, grid, :previous, limits, widths) returns left {
    if resampled(b, grid, :previous, limits, widths) returns right {
      streams_agree(left.stream, right.stream, now)
    }
  }

  claim if summarized(a, grid, summary) returns left {
    if summarized(b, grid, summary) returns right { streams_agree(left.stream, right.stream, now) }
  }

  claim if a.table(grid, columns) returns left {
    if b.table(grid, columns) returns right {
      every k, row in left {
        every c, column in columns {
          if row.time <= now and column.method is :previous {
            row.readings[c] == right[k].readings[c]
          }
        }
      }
    }
  }

  keyed_lookups_agree(a.stream, b.stream, now)
  keyed_widths_agree(a.stream, b.stream, now)
  resamplings_agree(a, b, now, grid, limits, widths)
  summaries_agree(a, b, now, grid, summary)
}
