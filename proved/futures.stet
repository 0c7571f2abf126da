// Looking backward never sees the future. Each claim has the same shape: if two inputs have the
// same `past`, so do the two results. Their later points may be anything.
part of proved

// The points up to and including `now`, in the order given.
spec fn past<T: Owned + Copy>(points: [Point<T>], now: Int) -> [Point<T>] {
  points.filter(point => point.time <= now)
}

// The same for a keyed stream, so it has the keys and their order too.
spec fn keyed_past(stream: [KeyedPoint<Int, Int>], now: Int) -> [KeyedPoint<Int, Int>] {
  stream.filter(each => each.point.time <= now)
}

// The two lists may be in any order, and have any later points at any positions.
pub proof fn sorting_ignores_the_future(a: List<Point<Int>>, b: List<Point<Int>>, now: Int) {
  require past(a, now) == past(b, now)

  claim past(Series.new(a).points, now) == past(Series.new(b).points, now)

  // Each side is then the insertion sort of the same earlier points.
  sorting_keeps_the_past(Series.new(a).points, a, now)
  sorting_keeps_the_past(Series.new(b).points, b, now)
}

pub proof fn previous_ignores_the_future(
  a: Series<Int>,
  b: Series<Int>,
  now: Int,
  max_age: MaxAge?,
  max_width: MaxWidth?,
  times: [Int],
  grid: Grid,
) {
  require past(a.points, now) == past(b.points, now)

  // A join's rows are in the order of its items, which needn't be that of time.
  claim if joined(times, a, :previous, max_age) returns left {
    if joined(times, b, :previous, max_age) returns right {
      every k, time in times {
        if time <= now { left[k] == right[k] }
      }
    }
  }

  claim if a.resample(grid, :previous, max_age, max_width) returns left {
    if b.resample(grid, :previous, max_age, max_width) returns right {
      past(left.points, now) == past(right.points, now)
    }
  }

  claim if a.fill(:previous, max_age, max_width) returns left {
    if b.fill(:previous, max_age, max_width) returns right {
      past(left.points, now) == past(right.points, now)
    }
  }

  lookups_agree(a.points, b.points, now)
  resamplings_agree(a, b, now, grid, max_age, max_width)
  fills_agree(a, b, now, :previous, max_age, max_width)
}

// Stands for a summary of any type, since it keeps all that it's given.
fn keep_all(values: [Int], times: [Int]) -> (List<Int>, List<Int>) { (copy values, copy times) }

pub proof fn aggregates_ignore_the_future(
  a: Series<Int>,
  b: Series<Int>,
  now: Int,
  grid: Grid,
  summary: Summary,
) {
  require past(a.points, now) == past(b.points, now)

  claim if a.aggregate(grid, keep_all) returns left {
    if b.aggregate(grid, keep_all) returns right {
      past(left.points, now) == past(right.points, now)
    }
  }

  claim if summaries(a, grid, summary) returns left {
    if summaries(b, grid, summary) returns right {
      past(left.points, now) == past(right.points, now)
    }
  }

  intervals_agree(a.points, b.points, now, grid.step)
  if a.aggregate(grid, keep_all) returns left and b.aggregate(grid, keep_all) returns right {
    filters_agree(left.points, right.points, point => point.time <= now)
  }

  if summaries(a, grid, summary) returns left and summaries(b, grid, summary) returns right {
    filters_agree(left.points, right.points, point => point.time <= now)
  }
}

spec fn looks_backward(step: Step) -> Bool {
  match step {
    :fill(method, _, _) | :resample(_, method, _, _) | :join(_, method, _) => method is :previous
    :aggregate(_, _) => true
  }
}

// Runs one chain of calls on two lists of points, in any order. If the lists differ only after
// `now` and each call looks backward, the results differ only after `now` too.
pub fn chains_ignore_the_future(
  a: List<Point<Int>>,
  b: List<Point<Int>>,
  steps: [Step],
  now: Int,
) -> (Series<Int>, Series<Int>) {
  spec applies = past(a, now) == past(b, now) and every step in steps { looks_backward(step) }
  claim if applies { past(result.0.points, now) == past(result.1.points, now) }

  var left = Series.new(a), right = Series.new(b)
  prove if applies { past(left.points, now) == past(right.points, now) } by {
    sorting_ignores_the_future(a, b, now)
  }

  for step in steps {
    // The two runs agree up to `now` after each call, and not only at the end.
    invariant if applies { past(left.points, now) == past(right.points, now) }

    spec left_before = left
    spec right_before = right
    left = apply(left, step)
    right = apply(right, step)
    prove if applies { past(left.points, now) == past(right.points, now) } by {
      step_ignores_the_future(left_before, right_before, step, now)
    }
  }

  (left, right)
}

// After `now`, the two series may have any points, under any keys. The results that are series
// have the same past too, so this holds of a chain of calls.
pub proof fn keyed_calls_ignore_the_future(
  a: KeyedSeries<Int, Int>,
  b: KeyedSeries<Int, Int>,
  now: Int,
  limits: Map<Int, MaxAge>,
  widths: Map<Int, MaxWidth>,
  items: [(Int, Int)],
  grid: Grid,
  summary: KeyedSummary,
  columns: [Column<Int, Int>],
) {
  require keyed_past(a.stream, now) == keyed_past(b.stream, now)

  claim if joined_by_key(items, a, :previous, limits) returns left {
    if joined_by_key(items, b, :previous, limits) returns right {
      every k, item in items {
        if item.1 <= now { left[k] == right[k] }
      }
    }
  }

  claim if filled_in(a, :previous, limits, widths) returns left {
    if filled_in(b, :previous, limits, widths) returns right {
      keyed_past(left.stream, now) == keyed_past(right.stream, now)
    }
  }

  claim if resampled(a, grid, :previous, limits, widths) returns left {
    if resampled(b, grid, :previous, limits, widths) returns right {
      keyed_past(left.stream, now) == keyed_past(right.stream, now)
    }
  }

  claim if summarized(a, grid, summary) returns left {
    if summarized(b, grid, summary) returns right {
      keyed_past(left.stream, now) == keyed_past(right.stream, now)
    }
  }

  claim if a.table(grid, columns) returns left {
    if b.table(grid, columns) returns right {
      every k, row in left {
        every c, column in columns {
          if row.time <= now and column.method is :previous {
            row.readings[c] == right[k].readings[c]
          }
        }
      }
    }
  }

  keyed_lookups_agree(a.stream, b.stream, now)
  keyed_fills_agree(a, b, now, limits, widths)
  keyed_resamplings_agree(a, b, now, grid, limits, widths)
  keyed_summaries_agree(a, b, now, grid, summary)
}
