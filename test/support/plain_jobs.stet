// The plain calls' jobs for test/scale.stet. Each input has a shape that would make some repeated
// search, copy or scan take many minutes.
import timealign { Grid, MaxAge, Method, Point, Series, Sources, gap, join, linear, observed }
import ./timing { around_two_runs, measure, methods, offset_at_three_tenths }

fn values_in(series: Series<F64>) -> Int {
  series.points.count(each => each.reading is not :missing)
}

fn values_joined(times: [Int], series: Series<F64>, method: Method<F64>, max_age: MaxAge?) -> Int {
  join(times, time => time, series, method, max_age).count(row => row.reading is not :missing)
}

fn series_by(size: Size, point_at: fn(Int) -> Point<F64>) -> Series<F64> {
  Series.new(List.filled_by(size, point_at))
}

// Observations at the first and last times, and only gaps between them.
fn sparse(size: Size) -> Series<F64> {
  series_by(size, k => if k == 0 or k == size - 1 { observed(k, 1.0) } else { gap(k) })
}

// Long runs of gaps, of fills and of stale values, which a lookup has to pass over.
fn distinct_times(size: Size) {
  times = List.filled_by(size, k => k)
  grid = Grid.new(0, size - 1, step: 1)
  dense = series_by(size, k => observed(k, F64(k)))
  gaps = sparse(size)
  blended = gaps.fill(:interpolate(linear), max_age: none)
  carried = gaps.fill(:previous, max_age: none)

  measure("new", size, size, () => values_in(series_by(size, k => observed(k, 1.0))))
  for (name, method) in methods() {
    measure("join, {name}", size, size, () => {
      join(times, time => time, dense, method, max_age: 5)
        .count(row => row.reading is :observed(_, _))
    })

    measure("fill, {name}", size, size, () => values_in(gaps.fill(method, max_age: none)))
    measure("resample fills, {name}", size, size, () => {
      values_in(blended.resample(grid, method, max_age: none))
    })

    measure("resample stale fills, {name}", size, 2, () => {
      values_in(carried.resample(grid, method, max_age: 0))
    })
  }
}

// Half of the points share the first time, and half share the last.
fn equal_times(size: Size) {
  last = size - 1
  times = List.filled_by(size, k => if k < size / 2 { 0 } else { last })
  grid = Grid.new(0, last, step: 1)
  ties = series_by(size, k => observed(times[k], 1.0))

  // Each run's one observation is in its middle, so a search from either end meets many gaps.
  tied_gaps = series_by(size, k => {
    if k == size / 4 or k == last - size / 4 { observed(times[k], 1.0) } else { gap(times[k]) }
  })

  measure("new, equal times", size, size, () => {
    values_in(series_by(size, k => observed(times[k], 1.0)))
  })

  for (name, method) in methods() {
    measure("join equal times to equal times, {name}", size, size, () => {
      values_joined(times, ties, method, max_age: 0)
    })

    measure("resample between equal times, {name}", size, size, () => {
      values_in(ties.resample(grid, method, max_age: none))
    })

    measure("fill at equal times, {name}", size, size, () => {
      values_in(tied_gaps.fill(method, max_age: 0))
    })
  }

  measure_aggregate("equal times", size, ties, grid, expected: size)
}

// Long runs of fills that are overtaken, each by an observation that's far from most of them.
fn overtaken_fills(size: Size) {
  last = size - 1
  times = List.filled_by(size, k => k)
  grid = Grid.new(0, last, step: 1)
  gaps = sparse(size)
  shapes = [
    ("from behind", gaps.fill(:previous, max_age: none).points + [observed(1, 2.0)]),
    ("from ahead", gaps.fill(:next, max_age: none).points + [observed(last - 1, 2.0)]),
    (
      "at equal times",
      gaps.fill(:previous, max_age: none).points.map(each => {
        Point { time: if each.time == last { last } else { 0 }, reading: each.reading }
      }),
    ),
  ]

  for (shape, points) in shapes {
    series = Series.new(points + List.filled_by(size, k => gap<F64>(k)))
    for (name, method) in methods() {
      measure("join, overtaken {shape}, {name}", size, size, () => {
        values_joined(times, series, method, max_age: none)
      })

      measure("resample, overtaken {shape}, {name}", size, size, () => {
        values_in(series.resample(grid, method, max_age: none))
      })

      measure("fill, overtaken {shape}, {name}", size, series.points.size, () => {
        values_in(series.fill(method, max_age: none))
      })
    }
  }
}

// A long run of aggregates that were all observed before the first point, which overtakes them.
fn overtaken_aggregates(size: Size) {
  times = List.filled_by(size, k => k)
  series = series_by(size, k => {
    if k == 0 or k == size - 1 {
      observed(k, 1.0)
    } else {
      Point { time: k, reading: :observed(2.0, -1) }
    }
  })

  for (name, method) in methods() {
    measure("join, overtaken aggregates, {name}", size, size, () => {
      join(times, time => time, series, method, max_age: none)
        .count(row => row.reading.value() == 1.0)
    })
  }
}

// One long dropout that's full of gaps or of fills, and then many short ones.
fn dropouts(size: Size) {
  width = size - 1
  grid = Grid.new(0, width, step: 1)
  gaps = sparse(size)
  carried = gaps.fill(:previous, max_age: none)
  patchy = series_by(size, k => if k % 2 == 0 or k == width { observed(k, 1.0) } else { gap(k) })
  for (name, method) in methods() {
    measure("fill a long dropout, {name}", size, size, () => {
      values_in(gaps.fill(method, max_age: none, max_width: width))
    })

    // Looking backward, the dropout only becomes too wide halfway through.
    left = if method is :previous { size / 2 + 2 } else { 2 }
    measure("fill too long a dropout, {name}", size, left, () => {
      values_in(gaps.fill(method, max_age: none, max_width: size / 2))
    })

    measure("resample too long a dropout, {name}", size, left, () => {
      values_in(carried.resample(grid, method, max_age: none, max_width: size / 2))
    })

    measure("resample short dropouts, {name}", size, size, () => {
      values_in(patchy.resample(grid, method, max_age: none, max_width: 2))
    })
  }
}

// Only fills, whose sources are in order or reversed. Either way, there's a source at every time.
fn dropouts_between_sources(size: Size) {
  last = size - 1
  grid = Grid.new(0, last, step: 1)
  for is_reversed in [false, true] {
    fills = series_by(size, k => {
      source = if is_reversed { last - k } else { k }
      Point { time: k, reading: :filled(1.0, Sources { first: source, last: source }) }
    })

    shape = if is_reversed { "reversed" } else { "ordered" }
    for (name, method) in methods() {
      // Previous and next can't use the half of the fills that came from the other side.
      left = if is_reversed and method is :previous | :next { size - size / 2 } else { size }
      measure("resample between {shape} sources, {name}", size, left, () => {
        values_in(fills.resample(grid, method, max_age: none, max_width: size))
      })
    }
  }
}

// `expected` is how many firsthand points the grid covers.
fn measure_aggregate(shape: Str, size: Int, series: Series<F64>, grid: Grid, expected: Int) {
  measure("aggregate, {shape}", size, expected, () => {
    counts = series.aggregate(grid, (values, _) => values.count(value => value == 1.0))
    counts.points.sum(each => each.reading.value() else 0)
  })
}

fn intervals(size: Size) {
  half = size / 2
  grid = Grid.new(0, size - 1, step: 1)
  dense = series_by(size, k => observed(k, 1.0))
  measure("aggregate, one point in each interval", size, size, () => {
    values_in(dense.aggregate(grid, (values, _) => values.sum()))
  })

  for step in [size.isqrt(), size] {
    wide = Grid.covering(0, size - 1, step)
    measure_aggregate("{step} points in each interval", size, dense, wide, expected: size)
  }

  burst = series_by(size, k => observed(max(k - half, 0), 1.0))
  measure_aggregate("a full interval, and then small ones", size, burst, grid, expected: size)

  for (place, first) in [("before", -size), ("after", size)] {
    outside = series_by(size, k => observed(first + k, 1.0))
    measure_aggregate("every point {place} the grid", size, outside, grid, expected: 0)
  }

  split = series_by(size, k => observed(if k < half { k } else { k + size }, 1.0))
  long = Grid.new(0, 2 * size - 1, step: 1)
  measure_aggregate("empty intervals between two runs", size, split, long, expected: size)

  gaps = sparse(size)
  carried = gaps.fill(:previous, max_age: none)
  measure_aggregate("intervals that hold only gaps", size, gaps, grid, expected: 2)
  measure_aggregate("intervals that hold only fills", size, carried, grid, expected: 2)
}

// A backtest that joins each order by itself, 3 after every tenth observation.
fn single_joins(size: Size) {
  series = series_by(size, k => observed(10 * k, F64(k)))
  orders = List.filled_by(size / 10, k => k)
  for (name, method) in methods() {
    offset = offset_at_three_tenths(method)
    measure("single joins, {name}", orders.size, orders.size, () => orders.count(k => {
      rows = join([100 * k + 3], time => time, series, method, max_age: none)
      rows[0].reading.value() == F64(10 * k) + offset
    }))
  }
}

// Wherever the item is, even beyond the series or among equal times, its join mustn't walk there.
fn single_joins_anywhere(size: Size) {
  series = series_by(size, k => observed(if k < size / 2 { 0 } else { 10 }, 1.0))
  rounds = size / 50
  times = around_two_runs(rounds)
  for (name, method) in methods() {
    measure("single joins anywhere, {name}", times.size, 2 * rounds, () => {
      times.sum(time => values_joined([time], series, method, max_age: 1))
    })
  }
}

fn unsorted(size: Size) {
  shuffled = List.filled_by(size, k => k * 7919 % size)
  dense = series_by(size, k => observed(k, F64(k)))
  measure("unsorted series", size, size, () => {
    values_in(series_by(size, k => observed(shuffled[k], 1.0)))
  })

  measure("unsorted join", size, size, () => {
    join(shuffled, time => time, dense, :previous, max_age: 0)
      .count(row => row.reading.value() == F64(row.item))
  })
}

pub fn run(size: Size) {
  distinct_times(size)
  equal_times(size)
  overtaken_fills(size)
  overtaken_aggregates(size)
  dropouts(size)
  dropouts_between_sources(size)
  intervals(size)
  single_joins(size)
  single_joins_anywhere(size)
  unsorted(size)
}
