// The keyed calls' jobs for test/scale.stet. Each input has a shape that would make work for each
// pair of a key and a point, a key and a grid time, or a column and a point take many minutes.
import timealign {
  Column, Grid, KeyedSeries, Point, Reading, Sources, gap, join_keyed, keyed, observed,
}
import ./timing { around_two_runs, measure, methods, offset_at_three_tenths }

type Log = KeyedSeries<Int, F64>

fn log_by(size: Size, key_at: fn(Int) -> Int, point_at: fn(Int) -> Point<F64>) -> Log {
  Log.new(List.filled_by(size, k => keyed(key_at(k), point_at(k))))
}

fn values_in(log: Log) -> Int { log.stream.count(each => each.point.reading is not :missing) }

// The times are 1 to `size`, and each key comes round ten times.
fn many_keys(size: Size) {
  key_count = size / 10
  times = List.filled_by(size, k => k + 1)
  log = log_by(size, k => times[k] % key_count, k => observed(times[k], F64(times[k])))
  for (name, method) in methods() {
    measure("join, {name}", size, size, () => {
      join_keyed(times, time => time % key_count, time => time, log, method, _ => none)
        .count(row => row.reading == :observed(F64(row.item), row.item))
    })
  }

  measure(
    "every key's series",
    size,
    size,
    () => log.keys().sum(key => log.series(key).points.size),
  )

  early = Grid.new(1 - size, 2, step: 1)
  measure("resample, a grid before most keys", size, 3, () => {
    count_if_first_three(log.resample(early, :previous, _ => none))
  })

  measure("aggregate, a grid before most keys", size, 3, () => {
    count_if_first_three(log.aggregate(early, (_, values, _) => values.sum()))
  })
}

fn count_if_first_three(log: Log) -> Int {
  places = log.stream.map(each => (each.key, each.point.time))
  if places == [(1, 1), (1, 2), (2, 2)] { places.size } else { 0 }
}

// Each key is observed at its first and last times, and has gaps between them.
fn mixed_keys(size: Size, key_count: Size) {
  rounds = size / key_count
  count = rounds * key_count

  // The keys differ only in their high bits, which a weak hash would lose.
  key_at = List.filled_by(count, k => (k % key_count) << 32)
  log = log_by(
    count,
    k => key_at[k],
    k => {
      round = k / key_count
      if round == 0 or round == rounds - 1 { observed(round, 1.0) } else { gap(round) }
    },
  )

  grid = Grid.new(0, rounds - 1, step: 1)
  measure("new, {key_count} keys", size, count, () => Log.new(log.stream).stream.size)
  for (name, method) in methods() {
    measure("join, {key_count} keys, {name}", size, count, () => {
      join_keyed(log.stream, each => each.key, each => each.point.time, log, method, _ => none)
        .count(row => row.reading is not :missing)
    })

    measure(
      "fill, {key_count} keys, {name}",
      size,
      count,
      () => values_in(log.fill(method, _ => none)),
    )
    measure("resample, {key_count} keys, {name}", size, count, () => {
      values_in(log.resample(grid, method, _ => none))
    })

    measure("fill dropouts, {key_count} keys, {name}", size, count, () => {
      values_in(log.fill(method, _ => none, max_width: _ => rounds))
    })

    measure("resample dropouts, {key_count} keys, {name}", size, min(rounds, 2) * key_count, () => {
      values_in(log.resample(grid, method, _ => none, max_width: _ => 0))
    })

    measure("table, {key_count} keys, {name}", size, count, () => {
      cells(log, grid, log.keys().map(key => Column { key, method, max_age: none }))
    })
  }

  measure("aggregate, {key_count} keys", size, min(rounds, 2) * key_count, () => {
    values_in(log.aggregate(grid, (_, values, _) => values.sum()))
  })
}

// One key has every grid time, and all the others arrive at the last.
fn late_keys(size: Size) {
  half = size / 2
  log = log_by(half, k => k, k => observed(if k == 0 { 1 } else { half }, 1.0))
  grid = Grid.new(1, half, step: 1)
  measure("resample, late keys", size, 2 * half - 1, () => {
    values_in(log.resample(grid, :previous, _ => none))
  })

  measure("aggregate, late keys", size, half, () => {
    values_in(log.aggregate(grid, (_, values, _) => values.sum()))
  })
}

// Many columns share one long series, each with a limit of its own, and the table has one row. Its
// time is 0, and each shape has points on both sides that some or all columns have to pass over.
fn shared_key(size: Size) {
  half = size / 2
  row = Grid.new(0, 0, step: 1)
  for shape in Shape.all {
    log = log_by(2 * half + 1, _ => 0, k => point_of(shape, k - half, half))
    for (name, method) in methods() {
      shortest = if shape is :far_fills and method is :nearest | :interpolate(_) { 1 } else { half }
      columns = List.filled_by(size / 4, k => Column { key: 0, method, max_age: shortest + k })
      measure(
        "table, one key's {shape.name}, {name}",
        size,
        columns.size,
        () => cells(log, row, columns),
      )
    }
  }
}

type Shape = observations | gaps | overtaken_fills | far_fills | old_aggregates

// The points at -`end` and `end` have values, which every limit of `end` or more reaches.
fn point_of(shape: Shape, time: Int, end: Int) -> Point<F64> {
  // An observation at -`end` would overtake the old aggregates, so there it's an aggregate's
  // newest.
  if shape is :old_aggregates and time <= 1 - end {
    return Point { time: 1 - end, reading: :observed(1.0, -end) }
  }

  if time.abs() == end { return observed(time, 1.0) }
  reading: Reading<F64> = match shape {
    :observations => :observed(1.0, time)
    :gaps => :missing
    :overtaken_fills => :filled(1.0, Sources { first: -end - 1, last: -end - 1 })
    :far_fills if time == 0 => :missing
    :far_fills => {
      // Each is from the other side of the row, and only a longer limit reaches one that's closer.
      source = if time < 0 { time + end } else { time - end }
      :filled(1.0, Sources { first: source, last: source })
    }
    :old_aggregates => if time > 0 { :observed(1.0, time - 2 * end) } else { :missing }
  }

  Point { time, reading }
}

fn cells(log: Log, grid: Grid, columns: [Column<Int, F64>]) -> Int {
  log.table(grid, columns).sum(row => row.readings.count(reading => reading is not :missing))
}

// A backtest that joins each order by itself, 3 after every tenth observation.
fn single_joins(size: Size) {
  log = log_by(size, _ => 0, k => observed(10 * k, F64(k)))
  orders = List.filled_by(size / 10, k => k)
  for (name, method) in methods() {
    offset = offset_at_three_tenths(method)
    measure("single keyed joins, {name}", orders.size, orders.size, () => orders.count(k => {
      rows = join_keyed([100 * k + 3], _ => 0, time => time, log, method, _ => none)
      rows[0].reading.value() == F64(10 * k) + offset
    }))
  }
}

// Wherever the item is, its join mustn't walk there, and another key's gap mustn't make it.
fn single_joins_anywhere(size: Size) {
  runs = List.filled_by(size, k => keyed(0, observed(if k < size / 2 { 0 } else { 10 }, 1.0)))
  log = Log.new(runs + [keyed(1, gap(5))])
  rounds = size / 50
  times = around_two_runs(rounds)
  for (name, method) in methods() {
    measure(
      "single keyed joins anywhere, {name}",
      times.size,
      2 * rounds,
      () => times.count(time => {
        join_keyed([time], _ => 0, each => each, log, method, _ => 1)[0].reading is not :missing
      }),
    )
  }
}

pub fn run(size: Size) {
  many_keys(size)
  for key_count in [1, size.isqrt(), size] { mixed_keys(size, key_count) }
  late_keys(size)
  shared_key(size)
  single_joins(size)
  single_joins_anywhere(size)
}
