// Runs every call on a million points, or as many as its argument says, and prints the times. The
// inputs have long runs of gaps and of fills that have to be passed over, so a search that started
// again for each time would take many minutes, and fail.
import timealign { Grid, Method, Series, gap, join, linear, observed }

data WrongCount { job: Text, count: Int, expected: Int }
data TooSlow { job: Text, took: Duration }

fn measure(job: Str, expected: Int, count_values: fn() -> Int) {
  start = Clock.monotonic()
  count = count_values()
  took = Clock.monotonic() - start
  Console.print("{job.pad_end(32)} {took.ms()} ms")

  // This is hundreds of times what a linear call takes, so that a slow machine still passes.
  if took > 1s + 30us * expected { fail TooSlow { job, took } }
  if count != expected { fail WrongCount { job, count, expected } }
}

fn values_in(series: Series<F64>) -> Int {
  series.points.count(each => each.reading is not :missing)
}

fn main() {
  size = if Env.args() is [arg] {
    arg.to_int() else panic("expected a number of points")
  } else {
    1_000_000
  }

  times = List.filled_by(size, k => k)
  shuffled = times.map(k => k * 7919 % size)
  grid = Grid.new(0, size - 1, step: 1)

  dense = Series.new(times.map(k => observed(k, F64(k))))
  sparse =
    Series<F64>.new(times.map(k => if k == 0 or k == size - 1 { observed(k, 1.0) } else { gap(k) }))
  blended = sparse.fill(:interpolate(linear), max_age: none)

  methods: List<(Str, Method<F64>)> = [
    ("previous", :previous),
    ("next", :next),
    ("nearest", :nearest),
    ("interpolate", :interpolate(linear)),
  ]
  for (name, method) in methods {
    measure("join, {name}", size, () => {
      join(times, time => time, dense, method, max_age: 5)
        .count(row => row.reading is :observed(_, _))
    })

    measure("fill, {name}", size, () => values_in(sparse.fill(method, max_age: none)))
    measure(
      "resample fills, {name}",
      size,
      () => values_in(blended.resample(grid, method, max_age: none)),
    )
  }

  measure("aggregate", size, () => values_in(dense.aggregate(grid, (values, _) => values.sum())))
  measure("unsorted series", size, () => values_in(Series.new(shuffled.map(k => observed(k, 1.0)))))
  measure("unsorted join", size, () => {
    join(shuffled, time => time, dense, :previous, max_age: 0)
      .count(row => row.reading.value() == F64(row.item))
  })
}
