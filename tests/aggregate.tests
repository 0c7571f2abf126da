import timealign { Grid, Point, Series, gap, observed }
import ./helpers { at, carried, point, series_of }
import ./model { Entry, Limit, Tick, points_of }

fn totals(series: Series<Int>, grid: Grid) -> Series<Int> {
  series.aggregate(grid, (values, _) => values.sum())
}

test "an interval leaves out its start, includes its end, and is stamped there" {
  series = series_of([(0, 1), (1, 2), (10, 4), (10, 8), (21, 16), (31, 32)])
  expect totals(series, Grid.new(10, 30, step: 10)).points
    == [point(10, :observed(14, 10)), gap(20), point(30, :observed(16, 21))]
}

test "a summary can't be seen before its interval ends" {
  bars = totals(series_of([(1, 5)]), Grid.new(10, 10, step: 10))
  expect at(bars, 9, :previous, none) == :missing
  expect at(bars, 10, :previous, none) == :observed(5, 1)
}

test "aggregating doesn't make a value fresh, even twice" {
  bars = totals(series_of([(1, 5)]), Grid.new(10, 10, step: 10))
  wider = totals(bars, Grid.new(60, 60, step: 60))
  expect at(wider, 61, :previous, 60) == carried(5, 1)
  expect at(wider, 61, :previous, 59) == :missing
}

test "next gives the summary that's stamped next, however early its observations were" {
  grid = Grid.new(10, 30, step: 10)
  bars = totals(series_of([(1, 100), (11, 200), (21, 300)]), grid)
  expect bars.resample(grid, :next, max_age: none).points == bars.points
  expect at(bars, 5, :next, none) == carried(100, 1)

  // The limit still counts from the newest observation.
  expect at(bars, 10, :next, 9) == :observed(100, 1)
  expect at(bars, 10, :next, 8) == carried(200, 11)
  expect at(bars, 30, :next, 8) == :missing
}

test "fills aren't counted" {
  series =
    Series<Int>.new([observed(9, 5), gap(9), gap(10), gap(11)]).fill(:previous, max_age: none)
  expect totals(series, Grid.new(10, 20, step: 10)).points == [point(10, :observed(5, 9)), gap(20)]
}

test "the first interval may start before the smallest Int" {
  low = Int.min_value()
  expect totals(series_of([(low, 5)]), Grid.new(low, low, step: 10)).points == [observed(low, 5)]
}

data TooFew { count: Int }

test "a failure in the caller's function passes through" {
  expect series_of([(1, 5)]).aggregate(Grid.new(10, 10, step: 10), (values, _) => {
    if values.size < 2 { fail TooFew { count: values.size } }
    values[1]
  }) fails TooFew { count: 1 }
}

test "a covering grid counts every observation once" (times: List<Tick>, step: Limit) {
  grid = Grid.covering(times.min() else 0, times.max() else 0, step + 1)
  counts = totals(Series<Int>.new(times.map(time => observed(time, 1))), grid)
  expect counts.points.sum(each => each.reading.value() else 0) == times.size
}

test "aggregate agrees with a filter" (entries: List<Entry>, first: Tick, step: Limit) {
  points = points_of(entries)
  grid = Grid.new(first, 14, step + 1)
  summaries = Series.new(points).aggregate(grid, (values, times) => "{values} at {times}")
  expect summaries.points.map(each => each.time) == grid.times()
  for Point { time: end, reading } in summaries.points {
    inside = points.sorted_by(each => each.time).filter(each => {
      end - grid.step < each.time <= end and each.reading is :observed(_, _)
    })

    if inside.filter_map(each => each.reading.sources()?.last).max() is some(newest) {
      values = inside.map(each => each.reading.value() else panic("it was observed"))
      expect reading == :observed("{values} at {inside.map(each => each.time)}", newest)
    } else {
      expect reading == :missing
    }
  }
}
