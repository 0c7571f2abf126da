import timealign { Grid, MaxAge, Series, gap, observed }
import ./helpers { all_methods, at, between, carried, point, series_of, straight }
import ./model { Entry, Limit, Tick, points_of, reading_at }

test "each grid time is marked observed, filled or missing" {
  series = series_of([(10, 1), (17, 2)])
  expect series.resample(Grid.new(0, 30, step: 10), :previous, max_age: 5).points
    == [gap(0), observed(10, 1), point(20, carried(2, 17)), gap(30)]
}

test "resampling doesn't make a value fresh" {
  regular = series_of([(2, 1)]).resample(Grid.new(10, 10, step: 10), :previous, max_age: 10)
  expect at(regular, 12, :previous, 10) == carried(1, 2)
  expect at(regular, 13, :previous, 10) == :missing
}

test "an interpolated grid can be joined by nearest, but doesn't leak into previous" {
  series = series_of([(0, 0), (30, 300)])
  regular = series.resample(Grid.new(0, 30, step: 10), :interpolate(straight), max_age: none)
  expect at(regular, 19, :nearest, none) == between(200, 0, 30)
  expect at(regular, 20, :previous, none) == carried(0, 0)
}

test "resample agrees with the model" (
  entries: List<Entry>,
  first: Tick,
  step: Limit,
  limit: Limit?,
) {
  points = points_of(entries)
  max_age: MaxAge? = limit
  grid = Grid.new(first, 14, step + 1)
  for method in all_methods() {
    expect Series.new(points).resample(grid, method, max_age).points
      == grid.times().map(time => point(time, reading_at(points, time, method, max_age)))
  }
}
