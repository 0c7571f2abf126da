import timealign { Grid, MaxAge, MaxWidth, Series, gap, observed }
import ./helpers { all_methods, at, between, carried, point, series_of, straight }
import ./model { Entry, Limit, Tick, points_of, resampled }

test "each grid time is marked observed, filled or missing" {
  series = series_of([(10, 1), (17, 2)])
  expect series.resample(Grid.new(0, 30, step: 10), :previous, max_age: 5).points
    == [gap(0), observed(10, 1), point(20, carried(2, 17)), gap(30)]
}

test "resampling doesn't make a value fresh" {
  regular = series_of([(2, 1)]).resample(Grid.new(10, 10, step: 10), :previous, max_age: 10)
  expect at(regular, 12, :previous, 10) == carried(1, 2)
  expect at(regular, 13, :previous, 10) == :missing
}

test "an interpolated grid can be joined by nearest, but doesn't leak into previous" {
  series = series_of([(0, 0), (30, 300)])
  regular = series.resample(Grid.new(0, 30, step: 10), :interpolate(straight), max_age: none)
  expect at(regular, 19, :nearest, none) == between(200, 0, 30)
  expect at(regular, 20, :previous, none) == carried(0, 0)
}

test "resample agrees with the model, without a width limit and with one" (
  entries: List<Entry>,
  first: Tick,
  step: Limit,
  age: Limit?,
  width: Limit?,
) {
  points = points_of(entries)
  series = Series.new(points)
  max_age: MaxAge? = age
  max_width: MaxWidth? = width

  // The second grid can start before the earliest tick.
  for grid in [Grid.new(first, 14, step + 1), Grid.new(first - 2, 14, step + 1)] {
    for method in all_methods() {
      expect series.resample(grid, method, max_age).points
        == resampled(points, grid, method, max_age, none)
      expect series.resample(grid, method, max_age, max_width).points
        == resampled(points, grid, method, max_age, max_width)
    }
  }
}
