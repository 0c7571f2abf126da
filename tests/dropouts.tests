import sim
import tasks
import timealign { Grid, MaxWidth, Method, Position, Reading, Series, gap, observed }
import ./helpers {
  all_methods, between, carried, off_the_clock, point, series_of, straight, thermometer,
}

fn resampled_at(
  series: Series<Int>,
  time: Int,
  method: Method<Int>,
  max_width: MaxWidth?,
) -> Reading<Int> {
  series.resample(Grid.new(time, time, step: 1), method, none, max_width).points[0].reading
}

fn values(series: Series<Int>) -> List<Int?> {
  series.points.map(each => copy each.reading.value())
}

test "a width limit empties the middle of a dropout, which an age limit fills" {
  grid = Grid.new(0, 40, step: 5)
  expect values(thermometer().resample(grid, :interpolate(straight), max_age: 15))
    == [10, 15, 20, none, 30, 35, none, 45, 50]
  expect values(thermometer().resample(grid, :interpolate(straight), max_age: 15, max_width: 15))
    == [10, 15, 20, none, none, none, none, 45, 50]
}

test "a dropout that's exactly as wide as the limit is bridged" {
  grid = Grid.new(15, 30, step: 5)
  bridged = thermometer().resample(grid, :interpolate(straight), max_age: none, max_width: 25)
  expect bridged.points.map(each => each.reading)
    == [25, 30, 35, 40].map(value => between(value, 10, 35))
  expect thermometer().resample(grid, :interpolate(straight), max_age: none, max_width: 24).points
    == [gap(15), gap(20), gap(25), gap(30)]
}

test "only the gaps in short dropouts are filled" {
  known = thermometer().points + [gap(12), gap(33)]
  series = Series.new(known + [gap(5)])
  expect series.fill(:next, max_age: none, max_width: 15)
    == Series.new(known + [point(5, carried(20, 10))])
  expect series.fill(:nearest, max_age: none, max_width: 15)
    == Series.new(known + [point(5, carried(10, 0))])
}

test "beyond the observations, the width runs to the time asked for" {
  expect [5, 30, 55, 80].map(time => resampled_at(thermometer(), time, :previous, 15))
    == [carried(10, 0), :missing, carried(50, 40), :missing]
  expect [-16, -15].map(time => resampled_at(thermometer(), time, :next, 15))
    == [:missing, carried(10, 0)]
}

test "a gap or a fill's own time doesn't end a dropout, and filling keeps a fill that's in one" {
  known = thermometer().points + [gap(15), point(20, carried(20, 10))]
  series = Series.new(known + [gap(10)])
  expect series.fill(:nearest, max_age: none, max_width: each(15, 0))
    == Series.new(known + [point(10, carried(20, 10))])
  expect resampled_at(series, 20, :nearest, 15) == :missing
}

test "a resampled series' dropouts end at its fills' sources" {
  series = off_the_clock()
  expect values(series) == [10, 20, none, 40, none, none, none, none, 90]

  filled = series.fill(:interpolate(straight), max_age: none, max_width: 20)
  expect values(filled) == [10, 20, 30, 40, none, none, none, none, 90]
  expect filled.points[2] == point(20, between(30, 11, 31))
  expect series.fill(:interpolate(straight), max_age: none, max_width: 19) == series
}

test "previous measures a resampled series' dropouts from its fills' sources" {
  filled = off_the_clock().fill(:previous, max_age: none, max_width: 20)
  expect filled.points[2..8].map(each => each.reading)
    == [carried(20, 11), carried(40, 31), carried(40, 31), carried(40, 31), :missing, :missing]
}

test "a fill's source ends a dropout, however far it is from the fill" {
  series = Series<Int>.new([observed(0, 1), gap(5), point(10, carried(2, 100))])
  expect series.fill(:nearest, max_age: none, max_width: 15) == series
  expect series.fill(:previous, max_age: none, max_width: 15).points[1] == point(5, carried(1, 0))
}

test "previous doesn't count a fill's source before the fill's stamp" {
  series = Series.new([observed(0, 1), point(20, carried(2, 9))])
  expect series.resample(Grid.new(12, 20, step: 8), :previous, max_age: none, max_width: 11).points
    == [gap(12), point(20, carried(2, 9))]
}

test "both sources end a dropout, even if their fill is overtaken and too old" {
  series = Series.new([observed(0, 1), observed(30, 2), point(99, between(3, 10, 20))])
  grid = Grid.new(5, 25, step: 10)
  expect values(series.resample(grid, :nearest, max_age: 15, max_width: 10)) == [1, 1, 2]
  expect values(series.resample(grid, :nearest, max_age: 15, max_width: 9)) == [none, none, none]
}

test "an aggregate ends a dropout at its stamp" {
  sums = thermometer().aggregate(Grid.new(0, 48, step: 12), (degrees, _) => degrees.sum())
  expect values(sums) == [10, 20, none, 45, 50]
  expect sums.fill(:next, max_age: none, max_width: 24).points[2] == point(24, carried(45, 35))
  expect sums.fill(:next, max_age: none, max_width: 23) == sums
}

test "previous doesn't reveal how long a dropout will last" {
  so_far = series_of([(0, 10), (10, 20)])
  for series in [so_far, thermometer()] {
    expect [11, 25, 26].map(time => resampled_at(series, time, :previous, 15))
      == [carried(20, 10), carried(20, 10), :missing]
  }
}

test "previous doesn't reveal that a first observation is coming" {
  so_far = Series.new([point(5, carried(1, 4))])
  for series in [so_far, Series.new(so_far.points + [observed(7, 2)])] {
    expect resampled_at(series, 6, :previous, 2) == carried(1, 4)
    expect resampled_at(series, 6, :previous, 1) == :missing
    expect resampled_at(series, 6, :nearest, 15) == carried(1, 4)
  }
}

test "with no observations, the fills' sources are all that a width limit goes by" {
  fills = Series.new([point(5, carried(1, 5))])
  for method in all_methods() {
    expect resampled_at(fills, 5, method, each(0, Int.max_value())) == carried(1, 5)
    expect resampled_at(fills, 5, method, none) == carried(1, 5)
    expect resampled_at(series_of([]), 5, method, 0) == :missing
  }
}

test "a dropout may be wider than an Int can hold" {
  high = Int.max_value()
  expect resampled_at(series_of([(Int.min_value(), 1), (high, 2)]), 1, :next, high) == :missing
  expect resampled_at(series_of([(0, 1), (high, 2)]), 1, :next, high) == carried(2, high)
}

fn size_when_filled(max_age: Int, max_width: Int) -> Int {
  tasks.isolated(() => thermometer().fill(:next, max_age, max_width).points.size)
}

test "a negative width limit is refused as a negative age limit is" {
  sim.allow_panics(2)
  expect MaxWidth.of(-1) is none and MaxWidth.of(0) == 0
  expect size_when_filled(0, 0) == 4
  expect size_when_filled(-1, 0) fails tasks.StopReport { .. }
  expect size_when_filled(0, -1) fails tasks.StopReport { .. }
}

fn refuse(_before: Int, _after: Int, _position: Position) -> Int {
  panic("it's too wide to bridge")
}

test "nothing is interpolated in a dropout that's too wide" {
  expect resampled_at(thermometer(), 20, :interpolate(refuse), 15) == :missing
}
