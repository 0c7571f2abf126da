// Answers that follow from the rules, but that could surprise a user. README.md warns of each.
import sim
import tasks
import timealign { Grid, Series, gap, observed }
import ./helpers { at, between, carried, point, series_of, straight, thermometer }

fn rainfall() -> Series<Int> { series_of([(1, 1), (10, 2), (14, 4), (25, 8)]) }

fn summed(series: Series<Int>, grid: Grid) -> Series<Int> {
  series.aggregate(grid, (values, _) => values.sum())
}

fn sums(series: Series<Int>, grid: Grid) -> List<Int?> {
  summed(series, grid).points.map(each => copy each.reading.value())
}

test "a join bridges a dropout that a width limit left empty" {
  regular = thermometer()
    .resample(Grid.new(0, 40, step: 5), :interpolate(straight), max_age: none, max_width: 15)
  expect regular.points[6] == gap(30)
  expect at(regular, 30, :interpolate(straight), none) == between(40, 10, 35)
}

test "nearest and interpolation use a fill at its own time" {
  series = Series<Int>.new([observed(0, 0), gap(90), observed(100, 100)])
  expect at(series, 94, :nearest, none) == carried(100, 100)
  expect at(series, 95, :interpolate(straight), none) == between(95, 0, 100)

  filled = series.fill(:previous, max_age: none)
  expect at(filled, 94, :nearest, none) == carried(0, 0)
  expect at(filled, 95, :interpolate(straight), none) == between(50, 0, 100)
}

test "a correction at the same timestamp only counts from that time on" {
  series = series_of([(0, 0), (10, 999), (10, 10)])
  expect at(series, 10, :nearest, none) == :observed(10, 10)
  expect at(series, 10, :interpolate(straight), none) == :observed(10, 10)
  expect at(series, 9, :nearest, none) == carried(999, 10)
  expect at(series, 9, :next, none) == carried(999, 10)
  expect at(series, 9, :interpolate(straight), none) == between(899, 0, 10)
}

test "merging a series with its own resampling counts an observation on the grid twice" {
  grid = Grid.new(10, 30, step: 10)
  regular = rainfall().resample(grid, :previous, max_age: none)
  expect sums(rainfall(), grid) == [3, 4, 8]
  expect sums(Series.new(rainfall().points + regular.points), grid) == [5, 4, 8]
}

test "totals leave out what's beyond the grid, and what has become a fill" {
  expect sums(rainfall(), Grid.new(0, 25, step: 10)) == [none, 3, 4]
  expect sums(rainfall(), Grid.covering(0, 25, step: 10)) == [none, 3, 4, 8]

  grid = Grid.new(10, 30, step: 10)
  expect sums(rainfall().resample(grid, :previous, max_age: none), grid) == [2, none, none]
}

test "aggregating twice moves observations if the steps don't nest" {
  grid = Grid.new(15, 30, step: 15)
  expect summed(rainfall(), grid).points
    == [point(15, :observed(7, 14)), point(30, :observed(8, 25))]
  expect summed(summed(rainfall(), Grid.new(10, 30, step: 10)), grid).points
    == [point(15, :observed(3, 10)), point(30, :observed(12, 25))]
}

fn shifted(shift: Int) -> Series<Int> {
  Series.new(rainfall().points.map(each => point(each.time + shift, each.reading)))
}

test "shifting a point's time doesn't shift when it was observed" {
  expect at(shifted(3600), 3610, :previous, none) == :observed(2, 10)
  expect at(shifted(3600), 3610, :previous, 60) == :missing

  sim.allow_panics(1)
  expect tasks.isolated(() => shifted(-3600).points.size) fails tasks.StopReport { .. }
}
