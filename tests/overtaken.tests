// A fill mustn't hide a real observation.
import timealign { Grid, Point, Series, Sources, gap, linear, observed }
import ./helpers { at, carried, point, series_of, straight }

const a = 1
const b = 2
const c = 3

test "a filled gap doesn't win a tie against the observations before it" {
  series = Series<Int>.new([observed(5, a), observed(5, b), gap(5)]).fill(:next, max_age: none)
  expect series.points[2] == point(5, carried(a, 5))
  expect at(series, 5, :previous, none) == :observed(b, 5)
  expect at(series, 6, :previous, none) == carried(b, 5)
}

test "a filled gap doesn't win a tie against the observation after it" {
  series = Series<Int>.new([gap(10), observed(10, b)]).fill(:previous, max_age: none)
  expect at(series, 10, :next, none) == :observed(b, 10)
}

// A is observed at 20 and resampled up to 80, and then B arrives late.
fn fills_then_late_reading() -> List<Point<Int>> {
  regular = series_of([(20, a)]).resample(Grid.new(20, 80, step: 20), :previous, max_age: none)
  regular.points + [observed(55, b)]
}

test "previous gives a late reading, and not the older fills after it" {
  series = Series.new(fills_then_late_reading())
  expect at(series, 41, :previous, none) == carried(a, 20)
  expect at(series, 61, :previous, none) == carried(b, 55)
  expect at(series, 85, :previous, none) == carried(b, 55)
  expect at(series, 61, :previous, 10) == carried(b, 55)
  expect at(series, 85, :previous, 10) == :missing
}

test "nearest gives a late reading, even at an older fill's own time" {
  series = Series.new(fills_then_late_reading())
  expect at(series, 44, :nearest, none) == carried(a, 20)
  expect at(series, 58, :nearest, none) == carried(b, 55)
  expect at(series, 60, :nearest, none) == carried(b, 55)
}

test "filling again uses a late reading, and leaves the older fills alone" {
  series = Series.new(fills_then_late_reading() + [gap(70)]).fill(:previous, max_age: none)
  expect series.points == [
    observed(20, a),
    point(40, carried(a, 20)),
    observed(55, b),
    point(60, carried(a, 20)),
    point(70, carried(b, 55)),
    point(80, carried(a, 20)),
  ]
}

test "next gives a late reading, and not the fills before it from further ahead" {
  filled = Series<Int>.new([gap(10), gap(30), observed(50, c)]).fill(:next, max_age: none)
  series = Series.new(filled.points + [observed(20, b)])
  expect at(series, 5, :next, none) == carried(b, 20)
  expect at(series, 25, :next, none) == carried(c, 50)
}

test "interpolation runs to a late reading, and not across it" {
  filled = Series<F64>.new([observed(0, 0.0), gap(10), observed(40, 40.0)])
    .fill(:interpolate(linear), max_age: none)
  expect filled.points[1].reading == :filled(10.0, Sources { first: 0, last: 40 })

  series = Series.new(filled.points + [observed(20, 100.0)])
  again = series.resample(Grid.new(10, 10, step: 1), :interpolate(linear), max_age: none)
  expect again.points[0].reading == :filled(50.0, Sources { first: 0, last: 20 })
}

test "a late aggregate overtakes the fills from an older one" {
  filled =
    Series<Int>.new([point(10, :observed(a, 7)), gap(20), gap(30)]).fill(:previous, max_age: none)
  expect at(filled, 30, :previous, none) == carried(a, 7)

  series = Series.new(filled.points + [point(20, :observed(b, 18))])
  expect at(series, 20, :previous, none) == :observed(b, 18)
  expect at(series, 30, :previous, none) == carried(b, 18)
  expect at(series, 30, :previous, 11) == :missing
}

test "an overtaken fill doesn't serve even when nothing else does" {
  series = Series.new(fills_then_late_reading())
  expect at(series, 56, :next, none) == :missing
  expect at(series, 80, :next, none) == :missing
  expect at(series, 80, :interpolate(straight), none) == :missing
}

test "an aggregate that's stamped before a fill overtakes it by when it was observed" {
  for (newest, expected) in [(8, carried(a, 8)), (9, carried(b, 9))] {
    series = Series<Int>.new([point(10, :observed(b, newest)), point(20, carried(a, 8))])
    expect at(series, 20, :previous, none) == expected
  }
}

test "one fill never overtakes another" {
  series = Series<Int>.new([point(56, carried(b, 55)), point(60, carried(a, 20))])
  expect at(series, 61, :previous, none) == carried(a, 20)
}
