// A fill mustn't hide a real observation.
import timealign { Series, gap, observed }
import ./helpers { at, carried, point }

const a = 1
const b = 2

test "a filled gap doesn't win a tie against the observations before it" {
  series = Series<Int>.new([observed(5, a), observed(5, b), gap(5)]).fill(:next, max_age: none)
  expect series.points[2] == point(5, carried(a, 5))
  expect at(series, 5, :previous, none) == :observed(b, 5)
  expect at(series, 6, :previous, none) == carried(b, 5)
}

test "a filled gap doesn't win a tie against the observation after it" {
  series = Series<Int>.new([gap(10), observed(10, b)]).fill(:previous, max_age: none)
  expect at(series, 10, :next, none) == :observed(b, 10)
}
