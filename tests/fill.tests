import timealign { MaxAge, MaxWidth, Reading, Series, gap, observed }
import ./helpers { all_methods, between, carried, point, straight }
import ./model { Entry, Limit, Tick, filled, points_of }

fn with_gaps() -> Series<Int> {
  Series.new([observed(0, 0), gap(1), gap(2), gap(3), observed(4, 40)])
}

fn middle(series: Series<Int>) -> List<Reading<Int>> {
  series.points[1..4].map(each => each.reading)
}

test "each method fills the gaps that are within its limit" {
  series = with_gaps()
  expect middle(series.fill(:previous, max_age: 2)) == [carried(0, 0), carried(0, 0), :missing]
  expect middle(series.fill(:next, max_age: 2)) == [:missing, carried(40, 4), carried(40, 4)]
  expect middle(series.fill(:nearest, max_age: 1)) == [carried(0, 0), :missing, carried(40, 4)]
  expect middle(series.fill(:interpolate(straight), max_age: 2))
    == [:missing, between(20, 0, 4), :missing]
}

test "a second fill doesn't restart the clock" {
  once = with_gaps().fill(:previous, max_age: 1)
  expect middle(once.fill(:previous, max_age: 1)) == [carried(0, 0), :missing, :missing]
  expect middle(once.fill(:previous, max_age: 2)) == [carried(0, 0), carried(0, 0), :missing]
}

test "a tighter limit doesn't take away earlier fills" {
  once = with_gaps().fill(:previous, max_age: none)
  expect once.fill(:next, max_age: 0).points == once.points
}

test "a gap at the time of an observation is marked as filled" {
  series = Series<Int>.new([observed(5, 1), gap(5)])
  expect series.fill(:previous, max_age: 0).points == [observed(5, 1), point(5, carried(1, 5))]
}

test "filling observations twice is the same as once" (samples: List<(Tick, Bool)>, limit: Limit) {
  series = Series<Int>.new(samples.map(((time, is_gap)) => if is_gap {
    gap(time)
  } else {
    observed(time, 100 * time)
  }))

  for method in all_methods() {
    once = series.fill(method, limit)
    expect once.fill(method, limit).points == once.points
  }
}

test "fill agrees with the model, without a width limit and with one" (
  entries: List<Entry>,
  age: Limit?,
  width: Limit?,
) {
  points = points_of(entries)
  series = Series.new(points)
  max_age: MaxAge? = age
  max_width: MaxWidth? = width
  for method in all_methods() {
    expect series.fill(method, max_age).points == filled(points, method, max_age, none)
    expect series.fill(method, max_age, max_width).points
      == filled(points, method, max_age, max_width)
  }
}
