// On sorted input, the work of each call is linear in its input plus its output. A step is about
// one pass of a loop. These use Ints, since copying a larger value takes longer.
// Interpolation is left out, since a stored function may take any number of steps.
import cost
import ./core/rules
import ./timealign { Grid, Joined, MaxAge, Method, Point, Series, join }

pub fn build(take points: List<Point<Int>>) -> Series<Int> {
  proved require rules.in_order(points)
  claim cost.steps() <= 40 * (old points.size + 1)

  Series.new(points)
}

pub fn join_sorted(
  times: [Int],
  series: Series<Int>,
  method: Method<Int>,
  max_age: MaxAge?,
) -> List<Joined<Int, Int>> {
  proved require rules.ascending(times), method is not :interpolate(_)
  claim cost.steps() <= 40 * (times.size + series.points.size + 1)

  join(times, time => time, series, method, max_age)
}

pub fn resample(
  series: Series<Int>,
  grid: Grid,
  method: Method<Int>,
  max_age: MaxAge?,
) -> Series<Int> {
  proved require method is not :interpolate(_)
  claim cost.steps() <= 40 * (series.points.size + grid.size + 1)

  series.resample(grid, method, max_age)
}

pub fn fill(series: Series<Int>, method: Method<Int>, max_age: MaxAge?) -> Series<Int> {
  proved require method is not :interpolate(_)
  claim cost.steps() <= 40 * (series.points.size + 1)

  series.fill(method, max_age)
}

pub fn aggregate(series: Series<Int>, grid: Grid) -> Series<Int> {
  claim cost.steps() <= 40 * (series.points.size + grid.size + 1)

  series.aggregate(grid, (values, _) => values.size)
}
