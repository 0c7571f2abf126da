// On sorted input, no call sorts.
//
// These claims aren't on the public functions, since there they would also be about what a user's
// closure calls.
import ./core/rules
import ./core/sorting { sort_by_time }
import ./timealign { Grid, MaxAge, Method, Point, Series, join }

pub fn cost_of_new(take points: List<Point<Int>>) {
  claim if rules.in_order(old points) { sort_by_time never called }

  _ = Series.new(points)
}

pub fn cost_of_join(times: [Int], series: Series<Int>, method: Method<Int>, max_age: MaxAge?) {
  claim if times.is_sorted() { sort_by_time never called }

  _ = join(times, time => time, series, method, max_age)
}

pub fn cost_of_resample(series: Series<Int>, grid: Grid, method: Method<Int>, max_age: MaxAge?) {
  claim sort_by_time never called

  _ = series.resample(grid, method, max_age)
}

pub fn cost_of_fill(series: Series<Int>, method: Method<Int>, max_age: MaxAge?) {
  claim sort_by_time never called

  _ = series.fill(method, max_age)
}

pub fn cost_of_aggregate(series: Series<Int>, grid: Grid) {
  claim sort_by_time never called

  _ = series.aggregate(grid, (values, _) => values.size)
}
