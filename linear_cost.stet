// On sorted input, no call sorts, and the points that it examines are linear in input plus output.
// Under a width limit, the fills' sources have to be in order too.
//
// Each pass of a search calls can_precede, can_follow or is_later, and each point that's gathered
// for a summary goes through collect_one, so these claims count those calls. They also count calls
// of mark_overtaken, which goes over the whole series. They don't see a loop that calls none of
// them, such as the binary search for where to start, which is left to test/scale.stet.
//
// These claims aren't on the public functions, since there they would also be about what a user's
// closure calls.
import ./core/intervals
import ./core/keyed_rules
import ./core/lookup
import ./core/overtaken
import ./core/rules
import ./core/sorting { sort_by_time }
import ./timealign {
  Column, Grid, KeyedPoint, KeyedSeries, MaxAge, MaxWidth, Method, Point, Series, join, join_keyed,
}

pub fn cost_of_new(take points: List<Point<Int>>) {
  claim if rules.in_order(old points) { sort_by_time never called }

  _ = Series.new(points)
}

pub fn cost_of_join(times: [Int], series: Series<Int>, method: Method<Int>, max_age: MaxAge?) {
  claim if times.is_sorted() { sort_by_time never called }
  claim lookup.can_precede.calls.size <= series.points.size + times.size
  claim lookup.can_follow.calls.size <= series.points.size + times.size
  claim if succeeds { overtaken.mark_overtaken.calls.size <= 1 }

  _ = join(times, time => time, series, method, max_age)
}

// Among observations, a join of one item goes straight to its neighbors, however many there are.
pub fn cost_of_one_item(time: Int, series: Series<Int>, method: Method<Int>, max_age: MaxAge?) {
  spec applies = rules.are_observations(series.points)
  claim if applies { lookup.can_precede.calls.size <= 1 }
  claim if applies { lookup.can_follow.calls.size <= 1 }
  claim if applies { overtaken.mark_overtaken never called }

  _ = join([time], each => each, series, method, max_age)
}

pub fn cost_of_resample(
  series: Series<Int>,
  grid: Grid,
  method: Method<Int>,
  max_age: MaxAge?,
  max_width: MaxWidth?,
) {
  claim if max_width is none or rules.sources_in_order(series.points) { sort_by_time never called }
  claim lookup.can_precede.calls.size <= series.points.size + grid.size
  claim lookup.can_follow.calls.size <= series.points.size + grid.size
  claim if succeeds { overtaken.mark_overtaken.calls.size <= 1 }

  _ = series.resample(grid, method, max_age, max_width)
}

pub fn cost_of_fill(
  series: Series<Int>,
  method: Method<Int>,
  max_age: MaxAge?,
  max_width: MaxWidth?,
) {
  claim if max_width is none or rules.sources_in_order(series.points) { sort_by_time never called }
  claim lookup.can_precede.calls.size <= series.points.size + series.points.size
  claim lookup.can_follow.calls.size <= series.points.size + series.points.size
  claim if succeeds { overtaken.mark_overtaken.calls.size <= 1 }

  _ = series.fill(method, max_age, max_width)
}

pub fn cost_of_aggregate(series: Series<Int>, grid: Grid) {
  claim sort_by_time never called
  claim intervals.is_later.calls.size <= series.points.size + grid.size + 1
  claim intervals.collect_one.calls.size <= series.points.size

  _ = series.aggregate(grid, (values, _) => values.size)
}

// Of the keyed calls' work, these only rule out a sort.
pub fn cost_of_keyed_new(take points: List<KeyedPoint<Int, Int>>) {
  claim if keyed_rules.in_order(old points) { sort_by_time never called }

  _ = KeyedSeries.new(points)
}

pub fn cost_of_keyed_join(
  items: [KeyedPoint<Int, Int>],
  series: KeyedSeries<Int, Int>,
  method: Method<Int>,
  max_age: MaxAge?,
) {
  claim if keyed_rules.in_order(items) { sort_by_time never called }

  _ = join_keyed(items, item => item.key, item => item.point.time, series, method, _ => max_age)
}

pub fn cost_of_keyed_fill_and_resample(
  series: KeyedSeries<Int, Int>,
  grid: Grid,
  method: Method<Int>,
  max_age: MaxAge?,
  max_width: MaxWidth?,
) {
  spec are_sources_in_order = every key: Int {
    rules.sources_in_order(keyed_rules.points_of(series.stream, key))
  }

  claim if max_width is none or are_sources_in_order { sort_by_time never called }

  _ = series.fill(method, _ => max_age, _ => max_width)
  _ = series.resample(grid, method, _ => max_age, _ => max_width)
}

pub fn cost_of_other_keyed_calls(
  series: KeyedSeries<Int, Int>,
  grid: Grid,
  columns: [Column<Int, Int>],
) {
  claim sort_by_time never called

  _ = series.aggregate(grid, (_, values, _) => values.size)
  _ = series.table(grid, columns)
}
