// Summarizes the observations in each interval of a grid.
import ./grid { Grid }
import ./point { Point }

// One point for each time t of the grid, from the observations stamped after t - step and up to t.
// The points have to be in order of time.
pub fn aggregate<T: Owned + Copy, R: Owned, E>(
  points: [Point<T>],
  grid: Grid,
  summarize: fn([T], [Int]) -> R fails E,
) -> List<Point<R>> fails E {
  var summaries = List<Point<R>>(), values = List<T>(), times = List<Int>(), next = 0
  while next < points.size and i128(points[next].time) <= i128(grid.first) - i128(grid.step) {
    next += 1
  }

  for end in grid.times() {
    values.clear()
    times.clear()
    var newest = Int.min_value()
    while next < points.size and points[next].time <= end {
      // Fills are left out, since the summary will be marked as observed.
      if points[next].reading is :observed(value, at) {
        values.push(value)
        times.push(points[next].time)
        newest = max(newest, at)
      }

      next += 1
    }

    summaries.push(Point {
      time: end,
      reading: if values.is_empty() {
        :missing
      } else {
        :observed(summarize(values, times), newest)
      },
    })
  }

  summaries
}
