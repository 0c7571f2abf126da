// Summarizes the firsthand points in each interval of a grid.
import ./grid { Grid }
import ./point { Point, is_in_order }
import ./rules

// One point for each time t of the grid, from those that are stamped after t - step and up to t.
pub fn aggregate<T: Owned + Copy, R: Owned, E>(
  points: [Point<T>],
  grid: Grid,
  summarize: fn([T], [Int]) -> R fails E,
) -> List<Point<R>> fails E {
  require is_in_order(points)
  claim if succeeds { result.size == grid.size }
  claim if succeeds {
    every k, each in result {
      each.time == grid.first + k * grid.step
        and rules.marks_summary(
          each.reading,
          rules.inside(points, each.time - grid.step, each.time),
        )
    }
  }

  claim if succeeds {
    every each in result {
      inside = rules.inside(points, each.time - grid.step, each.time)
      if each.reading is :observed(summary, _) {
        if summarize(rules.values_of(inside), rules.times_of(inside)) returns expected {
          identical(summary, expected)
        }
      }
    }
  }

  claim is_later.calls.size <= points.size + grid.size + 1 except [summarize]
  claim collect_one.calls.size <= points.size except [summarize]

  var summaries = List<Point<R>>(), values = List<T>(), times = List<Int>()
  var start = skip_through(points, 0, i128(grid.first) - i128(grid.step))
  for k, end in grid.times() {
    invariant summaries.size == k and 0 <= start <= points.size
    invariant is_later.calls.size <= start + k + 1 and collect_one.calls.size <= start
    invariant every i in 0..points.size {
      (i < start) == (points[i].time <= grid.first + (k - 1) * grid.step)
    }

    stop = skip_through(points, start, i128(end))
    proof only_the_slice_is_inside(points, start, stop, end - grid.step, end)
    newest = collect(points[start..stop], edit values, edit times)
    summaries.push(
      if newest is some(at) {
        stamp(summarize(values, times), at, end)
      } else {
        Point { time: end, reading: :missing }
      }
    )

    start = stop
  }

  summaries
}

fn stamp<R: Owned>(take summary: R, newest: Int, end: Int) -> Point<R> {
  require newest <= end

  Point { time: end, reading: :observed(summary, newest) }
}

// The position of the first point from `start` on that's later than `time`.
fn skip_through<T: Owned>(points: [Point<T>], start: Size, time: i128) -> Size {
  require start <= points.size
  claim start <= result <= points.size
  claim every i in start..result { points[i].time <= time }
  claim result == points.size or points[result].time > time
  claim is_later.calls.size <= points.size - start + 1
  claim if succeeds { is_later.calls.size <= result - start + 1 }

  var at = start
  while at < points.size and not is_later(points[at], time) { at += 1 }
  at
}

fn is_later<T: Owned>(point: Point<T>, time: i128) -> Bool { i128(point.time) > time }

// Replaces the two lists with the firsthand points' values and times, and returns when the newest
// was observed. Fills are left out, since the summary will be marked as observed.
fn collect<T: Owned + Copy>(
  points: [Point<T>],
  edit values: List<T>,
  edit times: List<Int>,
) -> Int? {
  spec kept = firsthand(points)
  claim identical(values, rules.values_of(kept)) and times == rules.times_of(kept)
  claim rules.is_newest(result, kept)
  claim collect_one.calls.size <= points.size

  values.clear()
  times.clear()
  var newest: Int? = none
  for done, point in points {
    spec so_far = firsthand(points[..done])

    // The lists hold the firsthand points that have been passed, and `newest` dates them.
    invariant identical(values, rules.values_of(so_far)) and times == rules.times_of(so_far)
    invariant rules.is_newest(newest, so_far)

    if collect_one(point, edit values, edit times) is some(at) { newest = max(newest else at, at) }
  }

  newest
}

// Adds the point to the two lists if it's firsthand, and returns when it was observed.
fn collect_one<T: Owned + Copy>(
  point: Point<T>,
  edit values: List<T>,
  edit times: List<Int>,
) -> Int? {
  :observed(value, at) = point.reading else return none
  values.push(value)
  times.push(point.time)
  at
}

spec fn firsthand<T: Owned + Copy>(points: [Point<T>]) -> [Point<T>] {
  points.filter(point => rules.is_firsthand(point))
}

proof fn only_the_slice_is_inside<T: Owned + Copy>(
  points: [Point<T>],
  start: Int,
  stop: Int,
  from_time: Int,
  to_time: Int,
) {
  require 0 <= start <= stop <= points.size
  require every i in 0..points.size {
    (start <= i < stop) == (from_time < points[i].time <= to_time)
  }

  claim identical(rules.inside(points, from_time, to_time), firsthand(points[start..stop]))

  if points.size > 0 {
    last = points.size - 1
    only_the_slice_is_inside(points[..last], min(start, last), min(stop, last), from_time, to_time)
  }
}
