// Finds the times that a width limit leaves empty. A dropout is the time strictly between two
// neighboring observations, and an aggregate counts as one at its stamp.
import ../timealign { Series }
import ./rules

// The widest that a dropout may be and still be bridged, in the same unit as the times.
pub type MaxWidth = Int where it >= 0

// For each time, whether it's in a dropout that's wider than `max_width`.
pub fn mark_too_wide<T: Owned>(
  series: Series<T>,
  times: [Int],
  looks_backward: Bool,
  max_width: MaxWidth,
) -> List<Bool> {
  require times.is_sorted()
  claim result.size == times.size
  claim every k, time in times {
    result[k] == rules.is_too_wide(series.points, time, looks_backward, max_width)
  }

  stamps = observation_stamps(series)
  var marks = List.filled(times.size, false), passed = 0
  for k, time in times {
    // The times that are done have their marks, and no stamp that was passed is after the next.
    invariant every j in 0..k {
      marks[j] == rules.is_too_wide(series.points, times[j], looks_backward, max_width)
    }

    invariant if k < times.size {
      every i in 0..passed { stamps[i] <= times[k] }
    }

    while passed < stamps.size and stamps[passed] <= time { passed += 1 }

    // Looking backward mustn't reveal when the dropout will end, or whether it will.
    end = if looks_backward { none } else { stamps.get(passed) }
    marks[k] = is_wider(stamps.get(passed - 1), time, end, max_width)
  }

  marks
}

// The times of the observations and aggregates, in order.
fn observation_stamps<T: Owned>(series: Series<T>) -> List<Int> {
  claim every j in 0..result.size {
    every i in 0..j { result[i] <= result[j] }
  }

  claim every point in series.points {
    if point.reading is :observed(_, _) { result.has(point.time) }
  }

  claim every stamp in result {
    any point in series.points { point.reading is :observed(_, _) and point.time == stamp }
  }

  var stamps = List<Int>()
  for point in series.points {
    if point.reading is :observed(_, _) { stamps.push(point.time) }
  }

  stamps
}

// `start` is the last observation at or before the time, and `end` is the first after it.
fn is_wider(start: Int?, time: Int, end: Int?, max_width: MaxWidth) -> Bool {
  if start is none and end is none { return true }
  start != time and i128(end else time) - i128(start else time) > max_width
}
