// Finds the times that a width limit leaves empty. A dropout is the time strictly between two
// neighboring ends, which are the stamps of firsthand points and the sources of fills.
import ../timealign { Series }
import ./point { Point, Sources }
import ./rules
import ./sorting

// The widest that a dropout may be and still be bridged, in the same unit as the times.
pub type MaxWidth = Int where it >= 0

// For each time, whether it's in a dropout that's wider than `max_width`.
pub fn mark_too_wide<T: Owned>(
  series: Series<T>,
  times: [Int],
  looks_backward: Bool,
  max_width: MaxWidth,
) -> List<Bool> {
  require times.is_sorted()
  claim result.size == times.size
  claim every k, time in times {
    result[k] == rules.is_too_wide(series.points, time, looks_backward, max_width)
  }

  claim if rules.sources_in_order(series.points) { sorting.sort_by_time never called }

  ends = ends_of(series, looks_backward)
  var marks = List.filled(times.size, false), passed = 0, start: Int? = none
  for k, time in times {
    // The times that are done have their marks, and no end that was passed is due after the next.
    invariant every j in 0..k {
      marks[j] == rules.is_too_wide(series.points, times[j], looks_backward, max_width)
    }

    invariant passed <= ends.size and is_latest(start, ends, passed)
    invariant if k < times.size {
      every i in 0..passed { ends[i].due <= times[k] }
    }

    while passed < ends.size and ends[passed].due <= time {
      start = max(ends[passed].time, start else ends[passed].time)
      passed += 1
    }

    // Looking backward mustn't reveal when the dropout will end, or whether it will.
    end = if looks_backward { none } else { ends.get(passed)?.time }
    prove start == rules.dropout_start(series.points, time, looks_backward)
    prove looks_backward or end == rules.dropout_end(series.points, time)
    marks[k] = is_wider(start, time, end, max_width)
  }

  marks
}

// A dropout ends at `time`, and the next one may start there for any time from `due` on.
data End { time: Int, due: Int }

// Looking backward can't know of a fill's source until the fill is stamped.
fn end_at(time: Int, stamp: Int, looks_backward: Bool) -> End {
  End { time, due: if looks_backward { max(time, stamp) } else { time } }
}

spec fn in_order(ends: [End]) -> Bool {
  every j in 0..ends.size {
    every i in 0..j { ends[i].due <= ends[j].due }
  }
}

// Whether `latest` is the latest time of the first `count` ends, or none if there are none.
spec fn is_latest(latest: Int?, ends: [End], count: Int) -> Bool {
  time = latest else return count == 0
  count <= ends.size
    and (every i in 0..count { ends[i].time <= time })
    and (any i in 0..count { ends[i].time == time })
}

// The first and the last of a point's ends, which are the same unless it was interpolated.
spec fn own_ends<T: Owned>(point: Point<T>, looks_backward: Bool) -> (End, End)? {
  match point.reading {
    :observed(_, _) =>
      (end_at(point.time, point.time, false), end_at(point.time, point.time, false))
    :filled(_, sources) => (
      end_at(sources.first, point.time, looks_backward),
      end_at(sources.last, point.time, looks_backward),
    )
    :missing => none
  }
}

spec fn is_from<T: Owned>(end: End, points: [Point<T>], looks_backward: Bool) -> Bool {
  any point in points {
    own_ends(point, looks_backward) is some((a, b)) and (end == a or end == b)
  }
}

// All of the series' ends, in the order that they're due.
fn ends_of<T: Owned>(series: Series<T>, looks_backward: Bool) -> List<End> {
  claim in_order(result)
  claim every end in result { is_from(end, series.points, looks_backward) }
  claim every point in series.points {
    if own_ends(point, looks_backward) is some((a, b)) { result.has(a) and result.has(b) }
  }

  claim if rules.sources_in_order(series.points) { sorting.sort_by_time never called }

  // Each kind is usually in order even when they aren't together, so they're gathered apart.
  var stamps = List<End>(), firsts = List<End>(), lasts = List<End>()
  for done, point in series.points {
    // The points that have been passed have their ends in the lists.
    invariant every i in 0..done {
      if own_ends(series.points[i], looks_backward) is some((a, b)) {
        (stamps.has(a) or firsts.has(a)) and (b == a or lasts.has(b))
      }
    }

    // The lists hold nothing else.
    invariant (every end in stamps { is_from(end, series.points, looks_backward) })
      and (every end in firsts { is_from(end, series.points, looks_backward) })
      and (every end in lasts { is_from(end, series.points, looks_backward) })

    // If the sources are in order, no fill that's left has an earlier one.
    invariant if rules.sources_in_order(series.points) {
      in_order(firsts) and in_order(lasts) and every i in done..series.points.size {
        if series.points[i].reading is :filled(_, sources) {
          (every end in firsts {
            end.due <= end_at(sources.first, series.points[i].time, looks_backward).due
          })
            and (every end in lasts {
              end.due <= end_at(sources.last, series.points[i].time, looks_backward).due
            })
        }
      }
    }

    match point.reading {
      :observed(_, _) => stamps.push(End { time: point.time, due: point.time })
      :filled(_, Sources { first, last }) => {
        firsts.push(end_at(first, point.time, looks_backward))
        if last > first { lasts.push(end_at(last, point.time, looks_backward)) }
      }
      :missing => {}
    }
  }

  merge(stamps, merge(ordered(firsts), ordered(lasts)))
}

fn ordered(take ends: List<End>) -> List<End> {
  claim in_order(result) and is_permutation(result, old ends)
  claim if in_order(old ends) { sorting.sort_by_time never called }

  var sorted = ends
  if not sorted.is_sorted_by(end => end.due) { sorting.sort_by_time(edit sorted, end => end.due) }
  sorted
}

// Puts two lists that are each in order into one, without a sort.
fn merge(take a: List<End>, take b: List<End>) -> List<End> {
  claim if in_order(old a) and in_order(old b) { in_order(result) }
  claim is_permutation(result, old a + old b)

  if b.is_empty() { return a }
  if a.is_empty() { return b }

  var merged = List<End>(), i = 0, j = 0
  merged.reserve(a.size + b.size)
  while i < a.size or j < b.size {
    invariant i <= a.size and j <= b.size and is_permutation(merged, a[..i] + b[..j])

    if j == b.size or (i < a.size and a[i].due <= b[j].due) {
      merged.push(a[i])
      i += 1
    } else {
      merged.push(b[j])
      j += 1
    }
  }

  merged
}

// `start` is the last end at or before the time, and `end` is the first after it.
fn is_wider(start: Int?, time: Int, end: Int?, max_width: MaxWidth) -> Bool {
  if start is none and end is none { return true }
  start != time and i128(end else time) - i128(start else time) > max_width
}
