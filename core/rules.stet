// The right answer to a lookup, written to be read and never run. The claims compare the real code
// with this, so it calls none of that code. Start from `reading_at`.
//
// A lookup finds a point on one or both sides of the time asked for. Two distances govern that:
// - `limit` is the age limit, which is how far from the time a value's sources may be.
// - `reach` is how far a fill's sources may be on the other side of the time from the fill. It's 0
//   for :previous and :next, which only use values from their own side. For :nearest and
//   :interpolate it's the limit.
//
// A search passes over a point that's out of reach, and goes on to the next. If the point that it
// stops at is beyond the limit, that side has no value.
import ./lookup { Method, Position }
import ./point { Point, Reading, Sources }

pub spec fn in_order<T: Owned>(points: [Point<T>]) -> Bool {
  every j in 0..points.size {
    every i in 0..j { points[i].time <= points[j].time }
  }
}

pub spec fn is_observation<T: Owned>(point: Point<T>) -> Bool {
  point.reading is :observed(_, at) and at == point.time
}

// Whether the point is an observation or an aggregate.
pub spec fn is_firsthand<T: Owned>(point: Point<T>) -> Bool { point.reading is :observed(_, _) }

pub spec fn are_observations<T: Owned>(points: [Point<T>]) -> Bool {
  every point in points { is_observation(point) }
}

// Whether there's a value, and all that it came from was observed at or after `earliest`.
pub spec fn comes_since<T: Owned>(reading: Reading<T>, earliest: Int) -> Bool {
  match reading {
    :observed(_, at) => at >= earliest
    :filled(_, sources) => sources.first >= earliest
    :missing => false
  }
}

// Whether there's a value, and all that it came from was observed at or before `latest`.
pub spec fn comes_by<T: Owned>(reading: Reading<T>, latest: Int) -> Bool {
  match reading {
    :observed(_, at) => at <= latest
    :filled(_, sources) => sources.last <= latest
    :missing => false
  }
}

// Whether there's a value, and none of its sources is more than `limit` from the time.
pub spec fn is_within<T: Owned>(reading: Reading<T>, time: Int, limit: Int) -> Bool {
  comes_since(reading, time - limit) and comes_by(reading, time + limit)
}

// Whether `other` overtakes a fill at `time`, which any firsthand point may.
pub spec fn overtakes_fill<T: Owned>(other: Point<T>, time: Int, sources: Sources) -> Bool {
  :observed(_, at) = other.reading else return false
  other.time == time
    or (other.time < time and at > sources.first)
    or (time < other.time < sources.last)
}

// Whether `other` overtakes an aggregate, which only an observation may.
pub spec fn overtakes_aggregate<T: Owned>(other: Point<T>, stamp: Int, newest: Int) -> Bool {
  is_observation(other) and newest < other.time <= stamp
}

// Nothing overtakes an observation, since there's no room between its `newest` and its stamp.
pub spec fn overtakes<T: Owned>(other: Point<T>, point: Point<T>) -> Bool {
  match point.reading {
    :observed(_, newest) => overtakes_aggregate(other, point.time, newest)
    :filled(_, sources) => overtakes_fill(other, point.time, sources)
    :missing => false
  }
}

pub spec fn is_overtaken<T: Owned>(points: [Point<T>], point: Point<T>) -> Bool {
  opaque

  any other in points { overtakes(other, point) }
}

// Whether a search for the point before `time` can stop here. The point is stamped by then, has a
// value from no more than `reach` after then, and isn't overtaken.
pub spec fn precedes<T: Owned>(points: [Point<T>], point: Point<T>, time: Int, reach: Int) -> Bool {
  point.time <= time and comes_by(point.reading, time + reach) and not is_overtaken(points, point)
}

// The same for the point after `time`. An aggregate is stamped after its observations, so it may
// have been observed up to `limit` before the time, and `reach` is only for fills.
pub spec fn follows<T: Owned>(
  points: [Point<T>],
  point: Point<T>,
  time: Int,
  reach: Int,
  limit: Int,
) -> Bool {
  earliest = if point.reading is :filled(_, _) { time - reach } else { time - limit }
  point.time >= time and comes_since(point.reading, earliest) and not is_overtaken(points, point)
}

// The position of the last point that precedes `time`, or none if its value is beyond the limit.
pub spec fn before<T: Owned>(points: [Point<T>], time: Int, reach: Int, limit: Int) -> Int? {
  at = try points.find_last_where(point => precedes(points, point, time, reach))
  if is_within(points[at].reading, time, limit) { at } else { none }
}

// The position of the first point that follows `time`, or none if its value is beyond the limit.
pub spec fn after<T: Owned>(points: [Point<T>], time: Int, reach: Int, limit: Int) -> Int? {
  at = try points.find_where(point => follows(points, point, time, reach, limit))
  if is_within(points[at].reading, time, limit) { at } else { none }
}

// The same value as a fill, from the same sources.
pub spec fn marked_filled<T: Owned + Copy>(reading: Reading<T>) -> Reading<T> {
  match reading {
    :observed(value, at) => :filled(value, Sources { first: at, last: at })
    else => reading
  }
}

// The point's value as the answer for `time`. It's a fill unless that's the point's own time.
pub spec fn moved<T: Owned + Copy>(point: Point<T>, time: Int) -> Reading<T> {
  if point.time == time { point.reading } else { marked_filled(point.reading) }
}

// The value for `time` that's interpolated between two points, with sources that span theirs. If
// either point is at that very time, its reading is used as it is.
pub spec fn blended<T: Owned + Copy>(
  earlier: Point<T>,
  later: Point<T>,
  time: Int,
  blend: fn(T, T, Position) -> T,
) -> Reading<T> {
  if earlier.time >= time { return earlier.reading }
  if later.time <= time { return later.reading }
  :filled(a, left) = marked_filled(earlier.reading) else return :missing
  :filled(b, right) = marked_filled(later.reading) else return :missing
  value = blend(a, b, Position { before: earlier.time, time, after: later.time })
  :filled(value, Sources { first: min(left.first, right.first), last: max(left.last, right.last) })
}

// What the method gives for `time` under the age limit. The points are in order of time.
pub spec fn reading_at<T: Owned + Copy>(
  points: [Point<T>],
  time: Int,
  method: Method<T>,
  max_age: Int?,
) -> Reading<T> {
  opaque

  // No two times are 2^64 apart, so that's the same as no limit.
  limit = max_age else (1 << 64)
  sides = (before(points, time, reach: limit, limit), after(points, time, reach: limit, limit))
  match method {
    :previous => if before(points, time, reach: 0, limit) is some(i) {
      moved(points[i], time)
    } else {
      :missing
    }
    :next => if after(points, time, reach: 0, limit) is some(j) {
      moved(points[j], time)
    } else {
      :missing
    }
    :nearest => match sides {
      (some(i), some(j)) =>
        moved(points[if points[j].time - time < time - points[i].time { j } else { i }], time)
      (some(i), none) | (none, some(i)) => moved(points[i], time)
      (none, none) => :missing
    }
    :interpolate(blend) => match sides {
      (some(i), some(j)) => blended(points[i], points[j], time, blend)
      (some(i), none) | (none, some(i)) => if points[i].time == time {
        points[i].reading
      } else {
        :missing
      }
      (none, none) => :missing
    }
  }
}

// The last time up to `time` at which the point ends a dropout. A firsthand point ends one at its
// stamp, and a fill at each of its sources. Looking backward knows of no later point.
pub spec fn end_by<T: Owned>(point: Point<T>, time: Int, looks_backward: Bool) -> Int? {
  if looks_backward and point.time > time { return none }
  match point.reading {
    :observed(_, _) if point.time <= time => point.time
    :filled(_, sources) if sources.last <= time => sources.last
    :filled(_, sources) if sources.first <= time => sources.first
    else => none
  }
}

// The first time after `time` at which the point ends a dropout.
pub spec fn end_after<T: Owned>(point: Point<T>, time: Int) -> Int? {
  match point.reading {
    :observed(_, _) if point.time > time => point.time
    :filled(_, sources) if sources.first > time => sources.first
    :filled(_, sources) if sources.last > time => sources.last
    else => none
  }
}

// The latest `end_by` of all the points.
pub spec fn dropout_start<T: Owned>(points: [Point<T>], time: Int, looks_backward: Bool) -> Int? {
  claim result is none or any point in points { end_by(point, time, looks_backward) == result }
  claim every point in points {
    if end_by(point, time, looks_backward) is some(end) { result is some(start) and start >= end }
  }

  last = points.last() else return none
  others = dropout_start(points[..points.size - 1], time, looks_backward)
  own = end_by(last, time, looks_backward) else return others
  max(own, others else own)
}

// The earliest `end_after` of all the points.
pub spec fn dropout_end<T: Owned>(points: [Point<T>], time: Int) -> Int? {
  claim result is none or any point in points { end_after(point, time) == result }
  claim every point in points {
    if end_after(point, time) is some(end) { result is some(first) and first <= end }
  }

  last = points.last() else return none
  others = dropout_end(points[..points.size - 1], time)
  own = end_after(last, time) else return others
  min(own, others else own)
}

// Whether `time` is in a dropout that's wider than the limit. Looking backward knows of no end
// after the time.
pub spec fn is_too_wide<T: Owned>(
  points: [Point<T>],
  time: Int,
  looks_backward: Bool,
  limit: Int,
) -> Bool {
  opaque

  next = if looks_backward { none } else { dropout_end(points, time) }
  match (dropout_start(points, time, looks_backward), next) {
    (some(start), some(end)) => start < time and end - start > limit
    (some(start), none) => start < time and time - start > limit
    (none, some(end)) => end - time > limit
    (none, none) => true
  }
}

// Whether the fills' first sources are in order, and their last sources are too.
pub spec fn sources_in_order<T: Owned>(points: [Point<T>]) -> Bool {
  every j in 0..points.size {
    every i in 0..j {
      if points[i].reading is :filled(_, a) and points[j].reading is :filled(_, b) {
        a.first <= b.first and a.last <= b.last
      }
    }
  }
}

// The same as `reading_at`, except that a time in a dropout that's too wide gets no value.
pub spec fn reading_under_width<T: Owned + Copy>(
  points: [Point<T>],
  time: Int,
  method: Method<T>,
  max_age: Int?,
  max_width: Int?,
) -> Reading<T> {
  if max_width is some(limit) and is_too_wide(points, time, method is :previous, limit) {
    :missing
  } else {
    reading_at(points, time, method, max_age)
  }
}

// The firsthand points that are stamped after `start` and up to `end`, in order.
pub spec fn inside<T: Owned + Copy>(points: [Point<T>], start: Int, end: Int) -> [Point<T>] {
  points.filter(point => start < point.time <= end and is_firsthand(point))
}

// The values of the firsthand points.
pub spec fn values_of<T: Owned + Copy>(points: [Point<T>]) -> [T] {
  claim result.size <= points.size

  last = points.last() else return []
  earlier = values_of(points[..points.size - 1])
  if last.reading is :observed(value, _) { earlier + [value] } else { earlier }
}

pub spec fn times_of<T: Owned>(points: [Point<T>]) -> [Int] { points.map(point => point.time) }

// Whether `newest` is the latest time that any of these points was observed, or none if there are
// none.
pub spec fn is_newest<T: Owned>(newest: Int?, firsthand: [Point<T>]) -> Bool {
  at = newest else return firsthand.size == 0
  (every point in firsthand { comes_by(point.reading, at) })
    and (any point in firsthand { comes_since(point.reading, at) })
}

// Whether a summary of these points is marked as it should be.
pub spec fn marks_summary<T: Owned, R: Owned>(reading: Reading<R>, firsthand: [Point<T>]) -> Bool {
  match reading {
    :observed(_, at) => is_newest(at, firsthand)
    :filled(_, _) => false
    :missing => is_newest(none, firsthand)
  }
}
