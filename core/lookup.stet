// Works out what a series has to say at given times. Joins, resampling and filling all use this.
import ./point { Point, Reading, Sources }

// The most that a value's age may be, in the same unit as the times.
pub type MaxAge = Int where it >= 0

// How to get a value for a time. Only :previous never looks ahead. :interpolate holds a function
// that's given the values on either side of the time, earlier first.
pub type Method<T: Owned> = previous | next | nearest | interpolate(fn(T, T, Position) -> T)

// The time to interpolate at, and the times of the points on either side of it.
pub data Position { before: Int, time: Int, after: Int } where before < time < after

// How far along the time is, from 0 at the earlier point to 1 at the later one.
pub fn Position.fraction(self) -> F64 {
  // The differences are taken first, since a float can't hold a time in nanoseconds exactly.
  F64(u64(i128(@time) - i128(@before))) / F64(u64(i128(@after) - i128(@before)))
}

// One point for each of `times`. Both lists have to be in order of time.
pub fn points_at<T: Owned + Copy>(
  points: [Point<T>],
  times: [Int],
  method: Method<T>,
  max_age: MaxAge?,
) -> List<Point<T>> {
  limit = limit_of(max_age)
  match method {
    :previous => {
      before = find_before(points, times, 0, limit)
      List.filled_by(times.size, k => carry(points, before[k], times[k]))
    }
    :next => {
      after = find_after(points, times, 0, limit)
      List.filled_by(times.size, k => carry(points, after[k], times[k]))
    }
    :nearest => {
      before = find_before(points, times, limit, limit)
      after = find_after(points, times, limit, limit)
      List.filled_by(times.size, k => {
        carry(points, nearer(points, before[k], after[k], times[k]), times[k])
      })
    }
    :interpolate(blend) => {
      before = find_before(points, times, limit, limit)
      after = find_after(points, times, limit, limit)
      List.filled_by(times.size, k => interpolate(points, before[k], after[k], times[k], blend))
    }
  }
}

// The same, for times in any order.
pub fn points_at_any<T: Owned + Copy>(
  points: [Point<T>],
  times: [Int],
  method: Method<T>,
  max_age: MaxAge?,
) -> List<Point<T>> {
  if times.is_sorted() { return points_at(points, times, method, max_age) }

  var order = List.filled_by(times.size, k => k)
  order.sort_by_int(k => times[k])
  found = points_at(points, order.map(k => times[k]), method, max_age)

  var rank = List.filled(times.size, 0)
  for place, k in order { rank[k] = place }
  rank.map(place => found[place])
}

// No two Ints are 2^64 apart, so that's the same as no limit.
fn limit_of(max_age: MaxAge?) -> i128 {
  if max_age is some(age) { age } else { 1 << 64 }
}

// For each time, the position of the last point at or before it that has a value, or none if that
// value is too old. It passes over fills that came from more than `reach` after the time.
fn find_before<T: Owned>(
  points: [Point<T>],
  times: [Int],
  reach: i128,
  limit: i128,
) -> List<Size?> {
  var found = List<Size?>.filled(times.size, none), end = points.size

  // This goes backward because a point that's ruled out for one time is then ruled out for all that
  // are left, so no point is passed twice.
  for k in reverse 0..times.size {
    while end > 0 and not can_precede(points[end - 1], times[k], reach) { end -= 1 }
    if end > 0 and is_fresh(points[end - 1], times[k], limit) { found[k] = end - 1 }
  }

  found
}

// The mirror image of find_before.
fn find_after<T: Owned>(points: [Point<T>], times: [Int], reach: i128, limit: i128) -> List<Size?> {
  var found = List<Size?>.filled(times.size, none), start = 0
  for k in 0..times.size {
    while start < points.size and not can_follow(points[start], times[k], reach) { start += 1 }
    if start < points.size and is_fresh(points[start], times[k], limit) { found[k] = start }
  }

  found
}

fn can_precede<T: Owned>(point: Point<T>, time: Int, reach: i128) -> Bool {
  point.time <= time
    and point.reading.sources() is some(sources)
    and i128(sources.last) - i128(time) <= reach
}

fn can_follow<T: Owned>(point: Point<T>, time: Int, reach: i128) -> Bool {
  point.time >= time
    and point.reading.sources() is some(sources)
    and i128(time) - i128(sources.first) <= reach
}

fn is_fresh<T: Owned>(point: Point<T>, time: Int, limit: i128) -> Bool {
  point.reading.sources() is some(sources) and sources.age_at(time) <= limit
}

// A tie goes to the earlier point, since that one was already known.
fn nearer<T: Owned>(points: [Point<T>], before: Size?, after: Size?, time: Int) -> Size? {
  earlier = before else return after
  later = after else return before
  behind = i128(time) - i128(points[earlier].time)
  ahead = i128(points[later].time) - i128(time)
  if behind <= ahead { earlier } else { later }
}

// Moves the value of the point that was found to `time`.
fn carry<T: Owned + Copy>(points: [Point<T>], found: Size?, time: Int) -> Point<T> {
  at = found else return Point { time, reading: :missing }
  source = points[at]
  if source.time == time { source } else { Point { time, reading: source.reading.as_fill() } }
}

// A point at the time itself is used as it is. Otherwise both sides are needed, so this never
// extrapolates.
fn interpolate<T: Owned + Copy>(
  points: [Point<T>],
  before: Size?,
  after: Size?,
  time: Int,
  blend: fn(T, T, Position) -> T,
) -> Point<T> {
  if before is some(at) and points[at].time == time { return points[at] }
  if after is some(at) and points[at].time == time { return points[at] }

  (some(earlier), some(later)) = (before, after) else return Point { time, reading: :missing }
  Point { time, reading: blend_points(points[earlier], points[later], time, blend) else :missing }
}

fn blend_points<T: Owned>(
  earlier: Point<T>,
  later: Point<T>,
  time: Int,
  blend: fn(T, T, Position) -> T,
) -> Reading<T>? {
  position = Position { before: earlier.time, time, after: later.time }
  value = blend(try earlier.reading.value(), try later.reading.value(), position)
  left = try earlier.reading.sources()
  right = try later.reading.sources()
  :filled(value, Sources { first: min(left.first, right.first), last: max(left.last, right.last) })
}
