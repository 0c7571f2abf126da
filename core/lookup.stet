// Works out what a series has to say at given times. Joins, resampling and filling all use this.
import ./point { Point, Reading }

// The most that a value's age may be, in the same unit as the times.
pub type MaxAge = Int where it >= 0

// Which point supplies the value for a time.
pub type Method = previous

// One point for each of `times`. Both lists have to be in order of time.
pub fn points_at<T: Owned + Copy>(
  points: [Point<T>],
  times: [Int],
  method: Method,
  max_age: MaxAge?,
) -> List<Point<T>> {
  limit = limit_of(max_age)
  match method {
    :previous => {
      before = find_before(points, times)
      List.filled_by(times.size, k => carry(points, before[k], times[k], limit))
    }
  }
}

// The same, for times in any order.
pub fn points_at_any<T: Owned + Copy>(
  points: [Point<T>],
  times: [Int],
  method: Method,
  max_age: MaxAge?,
) -> List<Point<T>> {
  if times.is_sorted() { return points_at(points, times, method, max_age) }

  var order = List.filled_by(times.size, k => k)
  order.sort_by_int(k => times[k])
  found = points_at(points, order.map(k => times[k]), method, max_age)

  var rank = List.filled(times.size, 0)
  for place, k in order { rank[k] = place }
  rank.map(place => found[place])
}

// No two Ints are 2^64 apart, so that's the same as no limit.
fn limit_of(max_age: MaxAge?) -> i128 {
  if max_age is some(age) { age } else { 1 << 64 }
}

// For each time, the position of the last point at or before it that has a value, passing over any
// that were filled from after that time.
fn find_before<T: Owned>(points: [Point<T>], times: [Int]) -> List<Size?> {
  var found = List<Size?>.filled(times.size, none), end = points.size

  // This goes backward because a point that's ruled out for one time is then ruled out for all that
  // are left, so no point is passed twice.
  for k in reverse 0..times.size {
    while end > 0 and not can_precede(points[end - 1], times[k]) { end -= 1 }
    if end > 0 { found[k] = end - 1 }
  }

  found
}

fn can_precede<T: Owned>(point: Point<T>, time: Int) -> Bool {
  point.time <= time and point.reading.sources() is some(sources) and sources.last <= time
}

// Moves the value of the point that was found to `time`, unless it would be too old there.
fn carry<T: Owned + Copy>(points: [Point<T>], found: Size?, time: Int, limit: i128) -> Point<T> {
  if found is some(at) and is_fresh(points[at].reading, time, limit) {
    source = points[at]
    Point {
      time,
      reading: if source.time == time { source.reading } else { source.reading.as_fill() },
    }
  } else {
    Point { time, reading: :missing }
  }
}

fn is_fresh<T: Owned>(reading: Reading<T>, time: Int, limit: i128) -> Bool {
  reading.sources() is some(sources) and sources.age_at(time) <= limit
}
