// Works out what a series has to say at given times. Joins, resampling and filling all use this.
//
// There are three layers, and each calls the one before. points_at applies the method and the age
// limit, points_under_width adds the width limit, and points_in_any_order takes unsorted times.
part columns

import ../timealign { Series }
import ./dropouts { MaxWidth }
import ./overtaken { Candidates }
import ./point { Point, Reading, Sources }
import ./positions { positions_where }
import ./rules
import ./sorting
import ./staircase

// The most that a value's age may be, in the same unit as the times.
pub type MaxAge = Int where it >= 0

// How to get a value for a time. Only :previous never looks ahead. :interpolate holds a function
// that's given the values on either side of the time, earlier first.
pub type Method<T: Owned> = previous | next | nearest | interpolate(fn(T, T, Position) -> T)

// The time to interpolate at, and the times of the points on either side of it.
pub data Position { before: Int, time: Int, after: Int } where before < time < after

const largest_below_one = 1.0 - F64.epsilon() / 2.0

// How far along the time is, from 0 at the earlier point to 1 at the later one. It's never either.
pub fn Position.fraction(self) -> F64 {
  // The differences are taken first, since a float can't hold a time in nanoseconds exactly.
  rounded = F64(u64(i128(@time) - i128(@before))) / F64(u64(i128(@after) - i128(@before)))

  // That can be 1 in a gap wider than 2^53, and then a line could round past its end.
  min(rounded, largest_below_one)
}

// One point for each of `times`, whatever the width of its dropout. They have to be in order.
fn points_at<T: Owned + Copy>(
  series: Series<T>,
  times: [Int],
  method: Method<T>,
  max_age: MaxAge?,
) -> List<Point<T>> {
  require times.is_sorted()
  claim result.size == times.size
  claim every k in 0..times.size {
    result[k].time == times[k]
      and identical(result[k].reading, rules.reading_at(series.points, times[k], method, max_age))
  }

  // A user's release proves the claims above for each function that their program interpolates
  // with, and gets stuck if there's none. This makes sure that there's one (test/backtest.sh).
  _ = Method<T>.interpolate(keep_earlier)

  limit = limit_of(max_age)
  points = series.points
  var candidates = Candidates.new(series)
  match method {
    :previous => {
      before = find_before(edit candidates, times, reach_of(method, limit), limit)
      List.filled_by(times.size, k => carry(pick(points, before[k]), times[k]))
    }
    :next => {
      after = find_after(edit candidates, times, reach_of(method, limit), limit)
      List.filled_by(times.size, k => carry(pick(points, after[k]), times[k]))
    }
    :nearest => {
      before = find_before(edit candidates, times, reach_of(method, limit), limit)
      after = find_after(edit candidates, times, reach_of(method, limit), limit)
      List.filled_by(times.size, k => {
        nearest(pick(points, before[k]), pick(points, after[k]), times[k])
      })
    }
    :interpolate(blend) => {
      before = find_before(edit candidates, times, reach_of(method, limit), limit)
      after = find_after(edit candidates, times, reach_of(method, limit), limit)
      List.filled_by(
        times.size,
        k => interpolate(pick(points, before[k]), pick(points, after[k]), times[k], blend),
      )
    }
  }
}

fn keep_earlier<T: Owned + Copy>(earlier: T, _later: T, _position: Position) -> T { earlier }

// Like points_at, but a time in a dropout that's wider than `max_width` gets a missing point.
// It's inline so that a keyed call without a width limit doesn't pay for another call on each key.
pub inline fn points_under_width<T: Owned + Copy>(
  series: Series<T>,
  times: [Int],
  method: Method<T>,
  max_age: MaxAge?,
  max_width: MaxWidth?,
) -> List<Point<T>> {
  require times.is_sorted()
  claim result.size == times.size
  claim every k, time in times {
    result[k].time == time
      and identical(
        result[k].reading,
        rules.reading_under_width(series.points, time, method, max_age, max_width),
      )
  }

  limit = max_width else return points_at(series, times, method, max_age)
  is_too_wide = dropouts.mark_too_wide(series, times, method is :previous, limit)

  // Those times aren't looked up, so no value is copied or interpolated only to be dropped.
  kept = positions_where(is_too_wide, is_wide => not is_wide)
  found = points_at(series, kept.map(k => times[k]), method, max_age)
  var points = times.map(time => Point<T> { time, reading: :missing })
  spec answers = found
  for j, each in take found {
    // The times that are done have their answers, and those that are too wide stay missing.
    invariant points.size == times.size
    invariant every i in 0..j { identical(points[kept[i]], answers[i]) }
    invariant every k, time in times {
      if is_too_wide[k] { points[k].time == time and points[k].reading is :missing }
    }

    points[kept[j]] = each
  }

  points
}

// Like points_under_width, but the times may be in any order, at the cost of a sort.
pub fn points_in_any_order<T: Owned + Copy>(
  series: Series<T>,
  times: [Int],
  method: Method<T>,
  max_age: MaxAge?,
  max_width: MaxWidth?,
) -> List<Point<T>> {
  claim result.size == times.size
  claim every k in 0..times.size {
    identical(
      result[k].reading,
      rules.reading_under_width(series.points, times[k], method, max_age, max_width),
    )
  }

  if times.is_sorted() {
    return points_under_width(series, times, method, max_age, max_width)
  }

  var order = List.filled_by(times.size, k => (times[k], k))
  sorting.sort_by_time(edit order, ((time, _)) => time)
  prove every entry in order { 0 <= entry.1 < times.size and entry.0 == times[entry.1] }

  found = points_under_width(series, order.map(((time, _)) => time), method, max_age, max_width)

  var rank = List.filled(times.size, 0)
  for place, (_, k) in order {
    invariant every i in 0..place {
      0 <= rank[order[i].1] < place and order[rank[order[i].1]].1 == order[i].1
    }

    rank[k] = place
  }

  rank.map(place => found[place])
}

// No two Ints are 2^64 apart, so that's the same as no limit.
fn limit_of(max_age: MaxAge?) -> i128 {
  if max_age is some(age) { age } else { 1 << 64 }
}

// How far on the other side of the time a fill's sources may be, as rules.stet explains. A
// search asks this once its method is known, so that it's compiled to a constant where it can be.
inline fn reach_of<T: Owned>(method: Method<T>, limit: i128) -> i128 {
  if method is :previous | :next { 0 } else { limit }
}

// For each time, the position of the last point at or before it that has a value, or none if that
// value is too old. It passes over points that are overtaken, and fills that came from more than
// `reach` after the time. One binary search skips the points that are after all of the times.
fn find_before<T: Owned>(
  edit candidates: Candidates<T>,
  times: [Int],
  reach: i128,
  limit: i128,
) -> List<Size?> {
  require times.is_sorted()
  claim result.size == times.size
  claim every k in 0..times.size {
    result[k] == rules.before(candidates.series.points, times[k], reach, limit)
  }

  claim can_precede.calls.size <= candidates.series.points.size + times.size
  claim if times.size == 1 and reach >= 0 and rules.are_observations(candidates.series.points) {
    can_precede.calls.size <= 1
  }

  claim overtaken.mark_overtaken.calls.size <= candidates.passes() - (old candidates).passes()

  points = candidates.series.points
  last = times.last() else return []
  var found = List<Size?>.filled(times.size, none)
  var end = points.partition_point(point => point.time <= last)

  // This goes backward because a point that's ruled out for one time is then ruled out for all that
  // are left, so no point is passed twice.
  for k in reverse 0..times.size {
    invariant can_precede.calls.size <= (points.size - end) + (times.size - k)

    // The times that are done have their answers, and no point that was passed can serve the next.
    invariant every j in k..times.size { found[j] == rules.before(points, times[j], reach, limit) }
    invariant if k > 0 {
      every i in end..points.size { not rules.precedes(points, points[i], times[k - 1], reach) }
    }

    while end > 0 and not can_precede(edit candidates, end - 1, times[k], reach) {
      invariant every i in end..points.size {
        not rules.precedes(points, points[i], times[k], reach)
      }

      end -= 1
    }

    if end > 0 and is_fresh(points[end - 1], times[k], limit) { found[k] = end - 1 }
  }

  found
}

// The mirror image of find_before, except that it also meets aggregates whose observations came
// before the time. It only passes over those that are too old or overtaken.
fn find_after<T: Owned>(
  edit candidates: Candidates<T>,
  times: [Int],
  reach: i128,
  limit: i128,
) -> List<Size?> {
  require times.is_sorted()
  claim result.size == times.size
  claim every k in 0..times.size {
    result[k] == rules.after(candidates.series.points, times[k], reach, limit)
  }

  claim can_follow.calls.size <= candidates.series.points.size + times.size
  claim if times.size == 1 and limit >= 0 and rules.are_observations(candidates.series.points) {
    can_follow.calls.size <= 1
  }

  claim overtaken.mark_overtaken.calls.size <= candidates.passes() - (old candidates).passes()

  points = candidates.series.points
  first = times.first() else return []
  var found = List<Size?>.filled(times.size, none)
  var start = points.partition_point(point => point.time < first)
  spec skipped = start
  spec is_direct = times.size == 1 and limit >= 0 and rules.are_observations(points)
  for k in 0..times.size {
    invariant can_follow.calls.size <= start + k
    invariant if is_direct { can_follow.calls.size <= k and start == skipped }

    // The times that are done have their answers, and no point that was passed can serve the next.
    invariant every j in 0..k { found[j] == rules.after(points, times[j], reach, limit) }
    invariant if k < times.size {
      every i in 0..start { not rules.follows(points, points[i], times[k], reach, limit) }
    }

    while start < points.size and not can_follow(edit candidates, start, times[k], reach, limit) {
      invariant every i in 0..start { not rules.follows(points, points[i], times[k], reach, limit) }
      invariant if is_direct { can_follow.calls.size == 0 and start == skipped }

      start += 1
    }

    if start < points.size and is_fresh(points[start], times[k], limit) { found[k] = start }
  }

  found
}

fn can_precede<T: Owned>(edit candidates: Candidates<T>, at: Size, time: Int, reach: i128) -> Bool {
  require at < candidates.series.points.size

  point = candidates.series.points[at]
  point.time <= time
    and point.reading.sources() is some(sources)
    and i128(sources.last) - i128(time) <= reach
    and not candidates.is_overtaken(at)
}

fn can_follow<T: Owned>(
  edit candidates: Candidates<T>,
  at: Size,
  time: Int,
  reach: i128,
  limit: i128,
) -> Bool {
  require at < candidates.series.points.size

  point = candidates.series.points[at]
  allowed = if point.reading is :filled(_, _) { reach } else { limit }
  point.time >= time
    and point.reading.sources() is some(sources)
    and i128(time) - i128(sources.first) <= allowed
    and not candidates.is_overtaken(at)
}

fn is_fresh<T: Owned>(point: Point<T>, time: Int, limit: i128) -> Bool {
  point.reading.sources() is some(sources) and sources.age_at(time) <= limit
}

fn pick<T: Owned>(points: [Point<T>], found: Size?) -> read Point<T>? {
  require if found is some(at) { at < points.size }

  points[try found]
}

// A tie goes to the earlier point, since that one was already known.
fn nearest<T: Owned + Copy>(before: read Point<T>?, after: read Point<T>?, time: Int) -> Point<T> {
  earlier = before else return carry(after, time)
  later = after else return carry(before, time)
  behind = i128(time) - i128(earlier.time)
  ahead = i128(later.time) - i128(time)
  carry(if behind <= ahead { before } else { after }, time)
}

// Moves the value of the point that was found to `time`.
fn carry<T: Owned + Copy>(found: read Point<T>?, time: Int) -> Point<T> {
  source = found else return Point { time, reading: :missing }
  if source.time == time { source } else { Point { time, reading: source.reading.as_fill() } }
}

// A point at the time itself is used as it is. Otherwise both sides are needed, so this never
// extrapolates.
fn interpolate<T: Owned + Copy>(
  before: read Point<T>?,
  after: read Point<T>?,
  time: Int,
  blend: fn(T, T, Position) -> T,
) -> Point<T> {
  if before is some(earlier) and after is some(later) and earlier.time < time < later.time {
    position = Position { before: earlier.time, time, after: later.time }
    reading = blend_readings(earlier.reading, later.reading, position, blend)
      else panic("a search only finds points that have values")
    return Point { time, reading }
  }

  if before is some(earlier) and earlier.time == time { return earlier }
  if after is some(later) and later.time == time { return later }
  Point { time, reading: :missing }
}

fn blend_readings<T: Owned>(
  earlier: Reading<T>,
  later: Reading<T>,
  position: Position,
  blend: fn(T, T, Position) -> T,
) -> Reading<T>? {
  claim result is none or result is some(:filled(_, _))

  value = blend(try earlier.value(), try later.value(), position)
  left = try earlier.sources()
  right = try later.sources()
  :filled(value, Sources { first: min(left.first, right.first), last: max(left.last, right.last) })
}
