// A slow and obvious version of the package, which searches every point for every answer.
import timealign { Grid, MaxAge, MaxWidth, Method, Point, Position, Reading, Series, Sources, join }
import ./helpers { all_methods, carried }

// There are few times, so that they often coincide.
pub type Tick = Int where -12 <= it <= 12
pub type Limit = Int where 0 <= it <= 12

pub type Entry = observation(Tick) | gap(Tick) | aggregate(Tick, Limit) | fill(Tick, Tick, Limit)

// Unsorted points of every kind. Each has a different value, so that an answer shows which was
// used.
pub fn points_of(entries: [Entry]) -> List<Point<Int>> {
  List.filled_by(entries.size, i => match entries[i] {
    :observation(time) => Point { time, reading: :observed(100 * i, time) }
    :gap(time) => Point { time, reading: :missing }
    :aggregate(time, age) => Point { time, reading: :observed(100 * i, time - age) }
    :fill(time, first, width) => Point {
      time,
      reading: :filled(100 * i, Sources { first, last: first + width }),
    }
  })
}

data Known { time: Int, value: Int, first: Int, last: Int, is_firsthand: Bool }

fn known_of(points: [Point<Int>]) -> List<Known> {
  var known = List<Known>()
  for Point { time, reading } in points {
    match reading {
      :observed(value, at) =>
        known.push(Known { time, value, first: at, last: at, is_firsthand: true })
      :filled(value, Sources { first, last }) =>
        known.push(Known { time, value, first, last, is_firsthand: false })
      :missing => {}
    }
  }

  known.filter(each => not known.any(other => overtakes(other, each))).sorted_by(each => each.time)
}

fn overtakes(other: Known, known: Known) -> Bool {
  if not other.is_firsthand { return false }
  if known.is_firsthand {
    return other.last == other.time and known.last < other.time <= known.time
  }

  if other.time < known.time { return other.last > known.first }
  if other.time > known.time { return other.time < known.last }
  true
}

fn if_fresh(found: Known?, time: Int, limit: Int) -> Known? {
  known = try found
  if (known.first - time).abs() <= limit and (known.last - time).abs() <= limit {
    known
  } else {
    none
  }
}

fn moved(found: Known?, time: Int) -> Reading<Int> {
  known = found else return :missing
  if known.is_firsthand and known.time == time { return :observed(known.value, known.last) }
  :filled(known.value, Sources { first: known.first, last: known.last })
}

// The reading by the method and the age limit alone.
fn looked_up(
  points: [Point<Int>],
  time: Int,
  method: Method<Int>,
  max_age: MaxAge?,
) -> Reading<Int> {
  known = known_of(points)
  limit = max_age else 1000
  reach = if method is :previous | :next { 0 } else { limit }
  before = if_fresh(known.last_where(k => k.time <= time and k.last <= time + reach), time, limit)
  later = known.filter(k => k.time >= time and k.first >= time - limit)
  after = if_fresh(later.first_where(k => k.is_firsthand or k.first >= time - reach), time, limit)
  match method {
    :previous => moved(before, time)
    :next => moved(after, time)
    :nearest => moved([before, after].filter_map(k => k).min_by(k => (k.time - time).abs()), time)
    :interpolate(blend) => {
      exact = [before, after].filter_map(k => k).filter(k => k.time == time)
      if not exact.is_empty() { return moved(exact[0], time) }
      (some(a), some(b)) = (before, after) else return :missing
      value = blend(a.value, b.value, Position { before: a.time, time, after: b.time })
      :filled(value, Sources { first: min(a.first, b.first), last: max(a.last, b.last) })
    }
  }
}

// The times at which the point ends a dropout.
fn ends_of(point: Point<Int>) -> List<Int> {
  match point.reading {
    :observed(_, _) => [point.time]
    :filled(_, sources) => [sources.first, sources.last]
    :missing => []
  }
}

fn is_too_wide(ends: [Int], time: Int, limit: MaxWidth) -> Bool {
  if ends.has(time) { return false }
  start = ends.filter(each => each < time).max() else time
  end = ends.filter(each => each > time).min() else time
  ends.is_empty() or end - start > limit
}

// To measure a dropout, :previous is only shown the points and the sources up to the time.
pub fn reading_at(
  points: [Point<Int>],
  time: Int,
  method: Method<Int>,
  max_age: MaxAge?,
  max_width: MaxWidth? = none,
) -> Reading<Int> {
  shown = points.filter(each => method is not :previous or each.time <= time)
  ends = shown.flat_map(ends_of).filter(end => method is not :previous or end <= time)
  if max_width is some(limit) and is_too_wide(ends, time, limit) { return :missing }
  looked_up(points, time, method, max_age)
}

pub fn resampled(
  points: [Point<Int>],
  grid: Grid,
  method: Method<Int>,
  max_age: MaxAge?,
  max_width: MaxWidth?,
) -> List<Point<Int>> {
  grid.times()
    .map(time => Point { time, reading: reading_at(points, time, method, max_age, max_width) })
}

pub fn filled(
  points: [Point<Int>],
  method: Method<Int>,
  max_age: MaxAge?,
  max_width: MaxWidth?,
) -> List<Point<Int>> {
  points.sorted_by(each => each.time).map(each => {
    if each.reading is not :missing { return each }
    found = reading_at(points, each.time, method, max_age, max_width)
    reading = if found is :observed(value, at) { carried(value, at) } else { found }
    Point { time: each.time, reading }
  })
}

test "join agrees with the model" (entries: List<Entry>, times: List<Tick>, limit: Limit?) {
  points = points_of(entries)
  max_age: MaxAge? = limit
  for method in all_methods() {
    joined = join(times, time => time, Series.new(points), method, max_age)
    expect joined.map(row => row.item) == times
    expect joined.map(row => row.reading)
      == times.map(time => reading_at(points, time, method, max_age))
  }
}
