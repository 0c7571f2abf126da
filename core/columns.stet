// Works out what one series has to say for each of a table's columns. A search for each column
// would go over the series again for each, so they share their searches.
part of lookup

// One column's way of looking a value up.
pub data Query<T: Owned> { method: Method<T>, max_age: MaxAge? }

// For each query, a reading for each of `times`. They have to be in order.
pub fn columns_at<T: Owned + Copy>(
  series: Series<T>,
  times: [Int],
  queries: [Query<T>],
) -> List<List<Reading<T>>> {
  require times.is_sorted()

  points = series.points
  is_overtaken = overtaken.mark_overtaken(series)
  limits = queries.map(query => limit_of(query.max_age))
  reaches = queries.map(reach_of)
  before = find_all_before(points, is_overtaken, times, reaches)

  // A fill and an aggregate may be different distances behind the time, so each has its own search.
  fill_after = find_all_after(points, is_overtaken, times, reaches, fills: true)
  other_after = find_all_after(points, is_overtaken, times, limits, fills: false)

  List.filled_by(queries.size, j => List.filled_by(times.size, k => {
    after = first_of(fill_after[j][k], other_after[j][k])
    reading_from(points, before[j][k], after, times[k], queries[j])
  }))
}

// How far on the other side of the time a fill's sources may be.
fn reach_of<T: Owned>(query: Query<T>) -> i128 {
  if query.method is :previous | :next { 0 } else { limit_of(query.max_age) }
}

// For each reach and each time, the position of the last point that can precede it.
fn find_all_before<T: Owned>(
  points: [Point<T>],
  is_overtaken: [Bool],
  times: [Int],
  reaches: [i128],
) -> List<List<Size?>> {
  marks = List.filled_by(points.size, i => {
    source = if is_overtaken[i] { none } else { points[i].reading.sources()?.last }
    staircase.Mark { time: points[i].time, source }
  })

  staircase.find_last(marks, times, reaches)
}

// The mirror image of find_all_before, among the fills alone or among the other points.
fn find_all_after<T: Owned>(
  points: [Point<T>],
  is_overtaken: [Bool],
  times: [Int],
  reaches: [i128],
  fills: Bool,
) -> List<List<Size?>> {
  marks = List.filled_by(points.size, back => {
    i = points.size - 1 - back
    is_wanted = (points[i].reading is :filled(_, _)) == fills and not is_overtaken[i]
    source = if is_wanted { points[i].reading.sources()?.first } else { none }
    staircase.Mark { time: mirror(points[i].time), source: source.map(mirror) }
  })

  mirrored = List.filled_by(times.size, back => mirror(times[times.size - 1 - back]))
  found = staircase.find_last(marks, mirrored, reaches)
  found.map(column => {
    List.filled_by(times.size, k => column[times.size - 1 - k].map(back => points.size - 1 - back))
  })
}

// Turns time around. Unlike negation, this can't overflow.
fn mirror(time: Int) -> Int { -1 - time }

fn first_of(a: Size?, b: Size?) -> Size? {
  if a is some(i) and b is some(j) { min(i, j) } else { a else b }
}

// What the query gives for `time`, from the points that were found on either side of it.
fn reading_from<T: Owned + Copy>(
  points: [Point<T>],
  before: Size?,
  after: Size?,
  time: Int,
  query: Query<T>,
) -> Reading<T> {
  limit = limit_of(query.max_age)
  earlier = pick(points, if_fresh(points, before, time, limit))
  later = pick(points, if_fresh(points, after, time, limit))
  answer = match query.method {
    :previous => carry(earlier, time)
    :next => carry(later, time)
    :nearest => nearest(earlier, later, time)
    :interpolate(blend) => interpolate(earlier, later, time, blend)
  }

  answer.reading
}

fn if_fresh<T: Owned>(points: [Point<T>], found: Size?, time: Int, limit: i128) -> Size? {
  at = try found
  if is_fresh(points[at], time, limit) { at } else { none }
}
