// Works out what one series has to say for each of a table's columns. A search for each column
// would go over the series again for each, so they share their searches.
part of lookup

// One column's way of looking a value up.
pub data Query<T: Owned> { method: Method<T>, max_age: MaxAge? }

// For each query, a reading for each of `times`. They have to be in order.
pub fn columns_at<T: Owned + Copy>(
  series: Series<T>,
  times: [Int],
  queries: [Query<T>],
) -> List<List<Reading<T>>> {
  require times.is_sorted()
  claim result.size == queries.size
  claim every j, query in queries {
    result[j].size == times.size and every k, time in times {
      identical(result[j][k], rules.reading_at(series.points, time, query.method, query.max_age))
    }
  }

  // This is here for the reason that it's in points_at.
  _ = Method<T>.interpolate(keep_earlier)

  points = series.points
  is_overtaken = overtaken.mark_overtaken(series)
  limits = queries.map(query => limit_of(query.max_age))
  reaches = List.filled_by(queries.size, j => reach_of(queries[j].method, limits[j]))
  before = find_all_before(series, is_overtaken, times, reaches)

  // A fill and an aggregate may be different distances behind the time, so each has its own search.
  fill_after = find_all_after(series, is_overtaken, times, reaches, fills: true)
  other_after = find_all_after(series, is_overtaken, times, limits, fills: false)

  var columns = List<List<Reading<T>>>()
  for j, query in queries {
    prove fill_after[j].size == times.size and other_after[j].size == times.size
    after = List.filled_by(times.size, k => first_of(fill_after[j][k], other_after[j][k]))
    prove every k, time in times { are_sides(before[j][k], after[k], points, time, query) }
    columns.push(
      List.filled_by(times.size, k => reading_from(points, before[j][k], after[k], times[k], query))
    )
  }

  columns
}

// For each reach and each time, the position of the last point that can precede it.
fn find_all_before<T: Owned>(
  series: Series<T>,
  is_overtaken: [Bool],
  times: [Int],
  reaches: [i128],
) -> List<List<Size?>> {
  require is_overtaken.size == series.points.size, times.is_sorted()
  claim result.size == reaches.size and every column in result { column.size == times.size }
  claim if overtaken.are_marks_of(is_overtaken, series.points) {
    every j, column in result {
      every k, time in times {
        column[k] == series.points.find_last_where(
          point => rules.precedes(series.points, point, time, reaches[j])
        )
      }
    }
  }

  points = series.points
  marks = List.filled_by(points.size, i => {
    source = if is_overtaken[i] { none } else { points[i].reading.sources()?.last }
    staircase.Mark { time: points[i].time, source }
  })

  staircase.find_last(marks, times, reaches)
}

// The mirror image of find_all_before, among the fills alone or among the other points.
fn find_all_after<T: Owned>(
  series: Series<T>,
  is_overtaken: [Bool],
  times: [Int],
  reaches: [i128],
  fills: Bool,
) -> List<List<Size?>> {
  require is_overtaken.size == series.points.size, times.is_sorted()
  claim result.size == reaches.size and every column in result { column.size == times.size }
  claim if overtaken.are_marks_of(is_overtaken, series.points) {
    every j, column in result {
      every k, time in times {
        column[k] == first_after(series.points, time, reaches[j], fills)
      }
    }
  }

  points = series.points
  marks = List.filled_by(points.size, back => {
    i = points.size - 1 - back
    is_wanted = (points[i].reading is :filled(_, _)) == fills and not is_overtaken[i]
    source = if is_wanted { points[i].reading.sources()?.first } else { none }
    staircase.Mark { time: mirror(points[i].time), source: source.map(mirror) }
  })

  mirrored = List.filled_by(times.size, back => mirror(times[times.size - 1 - back]))
  var found = List<List<Size?>>()
  for column in staircase.find_last(marks, mirrored, reaches) {
    found.push(
      List.filled_by(
        times.size,
        k => column[times.size - 1 - k].map(back => points.size - 1 - back),
      )
    )
  }

  found
}

spec fn first_after<T: Owned>(points: [Point<T>], time: Int, reach: Int, fills: Bool) -> Int? {
  points.find_where(point => {
    (point.reading is :filled(_, _)) == fills and rules.follows(points, point, time, reach, reach)
  })
}

// Turns time around. Unlike negation, this can't overflow.
fn mirror(time: Int) -> Int { -1 - time }

fn first_of(a: Size?, b: Size?) -> Size? {
  if a is some(i) and b is some(j) { min(i, j) } else { a else b }
}

// Whether these are the points that the query looks at, before their ages are checked.
spec fn are_sides<T: Owned>(
  before: Int?,
  after: Int?,
  points: [Point<T>],
  time: Int,
  query: Query<T>,
) -> Bool {
  reach = reach_of(query.method, limit_of(query.max_age))
  before == points.find_last_where(point => rules.precedes(points, point, time, reach))
    and after == points.find_where(
      point => rules.follows(points, point, time, reach, limit_of(query.max_age))
    )
}

// What the query gives for `time`, from the points that were found on either side of it.
fn reading_from<T: Owned + Copy>(
  points: [Point<T>],
  before: Size?,
  after: Size?,
  time: Int,
  query: Query<T>,
) -> Reading<T> {
  require if before is some(at) { at < points.size }
  require if after is some(at) { at < points.size }
  claim if are_sides(before, after, points, time, query) {
    identical(result, rules.reading_at(points, time, query.method, query.max_age))
  }

  limit = limit_of(query.max_age)
  earlier = if_fresh(pick(points, before), time, limit)
  later = if_fresh(pick(points, after), time, limit)
  answer = match query.method {
    :previous => carry(earlier, time)
    :next => carry(later, time)
    :nearest => nearest(earlier, later, time)
    :interpolate(blend) => interpolate(earlier, later, time, blend)
  }

  answer.reading
}

fn if_fresh<T: Owned>(found: read Point<T>?, time: Int, limit: i128) -> read Point<T>? {
  if is_fresh(try found, time, limit) { found } else { none }
}
