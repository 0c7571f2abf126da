// A slow and obvious version of a keyed series, which filters the points for every answer.
import timealign { Grid, KeyedPoint, MaxAge, Method, Point, keyed }
import ./model { Entry, Limit, points_of, reading_at }

// There are few keys, so that they often coincide.
pub type Sensor = Int where 0 <= it < 4
pub type Log = List<(Sensor, Entry)>

// Unsorted points of every kind, each with a different value.
pub fn keyed_points(log: Log) -> List<KeyedPoint<Int, Int>> {
  points = points_of(log.map(((_, entry)) => entry))
  List.filled_by(log.size, i => keyed<Int, Int>(log[i].0, points[i]))
}

pub fn stream_of(points: [KeyedPoint<Int, Int>]) -> List<KeyedPoint<Int, Int>> {
  points.sorted_by(each => each.point.time)
}

pub fn keys_of(points: [KeyedPoint<Int, Int>]) -> List<Int> {
  var keys = List<Int>()
  for each in stream_of(points) { keys.push_unique(each.key) }
  keys
}

// One key's points, in the order given.
pub fn alone(points: [KeyedPoint<Int, Int>], key: Int) -> List<Point<Int>> {
  points.filter(each => each.key == key).map(each => each.point)
}

// A limit for each key. A key that's past the end of the list has none.
pub type Limits = List<Limit?>

pub fn limit_of(limits: Limits, key: Int) -> MaxAge? { try limits.get(key) }

// The keys that have a point at or before `time`.
pub fn keys_by(points: [KeyedPoint<Int, Int>], time: Int) -> List<Int> {
  keys_of(points).filter(key => alone(points, key).any(each => each.time <= time))
}

pub fn resampled(
  points: [KeyedPoint<Int, Int>],
  grid: Grid,
  method: Method<Int>,
  ages: Limits,
  widths: Limits,
) -> List<KeyedPoint<Int, Int>> {
  grid.times().flat_map(time => {
    keys = if method is :previous { keys_by(points, time) } else { keys_of(points) }
    keys.map(key => {
      own = alone(points, key)
      reading = reading_at(own, time, method, limit_of(ages, key), limit_of(widths, key))
      keyed(key, Point { time, reading })
    })
  })
}
