// No input makes a call panic.
part of proved

fn hold(before: Int, _after: Int, _position: Position) -> Int { before }

// This is claimed here, and the package has no `must` line and no
// `proved require`, since those would make each user's release prove all of its claims again for
// their own types. That's slow, and with a `proved require` in the lookups it fails for a value
// that holds a Map, which slow/importer.sh would catch.
pub fn make_every_call(
  take points: List<Point<Int>>,
  times: [Int],
  grid: Grid,
  max_age: MaxAge?,
  max_width: MaxWidth?,
) {
  claim never panics

  series = Series.new(points)
  methods: [Method<Int>; 4] = [:previous, :next, :nearest, :interpolate(hold)]
  for method in methods {
    _ = join(times, time => time, series, method, max_age)
    _ = series.resample(grid, method, max_age, max_width)
    _ = series.fill(method, max_age, max_width)
  }

  _ = series.aggregate(grid, (values, _) => values[0])
}

// The same for a keyed series.
pub fn make_every_keyed_call(
  take points: List<KeyedPoint<Int, Int>>,
  items: [(Int, Int)],
  grid: Grid,
  limits: Map<Int, MaxAge>,
  widths: Map<Int, MaxWidth>,
) {
  claim never panics

  series = KeyedSeries.new(points)
  methods: [Method<Int>; 4] = [:previous, :next, :nearest, :interpolate(hold)]
  for method in methods {
    _ = join_keyed(items, item => item.0, item => item.1, series, method, key => limits.get(key))
    _ = series.resample(grid, method, key => limits.get(key), key => widths.get(key))
    _ = series.fill(method, key => limits.get(key), key => widths.get(key))
    _ = series.table(grid, items.map(((key, other)) => Column {
      key,
      method,
      max_age: limits.get(other),
    }))
  }

  _ = series.aggregate(grid, (_, values, _) => values[0])
}
