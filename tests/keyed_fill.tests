import timealign { KeyedSeries, Series }
import ./helpers { Symbols, all_methods, carried, entry, quote }
import ./keyed_model { Limits, Log, alone, keyed_points, limit_of }

test "each gap is filled from its own key, within that key's limit" {
  series = Symbols.new([
    quote("X", 1, 10),
    quote("Y", 2, 50),
    entry("Y", 4, :missing),
    entry("X", 4, :missing),
    entry("G", 4, :missing),
  ])

  expect series.fill(:previous, key => if key == "Y" { 1 } else { none }).stream == [
    quote("X", 1, 10),
    quote("Y", 2, 50),
    entry("Y", 4, :missing),
    entry("X", 4, carried(10, 1)),
    entry("G", 4, :missing),
  ]
}

test "a keyed fill keeps the keys and times, and fills each key as it would alone" (
  log: Log,
  limits: Limits,
) {
  points = keyed_points(log)
  series = KeyedSeries.new(points)
  for method in all_methods() {
    filled = series.fill(method, key => limit_of(limits, key))
    expect filled.stream.map(each => (each.key, each.point.time))
      == series.stream.map(each => (each.key, each.point.time))
    for key in series.keys() {
      expect filled.series(key)
        == Series.new(alone(points, key)).fill(method, limit_of(limits, key))
    }
  }
}
