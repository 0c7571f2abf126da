import timealign { KeyedSeries, Series }
import ./helpers { Symbols, all_methods, carried, entry, quote }
import ./keyed_model { Limits, Log, alone, keyed_points, limit_of }

test "each gap is filled from its own key, within that key's limit" {
  series = Symbols.new([
    quote("X", 1, 10),
    quote("Y", 2, 50),
    entry("Y", 4, :missing),
    entry("X", 4, :missing),
    entry("G", 4, :missing),
  ])

  expect series.fill(:previous, key => if key == "Y" { 1 } else { none }).stream == [
    quote("X", 1, 10),
    quote("Y", 2, 50),
    entry("Y", 4, :missing),
    entry("X", 4, carried(10, 1)),
    entry("G", 4, :missing),
  ]
}

fn slots(series: KeyedSeries<Int, Int>) -> List<(Int, Int)> {
  series.stream.map(each => (each.key, each.point.time))
}

test "a keyed fill keeps the keys and times, and fills each key as it would alone" (
  log: Log,
  ages: Limits,
  widths: Limits,
) {
  points = keyed_points(log)
  series = KeyedSeries.new(points)
  for method in all_methods() {
    free = series.fill(method, key => limit_of(ages, key))
    limited = series.fill(method, key => limit_of(ages, key), key => limit_of(widths, key))
    expect slots(free) == slots(series) and slots(limited) == slots(series)
    for key in series.keys() {
      own = Series.new(alone(points, key))
      expect free.series(key) == own.fill(method, limit_of(ages, key))
      expect limited.series(key) == own.fill(method, limit_of(ages, key), limit_of(widths, key))
    }
  }
}
