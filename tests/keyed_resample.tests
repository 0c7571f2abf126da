import timealign { Grid, KeyedSeries, MaxAge, join_keyed }
import ./helpers { Symbols, all_methods, carried, entry, quote, quotes }
import ./keyed_model { Limits, Log, keyed_points, limit_of, resampled }
import ./model { Limit, Tick }

test "by previous, a symbol has no point before it's quoted" {
  expect quotes().resample(Grid.new(0, 15, step: 5), :previous, _ => none).stream == [
    quote("Y", 5, 51),
    quote("X", 5, 12),
    entry("Y", 10, carried(51, 5)),
    entry("X", 10, carried(12, 5)),
    entry("Y", 15, carried(51, 5)),
    entry("X", 15, carried(12, 5)),
    entry("A", 15, carried(90, 12)),
  ]
}

test "a symbol that's first quoted after the grid isn't in the result, and needs no limit" {
  limits = Map<Text, MaxAge>.of_pairs([("X", 5), ("Y", 5)])
  regular = quotes().resample(Grid.new(0, 10, step: 5), :previous, key => limits[key])
  expect regular.keys() == ["Y", "X"]
}

test "by next, every key has a point at every time" {
  stream = quotes().resample(Grid.new(0, 15, step: 5), :next, _ => none).stream
  expect stream.size == 12
  expect stream[..3] == [
    entry("Y", 0, carried(50, 1)),
    entry("X", 0, carried(10, 2)),
    entry("A", 0, carried(90, 12)),
  ]
  expect stream[9..]
    == [entry("Y", 15, :missing), entry("X", 15, :missing), entry("A", 15, :missing)]
}

test "a gap is a key's first point too" {
  series = Symbols.new([entry("G", 5, :missing), quote("G", 7, 1)])
  expect series.resample(Grid.new(0, 10, step: 5), :previous, _ => none).stream
    == [entry("G", 5, :missing), entry("G", 10, carried(1, 7))]
}

test "a late reading overtakes only its own key's fills" {
  regular = quotes().resample(Grid.new(10, 15, step: 5), :previous, _ => none)
  merged = Symbols.new(regular.stream + [quote("X", 8, 13)])
  expect merged.keys() == ["X", "Y", "A"]

  rows = join_keyed(merged.keys(), key => key, _ => 11, merged, :previous, _ => none)
  expect rows.map(row => row.reading) == [carried(13, 8), carried(51, 5), :missing]
}

test "grid times that no key has cost nothing" {
  vast = Grid.new(-(1 << 55), 2, step: 1)
  expect quotes().resample(vast, :previous, _ => none).stream
    == [quote("Y", 1, 50), entry("Y", 2, carried(50, 1)), quote("X", 2, 10)]
  expect Symbols.new([]).resample(vast, :next, _ => none).stream.is_empty()
}

test "a grid may span all of the Ints" {
  low = Int.min_value()
  high = Int.max_value()
  series = Symbols.new([quote("L", low, 1), quote("M", 0, 2), quote("H", high, 3)])
  expect series.resample(Grid.new(low, high, step: high), :previous, _ => none).stream == [
    quote("L", low, 1),
    entry("L", -1, carried(1, low)),
    entry("L", high - 1, carried(1, low)),
    entry("M", high - 1, carried(2, 0)),
  ]
}

test "keyed resampling agrees with the model of each key alone, without width limits and with" (
  log: Log,
  ages: Limits,
  widths: Limits,
  first: Tick,
  last: Tick,
  step: Limit,
) {
  points = keyed_points(log)
  series = KeyedSeries.new(points)

  // The first grid may be empty, or end before a key starts. The second runs past the latest tick.
  for grid in [Grid.new(first, last, step + 1), Grid.new(first, 14, step + 1)] {
    for method in all_methods() {
      expect series.resample(grid, method, key => limit_of(ages, key))
        == KeyedSeries.new(resampled(points, grid, method, ages, widths: []))
      expect series.resample(grid, method, key => limit_of(ages, key), key => limit_of(widths, key))
        == KeyedSeries.new(resampled(points, grid, method, ages, widths))
    }
  }
}
