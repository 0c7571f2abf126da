import timealign { KeyedSeries, Series, gap, keyed, observed }
import ./helpers { Symbols, entry, quote, quotes, series_of }
import ./keyed_model { Log, alone, keyed_points, keys_of, stream_of }

test "a keyed series gives back its stream, its keys and each key's series" {
  series = Symbols.new([
    quote("A", 12, 90),
    quote("Y", 2, 50),
    entry("G", 7, :missing),
    quote("X", 2, 10),
    quote("Y", 1, 49),
  ])

  expect series.stream.map(each => "{each.key} at {each.point.time}")
    == ["Y at 1", "Y at 2", "X at 2", "G at 7", "A at 12"]
  expect series.keys() == ["Y", "X", "G", "A"]
  expect series.series("Y") == series_of([(1, 49), (2, 50)])
  expect series.series("G").points == [gap<Int>(7)]
  expect series.series("W").points.is_empty()
}

test "a keyed series without points has no keys" {
  expect Symbols.new([]).stream.is_empty() and Symbols.new([]).keys().is_empty()
}

test "a keyed series can be made again from its stream" {
  expect Symbols.new(quotes().stream) == quotes()
  expect Symbols.new(quotes().stream + [quote("X", 3, 9)]) != quotes()
}

test "a key can be a pair" {
  series = KeyedSeries<(Text, Int), F64>.new([
    keyed(("bed", 2), observed(5, 18.5)),
    keyed(("bed", 1), observed(6, 19.5)),
    keyed(("bed", 2), gap(7)),
  ])

  expect series.keys().map(((_, number)) => number) == [2, 1]
  expect series.series(("bed", 2)).points == [observed(5, 18.5), gap(7)]
}

test "a keyed series agrees with the model" (log: Log) {
  points = keyed_points(log)
  series = KeyedSeries.new(points)
  expect series.stream == stream_of(points)
  expect series.keys() == keys_of(points)
  for key in 0..5 { expect series.series(key) == Series.new(alone(points, key)) }
}
