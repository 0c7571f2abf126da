import timealign { Grid, KeyedPoint, KeyedSeries, Series, keyed }
import ./helpers { Symbols, carried, entry, quote, quotes }
import ./keyed_model { Log, alone, keyed_points, keys_by }
import ./model { Limit, Tick }

fn bars(grid: Grid) -> Symbols {
  quotes().aggregate(grid, (key, values, _) => {
    if key == "Y" { values.max() else panic("it's never empty") } else { values.sum() }
  })
}

test "each key is summarized in its own way, from its first point on" {
  expect bars(Grid.new(5, 15, step: 5)).stream == [
    quote("Y", 5, 51),
    quote("X", 5, 33),
    entry("Y", 10, :missing),
    entry("X", 10, :missing),
    entry("Y", 15, :missing),
    entry("X", 15, :missing),
    entry("A", 15, :observed(90, 12)),
  ]
}

test "keyed summaries can be filled" {
  summaries = bars(Grid.new(5, 15, step: 5))
  var expected = copy summaries.stream
  expected[2] = entry("Y", 10, carried(51, 5))
  expected[3] = entry("X", 10, carried(33, 5))
  expect summaries.fill(:previous, _ => 5).stream == expected
}

test "intervals before a key's first point cost nothing, and a key that's left none is left out" {
  summaries = bars(Grid.new(-(1 << 55), 2, step: 1))
  expect summaries.stream == [quote("Y", 1, 50), entry("Y", 2, :missing), quote("X", 2, 10)]
  expect summaries.keys() == ["Y", "X"]
}

data Refused { key: Text }

test "the first key's failure in the caller's function passes through" {
  expect quotes().aggregate(Grid.new(5, 15, step: 5), (key, values, _) => {
    if key != "Y" { fail Refused { key } }
    values.size
  }) fails Refused { key: "X" }
}

test "a keyed aggregate agrees with each key's own" (
  log: Log,
  first: Tick,
  last: Tick,
  step: Limit,
) {
  points = keyed_points(log)
  grid = Grid.new(first, last, step + 1)
  var expected = List<KeyedPoint<Int, Text>>()
  for k, time in grid.times() {
    for key in keys_by(points, time) {
      own = Series.new(alone(points, key))
        .aggregate(grid, (values, times) => "{key}: {values} at {times}")
      expected.push(keyed(key, own.points[k]))
    }
  }

  summaries =
    KeyedSeries.new(points).aggregate(grid, (key, values, times) => "{key}: {values} at {times}")
  expect summaries.stream == expected
}
