import timealign { KeyedSeries, MaxAge, Method, Reading, join_keyed }
import ./helpers { Symbols, all_methods, carried, quote, quotes }
import ./keyed_model { Limits, Log, Sensor, alone, keyed_points, limit_of }
import ./model { Tick, reading_at }

fn prices(
  items: [(Text, Int)],
  series: Symbols,
  method: Method<Int>,
  max_age: fn(Text) -> MaxAge?,
) -> List<Reading<Int>> {
  rows = join_keyed(items, order => order.0, order => order.1, series, method, max_age)
  rows.map(row => row.reading)
}

const orders: List<(Text, Int)> = [("Y", 6), ("X", 4), ("A", 6), ("W", 6), ("X", 5)]

test "each order gets its own symbol's quote" {
  expect prices(orders, quotes(), :previous, _ => none)
    == [carried(51, 5), carried(10, 2), :missing, :missing, :observed(12, 5)]
  expect prices(orders, quotes(), :next, _ => none)
    == [:missing, carried(11, 5), carried(90, 12), :missing, :observed(11, 5)]
}

test "each key can have its own limit, or none" {
  limits = Map<Text, MaxAge?>.of_pairs([("X", 2), ("Y", 10), ("A", none)])
  expect prices(
    [("X", 7), ("X", 9), ("Y", 9), ("A", 1000)],
    quotes(),
    :previous,
    key => limits[key],
  ) == [carried(12, 5), :missing, carried(51, 5), carried(90, 12)]
}

test "one limit can serve every key" {
  expect prices([("X", 7), ("Y", 8), ("A", 14)], quotes(), :previous, _ => 2)
    == [carried(12, 5), :missing, carried(90, 12)]
}

test "a limit is asked for once, and only for a known key that has an item" {
  var asked = List<Text>()
  _ = prices([("X", 7), ("W", 7), ("X", 9)], quotes(), :previous, key => {
    asked.push(key)
    none
  })

  expect asked == ["X"]
}

// Each order is placed 10 after the one before, by a clock that starts at 0.
fn prices_by_a_running_clock(symbols: [Text]) -> List<Reading<Int>> {
  series = Symbols.new([quote("X", 0, 1), quote("Y", 0, 50), quote("Y", 25, 99)])
  var clock = 0
  rows = join_keyed(
    symbols,
    symbol => symbol,
    _ => {
      clock += 10
      clock
    },
    series,
    :previous,
    _ => none,
  )
  rows.map(row => row.reading)
}

test "a running clock doesn't give an order a later quote" {
  expect prices_by_a_running_clock(["X", "Y", "X"])
    == [carried(1, 0), carried(50, 0), carried(1, 0)]
}

test "a running clock counts the orders whose keys are unknown" {
  expect prices_by_a_running_clock(["W", "W", "Y"]) == [:missing, :missing, carried(99, 25)]
}

test "every item that's joined to an empty keyed series gets missing" {
  for method in all_methods() {
    expect prices(orders, Symbols.new([]), method, _ => none)
      == orders.map(_ => Reading<Int>.missing)
  }
}

test "a keyed join agrees with the model of each key alone" (
  log: Log,
  items: List<(Sensor, Tick)>,
  limits: Limits,
) {
  points = keyed_points(log)
  series = KeyedSeries.new(points)
  for method in all_methods() {
    joined = join_keyed(
      items,
      item => Int(item.0),
      item => item.1,
      series,
      method,
      key => limit_of(limits, key),
    )
    expect joined.map(row => row.item) == items
    expect joined.map(row => row.reading) == items.map(
      ((key, time)) => reading_at(alone(points, key), time, method, limit_of(limits, key))
    )
  }
}

test "a keyed join asks for each item's key and time once, in order" (
  log: Log,
  items: List<(Sensor, Tick)>,
) {
  points = keyed_points(log)
  positions = List.filled_by(items.size, k => k)
  for method in all_methods() {
    // Each function gives the next item's answer, whichever item it's asked about.
    var keys_asked = List<Int>(), times_asked = List<Int>()
    joined = join_keyed(
      positions,
      k => {
        keys_asked.push(k)
        Int(items[keys_asked.size - 1].0)
      },
      k => {
        times_asked.push(k)
        items[times_asked.size - 1].1
      },
      KeyedSeries.new(points),
      method,
      _ => none,
    )

    expect keys_asked == positions and times_asked == positions
    expect joined.map(row => row.reading)
      == items.map(((key, time)) => reading_at(alone(points, key), time, method, none))
  }
}
