import timealign {
  Column, Grid, KeyedSeries, Reading, Row, Series, Sources, keyed, linear, observed,
}
import ./helpers { Choice, Symbols, all_methods, carried, quote, quotes }
import ./keyed_model { Log, Sensor, alone, keyed_points }
import ./model { Entry, Limit, Tick, points_of, reading_at }

fn filled(value: F64, first: Int, last: Int) -> Reading<F64> {
  :filled(value, Sources { first, last })
}

test "a table lines sensors up, each by its own method and limit" {
  log = KeyedSeries<Text, F64>.new([
    keyed("T", observed(0, 18.0)),
    keyed("T", observed(40, 26.0)),
    keyed("D", observed(4, 1.0)),
    keyed("D", observed(25, 0.0)),
  ])

  rows = log.table(Grid.new(0, 30, step: 10), [
    Column { key: "D", method: :previous, max_age: 10 },
    Column { key: "T", method: :interpolate(linear), max_age: none },
    Column { key: "W", method: :previous, max_age: none },
  ])

  expect rows.map(row => row.time) == [0, 10, 20, 30]
  expect rows[0].readings == [:missing, :observed(18.0, 0), :missing]
  expect rows[1].readings == [filled(1.0, 4, 4), filled(20.0, 0, 40), :missing]
  expect rows[2].readings == [:missing, filled(22.0, 0, 40), :missing]
  expect rows[3].readings == [filled(0.0, 25, 25), filled(24.0, 0, 40), :missing]
}

test "several columns may have the same key" {
  rows = quotes().table(Grid.new(4, 4, step: 1), [
    Column { key: "X", method: :next, max_age: none },
    Column { key: "Y", method: :previous, max_age: none },
    Column { key: "X", method: :previous, max_age: 2 },
    Column { key: "X", method: :previous, max_age: 1 },
  ])

  expect rows[0].readings == [carried(11, 5), carried(50, 1), carried(10, 2), :missing]
}

test "without columns, each row has only its time" {
  expect quotes().table(Grid.new(0, 5, step: 5), [])
    == [Row<Int> { time: 0, readings: [] }, Row<Int> { time: 5, readings: [] }]
}

test "a table agrees with the model of each column's key alone" (
  log: Log,
  choices: List<(Sensor, Choice, Limit?)>,
  first: Tick,
  last: Tick,
  step: Limit,
) {
  points = keyed_points(log)
  grid = Grid.new(first, last, step + 1)
  columns = choices.map(((key, choice, limit)) => {
    Column<Int, Int> { key, method: all_methods()[choice], max_age: limit }
  })

  expect KeyedSeries.new(points).table(grid, columns) == grid.times().map(time => {
    readings =
      columns.map(each => reading_at(alone(points, each.key), time, each.method, each.max_age))
    Row { time, readings }
  })
}

test "columns that share a key get what resampling gives for each method and limit" (
  entries: List<Entry>,
) {
  points = points_of(entries)
  grid = Grid.new(-14, 14, step: 1)
  columns = all_methods().flat_map(method => {
    List.filled_by(26, limit => Column<Int, Int> { key: 0, method, max_age: limit })
  })

  rows = KeyedSeries.new(points.map(each => keyed(0, each))).table(grid, columns)
  for c, column in columns {
    regular = Series.new(points).resample(grid, column.method, column.max_age)
    expect rows.map(row => row.readings[c]) == regular.points.map(each => each.reading)
  }
}

test "a table may span all of the Ints" {
  low = Int.min_value()
  high = Int.max_value()
  series = Symbols.new([quote("X", low, 1), quote("X", high, 2)])
  columns: List<Column<Text, Int>> = [
    Column { key: "X", method: :previous, max_age: none },
    Column { key: "X", method: :next, max_age: none },
    Column { key: "X", method: :nearest, max_age: high },
  ]

  expect series.table(Grid.new(low, high, step: high), columns).map(row => row.readings) == [
    [:observed(1, low), :observed(1, low), :observed(1, low)],
    [carried(1, low), carried(2, high), carried(1, low)],
    [carried(1, low), carried(2, high), carried(2, high)],
  ]
}
