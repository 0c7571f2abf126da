// Four uses of the package. In your own project, import it by the name that you added it under.
import timealign {
  Column, Grid, KeyedSeries, Reading, Series, join, join_keyed, keyed, linear, observed,
}

data Order { id: Text, placed: Int }
data Trade { symbol: Text, placed: Int }

// Pairs orders with the latest quote. Times are in milliseconds.
fn backtest() {
  quotes = Series.new([observed(1000, 101.25), observed(1400, 101.5), observed(5000, 99.75)])
  orders = [
    Order { id: "A", placed: 900 },
    Order { id: "B", placed: 1400 },
    Order { id: "C", placed: 1650 },
    Order { id: "D", placed: 4999 },
  ]

  Console.print("Orders, with quotes at most 500 ms old")
  for row in join(orders, order => order.placed, quotes, :previous, max_age: 500) {
    Console.print("  {row.item.id} at {row.item.placed}: {describe(row.reading)}")
  }
}

// Lines up a slow thermometer and a fast hygrometer that drops out. Times are in minutes.
fn greenhouse() {
  temperature =
    Series.new([observed(0, 18.0), observed(16, 20.0), observed(30, 23.5), observed(55, 25.0)])
  humidity = Series.new([
    observed(2, 61.0),
    observed(5, 63.0),
    observed(8, 65.0),
    observed(41, 58.0),
    observed(49, 56.0),
  ])

  grid = Grid.new(10, 50, step: 10)
  degrees = temperature.resample(grid, :interpolate(linear), max_age: 15)
  means = humidity.aggregate(grid, (values, _) => values.sum() / F64(values.size))
  percent = means.fill(:previous, max_age: 15)

  Console.print("Greenhouse, every 10 minutes")
  for k, time in grid.times() {
    left = describe(degrees.points[k].reading).pad_end(30)
    Console.print("  {time}: temperature {left} humidity {describe(percent.points[k].reading)}")
  }
}

// The same backtest for a stream that mixes symbols, and the prices that were known each second.
fn many_symbols() {
  quotes = KeyedSeries<Text, F64>.new([
    keyed("ACME", observed(1000, 101.25)),
    keyed("ACME", observed(1400, 101.5)),
    keyed("BOLT", observed(1600, 7.5)),
  ])

  trades = [Trade { symbol: "BOLT", placed: 1500 }, Trade { symbol: "ACME", placed: 1650 }]
  Console.print("Trades, each with its own symbol's quote")
  for row in join_keyed(
    trades,
    trade => trade.symbol,
    trade => trade.placed,
    quotes,
    :previous,
    _ => 500,
  ) {
    Console.print("  {row.item.symbol} at {row.item.placed}: {describe(row.reading)}")
  }

  Console.print("Prices, every second")
  for each in quotes.resample(Grid.new(1000, 2000, step: 1000), :previous, _ => none).stream {
    Console.print("  {each.key} at {each.point.time}: {describe(each.point.reading)}")
  }
}

type Sensor = rain | temperature

// Sums the rain and averages the temperature from one log, and puts them side by side.
fn weather() {
  log = KeyedSeries<Sensor, F64>.new([
    keyed(:temperature, observed(3, 18.0)),
    keyed(:rain, observed(4, 0.5)),
    keyed(:temperature, observed(7, 19.0)),
    keyed(:rain, observed(9, 1.5)),
    keyed(:rain, observed(25, 0.25)),
  ])

  grid = Grid.new(10, 30, step: 10)
  summaries = log.aggregate(grid, (sensor, values, _) => match sensor {
    :rain => values.sum()
    :temperature => values.sum() / F64(values.size)
  })

  // A temperature holds for a while, but the same rain doesn't fall twice.
  filled = summaries.fill(:previous, sensor => if sensor is :temperature { 15 } else { 0 })
  Console.print("Weather, every 10 minutes")
  columns: List<Column<Sensor, F64>> = [
    Column { key: :rain, method: :previous, max_age: 9 },
    Column { key: :temperature, method: :previous, max_age: 15 },
  ]

  for row in filled.table(grid, columns) {
    Console.print("  {row.time}: {row.readings.map(describe).join(", ")}")
  }
}

fn describe(reading: Reading<F64>) -> Text {
  match reading {
    :observed(value, _) => "{value.to_fixed(2)} observed"
    :filled(value, sources) if sources.first == sources.last =>
      "{value.to_fixed(2)} filled from {sources.first}"
    :filled(value, sources) => "{value.to_fixed(2)} filled from {sources.first} and {sources.last}"
    :missing => "missing"
  }
}

fn main() {
  backtest()
  greenhouse()
  many_symbols()
  weather()
}
