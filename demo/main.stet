// Two uses of the package. In your own project, import it by the name that you added it under.
import timealign { Grid, Reading, Series, join, linear, observed }

data Order { id: Text, placed: Int }

// Pairs orders with the latest quote. Times are in milliseconds.
fn backtest() {
  quotes = Series.new([observed(1000, 101.25), observed(1400, 101.5), observed(5000, 99.75)])
  orders = [
    Order { id: "A", placed: 900 },
    Order { id: "B", placed: 1400 },
    Order { id: "C", placed: 1650 },
    Order { id: "D", placed: 4999 },
  ]

  Console.print("Orders, with quotes at most 500 ms old")
  for row in join(orders, order => order.placed, quotes, :previous, max_age: 500) {
    Console.print("  {row.item.id} at {row.item.placed}: {describe(row.reading)}")
  }
}

// Lines up a slow thermometer and a fast hygrometer that drops out. Times are in minutes.
fn greenhouse() {
  temperature =
    Series.new([observed(0, 18.0), observed(16, 20.0), observed(30, 23.5), observed(55, 25.0)])
  humidity = Series.new([
    observed(2, 61.0),
    observed(5, 63.0),
    observed(8, 65.0),
    observed(41, 58.0),
    observed(49, 56.0),
  ])

  grid = Grid.new(10, 50, step: 10)
  degrees = temperature.resample(grid, :interpolate(linear), max_age: 15)
  means = humidity.aggregate(grid, (values, _) => values.sum() / F64(values.size))
  percent = means.fill(:previous, max_age: 15)

  Console.print("Greenhouse, every 10 minutes")
  for k, time in grid.times() {
    left = describe(degrees.points[k].reading).pad_end(30)
    Console.print("  {time}: temperature {left} humidity {describe(percent.points[k].reading)}")
  }
}

fn describe(reading: Reading<F64>) -> Text {
  match reading {
    :observed(value, _) => "{value.to_fixed(2)} observed"
    :filled(value, sources) if sources.first == sources.last =>
      "{value.to_fixed(2)} filled from {sources.first}"
    :filled(value, sources) => "{value.to_fixed(2)} filled from {sources.first} and {sources.last}"
    :missing => "missing"
  }
}

fn main() {
  backtest()
  greenhouse()
}
