import timealign { Series, gap, join, observed }
import ./helpers { all_methods, at, between, carried, point, series_of }
import ./model { Entry, Tick, points_of }

data Order { id: Text, placed: Int }

test "orders get the latest quote, and stay in the order given" {
  quotes = Series<Text>.new([observed(10, "bid 99"), observed(20, "bid 98")])
  orders = [
    Order { id: "late", placed: 25 },
    Order { id: "early", placed: 9 },
    Order { id: "on time", placed: 10 },
  ]

  joined = join(orders, order => order.placed, quotes, :previous, max_age: none)
  expect joined.map(row => row.item.id) == ["late", "early", "on time"]
  expect joined.map(row => row.reading.value() else "no quote") == ["bid 98", "no quote", "bid 99"]
}

test "a value is observed only at its own time, and filled after it" {
  series = series_of([(10, 1)])
  expect at(series, 9, :previous, none) == :missing
  expect at(series, 10, :previous, none) == :observed(1, 10)
  expect at(series, 11, :previous, none) == carried(1, 10)
}

test "a value may be exactly as old as the limit, and no older" {
  series = series_of([(10, 1)])
  expect at(series, 15, :previous, 5) == carried(1, 10)
  expect at(series, 16, :previous, 5) == :missing
  expect at(series, 10, :previous, 0) == :observed(1, 10)
  expect at(series, 11, :previous, 0) == :missing
}

test "previous takes the last of equal times, and passes over gaps" {
  series = Series<Int>.new([observed(10, 1), observed(10, 2), gap(10), gap(12)])
  expect at(series, 10, :previous, none) == :observed(2, 10)
  expect at(series, 13, :previous, none) == carried(2, 10)
}

test "a fill is as old as its source" {
  series = Series.new([point(10, carried(1, 3))])
  expect at(series, 11, :previous, 8) == carried(1, 3)
  expect at(series, 11, :previous, 7) == :missing
  expect at(series, 10, :previous, 6) == :missing
}

test "previous doesn't use a fill until all of its sources have been observed" {
  series = Series.new([observed(0, 1), point(5, between(2, 0, 10))])
  expect at(series, 9, :previous, none) == carried(1, 0)
  expect at(series, 10, :previous, none) == between(2, 0, 10)
}

test "times may be as far apart as Ints can be" {
  series = series_of([(Int.min_value(), 1)])
  expect at(series, Int.max_value(), :previous, none) == carried(1, Int.min_value())
  expect at(series, Int.max_value(), :previous, Int.max_value()) == :missing
  expect at(series, -1, :previous, Int.max_value()) == carried(1, Int.min_value())
}

test "either side may be empty" {
  expect at(series_of([]), 3, :previous, none) == :missing
  expect join(List<Int>(), time => time, series_of([(1, 1)]), :previous, none).is_empty()
}

test "next takes the first of equal times, within the limit" {
  series = series_of([(10, 1), (10, 2)])
  expect at(series, 6, :next, 3) == :missing
  expect at(series, 7, :next, 3) == carried(1, 10)
  expect at(series, 10, :next, 3) == :observed(1, 10)
  expect at(series, 11, :next, none) == :missing
}

test "next doesn't use a value that was carried from the past" {
  series = Series.new([point(5, carried(1, 0)), observed(6, 2)])
  expect at(series, 4, :next, none) == carried(2, 6)
}

test "nearest gives a tie to the earlier point" {
  series = series_of([(10, 1), (10, 2), (20, 3), (20, 4)])
  expect at(series, 15, :nearest, none) == carried(2, 10)
  expect at(series, 16, :nearest, none) == carried(3, 20)
  expect at(series, 20, :nearest, none) == :observed(4, 20)
  expect at(series, 15, :nearest, 4) == :missing
}

test "stale fills don't hide a fresh observation from nearest" {
  series = Series.new([point(8, carried(1, 0)), point(9, carried(1, 0)), observed(10, 2)])
  expect at(series, 8, :nearest, 3) == carried(2, 10)
  expect at(series, 8, :nearest, 8) == carried(1, 0)
}

test "nearest compares distances that don't fit in an Int" {
  series = series_of([(Int.min_value(), 1), (Int.max_value(), 2)])
  expect at(series, -1, :nearest, none).value() == 1
  expect at(series, 0, :nearest, none).value() == 2
}

test "a join asks for each item's time once, in order" (entries: List<Entry>, times: List<Tick>) {
  positions = List.filled_by(times.size, k => k)
  for method in all_methods() {
    var asked = List<Int>()
    _ = join(
      positions,
      k => {
        asked.push(k)
        times[k]
      },
      Series.new(points_of(entries)),
      method,
      none,
    )
    expect asked == positions
  }
}
