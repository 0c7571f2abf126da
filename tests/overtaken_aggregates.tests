// An aggregate mustn't hide a reading that arrived late.
import timealign { Column, Grid, KeyedSeries, Series, gap, join_keyed, keyed, observed }
import ./helpers { all_methods, at, carried, point }

const a = 1
const b = 2
const c = 3

// The hour's closing value A was observed at `closed`, and then B arrives late.
fn close_then_late_reading(closed: Int) -> Series<Int> {
  Series.new([point(60, :observed(a, closed)), observed(50, b)])
}

test "previous gives a late reading, and not the older aggregate after it" {
  expect at(close_then_late_reading(1), each(59, 60, 61), :previous, each(15, none))
    == carried(b, 50)
}

test "a table and a keyed join pass over an aggregate that its own key has overtaken" {
  x = close_then_late_reading(1).points.map(each => keyed("X", each))
  log = KeyedSeries<Text, Int>.new(x + [keyed("Y", point(60, :observed(a, 1)))])
  rows = log.table(Grid.new(59, 61, step: 1), [
    Column { key: "X", method: :previous, max_age: 15 },
    Column { key: "X", method: :previous, max_age: none },
  ])

  expect rows.flat_map(row => row.readings) == List.filled(6, carried(b, 50))
  expect join_keyed(log.keys(), key => key, _ => 61, log, :previous, _ => none)
      .map(row => row.reading)
    == [carried(b, 50), carried(a, 1)]
}

test "an overtaken aggregate doesn't serve even when nothing else does" {
  expect at(close_then_late_reading(1), 55, :next, none) == :missing
}

test "filling passes over an overtaken aggregate, and leaves it alone" {
  known = close_then_late_reading(1).points
  expect Series.new(known + [gap(61)]).fill(:nearest, max_age: none).points
    == known + [point(61, carried(b, 50))]
}

test "an overtaken aggregate still counts in aggregating" {
  hour =
    close_then_late_reading(1).aggregate(Grid.new(60, 60, step: 60), (values, _) => copy values)
  expect hour.points[0].reading == :observed([b, a], 50)
}

test "an overtaken aggregate still ends a dropout, and overtakes a fill" {
  series = Series.new(close_then_late_reading(1).points + [point(60, carried(c, 55))])
  expect series.resample(Grid.new(60, 63, step: 3), :previous, none, max_width: 3).points
    == [point(60, carried(b, 50)), point(63, carried(b, 50))]
}

test "a reading that's no later than the aggregate's newest doesn't overtake it" {
  for closed in [50, 55] {
    expect at(close_then_late_reading(closed), 61, :previous, none) == carried(a, closed)
  }
}

test "an observation at an aggregate's stamp overtakes it, whichever was given first" {
  closing = point(60, :observed(a, 1))
  for method in all_methods() {
    expect at(Series.new([observed(60, b), closing]), 60, method, none) == :observed(b, 60)
    expect at(Series.new([closing, observed(60, b)]), 60, method, none) == :observed(b, 60)
  }
}

test "neither another aggregate nor a fill overtakes an aggregate" {
  for other in [point(55, :observed(b, 50)), point(55, carried(b, 50))] {
    expect at(Series.new([other, point(60, :observed(a, 1))]), 61, :previous, none) == carried(a, 1)
  }
}
