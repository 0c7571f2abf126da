import timealign { Grid, MaxWidth, keyed }
import ./helpers { Symbols, all_methods, carried, entry, off_the_clock, quote, thermometer }

fn sensors() -> Symbols {
  x = thermometer().points.map(each => keyed<Text, Int>("X", each))
  y = thermometer().points.map(each => keyed<Text, Int>("Y", each))
  Symbols.new(x + y + [quote("Z", 20, 7)])
}

fn width_of(key: Text) -> MaxWidth? {
  match key {
    "X" => 15
    "Z" => 0
    else => none
  }
}

test "each key is resampled under its own width limit, or under one for all" {
  grid = Grid.new(20, 20, step: 1)
  expect sensors().resample(grid, :nearest, _ => none, max_width: width_of).stream
    == [entry("X", 20, :missing), entry("Y", 20, carried(20, 10)), quote("Z", 20, 7)]
  expect sensors().resample(grid, :nearest, _ => none, max_width: _ => 15).stream
    == [entry("X", 20, :missing), entry("Y", 20, :missing), quote("Z", 20, 7)]
}

test "each key is filled under its own width limit, and another key doesn't end its dropout" {
  known = sensors().stream + [entry("X", 20, :missing)]
  series = Symbols.new(known + [entry("Y", 20, :missing)])
  expect series.fill(:nearest, _ => none, max_width: width_of)
    == Symbols.new(known + [entry("Y", 20, carried(20, 10))])
}

test "a key's dropouts end at its own fills' sources, and not at another key's" {
  x = off_the_clock().points.map(each => keyed<Text, Int>("X", each))
  series = Symbols.new(x + [entry("Y", 40, carried(7, 45))])
  expect series.fill(:previous, _ => none, _ => 20).series("X").points[2].reading == carried(20, 11)
  for method in all_methods() {
    for width in [19, 20] {
      expect series.fill(method, _ => none, _ => width).series("X")
        == off_the_clock().fill(method, none, width)
    }
  }
}

test "a key that has no answer to give needs no width limit" {
  widths = Map<Text, MaxWidth>.of_pairs([("X", 15), ("Y", 15)])
  early = sensors().resample(Grid.new(0, 10, step: 5), :previous, _ => none, key => widths[key])
  expect early.keys() == ["X", "Y"]

  series = Symbols.new(sensors().stream + [entry("X", 20, :missing)])
  expect series.fill(:next, _ => none, key => widths[key]) == series
}
