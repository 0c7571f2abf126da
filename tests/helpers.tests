// Short ways to write series and expected readings.
import timealign {
  Grid, KeyedPoint, KeyedSeries, MaxAge, Method, Point, Position, Reading, Series, Sources, join,
  keyed, observed,
}

pub fn series_of(samples: [(Int, Int)]) -> Series<Int> {
  Series.new(samples.map(((time, value)) => observed(time, value)))
}

// A thermometer that's silent from 10 to 35.
pub fn thermometer() -> Series<Int> { series_of([(0, 10), (10, 20), (35, 45), (40, 50)]) }

// A thermometer that reports a little off the clock, resampled so that only fills and gaps are
// left.
pub fn off_the_clock() -> Series<Int> {
  series_of([(1, 10), (11, 20), (31, 40), (81, 90)])
    .resample(Grid.new(0, 80, step: 10), :nearest, max_age: 2)
}

pub fn carried(value: Int, source: Int) -> Reading<Int> { between(value, source, source) }

pub fn between(value: Int, first: Int, last: Int) -> Reading<Int> {
  :filled(value, Sources { first, last })
}

pub fn point(time: Int, reading: Reading<Int>) -> Point<Int> { Point { time, reading } }

pub fn at(series: Series<Int>, time: Int, method: Method<Int>, max_age: MaxAge?) -> Reading<Int> {
  join([time], each => each, series, method, max_age)[0].reading
}

// A line through whole numbers, rounded toward the earlier value.
pub fn straight(before: Int, after: Int, position: Position) -> Int {
  before + (after - before) * (position.time - position.before) / (position.after - position.before)
}

pub fn all_methods() -> List<Method<Int>> { [:previous, :next, :nearest, :interpolate(straight)] }

// A position in `all_methods()`, for a test to draw.
pub type Choice = Int where 0 <= it < 4

pub type Symbols = KeyedSeries<Text, Int>

pub fn quote(symbol: Text, time: Int, price: Int) -> KeyedPoint<Text, Int> {
  keyed(symbol, observed(time, price))
}

pub fn entry(symbol: Text, time: Int, reading: Reading<Int>) -> KeyedPoint<Text, Int> {
  keyed(symbol, Point { time, reading })
}

// Y and X share a time, X has a tie of its own, and A is first quoted after both.
pub fn quotes() -> Symbols {
  Symbols.new([
    quote("Y", 1, 50),
    quote("X", 2, 10),
    quote("X", 5, 11),
    quote("Y", 5, 51),
    quote("X", 5, 12),
    quote("A", 12, 90),
  ])
}
