// Short ways to write series and expected readings.
import timealign { MaxAge, Method, Point, Position, Reading, Series, Sources, join, observed }

pub fn series_of(samples: [(Int, Int)]) -> Series<Int> {
  Series.new(samples.map(((time, value)) => observed(time, value)))
}

pub fn carried(value: Int, source: Int) -> Reading<Int> { between(value, source, source) }

pub fn between(value: Int, first: Int, last: Int) -> Reading<Int> {
  :filled(value, Sources { first, last })
}

pub fn point(time: Int, reading: Reading<Int>) -> Point<Int> { Point { time, reading } }

pub fn at(series: Series<Int>, time: Int, method: Method<Int>, max_age: MaxAge?) -> Reading<Int> {
  join([time], each => each, series, method, max_age)[0].reading
}

// A line through whole numbers, rounded toward the earlier value.
pub fn straight(before: Int, after: Int, position: Position) -> Int {
  before + (after - before) * (position.time - position.before) / (position.after - position.before)
}

pub fn all_methods() -> List<Method<Int>> { [:previous, :next, :nearest, :interpolate(straight)] }
