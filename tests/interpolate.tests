import timealign { Position, Series, join, linear, observed }
import ./helpers { at, between, point, series_of, straight }

test "an interpolated value records both of its sources" {
  series = series_of([(10, 0), (10, 100), (20, 200), (20, 900)])
  expect at(series, 13, :interpolate(straight), none) == between(130, 10, 20)
}

test "an observation at the time is used as it is, and nothing is extrapolated" {
  series = series_of([(10, 100), (20, 200)])
  expect at(series, 20, :interpolate(straight), 0) == :observed(200, 20)
  expect at(series, 9, :interpolate(straight), none) == :missing
  expect at(series, 21, :interpolate(straight), none) == :missing
}

test "both ends have to be within the limit" {
  series = series_of([(10, 100), (20, 200)])
  expect at(series, 13, :interpolate(straight), 6) == :missing
  expect at(series, 14, :interpolate(straight), 6) == between(140, 10, 20)
  expect at(series, 17, :interpolate(straight), 6) == :missing
}

test "interpolating between fills keeps their original sources" {
  series = Series.new([point(10, between(100, 0, 30)), point(20, between(200, 0, 30))])
  expect at(series, 15, :interpolate(straight), 15) == between(150, 0, 30)
  expect at(series, 15, :interpolate(straight), 14) == :missing
}

fn transition(before: Text, after: Text, _position: Position) -> Text { "{before} to {after}" }

test "values of any type can be interpolated" {
  vent = Series<Text>.new([observed(0, "shut"), observed(9, "open")])
  expect join([4], time => time, vent, :interpolate(transition), none)[0].reading.value()
    == "shut to open"
}

test "linear is exact on times in nanoseconds, and on a flat line" {
  start = 1_800_000_000_000_000_001
  expect linear(10.0, 20.0, Position { before: start, time: start + 1, after: start + 4 }) == 12.5
  expect linear(0.1, 0.1, Position { before: 0, time: each(1..10), after: 10 }) == 0.1
}

test "linear doesn't overflow on the widest times and values" {
  middle = Position { before: Int.min_value(), time: 0, after: Int.max_value() }
  expect linear(-F64.max_value(), F64.max_value(), middle) == 0.0
}

test "linear starts from the earlier value, even if the rise is too large for a float" {
  large = F64.from_bits(0x7fe0_0000_0000_0000)  // 2^1023
  quarter = Position { before: 0, time: 1, after: 4 }
  expect linear(-large, large, quarter) == -large / 2.0
  expect linear(large, -large, quarter) == large / 2.0
}

test "linear is exact on a line through whole numbers" (
  start: i32,
  slope: i16,
  behind: u8,
  power: u8,
) {
  // The width is a power of two, so that the fraction is exact too.
  width = 2 << Int(power % 8)
  elapsed = 1 + Int(behind) % (width - 1)
  position = Position { before: -7, time: elapsed - 7, after: width - 7 }
  expect linear(F64(start), F64(Int(start) + Int(slope) * width), position)
    == F64(Int(start) + Int(slope) * elapsed)
}

test "linear doesn't pass its end when the time is just short of a distant point" {
  // This is one nanosecond before the end of a gap of 417 days.
  last_moment = Position { before: 0, time: (1 << 55) - 1, after: 1 << 55 }
  expect linear(100.0, 0.1, last_moment) >= 0.1
  expect linear(F64.from_bits(0x7ca8_0000_0000_0000), F64.max_value(), last_moment).is_finite()
  expect linear(F64.infinity(), F64.infinity(), last_moment) == F64.infinity()
}

// Any distance, with small and huge ones equally likely.
fn distance(bits: u64, shift: u8) -> Int { max(Int(bits >> (1 + Int(shift % 63))), 1) }

test "linear stays between any two finite values" (
  before: F64,
  after: F64,
  behind: u64,
  ahead: u64,
  shifts: (u8, u8),
) {
  position = Position {
    before: -distance(behind, shifts.0),
    time: 0,
    after: distance(ahead, shifts.1),
  }

  expect 0.0 < position.fraction() < 1.0
  if before.is_finite() and after.is_finite() {
    expect min(before, after) <= linear(before, after, position) <= max(before, after)
  }
}
