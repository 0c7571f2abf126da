// A call's memory has to be in proportion to its input and output, even if values differ in size.
import tasks
import timealign { Point, Series, observed }

const small = "a"

// One copy of this is a sixty-fourth of the limit below.
fn large() -> Text { "x".repeat(256 << 10) }

// The test fails if `count_points` uses more than 16 MB.
fn in_little_memory(count_points: concurrent fn() -> Int) -> Int {
  tasks.isolated(limits: tasks.Limits { memory: 16 << 20 }, count_points)
}

test "fill doesn't copy a value for points that have their own" {
  points = List.filled_by(1000, _ => observed<Text>(0, small)) + [observed(0, large())]
  series = Series.new(points)
  expect in_little_memory(() => series.fill(:previous, max_age: none).points.size) == 1001
}
