import timealign { Grid }

test "a grid includes its last time only if a step lands on it" {
  expect Grid.new(-5, 15, step: 10).times() == [-5, 5, 15]
  expect Grid.new(-5, 14, step: 10).times() == [-5, 5]
  expect Grid.new(3, 3, step: 10).times() == [3]
  expect Grid.new(3, 2, step: 10).times().is_empty()
}

test "a covering grid is on multiples of its step" {
  expect Grid.covering(-15, 11, step: 10).times() == [-10, 0, 10, 20]
  expect Grid.covering(-10, 10, step: 10).times() == [-10, 0, 10]
  expect Grid.covering(3, 2, step: 10).times().is_empty()
}

test "a grid can span all of the Ints" {
  low = Int.min_value()
  high = Int.max_value()
  expect Grid.new(low, high, step: high).times() == [low, -1, high - 1]
  expect Grid.covering(low, 0, step: high).times() == [-high, 0]
}

test "a grid that can't exist is refused" {
  expect Grid.new(0, 10, step: each(0, -1)) fails :step_not_positive
  expect Grid.covering(0, 10, step: each(0, -1)) fails :step_not_positive
  expect Grid.new(Int.min_value(), Int.max_value(), step: 1) fails :too_many_times
  expect Grid.covering(Int.max_value() - 1, Int.max_value(), step: 10) fails :past_largest_time
}
