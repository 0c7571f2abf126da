// Evenly spaced times. A grid is chosen by the caller and never taken from the data, so that adding
// a point can't move it.

pub type Grid { pub readonly first: Int, pub readonly step: Int, pub readonly size: Size }
  claim @step > 0 and @first + (@size - 1) * @step <= Int.max_value()

pub type GridError = step_not_positive | too_many_times | past_largest_time

GridError is Shown {
  fn text(self) -> Text {
    match self {
      :step_not_positive => "a grid's step has to be at least 1"
      :too_many_times => "the grid has more times than a list could hold"
      :past_largest_time => "the grid would end after the largest Int"
    }
  }
}

// The times first, first + step and so on, up to and including `last` if a step lands on it. It's
// empty if `last` is before `first`.
pub fn Grid.new(first: Int, last: Int, step: Int) -> Grid fails GridError {
  claim fails == (step <= 0 or (last - first) / step >= 1 << 56)
  claim if succeeds { result.first == first and result.step == step }
  claim if succeeds and first <= last { result.size == (last - first) / step + 1 }
  claim if succeeds {
    every k: Size { (k < result.size) == (first + k * step <= last) }
  }

  if step <= 0 { fail :step_not_positive }
  if last < first { return Grid { first, step, size: 0 } }
  size = Size.of((i128(last) - i128(first)) / i128(step) + 1) else fail :too_many_times
  Grid { first, step, size }
}

// The multiples of `step` that end the intervals in which the times `first` to `last` fall, such as
// whole hours. It's empty if `last` is before `first`.
pub fn Grid.covering(first: Int, last: Int, step: Int) -> Grid fails GridError {
  claim if step <= 0 or last < first { fails == (step <= 0) }
  claim if step > 0 and first <= last {
    steps_to_end = last.ceil_div(step)
    fails
      == (steps_to_end * step > Int.max_value() or steps_to_end - first.ceil_div(step) >= 1 << 56)
  }

  claim if succeeds { result.step == step and (result.size == 0) == (last < first) }
  claim if succeeds and first <= last {
    end = result.first + (result.size - 1) * step
    result.first % step == 0
      and result.first - step < first <= result.first
      and end - step < last <= end
  }

  if step <= 0 { fail :step_not_positive }
  if last < first { return Grid { first, step, size: 0 } }
  Grid.new(round_up(first, step), round_up(last, step), step)
}

fn round_up(time: Int, step: Int) -> Int fails GridError {
  require step > 0
  claim fails == (time.ceil_div(step) * step > Int.max_value())
  claim if succeeds { result == time.ceil_div(step) * step }
  claim if succeeds { result % step == 0 and result - step < time <= result }

  past = time.floor_mod(step)
  if past == 0 { time } else { time.checked_add(step - past) else fail :past_largest_time }
}

pub fn Grid.times(self) -> List<Int> {
  claim result.size == @size and every k in 0..@size { result[k] == @first + k * @step }
  claim every j in 0..@size {
    every i in 0..j { result[i] < result[j] }
  }

  List.filled_by(@size, k => Int(i128(@first) + i128(k) * i128(@step)))
}

// The grid's times that are at or after `time`.
pub fn since(grid: Grid, time: Int) -> Grid {
  claim result.step == grid.step and result.size <= grid.size
  claim result.size == 0 or result.first == grid.first + (grid.size - result.size) * grid.step
  claim every k in 0..grid.size {
    (grid.first + k * grid.step >= time) == (k >= grid.size - result.size)
  }

  if time <= grid.first { return grid }
  skipped = (i128(time) - i128(grid.first) - 1) / i128(grid.step) + 1
  if skipped >= grid.size { return Grid { ..grid, size: 0 } }
  first = Int(i128(grid.first) + skipped * i128(grid.step))
  Grid { first, step: grid.step, size: grid.size - Int(skipped) }
}
