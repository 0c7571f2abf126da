// Finds, for many reaches at once, the last point that's within reach of each time.

// A point as a search sees it. It can serve a time that's at or after `time`, and no more than the
// reach before `source`. One without a source serves none.
pub data Mark { time: Int, source: Int? }

// For each reach and each time, the position of the last mark that can serve that time. The marks
// and the times have to be in order. Each mark is passed once, however many reaches there are.
pub fn find_last(marks: [Mark], times: [Int], reaches: [i128]) -> List<List<Size?>> {
  var found = List.filled(reaches.size, List<Size?>.filled(times.size, none))
  var steps = List<Step>(), passed = 0
  for k, time in times {
    while passed < marks.size and marks[passed].time <= time {
      if marks[passed].source is some(source) { add(edit steps, Step { at: passed, source }) }
      passed += 1
    }

    for j, reach in reaches { found[j][k] = last_step_by(steps, i128(time) + reach) }
  }

  found
}

// A mark that has been passed, and that's still the answer for some reach.
data Step { at: Size, source: Int }

// The new step hides any whose source is no earlier, so the sources of those that are left rise.
fn add(edit steps: List<Step>, step: Step) {
  while steps.last() is some(top) and top.source >= step.source { _ = steps.pop() }
  steps.push(step)
}

// The answer is nearly always the top step or the one below, so this searches from there, in
// strides that double.
fn last_step_by(steps: [Step], latest: i128) -> Size? {
  var stride = 1
  while stride < steps.size and steps[steps.size - stride].source > latest { stride *= 2 }

  start = max(steps.size - stride, 0)
  end = start + steps[start..].partition_point(step => step.source <= latest)
  if end > 0 { steps[end - 1].at } else { none }
}
