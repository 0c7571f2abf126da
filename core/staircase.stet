// Finds, for many reaches at once, the last point that's within reach of each time.

// A point as a search sees it. It can serve a time that's at or after `time`, and no more than the
// reach before `source`. One without a source serves none.
pub data Mark { time: Int, source: Int? }

pub spec fn serves(mark: Mark, time: Int, reach: Int) -> Bool {
  mark.time <= time and mark.source is some(source) and source <= time + reach
}

// Whether `found` is the position of the last mark that can serve the time, or none if none can.
pub spec fn is_last(found: Int?, marks: [Mark], time: Int, reach: Int) -> Bool {
  at = found else return every mark in marks { not serves(mark, time, reach) }
  0 <= at < marks.size
    and serves(marks[at], time, reach)
    and (every i in at + 1..marks.size { not serves(marks[i], time, reach) })
}

// For each reach and each time, the position of the last mark that can serve that time. The marks
// and the times have to be in order. Each mark is passed once, however many reaches there are.
pub fn find_last(marks: [Mark], times: [Int], reaches: [i128]) -> List<List<Size?>> {
  require times.is_sorted(), every i in 1..marks.size { marks[i - 1].time <= marks[i].time }
  claim result.size == reaches.size
  claim every j, column in result {
    column.size == times.size
      and every k, time in times { is_last(column[k], marks, time, reaches[j]) }
  }

  var found = List.filled(reaches.size, List<Size?>.filled(times.size, none))
  var steps = List<Step>(), passed = 0
  for k, time in times {
    // The times that are done have their answers.
    invariant every j, column in found {
      column.size == times.size
        and every i in 0..k { is_last(column[i], marks, times[i], reaches[j]) }
    }

    // The steps stand for the marks before the next time.
    invariant 0 <= passed <= marks.size and stand_for(steps, marks, passed)
    invariant if k < times.size {
      every i in 0..passed { marks[i].time <= times[k] }
    }

    while passed < marks.size and marks[passed].time <= time {
      invariant every i in 0..passed { marks[i].time <= time }

      if marks[passed].source is some(source) { add(edit steps, Step { at: passed, source }) }
      passed += 1
    }

    for j, reach in reaches {
      invariant every c in 0..j { is_last(found[c][k], marks, time, reaches[c]) }

      at = last_within(steps, time, reach)

      // A later mark that could serve would be a step, or be hidden by one that's within reach too.
      prove is_last(at, marks, time, reach)
      found[j][k] = at
    }
  }

  found
}

// A mark that has been passed, and that's still the answer for some reach.
data Step { at: Size, source: Int }

spec fn rise(steps: [Step]) -> Bool {
  every j in 0..steps.size {
    every i in 0..j {
      steps[i].at < steps[j].at and steps[i].source < steps[j].source
    }
  }
}

// Each step is one of the first `passed` marks, and each of those is a step or is hidden by one.
spec fn stand_for(steps: [Step], marks: [Mark], passed: Int) -> Bool {
  passed <= marks.size
    and rise(steps)
    and (every step in steps { step.at < passed and marks[step.at].source == step.source })
    and (every i in 0..passed {
      if marks[i].source is some(source) {
        any step in steps { step.at >= i and step.source <= source }
      }
    })
}

// The new step hides any whose source is no earlier, so the sources of those that are left rise.
fn add(edit steps: List<Step>, step: Step) {
  claim 1 <= steps.size <= (old steps).size + 1
  claim steps[steps.size - 1] == step
    and every i in 0..steps.size - 1 { steps[i] == (old steps)[i] }
  claim steps.size == 1 or steps[steps.size - 2].source < step.source
  claim every i in steps.size - 1..(old steps).size { (old steps)[i].source >= step.source }

  while steps.last() is some(top) and top.source >= step.source { _ = steps.pop() }
  steps.push(step)
}

// The answer is nearly always the top step or the one below, so this searches from there, in
// strides that double.
fn last_within(steps: [Step], time: Int, reach: i128) -> Size? {
  spec latest = time + reach
  claim if rise(steps) {
    if result is some(at) {
      (any step in steps { step.at == at and step.source <= latest })
        and (every step in steps { step.at <= at or step.source > latest })
    } else {
      every step in steps { step.source > latest }
    }
  }

  var stride = 1
  while stride < steps.size and not is_within(steps[steps.size - stride], time, reach) {
    stride *= 2
  }

  start = max(steps.size - stride, 0)
  end = start + steps[start..].partition_point(step => is_within(step, time, reach))
  if end > 0 { steps[end - 1].at } else { none }
}

fn is_within(step: Step, time: Int, reach: i128) -> Bool { i128(step.source) - i128(time) <= reach }
