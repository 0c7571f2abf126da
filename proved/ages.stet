// No chain of calls makes a value seem fresher than it is.
part of proved

// Whether one of the points has this value, from the same observations.
spec fn is_from(reading: Reading<Int>, points: [Point<Int>]) -> Bool {
  reading is :missing
    or (any each in points {
      rules.marked_filled(each.reading) == rules.marked_filled(reading)
    })
}

spec fn only_moves_values(step: Step) -> Bool {
  match step {
    :fill(method, _, _) | :resample(_, method, _, _) | :join(_, method, _) =>
      method is not :interpolate(_)
    :aggregate(_, _) => false
  }
}

// However often a value has been filled, resampled or joined, it still has the time when it was
// observed. So the next call's limit counts from there, as results_are_honest says.
pub fn chains_never_refresh_a_value(points: List<Point<Int>>, steps: [Step]) -> Series<Int> {
  spec applies = every step in steps { only_moves_values(step) }
  claim if applies {
    every each in result.points { is_from(each.reading, points) }
  }

  var series = Series.new(points)
  for step in steps {
    // Each call takes its values from the series before it, and so from the original points.
    invariant if applies {
      every each in series.points { is_from(each.reading, points) }
    }

    spec before = series
    series = apply(series, step)
    prove if applies {
      every each in series.points { is_from(each.reading, before.points) }
    } by {
      step_keeps_sources(before, step)
    }
  }

  series
}

// Whether the value, taken as a time, is within the reading's sources. A firsthand one is exact.
spec fn shows_its_age(reading: Reading<Int>) -> Bool {
  match reading {
    :observed(value, at) => value == at
    :filled(value, sources) => sources.first <= value <= sources.last
    :missing => true
  }
}

spec fn all_show_their_age(points: [Point<Int>]) -> Bool {
  every each in points { shows_its_age(each.reading) }
}

spec fn stays_between(method: Method<Int>) -> Bool {
  :interpolate(blend) = method else return true
  every a: Int, b: Int, position: Position { min(a, b) <= blend(a, b, position) <= max(a, b) }
}

// Like `apply`, but every summary is the newest time, since that's what an aggregate is dated by.
fn apply_to_clock(series: Series<Int>, step: Step) -> Series<Int> {
  if step is :aggregate(grid, _) { newest_times(series, grid) } else { apply(series, step) }
}

fn newest_times(series: Series<Int>, grid: Grid) -> Series<Int> {
  series.aggregate(grid, (values, _) => values.max() else panic("it's never empty"))
}

spec fn blends_between(step: Step) -> Bool {
  match step {
    :fill(method, _, _) | :resample(_, method, _, _) | :join(_, method, _) => stays_between(method)
    :aggregate(_, _) => true
  }
}

// The same for chains that interpolate and aggregate, which make new values. Here the series is of
// a clock, so each value is its own true date. That may be either end of an interpolation, and the
// sources always include it.
pub fn chains_never_misdate_a_value(points: List<Point<Int>>, steps: [Step]) -> Series<Int> {
  spec applies = all_show_their_age(points) and every step in steps { blends_between(step) }
  claim if applies { all_show_their_age(result.points) }

  var series = Series.new(points)
  for step in steps {
    // The sources are right after each call, and not only at the end.
    invariant if applies { all_show_their_age(series.points) }

    spec before = series
    series = apply_to_clock(series, step)
    prove if applies { all_show_their_age(series.points) } by { step_shows_ages(before, step) }
  }

  series
}
