// Shows that each call of a chain keeps each value with its sources, and a clock's readings within
// theirs.
part of proved

proof fn step_keeps_sources(series: Series<Int>, step: Step) {
  require only_moves_values(step)
  claim if apply(series, step) returns next {
    every each in next.points { is_from(each.reading, series.points) }
  }

  match step {
    :fill(method, max_age, max_width) => fill_keeps_sources(series, method, max_age, max_width)
    :resample(_, method, max_age, max_width) => lookups_keep_sources(series.points, method, max_age)
    :join(times, method, max_age) => join_keeps_sources(series, times, method, max_age)
    :aggregate(_, _) => {}
  }
}

proof fn fill_keeps_sources(
  series: Series<Int>,
  method: Method<Int>,
  max_age: MaxAge?,
  max_width: MaxWidth?,
) {
  require method is not :interpolate(_)
  claim if series.fill(method, max_age, max_width) returns next {
    every each in next.points { is_from(each.reading, series.points) }
  }
}

proof fn join_keeps_sources(
  series: Series<Int>,
  times: [Int],
  method: Method<Int>,
  max_age: MaxAge?,
) {
  require method is not :interpolate(_)
  claim if joined(times, series, method, max_age) returns rows {
    every each in Series.new(rows).points { is_from(each.reading, series.points) }
  }

  prove if joined(times, series, method, max_age) returns rows {
    every each in rows { is_from(each.reading, series.points) }
  }
}

proof fn lookups_keep_sources(points: [Point<Int>], method: Method<Int>, max_age: MaxAge?) {
  require method is not :interpolate(_)
  claim every time: Int {
    is_from(rules.reading_at(points, time, method, max_age), points)
  }
}

proof fn step_shows_ages(series: Series<Int>, step: Step) {
  require all_show_their_age(series.points), blends_between(step)
  claim if apply_to_clock(series, step) returns next { all_show_their_age(next.points) }

  match step {
    :fill(method, max_age, max_width) => fill_shows_ages(series, method, max_age, max_width)
    :resample(_, method, max_age, max_width) => lookups_show_ages(series.points, method, max_age)
    :join(times, method, max_age) => join_shows_ages(series, times, method, max_age)
    :aggregate(grid, _) => aggregate_shows_ages(series, grid)
  }
}

proof fn lookups_show_ages(points: [Point<Int>], method: Method<Int>, max_age: MaxAge?) {
  require all_show_their_age(points), stays_between(method)
  claim every time: Int {
    shows_its_age(rules.reading_at(points, time, method, max_age))
  }
}

proof fn fill_shows_ages(
  series: Series<Int>,
  method: Method<Int>,
  max_age: MaxAge?,
  max_width: MaxWidth?,
) {
  require all_show_their_age(series.points), stays_between(method)
  claim if series.fill(method, max_age, max_width) returns next { all_show_their_age(next.points) }

  lookups_show_ages(series.points, method, max_age)
}

proof fn join_shows_ages(series: Series<Int>, times: [Int], method: Method<Int>, max_age: MaxAge?) {
  require all_show_their_age(series.points), stays_between(method)
  claim if joined(times, series, method, max_age) returns rows {
    all_show_their_age(Series.new(rows).points)
  }

  prove if joined(times, series, method, max_age) returns rows { all_show_their_age(rows) }
}

proof fn aggregate_shows_ages(series: Series<Int>, grid: Grid) {
  require all_show_their_age(series.points)
  claim if newest_times(series, grid) returns next { all_show_their_age(next.points) }

  if newest_times(series, grid) returns next {
    prove every each in next.points { shows_its_age(each.reading) } by {
      values_are_dates(rules.inside(series.points, each.time - grid.step, each.time))
    }
  }
}

proof fn values_are_dates(points: [Point<Int>]) {
  require all_show_their_age(points), every each in points { each.reading is :observed(_, _) }
  claim rules.values_of(points).size == points.size
  claim every i, each in points {
    each.reading is :observed(_, at) and rules.values_of(points)[i] == at
  }

  if points.size > 0 { values_are_dates(points[..points.size - 1]) }
}
