// The value for a time is fresh, is marked truthfully, and is the closest one.
part of proved

// What any reading that's given for `time` has to be, whatever the method.
spec fn is_honest(
  reading: Reading<Int>,
  time: Int,
  points: [Point<Int>],
  method: Method<Int>,
  max_age: MaxAge?,
) -> Bool {
  sources = reading.sources() else return true

  // It isn't too old, and looking backward doesn't give what was observed later.
  is_fresh = if max_age is some(limit) {
    time - limit <= sources.first and sources.last <= time + limit
  } else {
    true
  }

  is_known = method is not :previous or sources.last <= time

  // Its sources come from the input's, so no call can restart the clock.
  is_traced = (any each in points { each.reading.sources()?.first == sources.first })
    and (any each in points { each.reading.sources()?.last == sources.last })

  // It's only called observed if the input has that firsthand point at that time.
  is_marked = reading is :filled(_, _)
    or (any each in points { each.time == time and each.reading == reading })

  is_fresh and is_known and is_traced and is_marked
}

pub proof fn results_are_honest(
  series: Series<Int>,
  method: Method<Int>,
  max_age: MaxAge?,
  max_width: MaxWidth?,
  times: [Int],
  grid: Grid,
) {
  claim every row in join(times, each => each, series, method, max_age) {
    is_honest(row.reading, row.item, series.points, method, max_age)
  }

  claim if series.resample(grid, method, max_age, max_width) returns regular {
    every each in regular.points {
      is_honest(each.reading, each.time, series.points, method, max_age)
    }
  }

  claim if series.fill(method, max_age, max_width) returns filled {
    every k, each in filled.points {
      each == series.points[k] or is_honest(each.reading, each.time, series.points, method, max_age)
    }
  }

  prove every time: Int {
    is_honest(
      rules.reading_at(series.points, time, method, max_age),
      time,
      series.points,
      method,
      max_age,
    )
  }
}

// Whether the point has a value, and is where the method looks for one to use unchanged.
spec fn is_in_sight(point: Point<Int>, time: Int, method: Method<Int>) -> Bool {
  is_on_the_side = match method {
    :previous => point.time <= time
    :next => point.time >= time
    :nearest => true
    :interpolate(_) => point.time == time
  }

  is_on_the_side and point.reading is not :missing
}

// If a firsthand point is closer to `time` than any other value in sight, and isn't
// too old, the reading has its value. An aggregate gives way to a later observation, up to its
// stamp.
spec fn skips_nothing(
  reading: Reading<Int>,
  time: Int,
  points: [Point<Int>],
  method: Method<Int>,
  max_age: MaxAge?,
) -> Bool {
  every i, each in points {
    is_closest = is_in_sight(each, time, method) and every j, other in points {
      if j != i and is_in_sight(other, time, method) {
        (each.time - time).abs() < (other.time - time).abs()
      }
    }

    if is_closest and each.reading is :observed(value, at) {
      is_too_old = max_age is some(limit) and (time - at).abs() > limit
      gives_way = any other in points { is_observation(other) and at < other.time <= each.time }
      is_too_old or gives_way or reading.value() == value
    }
  }
}

// The laws above would allow a lookup that gave nothing, or a fresh value from the wrong point.
pub proof fn closest_value_is_used(
  series: Series<Int>,
  method: Method<Int>,
  max_age: MaxAge?,
  times: [Int],
  grid: Grid,
) {
  claim every row in join(times, each => each, series, method, max_age) {
    skips_nothing(row.reading, row.item, series.points, method, max_age)
  }

  claim if series.resample(grid, method, max_age) returns regular {
    every each in regular.points {
      skips_nothing(each.reading, each.time, series.points, method, max_age)
    }
  }

  claim if series.fill(method, max_age) returns filled {
    every k, each in filled.points {
      if series.points[k].reading is :missing {
        skips_nothing(each.reading, each.time, series.points, method, max_age)
      }
    }
  }

  prove every time: Int {
    skips_nothing(
      rules.reading_at(series.points, time, method, max_age),
      time,
      series.points,
      method,
      max_age,
    )
  }
}

// Adding or changing other items, or lengthening a grid, doesn't alter the answer for a time.
pub proof fn answers_are_independent(
  series: Series<Int>,
  method: Method<Int>,
  max_age: MaxAge?,
  max_width: MaxWidth?,
  times: [Int],
  other_times: [Int],
  grid: Grid,
  longer: Grid,
  summary: Summary,
) {
  require longer.first == grid.first, longer.step == grid.step, longer.size >= grid.size

  claim every row in join(times, each => each, series, method, max_age) {
    every other in join(other_times, each => each, series, method, max_age) {
      if row.item == other.item { row.reading == other.reading }
    }
  }

  claim if series.resample(grid, method, max_age, max_width) returns short {
    if series.resample(longer, method, max_age, max_width) returns long {
      every k, each in short.points { each == long.points[k] }
    }
  }

  claim if summaries(series, grid, summary) returns short {
    if summaries(series, longer, summary) returns long {
      every k, each in short.points { each == long.points[k] }
    }
  }
}
