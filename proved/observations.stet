// Fills, gaps and aggregates never hide an observation.
part of proved

// Whether the point was observed at its own time. This doesn't use rules.is_observation, so that a
// slip there can't hide a harm here.
spec fn is_observation(point: Point<Int>) -> Bool {
  point.reading is :observed(_, at) and at == point.time
}

// A value doesn't come from the far side of any observation. There's only no value if the method
// has no observation in sight within the limit.
spec fn hides_nothing(
  reading: Reading<Int>,
  time: Int,
  points: [Point<Int>],
  method: Method<Int>,
  max_age: MaxAge?,
) -> Bool {
  every each in points {
    if is_observation(each) {
      if reading.sources() is some(sources) {
        (each.time > time or sources.first >= each.time)
          and (each.time < time or sources.last <= each.time)
      } else {
        is_too_old = max_age is some(limit) and (time - each.time).abs() > limit
        is_too_old or not is_in_sight(each, time, method)
      }
    }
  }
}

// The series may hold any fills and aggregates, however they got there.
pub proof fn nothing_hides_an_observation(
  series: Series<Int>,
  method: Method<Int>,
  max_age: MaxAge?,
  times: [Int],
  grid: Grid,
) {
  claim every row in join(times, each => each, series, method, max_age) {
    hides_nothing(row.reading, row.item, series.points, method, max_age)
  }

  claim if series.resample(grid, method, max_age) returns regular {
    every each in regular.points {
      hides_nothing(each.reading, each.time, series.points, method, max_age)
    }
  }

  claim if series.fill(method, max_age) returns filled {
    every k, each in filled.points {
      if series.points[k].reading is :missing {
        hides_nothing(each.reading, each.time, series.points, method, max_age)
      }
    }
  }

  prove every time: Int {
    hides_nothing(
      rules.reading_at(series.points, time, method, max_age),
      time,
      series.points,
      method,
      max_age,
    )
  }
}

// The observations that were made at `time`, in order.
spec fn made_at(points: [Point<Int>], time: Int) -> [Point<Int>] {
  points.filter(point => point.time == time and is_observation(point))
}

// Something was observed at `time`, and the two series have the same observations there. They may
// have any fills, aggregates and gaps, in any order, and give the same answer for that time.
pub proof fn only_observations_decide_their_time(
  a: Series<Int>,
  b: Series<Int>,
  time: Int,
  method: Method<Int>,
  max_age: MaxAge?,
  max_width: MaxWidth?,
  times: [Int],
  grid: Grid,
) {
  require made_at(a.points, time).size > 0
  require made_at(a.points, time) == made_at(b.points, time)

  claim if joined(times, a, method, max_age) returns left {
    if joined(times, b, method, max_age) returns right {
      every k in 0..times.size {
        if times[k] == time { left[k] == right[k] }
      }
    }
  }

  claim if a.resample(grid, method, max_age, max_width) returns left {
    if b.resample(grid, method, max_age, max_width) returns right {
      every k, each in left.points {
        if each.time == time { each == right.points[k] }
      }
    }
  }

  claim if a.fill(method, max_age, max_width) returns left {
    if b.fill(method, max_age, max_width) returns right {
      every i, each in a.points {
        every j, other in b.points {
          if each.time == time and each.reading is :missing and other == each {
            left.points[i] == right.points[j]
          }
        }
      }
    }
  }

  // One answer depends only on the observations at that time.
  ties_decide(a.points, time, method, max_age)

  // So does the other, and they're the same ones.
  ties_decide(b.points, time, method, max_age)

  // Neither series has a dropout there.
  ties_are_never_too_wide(a.points, time, method is :previous)
  ties_are_never_too_wide(b.points, time, method is :previous)
}
