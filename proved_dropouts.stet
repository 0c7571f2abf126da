// The harms that a width limit could add, proved of the package's real calls.
part of proved

spec fn is_observed_at(points: [Point<Int>], time: Int) -> Bool {
  any each in points { each.reading is :observed(_, _) and each.time == time }
}

// Whether `limited` is the answer that no width limit gives, or is missing where nothing was
// observed.
spec fn only_loses(limited: Point<Int>, free: Point<Int>, points: [Point<Int>]) -> Bool {
  limited == free
    or (limited.time == free.time
      and limited.reading is :missing
      and not is_observed_at(points, free.time))
}

pub proof fn widths_only_take_answers_away(
  series: Series<Int>,
  method: Method<Int>,
  max_age: MaxAge?,
  max_width: MaxWidth?,
  grid: Grid,
) {
  claim if series.resample(grid, method, max_age) returns free {
    if series.resample(grid, method, max_age, max_width) returns limited {
      limited.points.size == free.points.size
        and every k, each in limited.points { only_loses(each, free.points[k], series.points) }
    }
  }

  claim if series.fill(method, max_age) returns free {
    if series.fill(method, max_age, max_width) returns limited {
      every k, each in series.points {
        only_loses(limited.points[k], free.points[k], series.points)
          and (each.reading is :missing or limited.points[k] == each)
      }
    }
  }
}

// A dropout runs from `start` to `end`. A short one keeps all of its answers, and a long one has
// none, except for those that :previous gives before it can know that it's long.
pub proof fn dropouts_are_bridged_or_left_empty(
  series: Series<Int>,
  start: Int,
  end: Int,
  method: Method<Int>,
  max_age: MaxAge?,
  max_width: MaxWidth,
  grid: Grid,
) {
  require is_observed_at(series.points, start), is_observed_at(series.points, end)
  require every each in series.points {
    if start < each.time < end { each.reading is not :observed(_, _) }
  }

  claim if series.resample(grid, method, max_age) returns free {
    if series.resample(grid, method, max_age, max_width) returns limited {
      every k, each in limited.points {
        known_end = if method is :previous { each.time } else { end }
        if start < each.time < end {
          if known_end - start > max_width {
            each.reading is :missing
          } else {
            each == free.points[k]
          }
        }
      }
    }
  }

  claim if series.fill(method, max_age) returns free {
    if series.fill(method, max_age, max_width) returns limited {
      every k, each in limited.points {
        known_end = if method is :previous { each.time } else { end }
        if start < each.time < end and series.points[k].reading is :missing {
          if known_end - start > max_width {
            each.reading is :missing
          } else {
            each == free.points[k]
          }
        }
      }
    }
  }
}
