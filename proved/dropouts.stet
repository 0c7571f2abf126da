// A width limit empties the long dropouts, and changes nothing else.
part of proved

spec fn has_firsthand_at(points: [Point<Int>], time: Int) -> Bool {
  any each in points { each.reading is :observed(_, _) and each.time == time }
}

// Whether `limited` is the answer that no width limit gives, or is missing at a time that has no
// firsthand point.
spec fn only_loses(limited: Point<Int>, free: Point<Int>, points: [Point<Int>]) -> Bool {
  limited == free
    or (limited.time == free.time
      and limited.reading is :missing
      and not has_firsthand_at(points, free.time))
}

pub proof fn widths_only_take_answers_away(
  series: Series<Int>,
  method: Method<Int>,
  max_age: MaxAge?,
  max_width: MaxWidth?,
  grid: Grid,
) {
  claim if series.resample(grid, method, max_age) returns free {
    if series.resample(grid, method, max_age, max_width) returns limited {
      limited.points.size == free.points.size
        and every k, each in limited.points { only_loses(each, free.points[k], series.points) }
    }
  }

  claim if series.fill(method, max_age) returns free {
    if series.fill(method, max_age, max_width) returns limited {
      every k, each in series.points {
        only_loses(limited.points[k], free.points[k], series.points)
          and (each.reading is :missing or limited.points[k] == each)
      }
    }
  }
}

// Whether the point shows that something was observed at `time`. An aggregate shows its stamp.
spec fn is_trace(point: Point<Int>, time: Int) -> Bool {
  match point.reading {
    :observed(_, _) => point.time == time
    :filled(_, sources) => sources.first == time or sources.last == time
    :missing => false
  }
}

// Whether `time` is sure to be in a short dropout, or at one of its ends, because there are traces
// of `start` and `end`. :previous can only know of a trace once it's stamped.
spec fn is_short(
  points: [Point<Int>],
  start: Int,
  time: Int,
  end: Int,
  method: Method<Int>,
  max_width: MaxWidth,
) -> Bool {
  start <= time <= end
    and if method is :previous {
      time - start <= max_width
        and any each in points { is_trace(each, start) and each.time <= time }
    } else {
      end - start <= max_width
        and (any each in points { is_trace(each, start) })
        and (any each in points { is_trace(each, end) })
    }
}

// A short dropout keeps all of its answers, whatever else the series holds.
pub proof fn short_dropouts_are_bridged(
  series: Series<Int>,
  start: Int,
  end: Int,
  method: Method<Int>,
  max_age: MaxAge?,
  max_width: MaxWidth,
  grid: Grid,
) {
  claim if series.resample(grid, method, max_age) returns free {
    if series.resample(grid, method, max_age, max_width) returns limited {
      every k, each in limited.points {
        if is_short(series.points, start, each.time, end, method, max_width) {
          each == free.points[k]
        }
      }
    }
  }

  claim if series.fill(method, max_age) returns free {
    if series.fill(method, max_age, max_width) returns limited {
      every k, each in limited.points {
        if is_short(series.points, start, each.time, end, method, max_width) {
          each == free.points[k]
        }
      }
    }
  }
}

// A dropout runs from `start` to `end`. A long one has no answers, except for those that :previous
// gives before it can know that it's long.
pub proof fn long_dropouts_are_left_empty(
  series: Series<Int>,
  start: Int,
  end: Int,
  method: Method<Int>,
  max_age: MaxAge?,
  max_width: MaxWidth,
  grid: Grid,
) {
  require any each in series.points { is_trace(each, start) }
  require any each in series.points { is_trace(each, end) }
  require every each in series.points {
    match each.reading {
      :observed(_, _) => not (start < each.time < end)
      :filled(_, sources) => not (start < sources.first < end or start < sources.last < end)
      :missing => true
    }
  }

  claim if series.resample(grid, method, max_age, max_width) returns limited {
    every each in limited.points {
      known_end = if method is :previous { each.time } else { end }
      if start < each.time < end and known_end - start > max_width { each.reading is :missing }
    }
  }

  claim if series.fill(method, max_age, max_width) returns limited {
    every k, each in limited.points {
      known_end = if method is :previous { each.time } else { end }
      if start < each.time < end and known_end - start > max_width { each == series.points[k] }
    }
  }

  prove every time: Int {
    known_end = if method is :previous { time } else { end }
    if start < time < end and known_end - start > max_width {
      rules.is_too_wide(series.points, time, method is :previous, max_width)
    }
  }
}
