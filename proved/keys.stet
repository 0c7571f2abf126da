// One key's points never affect another's readings.
part of proved

// Whatever the other keys hold, each reading for `key` at `time` is what a plain join gives from a
// series that has only that key's points. Under a width limit, it's what resampling that gives.
pub proof fn keys_are_independent(
  series: KeyedSeries<Int, Int>,
  alone: Series<Int>,
  key: Int,
  time: Int,
  method: Method<Int>,
  limits: Map<Int, MaxAge>,
  widths: Map<Int, MaxWidth>,
  items: [(Int, Int)],
  grid: Grid,
  instant: Grid,
  columns: [Column<Int, Int>],
) {
  require alone.points == series.stream.filter(each => each.key == key).map(each => each.point)
  require instant.first == time, instant.size == 1

  claim if joined([time], alone, method, limits.get(key)) returns expected {
    if joined_by_key(items, series, method, limits) returns rows {
      every row in rows {
        if row.item == (key, time) { row.reading == expected[0].reading }
      }
    }
  }

  // So for a key without a width limit, the next two claims give the plain join's reading too.
  claim if joined([time], alone, method, limits.get(key)) returns expected {
    if alone.resample(instant, method, limits.get(key), widths.get(key)) returns regular {
      widths.has(key) or regular.points[0] == expected[0]
    }
  }

  claim if alone.resample(instant, method, limits.get(key), widths.get(key)) returns expected {
    if resampled(series, grid, method, limits, widths) returns regular {
      every each in regular.stream {
        if each.key == key and each.point.time == time { each.point == expected.points[0] }
      }
    }
  }

  claim if alone.resample(instant, method, limits.get(key), widths.get(key)) returns expected {
    if filled_in(series, method, limits, widths) returns filled {
      every k, each in series.stream {
        if each.key == key and each.point.time == time and each.point.reading is :missing {
          filled.stream[k].point.reading == rules.marked_filled(expected.points[0].reading)
        }
      }
    }
  }

  claim if series.table(grid, columns) returns rows {
    every c, column in columns {
      if joined([time], alone, column.method, column.max_age) returns expected {
        every row in rows {
          if column.key == key and row.time == time { row.readings[c] == expected[0].reading }
        }
      }
    }
  }

  points_of_is_a_filter(series.stream, key)
}

proof fn points_of_is_a_filter(stream: [KeyedPoint<Int, Int>], key: Int) {
  claim keyed_rules.points_of(stream, key)
    == stream.filter(each => each.key == key).map(each => each.point)

  if stream.size > 0 { points_of_is_a_filter(stream[..stream.size - 1], key) }
}
