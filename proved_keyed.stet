// The harms that keys could add, proved of the package's real calls.
part of proved

fn joined_by_key(
  items: [(Int, Int)],
  series: KeyedSeries<Int, Int>,
  method: Method<Int>,
  limits: Map<Int, MaxAge>,
) -> List<Joined<(Int, Int), Int>> {
  join_keyed(items, item => item.0, item => item.1, series, method, key => limits.get(key))
}

fn resampled(
  series: KeyedSeries<Int, Int>,
  grid: Grid,
  method: Method<Int>,
  limits: Map<Int, MaxAge>,
  widths: Map<Int, MaxWidth>,
) -> KeyedSeries<Int, Int> {
  series.resample(grid, method, key => limits.get(key), key => widths.get(key))
}

fn filled_in(
  series: KeyedSeries<Int, Int>,
  method: Method<Int>,
  limits: Map<Int, MaxAge>,
  widths: Map<Int, MaxWidth>,
) -> KeyedSeries<Int, Int> {
  series.fill(method, key => limits.get(key), key => widths.get(key))
}

// Any function that depends only on its arguments.
pub data KeyedSummary { of: fn(Int, [Int], [Int]) -> Int }

fn summarized(
  series: KeyedSeries<Int, Int>,
  grid: Grid,
  summary: KeyedSummary,
) -> KeyedSeries<Int, Int> {
  series.aggregate(grid, (key, values, times) => summary.of(key, values, times))
}

// Whatever the other keys hold, each reading for `key` at `time` is what a plain join gives from a
// series that has only that key's points. Under a width limit, it's what resampling that gives.
pub proof fn keys_are_independent(
  series: KeyedSeries<Int, Int>,
  alone: Series<Int>,
  key: Int,
  time: Int,
  method: Method<Int>,
  limits: Map<Int, MaxAge>,
  widths: Map<Int, MaxWidth>,
  items: [(Int, Int)],
  grid: Grid,
  instant: Grid,
  columns: [Column<Int, Int>],
) {
  require alone.points == series.stream.filter(each => each.key == key).map(each => each.point)
  require instant.first == time, instant.size == 1

  claim if joined([time], alone, method, limits.get(key)) returns expected {
    if joined_by_key(items, series, method, limits) returns rows {
      every row in rows {
        if row.item == (key, time) { row.reading == expected[0].reading }
      }
    }
  }

  claim if joined([time], alone, method, limits.get(key)) returns expected {
    if resampled(series, grid, method, limits, widths) returns regular {
      every each in regular.stream {
        if each.key == key and each.point.time == time and not widths.has(key) {
          each.point == expected[0]
        }
      }
    }
  }

  claim if joined([time], alone, method, limits.get(key)) returns expected {
    if filled_in(series, method, limits, widths) returns filled {
      every k, each in series.stream {
        if each.key == key
            and each.point.time == time
            and each.point.reading is :missing
            and not widths.has(key) {
          filled.stream[k].point.reading == rules.marked_filled(expected[0].reading)
        }
      }
    }
  }

  claim if alone.resample(instant, method, limits.get(key), widths.get(key)) returns expected {
    if resampled(series, grid, method, limits, widths) returns regular {
      every each in regular.stream {
        if each.key == key and each.point.time == time { each.point == expected.points[0] }
      }
    }
  }

  claim if alone.resample(instant, method, limits.get(key), widths.get(key)) returns expected {
    if filled_in(series, method, limits, widths) returns filled {
      every k, each in series.stream {
        if each.key == key and each.point.time == time and each.point.reading is :missing {
          filled.stream[k].point.reading == rules.marked_filled(expected.points[0].reading)
        }
      }
    }
  }

  claim if series.table(grid, columns) returns rows {
    every c, column in columns {
      if joined([time], alone, column.method, column.max_age) returns expected {
        every row in rows {
          if column.key == key and row.time == time { row.readings[c] == expected[0].reading }
        }
      }
    }
  }

  points_of_is_a_filter(series.stream, key)
}

// Wherever either stream has a point up to `now`, the other has the same point, with the same key.
spec fn streams_agree(a: [KeyedPoint<Int, Int>], b: [KeyedPoint<Int, Int>], now: Int) -> Bool {
  (every i, each in a { each.point.time > now or (i < b.size and each == b[i]) })
    and (every i, each in b { each.point.time > now or (i < a.size and each == a[i]) })
}

// After `now`, the two series may have any points, under any keys. The results that are series
// agree in the same way, so this holds of a chain of calls too.
pub proof fn keyed_calls_ignore_the_future(
  a: KeyedSeries<Int, Int>,
  b: KeyedSeries<Int, Int>,
  now: Int,
  limits: Map<Int, MaxAge>,
  widths: Map<Int, MaxWidth>,
  items: [(Int, Int)],
  grid: Grid,
  summary: KeyedSummary,
  columns: [Column<Int, Int>],
) {
  require streams_agree(a.stream, b.stream, now)

  claim if joined_by_key(items, a, :previous, limits) returns left {
    if joined_by_key(items, b, :previous, limits) returns right {
      every k, item in items {
        if item.1 <= now { left[k] == right[k] }
      }
    }
  }

  claim if filled_in(a, :previous, limits, widths) returns left {
    if filled_in(b, :previous, limits, widths) returns right {
      streams_agree(left.stream, right.stream, now)
    }
  }

  claim if resampled(a, grid, :previous, limits, widths) returns left {
    if resampled(b, grid, :previous, limits, widths) returns right {
      streams_agree(left.stream, right.stream, now)
    }
  }

  claim if summarized(a, grid, summary) returns left {
    if summarized(b, grid, summary) returns right { streams_agree(left.stream, right.stream, now) }
  }

  claim if a.table(grid, columns) returns left {
    if b.table(grid, columns) returns right {
      every k, row in left {
        every c, column in columns {
          if row.time <= now and column.method is :previous {
            row.readings[c] == right[k].readings[c]
          }
        }
      }
    }
  }

  keyed_lookups_agree(a.stream, b.stream, now)
  keyed_widths_agree(a.stream, b.stream, now)
  resamplings_agree(a, b, now, grid, limits, widths)
  summaries_agree(a, b, now, grid, summary)
}
