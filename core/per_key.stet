// Does the work of keyed.stet's calls, one key at a time. It's a part of timealign, and not a
// module of its own, so that it can read a keyed series' private `by_key`.
part of timealign

// Whether `by_key` has each key's points, and has the keys in the order of their first.
spec fn is_split_of<K: Key + Owned + Copy, T: Owned + Copy>(
  by_key: Map<K, Series<T>>,
  stream: [KeyedPoint<K, T>],
) -> Bool {
  by_key.keys() == keyed_rules.keys_of(stream)
    and (every each in stream { by_key.has(each.key) })
    and (every key, own in by_key {
      own.points.size > 0 and identical(own.points, keyed_rules.points_of(stream, key))
    })
    and (every j in 0..by_key.size {
      every i in 0..j {
        by_key.value_at(i).points[0].time <= by_key.value_at(j).points[0].time
      }
    })
}

// Like join_keyed, with a width limit for each key too.
fn join_under_widths<Item: Owned + Copy, K: Key + Owned + Copy, T: Owned + Copy>(
  items: [Item],
  key_of: fn(Item) -> K,
  time_of: fn(Item) -> Int,
  series: KeyedSeries<K, T>,
  method: Method<T>,
  max_age: fn(K) -> MaxAge?,
  max_width: fn(K) -> MaxWidth?,
) -> List<Joined<Item, T>> {
  claim result.size == items.size
  claim every k, item in items {
    key = key_of(item)
    identical(result[k].item, item)
      and identical(
        result[k].reading,
        keyed_rules.key_reading(
          series.stream,
          key,
          time_of(item),
          method,
          max_age(key),
          max_width(key),
        ),
      )
  }

  var joined = items.map(item => Joined<Item, T> { item, reading: :missing })
  groups = positions_by_key(items, key_of)

  // `time_of` may keep a running clock, so it's asked in the items' order, and not key by key.
  item_times = List.filled_by(items.size, k => time_of(items[k]))
  prove item_times.size == items.size
  for key, places in groups {
    // The items of the keys that are done have their answers, and the others have none yet.
    invariant joined.size == items.size
    invariant every k, item in items {
      own_key = key_of(item)
      identical(joined[k].item, item)
        and if _rest.has(own_key) {
          joined[k].reading is :missing
        } else {
          identical(
            joined[k].reading,
            keyed_rules.key_reading(
              series.stream,
              own_key,
              time_of(item),
              method,
              max_age(own_key),
              max_width(own_key),
            ),
          )
        }
    }

    own = series.by_key.get(key) else continue
    prove every k in places { k < items.size }
    times = places.map(k => item_times[k])
    found = lookup.points_in_any_order(own, times, method, max_age(key), max_width(key))
    spec before = joined
    spec answers = found
    for j, each in take found {
      invariant joined.size == items.size
      invariant every k, item in items {
        identical(joined[k].item, item) and (key_of(item) == key or identical(joined[k], before[k]))
      }

      invariant every i in 0..j { identical(joined[places[i]].reading, answers[i].reading) }

      joined[places[j]].reading = each.reading
    }
  }

  joined
}

// The stream of a keyed resampling.
fn resample_each_key<K: Key + Owned + Copy, T: Owned + Copy>(
  series: KeyedSeries<K, T>,
  grid: Grid,
  method: Method<T>,
  max_age: fn(K) -> MaxAge?,
  max_width: fn(K) -> MaxWidth?,
) -> List<KeyedPoint<K, T>> {
  keys = series.keys()
  var parts = List<Series<T>>()
  for j, key in keys {
    invariant parts.size == j
    invariant every i, part in parts {
      interleaving.is_part(part, series.stream, keys[i], grid, method is :previous)
    }

    invariant every i, part in parts {
      every each in part.points {
        identical(
          each.reading,
          keyed_rules.key_reading(
            series.stream,
            keys[i],
            each.time,
            method,
            max_age(keys[i]),
            max_width(keys[i]),
          ),
        )
      }
    }

    own = series.by_key.value_at(j)
    due = if method is :previous { grids.since(grid, own.points[0].time) } else { grid }

    // The keys are in order of their first points, so those that are left have no times either.
    if due.size == 0 { break }
    parts.push(own.resample(due, method, max_age(key), max_width(key)))
  }

  proof interleaving.rows_occupy_slots(parts, series.stream, grid, method is :previous, grid.size)
  proof interleaving.rows_are_from_parts(keys, parts, 0)
  interleaving.interleave(keys, parts)
}

// The stream of a keyed aggregate.
fn aggregate_each_key<K: Key + Owned + Copy, T: Owned + Copy, R: Owned + Copy, E>(
  series: KeyedSeries<K, T>,
  grid: Grid,
  summarize: fn(key: K, values: [T], times: [Int]) -> R fails E,
) -> List<KeyedPoint<K, R>> fails E {
  keys = series.keys()
  var parts = List<Series<R>>()
  for j, key in keys {
    invariant parts.size == j
    invariant every i, part in parts {
      interleaving.is_part(part, series.stream, keys[i], grid, true)
    }

    invariant every i, part in parts {
      every each in part.points {
        rules.marks_summary(
          each.reading,
          rules.inside(
            keyed_rules.points_of(series.stream, keys[i]),
            each.time - grid.step,
            each.time,
          ),
        )
      }
    }

    invariant every i, part in parts {
      every each in part.points {
        inside = rules.inside(
          keyed_rules.points_of(series.stream, keys[i]),
          each.time - grid.step,
          each.time,
        )
        if each.reading is :observed(summary, _) {
          if summarize(keys[i], rules.values_of(inside), rules.times_of(inside)) returns expected {
            identical(summary, expected)
          }
        }
      }
    }

    own = series.by_key.value_at(j)
    due = grids.since(grid, own.points[0].time)
    parts.push(own.aggregate(due, (values, times) => summarize(key, values, times)))
  }

  proof interleaving.rows_occupy_slots(parts, series.stream, grid, true, grid.size)
  proof interleaving.rows_are_from_parts(keys, parts, 0)
  interleaving.interleave(keys, parts)
}

// For each column, a reading for each of `times`. Columns that share a key are looked up together.
fn read_columns<K: Key + Owned + Copy, T: Owned + Copy>(
  series: KeyedSeries<K, T>,
  times: [Int],
  columns: [Column<K, T>],
) -> List<List<Reading<T>>> {
  require times.is_sorted()

  var found = List.filled(columns.size, List<Reading<T>>.filled(times.size, :missing))
  groups = positions_by_key(columns, column => column.key)
  for key, places in groups {
    // The columns of the keys that are done have their readings, and the others have none yet.
    invariant found.size == columns.size
    invariant every c, column in columns {
      found[c].size == times.size and every k, time in times {
        if _rest.has(column.key) {
          found[c][k] is :missing
        } else {
          identical(
            found[c][k],
            keyed_rules.key_reading(
              series.stream, column.key, time, column.method, column.max_age, none,
            ),
          )
        }
      }
    }

    own = series.by_key.get(key) else continue
    queries =
      places.map(c => lookup.Query { method: columns[c].method, max_age: columns[c].max_age })
    answered = lookup.columns_at(own, times, queries)
    spec before = found
    spec answers = answered
    for j, readings in take answered {
      invariant every column in found { column.size == times.size }
      invariant every c, column in columns { column.key == key or identical(found[c], before[c]) }
      invariant every i in 0..j { identical(found[places[i]], answers[i]) }

      found[places[j]] = readings
    }
  }

  found
}
