// Series for many symbols or sensors at once. Each key's points are kept as an ordinary series, and
// no answer reads more than one of those. core/per_key.stet does the work for each key.
part of timealign

pub data KeyedPoint<K: Key + Owned + Copy, T: Owned> { key: K, point: Point<T> }

// A point that belongs to `key`.
pub fn keyed<K: Key + Owned + Copy, T: Owned>(
  take key: K,
  take point: Point<T>,
) -> KeyedPoint<K, T> {
  claim identical(result.key, old key) and identical(result.point, old point)

  KeyedPoint { key, point }
}

// Points that each have a key. `stream` has them all, in order of time.
pub type KeyedSeries<K: Key + Owned + Copy, T: Owned + Copy> {
  pub readonly stream: List<KeyedPoint<K, T>>,
  by_key: Map<K, Series<T>>,
}
  claim keyed_rules.in_order(@stream)
  claim is_split_of(@by_key, @stream)

pub KeyedSeries is Equal

// Sorts the points by time, if they need it. Those with equal times are all kept, in the order
// given, whatever their keys.
pub fn KeyedSeries.new(take points: List<KeyedPoint<K, T>>) -> KeyedSeries<K, T> {
  claim keeps_ties(result.stream, old points, (a, b) => a.point.time < b.point.time)
  claim if keyed_rules.in_order(old points) { identical(result.stream, old points) }

  proof sorting.unmoved_stream_keeps_ties(points)
  var stream = points
  if not stream.map(each => each.point.time).is_sorted() {
    sorting.sort_by_time(edit stream, each => each.point.time)
  }

  var by_key = Map<K, Series<T>>()
  for done, each in stream {
    // The points that have been passed are split up, and none is later than the next.
    invariant is_split_of(by_key, stream[..done])
    invariant if done < stream.size {
      every _, own in by_key {
        every earlier in own.points { earlier.time <= stream[done].point.time }
      }
    }

    by_key.get_or_insert(each.key, Series { points: [] }).points.push(each.point)
  }

  KeyedSeries { stream, by_key }
}

// Each key that has a point, in the order that they first appear in the stream.
pub fn KeyedSeries.keys(self) -> List<K> {
  claim result == keyed_rules.keys_of(@stream)

  @by_key.keys()
}

// A copy of one key's points, which is empty if the key is unknown.
pub fn KeyedSeries.series(self, key: K) -> Series<T> {
  claim identical(result.points, keyed_rules.points_of(@stream, key))

  @by_key.get(key) else Series { points: [] }
}

// Pairs each item with what its own key's series has for its time, or with :missing if the key is
// unknown. `max_age` gives each key's limit, so `_ => 500` is one for them all. The items may be in
// any order, and the result is in the same one. `key_of` and `time_of` are each called once for
// each item, in that order too.
pub fn join_keyed<Item: Owned + Copy, K: Key + Owned + Copy, T: Owned + Copy>(
  items: [Item],
  key_of: fn(Item) -> K,
  time_of: fn(Item) -> Int,
  series: KeyedSeries<K, T>,
  method: Method<T>,
  max_age: fn(K) -> MaxAge?,
) -> List<Joined<Item, T>> {
  claim result.size == items.size
  claim every k, item in items {
    key = key_of(item)
    identical(result[k].item, item)
      and identical(
        result[k].reading,
        keyed_rules.key_reading(series.stream, key, time_of(item), method, max_age(key), none),
      )
  }

  join_under_widths(items, key_of, time_of, series, method, max_age, no_limit)
}

// The `max_width` of a keyed call that doesn't give one.
pub fn no_limit<K: Key + Owned + Copy>(_key: K) -> MaxWidth? { none }

// Gives each missing point a value from its own key, if there's one within that key's `max_age`,
// and leaves the others alone. A gap stays missing if its key's dropout is wider than that key's
// `max_width`.
pub fn KeyedSeries.fill(
  self,
  method: Method<T>,
  max_age: fn(K) -> MaxAge?,
  max_width: fn(K) -> MaxWidth? = no_limit,
) -> KeyedSeries<K, T> {
  claim result.stream.size == @stream.size
  claim every k, each in @stream {
    if each.point.reading is :missing {
      found = keyed_rules.key_reading(
        @stream,
        each.key,
        each.point.time,
        method,
        max_age(each.key),
        max_width(each.key),
      )
      result.stream[k].key == each.key
        and result.stream[k].point.time == each.point.time
        and identical(result.stream[k].point.reading, rules.marked_filled(found))
    } else {
      identical(result.stream[k], each)
    }
  }

  gaps = positions_where(@stream, each => each.point.reading is :missing)
  found = join_under_widths(
    gaps,
    k => @stream[k].key,
    k => @stream[k].point.time,
    self,
    method,
    max_age,
    max_width,
  )

  var stream = copy @stream
  for done, k in gaps {
    // The gaps that have been passed have their answers, and nothing else has changed.
    invariant stream.size == @stream.size
    invariant every i in 0..done {
      identical(stream[gaps[i]].point.reading, rules.marked_filled(found[i].reading))
    }

    invariant every i, each in @stream {
      stream[i].key == each.key
        and stream[i].point.time == each.point.time
        and (each.point.reading is :missing or identical(stream[i], each))
    }

    stream[k].point = Point { time: @stream[k].point.time, reading: found[done].reading.as_fill() }
  }

  KeyedSeries.new(stream)
}

// A point for each key at each of the grid's times, in order of time and then of the keys. By
// :previous, a key has none before its own first point, so that nobody learns of it early. Each
// key has its own dropouts, and its own `max_width` for them.
pub fn KeyedSeries.resample(
  self,
  grid: Grid,
  method: Method<T>,
  max_age: fn(K) -> MaxAge?,
  max_width: fn(K) -> MaxWidth? = no_limit,
) -> KeyedSeries<K, T> {
  claim keyed_rules.occupies(
    result.stream,
    keyed_rules.slots(@stream, grid, grid.size, method is :previous),
  )
  claim every each in result.stream {
    identical(
      each.point.reading,
      keyed_rules.key_reading(
        @stream,
        each.key,
        each.point.time,
        method,
        max_age(each.key),
        max_width(each.key),
      ),
    )
  }

  KeyedSeries.new(resample_each_key(self, grid, method, max_age, max_width))
}

// Summarizes each key's intervals as `Series.aggregate` does, but gives it no point before its
// own first. `summarize` gets the key too. The result is in order of time and then of the keys.
pub fn KeyedSeries.aggregate<K: Key + Owned + Copy, T: Owned + Copy, R: Owned + Copy, E>(
  self,
  grid: Grid,
  summarize: fn(key: K, values: [T], times: [Int]) -> R fails E,
) -> KeyedSeries<K, R> fails E {
  claim if succeeds {
    keyed_rules.occupies(result.stream, keyed_rules.slots(@stream, grid, grid.size, true))
  }

  claim if succeeds {
    every each in result.stream {
      end = each.point.time
      rules.marks_summary(
        each.point.reading,
        rules.inside(keyed_rules.points_of(@stream, each.key), end - grid.step, end),
      )
    }
  }

  claim if succeeds {
    every each in result.stream {
      end = each.point.time
      inside = rules.inside(keyed_rules.points_of(@stream, each.key), end - grid.step, end)
      if each.point.reading is :observed(summary, _) {
        if summarize(each.key, rules.values_of(inside), rules.times_of(inside)) returns expected {
          identical(summary, expected)
        }
      }
    }
  }

  KeyedSeries.new(aggregate_each_key(self, grid, summarize))
}

// One column of a table: whose readings it has, and how they're looked up.
pub data Column<K: Key + Owned + Copy, T: Owned> { key: K, method: Method<T>, max_age: MaxAge? }

// A grid time, and a reading for each column.
pub data Row<T: Owned> { time: Int, readings: List<Reading<T>> }

// One row for each of the grid's times, with the readings in the order of the columns. A reading is
// missing if its key is unknown, or has no value within the column's `max_age`.
pub fn KeyedSeries.table(self, grid: Grid, columns: [Column<K, T>]) -> List<Row<T>> {
  claim result.size == grid.size
  claim every k, row in result {
    row.time == grid.first + k * grid.step
      and row.readings.size == columns.size
      and every c, column in columns {
        identical(
          row.readings[c],
          keyed_rules.key_reading(
            @stream, column.key, row.time, column.method, column.max_age, none,
          ),
        )
      }
  }

  times = grid.times()
  found = read_columns(self, times, columns)
  var rows = List<Row<T>>()
  for k, time in times {
    rows.push(Row { time, readings: List.filled_by(columns.size, c => found[c][k]) })
  }

  rows
}
