// Shows that interleaving the keys' series gives the keys and times that the rules call for.
part of interleaving

// Whether `part` has the grid's last few times, and those are the ones at which `key` is due.
pub spec fn is_part<K: Key + Owned + Copy, T: Owned + Copy, R: Owned>(
  part: Series<R>,
  stream: [KeyedPoint<K, T>],
  key: K,
  grid: Grid,
  looks_backward: Bool,
) -> Bool {
  skipped = grid.size - part.points.size
  skipped >= 0
    and (every k, each in part.points { each.time == grid.first + (skipped + k) * grid.step })
    and (every k in 0..grid.size {
      is_due(stream, key, grid.first + k * grid.step, looks_backward) == (k >= skipped)
    })
}

// Whether both keys have points, and the first of `key` is no later than that of `other`.
spec fn starts_by<K: Key + Owned + Copy, T: Owned + Copy>(
  stream: [KeyedPoint<K, T>],
  key: K,
  other: K,
) -> Bool {
  keyed_rules.points_of(stream, key).first() is some(a)
    and keyed_rules.points_of(stream, other).first() is some(b)
    and a.time <= b.time
}

// Whether these are the parts of the first few keys, the keys are in order of their first points,
// and the other keys are never due.
pub spec fn are_parts<K: Key + Owned + Copy, T: Owned + Copy, R: Owned>(
  parts: [Series<R>],
  stream: [KeyedPoint<K, T>],
  grid: Grid,
  looks_backward: Bool,
) -> Bool {
  keys = keys_of(stream)
  parts.size <= keys.size
    and (every j, part in parts { is_part(part, stream, keys[j], grid, looks_backward) })
    and (every j in 0..keys.size {
      every i in 0..j { starts_by(stream, keys[i], keys[j]) }
    })
    and (every j in parts.size..keys.size {
      every k in 0..grid.size {
        not is_due(stream, keys[j], grid.first + k * grid.step, looks_backward)
      }
    })
}

// Whether one of the parts has this point, and is its key's.
pub spec fn is_from<K: Key + Owned + Copy, R: Owned>(
  each: KeyedPoint<K, R>,
  keys: [K],
  parts: [Series<R>],
) -> Bool {
  any j in 0..min(keys.size, parts.size) {
    each.key == keys[j] and any point in parts[j].points { identical(point, each.point) }
  }
}

pub proof fn rows_are_from_parts<K: Key + Owned + Copy, R: Owned + Copy>(
  keys: [K],
  parts: [Series<R>],
  to_come: Int,
) {
  require parts.size <= keys.size, to_come >= 0
  claim every each in rows(keys, parts, to_come) { is_from(each, keys, parts) }
  decreases (parts.first()?.points.size else 0) - to_come

  if to_come < (parts.first()?.points.size else 0) { rows_are_from_parts(keys, parts, to_come + 1) }
}

pub proof fn rows_occupy_slots<K: Key + Owned + Copy, T: Owned + Copy, R: Owned + Copy>(
  parts: [Series<R>],
  stream: [KeyedPoint<K, T>],
  grid: Grid,
  looks_backward: Bool,
  count: Int,
) {
  require are_parts(parts, stream, grid, looks_backward), 0 <= count <= grid.size

  spec merged = rows(keys_of(stream), parts, grid.size - count)
  claim occupies(merged, slots(stream, grid, count, looks_backward))
  claim keyed_rules.in_order(merged)
  claim every each in merged { each.point.time < grid.first + count * grid.step }

  if count > 0 {
    rows_occupy_slots(parts, stream, grid, looks_backward, count - 1)
    keys = keys_of(stream)
    to_come = grid.size - count
    time = grid.first + (count - 1) * grid.step
    due = width(parts, to_come)
    row_is_due(parts, stream, grid, looks_backward, count - 1)
    filter_is_prefix(keys, due, key => is_due(stream, key, time, looks_backward))
    prove identical(merged, rows(keys, parts, to_come + 1) + row(keys[..due], parts, to_come))
  }
}

proof fn row_is_due<K: Key + Owned + Copy, T: Owned + Copy, R: Owned + Copy>(
  parts: [Series<R>],
  stream: [KeyedPoint<K, T>],
  grid: Grid,
  looks_backward: Bool,
  k: Int,
) {
  require are_parts(parts, stream, grid, looks_backward), 0 <= k < grid.size

  spec to_come = grid.size - 1 - k
  spec time = grid.first + k * grid.step
  claim every j, key in keys_of(stream) {
    is_due(stream, key, time, looks_backward) == (j < width(parts, to_come))
  }

  claim every j in 0..width(parts, to_come) {
    parts[j].points[parts[j].points.size - 1 - to_come].time == time
  }
}

proof fn filter_is_prefix<K: Exact>(keys: [K], count: Int, test: fn(K) -> Bool) {
  require 0 <= count <= keys.size, every j, key in keys { test(key) == (j < count) }
  claim identical(keys.filter(test), keys[..count])

  if keys.size > 0 {
    filter_is_prefix(keys[..keys.size - 1], min(count, keys.size - 1), test)
  }
}
