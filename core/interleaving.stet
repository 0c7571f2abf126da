// Merges the series that each key has on one grid into a stream.
part proofs/slots

import ../timealign { KeyedPoint, Series }
import ./grid { Grid }
import ./keyed_rules { is_due, keys_of, occupies, slots }

// Merges the series of the first few keys, in order of time and then of the keys. They all end at
// the end of one grid, and none is longer than the one before, so this only visits the points.
pub fn interleave<K: Key + Owned + Copy, T: Owned + Copy>(
  keys: [K],
  take parts: List<Series<T>>,
) -> List<KeyedPoint<K, T>> {
  require parts.size <= keys.size
  claim identical(result, rows(keys, old parts, 0))

  var stream = List<KeyedPoint<K, T>>()
  longest = parts.first()?.points.size else 0
  for to_come in reverse 0..longest {
    invariant identical(stream, rows(keys, parts, to_come))

    spec before = stream
    for j, own in parts {
      invariant identical(stream, before + row(keys[..j], parts, to_come))

      if own.points.size <= to_come { break }
      stream.push(KeyedPoint { key: keys[j], point: own.points[own.points.size - 1 - to_come] })
    }
  }

  stream
}

// How many of the first parts have a point with `to_come` more after it.
spec fn width<T: Owned>(parts: [Series<T>], to_come: Int) -> Int {
  parts.find_where(own => own.points.size <= to_come) else parts.size
}

// Those points, for these keys.
spec fn row<K: Key + Owned + Copy, T: Owned + Copy>(
  keys: [K],
  parts: [Series<T>],
  to_come: Int,
) -> [KeyedPoint<K, T>] {
  claim result.size <= keys.size
  claim if to_come >= 0 and keys.size <= width(parts, to_come) {
    result.size == keys.size and every j, each in result {
      each.key == keys[j]
        and identical(each.point, parts[j].points[parts[j].points.size - 1 - to_come])
    }
  }

  key = keys.last() else return []
  own = parts.get(keys.size - 1) else return []
  point = own.points.get(own.points.size - 1 - to_come) else return []
  row(keys[..keys.size - 1], parts, to_come) + [KeyedPoint { key, point }]
}

// All of the rows but the last `to_come`.
pub spec fn rows<K: Key + Owned + Copy, T: Owned + Copy>(
  keys: [K],
  parts: [Series<T>],
  to_come: Int,
) -> [KeyedPoint<K, T>] {
  decreases (parts.first()?.points.size else 0) - to_come

  if to_come >= (parts.first()?.points.size else 0) { return [] }
  rows(keys, parts, to_come + 1)
    + row(keys[..min(width(parts, to_come), keys.size)], parts, to_come)
}
