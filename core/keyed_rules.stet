// What a keyed series holds, in terms of its stream. As with rules.stet, this is written to be read
// and never run.
import ../timealign { KeyedPoint }
import ./grid { Grid }
import ./lookup { Method }
import ./point { Point, Reading }
import ./rules

pub spec fn in_order<K: Key + Owned + Copy, T: Owned>(stream: [KeyedPoint<K, T>]) -> Bool {
  every j in 0..stream.size {
    every i in 0..j { stream[i].point.time <= stream[j].point.time }
  }
}

// One key's points, in order.
pub spec fn points_of<K: Key + Owned + Copy, T: Owned + Copy>(
  stream: [KeyedPoint<K, T>],
  key: K,
) -> [Point<T>] {
  claim result.size <= stream.size
  claim (result.size > 0) == any each in stream { each.key == key }

  last = stream.last() else return []
  earlier = points_of(stream[..stream.size - 1], key)
  if last.key == key { earlier + [last.point] } else { earlier }
}

// Each key once, in the order that they first appear.
pub spec fn keys_of<K: Key + Owned + Copy, T: Owned + Copy>(stream: [KeyedPoint<K, T>]) -> [K] {
  last = stream.last() else return []
  earlier = keys_of(stream[..stream.size - 1])
  if earlier.has(last.key) { earlier } else { earlier + [last.key] }
}

// What the key's series would give alone.
pub spec fn key_reading<K: Key + Owned + Copy, T: Owned + Copy>(
  stream: [KeyedPoint<K, T>],
  key: K,
  time: Int,
  method: Method<T>,
  max_age: Int?,
  max_width: Int?,
) -> Reading<T> {
  rules.reading_under_width(points_of(stream, key), time, method, max_age, max_width)
}

// Whether a key of the stream gets a point at a grid's `time`.
pub spec fn is_due<K: Key + Owned + Copy, T: Owned + Copy>(
  stream: [KeyedPoint<K, T>],
  key: K,
  time: Int,
  looks_backward: Bool,
) -> Bool {
  points_of(stream, key).first() is some(first) and (not looks_backward or first.time <= time)
}

pub spec data Slot<K: Key + Owned + Copy> { key: K, time: Int }

// The keys and times that the grid's first `count` times give, in order of time and then of the
// keys.
pub spec fn slots<K: Key + Owned + Copy, T: Owned + Copy>(
  stream: [KeyedPoint<K, T>],
  grid: Grid,
  count: Int,
  looks_backward: Bool,
) -> [Slot<K>] {
  if count <= 0 { return [] }
  time = grid.first + (count - 1) * grid.step
  due = keys_of(stream).filter(key => is_due(stream, key, time, looks_backward))
  slots(stream, grid, count - 1, looks_backward) + due.map(key => Slot { key, time })
}

// Whether the points have these keys and times, in this order.
pub spec fn occupies<K: Key + Owned + Copy, T: Owned>(
  points: [KeyedPoint<K, T>],
  places: [Slot<K>],
) -> Bool {
  points.size == places.size
    and (every k, each in points {
      each.key == places[k].key and each.point.time == places[k].time
    })
}
