// What a keyed series holds, in terms of its stream. As with rules.stet, this is written to be read
// and never run.
import ../timealign { KeyedPoint }
import ./lookup { Method }
import ./point { Point, Reading }
import ./rules

pub spec fn in_order<K: Key + Owned + Copy, T: Owned>(stream: [KeyedPoint<K, T>]) -> Bool {
  every j in 0..stream.size {
    every i in 0..j { stream[i].point.time <= stream[j].point.time }
  }
}

// One key's points, in order.
pub spec fn points_of<K: Key + Owned + Copy, T: Owned + Copy>(
  stream: [KeyedPoint<K, T>],
  key: K,
) -> [Point<T>] {
  claim result.size <= stream.size
  claim (result.size > 0) == any each in stream { each.key == key }

  last = stream.last() else return []
  earlier = points_of(stream[..stream.size - 1], key)
  if last.key == key { earlier + [last.point] } else { earlier }
}

// Each key once, in the order that they first appear.
pub spec fn keys_of<K: Key + Owned + Copy, T: Owned + Copy>(stream: [KeyedPoint<K, T>]) -> [K] {
  last = stream.last() else return []
  earlier = keys_of(stream[..stream.size - 1])
  if earlier.has(last.key) { earlier } else { earlier + [last.key] }
}

// What the key's series would give alone.
pub spec fn reading_at<K: Key + Owned + Copy, T: Owned + Copy>(
  stream: [KeyedPoint<K, T>],
  key: K,
  time: Int,
  method: Method<T>,
  max_age: Int?,
) -> Reading<T> {
  rules.reading_at(points_of(stream, key), time, method, max_age)
}
