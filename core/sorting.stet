// Puts things in order of time.
import ../timealign { KeyedPoint }
import ./point { Point }

// The package's only sort, which is stable. A claim can't name one of std's sorts, so
// linear_cost.stet names this one, and wouldn't see a sort that went around it.
pub fn sort_by_time<T: Owned>(edit items: [T], time_of: fn(T) -> Int) {
  claim items.sorted((a, b) => time_of(a) < time_of(b))
  claim keeps_ties(items, old items, (a, b) => time_of(a) < time_of(b))

  items.sort_by_int(time_of)
}

pub proof fn unmoved_points_keep_ties<T: Owned>(points: [Point<T>]) {
  claim keeps_ties(points, points, (a, b) => a.time < b.time)

  // The prover can do without this for Ints, but only just, and not for values that hold a Map.
  keeps_ties_by_indexes(points, points, range_list(0, points.size), (a, b) => a.time < b.time)
}

// The same for keyed points.
pub proof fn unmoved_stream_keeps_ties<K: Key + Owned + Copy, T: Owned>(
  stream: [KeyedPoint<K, T>],
) {
  claim keeps_ties(stream, stream, (a, b) => a.point.time < b.point.time)

  // The prover can't do without this, even for Ints.
  keeps_ties_by_indexes(
    stream,
    stream,
    range_list(0, stream.size),
    (a, b) => a.point.time < b.point.time,
  )
}
