// Lemmas about putting points in order of time.
import ./point { Point }

// The prover can find this by itself for Ints, but only just, and not for values that hold a Map.
pub proof fn unmoved_points_keep_ties<T: Owned>(points: [Point<T>]) {
  claim keeps_ties(points, points, (a, b) => a.time < b.time)

  indexes_are_distinct(points.size)
  keeps_ties_by_indexes(points, points, range_list(0, points.size), (a, b) => a.time < b.time)
}

proof fn indexes_are_distinct(size: Int) {
  require size >= 0
  claim every i: Int {
    range_list(0, size).count_of(i) == if 0 <= i < size { 1 } else { 0 }
  }

  if size > 0 { indexes_are_distinct(size - 1) }
}
