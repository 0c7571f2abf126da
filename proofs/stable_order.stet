// Shows that a stable sort puts the earlier points in an order that the later ones can't affect.
// Every stable sort agrees with an insertion sort, and of that one it can be shown a point at a
// time.
part of proved

// Where an insertion puts a point at `time`, which is after the last one at or before it.
spec fn place_for(points: [Point<Int>], time: Int) -> Int {
  claim 0 <= result <= points.size
  claim result == 0 or points[result - 1].time <= time
  claim every i in result..points.size { points[i].time > time }

  last = points.last() else return 0
  if last.time <= time { points.size } else { place_for(points[..points.size - 1], time) }
}

spec fn inserted<T: Exact>(items: [T], at: Int, item: T) -> [T] {
  if 0 <= at <= items.size { items[..at] + [item] + items[at..] } else { items }
}

// An insertion sort, which puts each point after those that it ties with.
spec fn by_insertion(points: [Point<Int>]) -> [Point<Int>] {
  claim result.size == points.size

  last = points.last() else return []
  earlier = by_insertion(points[..points.size - 1])
  inserted(earlier, place_for(earlier, last.time), last)
}

// Where each point of `by_insertion(points)` was in `points`.
spec fn origins(points: [Point<Int>]) -> [Int] {
  claim result.size == points.size
  claim every i in 0..result.size { 0 <= result[i] < points.size }

  last = points.last() else return []
  rest = points[..points.size - 1]
  inserted(origins(rest), place_for(by_insertion(rest), last.time), rest.size)
}

proof fn insertion_sorts(points: [Point<Int>]) {
  claim rules.in_order(by_insertion(points))

  if points.size > 0 { insertion_sorts(points[..points.size - 1]) }
}

proof fn insertion_gathers(points: [Point<Int>]) {
  claim every i in 0..points.size {
    identical(by_insertion(points)[i], points[origins(points)[i]])
  }

  if points.size > 0 { insertion_gathers(points[..points.size - 1]) }
}

proof fn origins_are_distinct(points: [Point<Int>], index: Int) {
  claim origins(points).count_of(index) == if 0 <= index < points.size { 1 } else { 0 }

  if points.last() is some(last) {
    rest = points[..points.size - 1]
    origins_are_distinct(rest, index)
  }
}

proof fn insertion_is_stable(points: [Point<Int>]) {
  claim every j in 0..points.size {
    every i in 0..j {
      origins(points)[i] < origins(points)[j]
        or by_insertion(points)[i].time < by_insertion(points)[j].time
    }
  }

  if points.size > 0 { insertion_is_stable(points[..points.size - 1]) }
}

proof fn any_stable_sort_is_insertion(sorted: [Point<Int>], points: [Point<Int>]) {
  require rules.in_order(sorted), keeps_ties(sorted, points, (a, b) => a.time < b.time)
  claim identical(sorted, by_insertion(points))

  insertion_sorts(points)
  insertion_gathers(points)
  insertion_is_stable(points)
  prove every i in 0..points.size { origins(points).count_of(i) == 1 } by {
    origins_are_distinct(points, i)
  }

  keeps_ties_by_indexes(by_insertion(points), points, origins(points), (a, b) => a.time < b.time)
  stable_sorts_agree(sorted, by_insertion(points), points, (a, b) => a.time < b.time)
}

proof fn past_is_a_prefix(points: [Point<Int>], now: Int) {
  require rules.in_order(points)
  claim past(points, now).size == place_for(points, now)
  claim identical(past(points, now), points[..place_for(points, now)])

  if points.size > 0 { past_is_a_prefix(points[..points.size - 1], now) }
}

proof fn insertion_keeps_the_past(points: [Point<Int>], now: Int) {
  claim identical(past(by_insertion(points), now), by_insertion(past(points, now)))

  if points.last() is some(last) {
    rest = points[..points.size - 1]
    insertion_keeps_the_past(rest, now)
    insertion_sorts(rest)
    inserting_keeps_the_past(by_insertion(rest), last, now)
  }
}

proof fn inserting_keeps_the_past(sorted: [Point<Int>], point: Point<Int>, now: Int) {
  require rules.in_order(sorted)

  spec longer = inserted(sorted, place_for(sorted, point.time), point)
  spec known = past(sorted, now)
  claim identical(
    past(longer, now),
    if point.time <= now { inserted(known, place_for(known, point.time), point) } else { known },
  )

  past_is_a_prefix(sorted, now)
  past_is_a_prefix(longer, now)
}

proof fn sorting_keeps_the_past(sorted: [Point<Int>], points: [Point<Int>], now: Int) {
  require rules.in_order(sorted), keeps_ties(sorted, points, (a, b) => a.time < b.time)
  claim identical(past(sorted, now), by_insertion(past(points, now)))

  any_stable_sort_is_insertion(sorted, points)
  insertion_keeps_the_past(points, now)
}
