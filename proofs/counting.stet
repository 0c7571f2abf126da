// Shows that the counts of neighboring intervals add up.
part of proved

proof fn intervals_add_up(points: [Point<Int>], counted: [Point<Int>], start: Int, step: Int) {
  require step > 0
  require every k, each in counted {
    each.time == start + (k + 1) * step
      and (if each.reading is :observed(count, _) { count } else { 0 })
        == rules.values_of(rules.inside(points, each.time - step, each.time)).size
  }

  claim total(counted) == rules.inside(points, start, start + counted.size * step).size

  if counted.last() is some(last) {
    intervals_add_up(points, counted[..counted.size - 1], start, step)
    each_has_a_value(rules.inside(points, last.time - step, last.time))
    neighbors_add_up(points, start, last.time - step, last.time)
  }
}

proof fn neighbors_add_up(points: [Point<Int>], start: Int, middle: Int, end: Int) {
  require start <= middle <= end
  claim rules.inside(points, start, end).size
    == rules.inside(points, start, middle).size + rules.inside(points, middle, end).size
}

proof fn each_has_a_value(points: [Point<Int>]) {
  require every each in points { each.reading is :observed(_, _) }
  claim rules.values_of(points).size == points.size

  if points.size > 0 { each_has_a_value(points[..points.size - 1]) }
}
