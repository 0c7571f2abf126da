// Shows that a lookup at an observation's own time only sees what's stamped there and isn't a fill.
part of proved

// The answer for a time, from the observations and aggregates that are stamped at it.
spec fn winner(ties: [Point<Int>], time: Int, method: Method<Int>, limit: Int) -> Reading<Int> {
  last = ties.last() else return :missing
  if method is not :next and rules.is_within(last.reading, time, limit) { return last.reading }
  if method is :previous { return :missing }
  at = ties.find_where(each => rules.is_within(each.reading, time, limit)) else return :missing
  ties[at].reading
}

proof fn ties_decide(points: [Point<Int>], time: Int, method: Method<Int>, max_age: MaxAge?) {
  require rules.in_order(points)
  require any each in stamped_at(points, time) { each.reading is :observed(_, at) and at == time }

  spec limit = max_age else (1 << 64)
  claim rules.reading_at(points, time, method, max_age)
    == winner(stamped_at(points, time), time, method, limit)

  last_tie_is_kept(points, time)
  first_fresh_tie_is_kept(points, time, limit)
  prove any each in points {
    each.time == time and each.reading is :observed(_, at) and at == time
  }

  prove every each in points {
    if each.time == time {
      rules.is_overtaken(points, each) == (each.reading is :filled(_, _))
    }
  }

  prove points.find_last_where(each => rules.precedes(points, each, time, 0))
    == points.find_last_where(each => is_tie(each, time))
  prove points.find_last_where(each => rules.precedes(points, each, time, limit))
    == points.find_last_where(each => is_tie(each, time))
  prove points.find_where(each => rules.follows(points, each, time, 0, limit))
    == points.find_where(each => is_tie(each, time) and rules.is_within(each.reading, time, limit))
  prove points.find_where(each => rules.follows(points, each, time, limit, limit))
    == points.find_where(each => is_tie(each, time) and rules.is_within(each.reading, time, limit))
}

proof fn ties_are_never_too_wide(points: [Point<Int>], time: Int, looks_backward: Bool) {
  require stamped_at(points, time).size > 0
  claim every limit: Int { not rules.is_too_wide(points, time, looks_backward, limit) }

  prove any each in points { is_tie(each, time) }
  prove rules.dropout_start(points, time, looks_backward) == time
}

spec fn is_tie(point: Point<Int>, time: Int) -> Bool {
  point.time == time and point.reading is :observed(_, _)
}

proof fn last_tie_is_kept(points: [Point<Int>], time: Int) {
  claim if points.find_last_where(each => is_tie(each, time)) is some(at) {
    stamped_at(points, time).last() == points[at]
  }

  if points.size > 0 { last_tie_is_kept(points[..points.size - 1], time) }
}

proof fn first_fresh_tie_is_kept(points: [Point<Int>], time: Int, limit: Int) {
  spec ties = stamped_at(points, time)
  spec first = ties.find_where(each => rules.is_within(each.reading, time, limit))
  claim if points.find_where(
    each => is_tie(each, time) and rules.is_within(each.reading, time, limit)
  ) is some(at) {
    first is some(k) and ties[k] == points[at]
  } else {
    first is none
  }

  if points.size > 0 {
    first_fresh_tie_is_kept(points[..points.size - 1], time, limit)
  }
}
