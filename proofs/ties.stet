// Shows that a lookup at an observation's own time only sees the observations that were made then.
part of proved

proof fn ties_decide(points: [Point<Int>], time: Int, method: Method<Int>, max_age: MaxAge?) {
  require rules.in_order(points), made_at(points, time).size > 0

  spec ties = made_at(points, time)
  claim rules.reading_at(points, time, method, max_age)
    == ties[if method is :next { 0 } else { ties.size - 1 }].reading

  limit = max_age else (1 << 64)
  last_tie_is_kept(points, time)
  first_tie_is_kept(points, time)
  prove any each in points { is_tie(each, time) }
  prove every each in points {
    if each.time == time and each.reading is not :missing {
      rules.is_overtaken(points, each) == not is_observation(each)
    }
  }

  prove points.find_last_where(each => rules.precedes(points, each, time, 0))
    == points.find_last_where(each => is_tie(each, time))
  prove points.find_last_where(each => rules.precedes(points, each, time, limit))
    == points.find_last_where(each => is_tie(each, time))
  prove points.find_where(each => rules.follows(points, each, time, 0, limit))
    == points.find_where(each => is_tie(each, time))
  prove points.find_where(each => rules.follows(points, each, time, limit, limit))
    == points.find_where(each => is_tie(each, time))
}

proof fn ties_are_never_too_wide(points: [Point<Int>], time: Int, looks_backward: Bool) {
  require made_at(points, time).size > 0
  claim every limit: Int { not rules.is_too_wide(points, time, looks_backward, limit) }
}

spec fn is_tie(point: Point<Int>, time: Int) -> Bool {
  point.time == time and is_observation(point)
}

proof fn last_tie_is_kept(points: [Point<Int>], time: Int) {
  claim if points.find_last_where(each => is_tie(each, time)) is some(at) {
    made_at(points, time).last() == points[at]
  }

  if points.size > 0 { last_tie_is_kept(points[..points.size - 1], time) }
}

proof fn first_tie_is_kept(points: [Point<Int>], time: Int) {
  claim if points.find_where(each => is_tie(each, time)) is some(at) {
    made_at(points, time).first() == points[at]
  } else {
    made_at(points, time).size == 0
  }

  if points.size > 0 { first_tie_is_kept(points[..points.size - 1], time) }
}
