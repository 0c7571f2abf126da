// Shows that later points, under any keys, change neither a key's earlier readings nor the earlier
// slots.
part of proved

proof fn points_of_is_a_filter(stream: [KeyedPoint<Int, Int>], key: Int) {
  claim keyed_rules.points_of(stream, key)
    == stream.filter(each => each.key == key).map(each => each.point)

  if stream.size > 0 { points_of_is_a_filter(stream[..stream.size - 1], key) }
}

// How many points are left when the later ones at the end are dropped.
spec fn known_count(stream: [KeyedPoint<Int, Int>], now: Int) -> Int {
  claim 0 <= result <= stream.size
  claim result == 0 or stream[result - 1].point.time <= now
  claim every i in result..stream.size { stream[i].point.time > now }

  last = stream.last() else return 0
  if last.point.time <= now { stream.size } else { known_count(stream[..stream.size - 1], now) }
}

spec fn known_part(stream: [KeyedPoint<Int, Int>], now: Int) -> [KeyedPoint<Int, Int>] {
  stream[..known_count(stream, now)]
}

proof fn known_parts_are_equal(a: [KeyedPoint<Int, Int>], b: [KeyedPoint<Int, Int>], now: Int) {
  require keyed_rules.in_order(a), keyed_rules.in_order(b), streams_agree(a, b, now)
  claim known_part(a, now) == known_part(b, now)
}

proof fn known_points_come_first(stream: [KeyedPoint<Int, Int>], key: Int, now: Int) {
  spec all = keyed_rules.points_of(stream, key)
  spec earlier = keyed_rules.points_of(known_part(stream, now), key)
  claim earlier.size <= all.size and earlier == all[..earlier.size]
  claim every i in earlier.size..all.size { all[i].time > now }

  if stream.last() is some(last) and last.point.time > now {
    known_points_come_first(stream[..stream.size - 1], key, now)
  }
}

proof fn previous_needs_only_the_start(
  points: [Point<Int>],
  start: [Point<Int>],
  now: Int,
  time: Int,
  max_age: Int?,
) {
  require start.size <= points.size, start == points[..start.size], time <= now
  require every i in start.size..points.size { points[i].time > now }
  claim rules.reading_at(points, time, :previous, max_age)
    == rules.reading_at(start, time, :previous, max_age)
}

proof fn keyed_lookups_agree(a: [KeyedPoint<Int, Int>], b: [KeyedPoint<Int, Int>], now: Int) {
  require keyed_rules.in_order(a), keyed_rules.in_order(b), streams_agree(a, b, now)
  claim every key: Int, time: Int, max_age: MaxAge? {
    if time <= now {
      keyed_rules.key_reading(a, key, time, :previous, max_age, none)
        == keyed_rules.key_reading(b, key, time, :previous, max_age, none)
    }
  } by {
    known_parts_are_equal(a, b, now)
    known_points_come_first(a, key, now)
    known_points_come_first(b, key, now)
    start = keyed_rules.points_of(known_part(a, now), key)
    previous_needs_only_the_start(keyed_rules.points_of(a, key), start, now, time, max_age)
    previous_needs_only_the_start(keyed_rules.points_of(b, key), start, now, time, max_age)
  }
}

proof fn width_needs_only_the_start(
  points: [Point<Int>],
  start: [Point<Int>],
  time: Int,
  limit: Int,
) {
  require start.size <= points.size, start == points[..start.size]
  require every i in start.size..points.size { points[i].time > time }
  claim rules.is_too_wide(points, time, true, limit) == rules.is_too_wide(start, time, true, limit)
}

proof fn keyed_widths_agree(a: [KeyedPoint<Int, Int>], b: [KeyedPoint<Int, Int>], now: Int) {
  require keyed_rules.in_order(a), keyed_rules.in_order(b), streams_agree(a, b, now)
  claim every key: Int, time: Int, limit: Int {
    if time <= now {
      rules.is_too_wide(keyed_rules.points_of(a, key), time, true, limit)
        == rules.is_too_wide(keyed_rules.points_of(b, key), time, true, limit)
    }
  } by {
    known_parts_are_equal(a, b, now)
    known_points_come_first(a, key, now)
    known_points_come_first(b, key, now)
    start = keyed_rules.points_of(known_part(a, now), key)

    // One stream's width depends only on its start.
    width_needs_only_the_start(keyed_rules.points_of(a, key), start, time, limit)

    // The other stream has the same start, so it gives the same width.
    width_needs_only_the_start(keyed_rules.points_of(b, key), start, time, limit)
  }
}

spec fn due_keys(stream: [KeyedPoint<Int, Int>], time: Int) -> [Int] {
  keyed_rules.keys_of(stream).filter(key => keyed_rules.is_due(stream, key, time, true))
}

proof fn keys_have_points(stream: [KeyedPoint<Int, Int>], key: Int) {
  claim keyed_rules.keys_of(stream).has(key) == (keyed_rules.points_of(stream, key).size > 0)

  if stream.size > 0 { keys_have_points(stream[..stream.size - 1], key) }
}

proof fn later_keys_are_not_due(stream: [KeyedPoint<Int, Int>], now: Int, time: Int) {
  require time <= now
  claim due_keys(stream, time) == due_keys(known_part(stream, now), time)

  if stream.last() is some(last) and last.point.time > now {
    rest = stream[..stream.size - 1]
    later_keys_are_not_due(rest, now, time)
    keys_have_points(rest, last.key)
    filter_same(
      keyed_rules.keys_of(rest),
      key => keyed_rules.is_due(stream, key, time, true),
      key => keyed_rules.is_due(rest, key, time, true),
    )
    prove due_keys(stream, time) == due_keys(rest, time)
  }
}

proof fn slots_agree(
  a: [KeyedPoint<Int, Int>],
  b: [KeyedPoint<Int, Int>],
  now: Int,
  grid: Grid,
  count: Int,
) {
  require known_part(a, now) == known_part(b, now)

  spec left = keyed_rules.slots(a, grid, count, true)
  spec right = keyed_rules.slots(b, grid, count, true)
  claim if grid.first + (count - 1) * grid.step <= now { left == right }
  claim every i, slot in left { slot.time > now or (i < right.size and slot == right[i]) }

  if count > 0 {
    slots_agree(a, b, now, grid, count - 1)
    time = grid.first + (count - 1) * grid.step
    if time <= now {
      later_keys_are_not_due(a, now, time)
      later_keys_are_not_due(b, now, time)
    }
  }
}

proof fn resamplings_agree(
  a: KeyedSeries<Int, Int>,
  b: KeyedSeries<Int, Int>,
  now: Int,
  grid: Grid,
  limits: Map<Int, MaxAge>,
  widths: Map<Int, MaxWidth>,
) {
  require streams_agree(a.stream, b.stream, now)
  claim if resampled(a, grid, :previous, limits, widths) returns left {
    if resampled(b, grid, :previous, limits, widths) returns right {
      streams_agree(left.stream, right.stream, now)
    }
  }

  // The earlier slots and readings both depend only on the part of the streams that they share.
  known_parts_are_equal(a.stream, b.stream, now)
  slots_agree(a.stream, b.stream, now, grid, grid.size)
  slots_agree(b.stream, a.stream, now, grid, grid.size)
  keyed_lookups_agree(a.stream, b.stream, now)
  keyed_widths_agree(a.stream, b.stream, now)
}

proof fn summaries_agree(
  a: KeyedSeries<Int, Int>,
  b: KeyedSeries<Int, Int>,
  now: Int,
  grid: Grid,
  summary: KeyedSummary,
) {
  require streams_agree(a.stream, b.stream, now)
  claim if summarized(a, grid, summary) returns left {
    if summarized(b, grid, summary) returns right { streams_agree(left.stream, right.stream, now) }
  }

  known_parts_are_equal(a.stream, b.stream, now)
  slots_agree(a.stream, b.stream, now, grid, grid.size)
  slots_agree(b.stream, a.stream, now, grid, grid.size)
  prove every key: Int, end: Int {
    if end <= now {
      rules.inside(keyed_rules.points_of(a.stream, key), end - grid.step, end)
        == rules.inside(keyed_rules.points_of(b.stream, key), end - grid.step, end)
    }
  } by {
    only_known_points_are_inside(a.stream, key, now, end - grid.step, end)
    only_known_points_are_inside(b.stream, key, now, end - grid.step, end)
  }
}

proof fn only_known_points_are_inside(
  stream: [KeyedPoint<Int, Int>],
  key: Int,
  now: Int,
  start: Int,
  end: Int,
) {
  require end <= now
  claim rules.inside(keyed_rules.points_of(stream, key), start, end)
    == rules.inside(keyed_rules.points_of(known_part(stream, now), key), start, end)

  if stream.last() is some(last) and last.point.time > now {
    only_known_points_are_inside(stream[..stream.size - 1], key, now, start, end)
  }
}
