// Shows that a keyed call depends only on the past. For each key's readings, that follows from the
// lemmas in futures.stet. What's new here is that later keys don't change the earlier slots.
part of proved

proof fn past_of_a_key(stream: [KeyedPoint<Int, Int>], key: Int, now: Int) {
  claim past(keyed_rules.points_of(stream, key), now)
    == keyed_rules.points_of(keyed_past(stream, now), key)

  if stream.size > 0 { past_of_a_key(stream[..stream.size - 1], key, now) }
}

proof fn key_is_in_order(stream: [KeyedPoint<Int, Int>], key: Int) {
  require keyed_rules.in_order(stream)
  claim rules.in_order(keyed_rules.points_of(stream, key))
  claim every point in keyed_rules.points_of(stream, key) {
    stream.last() is some(last) and point.time <= last.point.time
  }

  if stream.size > 0 { key_is_in_order(stream[..stream.size - 1], key) }
}

proof fn keyed_lookups_agree(a: [KeyedPoint<Int, Int>], b: [KeyedPoint<Int, Int>], now: Int) {
  require keyed_rules.in_order(a), keyed_rules.in_order(b), keyed_past(a, now) == keyed_past(b, now)
  claim every key: Int, time: Int {
    if time <= now {
      previous_agrees(keyed_rules.points_of(a, key), keyed_rules.points_of(b, key), time)
    }
  } by {
    key_is_in_order(a, key)
    key_is_in_order(b, key)

    // The key's past comes from the stream's.
    past_of_a_key(a, key, now)

    // So it's the same in the other stream, and the lemma for plain series applies.
    past_of_a_key(b, key, now)
    lookups_agree(keyed_rules.points_of(a, key), keyed_rules.points_of(b, key), now)
  }
}

proof fn keyed_intervals_agree(
  a: [KeyedPoint<Int, Int>],
  b: [KeyedPoint<Int, Int>],
  now: Int,
  step: Int,
) {
  require keyed_past(a, now) == keyed_past(b, now)
  claim every key: Int, end: Int {
    if end <= now {
      rules.inside(keyed_rules.points_of(a, key), end - step, end)
        == rules.inside(keyed_rules.points_of(b, key), end - step, end)
    }
  } by {
    past_of_a_key(a, key, now)

    // As above, the key has the same past in both streams.
    past_of_a_key(b, key, now)
    intervals_agree(keyed_rules.points_of(a, key), keyed_rules.points_of(b, key), now, step)
  }
}

spec fn due_keys(stream: [KeyedPoint<Int, Int>], time: Int) -> [Int] {
  keyed_rules.keys_of(stream).filter(key => keyed_rules.is_due(stream, key, time, true))
}

proof fn keys_have_points(stream: [KeyedPoint<Int, Int>], key: Int) {
  claim keyed_rules.keys_of(stream).has(key) == (keyed_rules.points_of(stream, key).size > 0)

  if stream.size > 0 { keys_have_points(stream[..stream.size - 1], key) }
}

proof fn later_keys_are_not_due(stream: [KeyedPoint<Int, Int>], now: Int, time: Int) {
  require keyed_rules.in_order(stream), time <= now
  claim due_keys(stream, time) == due_keys(keyed_past(stream, now), time)

  if stream.last() is some(last) and last.point.time > now {
    rest = stream[..stream.size - 1]
    later_keys_are_not_due(rest, now, time)
    keys_have_points(rest, last.key)
    filter_same(
      keyed_rules.keys_of(rest),
      key => keyed_rules.is_due(stream, key, time, true),
      key => keyed_rules.is_due(rest, key, time, true),
    )
    prove due_keys(stream, time) == due_keys(rest, time)
  } else {
    filter_all(stream, each => each.point.time <= now)
  }
}

proof fn slots_agree(
  a: [KeyedPoint<Int, Int>],
  b: [KeyedPoint<Int, Int>],
  now: Int,
  grid: Grid,
  count: Int,
) {
  require keyed_rules.in_order(a), keyed_rules.in_order(b), keyed_past(a, now) == keyed_past(b, now)

  spec left = keyed_rules.slots(a, grid, count, true)
  spec right = keyed_rules.slots(b, grid, count, true)
  claim if grid.first + (count - 1) * grid.step <= now { left == right }
  claim every i, slot in left { slot.time > now or (i < right.size and slot == right[i]) }

  if count > 0 {
    slots_agree(a, b, now, grid, count - 1)
    time = grid.first + (count - 1) * grid.step
    if time <= now {
      later_keys_are_not_due(a, now, time)
      later_keys_are_not_due(b, now, time)
    }
  }
}

proof fn keyed_fills_agree(
  a: KeyedSeries<Int, Int>,
  b: KeyedSeries<Int, Int>,
  now: Int,
  limits: Map<Int, MaxAge>,
  widths: Map<Int, MaxWidth>,
) {
  require keyed_past(a.stream, now) == keyed_past(b.stream, now)
  claim if filled_in(a, :previous, limits, widths) returns left {
    if filled_in(b, :previous, limits, widths) returns right {
      keyed_past(left.stream, now) == keyed_past(right.stream, now)
    }
  }

  keyed_lookups_agree(a.stream, b.stream, now)
  filter_is_the_start(a.stream, each => each.point.time <= now)
  filter_is_the_start(b.stream, each => each.point.time <= now)
  if filled_in(a, :previous, limits, widths) returns left
      and filled_in(b, :previous, limits, widths) returns right {
    filters_agree(left.stream, right.stream, each => each.point.time <= now)
  }
}

proof fn keyed_resamplings_agree(
  a: KeyedSeries<Int, Int>,
  b: KeyedSeries<Int, Int>,
  now: Int,
  grid: Grid,
  limits: Map<Int, MaxAge>,
  widths: Map<Int, MaxWidth>,
) {
  require keyed_past(a.stream, now) == keyed_past(b.stream, now)
  claim if resampled(a, grid, :previous, limits, widths) returns left {
    if resampled(b, grid, :previous, limits, widths) returns right {
      keyed_past(left.stream, now) == keyed_past(right.stream, now)
    }
  }

  slots_agree(a.stream, b.stream, now, grid, grid.size)
  slots_agree(b.stream, a.stream, now, grid, grid.size)
  keyed_lookups_agree(a.stream, b.stream, now)
  if resampled(a, grid, :previous, limits, widths) returns left
      and resampled(b, grid, :previous, limits, widths) returns right {
    filters_agree(left.stream, right.stream, each => each.point.time <= now)
  }
}

proof fn keyed_summaries_agree(
  a: KeyedSeries<Int, Int>,
  b: KeyedSeries<Int, Int>,
  now: Int,
  grid: Grid,
  summary: KeyedSummary,
) {
  require keyed_past(a.stream, now) == keyed_past(b.stream, now)
  claim if summarized(a, grid, summary) returns left {
    if summarized(b, grid, summary) returns right {
      keyed_past(left.stream, now) == keyed_past(right.stream, now)
    }
  }

  slots_agree(a.stream, b.stream, now, grid, grid.size)
  slots_agree(b.stream, a.stream, now, grid, grid.size)
  keyed_intervals_agree(a.stream, b.stream, now, grid.step)
  if summarized(a, grid, summary) returns left and summarized(b, grid, summary) returns right {
    filters_agree(left.stream, right.stream, each => each.point.time <= now)
  }
}
