// The harms that must never happen, proved of the package's real calls. This file has no
// "pub module" line, so users can't import it.
part proved_dropouts
part proved_keyed
part proofs/ages
part proofs/chains
part proofs/counting
part proofs/keyed_futures
part proofs/stable_order
part proofs/ties

import ./core/keyed_rules
import ./core/rules
import ./timealign {
  Column, Grid, Joined, KeyedPoint, KeyedSeries, MaxAge, MaxWidth, Method, Point, Position, Reading,
  Series, join, join_keyed,
}

// The points up to and including `now`, in the order given.
spec fn past(points: [Point<Int>], now: Int) -> [Point<Int>] {
  points.filter(point => point.time <= now)
}

// The two lists may be in any order, and have any later points at any positions.
pub proof fn sorting_ignores_the_future(a: List<Point<Int>>, b: List<Point<Int>>, now: Int) {
  require past(a, now) == past(b, now)

  claim past(Series.new(a).points, now) == past(Series.new(b).points, now)

  // Each side is then the insertion sort of the same earlier points.
  sorting_keeps_the_past(Series.new(a).points, a, now)
  sorting_keeps_the_past(Series.new(b).points, b, now)
}

// The two series share their first `shared` points, and everything else in them is after `now`.
spec fn differ_only_later(a: Series<Int>, b: Series<Int>, shared: Size, now: Int) -> Bool {
  shared <= a.points.size
    and shared <= b.points.size
    and (every i in 0..shared { a.points[i] == b.points[i] })
    and (every i in shared..a.points.size { a.points[i].time > now })
    and (every i in shared..b.points.size { b.points[i].time > now })
}

pub proof fn previous_ignores_the_future(
  a: Series<Int>,
  b: Series<Int>,
  shared: Size,
  now: Int,
  max_age: MaxAge?,
  max_width: MaxWidth?,
  times: [Int],
  grid: Grid,
) {
  require differ_only_later(a, b, shared, now)

  claim if joined(times, a, :previous, max_age) returns left {
    if joined(times, b, :previous, max_age) returns right {
      every k, time in times {
        if time <= now { left[k] == right[k] }
      }
    }
  }

  claim if a.resample(grid, :previous, max_age, max_width) returns left {
    if b.resample(grid, :previous, max_age, max_width) returns right {
      every k, each in left.points {
        if each.time <= now { each == right.points[k] }
      }
    }
  }

  claim if a.fill(:previous, max_age, max_width) returns left {
    if b.fill(:previous, max_age, max_width) returns right {
      every k in 0..shared {
        if a.points[k].time <= now { left.points[k] == right.points[k] }
      }
    }
  }

  lookups_agree(a, b, shared, now, max_age)
}

// Stands for any summary, since it keeps all that it's given.
fn keep_all(values: [Int], times: [Int]) -> (List<Int>, List<Int>) { (copy values, copy times) }

pub proof fn aggregates_ignore_the_future(
  a: Series<Int>,
  b: Series<Int>,
  shared: Size,
  now: Int,
  grid: Grid,
) {
  require differ_only_later(a, b, shared, now)

  claim if a.aggregate(grid, keep_all) returns left {
    if b.aggregate(grid, keep_all) returns right {
      every k, each in left.points {
        if each.time <= now { each == right.points[k] }
      }
    }
  }

  prove every end: Int {
    if end <= now {
      rules.inside(a.points, end - grid.step, end) == rules.inside(b.points, end - grid.step, end)
    }
  } by {
    later_points_are_outside(a.points, shared, end - grid.step, end)
    later_points_are_outside(b.points, shared, end - grid.step, end)
    prove a.points[..shared] == b.points[..shared]
  }
}

proof fn later_points_are_outside(points: [Point<Int>], shared: Size, start: Int, end: Int) {
  require shared <= points.size, every i in shared..points.size { points[i].time > end }
  claim rules.inside(points, start, end) == rules.inside(points[..shared], start, end)

  if points.size > shared {
    later_points_are_outside(points[..points.size - 1], shared, start, end)
  }
}

// Adding or changing other items, or lengthening a grid, doesn't alter the answer for a time.
pub proof fn answers_are_independent(
  series: Series<Int>,
  method: Method<Int>,
  max_age: MaxAge?,
  max_width: MaxWidth?,
  times: [Int],
  other_times: [Int],
  grid: Grid,
  longer: Grid,
  summary: Summary,
) {
  require longer.first == grid.first, longer.step == grid.step, longer.size >= grid.size

  claim every row in join(times, each => each, series, method, max_age) {
    every other in join(other_times, each => each, series, method, max_age) {
      if row.item == other.item { row.reading == other.reading }
    }
  }

  claim if series.resample(grid, method, max_age, max_width) returns short {
    if series.resample(longer, method, max_age, max_width) returns long {
      every k, each in short.points { each == long.points[k] }
    }
  }

  claim if summaries(series, grid, summary) returns short {
    if summaries(series, longer, summary) returns long {
      every k, each in short.points { each == long.points[k] }
    }
  }
}

// One call that makes a series from a series. A join's rows become points, at its items' times.
pub type Step =
  | fill(Method<Int>, MaxAge?, MaxWidth?)
  | resample(Grid, Method<Int>, MaxAge?, MaxWidth?)
  | join(List<Int>, Method<Int>, MaxAge?)
  | aggregate(Grid, Summary)

// Any function that depends only on its arguments.
pub data Summary { of: fn([Int], [Int]) -> Int }

fn apply(series: Series<Int>, step: Step) -> Series<Int> {
  match step {
    :fill(method, max_age, max_width) => series.fill(method, max_age, max_width)
    :resample(grid, method, max_age, max_width) => series.resample(grid, method, max_age, max_width)
    :join(times, method, max_age) => Series.new(joined(times, series, method, max_age))
    :aggregate(grid, summary) => summaries(series, grid, summary)
  }
}

fn joined(
  times: [Int],
  series: Series<Int>,
  method: Method<Int>,
  max_age: MaxAge?,
) -> List<Point<Int>> {
  join(times, time => time, series, method, max_age)
    .map(row => Point { time: row.item, reading: row.reading })
}

fn summaries(series: Series<Int>, grid: Grid, summary: Summary) -> Series<Int> {
  series.aggregate(grid, (values, times) => summary.of(values, times))
}

spec fn looks_backward(step: Step) -> Bool {
  match step {
    :fill(method, _, _) | :resample(_, method, _, _) | :join(_, method, _) => method is :previous
    :aggregate(_, _) => true
  }
}

// Runs one chain of calls on two lists of points, in any order. If the lists differ only after
// `now` and each call looks backward, the results differ only after `now` too.
pub fn chains_ignore_the_future(
  a: List<Point<Int>>,
  b: List<Point<Int>>,
  steps: [Step],
  now: Int,
) -> (Series<Int>, Series<Int>) {
  spec applies = past(a, now) == past(b, now) and every step in steps { looks_backward(step) }
  claim if applies { past(result.0.points, now) == past(result.1.points, now) }

  var left = Series.new(a), right = Series.new(b)
  prove if applies { past(left.points, now) == past(right.points, now) } by {
    sorting_ignores_the_future(a, b, now)
  }

  for step in steps {
    // The two runs agree up to `now` after each call, and not only at the end.
    invariant if applies { past(left.points, now) == past(right.points, now) }

    spec left_before = left
    spec right_before = right
    left = apply(left, step)
    right = apply(right, step)
    prove if applies { past(left.points, now) == past(right.points, now) } by {
      step_ignores_the_future(left_before, right_before, step, now)
    }
  }

  (left, right)
}

// What any reading that's given for `time` has to be, whatever the method.
spec fn is_honest(
  reading: Reading<Int>,
  time: Int,
  points: [Point<Int>],
  method: Method<Int>,
  max_age: MaxAge?,
) -> Bool {
  sources = reading.sources() else return true

  // It isn't too old, and looking backward doesn't give what was observed later.
  is_fresh = if max_age is some(limit) {
    time - limit <= sources.first and sources.last <= time + limit
  } else {
    true
  }

  is_known = method is not :previous or sources.last <= time

  // Its sources come from the input's, so no call can restart the clock.
  is_traced = (any each in points { each.reading.sources()?.first == sources.first })
    and (any each in points { each.reading.sources()?.last == sources.last })

  // It's only called observed if the input has that firsthand point at that time.
  is_marked = reading is :filled(_, _)
    or (any each in points { each.time == time and each.reading == reading })

  is_fresh and is_known and is_traced and is_marked
}

pub proof fn results_are_honest(
  series: Series<Int>,
  method: Method<Int>,
  max_age: MaxAge?,
  max_width: MaxWidth?,
  times: [Int],
  grid: Grid,
) {
  claim every row in join(times, each => each, series, method, max_age) {
    is_honest(row.reading, row.item, series.points, method, max_age)
  }

  claim if series.resample(grid, method, max_age, max_width) returns regular {
    every each in regular.points {
      is_honest(each.reading, each.time, series.points, method, max_age)
    }
  }

  claim if series.fill(method, max_age, max_width) returns filled {
    every k, each in filled.points {
      each == series.points[k] or is_honest(each.reading, each.time, series.points, method, max_age)
    }
  }

  prove every time: Int {
    is_honest(
      rules.reading_at(series.points, time, method, max_age),
      time,
      series.points,
      method,
      max_age,
    )
  }
}

// Whether the point has a value, and is where the method looks for one to use unchanged.
spec fn is_in_sight(point: Point<Int>, time: Int, method: Method<Int>) -> Bool {
  is_on_the_side = match method {
    :previous => point.time <= time
    :next => point.time >= time
    :nearest => true
    :interpolate(_) => point.time == time
  }

  is_on_the_side and point.reading is not :missing
}

// If a firsthand point is closer to `time` than any other value in sight, and isn't
// too old, the reading has its value. An aggregate gives way to a later observation, up to its
// stamp.
spec fn skips_nothing(
  reading: Reading<Int>,
  time: Int,
  points: [Point<Int>],
  method: Method<Int>,
  max_age: MaxAge?,
) -> Bool {
  every i, each in points {
    is_closest = is_in_sight(each, time, method) and every j, other in points {
      if j != i and is_in_sight(other, time, method) {
        (each.time - time).abs() < (other.time - time).abs()
      }
    }

    if is_closest and each.reading is :observed(value, at) {
      is_too_old = max_age is some(limit) and (time - at).abs() > limit
      gives_way = any other in points { is_observation(other) and at < other.time <= each.time }
      is_too_old or gives_way or reading.value() == value
    }
  }
}

// The laws above would allow a lookup that gave nothing, or a fresh value from the wrong point.
pub proof fn closest_value_is_used(
  series: Series<Int>,
  method: Method<Int>,
  max_age: MaxAge?,
  times: [Int],
  grid: Grid,
) {
  claim every row in join(times, each => each, series, method, max_age) {
    skips_nothing(row.reading, row.item, series.points, method, max_age)
  }

  claim if series.resample(grid, method, max_age) returns regular {
    every each in regular.points {
      skips_nothing(each.reading, each.time, series.points, method, max_age)
    }
  }

  claim if series.fill(method, max_age) returns filled {
    every k, each in filled.points {
      if series.points[k].reading is :missing {
        skips_nothing(each.reading, each.time, series.points, method, max_age)
      }
    }
  }

  prove every time: Int {
    skips_nothing(
      rules.reading_at(series.points, time, method, max_age),
      time,
      series.points,
      method,
      max_age,
    )
  }
}

// Whether the point was observed at its own time. This doesn't use rules.is_observation, so that a
// slip there can't hide a harm here.
spec fn is_observation(point: Point<Int>) -> Bool {
  point.reading is :observed(_, at) and at == point.time
}

// A value doesn't come from the far side of any observation. There's only no value if the method
// has no observation in sight within the limit.
spec fn hides_nothing(
  reading: Reading<Int>,
  time: Int,
  points: [Point<Int>],
  method: Method<Int>,
  max_age: MaxAge?,
) -> Bool {
  every each in points {
    if is_observation(each) {
      if reading.sources() is some(sources) {
        (each.time > time or sources.first >= each.time)
          and (each.time < time or sources.last <= each.time)
      } else {
        is_too_old = max_age is some(limit) and (time - each.time).abs() > limit
        is_too_old or not is_in_sight(each, time, method)
      }
    }
  }
}

// The series may hold any fills and aggregates, however they got there.
pub proof fn nothing_hides_an_observation(
  series: Series<Int>,
  method: Method<Int>,
  max_age: MaxAge?,
  times: [Int],
  grid: Grid,
) {
  claim every row in join(times, each => each, series, method, max_age) {
    hides_nothing(row.reading, row.item, series.points, method, max_age)
  }

  claim if series.resample(grid, method, max_age) returns regular {
    every each in regular.points {
      hides_nothing(each.reading, each.time, series.points, method, max_age)
    }
  }

  claim if series.fill(method, max_age) returns filled {
    every k, each in filled.points {
      if series.points[k].reading is :missing {
        hides_nothing(each.reading, each.time, series.points, method, max_age)
      }
    }
  }

  prove every time: Int {
    hides_nothing(
      rules.reading_at(series.points, time, method, max_age),
      time,
      series.points,
      method,
      max_age,
    )
  }
}

// The observations that were made at `time`, in order.
spec fn made_at(points: [Point<Int>], time: Int) -> [Point<Int>] {
  points.filter(point => point.time == time and is_observation(point))
}

// Something was observed at `time`, and the two series have the same observations there. They may
// have any fills, aggregates and gaps, in any order, and give the same answer for that time.
pub proof fn only_observations_decide_their_time(
  a: Series<Int>,
  b: Series<Int>,
  time: Int,
  method: Method<Int>,
  max_age: MaxAge?,
  max_width: MaxWidth?,
  times: [Int],
  grid: Grid,
) {
  require made_at(a.points, time).size > 0
  require made_at(a.points, time) == made_at(b.points, time)

  claim if joined(times, a, method, max_age) returns left {
    if joined(times, b, method, max_age) returns right {
      every k in 0..times.size {
        if times[k] == time { left[k] == right[k] }
      }
    }
  }

  claim if a.resample(grid, method, max_age, max_width) returns left {
    if b.resample(grid, method, max_age, max_width) returns right {
      every k, each in left.points {
        if each.time == time { each == right.points[k] }
      }
    }
  }

  claim if a.fill(method, max_age, max_width) returns left {
    if b.fill(method, max_age, max_width) returns right {
      every i, each in a.points {
        every j, other in b.points {
          if each.time == time and each.reading is :missing and other == each {
            left.points[i] == right.points[j]
          }
        }
      }
    }
  }

  // One answer depends only on the observations at that time.
  ties_decide(a.points, time, method, max_age)

  // So does the other, and they're the same ones.
  ties_decide(b.points, time, method, max_age)

  // Neither series has a dropout there.
  ties_are_never_too_wide(a.points, time, method is :previous)
  ties_are_never_too_wide(b.points, time, method is :previous)
}

// Whether one of the points has this value, from the same observations.
spec fn is_from(reading: Reading<Int>, points: [Point<Int>]) -> Bool {
  reading is :missing
    or (any each in points {
      rules.marked_filled(each.reading) == rules.marked_filled(reading)
    })
}

spec fn only_moves_values(step: Step) -> Bool {
  match step {
    :fill(method, _, _) | :resample(_, method, _, _) | :join(_, method, _) =>
      method is not :interpolate(_)
    :aggregate(_, _) => false
  }
}

// However often a value has been filled, resampled or joined, it still has the time when it was
// observed. So the next call's limit counts from there, as results_are_honest says.
pub fn chains_never_refresh_a_value(points: List<Point<Int>>, steps: [Step]) -> Series<Int> {
  spec applies = every step in steps { only_moves_values(step) }
  claim if applies {
    every each in result.points { is_from(each.reading, points) }
  }

  var series = Series.new(points)
  for step in steps {
    // Each call takes its values from the series before it, and so from the original points.
    invariant if applies {
      every each in series.points { is_from(each.reading, points) }
    }

    spec before = series
    series = apply(series, step)
    prove if applies {
      every each in series.points { is_from(each.reading, before.points) }
    } by {
      step_keeps_sources(before, step)
    }
  }

  series
}

// Whether the value, taken as a time, is within the reading's sources. A firsthand one is exact.
spec fn shows_its_age(reading: Reading<Int>) -> Bool {
  match reading {
    :observed(value, at) => value == at
    :filled(value, sources) => sources.first <= value <= sources.last
    :missing => true
  }
}

spec fn all_show_their_age(points: [Point<Int>]) -> Bool {
  every each in points { shows_its_age(each.reading) }
}

spec fn stays_between(method: Method<Int>) -> Bool {
  :interpolate(blend) = method else return true
  every a: Int, b: Int, position: Position { min(a, b) <= blend(a, b, position) <= max(a, b) }
}

// Like `apply`, but every summary is the newest time, since that's what an aggregate is dated by.
fn apply_to_clock(series: Series<Int>, step: Step) -> Series<Int> {
  if step is :aggregate(grid, _) { newest_times(series, grid) } else { apply(series, step) }
}

fn newest_times(series: Series<Int>, grid: Grid) -> Series<Int> {
  series.aggregate(grid, (values, _) => values.max() else panic("it's never empty"))
}

spec fn blends_between(step: Step) -> Bool {
  match step {
    :fill(method, _, _) | :resample(_, method, _, _) | :join(_, method, _) => stays_between(method)
    :aggregate(_, _) => true
  }
}

// The same for chains that interpolate and aggregate, which make new values. Here the series is of
// a clock, so each value is its own true date. That may be either end of an interpolation, and the
// sources always include it.
pub fn chains_never_misdate_a_value(points: List<Point<Int>>, steps: [Step]) -> Series<Int> {
  spec applies = all_show_their_age(points) and every step in steps { blends_between(step) }
  claim if applies { all_show_their_age(result.points) }

  var series = Series.new(points)
  for step in steps {
    // The sources are right after each call, and not only at the end.
    invariant if applies { all_show_their_age(series.points) }

    spec before = series
    series = apply_to_clock(series, step)
    prove if applies { all_show_their_age(series.points) } by { step_shows_ages(before, step) }
  }

  series
}

fn counts(series: Series<Int>, grid: Grid) -> Series<Int> {
  series.aggregate(grid, (values, _) => values.size)
}

spec fn total(counts: [Point<Int>]) -> Int {
  counts.sum(each => if each.reading is :observed(count, _) { count } else { 0 })
}

// No firsthand point falls between two intervals, or is counted in both.
pub proof fn firsthand_points_count_once(series: Series<Int>, first: Int, last: Int, step: Int) {
  require every each in series.points { first <= each.time <= last }

  claim if Grid.covering(first, last, step) returns grid {
    if counts(series, grid) returns counted {
      total(counted.points) == series.points.count(each => each.reading is :observed(_, _))
    }
  }

  if Grid.covering(first, last, step) returns grid and counts(series, grid) returns counted {
    intervals_add_up(series.points, counted.points, grid.first - step, step)
  }
}

fn hold(before: Int, _after: Int, _position: Position) -> Int { before }

// No input makes a call panic. That's claimed here, and the package has no `must` line and no
// `proved require`, since those would make each user's release prove all of its claims again for
// their own types. That's slow, and with a `proved require` in the lookups it fails for a value
// that holds a Map, which slow/importer.sh would catch.
pub fn make_every_call(
  take points: List<Point<Int>>,
  times: [Int],
  grid: Grid,
  max_age: MaxAge?,
  max_width: MaxWidth?,
) {
  claim never panics

  series = Series.new(points)
  methods: [Method<Int>; 4] = [:previous, :next, :nearest, :interpolate(hold)]
  for method in methods {
    _ = join(times, time => time, series, method, max_age)
    _ = series.resample(grid, method, max_age, max_width)
    _ = series.fill(method, max_age, max_width)
  }

  _ = series.aggregate(grid, (values, _) => values[0])
}

// The same for a keyed series.
pub fn make_every_keyed_call(
  take points: List<KeyedPoint<Int, Int>>,
  items: [(Int, Int)],
  grid: Grid,
  limits: Map<Int, MaxAge>,
  widths: Map<Int, MaxWidth>,
) {
  claim never panics

  series = KeyedSeries.new(points)
  methods: [Method<Int>; 4] = [:previous, :next, :nearest, :interpolate(hold)]
  for method in methods {
    _ = join_keyed(items, item => item.0, item => item.1, series, method, key => limits.get(key))
    _ = series.resample(grid, method, key => limits.get(key), key => widths.get(key))
    _ = series.fill(method, key => limits.get(key), key => widths.get(key))
    _ = series.table(grid, items.map(((key, other)) => Column {
      key,
      method,
      max_age: limits.get(other),
    }))
  }

  _ = series.aggregate(grid, (_, values, _) => values[0])
}
