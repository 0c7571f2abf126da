// Finds the fills and aggregates that have been overtaken, which lookups pass over.
import ../timealign { Series }
import ./point { Point, Sources }
import ./rules

// A series' points, and which of them are overtaken. That takes a pass over them all, so it's put
// off until a search meets a point that may be.
pub type Candidates<T: Owned> { pub readonly series: read Series<T>, overtaken: List<Bool> }
  claim @overtaken.size == 0 or are_marks_of(@overtaken, @series.points)

pub fn Candidates.new(series: Series<T>) -> Candidates<T> { Candidates { series, overtaken: [] } }

// How many times the series has been marked.
pub spec fn Candidates.passes(self) -> Int { min(@overtaken.size, 1) }

// It's inline because every search asks this, and a call would slow a large join by a tenth.
pub inline fn Candidates.is_overtaken(edit self, at: Size) -> Bool {
  require at < @series.points.size
  claim result == rules.is_overtaken(@series.points, @series.points[at])
  claim mark_overtaken.calls.size <= @passes() - (old self).passes()

  if not may_be_overtaken(@series, at) { return false }
  if @overtaken.is_empty() { @overtaken = mark_overtaken(@series) }
  @overtaken[at]
}

// An aggregate is safe if no other point is stamped after its newest observation and by its stamp,
// as in most series of aggregates.
fn may_be_overtaken<T: Owned>(series: Series<T>, at: Size) -> Bool {
  require at < series.points.size
  claim result or not rules.is_overtaken(series.points, series.points[at])

  point = series.points[at]
  match point.reading {
    :observed(_, newest) => newest < point.time
      and ((at > 0 and series.points[at - 1].time > newest)
        or series.points.get(at + 1)?.time == point.time)
    :filled(_, _) => true
    :missing => false
  }
}

pub spec fn are_marks_of<T: Owned>(marks: [Bool], points: [Point<T>]) -> Bool {
  marks.size == points.size
    and (every k in 0..points.size { marks[k] == rules.is_overtaken(points, points[k]) })
}

// For each point, whether it's overtaken. Fills and aggregates each have their own rule, and a
// cursor that only moves forward, so no point is passed more than once for each rule.
pub fn mark_overtaken<T: Owned>(series: Series<T>) -> List<Bool> {
  claim are_marks_of(result, series.points)

  points = series.points
  var fills = FillCursor { points }, aggregates = AggregateCursor { points }
  var marks = List.filled(points.size, false)
  for k, point in points {
    // The points that have been passed have their marks, and neither cursor is beyond the next.
    invariant every i in 0..points.size {
      marks[i] == (i < k and rules.is_overtaken(points, points[i]))
    }

    invariant if k < points.size {
      fills.can_answer(points[k].time) and aggregates.can_answer(points[k].time)
    }

    match point.reading {
      :filled(_, sources) => marks[k] = fills.is_overtaken(point.time, sources)
      :observed(_, at) if at < point.time => marks[k] = aggregates.is_overtaken(point.time, at)
      :observed(_, _) | :missing => {}
    }
  }

  marks
}

// The time that a cursor starts with. It's later than no other, so it can't overtake anything.
const long_ago = Int.min_value()

// Applies the rule for fills, which any firsthand point can overtake. `newest` is the latest time
// that any of the points that it has passed was observed. That needn't be the last one's, since an
// aggregate may have been observed before a point that's stamped earlier.
type FillCursor<T: Owned> { points: [Point<T>], passed: Size = 0, newest: Int = long_ago }
  claim rules.in_order(@points) and @passed <= @points.size
  claim @newest == long_ago
    or any i in 0..@passed { @points[i].reading is :observed(_, at) and at == @newest }
  claim every i in 0..@passed {
    if @points[i].reading is :observed(_, at) { at <= @newest }
  }

spec fn FillCursor.can_answer(self, time: Int) -> Bool {
  every i in 0..@passed {
    if rules.is_firsthand(@points[i]) { @points[i].time < time }
  }
}

// Whether a fill at `time` is overtaken. This stops at the first firsthand point from `time` on,
// since if any of those overtakes the fill, that one does.
fn FillCursor.is_overtaken(edit self, time: Int, sources: Sources) -> Bool {
  claim if (old self).can_answer(time) {
    @can_answer(time)
      and result == any other in @points { rules.overtakes_fill(other, time, sources) }
  }

  while @points.get(@passed) is some(other) {
    if other.reading is :observed(_, at) {
      if other.time == time or time < other.time < sources.last { return true }
      if other.time > time { break }
      @newest = max(at, @newest)
    }

    @passed += 1
  }

  @newest > sources.first
}

// Applies the rule for aggregates, which only an observation can overtake. `latest` is the time of
// the last observation that it has passed.
type AggregateCursor<T: Owned> { points: [Point<T>], passed: Size = 0, latest: Int = long_ago }
  claim rules.in_order(@points) and @passed <= @points.size
  claim @latest == long_ago or any i in 0..@passed {
    rules.is_observation(@points[i]) and @points[i].time == @latest
  }
  claim every i in 0..@passed {
    if rules.is_observation(@points[i]) { @points[i].time <= @latest }
  }

spec fn AggregateCursor.can_answer(self, stamp: Int) -> Bool {
  every i in 0..@passed { @points[i].time <= stamp }
}

// Whether an aggregate is overtaken, given its stamp and the time of its newest observation. This
// moves past all of the points up to the stamp.
fn AggregateCursor.is_overtaken(edit self, stamp: Int, newest: Int) -> Bool {
  claim if (old self).can_answer(stamp) {
    @can_answer(stamp)
      and result == any other in @points { rules.overtakes_aggregate(other, stamp, newest) }
  }

  while @points.get(@passed) is some(other) and other.time <= stamp {
    if other.reading is :observed(_, at) and at == other.time { @latest = at }
    @passed += 1
  }

  @latest > newest
}
