// Finds the fills and aggregates that have been overtaken, which lookups pass over.
import ../timealign { Series }
import ./point { Point, Sources }
import ./rules

// A series' points, and which of them are overtaken. That takes a pass over them all, so it's put
// off until a search meets a point that may be.
pub type Candidates<T: Owned> { pub readonly series: read Series<T>, overtaken: List<Bool> }
  claim @overtaken.size == 0 or are_marks_of(@overtaken, @series.points)

pub fn Candidates.new(series: Series<T>) -> Candidates<T> { Candidates { series, overtaken: [] } }

// How many times the series has been marked.
pub spec fn Candidates.passes(self) -> Int { min(@overtaken.size, 1) }

// It's inline because every search asks this, and a call would slow a large join by a tenth.
pub inline fn Candidates.is_overtaken(edit self, at: Size) -> Bool {
  require at < @series.points.size
  claim result == rules.is_overtaken(@series.points, @series.points[at])
  claim mark_overtaken.calls.size <= @passes() - (old self).passes()

  if not may_be_overtaken(@series, at) { return false }
  if @overtaken.is_empty() { @overtaken = mark_overtaken(@series) }
  @overtaken[at]
}

// An aggregate is safe if no other point is stamped after its newest observation and by its stamp,
// as in most series of aggregates.
fn may_be_overtaken<T: Owned>(series: Series<T>, at: Size) -> Bool {
  require at < series.points.size
  claim result or not rules.is_overtaken(series.points, series.points[at])

  point = series.points[at]
  match point.reading {
    :observed(_, newest) => newest < point.time
      and ((at > 0 and series.points[at - 1].time > newest)
        or series.points.get(at + 1)?.time == point.time)
    :filled(_, _) => true
    :missing => false
  }
}

pub spec fn are_marks_of<T: Owned>(marks: [Bool], points: [Point<T>]) -> Bool {
  marks.size == points.size
    and (every k in 0..points.size { marks[k] == rules.is_overtaken(points, points[k]) })
}

// For each point, whether it's overtaken. Fills and aggregates each have their own rule, and a
// cursor that only moves forward, so no point is passed more than once for each rule.
pub fn mark_overtaken<T: Owned>(series: Series<T>) -> List<Bool> {
  claim are_marks_of(result, series.points)

  points = series.points
  var marks = List.filled(points.size, false)
  var fills = FillCursor { series }, aggregates = AggregateCursor { series }
  for k, point in points {
    // The points that have been passed have their marks, and neither cursor is beyond the next.
    invariant every i in 0..points.size {
      marks[i] == (i < k and rules.is_overtaken(points, points[i]))
    }

    invariant if k < points.size {
      fills.can_answer(points[k].time) and aggregates.can_answer(points[k].time)
    }

    match point.reading {
      :filled(_, sources) => marks[k] = fills.is_overtaken(point.time, sources)
      :observed(_, at) if at < point.time => marks[k] = aggregates.is_overtaken(point.time, at)
      :observed(_, _) | :missing => {}
    }
  }

  marks
}

// Applies the rule for fills, which any firsthand point can overtake. `newest` is the latest time
// that any of the points that it has passed was observed. That needn't be the last one's, since an
// aggregate may have been observed before a point that's stamped earlier.
type FillCursor<T: Owned> { series: read Series<T>, passed: Size = 0, newest: Int? = none }
  claim @passed <= @series.points.size
  claim if @newest is some(time) {
    any i in 0..@passed { @series.points[i].reading is :observed(_, at) and at == time }
  }

  claim every i in 0..@passed {
    if @series.points[i].reading is :observed(_, at) { @newest is some(time) and time >= at }
  }

spec fn FillCursor.can_answer(self, time: Int) -> Bool {
  every i in 0..@passed {
    if rules.is_firsthand(@series.points[i]) { @series.points[i].time < time }
  }
}

// Whether a fill at `time` is overtaken. This moves to the first firsthand point from `time` on,
// since if any of those overtakes the fill, that one does.
fn FillCursor.is_overtaken(edit self, time: Int, sources: Sources) -> Bool {
  claim if (old self).can_answer(time) {
    @can_answer(time)
      and result == any other in @series.points { rules.overtakes_fill(other, time, sources) }
  }

  while @series.points.get(@passed) is some(point) {
    if point.reading is :observed(_, at) {
      if point.time >= time { break }
      @newest = max(at, @newest else at)
    }

    @passed += 1
  }

  if @newest is some(at) and at > sources.first { return true }
  @series.points.get(@passed) is some(ahead) and (ahead.time == time or ahead.time < sources.last)
}

// Applies the rule for aggregates, which only an observation can overtake. `latest` is the time of
// the last observation that it has passed.
type AggregateCursor<T: Owned> { series: read Series<T>, passed: Size = 0, latest: Int? = none }
  claim @passed <= @series.points.size
  claim if @latest is some(time) {
    any i in 0..@passed {
      rules.is_observation(@series.points[i]) and @series.points[i].time == time
    }
  }

  claim every i in 0..@passed {
    if rules.is_observation(@series.points[i]) {
      @latest is some(time) and time >= @series.points[i].time
    }
  }

spec fn AggregateCursor.can_answer(self, stamp: Int) -> Bool {
  every i in 0..@passed { @series.points[i].time <= stamp }
}

// Whether an aggregate is overtaken, given its stamp and the time of its newest observation. This
// moves past all of the points up to the stamp.
fn AggregateCursor.is_overtaken(edit self, stamp: Int, newest: Int) -> Bool {
  claim if (old self).can_answer(stamp) {
    @can_answer(stamp)
      and result == any other in @series.points { rules.overtakes_aggregate(other, stamp, newest) }
  }

  while @series.points.get(@passed) is some(point) and point.time <= stamp {
    if point.reading is :observed(_, at) and at == point.time { @latest = at }
    @passed += 1
  }

  @latest is some(time) and time > newest
}
