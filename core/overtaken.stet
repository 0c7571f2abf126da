// Finds the fills and aggregates that have been overtaken, which lookups pass over.
import ../timealign { Series }
import ./point { Point }
import ./rules

// A series' points, and which of them are overtaken. That takes a pass over them all, so it's put
// off until a search meets a point that may be.
pub type Candidates<T: Owned> { pub readonly series: read Series<T>, overtaken: List<Bool> }
  claim @overtaken.size == 0 or are_marks_of(@overtaken, @series.points)

pub fn Candidates.new(series: Series<T>) -> Candidates<T> { Candidates { series, overtaken: [] } }

// How many times the series has been marked.
pub spec fn Candidates.passes(self) -> Int { min(@overtaken.size, 1) }

// It's inline because every search asks this, and a call would slow a large join by a tenth.
pub inline fn Candidates.is_overtaken(edit self, at: Size) -> Bool {
  require at < @series.points.size
  claim result == rules.is_overtaken(@series.points, @series.points[at])
  claim mark_overtaken.calls.size <= @passes() - (old self).passes()

  if not may_be_overtaken(@series, at) { return false }
  if @overtaken.is_empty() { @overtaken = mark_overtaken(@series) }
  @overtaken[at]
}

// An aggregate is safe if no other point is stamped after its newest observation and by its stamp,
// as in most series of aggregates.
fn may_be_overtaken<T: Owned>(series: Series<T>, at: Size) -> Bool {
  require at < series.points.size
  claim result or not rules.is_overtaken(series.points, series.points[at])

  point = series.points[at]
  match point.reading {
    :observed(_, newest) => newest < point.time
      and ((at > 0 and series.points[at - 1].time > newest)
        or series.points.get(at + 1)?.time == point.time)
    :filled(_, _) => true
    :missing => false
  }
}

pub spec fn are_marks_of<T: Owned>(marks: [Bool], points: [Point<T>]) -> Bool {
  marks.size == points.size
    and (every k in 0..points.size { marks[k] == rules.is_overtaken(points, points[k]) })
}

pub fn mark_overtaken<T: Owned>(series: Series<T>) -> List<Bool> {
  claim are_marks_of(result, series.points)

  points = series.points
  var marks = List.filled(points.size, false)

  // The last stamp of the observations and aggregates that have been passed, and the latest time
  // that any was observed. An aggregate may have been observed before one that's stamped earlier.
  // `observed` is the last time of those that were observed at their own.
  var behind: Int? = none, newest: Int? = none, observed: Int? = none
  for k, point in points {
    // The points that have been passed are marked if an earlier one overtakes them.
    invariant every i in 0..points.size {
      marks[i] == (i < k and any j in 0..i { rules.overtakes(points[j], points[i]) })
    }

    invariant if behind is some(time) {
      any j in 0..k {
        points[j].reading is :observed(_, _) and points[j].time == time
      }
    }

    invariant every j in 0..k {
      if points[j].reading is :observed(_, _) { behind is some(time) and time >= points[j].time }
    }

    invariant if newest is some(time) {
      any j in 0..k { points[j].reading is :observed(_, at) and at == time }
    }

    invariant every j in 0..k {
      if points[j].reading is :observed(_, at) { newest is some(time) and time >= at }
    }

    invariant if observed is some(time) {
      any j in 0..k { is_observed_at(points[j], time) }
    }

    invariant every j in 0..k {
      if is_observed_at(points[j], points[j].time) {
        observed is some(time) and time >= points[j].time
      }
    }

    match point.reading {
      :observed(_, at) => {
        behind = point.time
        newest = max(at, newest else at)
        if at == point.time {
          observed = at
        } else {
          marks[k] = observed is some(time) and time > at
        }
      }
      :filled(_, sources) =>
        marks[k] = behind == point.time or (newest is some(at) and at > sources.first)
      :missing => {}
    }
  }

  // Coming from the other end, only the closest stamp and the closest observation matter.
  var ahead: Int? = none, observed_ahead: Int? = none
  for k, point in reverse points {
    // The points that are left keep their marks from the first pass.
    invariant every i in 0..k {
      marks[i] == any j in 0..i { rules.overtakes(points[j], points[i]) }
    }

    // Those that have been passed are now marked if any point overtakes them.
    invariant every i in k..points.size { marks[i] == rules.is_overtaken(points, points[i]) }
    invariant if ahead is some(time) {
      any j in k..points.size {
        points[j].reading is :observed(_, _) and points[j].time == time
      }
    }

    invariant every j in k..points.size {
      if points[j].reading is :observed(_, _) { ahead is some(time) and time <= points[j].time }
    }

    invariant if observed_ahead is some(time) {
      any j in k..points.size { is_observed_at(points[j], time) }
    }

    invariant every j in k..points.size {
      if is_observed_at(points[j], points[j].time) {
        observed_ahead is some(time) and time <= points[j].time
      }
    }

    match point.reading {
      :observed(_, at) => {
        ahead = point.time
        if at == point.time {
          observed_ahead = at
        } else if observed_ahead == point.time {
          marks[k] = true
        }
      }
      :filled(_, sources) => if ahead is some(time)
          and (time == point.time or time < sources.last) {
        marks[k] = true
      }
      :missing => {}
    }
  }

  marks
}

spec fn is_observed_at<T: Owned>(point: Point<T>, time: Int) -> Bool {
  point.time == time and point.reading is :observed(_, at) and at == time
}
