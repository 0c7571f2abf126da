// As-of joins, regular resampling and gap filling for irregular timestamped values of any type.
//
// A time is any Int, in a unit of the caller's choice.

pub module

part keyed
part core/per_key

import ./core/dropouts
import ./core/grid as grids
import ./core/interleaving
import ./core/intervals
import ./core/keyed_rules
import ./core/lookup
import ./core/point
import ./core/positions { positions_by_key, positions_where }
import ./core/rules
import ./core/sorting

pub type Sources = point.Sources
pub type Reading<T: Owned> = point.Reading<T>
pub type Point<T: Owned> = point.Point<T>
pub type Method<T: Owned> = lookup.Method<T>
pub type Position = lookup.Position
pub type MaxAge = lookup.MaxAge
pub type MaxWidth = dropouts.MaxWidth
pub type Grid = grids.Grid
pub type GridError = grids.GridError

// A value that was measured at `time`.
pub fn observed<T: Owned>(time: Int, take value: T) -> Point<T> {
  claim result.time == time
  claim result.reading is :observed(kept, at) and identical(kept, old value) and at == time

  Point { time, reading: :observed(value, time) }
}

// A time that has no value.
pub fn gap<T: Owned>(time: Int) -> Point<T> {
  claim result.time == time and result.reading is :missing

  Point { time, reading: :missing }
}

// Points in order of time. Several may have the same time.
pub type Series<T: Owned> { pub readonly points: List<Point<T>> }
  claim rules.in_order(@points)

// Sorts the points by time, if they need it. Those with equal times are all kept, in the order
// given.
pub fn Series.new(take points: List<Point<T>>) -> Series<T> {
  claim keeps_ties(result.points, old points, (a, b) => a.time < b.time)

  proof sorting.unmoved_points_keep_ties(points)
  var ordered = points
  if not point.is_in_order(ordered) { sorting.sort_by_time(edit ordered, each => each.time) }
  Series { points: ordered }
}

// One point for each of the grid's times, which is missing if there's no value within `max_age`,
// or the time is in a dropout that's wider than `max_width`. A dropout is the time strictly between
// two neighboring observations or aggregates, counting the observations that fills came from.
// :previous never looks ahead, so it measures one only up to the time.
pub fn Series.resample<T: Owned + Copy>(
  self,
  grid: Grid,
  method: Method<T>,
  max_age: MaxAge?,
  max_width: MaxWidth? = none,
) -> Series<T> {
  claim result.points.size == grid.size
  claim every k, each in result.points {
    each.time == grid.first + k * grid.step
      and identical(
        each.reading,
        rules.reading_under_width(@points, each.time, method, max_age, max_width),
      )
  }

  Series { points: lookup.points_under_width(self, grid.times(), method, max_age, max_width) }
}

// Gives each missing point a value, if there's one within `max_age`, and leaves the others alone.
// A gap stays missing in a dropout that's wider than `max_width`, as `resample` measures it.
pub fn Series.fill<T: Owned + Copy>(
  self,
  method: Method<T>,
  max_age: MaxAge?,
  max_width: MaxWidth? = none,
) -> Series<T> {
  claim result.points.size == @points.size
  claim every k, each in @points {
    if each.reading is :missing {
      result.points[k].time == each.time
        and identical(
          result.points[k].reading,
          rules.marked_filled(
            rules.reading_under_width(@points, each.time, method, max_age, max_width)
          ),
        )
    } else {
      identical(result.points[k], each)
    }
  }

  // Only the gaps are looked up, since each answer is a copy of a value that may be large.
  gaps = positions_where(@points, each => each.reading is :missing)
  found =
    lookup.points_under_width(self, gaps.map(k => @points[k].time), method, max_age, max_width)

  var points = copy @points
  for done, k in gaps {
    // The gaps that have been passed have their answers, and no other point has changed.
    invariant points.size == @points.size
    invariant every i in 0..done {
      points[gaps[i]].time == found[i].time
        and identical(points[gaps[i]].reading, rules.marked_filled(found[i].reading))
    }

    invariant every i, each in @points { each.reading is :missing or identical(points[i], each) }

    // A gap is marked as filled even if an observation shares its time, or an aggregate would count
    // that observation twice.
    points[k] = Point { time: @points[k].time, reading: found[done].reading.as_fill() }
  }

  Series { points }
}

// One point for each time t of the grid, which summarizes the observations and aggregates after
// t - step and up to and including t. `summarize` gets their values and their times, in order, and
// never gets none: an interval without any is missing. A summary is as old as its newest
// observation.
pub fn Series.aggregate<T: Owned + Copy, R: Owned, E>(
  self,
  grid: Grid,
  summarize: fn(values: [T], times: [Int]) -> R fails E,
) -> Series<R> fails E {
  claim if succeeds { result.points.size == grid.size }
  claim if succeeds {
    every k, each in result.points {
      each.time == grid.first + k * grid.step
        and rules.marks_summary(
          each.reading,
          rules.inside(@points, each.time - grid.step, each.time),
        )
    }
  }

  claim if succeeds {
    every each in result.points {
      inside = rules.inside(@points, each.time - grid.step, each.time)
      if each.reading is :observed(summary, _) {
        if summarize(rules.values_of(inside), rules.times_of(inside)) returns expected {
          identical(summary, expected)
        }
      }
    }
  }

  Series { points: intervals.aggregate(@points, grid, summarize) }
}

// An item, and what a series had for the item's time.
pub data Joined<Item: Owned, T: Owned> { item: Item, reading: Reading<T> }

// Pairs each item with the series' value for its time, or with :missing if there's none within
// `max_age`. The items may be in any order, and the result is in the same one. `time_of` is called
// once for each item, in that order too.
pub fn join<Item: Owned + Copy, T: Owned + Copy>(
  items: [Item],
  time_of: fn(Item) -> Int,
  series: Series<T>,
  method: Method<T>,
  max_age: MaxAge?,
) -> List<Joined<Item, T>> {
  claim result.size == items.size
  claim every k, item in items {
    identical(result[k].item, item)
      and identical(
        result[k].reading,
        rules.reading_at(series.points, time_of(item), method, max_age),
      )
  }

  found = lookup.points_in_any_order(series, items.map(time_of), method, max_age, max_width: none)
  var joined = List<Joined<Item, T>>()
  joined.reserve(items.size)
  for k, each in take found {
    joined.push(Joined { item: items[k], reading: each.reading })
  }

  joined
}

// A straight line between two floats, to use as `:interpolate(linear)`.
pub fn linear(before: F64, after: F64, position: Position) -> F64 {
  fraction = position.fraction()
  rise = after - before

  // The first form keeps a flat line exactly flat. The second can't overflow.
  if rise.is_finite() {
    before + rise * fraction
  } else {
    before * (1.0 - fraction) + after * fraction
  }
}
