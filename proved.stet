// The harms that must never happen, proved of the package's real calls. Each file in proved/ has
// the claims on one subject, and those in proofs/ have only the lemmas behind them. This file has
// the ways of calling the package that they share. It has no "pub module" line, so users can't
// import it.
part proved/ages
part proved/counting
part proved/dropouts
part proved/futures
part proved/keys
part proved/observations
part proved/panics
part proved/values

part proofs/ages
part proofs/counting
part proofs/futures
part proofs/keyed_futures
part proofs/stable_order
part proofs/ties

import ./core/keyed_rules
import ./core/rules
import ./timealign {
  Column, Grid, Joined, KeyedPoint, KeyedSeries, MaxAge, MaxWidth, Method, Point, Position, Reading,
  Series, join, join_keyed,
}

// One call that makes a series from a series. A join's rows become points, at its items' times.
pub type Step =
  | fill(Method<Int>, MaxAge?, MaxWidth?)
  | resample(Grid, Method<Int>, MaxAge?, MaxWidth?)
  | join(List<Int>, Method<Int>, MaxAge?)
  | aggregate(Grid, Summary)

// Any function that depends only on its arguments.
pub data Summary { of: fn([Int], [Int]) -> Int }

fn apply(series: Series<Int>, step: Step) -> Series<Int> {
  match step {
    :fill(method, max_age, max_width) => series.fill(method, max_age, max_width)
    :resample(grid, method, max_age, max_width) => series.resample(grid, method, max_age, max_width)
    :join(times, method, max_age) => Series.new(joined(times, series, method, max_age))
    :aggregate(grid, summary) => summaries(series, grid, summary)
  }
}

fn joined(
  times: [Int],
  series: Series<Int>,
  method: Method<Int>,
  max_age: MaxAge?,
) -> List<Point<Int>> {
  join(times, time => time, series, method, max_age)
    .map(row => Point { time: row.item, reading: row.reading })
}

fn summaries(series: Series<Int>, grid: Grid, summary: Summary) -> Series<Int> {
  series.aggregate(grid, (values, times) => summary.of(values, times))
}

fn joined_by_key(
  items: [(Int, Int)],
  series: KeyedSeries<Int, Int>,
  method: Method<Int>,
  limits: Map<Int, MaxAge>,
) -> List<Joined<(Int, Int), Int>> {
  join_keyed(items, item => item.0, item => item.1, series, method, key => limits.get(key))
}

fn resampled(
  series: KeyedSeries<Int, Int>,
  grid: Grid,
  method: Method<Int>,
  limits: Map<Int, MaxAge>,
  widths: Map<Int, MaxWidth>,
) -> KeyedSeries<Int, Int> {
  series.resample(grid, method, key => limits.get(key), key => widths.get(key))
}

fn filled_in(
  series: KeyedSeries<Int, Int>,
  method: Method<Int>,
  limits: Map<Int, MaxAge>,
  widths: Map<Int, MaxWidth>,
) -> KeyedSeries<Int, Int> {
  series.fill(method, key => limits.get(key), key => widths.get(key))
}

// Any function that depends only on its arguments.
pub data KeyedSummary { of: fn(Int, [Int], [Int]) -> Int }

fn summarized(
  series: KeyedSeries<Int, Int>,
  grid: Grid,
  summary: KeyedSummary,
) -> KeyedSeries<Int, Int> {
  series.aggregate(grid, (key, values, times) => summary.of(key, values, times))
}
