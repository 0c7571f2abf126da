# timealign

timealign is a Stet package for lining up measurements that don't arrive on the same clock ticks. It
can pair each of your items with the latest value from a series, as a trading backtest pairs orders
with quotes. That's called an as-of join. It can also put a series on evenly spaced times, fill in the
values that it's missing, and summarize it by intervals.

Times are Ints, in a unit that you choose, and values can have any type. You say how old a value may
be, and each result tells you whether it was observed, filled in or missing.

## Getting started
Make a program and add the package to it, with this folder's path in place of DIR.

```sh
stet new app tool empty
cd app
stet add DIR local/timealign
```

Save this as src/main.stet, and run it with `stet run src/main.stet`. It prints the text below it.

```stet
import local/timealign { Grid, Series, gap, join, linear, observed }

data Order { id: Text, placed: Int }

fn main() {
  // Pair each order with the latest quote, if that's at most 500 ms old.
  quotes = Series.new([observed(1000, 101.25), observed(1400, 101.5)])
  orders = [Order { id: "A", placed: 1650 }, Order { id: "B", placed: 4000 }]
  for row in join(orders, order => order.placed, quotes, :previous, max_age: 500) {
    Console.print(match row.reading {
      :observed(price, _) => "{row.item.id}: {price}"
      :filled(price, sources) => "{row.item.id}: {price}, quoted at {sources.last}"
      :missing => "{row.item.id}: no fresh quote"
    })
  }

  // Put a thermometer on a 10-minute grid, by interpolating or by taking each interval's mean.
  degrees = Series<F64>.new([observed(0, 18.0), observed(4, 19.0), gap(9), observed(24, 24.0)])
  grid = Grid.new(0, 20, step: 10)
  smooth = degrees.resample(grid, :interpolate(linear), max_age: 20)
  means = degrees.aggregate(grid, (values, _) => values.sum() / F64(values.size))
  for series in [smooth, means.fill(:previous, max_age: 20)] {
    Console.print("{series.points.filter_map(point => point.reading.value())}")
  }
}
```
```text
A: 101.5, quoted at 1400
B: no fresh quote
[18, 20.5, 23]
[18, 19, 19]
```
Order A gets the quote from 1400, and order B gets none, since that quote is 2600 ms old by then.
demo/main.stet is a longer example.

## Terms
A *series* is a list of points in order of time. Each *point* has a `time`, also called its stamp, and a
`reading`. There are four kinds of point.

- An **observation** holds a value that was observed at the point's own time. Its reading is
  `:observed(value, at)`, where `at` is that time.
- An **aggregate** holds a summary of an interval, such as an hour's mean, and is stamped at the interval's
  end. Its reading is `:observed(value, at)` too, but `at` is the earlier time of its newest observation. If
  that's exactly at the stamp, the summary counts as an observation. The code calls observations and
  aggregates together the *firsthand* points.
- A **fill** holds a value that was carried or interpolated from other points. Its reading is
  `:filled(value, sources)`. `sources.first` and `sources.last` are the times of the original observations.
  They differ only after interpolation, when they span the sources of both ends.
- A **gap** has no value. Its reading is `:missing`.

`reading.value()` and `reading.sources()` work on any reading, and give `none` for a gap.

A *lookup* finds the reading for one time, and is what `join`, `resample` and `fill` are made of. It passes
over gaps, so a gap never hides a value. It also passes over a fill or an aggregate that's *overtaken*,
which means that the series has a better point that it didn't take into account. That usually comes of
merging in a late reading, and "Late readings" below has the exact rule. A *grid* is a run of evenly spaced
times.

## Calls
| Call | What it gives |
|-|-|
| `Series.new(points)` | A series, from `observed(time, value)` and `gap(time)` points. Read it with `.points`. |
| `join(items, time_of, series, method, max_age)` | An `item` and a `reading` for each of your items, in your order. To join two series, pass one's `.points` as the items. |
| `series.resample(grid, method, max_age, max_width)` | A series with a point at each grid time. You can leave out `max_width`, here and in `fill`. |
| `series.fill(method, max_age, max_width)` | The same series, with its missing points filled where the limits allow. |
| `series.aggregate(grid, (values, times) => …)` | A series with a summary of the observations and aggregates in (t − step, t] for each grid time t. An interval without any is missing. |
| `Grid.new(first, last, step)` | The times from `first` up to and including `last`. It fails if the step is below 1, or there would be more than 2^56 times. |
| `Grid.covering(first, last, step)` | The multiples of `step` whose intervals cover `first` to `last`. It fails in the same ways, or if it would end after the largest Int. |

The `method` says where a lookup finds its value.

| Method | The value for a time | Among equal timestamps |
|-|-|-|
| `:previous` | The last at or before it. This never looks ahead. | The last |
| `:next` | The first at or after it. | The first |
| `:nearest` | The closer of those two that are within the limit. A tie goes to the earlier. | As that side's method |
| `:interpolate(f)` | One at that very time, or else `f(before, after, position)`. It never extrapolates. | As each side's method |

`f` is a named function, and `linear` is one for floats. `position` has the times `before`, `time` and
`after`, and `fraction()`.

- **`max_age`** is how far from the time a value's original observations may be, inclusive, or `none`
  for no limit. It applies to both ends of an interpolation. For an aggregate it applies only to the
  newest observation, so a summary such as an opening price may be older than the limit.
- **A negative `max_age` panics.** Check a number from outside with `MaxAge.of(n) else fail …`. Don't
  leave out the `else`: `MaxAge.of(-1)` is `none`, which means no limit.
- **Unsorted input** is accepted, at the cost of a sort. Points with equal times are all kept, in the
  order given, and an aggregate counts each of them.
- **`time_of` is called once for each item,** in your order, so it may keep a running clock.
- **Calls can be chained.** A fill keeps its sources, so it never gets fresher. `:previous` passes over
  a fill that came from after the time asked for, and `:next` over one that came from before it.
  `aggregate` leaves fills out. Keep every call of a backtest backward: after one that looks ahead,
  `:previous` still gives nothing that was observed later, but which value it finds can depend on later
  points, and it may be the summary of an interval that hasn't ended.
- **Values are copied** into results, so wrap large ones in `Frozen.of`.

A call on ten million sorted floats takes about half a second. On a series that holds only observations, a
join of one item takes about log n steps, so you can join items singly: 100,000 such joins on a million
points take about 20 ms. Otherwise ask for many times in one call. A lookup steps over gaps one by one, and
if it meets a fill, or an aggregate that may be overtaken, it goes over the whole series.

## Late readings
You can merge late readings into a filled series, with `Series.new(filled.points + late)`. Lookups pass over
the points that this overtakes, whatever the method, time or limit, so the answer may be missing.

- **A fill is overtaken** if the series has an observation or an aggregate that:
  - has the fill's timestamp; or
  - is stamped before the fill, and was observed after the fill's first source; or
  - is stamped after the fill, and before the fill's last source.

  The fill stays in `.points` with its value and sources, and `fill` leaves it alone.
- **An aggregate is overtaken** by an observation that's later than its newest one, and at or before its
  stamp. It stays in `.points`, and still ends a dropout (see below), overtakes fills and counts in
  `aggregate`.
- **Merging two filled series can still hide the fresher fill,** since one fill never overtakes another.
  The same goes for two aggregates.

## Leaving long dropouts empty
A dropout is a stretch of time in which nothing was observed. Give `fill` or `resample` a `max_width` to
bridge short dropouts and leave long ones empty.

```stet
import local/timealign { Grid, Series, linear, observed }

fn show(series: Series<F64>) {
  cells = series.points.map(point => point.reading.value().map(value => "{value}") else "-")
  Console.print(cells.join(" "))
}

fn main() {
  // The thermometer is silent from minute 10 to minute 35.
  degrees =
    Series<F64>.new([observed(0, 10.0), observed(10, 20.0), observed(35, 45.0), observed(40, 50.0)])
  grid = Grid.new(0, 40, step: 5)
  show(degrees.resample(grid, :interpolate(linear), max_age: 15))
  show(degrees.resample(grid, :interpolate(linear), max_age: 15, max_width: 15))
  show(degrees.resample(grid, :previous, max_age: none, max_width: 15))
}
```
```text
10 15 20 - 30 35 - 45 50
10 15 20 - - - - 45 50
10 10 20 20 20 20 - 45 50
```

- **A dropout** is the time strictly between two neighboring *ends*, and its width is the difference of
  their times. The ends are the observations, the aggregates' stamps, and both source times of every fill.
  They count even if their point is overtaken or too old. So a resampled series can still be bridged, though
  an observation that left no trace in it doesn't count. A gap or a fill's own timestamp ends nothing.
- **In one that's wider than `max_width`,** a gap stays missing and a grid time gets missing, even if the
  series has a fill there. `fill` keeps the values that you had, and `max_age` still applies elsewhere.
- **Before the first end or after the last,** the width runs from that end to the time asked for. With no
  ends, every time is too wide.
- **`:previous` fills the start of a long dropout,** as in the last line above. It never looks ahead, so
  it can't know when a dropout will end. It goes by the points that are stamped up to the time asked for,
  and only by their ends up to that time. It gives missing once the last of those is more than `max_width`
  behind, or if there are none yet.
- **A call with a `max_width` may pay for a sort,** if the fills' first sources or their last sources are
  out of order, as they can be after a merge.
- **`max_width` may be 0, or `none`** for no limit, which is the default. A negative one panics, so check
  a number from outside with `MaxWidth.of(n) else fail …`. As with `MaxAge.of`, don't leave out the `else`.

## Many symbols or sensors
A `KeyedSeries` holds points that each have a key. A key can be anything that a Map's can, such as text,
an integer or a pair. All of the rules above apply within each key.

```stet
import local/timealign { Column, Grid, KeyedSeries, join_keyed, keyed, linear, observed }

data Order { symbol: Text, placed: Int }

fn main() {
  // Pair each order with its own symbol's latest quote. X's go stale sooner than the others'.
  quotes = KeyedSeries<Text, Int>.new([
    keyed("Y", observed(1, 50)),
    keyed("X", observed(2, 10)),
    keyed("X", observed(5, 12)),
  ])

  orders = [Order { symbol: "Y", placed: 9 }, Order { symbol: "X", placed: 9 }]
  priced = join_keyed(
    orders,
    order => order.symbol,
    order => order.placed,
    quotes,
    :previous,
    max_age: symbol => if symbol == "X" { 2 } else { 10 },
  )

  for row in priced {
    price = row.reading.value().map(value => "{value}") else "no fresh quote"
    Console.print("{row.item.symbol}: {price}")
  }

  // Line up a door and a thermometer, every 10 minutes.
  log = KeyedSeries<Text, F64>.new([
    keyed("degrees", observed(0, 18.0)),
    keyed("door", observed(4, 1.0)),
    keyed("door", observed(25, 0.0)),
    keyed("degrees", observed(40, 26.0)),
  ])

  columns: List<Column<Text, F64>> = [
    Column { key: "door", method: :previous, max_age: 10 },
    Column { key: "degrees", method: :interpolate(linear), max_age: none },
  ]

  for row in log.table(Grid.new(0, 30, step: 10), columns) {
    cells = row.readings.map(reading => reading.value().map(value => "{value}") else "-")
    Console.print("{row.time}: {cells.join(" ")}")
  }
}
```
```text
Y: 50
X: no fresh quote
0: - 18
10: 1 20
20: - 22
30: 0 24
```

| Call | What it gives |
|-|-|
| `KeyedSeries.new(points)` | A keyed series, from `keyed(key, point)` points in any order. |
| `log.stream` | Every `point` with its `key`, in order of time. Equal times keep the order given, even across keys. Merge late readings with `KeyedSeries.new(log.stream + late)`. |
| `log.keys()` | Each key that has a point, even a gap, in the order that they first appear in the stream. |
| `log.series(key)` | A copy of one key's points, as a `Series`. It's empty for an unknown key. |
| `join_keyed(items, key_of, time_of, log, method, max_age)` | An `item` and a `reading` from its own key, for each of your items, in your order. An unknown key gives missing. |
| `log.fill(method, max_age, max_width)` | The same keys and times in the same order, with each gap filled from its own key. |
| `log.resample(grid, method, max_age, max_width)` | A keyed series, in order of grid time and then of `log.keys()`. |
| `log.aggregate(grid, (key, values, times) => …)` | The same, with a summary of each key's intervals. |
| `log.table(grid, columns)` | A row for each grid time, with its `time`, and in `readings` one for each `Column { key, method, max_age }`, in your order. An unknown key gives missing. |

- **`join_keyed` calls `key_of` and `time_of` once for each item,** in your order, even if the key is unknown.
- **`max_age` is a function of the key** in `join_keyed`, `fill` and `resample`. Write `_ => 500` for
  one limit, `_ => none` for none, or `key => limits[key]` for a `Map` of `MaxAge?` that has every key
  of the series. `limits.get(key)` would give no limit to a key that you left out.
- **So is `max_width`,** if you give it to `fill` or `resample`, and each key has its own dropouts. Its
  default is `no_limit`, which is the same as `_ => none`.
- **Looking backward doesn't reveal a key early.** By `:previous`, and in `aggregate`, a key has no point
  at the grid times before its own first point. If that's all of them, it isn't in the result. By the
  other methods, every key has a point at every grid time. A table leaves nothing out.
- **A keyed series holds each point twice,** in its stream and under its key, so its values and your
  summaries have to be ones that can be copied.

A keyed call on a million sorted floats takes 0.1 to 0.5 s, whether they have one key or a million.
A keyed join of one item takes about log n steps, if its key holds only observations.

## Answers that may surprise you
- **A later join bridges a dropout that `max_width` left empty,** since a join takes no width limit. Give
  it a `max_age`, or read the resampled points directly.
- **Filling first can make `:nearest` and `:interpolate` much worse,** since they use a fill as if its value
  belonged at the fill's own time, and the sources may not show it. Use them on the unfilled series.
- **A correction at the same timestamp only counts from that time on.** For an earlier time, `:next`,
  `:nearest` and `:interpolate` use the first of the tied points, so remove the wrong one.
- **A merge can count an observation twice.** Resampling keeps an observation that's on the grid as it is,
  so if you merge the result back into its series, `aggregate` counts both copies.
- **Totals can lose observations without warning.** `Grid.new` may end before your last point, where
  `Grid.covering` doesn't. Resampling turns values into fills, which don't count, so aggregate first.
- **Aggregating twice moves observations if the steps don't nest,** as with every 10 and then every 15,
  since each summary goes whole into the interval that holds its stamp.
- **Shifting a point's `time` doesn't shift when it was observed.** Moved later, it acts as an aggregate
  that's already that old, and moved earlier, it panics. Build it again with `observed(time + shift, value)`.

## What's proved
The compiler proves the statements in this section for every input, and `stet prove --thorough` checks
them again. The proofs are for series of Ints, with Ints as keys. Other types run the same code, and some
are tested.

**Each call's answer** (beside its code)
- `join`, `resample` and `fill` give one answer for each item, grid time or point, and it's the one
  that the rules above and in NOTES.md describe, under any `max_age` and `max_width` (core/rules.stet).
  `fill` leaves alone every point that had a value.
- `aggregate` gives your function exactly the observations and aggregates in each interval, stamps the
  result at the interval's end, and dates it by the newest observation behind them.
- `Series.new` sorts without losing a point or reordering equal times.
- `Grid.new` has exactly the times that you asked for, and `Grid.covering` has no interval to spare.
  They fail only if the step is below 1, or the grid would pass 2^56 times or the largest Int.
- `observed` and `gap` make the points that you asked for. `reading.value()` and `reading.sources()`
  give what the reading holds, and are none only if it's missing.
- `KeyedSeries.new` sorts in the same way, and `keys` and `series` give what the stream holds.
- `join_keyed`, `table` and the keyed `fill`, `resample` and `aggregate` give exactly the items, keys and
  times described above, in that order, and each reading is the one that the rules give from that key's
  points (core/keyed_rules.stet).

**Looking backward never sees the future** (proved/futures.stet)
- Take any chain of `aggregate` and of `join`, `resample` and `fill` by `:previous`, with any limits. Adding
  or changing later points in your list, sorted or not, never alters its result for an earlier time. The
  chain has to keep the same grids and items, and your summary has to depend only on its arguments.
- If two keyed streams are the same up to some time, their results up to then have the same readings and
  keys, in the same order. That holds for `aggregate`, and for `join_keyed`, `fill`, `resample` and a table's
  columns by `:previous`. Your limits and your summary have to depend only on their arguments.

**Which value you get, and how old it is** (proved/values.stet, observations.stet and ages.stet)

The first four are about the values that `join`, `resample` and `fill` look up. `fill` looks up only the
gaps, so its result still holds any fill that you gave it, even one that's too old or overtaken.
- A value's sources are within `max_age`, and are ones that the input had. It's marked observed only if
  the input has that observation or aggregate at that time. An aggregate's only source is its newest
  observation, so its others may be older than the limit.
- If the closest value on the side that you asked for is an observation, or an aggregate that isn't
  overtaken, with no tie, and it's within `max_age`, you get it, unless a `max_width` rules it out. For
  `:interpolate`, that's only a value at that very time.
- Fills, gaps and aggregates never change the answer at an observation's own time.
- Fills and aggregates never hide an observation. No value comes from before the latest
  observation at or before the time, or from after the first one at or after it. And without a
  `max_width`, `:previous`, `:next` and `:nearest` give a value whenever the side that you asked for has an
  observation within `max_age`.
- After any chain of `join`, `resample` and `fill` that doesn't interpolate, each value still has the
  sources that it had in your list, so it's no fresher.
- If the chain also interpolates or aggregates, an interpolated value's sources still span both of its
  ends, and an aggregate is dated by its newest observation. For chains, that's proved for a series whose
  values are their times, with the largest as each summary.
- In one call, by any method, the answer for a time doesn't depend on your other items, or on where the
  grid ends.

**Dropouts** (proved/dropouts.stet)
- A `max_width` only ever turns an answer into missing, and never at the time of an observation or an
  aggregate. `fill` still keeps every value that you had.
- Between two ends, a dropout that's within `max_width` keeps all of its answers. In a wider one, gaps and
  grid times get missing. `:previous` keeps its answers up to `max_width` after any end whose point is
  stamped by then, and gives missing further into a dropout.

**Keys** (proved/keys.stet)
- One key's points never affect another's readings. Each reading that `join_keyed`, `table` or the keyed
  `fill` or `resample` looks up is the one that a series of only that key's points gives, under the same
  limits.

**No panics** (proved/panics.stet)
- `Series.new`, `join`, `resample`, `fill`, `aggregate`, their keyed versions and `table` never panic,
  given enough memory and limits that aren't negative. That's proved with one simple interpolation and
  one simple summary. Your own functions can still panic.

**Part of the linear cost** (linear_cost.stet)

These count a call's sorts and searches. That the whole call is linear is only tested, and that includes
copying values, finding overtaken points and measuring dropouts.
- If your points and items are in order of time, even with ties, no call uses the package's one sort,
  `sort_by_time`. Under a `max_width`, each key's fills also have to have their first sources in order, and
  their last. A change that called one of std's sorts directly would get past this proof.
- Without keys, one `join`, `resample` or `fill` tests at most `points + times` points in each direction,
  where `times` is how many answers it returns. It works out which points are overtaken at most once.
- Without keys, on a series of only observations, a join of one item tests at most one point in each
  direction, and doesn't look for overtaken points. Its binary searches aren't counted.
- Without keys, `aggregate` tests at most `points + intervals + 1` points to find its intervals, and
  gathers at most `points`.

## What's only tested
`stet test --thorough --scripts` runs the tests, apart from the scripts in slow/. They check these things,
which no proof covers:
- That the rest of the work on sorted input is linear. test/scale.stet times each call on a million
  points, with long runs of gaps, fills, overtaken points and equal timestamps, with long and short
  dropouts, with sources in and out of order, and with empty and crowded intervals. Its limit catches
  quadratic work, but not a factor of log n.
- That keyed calls are linear too. The same script tries from one key to a million, grids that are mostly
  before the keys' first points, and 250,000 columns that share a key. One case isn't quite linear: if a
  table's reading has to pass over n fills or aggregates whose sources are all different and out of its
  reach, that takes about 2 log n steps.
- That a whole join of one item, plain or keyed, is quick among observations. The same script makes 100,000
  of them on a million points, by each method, which catches a walk over the series.
- That later points in an unsorted list don't change the earlier part of a keyed series' stream. The
  proof that keyed calls ignore the future starts from the stream.
- That a join asks for each item's time, and its key, once and in order. The proofs of a join's answers
  are for functions that depend only on the item.
- That a keyed call asks for its limits and its summaries as NOTES.md says.
- That a call holds at most a few copies of a value for each time that it returns it.
- That a program can add the package and be released, even if it says `must not panic`, or its values
  hold a Map (test/backtest.sh, slow/importer.sh and slow/keyed_importer.sh).
- That the examples on this page print what they show (test/readme.sh).
- That the answers that may surprise you are as described (tests/pitfalls.tests).
- That the arithmetic of `linear` and `fraction` is right, and that `linear` stays between two finite values.
- That a grid fails with the right error, and that a failure in your summary function reaches you.

The tests also compare each call with a slow model, and try random chains of calls for look-ahead,
stale values, hidden late readings and leaks between keys.

## What's checked at run time
These panic: a `max_age` or a `max_width` that's negative, and a `Point`, `Sources` or `Position` that
you build by hand with its times out of order. The package also checks, on each call, that its own lists
are in order.
