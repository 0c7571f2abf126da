# Reviews

## 2027-01-06, at 58e2e82
**No bug found.**

### What I tried
All of it was through a program that adds the package, as a user's would.
- Every join, fill, resampling, aggregate and table, on 60,000 random unsorted series, against a model in
  another language. They had many ties, gaps, fills, aggregates, unknown keys, limits from 0 to none, and
  times at both ends of the Ints. No answer differed. The model follows README.md and NOTES.md, so it
  shares the choices below.
- The keyed calls on a million points, with one key to a million, as Ints, pairs, text and lists, and
  `join`, `resample` and `fill` on ten million, with and without a width limit. Each took under 1 s.
- `linear` on 20 million pairs of finite floats, from the tiniest to the largest. It stayed between them.
- Records, variants and optionals as keys, and arrays, trees, Frozen sets, series and NaN as values.
  Also a summary that keeps a running total, and a negative width limit.
- Releasing each of README.md's examples, with and without `must not panic`.

### For the owner to decide
I saw each of these. They follow from README.md or NOTES.md, so I don't count them as bugs, but they could
hurt a user. T is 10 at 0, 20 at 10, 45 at 35 and 50 at 40.
1. **`:previous` fills the start of a dropout that's too wide.** Resampling T every 5 with `max_width: 15`
   gives 20 at 15, 20 and 25, exactly as `max_age: 15` does. The ticket wants those missing "by any
   method", but SPEC.md forbids looking ahead to 35. This is the open question in NOTES.md.
2. **A mistaken limit can become no limit, without warning.** Resampling T by nearest with `MaxAge.of(-1)`
   and `MaxWidth.of(-1)` fills every time. So does `key => limits.get(key)` with a key misspelled in `limits`.
3. **After a merge, an older fill can hide a fresher one.** Merge a series that has 1 at 10, filled from 0,
   with one that has 2 at 9, filled from 8. By previous at 11 you get 1, or missing with `max_age: 5`,
   where the second series alone gives 2.
4. **An aggregate can hide a fresher observation in the same way.** Merge an aggregate that's stamped 60, and
   observed at 1, with 2 observed at 50. By previous with `max_age: 15`, 59 gets 2, but 60 and 61 get missing.
5. **Filling again keeps a stale fill.** Fill 100 from 1 at 0, merge in 2 observed at 99, and fill by
   previous with both limits at 5. The point at 100 still holds 1, filled from 0.
6. **A summary can be older than `max_age`.** The opening value of observations at 1 and 59 is dated 59, so
   at 60 it passes `max_age: 5`.
7. **A width limit sees only the series that it's given.** Observations at 1 and 120 are too far apart for
   `max_width: 60`, but once they're aggregated every 60, the time 90 is bridged. Observations at 1, 11, 21
   and so on, once resampled onto multiples of 10, give only missing if resampled with `max_width: 1000`.
8. **A later join bridges a dropout that was left empty,** since it takes no width limit. Resample T every 5
   with `max_width: 15`, and join at 30 by interpolation with no age limit: you get 40.
9. **After a call that looks ahead, `:previous` depends on later points.** Sum 1 at 11 into the interval
   that ends at 20, and resample at 15 by next and then by previous. You get 1, but missing if there's also
   an observation at 19.
10. **A grid that's allowed may not fit in memory.** Resampling on `Grid.new(0, 1 << 50, step: 1)` ends the
    program. A step in the wrong unit could do that.
11. **A join for one time may go over the whole series, even without fills.** On a million observations,
    1,000 joins of one item took 1 s, and one join of them all took 4 ms.

### What README.md calls proved
I read each line against its claims, and reworded those that could mislead:
- The lines on ages and on hidden observations read as if they covered all of `fill`'s result. They cover
  only the values that it looks up (5 above), and an aggregate's age is its newest observation's (6).
- "Later points never alter the result" began as if it held for every method.
- The closest value is only used by `:interpolate` if it's at that very time.
- "Any chain of those three" seemed to mean three methods, but it's `join`, `resample` and `fill`.
- "Never panic" is proved with one sample interpolation and summary, and for limits that aren't negative.
- Only part of the linear cost is proved, which that section now says first.

## 2027-01-06, a second review, at 8a445e0
**No bug found.**

### What I tried
I looked where the review above didn't, again through programs that add the package.
- Running and releasing over 40 programs, about half with a `must` line. They had decimals, optionals,
  Deques, Boxes and recursive variants as values, bytes and Bools as keys, a generic wrapper, several tasks
  reading one series, and functions that keep state or use ports. Each release printed what `stet run` did.
  `stet prove deps` passed for one that makes every keyed call.
- Saving points as JSON and loading them, with times in nanoseconds. Forged points were refused, and code
  that changes a series' points or a grid's step didn't compile. A negative limit panicked whenever it was used.
- 20,000 keyed series drawn from a known line, with ties and width limits, on a nanosecond clock.
  Interpolation gave that line, in just the dropouts that were short enough. Cutting off later points
  never changed the earlier results of a backward chain.
- A million points with text values, up to 100,000 text keys, a map of limits, and an interpolation that
  carries a large table, and sorting reversed input. Each call took under 1 s, even with `stet run`.
- One program against the package before and after the width limit (b4768db). Its totals were the same,
  and its times were within 8%.
- Merging the same points twice, correcting and shifting readings, and aggregating aggregates.

### For the owner to decide
I saw each of these. README.md and NOTES.md don't rule them out, but they could hurt a user. The numbers
go on from the list above.

12. **`join_keyed` calls `time_of` key by key, where `join` calls it in the items' order.** So a `time_of`
    that keeps a running clock can give a backtest a later quote. X has 1 at 0, and Y has 50 at 0 and 99 at 25.
    Join orders for X, Y and X, each 10 after the last, by previous, with
    `order => { clock += order.wait; clock }`. Y's order, meant for 20, gets 99 from 25, where `join` on Y's
    series gives it 50. I don't count it as a bug, since the answer is right for the time that `time_of`
    returned. But README.md doesn't say that `time_of` has to depend only on its item.
13. **Filling first can make `:nearest` and `:interpolate` much worse.** Take 0 at 0, a gap at 90, and 100
    at 100. Nearest at 94 gives 100, and interpolation at 95 gives 95. After a fill by previous they give 0
    and 50. That 50 has the same sources as the 95, so its marks don't show the difference.
14. **A correction at the same timestamp only counts from that time on.** With 0 at 0, 999 at 10 and then
    10 at 10, nearest and interpolation give 10 at 10. At 9 they give 999 and 899.1.
15. **A merge can count an observation twice.** R is 1 at 1, 2 at 10, 4 at 14 and 8 at 25, and its sum at 10,
    every 10, is 3. Merge R with its own resampling by previous at 10, 20 and 30, and that sum is 5, since
    the resampled point at 10 is still marked observed.
16. **Totals can lose observations without warning.** R adds up to 15. Summing it on
    `Grid.new(0, 25, step: 10)` gives 7 in all, since that grid ends at 20, where `Grid.covering` gives 15.
    Resampling it by previous at 10, 20 and 30 and then summing gives 2, since fills don't count.
17. **Aggregating twice moves observations if the steps don't nest.** Summing R every 15 gives 7 at 15 and
    8 at 30. Summing it every 10 and then every 15 gives 3 and 12.
18. **Shifting a point's time doesn't shift when it was observed.** Correct R for a time zone with
    `Point { ..point, time: point.time + 3600 }`, and each point acts as an aggregate that's 3600 old.
    By previous at 3610 with `max_age: 60` you get missing. Shifting the other way panics.
