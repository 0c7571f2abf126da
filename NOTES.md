# Notes

## Open questions about the spec
None.

## Rules that must always hold
These use the terms that README.md defines.

1. Looking backward never sees the future: adding or changing later items doesn't alter what
   `:previous` or `aggregate` gives for an earlier time. In a keyed series, later points, even under
   new keys, don't alter which keys the earlier readings belong to, or their order. So `:previous`
   measures a dropout only up to the time asked for, and fills the start of a long one. There's no
   backward method that empties the whole dropout.
2. I never get a value that's older than my limit, counted from when it was really observed,
   however many times it has been filled since. An aggregate counts from its newest observation.
3. A value that nobody observed at that time is never passed off as observed, and a fill tells me
   the times that it came from.
4. Each of my items and grid times gets exactly one answer, in order, and it's from the previous,
   next or nearest item, as I asked. The only exception is that resampling a keyed series by previous,
   or aggregating one, gives a key no point before its own first.
5. Filling gaps never changes a value that I already had, with or without a width limit.
6. Each observation or aggregate that the grid covers counts in exactly one interval, stamped at its end.
7. Nothing hides an observation. Fills never change what I get at its own time. Previous never gives me a
   value from before the latest observation at or before my time, and next never gives me one from after the
   first observation at or after it, even in a series with aggregates.
8. A width limit only ever turns an answer into missing, and never at the time of an observation or an
   aggregate.
9. One key's points never affect another key's readings. Each reading is exactly what its key's series
   would give alone.
10. A join asks for each item's time exactly once, in the items' order, even if its key is unknown. A keyed
    join asks for the items' keys in the same way, and for all of them before any of the times.
11. On sorted input, the work is linear in input plus output, however many keys there are and however
    they're mixed, and however long the dropouts are. A join of one item takes only about log n steps, by
    any method, if its series or its key holds only observations. The owner accepts two exceptions to the
    linear cost:
    - A call with a width limit may sort the fills' first or last sources, if they're out of order.
    - A table's reading that has to pass over n fills or aggregates, whose sources are all different and out
      of its reach, takes about 2 log n steps. Observations, gaps and overtaken points never add to n.

## Other rules that a user would notice
- Among the points that aren't passed over, "previous", "next" and "nearest" go by the points' own times,
  and the limit goes by their sources. If the previous point's value was observed too long before the
  time, or the next point's too long after it, the lookup doesn't go on to one further away.
- Interpolation between fills or aggregates runs between their own times, and not their sources'.
- A gap that shares its time with an observation is marked filled when it gets that value.
- An aggregate whose newest observation is older than `max_age` isn't used, even at its own stamp.
  There, unless it's overtaken, `:previous` and `:interpolate` give nothing, and `:next` and `:nearest` go
  on to a later value if that's within the limit.
- Dropouts are those of the series that a call is given. Aggregating keeps a trace only of its stamps, so
  its result may have different ones.
- A grid is empty if `last` is before `first`.
- Results are held in memory, so check `grid.size` if a grid's bounds come from outside.
- A key's first point may be a gap or a fill. Resampling by previous and aggregating start there too.
- A keyed call asks for each of a key's limits at most once, and only if the key is in the series and has
  an answer to give.
- A keyed aggregate summarizes one key at a time, in the order of the keys, and stops at the first
  failure in that order.
