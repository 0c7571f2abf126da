# Notes

## Open questions about the spec
- **How old is an aggregate?** SPEC.md stamps it at its interval's end, and counts age from "the
  original observation", of which it has several. Here it's marked observed, and is as old as the
  newest of them. Counting from the stamp would let aggregation make a stale value fresh. But an hour's
  opening price passes a limit of 0 if there was a tick at the hour's end. Counting from the oldest
  would stop that, and would make most hourly summaries too old for any limit under an hour.
- **Should a stale fill hide a fresher observation?** Here it does. Merge a late observation at 55 into
  a resampled series whose point at 60 was filled from 20. Then `:previous` at 61 gives the value from
  20, or nothing with a limit of 10. The alternative is to choose by sources and not by points' times.
- **Should `none` mean no limit?** Here it does, so `max_age: MaxAge.of(n)` and `max_age: text.to_int()`
  turn a bad number into no limit. A case such as `:unlimited` would stop that, and break today's callers.
- **Should a gap at an observation's time win the tie once it's filled?** Here it's a point like any
  other. So after `fill`, `:previous` at that time may say filled where it had said observed, and after
  `fill(:next)` it may give the first of several equal times. The alternative is that observations win.
- **Do fills count in an aggregate?** Here they don't, since a sum or a count would then include
  values that nobody measured, and be marked observed.
- **What does the limit mean for interpolation?** Here both ends have to be within the limit of the
  time asked for. It isn't a limit on the width of the gap.

## Rules that must always hold
1. Looking backward never sees the future: adding or changing later items doesn't alter what
   `:previous` or an aggregate gives for an earlier time.
2. I never get a value that's older than my limit, counted from when it was really observed,
   however many times it has been filled since. An aggregate counts from its newest observation.
3. A value that nobody observed at that time is never passed off as observed, and a fill tells me
   the times that it came from.
4. Each of my items and grid times gets exactly one answer, in order, and it's from the previous,
   next or nearest item, as I asked.
5. Filling gaps never changes a value that I already had.
6. Each observation that the grid covers counts in exactly one interval, stamped at its end.
7. On sorted input, the work is linear in input plus output.

## Other rules that a user would notice
- Lookups pass over missing points, so a gap doesn't hide the value before it.
- "Previous", "next" and "nearest" go by the points' own times, and the limit goes by their sources.
  If the previous point's value was observed too long before the time, or the next point's too long
  after it, the lookup doesn't go on to one further away.
- Interpolation between fills or aggregates runs between their own times, and its sources span theirs.
- A gap that shares its time with an observation is marked filled when it gets that value.
- An aggregate whose newest observation is older than `max_age` isn't used, even at its own stamp.
  There `:previous` and `:interpolate` give nothing, and `:next` and `:nearest` go on to a later value
  if that's within the limit.
- A grid is empty if `last` is before `first`. It's refused if its step is below 1, if it would have
  more than 2^56 times, or if it would end after the largest Int. Results are held in memory, so check
  `grid.size` if the bounds come from outside.
