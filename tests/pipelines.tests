// The harms that must never happen, tried on chains of calls. None of this uses the model's
// answers.
import timealign { Grid, Method, Point, Series, gap, observed }
import ./helpers { Choice, all_methods, at }
import ./model { Limit, Tick }

type Sample = value(Tick) | empty(Tick)

type Step =
  | fill(Choice, Limit, Limit?)
  | resample(Choice, Limit, Limit?, Tick, Limit)
  | keep_last(Tick, Limit)

type Steps = List<Step> where it.size <= 5

// Each value is the time when it was observed, so it shows its true age whatever its marks say. An
// interpolated one lies between the times that it came from.
fn clock_readings(samples: [Sample]) -> List<Point<Int>> {
  samples.map(sample => match sample {
    :value(time) => observed<Int>(time, time)
    :empty(time) => gap<Int>(time)
  })
}

fn run(points: [Point<Int>], steps: [Step], methods: [Method<Int>]) -> Series<Int> {
  var series = Series<Int>.new(copy points)
  for step in steps {
    series = match step {
      :fill(choice, limit, width) => series.fill(methods[choice % methods.size], limit, width)
      :resample(choice, limit, width, first, spacing) => {
        series.resample(
          Grid.new(first, 20, spacing + 1),
          methods[choice % methods.size],
          limit,
          width,
        )
      }
      :keep_last(first, spacing) => {
        series.aggregate(Grid.new(first, 20, spacing + 1), (values, _) => values[values.size - 1])
      }
    }
  }

  series
}

test "no chain of backward steps sees the future" (
  past: List<Sample>,
  other: List<Sample>,
  now: Tick,
  steps: Steps,
) {
  known = clock_readings(past).filter(each => each.time <= now)
  later = clock_readings(other).filter(each => each.time > now)
  expect run(later + known, steps, [:previous]).points.filter(each => each.time <= now)
    == run(known, steps, [:previous]).points.filter(each => each.time <= now)
}

test "no chain makes a stale value fresh, or shows previous a later value" (
  samples: List<Sample>,
  steps: Steps,
  limit: Limit,
) {
  series = run(clock_readings(samples), steps, all_methods())
  for time in -14..=22 {
    for method in all_methods() {
      reading = at(series, time, method, limit)
      value = reading.value() else continue
      sources = reading.sources() else panic("a value has sources")
      expect (value - time).abs() <= limit
      expect method is not :previous or value <= time
      expect sources.first <= value <= sources.last
      expect samples.has(:value(sources.first)) and samples.has(:value(sources.last))
    }
  }
}

test "no chain's fills hide an observation that's within the limit" (
  samples: List<Sample>,
  steps: Steps,
  limit: Limit,
) {
  series = run(clock_readings(samples), steps, all_methods())
  for each in series.points {
    if each.reading != :observed(each.time, each.time) { continue }
    for age in 0..=limit {
      expect at(series, each.time + age, :previous, limit) is not :missing
      expect at(series, each.time - age, :next, limit) is not :missing
      expect at(series, each.time + age, :nearest, limit) is not :missing
      expect at(series, each.time - age, :nearest, limit) is not :missing
    }
  }
}

test "no chain's fills or aggregates hide readings that are merged in afterward" (
  samples: List<Sample>,
  steps: Steps,
  late: List<Sample>,
) {
  merged =
    Series.new(run(clock_readings(samples), steps, all_methods()).points + clock_readings(late))
  for each in merged.points {
    if each.reading != :observed(each.time, each.time) { continue }
    for time in each.time..=22 {
      expect at(merged, time, :previous, none).value() is some(value) and value >= each.time
    }

    for time in -14..=each.time {
      expect at(merged, time, :next, none).value() is some(value) and value <= each.time
    }
  }
}
