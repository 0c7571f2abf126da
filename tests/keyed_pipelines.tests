// The harms that keys could add, tried on chains of calls. None of this uses the model's answers.
import timealign { Grid, KeyedPoint, KeyedSeries, Method, Point, join_keyed, keyed }
import ./helpers { Choice, all_methods }
import ./keyed_model { Limits, Log, Sensor, keyed_points, limit_of }
import ./model { Limit, Tick }

type Step =
  | fill(Choice, Limits, Limits)
  | resample(Choice, Limits, Limits, Tick, Limit)
  | join(Choice, Limits, List<(Sensor, Tick)>)
  | total(Tick, Limit)

type Steps = List<Step> where it.size <= 4

fn run(
  points: [KeyedPoint<Int, Int>],
  steps: [Step],
  methods: [Method<Int>],
) -> KeyedSeries<Int, Int> {
  var series = KeyedSeries.new(copy points)
  for step in steps {
    series = match step {
      :fill(choice, limits, widths) => series.fill(
        methods[choice % methods.size],
        key => limit_of(limits, key),
        key => limit_of(widths, key),
      )
      :resample(choice, limits, widths, first, spacing) => {
        grid = Grid.new(first, 14, spacing + 1)
        series.resample(
          grid,
          methods[choice % methods.size],
          key => limit_of(limits, key),
          key => limit_of(widths, key),
        )
      }
      :join(choice, limits, items) => {
        method = methods[choice % methods.size]
        rows = join_keyed(
          items,
          item => Int(item.0),
          item => item.1,
          series,
          method,
          key => limit_of(limits, key),
        )
        KeyedSeries.new(rows.map(row => keyed<Int, Int>(row.item.0, Point {
          time: row.item.1,
          reading: row.reading,
        })))
      }
      :total(first, spacing) => {
        series.aggregate(Grid.new(first, 14, spacing + 1), (key, values, _) => key + values.sum())
      }
    }
  }

  series
}

// Taking away the later points also takes away any key that has only those.
test "no chain of backward keyed steps sees later points or later keys" (
  log: Log,
  now: Tick,
  steps: Steps,
) {
  points = keyed_points(log)
  known = points.filter(each => each.point.time <= now)
  expect run(points, steps, [:previous]).stream.filter(each => each.point.time <= now)
    == run(known, steps, [:previous]).stream.filter(each => each.point.time <= now)
}

test "no chain lets one key's points affect another's" (log: Log, key: Sensor, steps: Steps) {
  points = keyed_points(log)
  own = points.filter(each => each.key == key)
  expect run(points, steps, all_methods()).series(key) == run(own, steps, all_methods()).series(key)
}
