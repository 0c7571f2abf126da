// A call's memory has to be in proportion to its input and output, even if values differ in size.
import tasks
import timealign {
  Column, Grid, KeyedSeries, Method, Point, Position, Reading, Series, gap, join, join_keyed, keyed,
  observed,
}
import ./model { Entry, Limit, Tick, points_of }

const small = "a"
const large_size = 32 << 10

// How many points each generated entry stands for.
const crowd = 100

// The test fails if `count` uses more than `limit` bytes.
fn within_memory(limit: Int, count: concurrent fn() -> Int) -> Int {
  tasks.isolated(limits: tasks.Limits { memory: limit }, count)
}

test "fill doesn't copy a value for points that have their own" {
  large = "x".repeat(256 << 10)
  series = Series.new(List.filled_by(1000, _ => observed<Text>(0, small)) + [observed(0, large)])
  expect within_memory(16 << 20, () => series.fill(:previous, max_age: none).points.size) == 1001
}

test "a value isn't copied for the times that a width limit leaves empty" {
  large = "x".repeat(256 << 10)
  series = Series.new([observed(0, large)] + List.filled_by(1000, k => gap<Text>(k + 1)))
  grid = Grid.new(0, 1000, step: 1)
  expect within_memory(16 << 20, () => series.fill(:nearest, none, max_width: 0).points.size)
    == 1001
  expect within_memory(
    16 << 20,
    () => series.resample(grid, :nearest, none, max_width: 0).points.size,
  ) == 1001
}

type Call = join | resample | fill | aggregate
type Entries = List<Entry> where it.size <= 4

fn hold(before: Text, _after: Text, _position: Position) -> Text { before }

// Many small values of each entry's kind, and one marked value, which comes last among its ties.
fn crowded(entries: [Entry], time: Int, marked: Text) -> Series<Text> {
  points = points_of(entries).flat_map(point => {
    reading: Reading<Text> = match point.reading {
      :observed(_, at) => :observed(small, at)
      :filled(_, sources) => :filled(small, sources)
      :missing => :missing
    }

    List.filled(crowd, Point { time: point.time, reading })
  })

  Series.new(points + [observed(time, marked)])
}

// Makes the call, and counts the marked values in its result.
fn marked_in_result(series: Series<Text>, call: Call, method: Method<Text>, limit: Limit?) -> Int {
  grid = Grid.new(-12, 12, step: 1) catch _ { panic("it's a valid grid") }
  points = match call {
    :join => {
      rows = join(series.points.map(point => point.time), time => time, series, method, limit)
      return rows.count(row => is_marked(row.reading))
    }
    :resample => series.resample(grid, method, limit).points
    :fill => series.fill(method, limit).points
    :aggregate => series.aggregate(grid, (values, _) => values[values.size - 1]).points
  }

  points.count(point => is_marked(point.reading))
}

fn is_marked(reading: Reading<Text>) -> Bool { reading.value() is some(value) and value != small }

test "no call holds many more copies of a value than it returns" (
  entries: Entries,
  time: Tick,
  limit: Limit?,
) {
  light = crowded(entries, time, "x")
  heavy = crowded(entries, time, "x".repeat(large_size))
  methods: [Method<Text>; 4] = [:previous, :next, :nearest, :interpolate(hold)]
  for call in Call.all {
    for method in methods {
      returned = marked_in_result(light, call, method, limit)

      // The first part is room for the small values, and is a third of one crowd of large ones.
      allowed = (1 << 20) + 3 * returned * large_size
      expect within_memory(allowed, () => marked_in_result(heavy, call, method, limit)) == returned
    }
  }
}

type KeyedCall = join | resample | fill | aggregate | rows

// Like marked_in_result, for the points of one key.
fn marked_in_keyed_result(
  series: KeyedSeries<Int, Text>,
  call: KeyedCall,
  method: Method<Text>,
  limit: Limit?,
) -> Int {
  grid = Grid.new(-12, 12, step: 1) catch _ { panic("it's a valid grid") }
  answer = match call {
    :join => {
      times = series.stream.map(each => each.point.time)
      rows = join_keyed(times, _ => 0, time => time, series, method, _ => limit)
      return rows.count(row => is_marked(row.reading))
    }
    :resample => series.resample(grid, method, _ => limit)
    :fill => series.fill(method, _ => limit)
    :aggregate => series.aggregate(grid, (_, values, _) => values[values.size - 1])
    :rows => {
      rows = series.table(grid, [Column { key: 0, method, max_age: limit }])
      return rows.count(row => is_marked(row.readings[0]))
    }
  }

  answer.stream.count(each => is_marked(each.point.reading))
}

fn under_one_key(series: Series<Text>) -> KeyedSeries<Int, Text> {
  KeyedSeries.new(series.points.map(point => keyed(0, point)))
}

test "no keyed call holds many more copies of a value than it returns" (
  entries: Entries,
  time: Tick,
  limit: Limit?,
) {
  light = under_one_key(crowded(entries, time, "x"))
  heavy = under_one_key(crowded(entries, time, "x".repeat(large_size)))
  methods: [Method<Text>; 4] = [:previous, :next, :nearest, :interpolate(hold)]
  for call in KeyedCall.all {
    for method in methods {
      returned = marked_in_keyed_result(light, call, method, limit)

      // A keyed series holds each value twice, so this allows one more copy than a plain call has.
      allowed = (1 << 20) + 4 * returned * large_size
      expect within_memory(allowed, () => marked_in_keyed_result(heavy, call, method, limit))
        == returned
    }
  }
}
