// Which of the caller's functions a keyed call asks, and in what order.
import timealign { Grid, join_keyed }
import ./helpers { Symbols, carried, entry, quote }

// Y comes first, and only X has gaps.
fn two_symbols() -> Symbols {
  Symbols.new([
    quote("Y", 1, 50),
    quote("Y", 11, 51),
    quote("X", 2, 10),
    entry("X", 3, :missing),
    entry("X", 4, :missing),
    quote("X", 12, 11),
  ])
}

// Two closures in one call can't edit the same list, so they share it through a port.
port Notebook {
  write(question: Str)
}

type FakeNotebook { asked: List<Text> = [] }

FakeNotebook is Notebook {
  fn write(edit self, question: Str) { @asked.push(question) }
}

with Notebook = FakeNotebook {}

fn noted<T: Owned>(question: Str, take answer: T) -> T {
  Notebook.write(question)
  answer
}

test "an aggregate summarizes one key at a time, and then interleaves them" {
  grid = Grid.new(10, 20, step: 10)
  sums = two_symbols().aggregate(grid, (key, values, _) => noted(key, values.sum()))
  expect Notebook.asked == ["Y", "Y", "X", "X"]
  expect sums.stream.map(each => each.key) == ["Y", "X", "Y", "X"]
}

test "filling asks for each limit once, and only for a key that has a gap" {
  _ = two_symbols()
    .fill(:previous, key => noted("age {key}", none), key => noted("width {key}", none))
  expect Notebook.asked == ["age X", "width X"]
}

test "resampling asks for each limit once, one key at a time" {
  _ = two_symbols().resample(
    Grid.new(10, 20, step: 10),
    :previous,
    key => noted("age {key}", none),
    key => noted("width {key}", none),
  )
  expect Notebook.asked == ["age Y", "width Y", "age X", "width X"]
}

test "a join asks for all of the keys before any of the times" {
  orders: List<(Text, Int)> = [("X", 5), ("W", 6), ("Y", 7)]
  rows = join_keyed(
    orders,
    order => noted("key {order.0}", order.0),
    order => noted("time {order.1}", order.1),
    two_symbols(),
    :previous,
    _ => none,
  )
  expect Notebook.asked == ["key X", "key W", "key Y", "time 5", "time 6", "time 7"]
  expect rows.map(row => row.reading) == [carried(10, 2), :missing, carried(50, 1)]
}
