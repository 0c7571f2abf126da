// What the jobs of test/scale.stet share.
import timealign { Method, linear }

data WrongCount { job: Text, count: Int, expected: Int }
data TooSlow { job: Text, size: Int, took: Duration }

// Times one job, whose input and output each have about `size` items at most.
pub fn measure(job: Str, size: Int, expected: Int, count_values: fn() -> Int) {
  start = Clock.monotonic()
  count = count_values()
  took = Clock.monotonic() - start
  Console.print("  {job.pad_end(52)} {took.ms()} ms")

  // This is over a hundred times what a linear call takes, so that a slow machine still passes.
  if took > 1s + 10us * size { fail TooSlow { job, size, took } }
  if count != expected { fail WrongCount { job, count, expected } }
}

pub fn methods() -> List<(Str, Method<F64>)> {
  [
    ("previous", :previous),
    ("next", :next),
    ("nearest", :nearest),
    ("interpolate", :interpolate(linear)),
  ]
}

// What the method gives three tenths of the way from a value of 0 to a value of 1.
pub fn offset_at_three_tenths(method: Method<F64>) -> F64 {
  match method {
    :previous | :nearest => 0.0
    :next => 1.0
    :interpolate(_) => 0.3
  }
}

// Each round has a time before, at, between and after two runs of points, which are at 0 and 10.
pub fn around_two_runs(rounds: Size) -> List<Int> {
  places = [-5, 0, 5, 10, 15]
  List.filled_by(rounds * places.size, k => places[k % places.size])
}
