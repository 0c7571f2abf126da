// Runs every call on a million points, or as many as its argument says, and prints the times. The
// jobs are in support/. They aren't scripts of their own, since `stet prove` refuses a program in
// this folder that leaves out some of the package's lookups.
import ./support/keyed_jobs
import ./support/plain_jobs

fn main() {
  largest = if Env.args() is [arg] {
    arg.to_int() else panic("expected a number of points")
  } else {
    1_000_000
  }

  // A job can't be stopped, so the smaller sizes let a slow one fail in seconds.
  for size in [largest / 16, largest / 4, largest] {
    Console.print("{size} points")
    plain_jobs.run(size)
    keyed_jobs.run(size)
  }
}
