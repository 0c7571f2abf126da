#!/bin/sh
# Releases a program that adds this package, only looks backward, and promises not to panic.
set -eu

package=$PWD
work=$(mktemp -d)
trap 'rm -rf "$work"' EXIT

cd "$work"
stet new app tool empty > /dev/null
cd app
stet add "$package" local/timealign > /dev/null

cat > src/main.stet <<'END'
import local/timealign { Grid, Series, gap, join, observed }

must not panic

fn main() {
  quotes = Series<F64>.new([observed(1000, 101.25), observed(1400, 101.5), gap(1500)])
  filled = quotes.fill(:previous, max_age: 500)
  regular = filled.resample(Grid.new(1000, 2000, step: 100), :previous, max_age: 500)
  rows = join([1650, 4000], time => time, regular, :previous, max_age: 500)
  Console.print("{rows.filter_map(row => row.reading.value())}")
}
END

stet release --fresh
test "$(out/main)" = "[101.5]"
