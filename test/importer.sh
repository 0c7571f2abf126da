#!/bin/sh
# Releases programs that add this package as a user would, and whose values hold a Map.
#
# A user's release may prove the package's claims again for their own types, and those proofs can
# fail where the ones here pass. That happened once, because of a `proved require` in the lookups.
set -eu

package=$PWD
work=$(mktemp -d)
trap 'rm -rf "$work"' EXIT

cd "$work"
stet new app tool empty > /dev/null
cd app
stet add "$package" local/timealign > /dev/null

cat > "$work/imports" <<'END'
import local/timealign { Grid, Position, Reading, Series, gap, join, observed }

END

cat > "$work/program" <<'END'
data Book { depth: Map<Text, Int> }

fn book(bids: Int) -> Book { Book { depth: Map<Text, Int>.of_pairs([("bids", bids)]) } }

fn hold(before: Book, _after: Book, _position: Position) -> Book { before }

fn bids(reading: Reading<Book>) -> Int? {
  found = try reading.value()
  found.depth.get("bids")
}

fn show(series: Series<Book>) {
  Console.print("{series.points.filter_map(point => bids(point.reading))}")
}

fn main() {
  books = Series<Book>.new([observed(9, book(2)), gap(4), observed(1, book(1))])
  grid = Grid.new(0, 10, step: 5)
  rows = join([9, 2], time => time, books, :previous, max_age: 5)
  Console.print("{rows.filter_map(row => bids(row.reading))}")
  show(books.resample(grid, :interpolate(hold), max_age: none))
  show(books.fill(:next, max_age: none))
  show(books.aggregate(grid, (values, _) => values.last() else panic("it's never empty")))
}
END

cat > "$work/expected" <<'END'
[2, 1]
[1]
[1, 2, 2]
[1, 2]
END

# The cache is left out, since it can keep a proof that a user's machine wouldn't find.
release() {
  echo "Releasing $1"
  stet release --fresh
  out/main > "$work/printed"
  diff "$work/expected" "$work/printed"
}

cat "$work/imports" "$work/program" > src/main.stet
release "a program that has no claims"

# The `must` line makes the release prove, for Book, the package's claims that it needs.
printf 'must only panic explicitly\n\n' | cat "$work/imports" - "$work/program" > src/main.stet
release "a program that relies on the package's claims"
