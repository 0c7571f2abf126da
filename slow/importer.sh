#!/bin/sh
# Releases programs that add this package as a user would, and whose values hold a Map.
# Run it from the package's folder.
#
# A user's release may prove the package's claims again, for their own types and for the functions
# that they interpolate with, and those proofs can fail where the ones here pass.
set -eu

package=$PWD
work=$(mktemp -d)
trap 'rm -rf "$work"' EXIT

cd "$work"
stet new app tool empty > /dev/null
cd app
stet add "$package" local/timealign > /dev/null

# Releases a program that makes every call. It has the `must` line $1 and the declaration $4, and
# resampling by the method $2 has to give $3.
release() {
  echo "Releasing a program that resamples by $2, with the line '$1'"
  cat > src/main.stet <<END
import local/timealign { Grid, Reading, Series, gap, join, observed }

$1

data Book { depth: Map<Text, Int> }

fn book(bids: Int) -> Book { Book { depth: Map<Text, Int>.of_pairs([("bids", bids)]) } }

$4

fn bids(reading: Reading<Book>) -> Int? {
  found = try reading.value()
  found.depth.get("bids")
}

fn show(series: Series<Book>) {
  Console.print("{series.points.filter_map(point => bids(point.reading))}")
}

fn main() {
  books = Series<Book>.new([observed(9, book(2)), gap(4), observed(1, book(1))])
  grid = Grid.new(0, 10, step: 5)
  rows = join([9, 2], time => time, books, :previous, max_age: 5)
  Console.print("{rows.filter_map(row => bids(row.reading))}")
  show(books.resample(grid, $2, max_age: none))
  show(books.fill(:next, max_age: none))
  show(books.fill(:next, max_age: none, max_width: 7))
  show(books.aggregate(grid, (values, _) => values[values.size - 1]))
}
END

  # The cache is left out, since it can keep a proof that a user's machine wouldn't find.
  stet release --fresh
  out/main > "$work/printed"
  printf '%s\n' '[2, 1]' "$3" '[1, 2, 2]' '[1, 2]' '[1, 2]' | diff - "$work/printed"
}

hold='fn hold(before: Book, _after: Book, _position: timealign.Position) -> Book { before }'

# A `must` line makes the release prove, for Book, the package's claims that it needs.
for rule in '' 'must only panic explicitly' 'must not panic'; do
  release "$rule" ':interpolate(hold)' '[1]' "$hold"
  release "$rule" ':previous' '[1, 2]' ''
done
