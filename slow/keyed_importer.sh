#!/bin/sh
# Like slow/importer.sh, for the keyed calls. The keys are pairs that hold text, and the values hold
# a Map. Run it from the package's folder.
set -eu

package=$PWD
work=$(mktemp -d)
trap 'rm -rf "$work"' EXIT

cd "$work"
stet new app tool empty > /dev/null
cd app
stet add "$package" local/timealign > /dev/null

# Releases a program that has the `must` line $1 and the declaration $2, and has to print $4 as the
# readings that the expression $3 gives.
release() {
  echo "Releasing a program with the line '$1', which prints $3"
  cat > src/main.stet <<END
import local/timealign { Grid, KeyedSeries, Reading, gap, keyed, observed }

$1

type Listing = (Text, Int)
data Book { depth: Map<Text, Int> }

fn book(bids: Int) -> Book { Book { depth: Map<Text, Int>.of_pairs([("bids", bids)]) } }

$2

fn bids(reading: Reading<Book>) -> Int? {
  found = try reading.value()
  found.depth.get("bids")
}

fn main() {
  x: Listing = ("X", 1)
  y: Listing = ("Y", 1)
  books = KeyedSeries<Listing, Book>.new([
    keyed(x, observed(9, book(2))),
    keyed(y, observed(3, book(7))),
    keyed(x, gap(4)),
    keyed(x, observed(1, book(1))),
  ])

  grid = Grid.new(0, 10, step: 5)
  readings = $3
  Console.print("{readings.filter_map(bids)} {grid.size} {KeyedSeries.new(books.stream) == books}")
}
END

  # The cache is left out, since it can keep a proof that a user's machine wouldn't find.
  stet release --fresh
  test "$(out/main)" = "$4 3 true"
}

hold='fn hold(before: Book, _after: Book, _position: timealign.Position) -> Book { before }'

chain='books.aggregate(grid, (_, values, _) => values[values.size - 1]).fill(:previous, _ => none)'
chain="$chain.resample(grid, :previous, _ => 5).stream.map(each => each.point.reading)"
joined='timealign.join_keyed([y, x], key => key, _ => 5, books, :interpolate(hold), _ => none)'
joined="$joined.map(row => row.reading)"
bridged='books.fill(:next, _ => none, _ => 7).resample(grid, :nearest, _ => none, _ => 2)'
bridged="$bridged.stream.map(each => each.point.reading)"
column='timealign.Column { key: x, method: :previous, max_age: none }'
table="books.table(grid, [$column]).flat_map(row => row.readings)"

for rule in '' 'must only panic explicitly' 'must not panic'; do
  release "$rule" '' "$chain" '[1, 7, 2]'
  release "$rule" "$hold" "$joined" '[1]'
  release "$rule" '' "$bridged" '[1, 7, 2]'
  release "$rule" '' "$table" '[1, 2]'
done
