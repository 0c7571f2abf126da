// Aggregating loses nothing and counts nothing twice.
part of proved

fn counts(series: Series<Int>, grid: Grid) -> Series<Int> {
  series.aggregate(grid, (values, _) => values.size)
}

spec fn total(counts: [Point<Int>]) -> Int {
  counts.sum(each => if each.reading is :observed(count, _) { count } else { 0 })
}

// No firsthand point falls between two intervals, or is counted in both.
pub proof fn firsthand_points_count_once(series: Series<Int>, first: Int, last: Int, step: Int) {
  require every each in series.points { first <= each.time <= last }

  claim if Grid.covering(first, last, step) returns grid {
    if counts(series, grid) returns counted {
      total(counted.points) == series.points.count(each => each.reading is :observed(_, _))
    }
  }

  if Grid.covering(first, last, step) returns grid and counts(series, grid) returns counted {
    intervals_add_up(series.points, counted.points, grid.first - step, step)
  }
}
