test "a series sorts its points, and keeps equal times in the order given" {
  series = Series<Text>.new([observed(5, "b"), gap(9), observed(-1, "a"), observed(5, "c")])
  expect series.points
    == [observed<Text>(-1, "a"), observed<Text>(5, "b"), observed<Text>(5, "c"), gap(9)]
}

test "a reading gives its value and its sources" {
  expect observed(5, 70).reading.value() == 70
  expect observed(5, 70).reading.sources() == Sources { first: 5, last: 5 }

  filled: Reading<Int> = :filled(70, Sources { first: 2, last: 9 })
  expect filled.value() == 70 and filled.sources() == Sources { first: 2, last: 9 }
  expect gap<Int>(5).reading.value() is none and gap<Int>(5).reading.sources() is none
}

test "age is the distance to the furthest source, on either side" {
  sources = Sources { first: 2, last: 9 }
  expect [0, 3, 8, 12].map(time => sources.age_at(time)) == [9, 6, 6, 10]

  oldest = Sources { first: Int.min_value(), last: Int.min_value() }
  expect oldest.age_at(Int.max_value()) == (1 << 64) - 1
}
