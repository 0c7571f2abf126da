// The values that go into a series and come out of it, each marked with where it came from.
//
// There are four kinds of point, and the package uses these names for them throughout:
// - An observation is :observed, at the point's own time.
// - An aggregate is :observed too, but before the point's own time, which is called its stamp.
// - A fill is :filled, with a value that came from other points.
// - A gap is :missing.
//
// Observations and aggregates together are the firsthand points.

// The times of the earliest and latest observations behind a value. They're equal unless the value
// was interpolated.
pub data Sources { first: Int, last: Int } where first <= last

// How far `time` is from the furthest source. Two Ints can be further apart than an Int can hold.
pub fn Sources.age_at(self, time: Int) -> i128 {
  claim result == max((time - @first).abs(), (time - @last).abs())

  max(i128(time) - i128(@first), i128(@last) - i128(time))
}

// What's known for one time. An observed value comes with the time when it was observed. That's its
// point's own time, except in an aggregate, where it's that of the newest observation.
pub type Reading<T: Owned> = observed(T, Int) | filled(T, Sources) | missing

// The value, whether it was observed or filled.
pub fn Reading.value(self) -> read T? {
  claim (result is none) == (self is :missing)
  claim if self is :observed(value, _) { result is some(given) and identical(given, value) }
  claim if self is :filled(value, _) { result is some(given) and identical(given, value) }

  match self {
    :observed(value, _) | :filled(value, _) => value
    :missing => none
  }
}

// When the value was observed, however it got here.
pub fn Reading.sources(self) -> Sources? {
  claim (result is none) == (self is :missing)
  claim if self is :observed(_, at) {
    result is some(both) and both.first == at and both.last == at
  }

  claim if self is :filled(_, sources) { result == sources }

  match self {
    :observed(_, at) => Sources { first: at, last: at }
    :filled(_, sources) => sources
    :missing => none
  }
}

// The same value marked as a fill. It keeps its sources, so it's no fresher than it was.
pub fn Reading.as_fill<T: Owned + Copy>(self) -> Reading<T> {
  if self is :observed(value, at) { :filled(value, Sources { first: at, last: at }) } else { self }
}

// A value can't be stamped before it was observed, or looking back could reveal it early.
pub data Point<T: Owned> { time: Int, reading: Reading<T> }
  where if reading is :observed(_, at) { at <= time } else { true }

pub fn is_in_order<T: Owned>(points: [Point<T>]) -> Bool {
  for i in 1..points.size {
    if points[i - 1].time > points[i].time { return false }
  }

  true
}
