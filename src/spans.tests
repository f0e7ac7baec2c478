import ./samples { between }

type Small = Int where 0 <= it <= 20

test "spans that overlap, nest or touch are joined" {
  set = MinuteSet.of([between(12, 15), between(0, 5), between(3, 8), between(4, 5), between(8, 9)])
  expect set.spans == [between(0, 9), between(12, 15)]
  expect set.count_within(between(2, 13)) == 8
}

test "an empty span leaves no trace" {
  expect MinuteSet.of([between(9, 9), between(2, 2), between(2, 5)]).spans == [between(2, 5)]
}

test "a set counts what a walk over the minutes does" (
  ends: List<(Small, Small)>,
  a: Small,
  b: Small,
) {
  spans = ends.map(pair => between(pair.0, pair.1))
  window = between(a, b)
  var expected = 0
  for minute in window.start..window.end {
    if spans.any(span => span.start <= minute < span.end) { expected += 1 }
  }

  expect MinuteSet.of(spans).count_within(window) == expected
}

test "seconds are dropped, before 1970 too" {
  expect minute_of(Moment.from_seconds(119)) == 1
  expect minute_of(Moment.from_seconds(-1)) == -1
}

test "an intersection has the minutes that both sets have" {
  shifts = MinuteSet.of([between(0, 4), between(6, 10), between(12, 16), between(18, 20)])
  expect MinuteSet.of([between(7, 13)]).intersection(shifts).spans
    == [between(7, 10), between(12, 13)]
}
