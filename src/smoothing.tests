fn paces(intervals: [(Days, Units)]) -> List<(Pace, Pace)> {
  smooth(intervals.map(((days, used)) => Interval { days, used }))
    .map(segment => (segment.start_pace, segment.end_pace))
}

test "steady use is level, however the visits fall" {
  expect paces([]) == []
  expect paces([(30, 300)]) == [(1000, 1000)]
  expect paces([(19, 190), (64, 640), (1, 10)]) == [(1000, 1000), (1000, 1000), (1000, 1000)]
}

// The natural spline through these has the slopes 7.5, 15 and 22.5.
test "equal intervals give the natural cubic spline" {
  expect paces([(30, 300), (30, 600)]) == [(750, 1500), (750, 1125)]
}

test "the curve comes down to zero beside an empty house" {
  found = paces([(30, 300), (60, 0), (30, 300)])
  expect found[0].1 == 0 and found[2].0 == 0
}

test "one odd day hardly bends the months beside it" {
  found = paces([(30, 300), (1, 20), (30, 300)])
  expect 1000 <= found[0].1 <= 1030 and 1000 <= found[2].0 <= 1030
}

test "the curve runs on through a short interval without a cliff" {
  (start, end) = paces([(30, 600), (1, 15), (30, 300)])[1]
  expect 950 <= end <= start <= 1050
}

test "daily readings are all trusted" {
  expect paces([(1, 10), (1, 20)]) == paces([(30, 300), (30, 600)])
}

test "the daily use doesn't jump at a reading" (intervals: List<Interval>) {
  segments = smooth(intervals)
  for at in 1..segments.size {
    (before, after) = (intervals[at - 1].daily_use(), intervals[at].daily_use())
    jump = before * F64(segments[at - 1].end_pace) - after * F64(segments[at].start_pace)

    // Each pace is rounded to the nearest thousandth.
    expect jump.abs() <= 0.5001 * (before + after)
  }
}
