import ./helpers { measured, weighing }
import ./interval { Source, Weights }
import ./segment { Days, Units }

fn paces(intervals: [(Days, Units)]) -> List<(Pace, Pace)> {
  smooth(measured(intervals)).map(segment => (segment.start_pace, segment.end_pace))
}

test "steady use has an even pace, however the visits fall" {
  expect paces([]) == []
  expect paces([(30, 300)]) == [(1000, 1000)]
  expect paces([(19, 190), (64, 640), (1, 10)]) == [(1000, 1000), (1000, 1000), (1000, 1000)]
}

// The natural spline through these has the slopes 7.5, 15 and 22.5.
test "equal intervals give the natural cubic spline" {
  expect paces([(30, 300), (30, 600)]) == [(750, 1500), (750, 1125)]
}

test "the curve comes down to zero beside an empty house" {
  found = paces([(30, 300), (60, 0), (30, 300)])
  expect found[0].1 == 0 and found[2].0 == 0
}

test "one unusual day hardly bends the months beside it" {
  found = paces([(30, 300), (1, 20), (30, 300)])
  expect 1000 <= found[0].1 <= 1030 and 1000 <= found[2].0 <= 1030
}

test "the curve runs on through a short interval without a cliff" {
  (start, end) = paces([(30, 600), (1, 15), (30, 300)])[1]
  expect 950 <= end <= start <= 1050
}

test "daily readings are all trusted" {
  expect paces([(1, 10), (1, 20)]) == paces([(30, 300), (30, 600)])
}

fn is_joined(before: Segment, after: Segment) -> Bool {
  (one, other) = (before.average_level(), after.average_level())
  jump = one * F64(before.end_pace) - other * F64(after.start_pace)

  // Each pace is rounded to the nearest thousandth.
  jump.abs() <= 0.5001 * (one + other)
}

// Says that one of the intervals at the reading `at` is short, and can't meet the other, long one.
fn is_out_of_reach(intervals: [Interval], segments: [Segment], at: Int) -> Bool {
  (short, level) = match (intervals[at - 1].days < 14, intervals[at].days < 14) {
    (true, false) => (intervals[at - 1], level_for(intervals[at], segments[at].start_pace))
    (false, true) => (intervals[at], level_for(intervals[at - 1], segments[at - 1].end_pace))
    else => return false
  }

  not lowest_level(short) <= level <= highest_level(short)
}

test "the daily use doesn't jump at a reading, if it's in reach" (
  drawn: List<(Days, Units, Source)>,
) {
  intervals = drawn.map(((days, used, source)) => Interval { days, used, source })
  segments = smooth(intervals)
  for at in 1..segments.size {
    expect is_joined(segments[at - 1], segments[at]) or is_out_of_reach(intervals, segments, at)
  }
}

test "the curve steps down to a few days without use, and comes down smoothly to two weeks" {
  expect paces([(90, 900), (1, 0), (90, 900)])[0] == (1000, 1000)
  expect paces([(90, 900), (3, 0), (90, 900)])[0].1 > 980
  expect paces([(90, 900), (14, 0), (90, 900)])[0].1 == 0
}

test "the curve stays under each peak, and only jumps where it has to" (drawn: List<Interval>) {
  intervals = drawn.map(interval => Interval { ..interval, seasonal: none })
  segments = smooth(intervals)
  for at, interval in intervals {
    expect segments[at].peak_daily_use() <= highest_level(interval) * (1.0 + 1e-12)
  }

  for at in 1..segments.size {
    (before, after) = (intervals[at - 1], intervals[at])
    if lowest_level(before) <= highest_level(after)
        and lowest_level(after) <= highest_level(before) {
      expect is_joined(segments[at - 1], segments[at]) or is_out_of_reach(intervals, segments, at)
    }
  }
}

test "an even interval draws its neighbors to it, or steps down to one that can't get there" {
  even = Interval { days: 30, used: 300, peak: even_pace }
  segments = smooth([Interval { days: 30, used: 150 }, even, Interval { days: 30, used: 30 }])
  expect segments[0].end_pace == 2000 and segments[2].start_pace == max_pace
  expect segments[1].start_pace == even_pace and segments[1].end_pace == even_pace
}

// A day of any seasons weighs from 2^15 to 2^36.
type DayWeight = Int where 1 << 15 <= it <= 1 << 36

test "with weights, the level doesn't jump at a reading, if it's in reach" (
  drawn: List<(Days, Units, DayWeight, (DayWeight, DayWeight))>,
) {
  intervals = drawn.map(((days, used, weight, (first_day, last_day))) => Interval {
    days,
    used,
    seasonal: Weights { total: days * weight, first_day, last_day },
  })

  segments = smooth(intervals)
  for at in 1..segments.size {
    expect is_joined(segments[at - 1], segments[at]) or is_out_of_reach(intervals, segments, at)
  }
}

test "one level gives even paces, and is carried on, whatever the weights" (
  drawn: List<(Days, u16, u8)>,
  level: u8,
  settled: u8,
) {
  intervals = drawn.map(((days, drawn_weight, edge)) => {
    weight = 1 + days * Int(drawn_weight) / 100
    seasonal = Weights { total: weight, first_day: 1 + Int(edge), last_day: 1 }
    Interval { days, used: weight * level, seasonal }
  })

  earlier = smooth(intervals.first_items(settled))
  for segment in earlier + smooth(intervals[earlier.size..], earlier) {
    expect segment.start_pace == even_pace and segment.end_pace == even_pace
  }
}

test "estimates carry on from the level, and not from the daily use" {
  winter = smooth([Interval { days: 90, used: 900, seasonal: weighing(450) }])
  expect smooth([Interval { days: 90, used: 50, seasonal: weighing(50) }], winter)[0].start_pace
    == 2000
}
