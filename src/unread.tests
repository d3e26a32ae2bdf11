import ./helpers { curve_of, day }
import ./segment { max_units }

fn intervals(pairs: [(Days, Units)]) -> List<Interval> {
  pairs.map(((days, used)) => Interval { days, used })
}

fn filled(before: [(Days, Units)], days: Days, after: [(Days, Units)]) -> Int? {
  fill(days, intervals(before), intervals(after))?.used
}

test "two single days don't set the use of five months" {
  (first, second) = each((90, 40), (0, 0), (9000, 4000))
  curve = curve_of([
    "2025-01-01,0,actual",
    "2025-01-02,{first},actual",
    "2025-06-01,1500,estimated,0",
    "2025-06-02,{second},actual",
    "2025-08-01,{second + 600},actual",
  ])
  expect curve.use_between(day("2025-01-02"), day("2025-06-01")) == 1500
}

test "a long interval on each side is all that counts" {
  expect filled([(30, 9000), (14, 140)], 150, [(14, 420), (30, 9000)]) == 3000
}

test "an interval counts by itself if it has 14 days, or half as many as are filled in" {
  expect filled([(30, 300), (13, 260)], 100, []) == 1000
  expect filled([(30, 300), (14, 280)], 100, []) == 2000
  expect filled([], 10, [(5, 100), (30, 300)]) == 200
  expect filled([], 11, [(5, 100), (30, 300)]) == 110
}

test "short intervals are added up until there are enough days" {
  expect filled([(7, 9000), (7, 70), (7, 210)], 100, []) == 2000
  expect filled([], 100, [(7, 210), (7, 70), (7, 9000)]) == 2000
  expect filled([(1, 9000)] + List.filled(13, (1, 10)) + [(1, 24)], 100, [(1, 9000)]) == 1100
}

test "if neither side has enough days, all that was measured counts" {
  expect filled([(1, 90)], 150, [(1, 40), (8, 70)]) == 3000
}

test "the largest use over the longest gap doesn't overflow" {
  busiest = List.filled(20, Interval { days: 1, used: max_units })
  expect fill(3_652_000, busiest, busiest) is none
  expect fill(1, busiest, busiest)?.used == max_units
}

fn busiest_filled_day(rows: [Str]) -> Int? {
  curve = curve_of(rows)
  piece = try curve.pieces.first_where(found => found.source == :filled)
  List
    .filled_by(piece.segment.days, at => curve.use_between(piece.from + at, piece.from + at + 1))
    .max()
}

test "the filled days don't bulge between quiet days, or flare up beside busy ones" {
  unusual = each(0, 90, 9000)
  expect busiest_filled_day([
    "2025-01-01,0,actual",
    "2025-01-02,{unusual},actual",
    "2025-06-01,1500,estimated,0",
    "2025-06-02,{unusual},actual",
    "2025-08-01,{unusual + 600},actual",
  ]) == 10
}

test "the filled days don't bulge where the curve comes down steeply on both sides" {
  expect busiest_filled_day([
    "2025-01-01,0,actual",
    "2025-01-31,30000,actual",
    "2025-03-02,33000,actual",
    "2025-06-01,0,estimated,0",
    "2025-07-01,3000,actual",
    "2025-07-31,33000,actual",
  ]) == 100
}
