import server/scenarios
import ./command { expect_months }
import ./helpers { curve_of, curve_refusal, day, gas_figures, measured, weighing }
import ./segment { Weight, max_units }

fn filled(before: [(Days, Units)], days: Days, after: [(Days, Units)]) -> Int? {
  fill_by_day(days, measured(before), measured(after))?.used
}

test "two single days don't set the use of five months" {
  (first, second) = each((90, 40), (0, 0), (9000, 4000))
  curve = curve_of([
    "2025-01-01,0,actual",
    "2025-01-02,{first},actual",
    "2025-06-01,1500,estimated,0",
    "2025-06-02,{second},actual",
    "2025-08-01,{second + 600},actual",
  ])
  expect curve.use_between(day("2025-01-02"), day("2025-06-01")) == 1500
}

test "a long interval on each side is all that counts" {
  expect filled([(30, 9000), (14, 140)], 150, [(14, 420), (30, 9000)]) == 3000
}

test "an interval counts by itself if it has 14 days, or half as many as are filled in" {
  expect filled([(30, 300), (13, 260)], 100, []) == 1000
  expect filled([(30, 300), (14, 280)], 100, []) == 2000
  expect filled([], 10, [(5, 100), (30, 300)]) == 200
  expect filled([], 11, [(5, 100), (30, 300)]) == 110
}

test "short intervals are added up until there are enough days" {
  expect filled([(7, 9000), (7, 70), (7, 210)], 100, []) == 2000
  expect filled([], 100, [(7, 210), (7, 70), (7, 9000)]) == 2000
  expect filled([(1, 9000)] + List.filled(13, (1, 10)) + [(1, 24)], 100, [(1, 9000)]) == 1100
}

test "if neither side has enough days, all that was measured counts" {
  expect filled([(1, 90)], 150, [(1, 40), (8, 70)]) == 3000
}

test "the largest use over the longest gap doesn't overflow" {
  busiest = List.filled(20, Interval { days: 1, used: max_units })
  expect fill_by_day(3_652_000, busiest, busiest) is none
  expect fill_by_day(1, busiest, busiest)?.used == max_units
}

fn busiest_filled_day(rows: [Str]) -> Int? {
  curve = curve_of(rows)
  piece = try curve.pieces.first_where(found => found.source == :filled)
  List
    .filled_by(piece.segment.days, at => curve.use_between(piece.from + at, piece.from + at + 1))
    .max()
}

test "the filled days don't bulge between quiet days, or flare up beside busy ones" {
  unusual = each(0, 90, 9000)
  expect busiest_filled_day([
    "2025-01-01,0,actual",
    "2025-01-02,{unusual},actual",
    "2025-06-01,1500,estimated,0",
    "2025-06-02,{unusual},actual",
    "2025-08-01,{unusual + 600},actual",
  ]) == 10
}

test "the filled days don't bulge where the curve comes down steeply on both sides" {
  expect busiest_filled_day([
    "2025-01-01,0,actual",
    "2025-01-31,30000,actual",
    "2025-03-02,33000,actual",
    "2025-06-01,0,estimated,0",
    "2025-07-01,3000,actual",
    "2025-07-31,33000,actual",
  ]) == 100
}

fn weighed(pairs: [(Weight, Units)]) -> List<Interval> {
  pairs.map(((weight, used)) => Interval { days: 30, used, seasonal: weighing(weight) })
}

fn filled_by_season(before: [(Weight, Units)], weight: Weight, after: [(Weight, Units)]) -> Int? {
  all = weighed(before) + weighed(after)
  fill_by_season(RunningTallies.new(all), before.size, 30, weighing(weight))?.used
}

test "with seasons, each side is taken until it weighs as much as the unread days" {
  expect filled_by_season([(50, 9000), (60, 60), (40, 40)], 100, [(100, 300), (50, 9000)]) == 200
  expect filled_by_season([(1, 101), (99, 99)], 100, []) == 200
  expect filled_by_season([], 100, [(99, 99), (1, 101), (1, 9000)]) == 200
}

test "with seasons, a side that runs out still counts, and the fill is rounded down" {
  expect filled_by_season([(14, 210), (30, 420), (80, 960)], 280, [
    (170, 1870),
    (150, 1650),
    (130, 2600),
  ]) == 3222
}

test "with seasons, a fill of more than twelve digits is refused" {
  expect filled_by_season([(10, max_units)], 10, []) == max_units
  expect filled_by_season([(10, max_units)], each(11, 1 << 57), []) is none
}

test "with seasons, the fill matches a plain count" (
  before: List<(u8, u16)>,
  drawn: u8,
  after: List<(u8, u16)>,
) {
  if before.is_empty() and after.is_empty() { return }
  sides = [before.reversed(), after].map(
    side => side.map(((weight, used)) => (Weight(1 + Int(weight)), Units(used)))
  )
  wanted = 1 + 2 * Int(drawn)
  var all_weight = 0, all_used = 0
  for side in sides {
    var side_weight = 0
    for (weight, used) in side {
      if side_weight >= wanted { break }
      (side_weight, all_weight, all_used) =
        (side_weight + weight, all_weight + weight, all_used + used)
    }
  }

  expect filled_by_season(sides[0].reversed(), wanted, sides[1]) == wanted * all_used / all_weight
}

test "a winter that went unread is filled in by the season" with scenarios {
  expect_months(
    "--seasons {gas_figures}",
    [
      "2025-06-01,1000,actual",
      "2025-10-01,1700,actual",
      "2026-01-01,2200,estimated",
      "2026-04-01,2700,estimated,0",
      "2026-09-01,1600,actual",
    ],
    [
      "2025-06,130,0,0,30,0",
      "2025-07,130,0,0,31,0",
      "2025-08,140,0,0,31,0",
      "2025-09,300,700,1,30,0",
      "2025-10,800,0,0,31,31",
      "2025-11,1200,0,0,30,30",
      "2025-12,1600,500,1,31,31",
      "2026-01,1700,0,0,31,31",
      "2026-02,1500,0,0,28,28",
      "2026-03,1300,500,1,31,31",
      "2026-04,800,0,0,30,0",
      "2026-05,400,0,0,31,0",
      "2026-06,130,0,0,30,0",
      "2026-07,130,0,0,31,0",
      "2026-08,140,1600,1,31,0",
    ],
  )
}

test "an unread meter is filled in from intervals that weigh as much on each side" with scenarios {
  expect_months(
    "--seasons {gas_figures}",
    [
      "2025-08-01,0,actual",
      "2025-09-01,210,actual",
      "2025-10-01,630,actual",
      "2025-11-01,1590,actual",
      "2026-01-01,3000,estimated,0",
      "2026-02-01,1870,actual",
      "2026-03-01,3520,actual",
      "2026-04-01,6120,actual",
    ],
    [
      "2025-08,210,210,1,31,0",
      "2025-09,420,420,1,30,0",
      "2025-10,960,960,1,31,0",
      "2025-11,1381,0,0,30,30",
      "2025-12,1841,1410,1,31,31",
      "2026-01,1870,1870,1,31,0",
      "2026-02,1650,1650,1,28,0",
      "2026-03,2600,2600,1,31,0",
    ],
  )
}

test "unread meters are filled in from both sides, whatever their closing estimates" {
  curve = curve_of([
    "2026-01-01,0,actual",
    "2026-01-11,100,actual",
    "2026-01-21,{each(0, 250, 99_999)},estimated,5000",
    "2026-01-26,{each(0, 99_999)},estimated,7",
    "2026-02-05,307,actual",
    "2026-02-07,0,estimated,0",
  ])
  expect curve.pieces.map(piece => (piece.segment.used, piece.source))
    == [(100, :measured), (200, :filled), (100, :filled), (300, :measured), (60, :filled)]
}

test "an unread first meter is filled in from the next one" {
  curve = curve_of(["2026-01-01,0,actual", "2026-01-03,999,estimated,0", "2026-01-04,7,actual"])
  expect curve.totals == [0, 7, 14, 21]
}

test "an unread meter that can't be filled in is refused" {
  expect curve_refusal(["2026-01-01,0,actual", "2026-01-03,999,estimated,0"])
    .ends_with("on 2026-01-03 wasn't read, and no meter has two actual readings to go by")
  expect curve_refusal([
    "2026-01-01,0,actual", "2026-01-02,999999999999,actual", "2026-01-04,0,estimated,0",
  ]).ends_with("its likely use is more than a meter can show")
}

test "with seasons, a light month that's filled in with nothing doesn't drag others down" {
  seasons = Seasons.new([310, 280, 310, 1, 310, 300, 310, 310, 300, 310, 300, 310])
  curve = curve_of(
    [
      "2025-01-01,0,actual",
      "2025-04-01,90,actual",
      "2025-05-01,95,estimated,0",
      "2025-07-01,61,{each("actual", "estimated")}",
    ],
    seasons,
  )
  firsts = List.filled_by(7, at => day("2025-0{at + 1}-01"))
  expect List.filled_by(6, at => curve.use_between(firsts[at], firsts[at + 1]))
    == [31, 28, 31, 0, 31, 30]
}

test "a month that went unread is filled in from the months on each side" with scenarios {
  expect_months(
    "",
    [
      "2025-01-01,1000,actual",
      "2025-02-01,1310,actual",
      "2025-03-01,1500,estimated,20",
      "2025-04-01,950,actual",
    ],
    [
      "2025-01,310,310,1,31,0",
      "2025-02,560,190,1,28,28",
      "2025-03,930,930,1,31,0",
    ],
  )
}
