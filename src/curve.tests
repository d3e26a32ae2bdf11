import ./evidence { sift }
import ./guarantees { curve_through }
import ./helpers {
  Period, Visit, WildRow, any_seasons, curve_of, day, gas, history_by_periods, live, readings_in,
  wild_history,
}
import ./interval { Interval }
import ./readings { Kind, Reading, date_of }
import ./seasons { Figure }
import ./segment { Units, even_pace }

fn refusal(rows: [Str]) -> Text {
  _ = curve_of(rows) catch e { return e.message }
  "accepted"
}

test "steady use gives the same amount each day" {
  curve = curve_of(["2026-01-01,100,actual", "2026-01-03,120,actual", "2026-01-06,150,actual"])
  expect curve.first_day == day("2026-01-01") and curve.end_day() == day("2026-01-06")
  expect curve.totals == [0, 10, 20, 30, 40, 50]
}

test "what was really used between any two actual readings is kept" (visits: List<Visit>) {
  life = live(visits)
  curve = curve_through(readings_in(life))
  expect curve.totals.is_sorted()
  for entry in life {
    if entry.reading.kind != :estimated {
      expect curve.total_before(entry.reading.day) == entry.truth
    }
  }
}

test "estimates before an actual reading change nothing" (visits: List<Visit>) {
  history = readings_in(live(visits))
  expect curve_through(history)
    == curve_through(history.filter(reading => reading.kind != :estimated))
}

test "a meter that runs backward is refused" {
  expect refusal(["2026-01-01,100,actual", "2026-02-01,50,estimated", "2026-03-01,99,actual"])
    == "the meter falls from 100 on 2026-01-01 to 99 on 2026-03-01 "
      + "(if it was replaced, say so with new_meter)"
}

test "too few readings are refused" {
  too_few = "a chart needs an actual reading, and another reading after it"
  expect refusal([]) == too_few
  expect refusal(["2026-01-01,0,estimated", "2026-02-01,9,{each("actual", "estimated")}"])
    == too_few
}

test "replaced meters give the same curve as one meter that stayed" (visits: List<Visit>) {
  unreplaced = visits.map(visit => Visit {
    ..visit,
    kind: if visit.kind == :replaced { :actual } else { visit.kind },
  })

  expect curve_through(readings_in(live(visits))) == curve_through(readings_in(live(unreplaced)))
}

test "a new meter may start lower or higher than the old one" {
  start = each(0, 120, 70_000)
  curve = curve_of([
    "2026-01-01,100,actual",
    "2026-01-03,120,{each("replaced", "actual")},{start}",
    "2026-01-05,{start + 20},actual",
  ])
  expect curve.totals == [0, 10, 20, 30, 40]
}

test "unread meters are filled in from both sides, whatever their closing estimates" {
  curve = curve_of([
    "2026-01-01,0,actual",
    "2026-01-11,100,actual",
    "2026-01-21,{each(0, 250, 99_999)},estimated,5000",
    "2026-01-26,{each(0, 99_999)},estimated,7",
    "2026-02-05,307,actual",
    "2026-02-07,0,estimated,0",
  ])
  expect curve.pieces.map(piece => (piece.segment.used, piece.source))
    == [(100, :measured), (200, :filled), (100, :filled), (300, :measured), (60, :filled)]
}

test "an unread first meter is filled in from the next one" {
  curve = curve_of(["2026-01-01,0,actual", "2026-01-03,999,estimated,0", "2026-01-04,7,actual"])
  expect curve.totals == [0, 7, 14, 21]
}

test "an unread meter that can't be filled in is refused" {
  expect refusal(["2026-01-01,0,actual", "2026-01-03,999,estimated,0"])
    .ends_with("on 2026-01-03 wasn't read, and no meter has two actual readings to go by")
  expect refusal([
    "2026-01-01,0,actual", "2026-01-02,999999999999,actual", "2026-01-04,0,estimated,0",
  ]).ends_with("its likely use is more than a meter can show")
}

type OddDays = Int where 1 <= it <= 35

// A house uses `usual` units a day, except in some odd days, which other readings may split up. The
// meter may be replaced in those or at each end. The last few readings after that are estimates,
// and happen to be right.
test "in a steady house, one run of odd intervals changes no day outside it" (
  before: List<u8>,
  after: List<u8>,
  usual: u8,
  odd_days: OddDays,
  splits: List<(OddDays, u16)>,
  last_use: u16,
  estimates: u8,
) {
  is_quiet = each(true, false) and usual > 0
  var run = List<Interval>(), left = Int(odd_days)
  for (wait, drawn_use) in splits + [(odd_days, last_use)] {
    if left == 0 { break }
    days = min(wait, left)
    usual_use = Int(usual) * days
    used = if is_quiet { drawn_use % usual_use.ceil_div(3) } else { 3 * usual_use + 1 + drawn_use }
    run.push(Interval { days, used })
    left -= days
  }

  intervals = steady(before, usual) + run + steady(after, usual)
  replaced_at = before.size + each(-1, 0, run.size - 1, intervals.size)

  // The run needs a measured neighbor.
  last_actual = max(intervals.size - 1 - estimates % 4, max(before.size, 1) + run.size - 1)
  history = history_by_periods(
    intervals.size,
    (at, _) => Period {
      days: intervals[at].days,
      used: intervals[at].used,
      new_meter: if at == replaced_at { 7 } else { none },
    },
    pending: intervals.size - 1 - last_actual,
  )

  // With no steady days at all, there's nothing for several intervals to be odd beside.
  if before.is_empty() and after.is_empty() and run.size > 1 { return }
  curve = curve_through(history)
  for at, interval in intervals {
    for today in history[at].day..history[at + 1].day {
      used = curve.use_between(today, today + 1)
      expect interval.used / interval.days <= used <= interval.used.ceil_div(interval.days)
    }
  }
}

fn steady(waits: [u8], usual: u8) -> List<Interval> {
  waits.map(wait => Interval { days: 1 + Int(wait), used: usual * (1 + Int(wait)) })
}

fn weight_in(piece: Piece, curve: Curve) -> Int {
  curve.seasons?.weight_of(piece.from, piece.segment.days) else piece.segment.days
}

// Finds an odd interval as NOTES.md words the rule.
fn is_plainly_odd(at: Int, curve: Curve) -> Bool {
  piece = curve.pieces[at]
  if curve.seasons is not none and piece.source == :measured and piece.segment.used == 0 {
    return true
  }

  for first in max(at - 35, 0)..=at {
    for last in at..min(at + 35, curve.pieces.size) {
      if is_odd_run(curve.pieces[first..last + 1], curve) { return true }
    }
  }

  false
}

fn is_odd_run(run: [Piece], curve: Curve) -> Bool {
  (from, to) = (run[0].from, run[run.size - 1].to())
  if to - from > 35 or run.any(piece => piece.source != :measured) { return false }

  // Each pair has two levels, over a common denominator.
  pairs = curve.pieces
    .filter(other => other.source == :measured and (other.to() == from or other.from == to))
    .flat_map(
      other => run.map(
        piece => (
          i128(piece.segment.used) * weight_in(other, curve),
          i128(other.segment.used) * weight_in(piece, curve),
        )
      )
    )

  not pairs.is_empty()
    and (pairs.all(((own, other)) => 3 * own < other)
      or pairs.all(((own, other)) => own > 3 * other))
}

fn expect_odd_intervals_cut_out(history: [Reading]) {
  found = sift(history)
  curve = fit(found) catch _ { return }
  var rest = List<Interval>(), shaped = List<Segment>()
  for at, interval in intervals_between(found.anchors) {
    segment = curve.pieces[at].segment
    if is_plainly_odd(at, curve) {
      expect segment.start_pace == even_pace and segment.end_pace == even_pace
    } else {
      rest.push(interval)
      shaped.push(segment)
    }
  }

  expect shaped == smooth(rest)
  pending = estimated_intervals(found.anchors[found.anchors.size - 1], found.pending)
  expect curve.pieces.last_items(pending.size).map(piece => piece.segment)
    == smooth(pending, shaped)
}

test "odd intervals have an even pace, and the rest is shaped without them" (
  visits: List<Visit>,
  pending: u8,
) {
  history = readings_in(live(visits))
  expect_odd_intervals_cut_out(List.filled_by(history.size, at => Reading {
    ..history[at],
    kind: if at >= history.size - pending % 4 { :estimated } else { history[at].kind },
  }))
}

type Brief = Int where 1 <= it <= 12
type Power = Int where 0 <= it <= 4

test "runs of odd intervals are found among many brief ones" (drawn: List<(Brief, Power, Bool)>) {
  // Some daily uses are just three times others, and some are a little more or less.
  history = history_by_periods(drawn.size, (at, _) => {
    (days, power, is_less) = drawn[at]
    Period { days, used: days * 3.pow(power) - if is_less { 1 } else { 0 } }
  })

  expect_odd_intervals_cut_out(history)
}

test "odd intervals are cut out among unread meters and huge readings too" (rows: List<WildRow>) {
  expect_odd_intervals_cut_out(wild_history(rows))
}

test "with any figures, actual use is kept and settled estimates change nothing" (
  visits: List<Visit>,
  figures: [Figure; 12],
) {
  (life, seasons) = (live(visits), any_seasons(figures))
  actual = life.filter(entry => entry.reading.kind != :estimated)
  curve = curve_through(readings_in(life), seasons)
  expect curve.totals.is_sorted()
  for entry in actual { expect curve.total_before(entry.reading.day) == entry.truth }
  expect curve == curve_through(readings_in(actual), seasons)
}

// One visit to a house that keeps to one level. It's `replaced` by a meter that starts at 7.
data LevelVisit { wait: u8, kind: Kind, replaced: Bool }

// `use_of` gives the use of some days. Every estimate is far out, but for those that stay pending.
fn level_history(
  visits: [LevelVisit],
  first_day: DayNumber,
  next_day: fn(DayNumber, Int) -> DayNumber,
  use_of: fn(DayNumber, Int) -> Int,
) -> List<Reading> {
  // An unread meter needs a measured interval, which can come anywhere.
  all = visits[..visits.size / 2]
    + List.filled(2, LevelVisit { wait: 0, kind: :actual, replaced: false })
    + visits[visits.size / 2..]
  var history: List<Reading> = history_by_periods(all.size, (at, from) => {
    days = next_day(from, all[at].wait) - from
    new_meter: Units? = if all[at].replaced { 7 } else { none }
    Period { days, used: use_of(from, days), kind: all[at].kind, new_meter }
  }, first_day)

  for at, visit in all {
    is_settled = all[at..].any(later => later.kind != :estimated or later.replaced)
    if visit.kind == :estimated and is_settled { history[at + 1].value /= 3 }
  }

  history
}

test "months in proportion to their weights come back exactly, however they're read" (
  visits: List<LevelVisit>,
  figures: [Figure; 12],
  level: u8,
) {
  // More visits than this could take the dial past its twelve digits.
  seasons = any_seasons(figures)
  history = level_history(
    visits.first_items(30),
    day("2023-11-01"),
    (from, wait) => (date_of(from).plus_months(1 + wait % 40) else panic("too late")).day_number(),
    (from, days) => months_in(from, from + days).sum(month => level * true_use(month, seasons)),
  )

  curve = curve_through(history, seasons)
  for month in months_in(curve.first_day, curve.end_day()) {
    expect use_in(month, curve) == level * true_use(month, seasons)
  }
}

fn months_in(from: DayNumber, to: DayNumber) -> List<time.YearMonth> {
  date_of(from).year_month().through(date_of(to - 1).year_month())
}

fn use_in(month: time.YearMonth, curve: Curve) -> Int {
  curve.use_between(month.first_day().day_number(), month.last_day().day_number() + 1)
}

fn true_use(month: time.YearMonth, seasons: Seasons) -> Int {
  seasons.figures()[month.month - 1] * if month.last_day().day == 29 { 29 } else { 28 }
}

test "if all the intervals have one level, every day has it" (visits: List<LevelVisit>) {
  // With these figures, a year's weights fit on a dial.
  seasons = each(gas(), Seasons.new([1, 300, 1, 1, 300, 300, 1, 2, 300, 1, 1, 1]))
  history = level_history(
    visits.first_items(50),
    day("2023-11-19"),
    (from, wait) => from + 1 + wait,
    (from, days) => seasons.weight_of(from, days),
  )

  curve = curve_through(history, seasons)
  for today in curve.first_day..curve.end_day() {
    expect curve.use_between(today, today + 1) == seasons.weight_on(today)
  }
}

test "with seasons, intervals with no use change no other day, however long they are" (
  drawn: List<(u8, Bool)>,
  pending: u8,
) {
  // The house keeps to one level whenever it uses anything, and its pending estimates are right.
  seasons = each(gas(), Seasons.new([170, 150, 130, 80, 40, 1, 1, 1, 30, 80, 120, 160]))
  settled = drawn.first_items(50) + [(pending, each(true, false))]
  waits = settled + List.filled(pending % 3, (pending, false))
  history = history_by_periods(waits.size, (at, from) => {
    (days, is_empty) = (1 + Int(waits[at].0), waits[at].1)
    Period { days, used: if is_empty { 0 } else { seasons.weight_of(from, days) } }
  }, pending: pending % 3)

  curve = curve_through(history, seasons)
  for at, (_, is_empty) in waits {
    for today in history[at].day..history[at + 1].day {
      expect curve.use_between(today, today + 1)
        == if is_empty { 0 } else { seasons.weight_on(today) }
    }
  }
}

// Returns three years of a gas house's months, with 15 a day for hot water, and its quarterly
// readings. The last `pending` of those are estimates, and happen to be right.
fn hot_water_house(first_month: time.Month, pending: Int) -> (List<Int>, Curve) {
  first = time.Date { year: 2025, month: first_month, day: 1 }
  months = first.year_month().through(time.YearMonth { year: 2028, month: first.month })
  uses =
    months[..36].map(month => 10 * gas().figures()[month.month - 1] + 15 * month.last_day().day)
  firsts = months.map(month => month.first_day().day_number())
  history = history_by_periods(
    12,
    (at, from) => Period { days: firsts[3 * at + 3] - from, used: uses[3 * at..3 * at + 3].sum() },
    firsts[0],
    pending,
  )

  (uses, curve_through(history, gas()))
}

test "the readings still shape the curve, if the figures leave out the hot water" {
  // The house in NOTES.md may be read from any month.
  (uses, curve) = hot_water_house(each(1..=12), pending: 0)
  found = months_in(curve.first_day, curve.end_day()).map(month => use_in(month, curve))
  expect 20 * List.filled_by(36, at => (found[at] - uses[at]).abs()).sum() < uses.sum()
}

test "a summer's high level doesn't make the curve step down to a winter's estimate" {
  (_, curve) = hot_water_house(each(1..=12), pending: 1)
  (measured, estimated) = (curve.pieces[10].segment, curve.pieces[11].segment)
  start_level =
    F64(estimated.start_pace * estimated.used) / F64(even_pace * weight_in(curve.pieces[11], curve))
  expect (start_level / measured.end_level() - 1.0).abs() < 0.001
}

test "with seasons, the daily use doesn't step at a reading or at the last actual one" (
  drawn: List<(u8, u8)>,
  pending: u8,
) {
  // The levels differ by under three times, so no interval is odd or out of reach.
  seasons = gas()
  waits = drawn + [(60, 0)]
  history = history_by_periods(waits.size, (at, from) => {
    (days, level) = (60 + Int(waits[at].0), 400 + Int(waits[at].1))
    Period { days, used: seasons.weight_of(from, days) / 1_000_000 * level }
  }, pending: min(pending % 3, drawn.size))

  curve = curve_through(history, seasons)
  for reading in history[1..history.size - 1] {
    levels = List.filled_by(6, at => {
      today = reading.day - 3 + at
      F64(curve.use_between(today, today + 1)) / F64(seasons.weight_on(today))
    })

    // Each side's level is carried on to the reading in a straight line.
    (before, after) = (1.5 * levels[2] - 0.5 * levels[1], 1.5 * levels[3] - 0.5 * levels[4])
    expect (before - after).abs() < 0.01 * before
  }
}

test "if the intervals' levels are close, so is the level at a reading on a light day" (
  start: u8,
  drawn: List<(u8, u8)>,
) {
  // The second house uses next to nothing in summer.
  seasons = each(gas(), Seasons.new([170, 150, 130, 80, 20, 1, 1, 1, 10, 80, 120, 160]))
  waits = drawn.first_items(20) + [(90, 0)]
  history = history_by_periods(waits.size, (at, from) => {
    (days, level) = (1 + Int(waits[at].0), 1275 + Int(waits[at].1))
    Period { days, used: seasons.weight_of(from, days) * level / 1275 }
  }, first_day: start)

  // The levels are from 1 to 1.2, and may be passed by under a tenth.
  for piece in curve_through(history, seasons).pieces {
    for pace in [piece.segment.start_pace, piece.segment.end_pace] {
      expect 0.9 < piece.segment.average_level() * F64(pace) / F64(even_pace) < 1.32
    }
  }
}

test "a light month that's filled in with nothing doesn't drag down the days beside it" {
  seasons = Seasons.new([310, 280, 310, 1, 310, 300, 310, 310, 300, 310, 300, 310])
  curve = curve_of(
    [
      "2025-01-01,0,actual",
      "2025-04-01,90,actual",
      "2025-05-01,95,estimated,0",
      "2025-07-01,61,{each("actual", "estimated")}",
    ],
    seasons,
  )
  firsts = List.filled_by(7, at => day("2025-0{at + 1}-01"))
  expect List.filled_by(6, at => curve.use_between(firsts[at], firsts[at + 1]))
    == [31, 28, 31, 0, 31, 30]
}

test "with any figures, odd and filled days go by weight alone, and have no say in the rest" (
  rows: List<WildRow>,
  figures: [Figure; 12],
) {
  (found, seasons) = (sift(wild_history(rows)), any_seasons(figures))
  curve = fit(found, seasons) catch _ { return }
  var rest = List<Interval>(), shaped = List<Segment>()
  for at, interval in intervals_between(found.anchors, seasons) {
    piece = curve.pieces[at]
    if piece.source == :measured and not is_plainly_odd(at, curve) {
      rest.push(interval)
      shaped.push(piece.segment)
      continue
    }

    whole = seasons.weight_of(piece.from, interval.days)
    for today in piece.from..piece.to() {
      share = i128(interval.used) * seasons.weight_on(today)
      expect (i128(curve.use_between(today, today + 1)) * whole - share).abs() < whole
    }
  }

  expect shaped == smooth(rest)
}
