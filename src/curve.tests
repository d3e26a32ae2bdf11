import ./evidence { sift }
import ./helpers { OddRow, Visit, curve_of, day, live, odd_history, readings_in }
import ./readings { Kind, Reading, date_of }
import ./segment { even_pace }
import ./smoothing { Interval }

fn refusal(rows: [Str]) -> Text {
  _ = curve_of(rows) catch e { return e.message }
  "accepted"
}

test "steady use gives the same amount each day" {
  curve = curve_of(["2026-01-01,100,actual", "2026-01-03,120,actual", "2026-01-06,150,actual"])
  expect curve.first_day == day("2026-01-01") and curve.end_day() == day("2026-01-06")
  expect curve.totals == [0, 10, 20, 30, 40, 50]
}

test "what was really used between any two actual readings is kept" (visits: List<Visit>) {
  life = live(visits)
  curve = fit(sift(readings_in(life)))
  expect curve.totals.is_sorted()
  for entry in life {
    if entry.reading.kind != :estimated {
      expect curve.total_before(entry.reading.day) == entry.truth
    }
  }
}

test "estimates before an actual reading change nothing" (visits: List<Visit>) {
  history = readings_in(live(visits))
  expect fit(sift(history)) == fit(sift(history.filter(reading => reading.kind != :estimated)))
}

test "a meter that runs backward is refused" {
  expect refusal(["2026-01-01,100,actual", "2026-02-01,50,estimated", "2026-03-01,99,actual"])
    == "the meter falls from 100 on 2026-01-01 to 99 on 2026-03-01 "
      + "(if it was replaced, say so with new_meter)"
}

test "too few readings are refused" {
  too_few = "a chart needs an actual reading, and another reading after it"
  expect refusal([]) == too_few
  expect refusal(["2026-01-01,0,estimated", "2026-02-01,9,{each("actual", "estimated")}"])
    == too_few
}

test "replaced meters give the same curve as one meter that stayed" (visits: List<Visit>) {
  unreplaced = visits.map(visit => Visit {
    ..visit,
    kind: if visit.kind == :replaced { :actual } else { visit.kind },
  })

  expect fit(sift(readings_in(live(visits)))) == fit(sift(readings_in(live(unreplaced))))
}

test "a new meter may start lower or higher than the old one" {
  start = each(0, 120, 70_000)
  curve = curve_of([
    "2026-01-01,100,actual",
    "2026-01-03,120,{each("replaced", "actual")},{start}",
    "2026-01-05,{start + 20},actual",
  ])
  expect curve.totals == [0, 10, 20, 30, 40]
}

test "unread meters are filled in from both sides, whatever their closing estimates" {
  curve = curve_of([
    "2026-01-01,0,actual",
    "2026-01-11,100,actual",
    "2026-01-21,{each(0, 250, 99_999)},estimated,5000",
    "2026-01-26,{each(0, 99_999)},estimated,7",
    "2026-02-05,307,actual",
    "2026-02-07,0,estimated,0",
  ])
  expect curve.pieces.map(piece => (piece.segment.used, piece.source))
    == [(100, :measured), (200, :filled), (100, :filled), (300, :measured), (60, :filled)]
}

test "an unread first meter is filled in from the next one" {
  curve = curve_of(["2026-01-01,0,actual", "2026-01-03,999,estimated,0", "2026-01-04,7,actual"])
  expect curve.totals == [0, 7, 14, 21]
}

test "an unread meter that can't be filled in is refused" {
  expect refusal(["2026-01-01,0,actual", "2026-01-03,999,estimated,0"])
    .ends_with("on 2026-01-03 wasn't read, and no meter has two actual readings to go by")
  expect refusal([
    "2026-01-01,0,actual", "2026-01-02,999999999999,actual", "2026-01-04,0,estimated,0",
  ]).ends_with("its likely use is more than a meter can show")
}

test "estimates carry the curve on until an actual reading comes" {
  curve = curve_of(["2026-01-01,0,actual", "2026-01-03,20,actual", "2026-01-06,98,estimated"])
  expect curve.totals == [0, 10, 20, 37, 65, 98]
  expect curve.pieces.map(piece => piece.source) == [:measured, :estimated]
}

test "a lower estimate withdraws higher ones, and never takes back measured use" {
  expect curve_of([
    "2026-01-01,0,actual", "2026-01-02,90,estimated", "2026-01-04,30,estimated",
  ]).totals == [0, 10, 20, 30]
  expect curve_of(["2026-01-01,0,actual", "2026-01-02,9,actual", "2026-01-04,5,estimated"]).totals
    == [0, 9, 9, 9]
}

test "pending estimates end at the latest one" (visits: List<Visit>, estimates: List<u32>) {
  var history = readings_in(live(visits))
  settled = fit(sift(history))
  last = history[history.size - 1]
  for at, drawn in estimates {
    value = max(Int(drawn), last.value.ceil_div(2))
    history.push(Reading { day: last.day + 9 * (at + 1), kind: :estimated, value })
  }

  curve = fit(sift(history))
  latest = history[history.size - 1]
  expect curve.totals[..settled.totals.size] == settled.totals[..]
  expect curve.end_day() == latest.day
  expect curve.use_between(last.day, latest.day) == max(latest.value - last.value, 0)
}

test "just the pending estimates under half the last reading are refused" (
  dial: u32,
  new_meter: u32?,
  estimates: List<u32>,
) {
  kind = if new_meter is none { Kind.actual } else { each(Kind.all) }
  var history: List<Reading> = [
    Reading { day: 0, kind: :actual, value: 0 },
    Reading { day: 30, kind: :actual, value: dial },
    Reading { day: 60, kind, value: dial, new_meter: new_meter.map(start => Int(start)) },
  ]
  opening = Int(new_meter else dial)
  for at, value in estimates.map(drawn => Int(drawn)) + [opening / 2 + each(0, 1)] {
    history.push(Reading { day: 90 + at, kind: :estimated, value })
  }

  too_low = history[3..].first_where(estimate => 2 * estimate.value < opening)
  _ = fit(sift(history + [Reading { day: 9000, kind: :actual, value: opening }]))
  _ = fit(sift(history)) catch e {
    expect too_low is some(estimate) and e.message.contains(" on {date_of(estimate.day)} is under")
    return
  }

  expect too_low is none
}

type OddDays = Int where 1 <= it <= 35

// A house uses `usual` units a day, except in one interval, with or without a replacement at each
// end of it. The last few readings after that are estimates, and happen to be right.
test "in a steady house, one odd interval changes no day outside it" (
  before: List<u8>,
  after: List<u8>,
  usual: u8,
  odd_days: OddDays,
  drawn_use: u16,
  estimates: u8,
) {
  usual_use = Int(usual) * odd_days
  odd_use = if each(true, false) and usual > 0 {
    drawn_use % usual_use.ceil_div(3)
  } else {
    3 * usual_use + 1 + drawn_use
  }

  waits = before.map(wait => 1 + Int(wait)) + [Int(odd_days)] + after.map(wait => 1 + Int(wait))
  replaced_at = before.size + each(-1, 0, waits.size)

  // An odd interval needs a measured neighbor.
  last_actual = max(waits.size - 1 - estimates % 4, max(before.size, 1))
  var history: List<Reading> = [Reading { day: 0, kind: :actual, value: 0 }]
  for at, wait in waits {
    history.push(Reading {
      day: history[at].day + wait,
      kind: if at > last_actual { :estimated } else { :actual },
      value: history[at].opening() + if at == before.size { odd_use } else { usual * wait },
      new_meter: if at == replaced_at { 7 } else { none },
    })
  }

  curve = fit(sift(history))
  odd_from = history[before.size].day
  for today in 0..curve.end_day() {
    used = curve.use_between(today, today + 1)
    if odd_from <= today < odd_from + odd_days {
      expect odd_use / odd_days <= used <= odd_use.ceil_div(odd_days)
    } else {
      expect used == usual
    }
  }
}

// Finds an odd interval as NOTES.md words the rule.
fn is_plainly_odd(piece: Piece, curve: Curve) -> Bool {
  // Each pair has the two daily uses, over a common denominator.
  pairs = curve.pieces
    .filter(other => other.source == :measured)
    .filter(other => other.to() == piece.from or other.from == piece.to())
    .map(
      other => (
        i128(piece.segment.used) * other.segment.days,
        i128(other.segment.used) * piece.segment.days,
      )
    )

  piece.source == :measured
    and piece.segment.days <= 35
    and not pairs.is_empty()
    and (pairs.all(((own, other)) => 3 * own < other)
      or pairs.all(((own, other)) => own > 3 * other))
}

fn expect_odd_intervals_cut_out(history: [Reading]) {
  found = sift(history)
  curve = fit(found) catch _ { return }
  var rest = List<Interval>(), shaped = List<Segment>()
  for at, interval in intervals_between(found.anchors) {
    segment = curve.pieces[at].segment
    if is_plainly_odd(curve.pieces[at], curve) {
      expect segment.start_pace == even_pace and segment.end_pace == even_pace
    } else {
      rest.push(interval)
      shaped.push(segment)
    }
  }

  expect shaped == smooth(rest)
  pending = estimated_intervals(found.anchors[found.anchors.size - 1], found.pending)
  expect curve.pieces.last_items(pending.size).map(piece => piece.segment)
    == smooth(pending, shaped)
}

test "odd intervals are level, and the rest is shaped without them" (
  visits: List<Visit>,
  pending: u8,
) {
  history = readings_in(live(visits))
  expect_odd_intervals_cut_out(List.filled_by(history.size, at => Reading {
    ..history[at],
    kind: if at >= history.size - pending % 4 { :estimated } else { history[at].kind },
  }))
}

test "odd intervals are cut out among unread meters and huge readings too" (rows: List<OddRow>) {
  expect_odd_intervals_cut_out(odd_history(rows))
}
