import ./guarantees { curve_through }
import ./helpers { Visit, curve_of, history_of, live, readings_in }
import ./readings { Kind }

test "estimates carry the curve on until an actual reading comes" {
  curve = curve_of(["2026-01-01,0,actual", "2026-01-03,20,actual", "2026-01-06,98,estimated"])
  expect curve.totals == [0, 10, 20, 37, 65, 98]
  expect curve.pieces.map(piece => piece.source) == [:measured, :estimated]
}

test "a lower estimate withdraws higher ones, and never takes back measured use" {
  expect curve_of([
    "2026-01-01,0,actual", "2026-01-02,90,estimated", "2026-01-04,30,estimated",
  ]).totals == [0, 10, 20, 30]
  expect curve_of(["2026-01-01,0,actual", "2026-01-02,9,actual", "2026-01-04,5,estimated"]).totals
    == [0, 9, 9, 9]
}

test "pending estimates end at the latest one" (visits: List<Visit>, estimates: List<u32>) {
  var history = readings_in(live(visits))
  settled = curve_through(history)
  last = history[history.size - 1]
  for at, drawn in estimates {
    value = max(Int(drawn), last.value.ceil_div(2))
    history.push(Reading { day: last.day + 9 * (at + 1), kind: :estimated, value })
  }

  curve = curve_through(history)
  latest = history[history.size - 1]
  expect curve.totals[..settled.totals.size] == settled.totals[..]
  expect curve.end_day() == latest.day
  expect curve.use_between(last.day, latest.day) == max(latest.value - last.value, 0)
}

test "just the pending estimates under half the last reading are refused" (
  dial: u32,
  new_meter: u32?,
  estimates: List<u32>,
) {
  kind = if new_meter is none { Kind.actual } else { each(Kind.all) }
  var history: List<Reading> = [
    Reading { day: 0, kind: :actual, value: 0 },
    Reading { day: 30, kind: :actual, value: dial },
    Reading { day: 60, kind, value: dial, new_meter: new_meter.map(start => Int(start)) },
  ]
  opening = Int(new_meter else dial)
  for at, value in estimates.map(drawn => Int(drawn)) + [opening / 2 + each(0, 1)] {
    history.push(Reading { day: 90 + at, kind: :estimated, value })
  }

  too_low = history[3..].first_where(estimate => 2 * estimate.value < opening)
  _ = curve_through(history + [Reading { day: 9000, kind: :actual, value: opening }])
  _ = curve_through(history) catch e {
    expect too_low is some(estimate) and e.message.contains(" on {date_of(estimate.day)} is under")
    return
  }

  expect too_low is none
}

test "a low estimate is named before an unread meter that can't be filled in, if it has turns" {
  (opening, named) = each((9000, "wasn't read"), (11_000, "with their turns added"))
  history = history_of([
    "2025-01-01,0,actual",
    "2025-02-01,100,estimated,{opening}",
    "2025-03-01,100,estimated",
  ])
  _ = curve_through(history, digits: 4) catch e {
    expect e.message.contains(named)
    return
  }

  expect false
}
