import server/scenarios
import ./command { expect_months, expect_refusal }
import ./guarantees { curve_through }
import ./helpers { Visit, curve_of, gas_figures, live, readings_in }
import ./readings { Kind }

test "estimates carry the curve on until an actual reading comes" {
  curve = curve_of(["2026-01-01,0,actual", "2026-01-03,20,actual", "2026-01-06,98,estimated"])
  expect curve.totals == [0, 10, 20, 37, 65, 98]
  expect curve.pieces.map(piece => piece.source) == [:measured, :estimated]
}

test "a lower estimate withdraws higher ones, and never takes back measured use" {
  expect curve_of([
    "2026-01-01,0,actual", "2026-01-02,90,estimated", "2026-01-04,30,estimated",
  ]).totals == [0, 10, 20, 30]
  expect curve_of(["2026-01-01,0,actual", "2026-01-02,9,actual", "2026-01-04,5,estimated"]).totals
    == [0, 9, 9, 9]
}

test "pending estimates end at the latest one" (visits: List<Visit>, estimates: List<u32>) {
  var history = readings_in(live(visits))
  settled = curve_through(history)
  last = history[history.size - 1]
  for at, drawn in estimates {
    value = max(Int(drawn), last.value.ceil_div(2))
    history.push(Reading { day: last.day + 9 * (at + 1), kind: :estimated, value })
  }

  curve = curve_through(history)
  latest = history[history.size - 1]
  expect curve.totals[..settled.totals.size] == settled.totals[..]
  expect curve.end_day() == latest.day
  expect curve.use_between(last.day, latest.day) == max(latest.value - last.value, 0)
}

test "just the pending estimates under half the last reading are refused" (
  dial: u32,
  new_meter: u32?,
  estimates: List<u32>,
) {
  kind = if new_meter is none { Kind.actual } else { each(Kind.all) }
  var history: List<Reading> = [
    Reading { day: 0, kind: :actual, value: 0 },
    Reading { day: 30, kind: :actual, value: dial },
    Reading { day: 60, kind, value: dial, new_meter: new_meter.map(start => Int(start)) },
  ]
  opening = Int(new_meter else dial)
  for at, value in estimates.map(drawn => Int(drawn)) + [opening / 2 + each(0, 1)] {
    history.push(Reading { day: 90 + at, kind: :estimated, value })
  }

  too_low = history[3..].first_where(estimate => 2 * estimate.value < opening)
  _ = curve_through(history + [Reading { day: 9000, kind: :actual, value: opening }])
  _ = curve_through(history) catch e {
    expect too_low is some(estimate) and e.message.contains(" on {date_of(estimate.day)} is under")
    return
  }

  expect too_low is none
}

test "a pending estimate follows the seasons" with scenarios {
  expect_months(
    "--seasons {gas_figures}",
    [
      "2025-01-01,0,actual",
      "2025-07-01,5830,actual",
      "2026-01-01,10000,estimated",
    ],
    [
      "2025-01,1700,0,0,31,0",
      "2025-02,1500,0,0,28,0",
      "2025-03,1300,0,0,31,0",
      "2025-04,800,0,0,30,0",
      "2025-05,400,0,0,31,0",
      "2025-06,130,5830,1,30,0",
      "2025-07,130,0,0,31,31",
      "2025-08,140,0,0,31,31",
      "2025-09,300,0,0,30,30",
      "2025-10,800,0,0,31,31",
      "2025-11,1200,0,0,30,30",
      "2025-12,1600,4170,1,31,31",
    ],
  )
}

test "a very low estimate is refused, with a mention of --digits" with scenarios {
  rows = ["2026-01-01,99600,actual", "2026-02-01,99900,actual", "2026-03-01,250,estimated"]
  message = "the estimate of 250 on 2026-03-01 is under half the 99900 that was read on "
    + "2026-02-01; a dial that rolled over needs the extra digit, or --digits"
  expect_refusal("--format {each("svg", "months", "days")}", rows, message)
}

test "a very low estimate is accepted once an actual reading settles it" with scenarios {
  expect_months(
    "",
    [
      "2026-01-01,1000,actual",
      "2026-02-01,1310,actual",
      "2026-03-01,100,estimated",
      "2026-04-01,1900,actual",
    ],
    [
      "2026-01,310,310,1,31,0",
      "2026-02,280,-1210,1,28,0",
      "2026-03,310,1800,1,31,0",
    ],
  )
}

test "a low estimate that's no rollover is still refused" with scenarios {
  rows = ["2025-02-01,4000,actual", "2025-03-01,0100,estimated"]
  message = "the estimate of 100 on 2025-03-01 is under half the 4000 that was read on 2025-02-01"
  expect_refusal("--digits 4", rows, message)
}

test "a low estimate is judged with its turns added" with scenarios {
  expect_months(
    "--digits 4",
    ["2025-01-01,9900,actual", "2025-02-01,3000,actual", "2025-03-01,0100,estimated"],
    ["2025-01,3100,3100,1,31,0", "2025-02,0,-2900,1,28,28"],
  )
}

test "an estimate that steps back too far is refused, with the numbers in the file" with scenarios {
  rows = ["2025-01-01,0050,actual", "2025-02-01,9990,estimated", "2025-03-01,5024,estimated"]
  message = "the estimate of 5024 on 2025-03-01 is under half the 50 that was read on 2025-01-01, "
    + "with their turns added"
  expect_refusal("--digits 4", rows, message)
}

test "a low estimate is named before a meter that can't be filled in, only if it has turns"
    with scenarios {
  unread: List<Str> = ["2025-01-01,0,actual", "2025-02-01,100,estimated,50"]
  expect_refusal(
    "--digits 4",
    unread + ["2025-03-01,10,estimated"],
    "the meter that was taken out on 2025-02-01 wasn't read, and no meter has two actual readings "
      + "to go by",
  )
  expect_refusal(
    "--digits 4",
    unread + ["2025-03-01,9990,estimated", "2025-04-01,5024,estimated"],
    "the estimate of 5024 on 2025-04-01 is under half the 50 that was read on 2025-02-01, "
      + "with their turns added",
  )
}

test "an estimate that's withdrawn is still billed, and then given back" with scenarios {
  expect_months(
    "",
    [
      "2025-01-01,0,actual",
      "2025-02-01,310,actual",
      "2025-03-01,1200,estimated",
      "2025-04-01,900,estimated",
    ],
    [
      "2025-01,310,310,1,31,0",
      "2025-02,280,890,1,28,28",
      "2025-03,310,-300,1,31,31",
    ],
  )
}
