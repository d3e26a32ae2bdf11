import math { tau }
import server/scenarios
import ./bills { bills_for }
import ./command { expect_months }
import ./guarantees { curve_through }
import ./helpers { Visit, day, history_of, live, readings_in }
import ./readings { Reading }

pub fn months_for(history: [Reading]) -> List<Month> {
  months_of(curve_through(history), bills_for(history), history[0].day)
}

test "steady use gives months in proportion to their days, however the visits fell" {
  months = months_for(history_of([
    "2023-12-22,0,actual",
    "2024-01-31,400,actual",
    "2024-03-02,710,actual",
    "2024-04-01,1010,actual",
  ]))
  expect months.map(month => ("{month.name}", month.used, month.covered_days, month.billed())) == [
    ("2023-12", 100, 10, 0),
    ("2024-01", 310, 31, 400),
    ("2024-02", 290, 29, 0),
    ("2024-03", 310, 31, 610),
  ]
}

test "days that no meter measured are counted" {
  months = months_for(history_of([
    "2026-01-01,0,estimated",
    "2026-02-11,400,actual",
    "2026-03-11,680,actual",
    "2026-03-21,780,estimated",
  ]))
  expect months.map(month => (month.covered_days, month.unmeasured_days))
    == [(0, 0), (18, 0), (20, 10)]
}

test "the calendar's first and last months work" {
  expect months_for(history_of(["0000-01-01,0,actual", "0000-01-02,5,actual"]))[0].used == 5
  expect months_for(history_of(["9999-12-30,0,actual", "9999-12-31,5,actual"]))[0].used == 5
}

test "the months match a tally of each day and each bill" (visits: List<Visit>) {
  history = readings_in(live(visits))
  curve = curve_through(history)
  var used = Map<Text, Int>(), billed = Map<Text, Int>()
  for at in 1..curve.totals.size {
    name = "{date_of(curve.first_day + at - 1)}"
    used.get_or_insert(name[..7], 0) += curve.totals[at] - curve.totals[at - 1]
    billed.get_or_insert(name[..7], 0) += 0
  }

  for bill in bills_for(history) {
    name = "{date_of(bill.end.day - 1)}"
    billed.get_or_insert(name[..7], 0) += bill.amount
  }

  months = months_for(history)
  expect Map.of(months, month => ("{month.name}", month.used)) == used
  expect Map.of(months, month => ("{month.name}", month.billed())) == billed
}

// The dial of a house that uses 160 units a day in midwinter and 40 in midsummer.
fn seasonal_dial(elapsed: Int) -> Int {
  total = 100.0 * F64(elapsed) + 60.0 * 365.0 / tau * (tau * F64(elapsed) / 365.0).sin()
  total.round().to_int() else panic("it's small")
}

// Spreading each interval evenly over its days would miss by more than 10%.
test "scattered readings of a seasonal house give its real months to within 2%" {
  start = day("2025-01-01")
  history = [0, 41, 66, 133, 150, 197, 262, 290, 331, 365].map(elapsed => Reading {
    day: start + elapsed,
    kind: :actual,
    value: seasonal_dial(elapsed),
  })

  for month in months_for(history) {
    truth = seasonal_dial(month.to - start) - seasonal_dial(month.from - start)
    expect (month.used - truth).abs() * 50 <= truth
  }
}

test "a change from quarterly to monthly bills bends no month" with scenarios {
  expect_months(
    "",
    [
      "2025-01-01,0,actual",
      "2025-04-01,900,actual",
      "2025-07-01,1810,actual",
      "2025-10-01,2730,actual",
      "2025-11-01,3040,actual",
      "2025-12-01,3340,actual",
      "2026-01-01,3650,actual",
      "2026-02-01,3960,actual",
      "2026-04-01,4550,actual",
      "2026-05-01,4850,actual",
      "2026-06-01,5160,actual",
    ],
    [
      "2025-01,310,0,0,31,0",
      "2025-02,280,0,0,28,0",
      "2025-03,310,900,1,31,0",
      "2025-04,300,0,0,30,0",
      "2025-05,310,0,0,31,0",
      "2025-06,300,910,1,30,0",
      "2025-07,310,0,0,31,0",
      "2025-08,310,0,0,31,0",
      "2025-09,300,920,1,30,0",
      "2025-10,310,310,1,31,0",
      "2025-11,300,300,1,30,0",
      "2025-12,310,310,1,31,0",
      "2026-01,310,310,1,31,0",
      "2026-02,280,0,0,28,0",
      "2026-03,310,590,1,31,0",
      "2026-04,300,300,1,30,0",
      "2026-05,310,310,1,31,0",
    ],
  )
}

test "a catch-up bill of one day is in its month's sum" with scenarios {
  expect_months(
    "",
    [
      "2026-01-01,0,actual",
      "2026-02-01,310,actual",
      "2026-03-01,450,estimated",
      "2026-04-01,600,estimated",
      "2026-04-02,910,actual,0",
      "2026-05-01,290,actual",
      "2026-06-01,600,actual",
    ],
    [
      "2026-01,310,310,1,31,0",
      "2026-02,280,140,1,28,0",
      "2026-03,310,150,1,31,0",
      "2026-04,300,600,2,30,0",
      "2026-05,310,310,1,31,0",
    ],
  )
}
