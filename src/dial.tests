import server/scenarios
import ./command { expect_months, expect_refusal }
import ./evidence { sift }
import ./helpers { day, gas_figures }
import ./measuring { intervals_between }
import ./readings { Kind }
import ./report { Report }
import ./tables { days_csv, months_csv }

// Each row is a reading, then "e" if it's an estimate, then "/" and any new meter's first reading.
// They're a day apart, from 1 January 2026.
fn rows_of(rows: Str) -> History {
  var history = List<Reading>()
  for row in rows.words() {
    (reading, new_meter) = row.cut('/')
    history.push(Reading {
      day: day("2026-01-01") + history.size,
      kind: if reading.ends_with("e") { Kind.estimated } else { Kind.actual },
      value: number(reading.trim_suffix("e")),
      new_meter: new_meter.map(text => number(text)),
    })
  }

  history
}

fn number(text: Str) -> Units { text.to_int() else panic("not a number") }

fn expect_unrolled(shown: Str, longer: Str) { expect unroll(rows_of(shown), 4) == rows_of(longer) }

test "a fall is a rollover if it's under half a turn on past the top" {
  expect_unrolled("", "")
  expect_unrolled("9810 0090 0400", "9810 10090 10400")
  expect_unrolled("9999 0000 0000", "9999 10000 10000")
  expect_unrolled("1000 7000 1999", "1000 7000 11999")
  expect_unrolled("1000 7000 2000e", "1000 7000 2000e")
  expect_unrolled("9000 1000 9999 0000 6000 0500", "9000 11000 19999 20000 26000 30500")
}

test "estimates roll over too, wherever they are" {
  expect_unrolled("9900e 0100e 0200 0300", "9900e 10100e 10200 10300")
  expect_unrolled("9500 9750e 0020e 0400", "9500 9750e 10020e 10400")
  expect_unrolled("9500 9750e 0020e 0010e", "9500 9750e 10020e 10010e")
  expect_unrolled("9500 0020e/0 0300", "9500 10020e/0 300")
}

test "a new meter counts from its own first reading" {
  expect_unrolled("9900 0100/9950 0060 0100/7 0020", "9900 10100/9950 10060 10100/7 20")
  expect_unrolled("9800 9900/0 0060", "9800 9900/0 60")
}

test "a reading can't pass 12 digits with its turns added" {
  var shown = List<Reading>()
  for at in 0..2000 {
    shown.push(Reading { day: at, kind: :actual, value: at % 2 * 999_999_999 })
  }

  expect unroll(shown, 9)[1999].value == 999_999_999_999
  shown.push(Reading { day: 2000, kind: each(Kind.all), value: 0 })
  expect unroll(shown, 9) fails BadReadings {
    message: "the reading of 0 on 1975-06-24 would pass 12 digits with its turns added",
    may_be_rollover: false,
  }
}

test "nor can a new meter's first reading, with the turns that its steps back need" {
  var shown: List<Reading> = [Reading { day: 0, kind: :actual, value: 5, new_meter: 0 }]
  for at in 1..=2998 {
    value = [0, 900_000_000, 450_000_000][at % 3]
    shown.push(Reading { day: at, kind: :estimated, value })
  }

  expect unroll(copy shown[..2998], 9)[0].new_meter == 999_000_000_000
  expect unroll(shown, 9) fails BadReadings {
    message: "the reading of 0 on 1970-01-01 would pass 12 digits with its turns added",
    may_be_rollover: false,
  }
}

fn refusal(shown: Str) -> Text {
  _ = unroll(rows_of(shown), 4) catch e { return e.message }
  "accepted"
}

test "an estimate on the wrong side of the top adds no turn to the actual readings" {
  expect_unrolled("9800 0020e 9950 0100", "9800 10020e 9950 10100")
  expect_unrolled("9800 0020e 9950e 0100", "9800 10020e 9950e 10100")
  expect_unrolled("9900 0050 9990e 0300", "9900 10050 9990e 10300")
  expect_unrolled("0500e/9800 0020e 9950/3 0100", "500e/9800 10020e 9950/3 100")
}

test "wild estimates neither add a turn nor hide one" {
  expect_unrolled("1000 9000e 1310", "11000 9000e 11310")
  expect_unrolled("9000 0100e 9500", "9000 10100e 9500")
  expect_unrolled("9810 4900e 0090", "9810 14900e 10090")
}

test "steps of under half a turn are refused if they add up to a whole one" {
  expect_unrolled("1000 5000e 9000e 0999", "1000 5000e 9000e 10999")
  expect refusal("1000 5000e 9000e {each("1000", "1000/0", "1100e 1000", "3000e 4000")}")
    .contains("whole turn")

  // Without an actual reading at each end, no measured use is at stake.
  expect_unrolled("1000 5000e 9000e 3000e/0", "1000 5000e 9000e 13000e/0")
  expect_unrolled("1000e 5000e 9000e 3000", "1000e 5000e 9000e 13000")
}

test "an estimate may rise by over half a turn" {
  expect_unrolled("9000 1000 7000e 8000", "9000 11000 17000e 18000")
  expect_unrolled("9000 1000 7000e 0100e 9900", "9000 11000 17000e 20100e 19900")
  expect_unrolled("9000 1000 7000e 0500", "9000 11000 17000e 20500")
  expect_unrolled("9900 0050 7550e", "9900 10050 17550e")
}

test "to or from an estimate, a rise of over three quarters of a turn is a step back" {
  expect_unrolled("9900 0050 7551e", "9900 10050 7551e")
  expect_unrolled("0050e 7550 7600", "50e 7550 7600")
  expect_unrolled("0050e 7551 7600", "10050e 7551 7600")
  expect_unrolled("9800 0020e 9990e/0 0300", "9800 10020e 9990e/0 300")
  expect_unrolled("0050 9990", "50 9990")
  expect_unrolled("0500e/0050 9990", "500e/50 9990")
}

test "a meter that steps back starts with just the turns that keep it from going below zero" {
  expect_unrolled("0050 9990e 5000e 0010e 9000e", "20050 19990e 15000e 10010e 9000e")
  expect_unrolled("0500/0050 9990e/0020 0100", "500/10050 9990e/20 100")
}

test "each turn too many comes off the largest rise, or the latest of equals" {
  expect_unrolled("1000 8000e 1000e 7000e 1000", "11000 8000e 11000e 7000e 11000")
  expect_unrolled("1000 7000e 0000e 6000e 9000", "1000 7000e 10000e 6000e 9000")
  expect_unrolled("1000 6000e 9000e 2000", "11000 6000e 9000e 12000")
  expect refusal("1000 5999e 9000e 2000").contains("whole turn")
  expect refusal("1000 7000e 1000e 5000e 9000e 2000").contains("whole turn")
}

test "each turn too few goes on the largest fall, or the latest of equals" {
  expect_unrolled("9000 5000e 2000e 0100", "9000 15000e 12000e 10100")
  expect_unrolled("9000 5000e 1000e 0100", "9000 5000e 11000e 10100")
  expect_unrolled("1000 9000e 9500", "1000 9000e 9500")
  expect_unrolled("9000 5000e 1000e 9000e 4000e 0100", "9000 5000e 11000e 9000e 14000e 10100")
}

test "estimates can show that a long fall went round by the top" {
  expect_unrolled("6000 9000e 2000", "6000 9000e 12000")
  expect_unrolled("6000 9000e 8900e 1000e 5999", "6000 9000e 8900e 11000e 15999")
}

test "any other fall between actual readings is refused, with the numbers in the file" {
  expect refusal("9000 1000 7000 2000")
    .starts_with("the meter falls from 7000 on 2026-01-03 to 2000 on 2026-01-04 ")
  expect refusal("9000 1000 9900 {each("9950e", "0020e", "5000e")} 9850")
    .starts_with("the meter falls from 9900 on 2026-01-03 to 9850 on 2026-01-05 ")
  expect refusal("9900 0050 9990e 0040").starts_with("the meter falls from 50 on 2026-01-02 to 40 ")
}

type Shown3 = Int where 0 <= it <= 999
type UnderHalf = Int where 0 <= it <= 499
data Stretch { guesses: List<Shown3>, used: UnderHalf, new_meter: Shown3? }

test "no estimates change the use between actual readings" (
  start: Shown3,
  stretches: List<Stretch>,
) {
  first = Reading { day: 0, kind: :actual, value: start }
  var shown: List<Reading> = [first], longer: List<Reading> = [first]
  for stretch in stretches {
    for value in stretch.guesses {
      shown.push(Reading { day: shown.size, kind: :estimated, value })
    }

    value = longer[longer.size - 1].opening() + stretch.used
    new_meter = stretch.new_meter.map(opening => Int(opening))
    reading = Reading { day: shown.size, kind: :actual, value, new_meter }
    longer.push(reading)
    shown.push(Reading { ..reading, value: value % 1000 })
  }

  history = unroll(shown, 3) catch e {
    expect e.message.contains("whole turn")
    return
  }

  expect intervals_between(sift(history).anchors) == intervals_between(sift(longer).anchors)
}

type SmallStep = Int where -249 <= it <= 249
data Row { step: SmallStep, kind: Kind }
data Meter { start: Shown3, rows: List<Row> }

// Returns what longer dials would show. Each starts as low as it can without going below zero, plus
// `spare_turns`. A row is an estimate if it can't be an actual reading, under a turn above the
// last.
fn longer_dials(first_kind: Kind, meters: [Meter], spare_turns: Int) -> History {
  var history = List<Reading>()
  for meter in meters.filter(drawn => not drawn.rows.is_empty()) {
    var dial = Int(meter.start)
    for end in 1..=meter.rows.size {
      while dial + meter.rows[..end].sum(row => Int(row.step)) < 0 { dial += 1000 }
    }

    dial += 1000 * spare_turns
    var last_read: Int? = dial
    if edit history.last() is some(last) {
      last.new_meter = dial
    } else {
      history.push(Reading { day: 0, kind: first_kind, value: dial })
      if first_kind == :estimated { last_read = none }
    }

    for row in meter.rows {
      dial += row.step
      kind = if 0 <= dial - (last_read else dial) < 1000 { row.kind } else { Kind.estimated }
      history.push(Reading { day: 20 * history.size, kind, value: dial })
      if kind != :estimated { last_read = dial }
    }
  }

  history
}

fn on_three_digits(longer: [Reading]) -> History {
  longer.map(reading => Reading {
    ..reading,
    value: reading.value % 1000,
    new_meter: reading.new_meter.map(start => start % 1000),
  })
}

test "if every step is under a quarter turn, a rollover changes no day, month or bill" (
  first_kind: Kind,
  meters: List<Meter>,
) {
  longer = longer_dials(first_kind, meters, spare_turns: 0)
  shown = on_three_digits(longer)
  expect unroll(shown, 3) == longer

  // It doesn't matter how often the dials had rolled over before the file began.
  _ = Report.new(longer) catch _ { return }
  rolled = Report.new(shown, digits: 3)
  whole = Report.new(longer_dials(first_kind, meters, spare_turns: each(0, 7)))
  expect days_csv(rolled.curve) == days_csv(whole.curve)
  expect months_csv(rolled.months) == months_csv(whole.months)
  expect rolled.bills.map(bill => bill.amount) == whole.bills.map(bill => bill.amount)
}

type PlainStep = Int where -249 <= it <= 499

test "if the rows show every step, the turns are all counted or the file is refused" (
  start: Shown3,
  stretches: List<(List<PlainStep>, Bool)>,
) {
  var longer: List<Reading> = [Reading { day: 0, kind: :actual, value: 500_000 + start }]
  var lost: (Reading, Reading)? = none
  for (steps, is_replaced) in stretches.filter(drawn => drawn.0.sum(step => Int(step)) > 0) {
    first = longer[longer.size - 1]
    for step in steps {
      value = longer[longer.size - 1].opening() + step
      longer.push(Reading { day: longer.size, kind: :estimated, value })
    }

    edit last = longer[longer.size - 1]
    last.kind = if is_replaced { :replaced } else { :actual }
    if is_replaced { last.new_meter = 500_000 + start }
    if lost is none and last.value - first.opening() >= 1000 { lost = (first, last) }
  }

  history = unroll(on_three_digits(longer), 3) catch e {
    expect lost is some((first, last))
      and e.message.contains(
        "from {date_of(first.day)} to {date_of(last.day)} go round a whole turn"
      )
    return
  }

  expect steps_in(history) == steps_in(longer)
}

fn steps_in(history: [Reading]) -> List<Int> {
  List.filled_by(history.size - 1, at => history[at + 1].value - history[at].opening())
}

// Values are drawn close to eighths of a turn, so that steps tie, and fall on each side of a limit.
type Eighth = Int where 0 <= it <= 7
type Nudge = Int where 0 <= it <= 1
data RowInEighths { eighth: Eighth, nudge: Nudge, role: Eighth, new_meter: Eighth }

fn history_in_eighths(rows: [RowInEighths]) -> History {
  List.filled_by(rows.size, at => Reading {
    day: at,
    kind: if rows[at].role is 5 | 6 { :actual } else { :estimated },
    value: 125 * rows[at].eighth + rows[at].nudge,
    new_meter: if rows[at].role >= 6 { 125 * rows[at].new_meter } else { none },
  })
}

type Outcome = steps(List<Int>) | falls | whole_turn

fn outcome_of(shown: History) -> Outcome {
  history = unroll(shown, 3) catch e {
    if e.message.contains("whole turn") { return :whole_turn }
    expect e.message.starts_with("the meter falls")
    return :falls
  }

  :steps(steps_in(history))
}

// Works out the steps one turn at a time, as NOTES.md words the rules.
fn plain_outcome(shown: [Reading]) -> Outcome {
  var steps = steps_in(shown), last_read: Int? = none
  for at, reading in shown {
    if at > 0 {
      is_guess = reading.kind == :estimated or last_read != at - 1
      if steps[at - 1] < -500 {
        steps[at - 1] += 1000
      } else if is_guess and steps[at - 1] > 750 {
        steps[at - 1] -= 1000
      }
    }

    if reading.kind != :estimated and last_read is some(first) {
      used = (reading.value - shown[first].opening()).floor_mod(1000)
      is_long_fall = reading.value < shown[first].opening() and used >= 500
      if is_long_fall and steps[first..at].sum() < 0 { return :falls }
      while steps[first..at].sum() != used {
        direction = (steps[first..at].sum() - used).sign()
        var largest = first
        for other in first..at {
          if direction * steps[other] >= direction * steps[largest] { largest = other }
        }

        if direction > 0 and steps[largest] < 500 { return :whole_turn }
        steps[largest] -= direction * 1000
      }
    }

    if reading.kind != :estimated or reading.new_meter is not none { last_read = at }
  }

  :steps(steps)
}

test "any rows have the steps that the plain model gives them" (rows: List<RowInEighths>) {
  // A long file is nearly always refused, so this tries each part of it.
  for first in 0..rows.size {
    for end in first + 1..=min(first + 12, rows.size) {
      shown = history_in_eighths(rows[first..end])
      expect outcome_of(shown) == plain_outcome(shown)
    }
  }
}

test "an earlier rollover makes no difference" (guesses: List<Shown3>, last: Shown3) {
  rest = "{guesses.map(guess => "{guess}e").join(" ")} {last}"

  // Each file begins with a step of one unit, and only the first goes past the top.
  expect outcome_of(rows_of("999 0 {rest}")) == outcome_of(rows_of("0 1/0 {rest}"))
}

test "a dial rolls over" with scenarios {
  expect_months(
    "--digits 4",
    [
      "2025-01-01,9500,actual",
      "2025-02-01,9810,actual",
      "2025-03-01,0090,actual",
      "2025-04-01,0400,actual",
    ],
    [
      "2025-01,310,310,1,31,0",
      "2025-02,280,280,1,28,0",
      "2025-03,310,310,1,31,0",
    ],
  )
}

test "an estimate rolls over" with scenarios {
  expect_months(
    "--digits 4",
    [
      "2025-01-01,9500,actual",
      "2025-02-01,9750,estimated",
      "2025-03-01,0020,estimated",
      "2025-04-01,0400,actual",
    ],
    [
      "2025-01,310,250,1,31,0",
      "2025-02,280,270,1,28,0",
      "2025-03,310,380,1,31,0",
    ],
  )
}

test "a pending estimate rolls over with seasons" with scenarios {
  expect_months(
    "--digits 4 --seasons {gas_figures}",
    [
      "2025-01-01,6000,actual",
      "2025-04-01,9600,actual",
      "2025-06-01,0560,estimated",
    ],
    [
      "2025-01,1360,0,0,31,0",
      "2025-02,1200,0,0,28,0",
      "2025-03,1040,3600,1,31,0",
      "2025-04,640,0,0,30,30",
      "2025-05,320,960,1,31,31",
    ],
  )
}

test "a new meter rolls over from its own first reading" with scenarios {
  expect_months(
    "--digits 3",
    [
      "2025-01-01,800,actual",
      "2025-01-21,000,replaced,950",
      "2025-02-01,060,actual",
      "2025-03-01,340,actual",
      "2025-04-01,650,actual",
      "2025-05-01,950,actual",
      "2025-06-01,260,actual",
    ],
    [
      "2025-01,310,310,1,31,0",
      "2025-02,280,280,1,28,0",
      "2025-03,310,310,1,31,0",
      "2025-04,300,300,1,30,0",
      "2025-05,310,310,1,31,0",
    ],
  )
}

test "a rollover may be just under half a turn" with scenarios {
  expect_months(
    "--digits 4",
    [
      "2025-01-01,1000,actual",
      "2025-02-01,7000,actual",
      "2025-03-01,1999,actual",
    ],
    [
      "2025-01,6000,6000,1,31,0",
      "2025-02,4999,4999,1,28,0",
    ],
  )
}

test "a fall of just half a turn isn't a rollover" with scenarios {
  rows = ["2025-01-01,1000,actual", "2025-02-01,7000,actual", "2025-03-01,2000,actual"]
  message = "the meter falls from 7000 on 2025-02-01 to 2000 on 2025-03-01 "
    + "(if it was replaced, say so with new_meter)"
  expect_refusal("--format months --digits 4", rows, message)
}

test "a pending estimate just short of the top is a small step back" with scenarios {
  expect_months(
    "--digits 4",
    [
      "2025-01-01,9500,actual",
      "2025-02-01,9800,actual",
      "2025-03-01,0050,actual",
      "2025-04-01,9990,estimated",
    ],
    ["2025-01,300,300,1,31,0", "2025-02,250,250,1,28,0", "2025-03,0,-60,1,31,31"],
  )
}

test "the first actual reading may step back past the top from an estimate" with scenarios {
  expect_months(
    "--digits 4",
    [
      "2025-01-01,9900,estimated",
      "2025-02-01,0020,estimated",
      "2025-03-01,9990,actual",
      "2025-04-01,0100,actual",
    ],
    ["2025-01,,120,1,0,0", "2025-02,,-30,1,0,0", "2025-03,110,110,1,31,0"],
  )
}

test "a step back past the top needs no earlier rollover in the file" with scenarios {
  expect_months(
    "--digits 4",
    ["2025-01-01,0020,estimated", "2025-02-01,9990,actual", "2025-03-01,0300,actual"],
    ["2025-01,,-30,1,0,0", "2025-02,310,310,1,28,0"],
  )
}

test "a whole turn between actual readings is refused if the rows show it" with scenarios {
  rows = [
    "2025-01-01,1000,actual",
    "2025-04-01,4000,estimated",
    "2025-07-01,7000,estimated",
    "2025-10-01,9900,estimated",
    "2026-01-01,3000,actual",
  ]
  message = "the readings from 2025-01-01 to 2026-01-01 go round a whole turn or more, which "
    + "--digits can't count: leave that option out, and write the extra digit yourself"
  expect_refusal("--format {each("svg", "months", "days")} --digits 4", rows, message)
}

test "after a rollover, a rise of over half a turn stays a rise" with scenarios {
  expect_months(
    "--digits 4",
    [
      "2025-01-01,7350,actual",
      "2025-02-01,2000,actual",
      "2025-03-01,8000,estimated",
      "2025-04-01,0850,actual",
    ],
    ["2025-01,4650,4650,1,31,0", "2025-02,4200,6000,1,28,0", "2025-03,4650,2850,1,31,0"],
  )
}

test "a turn too many comes off the largest rise" with scenarios {
  expect_months(
    "--digits 4",
    [
      "2025-01-01,8396,actual",
      "2025-02-01,1000,actual",
      "2025-03-01,7000,estimated",
      "2025-04-01,1500,estimated",
      "2025-05-01,8476,actual",
    ],
    [
      "2025-01,2604,2604,1,31,0",
      "2025-02,2352,6000,1,28,0",
      "2025-03,2604,4500,1,31,0",
      "2025-04,2520,-3024,1,30,0",
    ],
  )
}

test "a turn too few goes on the largest fall's bill" with scenarios {
  expect_months(
    "--digits 4",
    [
      "2025-01-01,9500,actual",
      "2025-02-01,5000,estimated",
      "2025-03-01,2000,estimated",
      "2025-04-01,0400,actual",
    ],
    [
      "2025-01,310,5500,1,31,0",
      "2025-02,280,-3000,1,28,0",
      "2025-03,310,-1600,1,31,0",
    ],
  )
}

test "a turn too few doesn't make a small fall a rollover" with scenarios {
  rows = ["2025-01-01,9900,actual", "2025-02-01,9950,estimated", "2025-03-01,9850,actual"]
  message = "the meter falls from 9900 on 2025-01-01 to 9850 on 2025-03-01 "
    + "(if it was replaced, say so with new_meter)"
  expect_refusal("--format months --digits 4", rows, message)
}
