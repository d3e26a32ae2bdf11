import ./bills { bills_for }
import ./guarantees { curve_through }
import ./helpers { Visit, day, history_of, live, readings_in }

fn catch_ups_in(history: [Reading]) -> List<CatchUp> {
  find_catch_ups(history, bills_for(history), curve_through(history))
}

fn splits(rows: [Str]) -> List<Split?> { catch_ups_in(history_of(rows)).map(found => found.split) }

test "low estimates are made up by the next actual reading" {
  estimates = Estimates { count: 2, since: day("2026-01-01"), billed: 120, used: 200 }
  expect splits([
    "2026-01-01,1000,actual",
    "2026-01-11,1060,estimated",
    "2026-01-21,1120,estimated",
    "2026-01-31,1300,actual",
  ]) == [Split { cause: :estimates(estimates), recent: 100, earlier: 80, guessed: 0 }]
}

test "a replacement settles estimates, even in a bill that ends with another" {
  estimates = Estimates { count: 1, since: day("2026-01-01"), billed: 150, used: 100 }
  expect splits([
    "2026-01-01,0,actual",
    "2026-01-11,150,estimated",
    "2026-01-16,150,replaced,0",
    "2026-01-21,57,estimated",
    "2026-01-31,150,actual",
  ])[0] == Split { cause: :estimates(estimates), recent: 100, earlier: -50, guessed: 7 }
}

test "a bill over half as long again as usual catches up on a missed visit" {
  regular: List<Str> = ["2026-01-01,0,actual", "2026-01-11,100,actual", "2026-01-21,200,actual"]
  expect splits(regular + ["2026-02-05,350,actual"]) == []
  expect splits(regular + ["2026-02-06,360,actual"])
    == [Split { cause: :long_wait(10), recent: 100, earlier: 60, guessed: 0 }]
}

test "a bill that ends at the first actual reading can't be split" {
  expect splits(["2026-01-01,0,estimated", "2026-01-11,90,actual", "2026-01-21,99,actual"])
    == [none]
}

test "estimates that no reading has settled aren't caught up" {
  expect splits(["2026-01-01,0,actual", "2026-01-11,90,estimated", "2026-01-21,99,estimated"]) == []
}

test "each actual reading after an estimate is explained with nothing left over" (
  visits: List<Visit>,
) {
  history = readings_in(live(visits))
  found = catch_ups_in(history)
  curve = curve_through(history)
  var billed_before = 0
  for bill in bills_for(history) {
    if bill.start.kind == :estimated and bill.end.kind == :actual {
      split = found.first_where(each_one => each_one.bill == bill)?.split else panic("unexplained")
      expect split.earlier == curve.total_before(bill.start.day) - billed_before
      expect split.recent + split.earlier == bill.amount and split.guessed == 0
    }

    billed_before += bill.amount
  }
}

test "a bill that settles an estimate and ends at an unread meter has all three parts" {
  estimates = Estimates { count: 1, since: day("2026-01-01"), billed: 150, used: 100 }
  expect splits([
    "2026-01-01,0,actual",
    "2026-01-11,150,estimated",
    "2026-01-16,150,replaced,900",
    "2026-01-21,920,estimated,0",
    "2026-01-31,100,actual",
  ]) == [Split { cause: :estimates(estimates), recent: 100, earlier: -50, guessed: -30 }]
}

test "a long bill is split across replacements, and may start at an unread meter" {
  expect splits([
    "2026-01-01,0,actual",
    "2026-01-11,100,actual",
    "2026-01-21,777,estimated,5000",
    "2026-02-05,5150,replaced,0",
    "2026-02-20,150,actual",
  ]) == [Split { cause: :long_wait(10), recent: 100, earlier: 200, guessed: 0 }]
}

// A supplier bills every `1 + wait` days, at least three times, and then changes its schedule.
data Schedule { wait: u8, more_bills: u8 }

fn lengths_in(schedules: [Schedule]) -> List<Int> {
  schedules.flat_map(found => List.filled(3 + found.more_bills % 8, 1 + Int(found.wait)))
}

test "on any schedules, just the visit that was missed is explained" (
  before: List<Schedule>,
  wait: u8,
  after: List<Schedule>,
) {
  (usual, missed) = (1 + Int(wait), each(0, 1, 2))
  lengths = lengths_in(before)
    + [usual, usual, usual, (1 + missed) * usual, usual, usual, usual]
    + lengths_in(after)
  var history: List<Reading> = [Reading { day: 0, kind: :actual, value: 0 }]
  for at, days in lengths {
    today = history[at].day + days
    history.push(Reading { day: today, kind: :actual, value: 10 * today })
  }

  split = Split {
    cause: :long_wait(usual),
    recent: 10 * usual,
    earlier: 10 * missed * usual,
    guessed: 0,
  }

  expect catch_ups_in(history).map(found => found.split) == if missed == 0 { [] } else { [split] }
}
