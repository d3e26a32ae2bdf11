import server/scenarios
import ./command { expect_months }
import ./guarantees { curve_through }
import ./helpers {
  Period, any_seasons, day, gas, gas_figures, history_by_periods, months_in, use_in,
}
import ./readings { Kind, Reading }
import ./segment { Units }

// Years that aren't leap years, and years that are, with both ends of the calendar.
const years = [1900, 2025, 9999, 0, 2000, 2024]

fn month_weights(seasons: Seasons, year: Int, month: Int) -> List<Weight> {
  first = time.Date { year, month, day: 1 }
  seasons.weights_from(first.day_number(), time.days_in_month(year, month))
}

test "just twelve whole numbers from 1 to 99999, set off by commas, are seasons" {
  expect Seasons.read("1,2,3,4,5,6,7,8,9,10,011,99999")?.figures()
    == [1, 2, 3, 4, 5, 6, 7, 8, 9, 10, 11, 99_999]

  last = each("", ",", ",0", ",100000", ",-1", ",+1", ", 1", ",1.0", ",1e2", ",1,", ",1,1", ";1")
  expect Seasons.read("1,2,3,4,5,6,7,8,9,10,11{last}") is none
  expect Seasons.read("") is none
}

test "a month's weights add up to its figure, or 29/28 of it in a leap February" (
  figures: [Figure; 12],
) {
  seasons = Seasons.new(figures)
  january = i128(month_weights(seasons, 2025, 1).sum())
  for year in years {
    for month in 1..=12 {
      weights = month_weights(seasons, year, month)
      parts = if weights.size == 29 { 29 } else { 28 }
      expect january * figures[month - 1] * parts == i128(weights.sum()) * figures[0] * 28
    }
  }
}

test "every day has some weight, however light its month is beside the others" (
  figures: [Figure; 12],
) {
  seasons = any_seasons(figures)
  expect seasons.weights_from(day("2024-01-01"), 731).all(weight => weight > weight_step / 5)
}

test "only the proportions matter" {
  expect Seasons.read(gas().figures().map(figure => "{figure * 587}").join(","))?.year.weights
    == gas().year.weights
}

test "months in proportion to their lengths give every day one weight" {
  seasons = Seasons.new([31, 28, 31, 30, 31, 30, 31, 31, 30, 31, 30, 31])
  expect seasons.weights_from(day("2024-01-01"), 731) == List.filled(731, 28 * weight_step)
}

// Carries the parabola through three days on to the end of the nearest, which is given first.
fn edge_of(nearest_first: [Weight]) -> F64 {
  F64(11 * nearest_first[0] - 7 * nearest_first[1] + 2 * nearest_first[2]) / 6.0
}

test "the weights don't step between months or years" (figures: [Figure; 12]) {
  seasons = Seasons.new(figures)
  for at in 0..24 {
    before = month_weights(seasons, 2023 + at / 12, at % 12 + 1)
    after = month_weights(seasons, 2023 + (at + 1) / 12, (at + 1) % 12 + 1)
    averages = F64(before.sum()) / F64(before.size) + F64(after.sum()) / F64(after.size)

    // Each pace is rounded to the nearest thousandth, and each weight to a whole number.
    expect (edge_of(before.reversed()) - edge_of(after)).abs() <= 0.0005 * averages + 7.0
  }
}

test "a gas year's weights change by under 5% a day" {
  weights = gas().weights_from(day("2023-01-01"), 1000)
  for at in 1..weights.size {
    expect 20 * (weights[at] - weights[at - 1]).abs() < weights[at]
  }
}

test "a yearly reading is shared out by the seasons" with scenarios {
  expect_months(
    "--seasons {gas_figures}",
    [
      "2025-01-01,0,actual",
      "2026-01-01,10000,actual",
    ],
    [
      "2025-01,1700,0,0,31,0",
      "2025-02,1500,0,0,28,0",
      "2025-03,1300,0,0,31,0",
      "2025-04,800,0,0,30,0",
      "2025-05,400,0,0,31,0",
      "2025-06,130,0,0,30,0",
      "2025-07,130,0,0,31,0",
      "2025-08,140,0,0,31,0",
      "2025-09,300,0,0,30,0",
      "2025-10,800,0,0,31,0",
      "2025-11,1200,0,0,30,0",
      "2025-12,1600,10000,1,31,0",
    ],
  )
}

test "the seasons go on through estimates, a replacement and a leap February" with scenarios {
  expect_months(
    "--seasons {gas_figures}",
    [
      "2023-07-01,5000,actual",
      "2023-10-01,12000,estimated",
      "2024-01-01,19000,estimated",
      "2024-03-01,25786,replaced,7",
      "2024-07-01,7371,actual",
    ],
    [
      "2023-07,364,0,0,31,0",
      "2023-08,392,0,0,31,0",
      "2023-09,840,7000,1,30,0",
      "2023-10,2240,0,0,31,0",
      "2023-11,3360,0,0,30,0",
      "2023-12,4480,7000,1,31,0",
      "2024-01,4760,0,0,31,0",
      "2024-02,4350,0,0,29,0",
      "2024-03,3640,0,0,31,0",
      "2024-04,2240,0,0,30,0",
      "2024-05,1120,0,0,31,0",
      "2024-06,364,14150,1,30,0",
    ],
  )
}

// One visit to a house that keeps to one level. It's `replaced` by a meter that starts at 7.
data LevelVisit { wait: u8, kind: Kind, replaced: Bool }

// `use_of` gives the use of some days. Every estimate is far out, but for those that stay pending.
fn level_history(
  visits: [LevelVisit],
  first_day: DayNumber,
  next_day: fn(DayNumber, Int) -> DayNumber,
  use_of: fn(DayNumber, Int) -> Int,
) -> List<Reading> {
  // An unread meter needs a measured interval, which can come anywhere.
  all = visits[..visits.size / 2]
    + List.filled(2, LevelVisit { wait: 0, kind: :actual, replaced: false })
    + visits[visits.size / 2..]
  var history: List<Reading> = history_by_periods(all.size, (at, from) => {
    days = next_day(from, all[at].wait) - from
    new_meter: Units? = if all[at].replaced { 7 } else { none }
    Period { days, used: use_of(from, days), kind: all[at].kind, new_meter }
  }, first_day)

  for at, visit in all {
    is_settled = all[at..].any(later => later.kind != :estimated or later.replaced)
    if visit.kind == :estimated and is_settled { history[at + 1].value /= 3 }
  }

  history
}

test "months in proportion to their weights come back exactly, however they're read" (
  visits: List<LevelVisit>,
  figures: [Figure; 12],
  level: u8,
) {
  // More visits than this could take the dial past its twelve digits.
  seasons = any_seasons(figures)
  history = level_history(
    visits.first_items(30),
    day("2023-11-01"),
    (from, wait) => (date_of(from).plus_months(1 + wait % 40) else panic("too late")).day_number(),
    (from, days) => months_in(from, from + days).sum(month => level * true_use(month, seasons)),
  )

  curve = curve_through(history, seasons)
  for month in months_in(curve.first_day, curve.end_day()) {
    expect use_in(month, curve) == level * true_use(month, seasons)
  }
}

fn true_use(month: time.YearMonth, seasons: Seasons) -> Int {
  seasons.figures()[month.month - 1] * if month.last_day().day == 29 { 29 } else { 28 }
}

test "if all the intervals have one level, every day has it" (visits: List<LevelVisit>) {
  // With these figures, a year's weights fit on a dial.
  seasons = each(gas(), Seasons.new([1, 300, 1, 1, 300, 300, 1, 2, 300, 1, 1, 1]))
  history = level_history(
    visits.first_items(50),
    day("2023-11-19"),
    (from, wait) => from + 1 + wait,
    (from, days) => seasons.weight_of(from, days),
  )

  curve = curve_through(history, seasons)
  for today in curve.first_day..curve.end_day() {
    expect curve.use_between(today, today + 1) == seasons.weight_on(today)
  }
}
