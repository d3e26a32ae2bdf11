import time
import ./curve { Curve }
import ./guarantees { curve_through }
import ./helpers { Period, gas, history_by_periods, months_in, use_in }
import ./seasons { Seasons }
import ./segment { even_pace }

// Returns three years of a gas house's months, with 15 a day for hot water, and its quarterly
// readings. The last `pending` of those are estimates, and happen to be right.
fn hot_water_house(first_month: time.Month, pending: Int) -> (List<Int>, Curve) {
  first = time.Date { year: 2025, month: first_month, day: 1 }
  months = first.year_month().through(time.YearMonth { year: 2028, month: first.month })
  uses =
    months[..36].map(month => 10 * gas().figures()[month.month - 1] + 15 * month.last_day().day)
  firsts = months.map(month => month.first_day().day_number())
  history = history_by_periods(
    12,
    (at, from) => Period { days: firsts[3 * at + 3] - from, used: uses[3 * at..3 * at + 3].sum() },
    firsts[0],
    pending,
  )

  (uses, curve_through(history, gas()))
}

test "the readings still shape the curve, if the figures leave out the hot water" {
  // The house in NOTES.md may be read from any month.
  (uses, curve) = hot_water_house(each(1..=12), pending: 0)
  found = months_in(curve.first_day, curve.end_day()).map(month => use_in(month, curve))
  expect 20 * List.filled_by(36, at => (found[at] - uses[at]).abs()).sum() < uses.sum()
}

test "a summer's high level doesn't make the curve step down to a winter's estimate" {
  (_, curve) = hot_water_house(each(1..=12), pending: 1)
  (measured, estimated) = (curve.pieces[10].segment, curve.pieces[11].segment)
  weight = gas().weight_of(curve.pieces[11].from, estimated.days)
  start_level = F64(estimated.start_pace * estimated.used) / F64(even_pace * weight)
  expect (start_level / measured.end_level() - 1.0).abs() < 0.001
}

test "with seasons, the daily use doesn't step at a reading or at the last actual one" (
  drawn: List<(u8, u8)>,
  pending: u8,
) {
  // The levels differ by under three times, so no interval is odd or out of reach.
  seasons = gas()
  waits = drawn + [(60, 0)]
  history = history_by_periods(waits.size, (at, from) => {
    (days, level) = (60 + Int(waits[at].0), 400 + Int(waits[at].1))
    Period { days, used: seasons.weight_of(from, days) / 1_000_000 * level }
  }, pending: min(pending % 3, drawn.size))

  curve = curve_through(history, seasons)
  for reading in history[1..history.size - 1] {
    levels = List.filled_by(6, at => {
      today = reading.day - 3 + at
      F64(curve.use_between(today, today + 1)) / F64(seasons.weight_on(today))
    })

    // Each side's level is carried on to the reading in a straight line.
    (before, after) = (1.5 * levels[2] - 0.5 * levels[1], 1.5 * levels[3] - 0.5 * levels[4])
    expect (before - after).abs() < 0.01 * before
  }
}

test "if the intervals' levels are close, so is the level at a reading on a light day" (
  start: u8,
  drawn: List<(u8, u8)>,
) {
  // The second house uses next to nothing in summer.
  seasons = each(gas(), Seasons.new([170, 150, 130, 80, 20, 1, 1, 1, 10, 80, 120, 160]))
  waits = drawn.first_items(20) + [(90, 0)]
  history = history_by_periods(waits.size, (at, from) => {
    (days, level) = (1 + Int(waits[at].0), 1275 + Int(waits[at].1))
    Period { days, used: seasons.weight_of(from, days) * level / 1275 }
  }, first_day: start)

  // The levels are from 1 to 1.2, and may be passed by under a tenth.
  for piece in curve_through(history, seasons).pieces {
    for pace in [piece.segment.start_pace, piece.segment.end_pace] {
      expect 0.9 < piece.segment.average_level() * F64(pace) / F64(even_pace) < 1.32
    }
  }
}
