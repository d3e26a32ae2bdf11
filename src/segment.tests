fn totals(days: Days, used: Units, start_pace: Pace, end_pace: Pace) -> List<Units> {
  Segment { days, used, weight: days, start_pace, end_pace }.running_totals()
}

test "an even pace spreads the use evenly" {
  expect totals(4, 40, even_pace, even_pace) == [10, 20, 30, 40]
  expect totals(5, 2, even_pace, even_pace) == [0, 1, 1, 2, 2]
}

test "the extreme paces give the expected cubics" {
  expect totals(4, 64, 0, max_pace) == [1, 8, 27, 64]
  expect totals(4, 64, max_pace, 0) == [37, 56, 63, 64]
  expect totals(4, 64, 0, 0) == [10, 32, 54, 64]
  expect totals(4, 64, max_pace, max_pace) == [28, 32, 36, 64]
}

test "the longest and largest segment doesn't overflow" {
  segment = Segment {
    days: max_days,
    used: max_units,
    weight: max_days,
    start_pace: each(0, max_pace),
    end_pace: each(0, max_pace),
  }

  expect segment.used_after(0) == 0
  expect 0 < segment.used_after(max_days / 2) < max_units
  expect segment.used_after(max_days) == max_units
}

test "the slope at noon is that day's use" (used: u16, start_pace: Pace, end_pace: Pace) {
  segment = Segment { days: 50, used, weight: 50, start_pace, end_pace }
  for day in 0..50 {
    whole_units = segment.used_after(day + 1) - segment.used_after(day)
    slope = segment.daily_use_at((F64(day) + 0.5) / 50.0)

    // Rounding moves a day by up to a unit, and the bend within it by up to used / days^3.
    expect (slope - F64(whole_units)).abs() <= 1.0 + F64(used) / 125_000.0
  }
}

test "the peak is the highest slope" (start_pace: Pace, end_pace: Pace) {
  segment = Segment { days: 10, used: 10, weight: 10, start_pace, end_pace }
  var highest = 0.0
  for step in 0..=200 {
    highest = max(highest, segment.daily_use_at(F64(step) / 200.0))
  }

  expect (segment.peak_daily_use() - highest).abs() < 0.001
}
