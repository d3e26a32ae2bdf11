import ./segment { Pace, max_pace, max_units }

fn totals(used: Units, start_pace: Pace, end_pace: Pace, weights: [Weight]) -> List<Units> {
  segment = Segment { days: weights.size, used, weight: weights.sum(), start_pace, end_pace }
  running_totals(segment, hump_for(segment, weights), weights)
}

test "an even pace shares the use out by weight alone" {
  expect totals(100, even_pace, even_pace, [1, 2, 3, 4]) == [10, 30, 60, 100]
  expect totals(2, even_pace, even_pace, [1, 1, 6, 1, 1]) == [0, 0, 2, 2, 2]
}

test "equal weights give the segment's own cubic" (
  days: u8,
  used: u16,
  start_pace: Pace,
  end_pace: Pace,
) {
  segment = Segment { days: 1 + Int(days), used, weight: 1 + Int(days), start_pace, end_pace }
  found = totals(used, start_pace, end_pace, List.filled(segment.days, 7))
  for day, total in segment.running_totals() { expect (found[day] - total).abs() <= 1 }
}

test "a dip that would go below zero stays at zero, and the ends keep their paces" {
  heavy = List.filled(100, Weight(50))
  weights = heavy + List.filled(200, Weight(1)) + heavy
  found = totals(1000 * weights.sum(), max_pace, max_pace, weights)
  expect found[100] == found[299]
  expect 0.98 * 150_000.0 < F64(found[0]) < 150_000.0
}

// The heaviest day of any seasons weighs under 2^36.
test "with any weights and paces, the shape has the whole use without being scaled" (
  first: u32,
  others: List<(u32, u8)>,
  start_pace: Pace,
  end_pace: Pace,
) {
  var weights: List<Weight> = [1 + 16 * Int(first)]
  for (weight, days) in others { weights.grow_by(days, 1 + 16 * Int(weight)) }
  segment = Segment {
    days: weights.size,
    used: max_units,
    weight: weights.sum(),
    start_pace,
    end_pace,
  }

  hump = hump_for(segment, weights)
  found = running_totals(segment, hump, weights)
  expect found.is_sorted() and found.last() == max_units

  per_weight = F64(max_units) / F64(weights.sum())
  var exact = 0.0
  for day, weight in weights {
    exact += per_weight * F64(weight) * pace_on(segment, hump, day) / fine_even_pace
    expect (F64(found[day]) - exact).abs() <= 1e-7 * F64(max_units)
  }
}
