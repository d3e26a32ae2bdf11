import ./guarantees { curve_through }
import ./helpers { history_of }
import ./months { months_of }

fn strip_sizes(end: Str) -> List<Int> {
  curve = curve_through(history_of(["2020-01-01,0,actual", "{end},9,actual"]))
  months = months_of(curve, [], curve.first_day)
  strips_of(months).map(strip => strip.months.size)
}

test "a long history wraps into strips of much the same length" {
  expect strip_sizes("2020-01-02") == [1]
  expect strip_sizes("2021-05-01") == [16]
  expect strip_sizes("2021-06-01") == [9, 8]
  expect strip_sizes("2023-01-01") == [12, 12, 12]
}

test "ticks are round numbers" {
  expect Axis.fitting([47.0], 200.0, 0.0, 1.0).ticks() == [0.0, 10.0, 20.0, 30.0, 40.0]
  expect Axis.fitting([-250.0, 600.0], 200.0, 0.0, 1.0).ticks()
    == [-200.0, 0.0, 200.0, 400.0, 600.0]
  expect Axis.fitting([0.0], 200.0, 0.0, 1.0).ticks() == [0.0, 1.0]
}

test "every value fits on its axis, with room for a label" (amounts: List<Int>) {
  values = amounts.map(amount => F64(amount))
  axis = Axis.fitting(values, 200.0, 20.0, 1.0)
  expect 2 <= axis.ticks().size <= 9
  for value in values {
    expect 19.99 <= axis.y(value) <= if value < 0.0 { 180.01 } else { 200.01 }
  }
}

test "numbers are short" {
  expect [0.0, 0.25, -40.0, 9999.0, 12_345.0, 999_999.0, 2.5e9].map(value => short_number(value))
    == ["0", "0.25", "−40", "9,999", "12.3k", "1M", "2.5G"]
}
