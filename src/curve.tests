import ./guarantees { curve_through }
import ./helpers { Visit, any_seasons, curve_of, curve_refusal, day, live, readings_in }
import ./seasons { Figure }

test "steady use gives the same amount each day" {
  curve = curve_of(["2026-01-01,100,actual", "2026-01-03,120,actual", "2026-01-06,150,actual"])
  expect curve.first_day == day("2026-01-01") and curve.end_day() == day("2026-01-06")
  expect curve.totals == [0, 10, 20, 30, 40, 50]
}

test "what was really used between any two actual readings is kept" (visits: List<Visit>) {
  life = live(visits)
  curve = curve_through(readings_in(life))
  expect curve.totals.is_sorted()
  for entry in life {
    if entry.reading.kind != :estimated {
      expect curve.total_before(entry.reading.day) == entry.truth
    }
  }
}

test "estimates before an actual reading change nothing" (visits: List<Visit>) {
  history = readings_in(live(visits))
  expect curve_through(history)
    == curve_through(history.filter(reading => reading.kind != :estimated))
}

test "too few readings are refused" {
  too_few = "a chart needs an actual reading, and another reading after it"
  expect curve_refusal([]) == too_few
  expect curve_refusal(["2026-01-01,0,estimated", "2026-02-01,9,{each("actual", "estimated")}"])
    == too_few
}

test "with any figures, actual use is kept and settled estimates change nothing" (
  visits: List<Visit>,
  figures: [Figure; 12],
) {
  (life, seasons) = (live(visits), any_seasons(figures))
  actual = life.filter(entry => entry.reading.kind != :estimated)
  curve = curve_through(readings_in(life), seasons)
  expect curve.totals.is_sorted()
  for entry in actual { expect curve.total_before(entry.reading.day) == entry.truth }
  expect curve == curve_through(readings_in(actual), seasons)
}
