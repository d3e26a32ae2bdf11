import ./evidence { sift }
import ./helpers { Visit, curve_of, day, live, readings_in }

fn refusal(rows: [Str]) -> Text {
  _ = curve_of(rows) catch e { return e.message }
  "accepted"
}

test "steady use gives the same amount each day" {
  curve = curve_of(["2026-01-01,100,actual", "2026-01-03,120,actual", "2026-01-06,150,actual"])
  expect curve.first_day == day("2026-01-01") and curve.end_day() == day("2026-01-06")
  expect curve.totals == [0, 10, 20, 30, 40, 50]
}

test "what was really used between any two actual readings is kept" (visits: List<Visit>) {
  life = live(visits)
  curve = fit(sift(readings_in(life)))
  expect curve.totals.is_sorted()
  for entry in life {
    if entry.reading.kind != :estimated {
      expect curve.total_before(entry.reading.day) == entry.truth
    }
  }
}

test "estimates before an actual reading change nothing" (visits: List<Visit>) {
  history = readings_in(live(visits))
  expect fit(sift(history)) == fit(sift(history.filter(reading => reading.kind != :estimated)))
}

test "a meter that runs backward is refused" {
  expect refusal(["2026-01-01,100,actual", "2026-02-01,50,estimated", "2026-03-01,99,actual"])
    == "the meter falls from 100 on 2026-01-01 to 99 on 2026-03-01"
}

test "too few readings are refused" {
  expect refusal([]) == "a chart needs at least two actual readings"
  expect refusal(["2026-01-01,0,estimated", "2026-02-01,9,actual"])
    == "a chart needs at least two actual readings"
}
