import ./helpers { Visit, history_of, live, readings_in }

fn billed(rows: [Str]) -> List<(Int, Int)> {
  bills_for(history_of(rows)).map(bill => (bill.days(), bill.amount))
}

test "each reading ends a bill, and one after a high estimate is a credit" {
  expect billed([]) == []
  expect billed(["2026-01-01,0,actual", "2026-01-11,90,estimated", "2026-01-31,70,actual"])
    == [(10, 90), (20, -20)]
}

test "a bill runs across a replacement" {
  expect billed(["2026-01-01,900,actual", "2026-01-11,950,replaced,7000", "2026-01-31,7100,actual"])
    == [(30, 150)]
  expect billed(["2026-01-01,900,actual", "2026-01-11,950,replaced,0"]) == []
}

test "a replacement on the day of a bill doesn't hold the bill up" {
  middle = "2026-01-11,950,{each("actual", "estimated")},0"
  expect billed(["2026-01-01,900,actual", middle, "2026-01-31,100,actual"]) == [(10, 50), (20, 100)]
}

test "by an actual reading, the bills have caught up with real use" (visits: List<Visit>) {
  life = live(visits)
  bills = bills_for(readings_in(life))
  for entry in life {
    if entry.reading.kind != :actual { continue }
    expect bills.filter(bill => bill.end.day <= entry.reading.day).sum(bill => bill.amount)
      == entry.truth
  }
}
