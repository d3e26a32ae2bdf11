import ./guarantees { curve_through }
import ./helpers { Visit, curve_of, curve_refusal, live, readings_in }

test "a meter that runs backward is refused" {
  expect curve_refusal(["2026-01-01,100,actual", "2026-02-01,50,estimated", "2026-03-01,99,actual"])
    == "the meter falls from 100 on 2026-01-01 to 99 on 2026-03-01 "
      + "(if it was replaced, say so with new_meter)"
}

test "replaced meters give the same curve as one meter that stayed" (visits: List<Visit>) {
  unreplaced = visits.map(visit => Visit {
    ..visit,
    kind: if visit.kind == :replaced { :actual } else { visit.kind },
  })

  expect curve_through(readings_in(live(visits))) == curve_through(readings_in(live(unreplaced)))
}

test "a new meter may start lower or higher than the old one" {
  start = each(0, 120, 70_000)
  curve = curve_of([
    "2026-01-01,100,actual",
    "2026-01-03,120,{each("replaced", "actual")},{start}",
    "2026-01-05,{start + 20},actual",
  ])
  expect curve.totals == [0, 10, 20, 30, 40]
}
