import ./helpers { history_of }

fn notes_of(rows: [Str]) -> List<Text> {
  notes_for(Report.new(history_of(rows)), "m³").map(note => "{note.heading}. {note.body}")
}

fn after_estimate(value: Int) -> List<Text> {
  notes_of(["2026-01-01,0,actual", "2026-01-11,{value},estimated", "2026-01-31,300,actual"])
}

test "an estimate that was too low, too high or right is explained" {
  expect after_estimate(60) == [
    "Catch-up bill of 31 Jan 2026: 240 m³. From 1 Jan 2026, 1 estimate billed 60 m³ for days "
      + "when the curve shows 100 m³. This bill has 200 m³ for its own 20 days, "
      + "plus the 40 m³ that went unbilled.",
  ]
  expect after_estimate(1500)[0].starts_with("Catch-up bill of 31 Jan 2026: −1,200 m³.")
  expect after_estimate(1500)[0]
    .ends_with("its own 20 days, less the 1,400 m³ that was overbilled.")
  expect after_estimate(100)[0].ends_with("its own 20 days, and there was nothing to correct.")
}

test "a missed visit is explained" {
  expect notes_of(["2026-01-01,0,actual", "2026-01-11,100,actual", "2026-02-01,310,actual"]) == [
    "Catch-up bill of 1 Feb 2026: 210 m³. This bill covers 21 days, where a usual one covers "
      + "10. It has 100 m³ for the last 10 days, "
      + "plus 110 m³ for the 11 days before, when no reading was billed.",
  ]
}

test "a replacement is explained, and so is an estimate that it settles" {
  notes = notes_of([
    "2026-01-01,0,actual",
    "2026-01-11,150,estimated",
    "2026-01-16,150,replaced,4",
    "2026-01-21,61,estimated",
    "2026-01-31,154,actual",
  ])
  expect notes.size == 3
  expect notes[0].starts_with(
    "Meter replaced on 16 Jan 2026. The old meter ended at 150 and the new one began at 4."
  )
  expect notes[1].ends_with("It ends on another estimate, which is 7 m³ above the curve.")
}

test "an unread meter's note sets its estimates beside what was filled in" {
  notes = notes_of(["2026-01-01,0,actual", "2026-01-11,900,estimated,0", "2026-01-21,100,actual"])
  expect notes.size == 1
  expect notes[0].contains("1 estimate billed 900 m³ for days when the curve shows 100 m³.")
}

test "estimates from before the first actual reading are explained as unknown" {
  expect notes_of(["2026-01-01,0,estimated", "2026-01-11,90,actual", "2026-01-21,99,actual"])[0]
    .ends_with("there's no telling when its units were used.")
}

test "quarterly bills that give way to monthly ones aren't missed visits" {
  expect notes_of([
    "2025-01-01,0,actual",
    "2025-04-01,900,actual",
    "2025-07-01,1810,actual",
    "2025-10-01,2730,actual",
    "2025-11-01,3040,actual",
    "2025-12-01,3340,actual",
    "2026-01-01,3650,actual",
    "2026-02-01,3960,actual",
    "2026-04-01,4550,actual",
    "2026-05-01,4850,actual",
    "2026-06-01,5160,actual",
  ])
    == [
      "Catch-up bill of 1 Apr 2026: 590 m³. This bill covers 59 days, where a usual one covers "
        + "31. It has 310 m³ for the last 31 days, "
        + "plus 280 m³ for the 28 days before, when no reading was billed.",
    ]
}
