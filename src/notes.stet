// The numbered explanations: one for each catch-up bill, and one for each replaced meter.
import ./bills { Bill }
import ./catch_ups { CatchUp, Estimates, Split, estimates_ending }
import ./report { Report }
import ./wording { day_count, long_date, quantity }

pub type Subject = catch_up(Bill) | replacement(day: Int)

// A note goes with the strip of the chart that has its `day`.
pub data Note { number: Int = 0, day: Int, subject: Subject, heading: Text, body: Text }

// Returns the notes in date order.
pub fn notes_for(report: Report, unit: Str) -> List<Note> {
  var notes = report.catch_ups.map(found => catch_up_note(found, unit))
  for at in 0..report.history.size {
    if report.history[at].new_meter is some(start) {
      notes.push(replacement_note(report, at, report.as_shown(start), unit))
    }
  }

  notes.sort_by(note => note.day)
  for at in 0..notes.size { notes[at].number = at + 1 }
  notes
}

fn catch_up_note(found: CatchUp, unit: Str) -> Note {
  bill = found.bill
  Note {
    day: bill.last_day(),
    subject: :catch_up(bill),
    heading: "Catch-up bill of {long_date(bill.end.day)}: {quantity(bill.amount, unit)}",
    body: explain(found, unit),
  }
}

fn explain(found: CatchUp, unit: Str) -> Text {
  split = found.split
    else return "This bill settles estimates from before the first actual reading, "
      + "so there's no telling when its units were used."

  days = found.bill.days()
  (recent, earlier) = (quantity(split.recent, unit), quantity(split.earlier.abs(), unit))
  match split.cause {
    :long_wait(usual) => {
      "This bill covers {day_count(days)}, where a usual one covers {usual}. "
        + "It has {recent} for the last {day_count(usual)}, "
        + "plus {earlier} for the {day_count(days - usual)} before, when no reading was billed."
    }
    :estimates(estimates) => {
      correction = match split.earlier.sign() {
        1 => "plus the {earlier} that went unbilled"
        -1 => "less the {earlier} that was overbilled"
        else => "and there was nothing to correct"
      }

      "{compare(estimates, unit)} This bill has {recent} for its own {day_count(days)}, "
        + "{correction}.{closing_error(split.guessed, unit)}"
    }
  }
}

fn compare(estimates: Estimates, unit: Str) -> Text {
  (billed, used) = (quantity(estimates.billed, unit), quantity(estimates.used, unit))
  "From {long_date(estimates.since)}, {estimates.count.with_noun("estimate", "estimates")} "
    + "billed {billed} for days when the curve shows {used}."
}

fn closing_error(guessed: Int, unit: Str) -> Text {
  if guessed == 0 { return "" }
  direction = if guessed > 0 { "above" } else { "below" }
  " It ends on another estimate, which is {quantity(guessed.abs(), unit)} {direction} the curve."
}

fn replacement_note(report: Report, at: Int, start: Int, unit: Str) -> Note {
  reading = report.history[at]
  body = if reading.kind == :estimated {
    "The old meter wasn't read, and the new one began at {start}." + filling(report, at, unit)
  } else {
    "The old meter ended at {report.as_shown(reading.value)} and the new one began at {start}. "
      + "Each counts only its own use, so the change adds nothing."
  }

  Note {
    // The last reading's own day may be in a month that isn't drawn.
    day: min(reading.day, report.curve.end_day() - 1),
    subject: :replacement(reading.day),
    heading: "Meter replaced on {long_date(reading.day)}",
    body,
  }
}

// Says what became of an unread meter's last days, if the curve covers them.
fn filling(report: Report, at: Int, unit: Str) -> Text {
  estimates = estimates_ending(report.history, at, report.curve) else return ""
  " The old one's last days are filled in from the measured use around them. "
    + "{compare(estimates, unit)} No later reading can settle that."
}
