// The figures as CSV. No cell needs quoting, as each is a date, a number or a fixed word.
import ./curve { Curve }
import ./readings { date_of }

pub fn days_csv(curve: Curve) -> Text {
  var csv = "date,used\n"
  for day in curve.first_day..curve.end_day() {
    csv.add("{date_of(day)},{curve.use_between(day, day + 1)}\n")
  }

  csv
}
