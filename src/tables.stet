// The figures as CSV. No cell needs quoting, as each is a date, a number or a fixed word.
import ./curve { Curve }
import ./months { Month }
import ./readings { date_of }

pub fn days_csv(curve: Curve) -> Text {
  claim result.bytes
    == "date,used\n".bytes + range_list(0, curve.totals.size - 1).flat_map(
      at => "{date_of(curve.first_day + at)},{curve.totals[at + 1] - curve.totals[at]}\n".bytes
    )

  var csv = "date,used\n"
  for day in curve.first_day..curve.end_day() {
    csv.add("{date_of(day)},{curve.use_between(day, day + 1)}\n")
  }

  csv
}

// `used` is blank for a month before the first actual reading, when it isn't known.
pub fn months_csv(months: [Month]) -> Text {
  var csv = "month,used,billed,bills,days_covered,days_not_measured\n"
  for month in months {
    used = if month.covered_days == 0 { "" } else { "{month.used}" }
    csv.add("{month.name},{used},{month.billed()},{month.bills.size},")
    csv.add("{month.covered_days},{month.unmeasured_days}\n")
  }

  csv
}
