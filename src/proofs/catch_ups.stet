// Why a catch-up bill's parts add up: between actual readings, the bills and the curve agree.
part of catch_ups

// Each estimate is added to one bill and taken off the next.
proof fn one_meter_telescopes(history: [Reading], first: Int, last: Int) {
  require on_one_meter(history, first, last)
  claim moved_between(history, first, last)
    == history[last].value - (history[first].new_meter else history[first].value)

  if last > first + 1 { one_meter_telescopes(history, first, last - 1) }
}

proof fn actual_rows_agree(curve: Curve, history: [Reading], first: Int, last: Int) {
  require keeps_actual_use(curve, history), 0 <= first <= last < history.size
  require history[first].kind != :estimated or history[first].new_meter is not none
  require every at in first + 1..=last { history[at].kind != :estimated }
  claim curve.use_between(history[first].day, history[last].day)
    == moved_between(history, first, last)

  if last > first { actual_rows_agree(curve, history, first, last - 1) }
}

// The curve and the dials agree from the reading before the estimates to the bill's last actual
// one.
proof fn settled_estimates_agree(curve: Curve, history: [Reading], bill: Bill) {
  require keeps_actual_use(curve, history), is_bill_of(bill, history), starts_on_estimate(bill)
  require history[bill.first + 1].kind != :estimated, latest_read(history, bill.first) >= 0

  spec first = latest_read(history, bill.first)
  spec last = if bill.end.kind == :estimated { bill.last - 1 } else { bill.last }
  claim curve.use_between(history[first].day, history[last].day)
    == moved_between(history, first, last)

  one_meter_telescopes(history, first, bill.first + 1)
  actual_rows_agree(curve, history, bill.first + 1, last)
}
