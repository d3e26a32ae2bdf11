// Calendar months, each with its fair use and the bills that fell in it.
import time { DayNumber, YearMonth }
import ./bills { Bill }
import ./curve { Curve }
import ./readings { date_of }

// The month's days are `from..to`. Of those, the curve covers `covered_days`, and no meter
// measured `unmeasured_days` of them.
pub data Month {
  name: YearMonth,
  from: Int,
  to: Int,
  used: Int,
  covered_days: Int,
  unmeasured_days: Int,
  bills: List<Bill>,
}

pub fn Month.days(self) -> Int { @to - @from }

pub fn Month.billed(self) -> Int { @bills.sum(bill => bill.amount) }

// Returns the months from that of `first_day` to the end of the curve. The bills are in date order.
pub fn months_of(curve: Curve, bills: [Bill], first_day: DayNumber) -> List<Month> {
  require first_day <= curve.first_day
  claim every month in result { month.used == curve.use_between(month.from, month.to) }
  claim every month in result { month.used >= 0 }

  // No unit is lost or counted twice.
  claim result.sum(month => month.used) == curve.use_between(curve.first_day, curve.end_day())

  var months = List<Month>(), from: Int = first_day - (date_of(first_day).day - 1)
  while from < curve.end_day() {
    invariant months.sum(month => month.used) == curve.total_before(from)

    month = month_starting(from, curve, bills)
    from = month.to
    months.push(month)
  }

  months
}

fn month_starting(from: DayNumber, curve: Curve, bills: [Bill]) -> Month {
  claim result.from == from and result.to > from
  claim result.used == curve.use_between(result.from, result.to)

  name = date_of(from).year_month()
  to = from + time.days_in_month(name.year, name.month)
  first_bill = bills.partition_point(bill => bill.last_day() < from)
  end_bill = bills.partition_point(bill => bill.last_day() < to)
  var covered_days = 0, unmeasured_days = 0
  for piece in curve.pieces_within(from, to) {
    days = min(piece.to(), to) - max(piece.from, from)
    covered_days += days
    if piece.source != :measured { unmeasured_days += days }
  }

  Month {
    name,
    from,
    to,
    used: curve.use_between(from, to),
    covered_days,
    unmeasured_days,
    bills: copy bills[first_bill..end_bill],
  }
}
