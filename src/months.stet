// Calendar months, each with its fair use and the bills that fell in it.
part proofs/months

import time { DayNumber, YearMonth }
import ./bills { Bill, are_in_order }
import ./curve { Curve }
import ./readings { date_of }

// The month's days are `from..to`. Of those, the curve covers `covered_days`, and no meter
// measured `unmeasured_days` of them.
pub data Month {
  name: YearMonth,
  from: Int,
  to: Int,
  used: Int,
  covered_days: Int,
  unmeasured_days: Int,
  bills: List<Bill>,
}

pub fn Month.days(self) -> Int { @to - @from }

pub fn Month.billed(self) -> Int { @bills.sum(bill => bill.amount) }

// Says that the month's days are those that the calendar gives its name.
pub spec fn is_calendar_month(month: Month) -> Bool {
  month.from == month.name.first_day().day_number()
    and month.to == month.name.last_day().day_number() + 1
}

// Says that the month has just the bills whose last day is in it, and just its own days' use.
pub spec fn has_own_figures(month: Month, curve: Curve, bills: [Bill]) -> Bool {
  month.used == curve.use_between(month.from, month.to)
    and month.bills == bills.filter(bill => month.from <= bill.end.day - 1 < month.to)
}

pub spec fn are_months_of(months: [Month], curve: Curve, bills: [Bill]) -> Bool {
  (every month in months {
    is_calendar_month(month) and has_own_figures(month, curve, bills)
  }) and (every at in 1..months.size { months[at].from == months[at - 1].to })
}

// Returns the months from that of `first_day` to the end of the curve.
pub fn months_of(curve: Curve, bills: [Bill], first_day: DayNumber) -> List<Month> {
  require first_day <= curve.first_day
  proved require are_in_order(bills)
  proved require every bill in bills { first_day < bill.end.day <= curve.end_day() }
  claim are_months_of(result, curve, bills)
  claim every month in result { month.used >= 0 }

  // No unit is lost or counted twice.
  claim result.sum(month => month.used) == curve.use_between(curve.first_day, curve.end_day())

  // Each bill lands in exactly one month.
  claim result.flat_map(month => month.bills) == bills
  claim result.sum(month => month.bills.sum(bill => bill.amount)) == bills.sum(bill => bill.amount)

  proof first_of_month(first_day)
  var months = List<Month>(), from: Int = first_day - (date_of(first_day).day - 1)
  while from < curve.end_day() {
    invariant months.sum(month => month.used) == curve.total_before(from)
    invariant are_months_of(months, curve, bills)
    invariant if months.last() is some(last) { last.to == from } else { from <= first_day }
    invariant if DayNumber.of(from) is some(day) { date_of(day).day == 1 }
    invariant months.flat_map(month => month.bills) == bills.filter(bill => bill.end.day - 1 < from)
    invariant months.sum(month => month.bills.sum(bill => bill.amount))
      == months.flat_map(month => month.bills).sum(bill => bill.amount)

    month = month_starting(from, curve, bills)
    proof earlier_bills_grow(bills, from, month.to)
    from = month.to
    months.push(month)
  }

  months
}

fn month_starting(from: DayNumber, curve: Curve, bills: [Bill]) -> Month {
  proved require date_of(from).day == 1 and are_in_order(bills)
  claim result.from == from and result.to > from
  claim is_calendar_month(result) and has_own_figures(result, curve, bills)
  claim if DayNumber.of(result.to) is some(next) { date_of(next).day == 1 }

  name = date_of(from).year_month()
  to = from + time.days_in_month(name.year, name.month)
  first_bill = bills.partition_point(bill => bill.last_day() < from)
  end_bill = bills.partition_point(bill => bill.last_day() < to)
  proof calendar_month(from)
  proof bills_between(bills, from, to, first_bill, end_bill)
  var covered_days = 0, unmeasured_days = 0
  for piece in curve.pieces_within(from, to) {
    days = min(piece.to(), to) - max(piece.from, from)
    covered_days += days
    if piece.source != :measured { unmeasured_days += days }
  }

  Month {
    name,
    from,
    to,
    used: curve.use_between(from, to),
    covered_days,
    unmeasured_days,
    bills: copy bills[first_bill..end_bill],
  }
}
