// How bills in date order divide into months.
part of months

proof fn earlier_bills_grow(bills: [Bill], from: Int, to: Int) {
  require are_in_order(bills), from <= to
  claim bills.filter(bill => bill.end.day - 1 < to)
    == bills.filter(bill => bill.end.day - 1 < from)
      + bills.filter(bill => from <= bill.end.day - 1 < to)

  if bills.size > 0 { earlier_bills_grow(bills[..bills.size - 1], from, to) }
}

proof fn bills_between(bills: [Bill], from: Int, to: Int, first: Int, end: Int) {
  require 0 <= first <= end <= bills.size
  require every at, bill in bills { (from <= bill.end.day - 1 < to) == (first <= at < end) }
  claim bills[first..end] == bills.filter(bill => from <= bill.end.day - 1 < to)

  if bills.size > 0 {
    bills_between(
      bills[..bills.size - 1],
      from,
      to,
      min(first, bills.size - 1),
      min(end, bills.size - 1),
    )
  }
}

proof fn first_of_month(day: DayNumber) {
  claim DayNumber.of(day - (date_of(day).day - 1)) is some(first) and date_of(first).day == 1

  time.epoch_day_round_trip(time.Date { ..date_of(day), day: 1 })
}

proof fn calendar_month(from: DayNumber) {
  require date_of(from).day == 1

  spec name = date_of(from).year_month()
  spec to = from + time.days_in_month(name.year, name.month)
  claim from == name.first_day().day_number() and to == name.last_day().day_number() + 1
  claim if DayNumber.of(to) is some(next) { date_of(next).day == 1 }

  if name.month < 12 {
    time.epoch_day_round_trip(time.Date { year: name.year, month: name.month + 1, day: 1 })
  } else if name.year < 9999 {
    time.epoch_day_round_trip(time.Date { year: name.year + 1, month: 1, day: 1 })
  }
}
