// What the supplier billed, estimates and all.
import time { DayNumber }
import ./readings { Reading }

// The amount is negative if the bill gives back units that were overestimated.
pub data Bill { start: Reading, end: Reading, amount: Int }

pub fn Bill.days(self) -> Int { @end.day - @start.day }

// A bill belongs to the month of this day, so one that's read on 1 March is February's.
pub fn Bill.last_day(self) -> DayNumber { @end.day - 1 }

pub fn Bill.is_estimated(self) -> Bool { @end.kind == :estimated }

// Returns how far the dials moved from the first reading to the last, each on its own meter.
pub spec fn dial_movement(history: [Reading]) -> Int {
  if history.size < 2 { return 0 }
  (before, last) = (history[history.size - 2], history[history.size - 1])
  dial_movement(history[..history.size - 1]) + last.value - (before.new_meter else before.value)
}

// A replacement doesn't end a bill, or its month would seem to have an extra one.
pub fn bills_for(history: [Reading]) -> List<Bill> {
  claim if history.last() is some(last) and last.kind != :replaced {
    result.sum(bill => bill.amount) == dial_movement(history)
  }

  if history.is_empty() { return [] }
  var bills = List<Bill>(), start = 0, amount = 0
  for at in 1..history.size {
    invariant bills.sum(bill => bill.amount) + amount == dial_movement(history[..at])
    invariant history[at - 1].kind == :replaced or amount == 0

    amount += history[at].value - history[at - 1].opening()
    if history[at].kind == :replaced { continue }
    bills.push(Bill { start: history[start], end: history[at], amount })
    (start, amount) = (at, 0)
  }

  bills
}
