// What the supplier billed, estimates and all.
part proofs/bills

import time { DayNumber }
import ./readings { History, Reading }

// `start` and `end` are the history's rows `first` and `last`. The amount is negative if the bill
// gives back units that were overestimated.
pub data Bill { first: Int, last: Int, start: Reading, end: Reading, amount: Int }
  where start.day < end.day

pub fn Bill.days(self) -> Int { @end.day - @start.day }

// A bill belongs to the month of this day, so one that's read on 1 March is February's.
pub fn Bill.last_day(self) -> DayNumber { @end.day - 1 }

pub fn Bill.is_estimated(self) -> Bool { @end.kind == :estimated }

// Returns how far the dials moved from the first reading to the last, each on its own meter.
pub spec fn dial_movement(history: [Reading]) -> Int {
  if history.size < 2 { return 0 }
  (before, last) = (history[history.size - 2], history[history.size - 1])
  dial_movement(history[..history.size - 1]) + last.value - (before.new_meter else before.value)
}

pub spec fn moved_between(history: [Reading], first: Int, last: Int) -> Int {
  if not 0 <= first <= last < history.size { return 0 }
  dial_movement(history[..last + 1]) - dial_movement(history[..first + 1])
}

// Says that the bill is for what the dials moved between two rows, with only replacements between.
pub spec fn is_bill_of(bill: Bill, history: [Reading]) -> Bool {
  0 <= bill.first < bill.last < history.size
    and bill.start == history[bill.first]
    and bill.end == history[bill.last]
    and bill.end.kind != :replaced
    and (every at in bill.first + 1..bill.last { history[at].kind == :replaced })
    and bill.amount == moved_between(history, bill.first, bill.last)
}

// Says that each bill starts where the one before it ended, and that no reading is left unbilled.
pub spec fn are_bills_of(bills: [Bill], history: [Reading]) -> Bool {
  (every at, bill in bills {
    is_bill_of(bill, history) and bill.first == billed_to(bills[..at])
  })
    and billed_to(bills) >= 0
    and every at in billed_to(bills) + 1..history.size { history[at].kind == :replaced }
}

pub spec fn billed_to(bills: [Bill]) -> Int {
  if bills.last() is some(bill) { bill.last } else { 0 }
}

pub spec fn are_in_order(bills: [Bill]) -> Bool {
  every at in 0..bills.size {
    every later in at + 1..bills.size { bills[at].end.day < bills[later].end.day }
  }
}

// A replacement doesn't end a bill, or its month would seem to have an extra one.
pub fn bills_for(history: [Reading]) -> List<Bill> {
  claim are_bills_of(result, history)
  claim if history.last() is some(last) and last.kind != :replaced {
    result.sum(bill => bill.amount) == dial_movement(history)
  }

  if history.is_empty() { return [] }
  var bills = List<Bill>(), start = 0, amount = 0
  for at in 1..history.size {
    invariant bills.sum(bill => bill.amount) + amount == dial_movement(history[..at])
    invariant history[at - 1].kind == :replaced or amount == 0
    invariant start == billed_to(bills) and 0 <= start < at
    invariant amount == dial_movement(history[..at]) - dial_movement(history[..start + 1])

    amount += history[at].value - history[at - 1].opening()
    if history[at].kind == :replaced { continue }
    bills.push(Bill { first: start, last: at, start: history[start], end: history[at], amount })
    (start, amount) = (at, 0)
  }

  bills
}
