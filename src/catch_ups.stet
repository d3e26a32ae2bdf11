// Finds the bills that make up for earlier days, and splits each into its parts.
import time { DayNumber }
import ./bills { Bill }
import ./curve { Curve }
import ./evidence { anchor_of }
import ./readings { Reading }

// The estimates since `since` billed `billed` units, for days on which the curve has `used`.
pub data Estimates { count: Int, since: DayNumber, billed: Int, used: Int }

pub type Cause = estimates(Estimates) | long_wait(usual_days: Int)

// `recent` is the use of the bill's own days, or after a long wait, of as many as a bill usually
// has. `earlier` makes up for the days before those, and is negative if they were overbilled.
// `guessed` is the error in the estimate that ends the bill, if a replacement settled the others.
pub data Split { cause: Cause, recent: Int, earlier: Int, guessed: Int }

// `split` is none if the bill ends at the first actual reading, as its days were never measured.
pub data CatchUp { bill: Bill, split: Split? }

pub fn find_catch_ups(history: [Reading], bills: [Bill], curve: Curve) -> List<CatchUp> {
  lengths = bills.map(bill => bill.days()).sorted()
  usual_days = lengths.get((lengths.size - 1) / 2) else return []
  bills.filter_map(bill => catch_up(bill, history, curve, usual_days))
}

fn catch_up(bill: Bill, history: [Reading], curve: Curve, usual_days: Int) -> CatchUp? {
  claim if result is some(found) and found.split is some(split) {
    found.bill == bill and split.recent + split.earlier + split.guessed == bill.amount
  }

  if anchor_of(bill.start) is not none {
    if bill.is_estimated() or not is_long(bill.days(), usual_days) { return none }
    earlier = curve.use_between(bill.start.day, bill.end.day - usual_days)
    recent = bill.amount - earlier
    return CatchUp {
      bill,
      split: Split { cause: :long_wait(usual_days), recent, earlier, guessed: 0 },
    }
  }

  start = history.partition_point(reading => reading.day < bill.start.day)
  if history[start + 1].kind == :estimated { return none }
  estimates = estimates_ending(history[..start + 1], curve)
    else return CatchUp { bill, split: none }
  recent = curve.use_between(bill.start.day, bill.end.day)
  earlier = estimates.used - estimates.billed
  guessed = bill.amount - recent - earlier
  CatchUp { bill, split: Split { cause: :estimates(estimates), recent, earlier, guessed } }
}

// A bill that's nearer to two usual ones than to one has probably missed a visit.
fn is_long(days: Int, usual_days: Int) -> Bool { 2 * days > 3 * usual_days }

// Sums up the run of estimates that `history` ends with, if an actual reading comes before it.
pub fn estimates_ending(history: [Reading], curve: Curve) -> Estimates? {
  earlier = history[..history.size - 1]
  at = try earlier.find_last_where(reading => anchor_of(reading) is not none)
  (anchor, last) = (history[at], history[earlier.size])
  Estimates {
    count: earlier.size - at,
    since: anchor.day,
    billed: last.value - anchor.opening(),
    used: curve.use_between(anchor.day, last.day),
  }
}
