// Finds the bills that make up for earlier days, and splits each into its parts.
part proofs/catch_ups

import time { DayNumber }
import ./bills { Bill, are_bills_of, is_bill_of, moved_between }
import ./curve { Curve }
import ./evidence { anchor_of }
import ./guarantees { keeps_actual_use, latest_read, on_one_meter }
import ./readings { Reading }

// The estimates since `since` billed `billed` units, for days on which the curve has `used`.
pub data Estimates { count: Int, since: DayNumber, billed: Int, used: Int }

pub type Cause = estimates(Estimates) | long_wait(usual_days: Int)

// `recent` is the use of the bill's own days, or after a long wait, of as many as a bill usually
// has. `earlier` makes up for the days before those, and is negative if they were overbilled.
// `guessed` is the error in the estimate that ends the bill, if a replacement settled the others.
pub data Split { cause: Cause, recent: Int, earlier: Int, guessed: Int }

// `split` is none if the bill ends at the first actual reading, as its days were never measured.
pub data CatchUp { bill: Bill, split: Split? }

// The median of a bill and up to two on each side, or the shorter of the two in the middle.
pub spec fn usual_length(bills: [Bill], at: Int) -> Int {
  if not 0 <= at < bills.size { return 0 }
  near = bills[max(at - 2, 0)..min(at + 3, bills.size)]
  near.map(bill => bill.end.day - bill.start.day).sorted()[(near.size - 1) / 2]
}

spec fn starts_on_estimate(bill: Bill) -> Bool {
  bill.start.kind == :estimated and bill.start.new_meter is none
}

// Says that someone read the dial that the bill's opening estimate guessed at, or else that the
// bill runs between actual readings for over half as long again as usual.
pub spec fn catches_up(bill: Bill, usual_days: Int) -> Bool {
  if starts_on_estimate(bill) {
    bill.end.kind == :actual or bill.last > bill.first + 1
  } else {
    bill.end.kind == :actual and 2 * (bill.end.day - bill.start.day) > 3 * usual_days
  }
}

// Says that the parts add up to the bill, and that each is what the note will say that it is.
pub spec fn is_explained(
  found: CatchUp,
  history: [Reading],
  curve: Curve,
  usual_days: Int,
) -> Bool {
  (bill, from, to) = (found.bill, found.bill.start.day, found.bill.end.day)
  split = found.split else return starts_on_estimate(bill) and latest_read(history, bill.first) < 0
  split.recent + split.earlier + split.guessed == bill.amount
    and (split.guessed == 0 or bill.end.kind == :estimated)
    and match split.cause {
      :long_wait(days) => not starts_on_estimate(bill)
        and days == usual_days
        and 0 < days < to - from
        and split.recent == curve.use_between(to - days, to)
        and split.earlier == curve.use_between(from, to - days)
      :estimates(estimates) => starts_on_estimate(bill)
        and sums_up(estimates, history, bill.first, curve)
        and split.recent == curve.use_between(from, to)
        and split.earlier == estimates.used - estimates.billed
    }
}

// Says that `estimates` is about the rows after an actual reading, up to and including `last`.
pub spec fn sums_up(estimates: Estimates, history: [Reading], last: Int, curve: Curve) -> Bool {
  actual = latest_read(history, last)
  0 <= actual < last < history.size
    and estimates.count == last - actual
    and estimates.since == history[actual].day
    and estimates.billed == moved_between(history, actual, last)
    and estimates.used == curve.use_between(history[actual].day, history[last].day)
}

// Says that just the catch-up bills were found, each once and in order, and that each is explained.
pub spec fn are_catch_ups_of(
  catch_ups: [CatchUp],
  history: [Reading],
  bills: [Bill],
  curve: Curve,
) -> Bool {
  catch_ups.map(found => found.bill) == catching_up_before(bills, bills.size)
    and every found in catch_ups {
      any at in 0..bills.size {
        found.bill == bills[at] and is_explained(found, history, curve, usual_length(bills, at))
      }
    }
}

// Returns the catch-up bills among the first `end`.
pub spec fn catching_up_before(bills: [Bill], end: Int) -> [Bill] {
  if not 0 < end <= bills.size { return [] }
  (earlier, bill) = (catching_up_before(bills, end - 1), bills[end - 1])
  if catches_up(bill, usual_length(bills, end - 1)) { earlier + [bill] } else { earlier }
}

// Says that no bill on an actual reading differs from its own days' use without being explained.
pub spec fn leave_no_surprise(catch_ups: [CatchUp], bills: [Bill], curve: Curve) -> Bool {
  every bill in bills {
    if bill.end.kind == :actual and bill.amount != curve.use_between(bill.start.day, bill.end.day) {
      catch_ups.map(found => found.bill).has(bill)
    }
  }
}

pub fn find_catch_ups(history: [Reading], bills: [Bill], curve: Curve) -> List<CatchUp> {
  proved require are_bills_of(bills, history) and keeps_actual_use(curve, history)
  claim are_catch_ups_of(result, history, bills, curve)
  claim leave_no_surprise(result, bills, curve)

  var catch_ups = List<CatchUp>()
  for at, bill in bills {
    invariant catch_ups.map(found => found.bill) == catching_up_before(bills, at)

    usual_days = usual_days_at(bills, at)
    if catch_up(bill, history, curve, usual_days) is some(found) { catch_ups.push(found) }
  }

  prove every bill in bills {
    if bill.end.kind == :actual and not starts_on_estimate(bill) {
      bill.amount == curve.use_between(bill.start.day, bill.end.day)
    }
  } by {
    actual_rows_agree(curve, history, bill.first, bill.last)
  }

  catch_ups
}

// Only the nearby bills count, since a supplier may change how often it bills.
fn usual_days_at(bills: [Bill], at: Int) -> Int {
  require 0 <= at < bills.size
  claim result == usual_length(bills, at) and result > 0

  var lengths = bills[max(at - 2, 0)..min(at + 3, bills.size)].map(bill => bill.days())
  lengths.sort()
  lengths[(lengths.size - 1) / 2]
}

// No part is worked out from the bill's amount, so that their adding up to it means something.
fn catch_up(bill: Bill, history: [Reading], curve: Curve, usual_days: Int) -> CatchUp? {
  proved require is_bill_of(bill, history) and keeps_actual_use(curve, history) and usual_days > 0
  claim (result is not none) == catches_up(bill, usual_days)
  claim if result is some(found) {
    found.bill == bill and is_explained(found, history, curve, usual_days)
  }

  if anchor_of(bill.start) is not none {
    if bill.is_estimated() or not is_long(bill.days(), usual_days) { return none }
    earlier = curve.use_between(bill.start.day, bill.end.day - usual_days)
    recent = curve.use_between(bill.end.day - usual_days, bill.end.day)
    proof actual_rows_agree(curve, history, bill.first, bill.last)
    return CatchUp {
      bill,
      split: Split { cause: :long_wait(usual_days), recent, earlier, guessed: 0 },
    }
  }

  if history[bill.first + 1].kind == :estimated { return none }
  estimates = estimates_ending(history, bill.first, curve) else return CatchUp { bill, split: none }
  recent = curve.use_between(bill.start.day, bill.end.day)
  earlier = estimates.used - estimates.billed
  guessed = if bill.is_estimated() {
    overestimate(history[bill.last - 1], bill.end, curve)
  } else {
    0
  }

  proof settled_estimates_agree(curve, history, bill)
  CatchUp { bill, split: Split { cause: :estimates(estimates), recent, earlier, guessed } }
}

// Returns how far an estimate is above the curve, counting from the actual reading just before it.
fn overestimate(actual: Reading, estimate: Reading, curve: Curve) -> Int {
  estimate.value - actual.opening() - curve.use_between(actual.day, estimate.day)
}

// A bill that's nearer to two usual ones than to one has probably missed a visit.
fn is_long(days: Int, usual_days: Int) -> Bool { 2 * days > 3 * usual_days }

// Sums up the run of estimates that ends at the row `last`, if an actual reading comes before it.
pub fn estimates_ending(history: [Reading], last: Int, curve: Curve) -> Estimates? {
  require 0 <= last < history.size
  claim if result is some(estimates) {
    sums_up(estimates, history, last, curve)
  } else {
    latest_read(history, last) < 0
  }

  at = try history[..last].find_last_where(reading => anchor_of(reading) is not none)
  proof one_meter_telescopes(history, at, last)
  (anchor, estimate) = (history[at], history[last])
  Estimates {
    count: last - at,
    since: anchor.day,
    billed: estimate.value - anchor.opening(),
    used: curve.use_between(anchor.day, estimate.day),
  }
}
