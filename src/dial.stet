// Dials that roll over: works out what one with more digits would have shown.
part proofs/dial

import time { DayNumber }
import ./evidence { anchor_of, falling, first_too_low, sift }
import ./guarantees { latest_read }
import ./readings { BadReadings, Digits, History, Reading, date_of, turn_of }
import ./segment { Units, max_units }

// Says that `shown` is just `longer` on dials that go back to 0 at `turn`.
pub spec fn is_shown_as(longer: [Reading], shown: [Reading], turn: Int) -> Bool {
  turn > 0 and longer.size == shown.size and every at, reading in shown {
    reading.day == longer[at].day
      and reading.kind == longer[at].kind
      and reading.value == longer[at].value % turn
      and (reading.new_meter is none) == (longer[at].new_meter is none)
      and reading.opening() == longer[at].opening() % turn
  }
}

pub spec fn fits_dial(shown: [Reading], turn: Int) -> Bool {
  every reading in shown { reading.value < turn and reading.opening() < turn }
}

// Returns the actual reading before the one at `at`, on the same meter, if they both exist.
pub spec fn actual_before(history: [Reading], at: Int) -> Int? {
  if not 0 <= at < history.size or history[at].kind == :estimated { return none }
  if latest_read(history, at) < 0 { none } else { latest_read(history, at) }
}

// Says that each actual reading is under a turn above the one before it on its meter.
pub spec fn stays_within_turn(longer: [Reading], turn: Int) -> Bool {
  every at, reading in longer {
    if actual_before(longer, at) is some(first) {
      0 <= reading.value - longer[first].opening() < turn
    }
  }
}

// Says that the row is an actual reading, or that one comes later on the same meter.
pub spec fn is_settled(history: [Reading], at: Int) -> Bool {
  if not 0 <= at < history.size { return false }
  history[at].kind != :estimated or (history[at].new_meter is none and is_settled(history, at + 1))
}

// Says that a shorter dial would lose nothing: it starts in its first turn, each reading is under
// half a turn from the one before it, and only those between actual readings go back past the top.
pub spec fn can_be_traced(longer: [Reading], turn: Int) -> Bool {
  turn > 0
    and stays_within_turn(longer, turn)
    and (longer.is_empty() or longer[0].value < turn)
    and every at in 1..longer.size {
      (before, value) = (longer[at - 1].opening(), longer[at].value)
      -turn < 2 * (value - before) < turn
        and if value / turn < before / turn {
          latest_read(longer, at) >= 0 and is_settled(longer, at)
        }
    }
}

// A rollover changes nothing: such readings are accepted, and come back just as they were.
pub proof fn rollover_is_undone(longer: History, shown: History, digits: Digits) {
  require is_shown_as(longer, shown, turn_of(digits)), fits_dial(shown, turn_of(digits))
  require can_be_traced(longer, turn_of(digits))
  claim if unroll(shown, digits) returns history { history == longer }
  claim not (unroll(shown, digits) fails _)

  turns_are_traced(longer, shown, turn_of(digits))
}

// Says that going on past the top gets from `before` to `after` in under half a turn.
fn rolls_over(before: Units, after: Units, turn: Int) -> Bool { 2 * (turn - before + after) < turn }

// Returns 1 if the step to `reading` looks like a rollover, and -1 if it looks like a step back
// past the top. Only an estimate can be on the wrong side of the top.
fn crossing_to(before: Reading, reading: Reading, turn: Int) -> Int {
  if rolls_over(before.opening(), reading.value, turn) { return 1 }
  has_estimate = anchor_of(before) is none or reading.kind == :estimated
  if has_estimate and 4 * (reading.value - before.opening()) > 3 * turn { -1 } else { 0 }
}

// Returns the readings with their turns added. Each meter starts with as few as keep it from going
// below zero.
pub fn unroll(shown: History, digits: Digits) -> History {
  require shown.all(reading => max(reading.value, reading.opening()) < turn_of(digits))
  claim if succeeds { is_shown_as(result, shown, turn_of(digits)) }
  claim if succeeds { stays_within_turn(result, turn_of(digits)) }
  claim if is_traceable(shown, turn_of(digits))
      and (every at, reading in shown {
        reading.value + traced(shown, at, turn_of(digits)) * turn_of(digits) <= max_units
      }) {
    succeeds and every at, reading in shown {
      result[at].value == reading.value + traced(shown, at, turn_of(digits)) * turn_of(digits)
    }
  }

  turn = turn_of(digits)
  turns = count_turns(shown, turn)
  least = least_turns(shown, turns)
  var history = List<Reading>(), start = 0
  for at, reading in shown {
    if at == 0 { start = opening_turns(reading, least[0]) }
    value = with_turns(reading.value, start + turns[at], turn, reading.day)
    var unrolled = Reading { ..reading, value }
    if reading.new_meter is some(opening) {
      start = least[at]
      unrolled.new_meter = with_turns(opening, start, turn, reading.day)
    }

    history.push(unrolled)
  }

  history
}

fn with_turns(value: Units, turns: Int, turn: Int, day: DayNumber) -> Units {
  Units.of(value + turns * turn) else fail BadReadings {
    message: "the reading of {value} on {date_of(day)} would pass 12 digits with its turns added",
  }
}

// Returns the turns that each row's meter needs, for none of its later readings to be below zero.
fn least_turns(shown: [Reading], turns: [Int]) -> List<Int> {
  var least = List.filled(shown.size, 0)
  for at in reverse 1..shown.size {
    least[at - 1] = max(opening_turns(shown[at], least[at]), -turns[at])
  }

  least
}

// Returns how many times each row's meter had rolled over by then.
fn count_turns(shown: [Reading], turn: Int) -> List<Int> {
  proved require turn > 0
  claim if succeeds {
    result.size == shown.size and every at in 0..result.size { is_within_turn(shown, result, at) }
  }

  claim if is_traceable(shown, turn) {
    succeeds and every at, count in result { count == traced(shown, at, turn) }
  }

  var turns = List<Int>(), last_read: Int? = none
  for at, reading in shown {
    invariant turns.size == at and (last_read else -1) == latest_read(shown, at)

    // Only estimates that are still to be settled can have too many turns.
    invariant if is_traceable(shown, turn) {
      every done, count in turns {
        count == traced(shown, done, turn)
          or (0 <= latest_read(shown, at) < done
            and is_settled(shown, at)
            and 0
              < count - traced(shown, done, turn)
              <= turns[at - 1] - traced(shown, at - 1, turn))
      }
    }

    turns.push(if at == 0 { 0 } else { follow(shown[at - 1], turns[at - 1], reading, turn) })
    if reading.kind != :estimated and last_read is some(first) {
      settle(shown, edit turns, first, at, turn)
    }

    if anchor_of(reading) is not none { last_read = at }
  }

  turns
}

// Returns the turns that the use after a reading is counted from.
fn opening_turns(reading: Reading, turns: Int) -> Int {
  if reading.new_meter is none { turns } else { 0 }
}

// Returns the turns of `reading`, going only by an earlier one that has `turns`.
fn follow(before: Reading, turns: Int, reading: Reading, turn: Int) -> Int {
  opening_turns(before, turns) + crossing_to(before, reading, turn)
}

// Like `follow`, but an estimate may have been on the wrong side of the top, so it can go back too.
fn follow_either_way(before: Reading, turns: Int, reading: Reading, turn: Int) -> Int {
  forward = follow(before, turns, reading, turn)
  if forward > 0 and rolls_over(reading.value, before.opening(), turn) {
    opening_turns(before, turns) - 1
  } else {
    forward
  }
}

// `first` and `last` are actual readings of a meter, with only estimates between them. An estimate
// mustn't bend the curve, so whatever those say, this leaves the two under a turn apart.
fn settle(shown: [Reading], edit turns: [Int], first: Int, last: Int, turn: Int) {
  proved require 0 <= first < last < shown.size and turns.size == last + 1 and turn > 0
  proved require actual_before(shown, last) == first
  claim every at, count in turns {
    if at <= first { count == (old turns)[at] }
  }

  claim if succeeds { is_within_turn(shown, turns, last) }
  claim if is_traceable(shown, turn) and is_ahead(shown, old turns, first, turn) {
    succeeds and every at, count in turns { count == traced(shown, at, turn) }
  }

  (from, to) = (shown[first], shown[last])
  steps = List.filled_by(last - first, at => step_to(shown, first + 1 + at, turn))
  if steps.sum() >= turn and steps.all(step => 2 * step < turn) { fail whole_turn(from, to) }
  start = opening_turns(from, turns[first])
  alone = follow(from, turns[first], to, turn)
  if turns[last] != alone {
    for at in first + 1..last + 1 {
      invariant if is_traceable(shown, turn) and is_ahead(shown, old turns, first, turn) {
        every done in 0..at { turns[done] == traced(shown, done, turn) }
      }

      turns[at] = follow_either_way(shown[at - 1], turns[at - 1], shown[at], turn)
    }
  }

  if to.value >= from.opening() {
    turns[last] = start
  } else if alone > start or turns[last] > start {
    turns[last] = start + 1
  } else {
    // This is refused here, while the readings are still the ones in the file.
    fail falling(from.day, from.opening(), to.day, to.value)
  }
}

// Returns how far the dial seems to move from the row before `at`.
fn step_to(shown: [Reading], at: Int, turn: Int) -> Int {
  shown[at].value - shown[at - 1].opening() + crossing_to(shown[at - 1], shown[at], turn) * turn
}

fn whole_turn(from: Reading, to: Reading) -> BadReadings {
  BadReadings {
    message: "the readings from {date_of(from.day)} to {date_of(to.day)} go round a whole turn or "
      + "more, which --digits can't count: leave that option out, and write the extra digit yourself",
  }
}

// The curve refuses a very low estimate too, but would quote the readings with their turns added.
pub fn refuse_low_estimate(history: [Reading], digits: Digits) {
  (found, turn) = (sift(history), turn_of(digits))
  last = found.anchors.last() else return
  estimate = first_too_low(last, found.pending) else return
  if last.opening < turn { return }
  fail BadReadings {
    message: "the estimate of {estimate.value % turn} on {date_of(estimate.day)} is under half the "
      + "{last.opening % turn} that was read on {date_of(last.day)}, with their turns added",
    may_be_rollover: true,
  }
}
