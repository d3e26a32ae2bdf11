// Dials that roll over: works out what one with more digits would have shown.
part proofs/dial

import time { DayNumber }
import ./evidence { anchor_of, falling }
import ./guarantees { latest_read }
import ./readings { BadReadings, Digits, History, Reading, date_of, turn_of }
import ./segment { Units, max_units }

// Says that `shown` is just `longer` on dials that go back to 0 at `turn`.
pub spec fn is_shown_as(longer: [Reading], shown: [Reading], turn: Int) -> Bool {
  turn > 0 and longer.size == shown.size and every at, reading in shown {
    reading.day == longer[at].day
      and reading.kind == longer[at].kind
      and reading.value == longer[at].value % turn
      and (reading.new_meter is none) == (longer[at].new_meter is none)
      and reading.opening() == longer[at].opening() % turn
  }
}

pub spec fn fits_dial(shown: [Reading], turn: Int) -> Bool {
  every reading in shown { reading.value < turn and reading.opening() < turn }
}

// Returns the actual reading before the one at `at`, on the same meter, if they both exist.
pub spec fn actual_before(history: [Reading], at: Int) -> Int? {
  if not 0 <= at < history.size or history[at].kind == :estimated { return none }
  if latest_read(history, at) < 0 { none } else { latest_read(history, at) }
}

// Says that each actual reading is under a turn above the one before it on its meter.
pub spec fn stays_within_turn(longer: [Reading], turn: Int) -> Bool {
  every at, reading in longer {
    if actual_before(longer, at) is some(first) {
      0 <= reading.value - longer[first].opening() < turn
    }
  }
}

// Says that the row is an actual reading, or that one comes later on the same meter.
pub spec fn is_settled(history: [Reading], at: Int) -> Bool {
  if not 0 <= at < history.size { return false }
  history[at].kind != :estimated or (history[at].new_meter is none and is_settled(history, at + 1))
}

// Says that the meter which the row `at` opens is in its first turn then, or at a later reading.
pub spec fn shows_first_turn(longer: [Reading], at: Int, turn: Int) -> Bool {
  if not 0 <= at < longer.size { return false }
  if longer[at].opening() < turn { return true }
  next = longer.get(at + 1) else return false
  next.value < turn or (next.new_meter is none and shows_first_turn(longer, at + 1, turn))
}

// Says that no meter has turns from before the file began that it could do without.
pub spec fn has_no_spare_turns(longer: [Reading], turn: Int) -> Bool {
  every at, reading in longer {
    (if at == 0 or reading.new_meter is not none { shows_first_turn(longer, at, turn) })
      and (if at == 0 and reading.new_meter is not none { reading.value < turn })
  }
}

// Says that a shorter dial would show every step: no actual reading falls, and each reading is
// under half a turn from the one before it. One that goes back past the top is under a quarter turn
// from it, unless it's between two actual readings.
pub spec fn can_be_traced(longer: [Reading], turn: Int) -> Bool {
  turn > 0 and has_no_spare_turns(longer, turn) and every at in 1..longer.size {
    (before, value) = (longer[at - 1].opening(), longer[at].value)
    -turn < 2 * (value - before) < turn
      and (if actual_before(longer, at) is some(first) { longer[first].opening() <= value })
      and if value / turn < before / turn {
        4 * (before - value) < turn or (latest_read(longer, at) >= 0 and is_settled(longer, at))
      }
  }
}

// A rollover changes nothing: such readings come back just as they were, so no turn is gained or
// lost. They're refused just if two actual readings are a whole turn apart.
pub proof fn rollover_is_undone(longer: History, shown: History, digits: Digits) {
  require is_shown_as(longer, shown, turn_of(digits)), fits_dial(shown, turn_of(digits))
  require can_be_traced(longer, turn_of(digits))
  claim if unroll(shown, digits) returns history {
    history == longer and stays_within_turn(longer, turn_of(digits))
  }

  claim if stays_within_turn(longer, turn_of(digits)) { not (unroll(shown, digits) fails _) }

  turns_are_traced(longer, shown, turn_of(digits))
}

// Says that going on past the top gets from `before` to `after` in under half a turn.
fn rolls_over(before: Units, after: Units, turn: Int) -> Bool { 2 * (turn - before + after) < turn }

// Returns 1 if the step to `reading` looks like a rollover, and -1 if it looks like a step back
// past the top. Only an estimate can be on the wrong side of the top.
fn crossing_to(before: Reading, reading: Reading, turn: Int) -> Int {
  if rolls_over(before.opening(), reading.value, turn) { return 1 }
  has_estimate = anchor_of(before) is none or reading.kind == :estimated
  if has_estimate and 4 * (reading.value - before.opening()) > 3 * turn { -1 } else { 0 }
}

// Returns the readings with their turns added. Each meter starts with as few as keep it from going
// below zero.
pub fn unroll(shown: History, digits: Digits) -> History {
  require shown.all(reading => max(reading.value, reading.opening()) < turn_of(digits))
  claim if succeeds { is_shown_as(result, shown, turn_of(digits)) }
  claim if succeeds { stays_within_turn(result, turn_of(digits)) }
  claim if succeeds and is_traceable(shown, turn_of(digits)) {
    every at, reading in result { is_traced(reading, shown, at, turn_of(digits)) }
  }

  claim if is_traceable(shown, turn_of(digits))
      and hides_no_turn(shown, turn_of(digits))
      and fits_twelve_digits(shown, turn_of(digits)) {
    succeeds
  }

  turn = turn_of(digits)
  crossings = find_crossings(shown, turn)
  history = add_turns(shown, crossings, turn)
  proof settled_is_within_turn(history, shown, crossings, turn)
  history
}

fn add_turns(shown: History, crossings: [Int], turn: Int) -> History {
  proved require crossings.size == shown.size and turn > 0 and fits_dial(shown, turn)
  claim if succeeds {
    is_shown_as(result, shown, turn) and crosses(result, shown, crossings, turn)
  }

  claim if succeeds and are_short_ways(crossings, shown, turn) {
    every at, reading in result { is_traced(reading, shown, at, turn) }
  }

  claim if are_short_ways(crossings, shown, turn) and fits_twelve_digits(shown, turn) { succeeds }

  least = least_turns(shown, crossings)
  proof least_is_needed(least, shown, crossings, turn)
  var history = List<Reading>(), turns = 0
  for at, reading in shown {
    invariant history.size == at and is_shown_as(history, shown[..at], turn)
    invariant at == 0
      or (turns >= least[at - 1]
        and history[at - 1].opening() == shown[at - 1].opening() + turns * turn)
    invariant if are_short_ways(crossings, shown, turn) {
      (at == 0 or turns == traced_opening(shown, at - 1, turn))
        and every done, unrolled in history { is_traced(unrolled, shown, done, turn) }
    }

    turns = if at == 0 { closing_turns(reading, least[0]) } else { turns + crossings[at] }
    var unrolled = Reading { ..reading, value: with_turns(reading.value, turns, turn, reading.day) }
    if reading.new_meter is some(opening) {
      turns = least[at]
      unrolled.new_meter = with_turns(opening, turns, turn, reading.day)
    }

    history.push(unrolled)
  }

  history
}

fn with_turns(value: Units, turns: Int, turn: Int, day: DayNumber) -> Units {
  proved require value < turn and turns >= 0
  claim succeeds == (value + turns * turn <= max_units)
  claim if succeeds { result == value + turns * turn and result % turn == value }

  Units.of(value + turns * turn) else fail BadReadings {
    message: "the reading of {value} on {date_of(day)} would pass 12 digits with its turns added",
  }
}

// Returns the turns that each row's opening needs, for no later reading of its meter to be below
// zero.
fn least_turns(shown: [Reading], crossings: [Int]) -> List<Int> {
  proved require crossings.size == shown.size
  claim result.size == shown.size
    and every at in 0..shown.size { is_least(result, shown, crossings, at) }

  var least = List.filled(shown.size, 0)
  for at in reverse 1..shown.size {
    least[at - 1] = max(closing_turns(shown[at], least[at]) - crossings[at], 0)
  }

  least
}

// Returns the turns that a row's own value needs. A meter that's taken out needs none for later.
fn closing_turns(reading: Reading, opening_turns: Int) -> Int {
  if reading.new_meter is none { opening_turns } else { 0 }
}

// Returns 1 for each row that's reached by going on past the top, -1 by going back past it, or 0.
fn find_crossings(shown: [Reading], turn: Int) -> List<Int> {
  proved require turn > 0 and fits_dial(shown, turn)
  claim if succeeds {
    result.size == shown.size and every at in 0..shown.size { is_within_turn(shown, result, at) }
  }

  claim if succeeds and is_traceable(shown, turn) { are_short_ways(result, shown, turn) }
  claim if is_traceable(shown, turn) and hides_no_turn(shown, turn) { succeeds }

  var crossings = List<Int>(), last_read: Int? = none
  for at, reading in shown {
    invariant crossings.size == at and (last_read else -1) == latest_read(shown, at)
    invariant every done in 0..at { is_within_turn(shown, crossings, done) }

    // Only estimates that are still to be settled can have missed a step back.
    invariant if is_traceable(shown, turn) {
      if latest_read(shown, at) >= 0 and is_settled(shown, at) {
        is_ahead(crossings, shown, latest_read(shown, at), turn)
      } else {
        are_short_ways(crossings, shown, turn)
      }
    }

    crossings.push(if at == 0 { 0 } else { crossing_to(shown[at - 1], reading, turn) })
    if reading.kind != :estimated and last_read is some(first) {
      settle(shown, edit crossings, first, at, turn)
    }

    if anchor_of(reading) is not none { last_read = at }
  }

  crossings
}

// `first` and `last` are actual readings of a meter, with only estimates between them. An estimate
// mustn't bend the curve, so whatever those say, this leaves the two under a turn apart, or fails.
fn settle(shown: [Reading], edit crossings: [Int], first: Int, last: Int, turn: Int) {
  proved require 0 <= first < last < shown.size and crossings.size == last + 1 and turn > 0
  proved require actual_before(shown, last) == first and fits_dial(shown, turn)
  claim crossings[..first + 1] == (old crossings)[..first + 1]
  claim if succeeds { is_within_turn(shown, crossings, last) }
  claim if is_traceable(shown, turn) and is_ahead(old crossings, shown, first, turn) {
    (if succeeds { are_short_ways(crossings, shown, turn) })
      and (if hides_no_turn(shown, turn) { succeeds })
  }

  spec was_ahead = is_traceable(shown, turn) and is_ahead(crossings, shown, first, turn)
  proof ahead_adds_turns(crossings, shown, first, last, turn)
  (from, to) = (shown[first], shown[last])
  is_lower = to.value < from.opening()
  too_many = crossings[first + 1..last + 1].sum() - if is_lower { 1 } else { 0 }
  if too_many == 0 { return }

  // This is refused here, while the readings are still the ones in the file.
  if too_many < 0 and is_lower and not rolls_over(from.opening(), to.value, turn) {
    fail falling(from.day, from.opening(), to.day, to.value)
  }

  // These are the rises if there are too many turns, and the falls if there are too few.
  direction = too_many.sign()
  sizes = List.filled_by(last - first, at => {
    row = first + 1 + at
    direction * (shown[row].value - shown[row - 1].opening() + crossings[row] * turn)
  })

  // A turn makes a rise into a fall, or a fall into a rise, so no step is chosen twice.
  chosen = largest(sizes, too_many.abs())
  prove if was_ahead and hides_no_turn(shown, turn) {
    too_many == sizes.count(size => 2 * size >= turn)
  } by {
    missed_steps_are_large(crossings, shown, sizes, first, last, turn)
  }

  for done, at in chosen {
    invariant crossings[first + 1..last + 1].sum()
      == (old crossings)[first + 1..last + 1].sum() - direction * done
    invariant if was_ahead { is_ahead(crossings, shown, first, turn) }
    invariant every later in done..chosen.size {
      crossings[first + 1 + chosen[later]] == (old crossings)[first + 1 + chosen[later]]
    }

    if too_many > 0 and 2 * sizes[at] < turn { fail whole_turn(from, to) }
    crossings[first + 1 + at] -= direction
  }

  // Only steps back that were missed have been changed, and as no turn is left over, they all have.
  proof ahead_adds_turns(crossings, shown, first, last, turn)
}

// Returns where the `count` largest sizes are. Among equals, it takes the latest.
fn largest(sizes: [Int], count: Int) -> List<Int> {
  require 0 <= count <= sizes.size
  claim result.size == count and result.all_distinct(at => at)
  claim every at in result { 0 <= at < sizes.size }
  claim every turn: Int {
    if count <= sizes.count(size => 2 * size >= turn) {
      every at in result { 2 * sizes[at] >= turn }
    }
  }

  var order = List.filled_by(sizes.size, at => at)
  order.sort_by_int(at => sizes[at])
  spec sorted = order.map(at => sizes[at])
  prove every turn: Int {
    if count <= sizes.count(size => 2 * size >= turn) {
      every rank in order.size - count..order.size { 2 * sorted[rank] >= turn }
    }
  } by {
    large_ones_come_last(sorted, order.size - count, turn)
  }

  order.split_off(order.size - count)
}

fn whole_turn(from: Reading, to: Reading) -> BadReadings {
  BadReadings {
    message: "the readings from {date_of(from.day)} to {date_of(to.day)} go round a whole turn or "
      + "more, which --digits can't count: leave that option out, and write the extra digit yourself",
  }
}
