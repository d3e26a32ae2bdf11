// Dials that roll over: works out what one with more digits would have shown.
//
// A step goes from one row to the next on the same meter. Its crossing is 1 if it goes on past the
// top, -1 if it goes back past it, and otherwise 0. The work is done in this order:
// 1. Each step gets the crossing that it appears to have by itself (`apparent_crossing`).
// 2. At each actual reading, the steps since the one before are made to agree with the two
//    (`settle`).
// 3. The crossings are added up into each reading's turns (`add_turns`).
part specs/dial, specs/dial_short_way, proofs/dial

import time { DayNumber }
import ./evidence { anchor_of }
import ./guarantees { latest_read }
import ./measuring { falling }
import ./readings { BadReadings, Digits, History, Reading, date_of, turn_of }
import ./segment { Units, max_units }

// Returns the readings with their turns added. Each meter starts with as few as keep it from going
// below zero.
pub fn unroll(shown: History, digits: Digits) -> History {
  require shown.all(reading => max(reading.value, reading.opening()) < turn_of(digits))
  claim if succeeds { is_shown_as(result, shown, turn_of(digits)) }
  claim if succeeds { stays_within_turn(result, turn_of(digits)) }
  claim if succeeds and short_way_can_be_found(shown, turn_of(digits)) {
    every at, reading in result { has_short_way_turns(reading, shown, at, turn_of(digits)) }
  }

  claim if short_way_can_be_found(shown, turn_of(digits))
      and hides_no_turn(shown, turn_of(digits))
      and fits_twelve_digits(shown, turn_of(digits)) {
    succeeds
  }

  turn = turn_of(digits)
  crossings = find_crossings(shown, turn)
  history = add_turns(shown, crossings, turn)
  proof settled_is_within_turn(history, shown, crossings, turn)
  history
}

// Returns the crossing of the step to each row. The first row's is 0.
fn find_crossings(shown: [Reading], turn: Int) -> List<Int> {
  proved require turn > 0 and fits_dial(shown, turn)
  claim if succeeds {
    result.size == shown.size and every at in 0..shown.size { adds_up_at(shown, result, at) }
  }

  claim if succeeds and short_way_can_be_found(shown, turn) { are_short_ways(result, shown, turn) }
  claim if short_way_can_be_found(shown, turn) and hides_no_turn(shown, turn) { succeeds }

  var crossings = List<Int>(), last_read: Int? = none
  for at, reading in shown {
    invariant crossings.size == at and (last_read else -1) == latest_read(shown, at)
    invariant every done in 0..at { adds_up_at(shown, crossings, done) }

    // Only estimates that are still to be settled can have missed a step back.
    invariant if short_way_can_be_found(shown, turn) {
      if latest_read(shown, at) >= 0 and is_settled(shown, at) {
        may_miss_steps_back(crossings, shown, latest_read(shown, at), turn)
      } else {
        are_short_ways(crossings, shown, turn)
      }
    }

    crossings.push(if at == 0 { 0 } else { apparent_crossing(shown[at - 1], reading, turn) })
    if reading.kind != :estimated and last_read is some(first) {
      settle(shown, edit crossings, first, at, turn)
    }

    if anchor_of(reading) is not none { last_read = at }
  }

  crossings
}

// A rise of over three quarters of a turn is a step back, but only an estimate can be on the wrong
// side of the top.
fn apparent_crossing(before: Reading, reading: Reading, turn: Int) -> Int {
  if rolls_over(before.opening(), reading.value, turn) { return 1 }
  has_estimate = anchor_of(before) is none or reading.kind == :estimated
  if has_estimate and 4 * (reading.value - before.opening()) > 3 * turn { -1 } else { 0 }
}

// Says that going on past the top gets from `before` to `after` in under half a turn.
fn rolls_over(before: Units, after: Units, turn: Int) -> Bool { 2 * (turn - before + after) < turn }

// `first` and `last` are actual readings of a meter, with only estimates between them. An estimate
// mustn't bend the curve, so whatever those say, this leaves the two under a turn apart, or fails.
fn settle(shown: [Reading], edit crossings: [Int], first: Int, last: Int, turn: Int) {
  proved require 0 <= first < last < shown.size and crossings.size == last + 1 and turn > 0
  proved require actual_before(shown, last) == first and fits_dial(shown, turn)
  claim crossings[..first + 1] == (old crossings)[..first + 1]
  claim if succeeds { adds_up_at(shown, crossings, last) }
  claim if short_way_can_be_found(shown, turn)
      and may_miss_steps_back(old crossings, shown, first, turn) {
    (if succeeds { are_short_ways(crossings, shown, turn) })
      and (if hides_no_turn(shown, turn) { succeeds })
  }

  proof missed_steps_add_turns(crossings, shown, first, last, turn)
  (from, to) = (shown[first], shown[last])
  is_lower = to.value < from.opening()
  (counted, wanted) = (crossings[first + 1..last + 1].sum(), if is_lower { 1 } else { 0 })
  if counted > wanted {
    take_turns_off_rises(shown, edit crossings, first, counted - wanted, turn)
  } else if counted < wanted {
    // This is refused here, while the readings are still the ones in the file.
    if is_lower and not rolls_over(from.opening(), to.value, turn) {
      fail falling(from.day, from.opening(), to.day, to.value)
    }

    put_turns_on_falls(shown, edit crossings, first, wanted - counted, turn)
  }

  // Only steps back that were missed have been changed, and as no turn is left over, they all have.
  proof missed_steps_add_turns(crossings, shown, first, last, turn)
}

// Each turn too many comes off one of the largest rises after the row `first`. If that's under half
// a turn, the dial really did go round, and the file is refused.
fn take_turns_off_rises(
  shown: [Reading],
  edit crossings: [Int],
  first: Int,
  count: Int,
  turn: Int,
) {
  proved require 0 <= first < crossings.size <= shown.size and turn > 0 and fits_dial(shown, turn)
  claim crossings[..first + 1] == (old crossings)[..first + 1]
  claim if succeeds {
    crossings[first + 1..].sum() == (old crossings)[first + 1..].sum() - count
  }

  claim if short_way_can_be_found(shown, turn)
      and may_miss_steps_back(old crossings, shown, first, turn) {
    (if succeeds { may_miss_steps_back(crossings, shown, first, turn) })
      and (if count == turns_over_short_way(old crossings, shown, first, turn) { succeeds })
  }

  rises = steps_after(first, shown, crossings, turn)
  chosen = largest(rises, count)
  proof chosen_steps_were_missed(crossings, shown, rises, chosen, first, turn)
  if chosen.any(at => 2 * rises[at] < turn) {
    fail whole_turn(shown[first], shown[crossings.size - 1])
  }

  add_to_chosen(edit crossings[first + 1..], chosen, -1)
}

// Each turn too few goes on one of the largest falls after the row `first`.
fn put_turns_on_falls(shown: [Reading], edit crossings: [Int], first: Int, count: Int, turn: Int) {
  falls = steps_after(first, shown, crossings, turn).map(step => -step)
  add_to_chosen(edit crossings[first + 1..], largest(falls, count), 1)
}

// A turn makes a rise into a fall, or a fall into a rise, so no step is chosen twice.
fn add_to_chosen(edit crossings: [Int], chosen: [Int], change: Int) {
  proved require chosen.all_distinct(at => at)
  proved require every at in chosen { 0 <= at < crossings.size }
  claim crossings.sum() == (old crossings).sum() + chosen.size * change
  claim every at, before in old crossings {
    crossings[at] == if chosen.has(at) { before + change } else { before }
  }

  for at in chosen { crossings[at] += change }
}

// Returns how far the dial goes in each step after the row `first` that has a crossing so far.
fn steps_after(first: Int, shown: [Reading], crossings: [Int], turn: Int) -> List<Int> {
  List.filled_by(crossings.size - first - 1, at => {
    row = first + 1 + at
    shown[row].value - shown[row - 1].opening() + crossings[row] * turn
  })
}

// Returns where the `count` largest sizes are. Among equals, it takes the latest.
fn largest(sizes: [Int], count: Int) -> List<Int> {
  require 0 <= count <= sizes.size
  claim result.size == count and result.all_distinct(at => at)
  claim every at in result { 0 <= at < sizes.size }
  claim every least: Int { reach_if_enough_do(result, sizes, least) }

  var order = List.filled_by(sizes.size, at => at)
  order.sort_by_int(at => sizes[at])
  spec sorted = order.map(at => sizes[at])
  prove every least: Int {
    if count <= sizes.count(size => size >= least) {
      every rank in order.size - count..order.size { sorted[rank] >= least }
    }
  } by {
    large_ones_come_last(sorted, order.size - count, least)
  }

  order.split_off(order.size - count)
}

fn whole_turn(from: Reading, to: Reading) -> BadReadings {
  BadReadings {
    message: "the readings from {date_of(from.day)} to {date_of(to.day)} go round a whole turn or "
      + "more, which --digits can't count: leave that option out, and write the extra digit "
      + "yourself",
  }
}

fn add_turns(shown: History, crossings: [Int], turn: Int) -> History {
  proved require crossings.size == shown.size and turn > 0 and fits_dial(shown, turn)
  claim if succeeds {
    is_shown_as(result, shown, turn) and steps_have_crossings(result, shown, crossings, turn)
  }

  claim if succeeds and are_short_ways(crossings, shown, turn) {
    every at, reading in result { has_short_way_turns(reading, shown, at, turn) }
  }

  claim if are_short_ways(crossings, shown, turn) and fits_twelve_digits(shown, turn) { succeeds }

  least = least_turns(shown, crossings)
  proof least_turns_match_model(least, shown, crossings, turn)
  var history = List<Reading>(), turns = 0
  for at, reading in shown {
    invariant history.size == at and is_shown_as(history, shown[..at], turn)
    invariant at == 0
      or (turns >= least[at - 1]
        and history[at - 1].opening() == shown[at - 1].opening() + turns * turn)
    invariant if are_short_ways(crossings, shown, turn) {
      (at == 0 or turns == short_way_opening_turns(shown, at - 1, turn))
        and every done, unrolled in history { has_short_way_turns(unrolled, shown, done, turn) }
    }

    turns = if at == 0 { closing_turns(reading, least[0]) } else { turns + crossings[at] }
    var unrolled = Reading { ..reading, value: with_turns(reading.value, turns, turn, reading.day) }
    if reading.new_meter is some(opening) {
      turns = least[at]
      unrolled.new_meter = with_turns(opening, turns, turn, reading.day)
    }

    history.push(unrolled)
  }

  history
}

fn with_turns(value: Units, turns: Int, turn: Int, day: DayNumber) -> Units {
  proved require value < turn and turns >= 0
  claim succeeds == (value + turns * turn <= max_units)
  claim if succeeds { result == value + turns * turn and result % turn == value }

  Units.of(value + turns * turn) else fail BadReadings {
    message: "the reading of {value} on {date_of(day)} would pass 12 digits with its turns added",
  }
}

// Returns the turns that each row's opening needs, for no later reading of its meter to be below
// zero.
fn least_turns(shown: [Reading], crossings: [Int]) -> List<Int> {
  proved require crossings.size == shown.size
  claim result.size == shown.size
    and every at in 0..shown.size { is_least_turns_at(result, shown, crossings, at) }

  var least = List.filled(shown.size, 0)
  for at in reverse 1..shown.size {
    least[at - 1] = max(closing_turns(shown[at], least[at]) - crossings[at], 0)
  }

  least
}

// Returns the turns that a row's own value needs. A meter that's taken out needs none for later.
fn closing_turns(reading: Reading, opening_turns: Int) -> Int {
  if reading.new_meter is none { opening_turns } else { 0 }
}
