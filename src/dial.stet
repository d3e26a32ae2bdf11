// Dials that roll over: works out what one with more digits would have shown.
import ./evidence { anchor_of, falling }
import ./readings { BadReadings, Digits, History, Reading, date_of, turn_of }
import ./segment { Units }

// Says that going on past the top gets from `before` to `after` in under half a turn.
fn rolls_over(before: Units, after: Units, turn: Int) -> Bool { 2 * (turn - before + after) < turn }

// Returns the readings with their turns added.
pub fn unroll(shown: History, digits: Digits) -> History {
  turn = turn_of(digits)
  turns = count_turns(shown, turn)
  var history = List<Reading>()
  for at, reading in shown {
    value = Units.of(reading.value + turns[at] * turn) else fail BadReadings {
      message: "the reading of {reading.value} on {date_of(reading.day)} "
        + "would pass 12 digits with its turns added",
    }

    history.push(Reading { ..reading, value })
  }

  history
}

// Returns how many times each row's meter had rolled over by then.
fn count_turns(shown: [Reading], turn: Int) -> List<Int> {
  var turns = List<Int>(), last_read: Int? = none
  for at, reading in shown {
    turns.push(if at == 0 { 0 } else { follow(shown[at - 1], turns[at - 1], reading, turn) })
    if reading.kind != :estimated and last_read is some(first) {
      settle(shown[first..at + 1], edit turns[first..], turn)
    }

    if anchor_of(reading) is not none { last_read = at }
  }

  turns
}

// Returns the turns that the use after a reading is counted from.
fn opening_turns(reading: Reading, turns: Int) -> Int {
  if reading.new_meter is none { turns } else { 0 }
}

// Returns the turns of `reading`, going only by an earlier one that has `turns`.
fn follow(before: Reading, turns: Int, reading: Reading, turn: Int) -> Int {
  opening_turns(before, turns)
    + if rolls_over(before.opening(), reading.value, turn) { 1 } else { 0 }
}

// Like `follow`, but an estimate may have been on the wrong side of the top, so it can go back too.
fn follow_either_way(before: Reading, turns: Int, reading: Reading, turn: Int) -> Int {
  forward = follow(before, turns, reading, turn)
  if forward > 0 and rolls_over(reading.value, before.opening(), turn) {
    forward - 1
  } else {
    forward
  }
}

// The rows are two actual readings of a meter and the estimates between them. An estimate mustn't
// bend the curve, so whatever those say, this leaves the two under a turn apart.
fn settle(rows: [Reading], edit turns: [Int], turn: Int) {
  last = rows.size - 1
  (from, to) = (rows[0], rows[last])
  start = opening_turns(from, turns[0])
  alone = follow(from, turns[0], to, turn)
  if turns[last] != alone {
    for at in 1..rows.size {
      turns[at] = follow_either_way(rows[at - 1], turns[at - 1], rows[at], turn)
    }
  }

  if to.value >= from.opening() {
    turns[last] = start
  } else if alone > start or turns[last] > start {
    turns[last] = start + 1
  } else {
    // This is refused here, while the readings are still the ones in the file.
    fail falling(from.day, from.opening(), to.day, to.value)
  }
}
