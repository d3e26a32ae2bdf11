// Dials that roll over: works out what one with more digits would have shown.
import ./readings { BadReadings, Digits, History, Reading, date_of, turn_of }
import ./segment { Units }

// Says that going on past the top gets from `before` to `after` in under half a turn.
fn rolls_over(before: Units, after: Units, turn: Int) -> Bool { 2 * (turn - before + after) < turn }

// Returns the readings with their turns added.
pub fn unroll(shown: History, digits: Digits) -> History {
  turn = turn_of(digits)
  turns = count_turns(shown, turn)
  var history = List<Reading>()
  for at, reading in shown {
    value = Units.of(reading.value + turns[at] * turn) else fail BadReadings {
      message: "the reading of {reading.value} on {date_of(reading.day)} "
        + "would pass 12 digits with its turns added",
    }

    history.push(Reading { ..reading, value })
  }

  history
}

// Returns how many times each row's meter had rolled over by then.
fn count_turns(shown: [Reading], turn: Int) -> List<Int> {
  var turns = List<Int>(), so_far = 0
  for at, reading in shown {
    if at > 0 and rolls_over(shown[at - 1].opening(), reading.value, turn) { so_far += 1 }
    turns.push(so_far)
    if reading.new_meter is not none { so_far = 0 }
  }

  turns
}
