// A model of the dial, which goes the short way round at every step. The claims compare the code
// with it, so it shares nothing with that code.
part of dial

// Returns 1 if the short way to this row is on past the top, and -1 if it's back past it.
spec fn short_way_crossing(shown: [Reading], at: Int, turn: Int) -> Int {
  if not 1 <= at < shown.size { return 0 }
  rise = shown[at].value - shown[at - 1].opening()
  if 2 * rise < -turn { 1 } else if 2 * rise > turn { -1 } else { 0 }
}

// Returns how often the short way goes round from the row `first` to `last`.
spec fn short_way_total(shown: [Reading], first: Int, last: Int, turn: Int) -> Int {
  decreases max(last - first, 0)

  if last <= first {
    0
  } else {
    short_way_total(shown, first, last - 1, turn) + short_way_crossing(shown, last, turn)
  }
}

// Returns the turns that the row's opening needs to stay above zero, if it goes the short way.
spec fn turns_to_stay_above_zero(shown: [Reading], at: Int, turn: Int) -> Int {
  if not 0 <= at < shown.size - 1 { return 0 }
  later = if shown[at + 1].new_meter is none {
    turns_to_stay_above_zero(shown, at + 1, turn)
  } else {
    0
  }

  max(later - short_way_crossing(shown, at + 1, turn), 0)
}

// Returns the row's turns, if the dial always went the short way.
spec fn short_way_turns(shown: [Reading], at: Int, turn: Int) -> Int {
  if not 0 <= at < shown.size { return 0 }
  if at == 0 {
    return if shown[0].new_meter is none { turns_to_stay_above_zero(shown, 0, turn) } else { 0 }
  }

  before = if shown[at - 1].new_meter is none {
    short_way_turns(shown, at - 1, turn)
  } else {
    turns_to_stay_above_zero(shown, at - 1, turn)
  }

  before + short_way_crossing(shown, at, turn)
}

spec fn short_way_opening_turns(shown: [Reading], at: Int, turn: Int) -> Int {
  if shown.get(at)?.new_meter is none {
    short_way_turns(shown, at, turn)
  } else {
    turns_to_stay_above_zero(shown, at, turn)
  }
}

// Says that `reading` is the row `at` with those turns added.
pub spec fn has_short_way_turns(reading: Reading, shown: [Reading], at: Int, turn: Int) -> Bool {
  0 <= at < shown.size
    and reading.value == shown[at].value + short_way_turns(shown, at, turn) * turn
    and reading.opening() == shown[at].opening() + short_way_opening_turns(shown, at, turn) * turn
}

pub spec fn fits_twelve_digits(shown: [Reading], turn: Int) -> Bool {
  every at, reading in shown {
    reading.value + short_way_turns(shown, at, turn) * turn <= max_units
      and reading.opening() + short_way_opening_turns(shown, at, turn) * turn <= max_units
  }
}

// Returns the total of crossings that puts the row `last` under a turn above `first`.
spec fn total_within_turn(shown: [Reading], first: Int, last: Int) -> Int {
  if 0 <= first < last < shown.size and shown[last].value < shown[first].opening() { 1 } else { 0 }
}

// Says that if the row is an actual reading, the crossings put it under a turn above the last one.
spec fn adds_up_at(shown: [Reading], crossings: [Int], at: Int) -> Bool {
  first = actual_before(shown, at) else return true
  at < crossings.size and crossings[first + 1..at + 1].sum() == total_within_turn(shown, first, at)
}

spec fn short_way_can_be_found_at(shown: [Reading], at: Int, turn: Int) -> Bool {
  if not 1 <= at < shown.size { return true }
  rise = shown[at].value - shown[at - 1].opening()
  (2 * rise < turn
      or 4 * rise > 3 * turn
      or (2 * rise > turn and latest_read(shown, at) >= 0 and is_settled(shown, at)))
    and if actual_before(shown, at) is some(first) {
      short_way_total(shown, first, at, turn) >= total_within_turn(shown, first, at)
    }
}

// Says that the rules on steps can find the short way. It's what the file shows of a longer dial
// that `has_small_steps`.
pub spec fn short_way_can_be_found(shown: [Reading], turn: Int) -> Bool {
  every at in 0..shown.size { short_way_can_be_found_at(shown, at, turn) }
}

// Says that the short way keeps actual readings under a turn apart. It's what the file shows of a
// longer dial that `stays_within_turn`.
pub spec fn hides_no_turn(shown: [Reading], turn: Int) -> Bool {
  every at in 0..shown.size {
    if actual_before(shown, at) is some(first) {
      short_way_total(shown, first, at, turn) == total_within_turn(shown, first, at)
    }
  }
}

spec fn are_short_ways(crossings: [Int], shown: [Reading], turn: Int) -> Bool {
  every at, found in crossings { found == short_way_crossing(shown, at, turn) }
}

// Says that the crossings go the short way, except that some after `first` miss a step back.
spec fn may_miss_steps_back(crossings: [Int], shown: [Reading], first: Int, turn: Int) -> Bool {
  every at, found in crossings {
    found == short_way_crossing(shown, at, turn)
      or (at > first and found == 0 and short_way_crossing(shown, at, turn) == -1)
  }
}

// Returns how many more turns the crossings after `first` count than the short way does.
spec fn turns_over_short_way(crossings: [Int], shown: [Reading], first: Int, turn: Int) -> Int {
  if not 0 <= first < crossings.size { return 0 }
  crossings[first + 1..].sum() - short_way_total(shown, first, crossings.size - 1, turn)
}

// Says that each step of `history` is the one that was shown, with its crossing.
spec fn steps_have_crossings(
  history: [Reading],
  shown: [Reading],
  crossings: [Int],
  turn: Int,
) -> Bool {
  history.size <= shown.size and history.size <= crossings.size and every at in 1..history.size {
    history[at].value - history[at - 1].opening()
      == shown[at].value - shown[at - 1].opening() + crossings[at] * turn
  }
}

// Says that the row's opening has just the turns that the next row needs, after its crossing.
spec fn is_least_turns_at(least: [Int], shown: [Reading], crossings: [Int], at: Int) -> Bool {
  least.size == shown.size
    and crossings.size == shown.size
    and 0 <= at < shown.size
    and least[at]
      == if at == shown.size - 1 {
        0
      } else {
        max(
          (if shown[at + 1].new_meter is none { least[at + 1] } else { 0 }) - crossings[at + 1],
          0,
        )
      }
}
