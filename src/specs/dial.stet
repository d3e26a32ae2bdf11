// The terms that the claims about dials use. `shown` is the readings as the file has them, and
// `longer` is what a dial with more digits would have shown.
part of dial

// Says that `shown` is just `longer` on dials that go back to 0 at `turn`.
pub spec fn is_shown_as(longer: [Reading], shown: [Reading], turn: Int) -> Bool {
  turn > 0 and longer.size == shown.size and every at, reading in shown {
    reading.day == longer[at].day
      and reading.kind == longer[at].kind
      and reading.value == longer[at].value % turn
      and (reading.new_meter is none) == (longer[at].new_meter is none)
      and reading.opening() == longer[at].opening() % turn
  }
}

pub spec fn fits_dial(shown: [Reading], turn: Int) -> Bool {
  every reading in shown { reading.value < turn and reading.opening() < turn }
}

// Returns the actual reading before the one at `at`, on the same meter, if they both exist.
pub spec fn actual_before(history: [Reading], at: Int) -> Int? {
  if not 0 <= at < history.size or history[at].kind == :estimated { return none }
  if latest_read(history, at) < 0 { none } else { latest_read(history, at) }
}

// Says that each actual reading is under a turn above the one before it on its meter.
pub spec fn stays_within_turn(longer: [Reading], turn: Int) -> Bool {
  every at, reading in longer {
    if actual_before(longer, at) is some(first) {
      0 <= reading.value - longer[first].opening() < turn
    }
  }
}

// Says that the row is an actual reading, or that one comes later on the same meter.
pub spec fn is_settled(history: [Reading], at: Int) -> Bool {
  if not 0 <= at < history.size { return false }
  history[at].kind != :estimated or (history[at].new_meter is none and is_settled(history, at + 1))
}

// Says that the meter which the row `at` opens is in its first turn then, or at a later reading.
pub spec fn shows_first_turn(longer: [Reading], at: Int, turn: Int) -> Bool {
  if not 0 <= at < longer.size { return false }
  if longer[at].opening() < turn { return true }
  next = longer.get(at + 1) else return false
  next.value < turn or (next.new_meter is none and shows_first_turn(longer, at + 1, turn))
}

// Says that no meter has turns from before the file began that it could do without.
pub spec fn has_no_spare_turns(longer: [Reading], turn: Int) -> Bool {
  every at, reading in longer {
    (if at == 0 or reading.new_meter is not none { shows_first_turn(longer, at, turn) })
      and (if at == 0 and reading.new_meter is not none { reading.value < turn })
  }
}

// Says that a shorter dial would show every step: no actual reading falls, and each reading is
// under half a turn from the one before it. One that goes back past the top is under a quarter turn
// from it, unless it's between two actual readings.
pub spec fn has_small_steps(longer: [Reading], turn: Int) -> Bool {
  turn > 0 and has_no_spare_turns(longer, turn) and every at in 1..longer.size {
    (before, value) = (longer[at - 1].opening(), longer[at].value)
    -turn < 2 * (value - before) < turn
      and (if actual_before(longer, at) is some(first) { longer[first].opening() <= value })
      and if value / turn < before / turn {
        4 * (before - value) < turn or (latest_read(longer, at) >= 0 and is_settled(longer, at))
      }
  }
}

// Says that the chosen sizes all reach `least`, unless too few of the sizes do.
spec fn reach_if_enough_do(chosen: [Int], sizes: [Int], least: Int) -> Bool {
  if chosen.size <= sizes.count(size => size >= least) {
    every at in chosen { 0 <= at < sizes.size and sizes[at] >= least }
  }
}
