// Why the turns that are counted are the true ones.
part of dial

// Returns 1 if the short way to this row is on past the top, and -1 if it's back past it.
spec fn crossing(shown: [Reading], at: Int, turn: Int) -> Int {
  if not 1 <= at < shown.size { return 0 }
  rise = shown[at].value - shown[at - 1].opening()
  if 2 * rise < -turn { 1 } else if 2 * rise > turn { -1 } else { 0 }
}

// Returns how often the short way goes round from the row `first` to `last`.
spec fn net(shown: [Reading], first: Int, last: Int, turn: Int) -> Int {
  decreases max(last - first, 0)

  if last <= first {
    0
  } else {
    net(shown, first, last - 1, turn) + crossing(shown, last, turn)
  }
}

// Returns the turns that the row's opening needs to stay above zero, if it goes the short way.
spec fn needed(shown: [Reading], at: Int, turn: Int) -> Int {
  if not 0 <= at < shown.size - 1 { return 0 }
  later = if shown[at + 1].new_meter is none { needed(shown, at + 1, turn) } else { 0 }
  max(later - crossing(shown, at + 1, turn), 0)
}

// Returns the row's turns, if the dial always went the short way.
spec fn traced(shown: [Reading], at: Int, turn: Int) -> Int {
  if not 0 <= at < shown.size { return 0 }
  if at == 0 {
    return if shown[0].new_meter is none { needed(shown, 0, turn) } else { 0 }
  }

  before = if shown[at - 1].new_meter is none {
    traced(shown, at - 1, turn)
  } else {
    needed(shown, at - 1, turn)
  }

  before + crossing(shown, at, turn)
}

spec fn traced_opening(shown: [Reading], at: Int, turn: Int) -> Int {
  if shown.get(at)?.new_meter is none { traced(shown, at, turn) } else { needed(shown, at, turn) }
}

// Says that `reading` is the row `at` with those turns added.
pub spec fn is_traced(reading: Reading, shown: [Reading], at: Int, turn: Int) -> Bool {
  0 <= at < shown.size
    and reading.value == shown[at].value + traced(shown, at, turn) * turn
    and reading.opening() == shown[at].opening() + traced_opening(shown, at, turn) * turn
}

pub spec fn fits_twelve_digits(shown: [Reading], turn: Int) -> Bool {
  every at, reading in shown {
    reading.value + traced(shown, at, turn) * turn <= max_units
      and reading.opening() + traced_opening(shown, at, turn) * turn <= max_units
  }
}

// Returns the crossings that put the row `last` under a turn above `first`.
spec fn due(shown: [Reading], first: Int, last: Int) -> Int {
  if 0 <= first < last < shown.size and shown[last].value < shown[first].opening() { 1 } else { 0 }
}

spec fn is_within_turn(shown: [Reading], crossings: [Int], at: Int) -> Bool {
  first = actual_before(shown, at) else return true
  at < crossings.size and crossings[first + 1..at + 1].sum() == due(shown, first, at)
}

spec fn is_traceable_at(shown: [Reading], at: Int, turn: Int) -> Bool {
  if not 1 <= at < shown.size { return true }
  rise = shown[at].value - shown[at - 1].opening()
  (2 * rise < turn
      or 4 * rise > 3 * turn
      or (2 * rise > turn and latest_read(shown, at) >= 0 and is_settled(shown, at)))
    and if actual_before(shown, at) is some(first) {
      net(shown, first, at, turn) >= due(shown, first, at)
    }
}

// This is `can_be_traced`, in terms of what the dials showed.
pub spec fn is_traceable(shown: [Reading], turn: Int) -> Bool {
  every at in 0..shown.size { is_traceable_at(shown, at, turn) }
}

// And this is `stays_within_turn`.
pub spec fn hides_no_turn(shown: [Reading], turn: Int) -> Bool {
  every at in 0..shown.size {
    if actual_before(shown, at) is some(first) {
      net(shown, first, at, turn) == due(shown, first, at)
    }
  }
}

spec fn are_short_ways(crossings: [Int], shown: [Reading], turn: Int) -> Bool {
  every at, found in crossings { found == crossing(shown, at, turn) }
}

// Says that the crossings go the short way, except that some after `first` miss a step back.
spec fn is_ahead(crossings: [Int], shown: [Reading], first: Int, turn: Int) -> Bool {
  every at, found in crossings {
    found == crossing(shown, at, turn)
      or (at > first and found == 0 and crossing(shown, at, turn) == -1)
  }
}

// Says that each step of `history` is the one that was shown, with its crossing.
spec fn crosses(history: [Reading], shown: [Reading], crossings: [Int], turn: Int) -> Bool {
  history.size <= shown.size and history.size <= crossings.size and every at in 1..history.size {
    history[at].value - history[at - 1].opening()
      == shown[at].value - shown[at - 1].opening() + crossings[at] * turn
  }
}

spec fn is_least(least: [Int], shown: [Reading], crossings: [Int], at: Int) -> Bool {
  least.size == shown.size
    and crossings.size == shown.size
    and 0 <= at < shown.size
    and least[at]
      == if at == shown.size - 1 {
        0
      } else {
        max(
          (if shown[at + 1].new_meter is none { least[at + 1] } else { 0 }) - crossings[at + 1],
          0,
        )
      }
}

proof fn least_is_needed(least: [Int], shown: [Reading], crossings: [Int], turn: Int) {
  require least.size == shown.size,
    every at in 0..shown.size { is_least(least, shown, crossings, at) }
  claim if are_short_ways(crossings, shown, turn) {
    every at, count in least { count == needed(shown, at, turn) }
  }

  prove if are_short_ways(crossings, shown, turn) {
    every at in 0..shown.size { least[at] == needed(shown, at, turn) }
  } by {
    prove every at in 0..shown.size { least[at] == needed(shown, at, turn) } by {
      row_needs_least(least, shown, crossings, at, turn)
    }
  }
}

proof fn row_needs_least(least: [Int], shown: [Reading], crossings: [Int], at: Int, turn: Int) {
  require every row in 0..shown.size { is_least(least, shown, crossings, row) }
  require are_short_ways(crossings, shown, turn), 0 <= at < shown.size, least.size == shown.size
  claim least[at] == needed(shown, at, turn)

  if at + 1 < shown.size { row_needs_least(least, shown, crossings, at + 1, turn) }
}

// Each step back that's missed adds a turn, so if there are none too many, none was missed.
proof fn ahead_adds_turns(crossings: [Int], shown: [Reading], first: Int, last: Int, turn: Int) {
  require 0 <= first <= last < crossings.size
  claim if is_ahead(crossings, shown, first, turn) {
    crossings[first + 1..last + 1].sum() > net(shown, first, last, turn)
      or (crossings[first + 1..last + 1].sum() == net(shown, first, last, turn)
        and every at in first + 1..=last { crossings[at] == crossing(shown, at, turn) })
  }

  if first < last { ahead_adds_turns(crossings, shown, first, last - 1, turn) }
}

// The steps back that were missed are just those that look like rises of half a turn or more.
proof fn missed_steps_are_large(
  crossings: [Int],
  shown: [Reading],
  steps: [Int],
  first: Int,
  last: Int,
  turn: Int,
) {
  require 0 <= first <= last < crossings.size <= shown.size, last - first <= steps.size
  require is_ahead(crossings, shown, first, turn), is_traceable(shown, turn), fits_dial(shown, turn)
  require every at in first + 1..=last {
    steps[at - first - 1] == shown[at].value - shown[at - 1].opening() + crossings[at] * turn
  }

  claim crossings[first + 1..last + 1].sum() - net(shown, first, last, turn)
    == steps[..last - first].count(size => 2 * size >= turn)

  if first < last {
    missed_steps_are_large(crossings, shown, steps, first, last - 1, turn)
  }
}

proof fn large_ones_come_last(sorted: [Int], from: Int, turn: Int) {
  require sorted.sorted((a, b) => a < b), 0 <= from <= sorted.size
  claim if sorted.size - from <= sorted.count(size => 2 * size >= turn) {
    every at in from..sorted.size { 2 * sorted[at] >= turn }
  }
}

proof fn settled_is_within_turn(history: [Reading], shown: [Reading], crossings: [Int], turn: Int) {
  require is_shown_as(history, shown, turn), crosses(history, shown, crossings, turn)
  require fits_dial(shown, turn), every at in 0..shown.size { is_within_turn(shown, crossings, at) }
  claim stays_within_turn(history, turn)

  prove every at in 0..history.size {
    if actual_before(history, at) is some(first) {
      0 <= history[at].value - history[first].opening() < turn
    }
  } by {
    if actual_before(history, at) is some(first) {
      steps_add_up(history, shown, crossings, first, at, turn)
    }
  }
}

proof fn steps_add_up(
  history: [Reading],
  shown: [Reading],
  crossings: [Int],
  first: Int,
  last: Int,
  turn: Int,
) {
  require is_shown_as(history, shown, turn), crosses(history, shown, crossings, turn)
  require 0 <= first < last < shown.size,
    every at in first + 1..last { shown[at].new_meter is none }
  claim history[last].value - history[first].opening()
    == shown[last].value - shown[first].opening() + crossings[first + 1..last + 1].sum() * turn

  if first + 1 < last {
    steps_add_up(history, shown, crossings, first, last - 1, turn)
  }
}

proof fn turns_are_traced(longer: [Reading], shown: [Reading], turn: Int) {
  require is_shown_as(longer, shown, turn), fits_dial(shown, turn), can_be_traced(longer, turn)
  claim is_traceable(shown, turn) and fits_twelve_digits(shown, turn)
  claim if stays_within_turn(longer, turn) { hides_no_turn(shown, turn) }
  claim every at, reading in longer { is_traced(reading, shown, at, turn) }

  prove every at in 0..shown.size { is_traced(longer[at], shown, at, turn) } by {
    row_is_traced(longer, shown, at, turn)
  }

  prove every at in 0..shown.size {
    is_traceable_at(shown, at, turn)
      and if stays_within_turn(longer, turn) and actual_before(shown, at) is some(first) {
        net(shown, first, at, turn) == due(shown, first, at)
      }
  } by {
    row_is_traceable(longer, shown, at, turn)
  }
}

proof fn short_way_is_true(longer: [Reading], shown: [Reading], at: Int, turn: Int) {
  require is_shown_as(longer, shown, turn), can_be_traced(longer, turn), 1 <= at < shown.size
  claim crossing(shown, at, turn) == longer[at].value / turn - longer[at - 1].opening() / turn
}

proof fn row_has_needed(longer: [Reading], shown: [Reading], at: Int, turn: Int) {
  require is_shown_as(longer, shown, turn), can_be_traced(longer, turn), 0 <= at < shown.size
  claim 0 <= needed(shown, at, turn) <= longer[at].opening() / turn
  claim if shows_first_turn(longer, at, turn) {
    needed(shown, at, turn) == longer[at].opening() / turn
  }

  if at + 1 < shown.size { row_has_needed(longer, shown, at + 1, turn) }
}

proof fn row_is_traced(longer: [Reading], shown: [Reading], at: Int, turn: Int) {
  require is_shown_as(longer, shown, turn), can_be_traced(longer, turn), 0 <= at < shown.size
  claim traced(shown, at, turn) == longer[at].value / turn
  claim traced_opening(shown, at, turn) == longer[at].opening() / turn

  row_has_needed(longer, shown, at, turn)
  if at > 0 { row_is_traced(longer, shown, at - 1, turn) }
}

proof fn net_is_true(longer: [Reading], shown: [Reading], first: Int, last: Int, turn: Int) {
  require is_shown_as(longer, shown, turn), can_be_traced(longer, turn)
  require 0 <= first < last < shown.size,
    every at in first + 1..last { shown[at].new_meter is none }
  claim net(shown, first, last, turn) == longer[last].value / turn - longer[first].opening() / turn

  if first + 1 < last { net_is_true(longer, shown, first, last - 1, turn) }
}

proof fn row_is_traceable(longer: [Reading], shown: [Reading], at: Int, turn: Int) {
  require is_shown_as(longer, shown, turn), fits_dial(shown, turn), can_be_traced(longer, turn)
  require 0 <= at < shown.size
  claim is_traceable_at(shown, at, turn)
  claim if stays_within_turn(longer, turn) and actual_before(shown, at) is some(first) {
    net(shown, first, at, turn) == due(shown, first, at)
  }

  if at > 0 { short_way_is_true(longer, shown, at, turn) }
  if actual_before(shown, at) is some(first) {
    net_is_true(longer, shown, first, at, turn)
    turns_between(longer[first].opening(), longer[at].value, turn)
  }
}

proof fn turns_between(before: Int, after: Int, turn: Int) {
  require 0 <= before <= after, turn > 0

  spec least = if after % turn < before % turn { 1 } else { 0 }
  claim after / turn - before / turn >= least
  claim if after - before < turn { after / turn - before / turn == least }
}

pub proof fn use_is_what_dial_shows(
  longer: [Reading],
  shown: [Reading],
  first: Int,
  at: Int,
  turn: Int,
) {
  require is_shown_as(longer, shown, turn), stays_within_turn(longer, turn)
  require actual_before(shown, at) == first, 0 <= first < at < shown.size
  claim actual_before(longer, at) == first
  claim longer[at].value - longer[first].opening()
    == (shown[at].value - shown[first].opening()).floor_mod(turn)
}
