// Why the turns that are counted are the true ones.
part of dial

// Returns 1 if the short way to this row is on past the top, and -1 if it's back past it.
spec fn crossing(shown: [Reading], at: Int, turn: Int) -> Int {
  if not 1 <= at < shown.size { return 0 }
  rise = shown[at].value - shown[at - 1].opening()
  if 2 * rise < -turn { 1 } else if 2 * rise > turn { -1 } else { 0 }
}

// Returns the row's turns, if the dial always went the short way.
pub spec fn traced(shown: [Reading], at: Int, turn: Int) -> Int {
  if not 1 <= at < shown.size { return 0 }
  before = if shown[at - 1].new_meter is none { traced(shown, at - 1, turn) } else { 0 }
  before + crossing(shown, at, turn)
}

// Says that `count` turns put the row `at` under a turn above `first`, which has `first_count`.
spec fn is_next_turn(shown: [Reading], first: Int, first_count: Int, at: Int, count: Int) -> Bool {
  0 <= first < at < shown.size
    and count
      == (if shown[first].new_meter is none { first_count } else { 0 })
        + if shown[at].value < shown[first].opening() { 1 } else { 0 }
}

spec fn is_traceable_at(shown: [Reading], at: Int, turn: Int) -> Bool {
  traced(shown, at, turn) >= 0
    and (crossing(shown, at, turn) >= 0 or (latest_read(shown, at) >= 0 and is_settled(shown, at)))
    and if actual_before(shown, at) is some(first) {
      is_next_turn(shown, first, traced(shown, first, turn), at, traced(shown, at, turn))
    }
}

// This is `can_be_traced`, in terms of what the dials showed.
pub spec fn is_traceable(shown: [Reading], turn: Int) -> Bool {
  every at in 0..shown.size { is_traceable_at(shown, at, turn) }
}

proof fn turns_are_traced(longer: [Reading], shown: [Reading], turn: Int) {
  require is_shown_as(longer, shown, turn), fits_dial(shown, turn), can_be_traced(longer, turn)
  claim is_traceable(shown, turn)
  claim every at, reading in shown {
    longer[at].value == reading.value + traced(shown, at, turn) * turn
  }

  prove every at in 0..shown.size { is_traceable_at(shown, at, turn) } by {
    row_is_traceable(longer, shown, at, turn)
  }
}

proof fn row_is_traced(longer: [Reading], shown: [Reading], at: Int, turn: Int) {
  require is_shown_as(longer, shown, turn), fits_dial(shown, turn), can_be_traced(longer, turn)
  require 0 <= at < shown.size
  claim traced(shown, at, turn) == longer[at].value / turn

  if at > 0 { row_is_traced(longer, shown, at - 1, turn) }
}

proof fn row_is_traceable(longer: [Reading], shown: [Reading], at: Int, turn: Int) {
  require is_shown_as(longer, shown, turn), fits_dial(shown, turn), can_be_traced(longer, turn)
  require 0 <= at < shown.size
  claim is_traceable_at(shown, at, turn)

  row_is_traced(longer, shown, at, turn)
  same_reads(longer, shown, at, turn)
  same_settling(longer, shown, at, turn)
  if actual_before(shown, at) is some(first) {
    under_a_turn(longer[first].opening(), longer[at].value, turn)
  }
}

proof fn under_a_turn(before: Int, after: Int, turn: Int) {
  require before >= 0, 0 <= after - before < turn
  claim after / turn - before / turn == if after % turn < before % turn { 1 } else { 0 }
}

proof fn same_reads(longer: [Reading], shown: [Reading], at: Int, turn: Int) {
  require is_shown_as(longer, shown, turn)
  claim latest_read(longer, at) == latest_read(shown, at)
}

proof fn same_settling(longer: [Reading], shown: [Reading], at: Int, turn: Int) {
  require is_shown_as(longer, shown, turn)
  claim is_settled(longer, at) == is_settled(shown, at)

  if 0 <= at < shown.size { same_settling(longer, shown, at + 1, turn) }
}

pub proof fn use_is_what_dial_shows(
  longer: [Reading],
  shown: [Reading],
  first: Int,
  at: Int,
  turn: Int,
) {
  require is_shown_as(longer, shown, turn), stays_within_turn(longer, turn)
  require actual_before(shown, at) == first, 0 <= first < at < shown.size
  claim actual_before(longer, at) == first
  claim longer[at].value - longer[first].opening()
    == (shown[at].value - shown[first].opening()).floor_mod(turn)
}
