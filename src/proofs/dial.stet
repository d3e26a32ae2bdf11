// Why the turns that are counted are the true ones.
part of dial

// A rollover changes nothing: such readings come back just as they were, so no turn is gained or
// lost. They're refused just if two actual readings are a whole turn apart.
pub proof fn rollover_is_undone(longer: History, shown: History, digits: Digits) {
  require is_shown_as(longer, shown, turn_of(digits)), fits_dial(shown, turn_of(digits))
  require has_small_steps(longer, turn_of(digits))
  claim if unroll(shown, digits) returns history {
    history == longer and stays_within_turn(longer, turn_of(digits))
  }

  claim if stays_within_turn(longer, turn_of(digits)) { not (unroll(shown, digits) fails _) }

  small_steps_go_short_way(longer, shown, turn_of(digits))
}

proof fn least_turns_match_model(least: [Int], shown: [Reading], crossings: [Int], turn: Int) {
  require least.size == shown.size,
    every at in 0..shown.size { is_least_turns_at(least, shown, crossings, at) }
  claim if are_short_ways(crossings, shown, turn) {
    every at, count in least { count == turns_to_stay_above_zero(shown, at, turn) }
  }

  prove if are_short_ways(crossings, shown, turn) {
    every at in 0..shown.size { least[at] == turns_to_stay_above_zero(shown, at, turn) }
  } by {
    prove every at in 0..shown.size { least[at] == turns_to_stay_above_zero(shown, at, turn) } by {
      row_matches_model(least, shown, crossings, at, turn)
    }
  }
}

proof fn row_matches_model(least: [Int], shown: [Reading], crossings: [Int], at: Int, turn: Int) {
  require every row in 0..shown.size { is_least_turns_at(least, shown, crossings, row) }
  require are_short_ways(crossings, shown, turn), 0 <= at < shown.size, least.size == shown.size
  claim least[at] == turns_to_stay_above_zero(shown, at, turn)

  if at + 1 < shown.size { row_matches_model(least, shown, crossings, at + 1, turn) }
}

// Each step back that's missed adds a turn, so if there are none too many, none was missed.
proof fn missed_steps_add_turns(
  crossings: [Int],
  shown: [Reading],
  first: Int,
  last: Int,
  turn: Int,
) {
  require 0 <= first <= last < crossings.size
  claim if may_miss_steps_back(crossings, shown, first, turn) {
    crossings[first + 1..last + 1].sum() > short_way_total(shown, first, last, turn)
      or (crossings[first + 1..last + 1].sum() == short_way_total(shown, first, last, turn)
        and every at in first + 1..=last { crossings[at] == short_way_crossing(shown, at, turn) })
  }

  if first < last {
    missed_steps_add_turns(crossings, shown, first, last - 1, turn)
  }
}

// The steps back that were missed are just those that look like rises of half a turn or more.
proof fn missed_steps_are_large(
  crossings: [Int],
  shown: [Reading],
  steps: [Int],
  first: Int,
  last: Int,
  turn: Int,
) {
  require 0 <= first <= last < crossings.size <= shown.size, last - first <= steps.size
  require may_miss_steps_back(crossings, shown, first, turn),
    short_way_can_be_found(shown, turn),
    fits_dial(shown, turn)
  require every at in first + 1..=last {
    steps[at - first - 1] == shown[at].value - shown[at - 1].opening() + crossings[at] * turn
  }

  claim crossings[first + 1..last + 1].sum() - short_way_total(shown, first, last, turn)
    == steps[..last - first].count(size => size >= (turn + 1) / 2)

  if first < last {
    missed_steps_are_large(crossings, shown, steps, first, last - 1, turn)
  }
}

// So if just those turns are too many, the largest rises are all of half a turn or more.
proof fn chosen_steps_were_missed(
  crossings: [Int],
  shown: [Reading],
  steps: [Int],
  chosen: [Int],
  first: Int,
  turn: Int,
) {
  require 0 <= first < crossings.size <= shown.size, steps.size == crossings.size - first - 1
  require turn > 0, fits_dial(shown, turn), every at in chosen { 0 <= at < steps.size }
  require every at in first + 1..crossings.size {
    steps[at - first - 1] == shown[at].value - shown[at - 1].opening() + crossings[at] * turn
  }

  require reach_if_enough_do(chosen, steps, (turn + 1) / 2)
  claim if short_way_can_be_found(shown, turn)
      and may_miss_steps_back(crossings, shown, first, turn)
      and chosen.size == turns_over_short_way(crossings, shown, first, turn) {
    every at in chosen { 2 * steps[at] >= turn }
  }

  if short_way_can_be_found(shown, turn) and may_miss_steps_back(crossings, shown, first, turn) {
    missed_steps_are_large(crossings, shown, steps, first, crossings.size - 1, turn)
  }
}

proof fn large_ones_come_last(sorted: [Int], from: Int, least: Int) {
  require sorted.sorted((a, b) => a < b), 0 <= from <= sorted.size
  claim if sorted.size - from <= sorted.count(size => size >= least) {
    every at in from..sorted.size { sorted[at] >= least }
  }
}

proof fn settled_is_within_turn(history: [Reading], shown: [Reading], crossings: [Int], turn: Int) {
  require is_shown_as(history, shown, turn), steps_have_crossings(history, shown, crossings, turn)
  require fits_dial(shown, turn), every at in 0..shown.size { adds_up_at(shown, crossings, at) }
  claim stays_within_turn(history, turn)

  prove every at in 0..history.size {
    if actual_before(history, at) is some(first) {
      0 <= history[at].value - history[first].opening() < turn
    }
  } by {
    if actual_before(history, at) is some(first) {
      steps_add_up(history, shown, crossings, first, at, turn)
    }
  }
}

proof fn steps_add_up(
  history: [Reading],
  shown: [Reading],
  crossings: [Int],
  first: Int,
  last: Int,
  turn: Int,
) {
  require is_shown_as(history, shown, turn), steps_have_crossings(history, shown, crossings, turn)
  require 0 <= first < last < shown.size,
    every at in first + 1..last { shown[at].new_meter is none }
  claim history[last].value - history[first].opening()
    == shown[last].value - shown[first].opening() + crossings[first + 1..last + 1].sum() * turn

  if first + 1 < last {
    steps_add_up(history, shown, crossings, first, last - 1, turn)
  }
}

proof fn small_steps_go_short_way(longer: [Reading], shown: [Reading], turn: Int) {
  require is_shown_as(longer, shown, turn), fits_dial(shown, turn), has_small_steps(longer, turn)
  claim short_way_can_be_found(shown, turn) and fits_twelve_digits(shown, turn)
  claim if stays_within_turn(longer, turn) { hides_no_turn(shown, turn) }
  claim every at, reading in longer { has_short_way_turns(reading, shown, at, turn) }

  prove every at in 0..shown.size { has_short_way_turns(longer[at], shown, at, turn) } by {
    row_has_true_turns(longer, shown, at, turn)
  }

  prove every at in 0..shown.size {
    short_way_can_be_found_at(shown, at, turn)
      and if stays_within_turn(longer, turn) and actual_before(shown, at) is some(first) {
        short_way_total(shown, first, at, turn) == total_within_turn(shown, first, at)
      }
  } by {
    row_shows_short_way(longer, shown, at, turn)
  }
}

proof fn short_way_is_true(longer: [Reading], shown: [Reading], at: Int, turn: Int) {
  require is_shown_as(longer, shown, turn), has_small_steps(longer, turn), 1 <= at < shown.size
  claim short_way_crossing(shown, at, turn)
    == longer[at].value / turn - longer[at - 1].opening() / turn
}

proof fn row_has_no_spare_turns(longer: [Reading], shown: [Reading], at: Int, turn: Int) {
  require is_shown_as(longer, shown, turn), has_small_steps(longer, turn), 0 <= at < shown.size
  claim 0 <= turns_to_stay_above_zero(shown, at, turn) <= longer[at].opening() / turn
  claim if shows_first_turn(longer, at, turn) {
    turns_to_stay_above_zero(shown, at, turn) == longer[at].opening() / turn
  }

  if at + 1 < shown.size { row_has_no_spare_turns(longer, shown, at + 1, turn) }
}

proof fn row_has_true_turns(longer: [Reading], shown: [Reading], at: Int, turn: Int) {
  require is_shown_as(longer, shown, turn), has_small_steps(longer, turn), 0 <= at < shown.size
  claim short_way_turns(shown, at, turn) == longer[at].value / turn
  claim short_way_opening_turns(shown, at, turn) == longer[at].opening() / turn

  row_has_no_spare_turns(longer, shown, at, turn)
  if at > 0 { row_has_true_turns(longer, shown, at - 1, turn) }
}

proof fn short_way_total_is_true(
  longer: [Reading],
  shown: [Reading],
  first: Int,
  last: Int,
  turn: Int,
) {
  require is_shown_as(longer, shown, turn), has_small_steps(longer, turn)
  require 0 <= first < last < shown.size,
    every at in first + 1..last { shown[at].new_meter is none }
  claim short_way_total(shown, first, last, turn)
    == longer[last].value / turn - longer[first].opening() / turn

  if first + 1 < last {
    short_way_total_is_true(longer, shown, first, last - 1, turn)
  }
}

proof fn row_shows_short_way(longer: [Reading], shown: [Reading], at: Int, turn: Int) {
  require is_shown_as(longer, shown, turn), fits_dial(shown, turn), has_small_steps(longer, turn)
  require 0 <= at < shown.size
  claim short_way_can_be_found_at(shown, at, turn)
  claim if stays_within_turn(longer, turn) and actual_before(shown, at) is some(first) {
    short_way_total(shown, first, at, turn) == total_within_turn(shown, first, at)
  }

  if at > 0 { short_way_is_true(longer, shown, at, turn) }
  if actual_before(shown, at) is some(first) {
    short_way_total_is_true(longer, shown, first, at, turn)
    turns_between(longer[first].opening(), longer[at].value, turn)
  }
}

proof fn turns_between(before: Int, after: Int, turn: Int) {
  require 0 <= before <= after, turn > 0

  spec least = if after % turn < before % turn { 1 } else { 0 }
  claim after / turn - before / turn >= least
  claim if after - before < turn { after / turn - before / turn == least }
}

pub proof fn use_is_what_dial_shows(
  longer: [Reading],
  shown: [Reading],
  first: Int,
  at: Int,
  turn: Int,
) {
  require is_shown_as(longer, shown, turn), stays_within_turn(longer, turn)
  require actual_before(shown, at) == first, 0 <= first < at < shown.size
  claim actual_before(longer, at) == first
  claim longer[at].value - longer[first].opening()
    == (shown[at].value - shown[first].opening()).floor_mod(turn)
}
