// The rules about the curve, stated in terms of the user's own readings.
part proofs/guarantees

import ./curve {
  Curve, fills_by_season, fills_by_season_at, fit, has_no_spike, has_no_spike_at, keeps_totals,
}
import ./evidence { Anchor, anchor_of, sift }
import ./interval { Interval }
import ./measuring { measured_in, measured_splits, weighed_in }
import ./pending { refuse_low_estimate }
import ./readings { Digits, Reading }
import ./seasons { Seasons }
import ./unread { all_are_within, are_nearest, is_fill, is_spike_above, used_in, weight_in }

// `digits` only changes how a refusal is worded.
pub fn curve_through(
  history: [Reading],
  seasons: Seasons? = none,
  digits: Digits? = none,
) -> Curve {
  claim if succeeds { keeps_actual_use(result, history) }
  claim if succeeds { result.seasons == seasons }
  claim if succeeds and seasons is none { has_no_spike(result, anchors_in(history)) }
  claim if succeeds and seasons is none { invents_no_peak(result, history) }
  claim if succeeds and seasons is some(given) {
    fills_by_season(result, anchors_in(history), given)
  }

  claim if succeeds { has_no_low_estimate(history) }
  claim if succeeds {
    history.last() is some(last) and result.end_day() == last.day
  }

  evidence = sift(history)
  refuse_low_estimate(evidence, seasons, digits)
  curve = fit(evidence, seasons)
  proof actual_use_is_kept(curve, history)
  prove if seasons is none { invents_no_peak(curve, history) } by {
    no_peak_is_invented(curve, history)
  }

  proof next_anchor(history, history.size - 1)

  curve
}

// Says that the use between any two actual readings of a meter is just what its dial moved. That
// includes an old meter's last reading and a new one's first, so a replacement adds nothing.
pub spec fn keeps_actual_use(curve: Curve, history: [Reading]) -> Bool {
  every first in 0..history.size {
    every last in first + 1..history.size {
      if on_one_meter(history, first, last) and history[last].kind != :estimated {
        curve.use_between(history[first].day, history[last].day)
          == history[last].value - (history[first].new_meter else history[first].value)
      }
    }
  }
}

// Says that however an unread meter's last days are filled in, none of them is busier than the
// household was ever measured to be.
pub spec fn invents_no_peak(curve: Curve, history: [Reading]) -> Bool {
  every first in 0..history.size {
    every last in first + 1..history.size {
      every limit: Int {
        if went_unread(history, first, last) and dials_are_within(history, limit) {
          curve.stays_under(history[first].day, history[last].day, limit)
        }
      }
    }
  }
}

// With seasons, a filled day never has more than its weight times the level of the nearest measured
// intervals, rounded up.
pub proof fn seasons_make_no_spike(
  curve: Curve,
  anchors: [Anchor],
  at: Int,
  seasons: Seasons,
  day: Int,
) {
  require fills_by_season(curve, anchors, seasons)
  require 1 <= at < anchors.size, anchors[at].closing is none
  require anchors[at - 1].day <= day < anchors[at].day

  spec (from, to) = (anchors[at - 1].day, anchors[at].day)
  spec measured = weighed_in(anchors, seasons)
  spec passed = weighed_in(anchors[..at], seasons).size
  spec weight = seasons.weight_between(from, to)
  claim any first in 0..=passed {
    any end in passed..=measured.size {
      are_nearest(measured, passed, weight, first, end)
        and is_within_level(
          curve.use_between(day, day + 1),
          seasons.day_weight(day),
          measured[first..end],
        )
    }
  }

  prove fills_by_season_at(curve, anchors, at, seasons)
  prove every first in 0..=passed {
    every end in passed..=measured.size {
      if is_fill(curve.use_between(from, to), weight, measured[first..end]) {
        is_within_level(
          curve.use_between(day, day + 1),
          seasons.day_weight(day),
          measured[first..end],
        )
      }
    }
  } by {
    filled_day_is_within_level(curve, from, to, day, seasons, measured[first..end])
  }
}

// Says that `used` is at most `weight` times the level of the intervals together, rounded up.
pub spec fn is_within_level(used: Int, weight: Int, intervals: [Interval]) -> Bool {
  (used - 1) * weight_in(intervals) < weight * used_in(intervals)
}

// Says that a meter was taken out at `last`, and that nobody had read it since `first`.
pub spec fn went_unread(history: [Reading], first: Int, last: Int) -> Bool {
  on_one_meter(history, first, last)
    and history[last].new_meter is not none
    and every at in first + 1..=last { history[at].kind == :estimated }
}

// Says that no dial averaged more than `limit` a day between two actual readings.
pub spec fn dials_are_within(history: [Reading], limit: Int) -> Bool {
  opaque
  every first in 0..history.size {
    every last in first + 1..history.size {
      if on_one_meter(history, first, last) and history[last].kind != :estimated {
        history[last].value - (history[first].new_meter else history[first].value)
          <= limit * (history[last].day - history[first].day)
      }
    }
  }
}

// Says that no estimate after the last dial that was really read is under half of what it showed.
pub spec fn has_no_low_estimate(history: [Reading]) -> Bool {
  read = latest_read(history, history.size)
  read >= 0 and every at in read + 1..history.size {
    2 * history[at].value >= (history[read].new_meter else history[read].value)
  }
}

pub spec fn anchors_in(history: [Reading]) -> [Anchor] {
  history.filter_map(reading => anchor_of(reading))
}

// Says that a dial was really read at `first`, and that its meter was still there at `last`.
pub spec fn on_one_meter(history: [Reading], first: Int, last: Int) -> Bool {
  0 <= first < last < history.size
    and (history[first].kind != :estimated or history[first].new_meter is not none)
    and every at in first + 1..last { history[at].new_meter is none }
}

// Returns the last row before `end` at which a dial was really read, or -1 if there's none.
pub spec fn latest_read(history: [Reading], end: Int) -> Int {
  claim if 0 <= end <= history.size {
    -1 <= result < end
      and (result < 0
        or history[result].kind != :estimated
        or history[result].new_meter is not none)
      and every at in result + 1..end {
        history[at].kind == :estimated and history[at].new_meter is none
      }
  }

  if not 0 < end <= history.size { return -1 }
  if anchor_of(history[end - 1]) is none { latest_read(history, end - 1) } else { end - 1 }
}

// Says that `other` is `history` without one estimate, which has a later actual reading.
pub spec fn drops_settled_estimate(history: [Reading], other: [Reading], at: Int) -> Bool {
  0 <= at < history.size
    and history[at].kind == :estimated
    and history[at].new_meter is none
    and (any later in history[at + 1..] { later.kind != :estimated or later.new_meter is not none })
    and other == history[..at] + history[at + 1..]
}

// Says that `other` is `history` with another closing estimate for one meter that went unread.
pub spec fn changes_closing_estimate(history: [Reading], other: [Reading], at: Int) -> Bool {
  0 <= at < history.size
    and other.size == history.size
    and history[at].kind == :estimated
    and history[at].new_meter is not none
    and other
      == history[..at] + [Reading { ..history[at], value: other[at].value }] + history[at + 1..]
}

pub spec fn differs_by_estimate(history: [Reading], other: [Reading], at: Int) -> Bool {
  drops_settled_estimate(history, other, at) or changes_closing_estimate(history, other, at)
}

// Such an estimate changes nothing in the curve, and can't get the readings refused.
pub proof fn estimate_is_ignored(history: [Reading], other: [Reading], at: Int, seasons: Seasons?) {
  require differs_by_estimate(history, other, at)
  claim if curve_through(history, seasons) returns curve { curve_through(other, seasons) == curve }
  claim if curve_through(other, seasons) returns curve { curve_through(history, seasons) == curve }

  if drops_settled_estimate(history, other, at) {
    prove every later in at + 1..history.size {
      if anchor_of(history[later]) is not none { sift(history) == sift(other) }
    } by {
      dropped_estimate_is_sifted_out(history, at, later, other)
    }
  } else {
    closing_estimate_is_sifted_out(history, at, other)
  }
}

// Estimates that no actual reading has settled yet only add days to the end of the curve.
pub proof fn pending_estimates_only_extend(
  settled: [Reading],
  history: [Reading],
  seasons: Seasons?,
) {
  require settled.size > 0, history.starts_with(settled)
  require latest_read(history, history.size) == settled.size - 1
  claim if curve_through(settled, seasons) returns short
      and curve_through(history, seasons) returns long {
    long.first_day == short.first_day and long.totals.starts_with(short.totals)
  }

  prove anchors_in(history[settled.size..]).size == 0

  // Both curves start from the same anchors.
  prove sift(history).anchors == sift(settled).anchors
}
