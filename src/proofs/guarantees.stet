// From neighboring anchors to any two actual readings.
part of guarantees

proof fn actual_use_is_kept(curve: Curve, history: [Reading]) {
  require keeps_totals(curve, anchors_in(history))
  claim keeps_actual_use(curve, history)

  prove every first in 0..history.size {
    every last in first + 1..history.size {
      if on_one_meter(history, first, last) and history[last].kind != :estimated {
        curve.use_between(history[first].day, history[last].day)
          == history[last].value - (history[first].new_meter else history[first].value)
      }
    }
  } by {
    use_is_kept(curve, history, first, last)
  }
}

proof fn use_is_kept(curve: Curve, history: [Reading], first: Int, last: Int) {
  require keeps_totals(curve, anchors_in(history))
  claim if on_one_meter(history, first, last) and history[last].kind != :estimated {
    curve.use_between(history[first].day, history[last].day)
      == history[last].value - (history[first].new_meter else history[first].value)
  }

  if on_one_meter(history, first, last) and history[last].kind != :estimated {
    latest_anchor_agrees(curve, history, first, last)
    next_anchor(history, last)
  }
}

// Each reading adds its anchor, if it has one, just after those of the readings before it.
proof fn next_anchor(history: [Reading], at: Int) {
  require 0 <= at < history.size
  claim if anchor_of(history[at]) is some(anchor) {
    anchors_in(history[..at + 1]).size == anchors_in(history[..at]).size + 1
      and anchors_in(history[..at]).size < anchors_in(history).size
      and anchors_in(history)[anchors_in(history[..at]).size] == anchor
  } else {
    anchors_in(history[..at + 1]).size == anchors_in(history[..at]).size
  }
}

// The curve and the dial agree from `first` up to the latest anchor before `last`.
proof fn latest_anchor_agrees(curve: Curve, history: [Reading], first: Int, last: Int) {
  require keeps_totals(curve, anchors_in(history)), on_one_meter(history, first, last)
  claim 1 <= anchors_in(history[..last]).size <= anchors_in(history).size
  claim curve.use_between(
    history[first].day,
    anchors_in(history)[anchors_in(history[..last]).size - 1].day,
  )
    == anchors_in(history)[anchors_in(history[..last]).size - 1].opening
      - (history[first].new_meter else history[first].value)

  next_anchor(history, last - 1)
  if last > first + 1 { latest_anchor_agrees(curve, history, first, last - 1) }
}

proof fn no_peak_is_invented(curve: Curve, history: [Reading]) {
  require has_no_spike(curve, anchors_in(history))
  claim invents_no_peak(curve, history)

  prove every first in 0..history.size {
    every last in first + 1..history.size {
      every limit: Int {
        if went_unread(history, first, last) and dials_are_within(history, limit) {
          curve.stays_under(history[first].day, history[last].day, limit)
        }
      }
    }
  } by {
    unread_days_stay_under(curve, history, first, last, limit)
  }
}

proof fn unread_days_stay_under(
  curve: Curve,
  history: [Reading],
  first: Int,
  last: Int,
  limit: Int,
) {
  require has_no_spike(curve, anchors_in(history))
  require went_unread(history, first, last), dials_are_within(history, limit)
  claim curve.stays_under(history[first].day, history[last].day, limit)

  (anchors, at) = (anchors_in(history), anchors_in(history[..last]).size)
  latest_read_is_last_anchor(history, last)
  next_anchor(history, last)

  // The two rows are neighboring anchors, and the second has no closing reading.
  prove latest_read(history, last) == first
    and 1 <= at < anchors.size
    and anchors[at].closing is none
    and anchors[at - 1].day == history[first].day
    and anchors[at].day == history[last].day

  measured_are_within(history, history.size, limit)
  filled_days_stay_under(curve, anchors, at, limit, history[first].day, history[last].day)
}

// If every measured interval is within the limit, a busier filled day would be a spike.
proof fn filled_days_stay_under(
  curve: Curve,
  anchors: [Anchor],
  at: Int,
  limit: Int,
  from: Int,
  to: Int,
) {
  require has_no_spike(curve, anchors), all_are_within(measured_in(anchors), limit)
  require 1 <= at < anchors.size, anchors[at].closing is none
  require from == anchors[at - 1].day, to == anchors[at].day
  claim curve.stays_under(from, to, limit)

  (before, after) = (measured_in(anchors[..at]), measured_in(anchors[at..]))
  measured_splits(anchors, at, none)

  // The intervals on both sides are among them.
  prove all_are_within(before, limit) and all_are_within(after, limit)

  // So the curve's own claim applies.
  prove is_spike_above(limit, to - from, before, after) and has_no_spike_at(curve, anchors, at)
}

proof fn filled_day_is_within_level(
  curve: Curve,
  from: Int,
  to: Int,
  day: Int,
  seasons: Seasons,
  nearest: [Interval],
) {
  require from <= day < to, curve.goes_by_weight(from, to, seasons)
  require is_fill(curve.use_between(from, to), seasons.weight_between(from, to), nearest)
  claim is_within_level(curve.use_between(day, day + 1), seasons.day_weight(day), nearest)

  (own, all) = (seasons.day_weight(day), seasons.weight_between(from, to))
  (filled, used) = (curve.use_between(from, to), curve.use_between(day, day + 1))
  prove own >= 0 and all >= 0

  // The day has no more than its share of the fill, rounded up.
  prove filled * own > (used - 1) * all
}

proof fn latest_read_is_last_anchor(history: [Reading], end: Int) {
  require 0 <= end <= history.size
  claim anchors_in(history[..end]).size <= anchors_in(history).size
  claim if latest_read(history, end) < 0 {
    anchors_in(history[..end]).size == 0
  } else {
    anchors_in(history[..end]).size > 0
      and anchor_of(history[latest_read(history, end)])
        == anchors_in(history)[anchors_in(history[..end]).size - 1]
  }

  if end > 0 { latest_read_is_last_anchor(history, end - 1) }
}

proof fn measured_are_within(history: [Reading], end: Int, limit: Int) {
  require 0 <= end <= history.size, dials_are_within(history, limit)
  claim anchors_in(history[..end]).size <= anchors_in(history).size
  claim all_are_within(measured_in(anchors_in(history)[..anchors_in(history[..end]).size]), limit)

  if end > 0 {
    latest_read_is_last_anchor(history, end - 1)
    measured_are_within(history, end - 1, limit)
    first = latest_read(history, end - 1)
    prove if first >= 0 { on_one_meter(history, first, end - 1) }
  }
}

proof fn dropped_estimate_is_sifted_out(
  history: [Reading],
  at: Int,
  later: Int,
  without: [Reading],
) {
  require 0 <= at < later < history.size
  require history[at].kind == :estimated, history[at].new_meter is none
  require history[later].kind != :estimated or history[later].new_meter is not none
  require without == history[..at] + history[at + 1..]
  claim sift(history) == sift(without)
}

proof fn closing_estimate_is_sifted_out(history: [Reading], at: Int, changed: [Reading]) {
  require changes_closing_estimate(history, changed, at)
  claim sift(history) == sift(changed)

  prove history == history[..at] + [history[at]] + history[at + 1..]
}
