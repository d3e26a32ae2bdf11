// From neighboring anchors to any two actual readings.
part of guarantees

spec fn anchors_in(history: [Reading]) -> [Anchor] {
  history.filter_map(reading => anchor_of(reading))
}

proof fn use_is_kept(curve: Curve, history: [Reading], first: Int, last: Int) {
  require keeps_totals(curve, anchors_in(history))
  claim if on_one_meter(history, first, last) and history[last].kind != :estimated {
    curve.use_between(history[first].day, history[last].day)
      == history[last].value - (history[first].new_meter else history[first].value)
  }

  if on_one_meter(history, first, last) and history[last].kind != :estimated {
    latest_anchor_agrees(curve, history, first, last)
    next_anchor(history, last)
  }
}

// Each reading adds its anchor, if it has one, just after those of the readings before it.
proof fn next_anchor(history: [Reading], at: Int) {
  require 0 <= at < history.size
  claim if anchor_of(history[at]) is some(anchor) {
    anchors_in(history[..at + 1]).size == anchors_in(history[..at]).size + 1
      and anchors_in(history[..at]).size < anchors_in(history).size
      and anchors_in(history)[anchors_in(history[..at]).size] == anchor
  } else {
    anchors_in(history[..at + 1]).size == anchors_in(history[..at]).size
  }
}

// The curve and the dial agree from `first` up to the latest anchor before `last`.
proof fn latest_anchor_agrees(curve: Curve, history: [Reading], first: Int, last: Int) {
  require keeps_totals(curve, anchors_in(history)), on_one_meter(history, first, last)
  claim 1 <= anchors_in(history[..last]).size <= anchors_in(history).size
  claim curve.use_between(
    history[first].day,
    anchors_in(history)[anchors_in(history[..last]).size - 1].day,
  )
    == anchors_in(history)[anchors_in(history[..last]).size - 1].opening
      - (history[first].new_meter else history[first].value)

  next_anchor(history, last - 1)
  if last > first + 1 { latest_anchor_agrees(curve, history, first, last - 1) }
}
