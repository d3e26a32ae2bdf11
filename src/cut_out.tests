import ./curve { Curve, fit }
import ./evidence { sift }
import ./helpers {
  Period, Visit, WildRow, any_seasons, history_by_periods, live, measured, readings_in,
  wild_history,
}
import ./measuring { intervals_between }
import ./pending { estimated_intervals }
import ./piece { Piece }
import ./readings { Reading }
import ./seasons { Figure }
import ./segment { even_pace }

test "cutting out one odd interval doesn't make another" {
  intervals = measured([(90, 900), (20, 20), (20, 0), (90, 900)])
  expect find_odd(intervals) == [false, false, true, false]
  expect smooth_around(intervals, find_cut_out(intervals))[1]
    == smooth(measured([(90, 900), (20, 20), (90, 900)]))[1]
}

fn weight_in(piece: Piece, curve: Curve) -> Int {
  curve.seasons?.weight_of(piece.from, piece.segment.days) else piece.segment.days
}

// Finds an odd interval as NOTES.md words the rule.
fn is_plainly_odd(at: Int, curve: Curve) -> Bool {
  piece = curve.pieces[at]
  if curve.seasons is not none and piece.source == :measured and piece.segment.used == 0 {
    return true
  }

  for first in max(at - 35, 0)..=at {
    for last in at..min(at + 35, curve.pieces.size) {
      if is_odd_run(curve.pieces[first..last + 1], curve) { return true }
    }
  }

  false
}

fn is_odd_run(run: [Piece], curve: Curve) -> Bool {
  (from, to) = (run[0].from, run[run.size - 1].to())
  if to - from > 35 or run.any(piece => piece.source != :measured) { return false }

  // Each pair has two levels, over a common denominator.
  pairs = curve.pieces
    .filter(other => other.source == :measured and (other.to() == from or other.from == to))
    .flat_map(
      other => run.map(
        piece => (
          i128(piece.segment.used) * weight_in(other, curve),
          i128(other.segment.used) * weight_in(piece, curve),
        )
      )
    )

  not pairs.is_empty()
    and (pairs.all(((own, other)) => 3 * own < other)
      or pairs.all(((own, other)) => own > 3 * other))
}

fn expect_odd_intervals_cut_out(history: [Reading]) {
  found = sift(history)
  curve = fit(found) catch _ { return }
  var rest = List<Interval>(), shaped = List<Segment>()
  for at, interval in intervals_between(found.anchors) {
    segment = curve.pieces[at].segment
    if is_plainly_odd(at, curve) {
      expect segment.start_pace == even_pace and segment.end_pace == even_pace
    } else {
      rest.push(interval)
      shaped.push(segment)
    }
  }

  expect shaped == smooth(rest)
  pending = estimated_intervals(found.anchors[found.anchors.size - 1], found.pending)
  expect curve.pieces.last_items(pending.size).map(piece => piece.segment)
    == smooth(pending, shaped)
}

test "odd intervals have an even pace, and the rest is shaped without them" (
  visits: List<Visit>,
  pending: u8,
) {
  history = readings_in(live(visits))
  expect_odd_intervals_cut_out(List.filled_by(history.size, at => Reading {
    ..history[at],
    kind: if at >= history.size - pending % 4 { :estimated } else { history[at].kind },
  }))
}

type Brief = Int where 1 <= it <= 12
type Power = Int where 0 <= it <= 4

test "runs of odd intervals are found among many brief ones" (drawn: List<(Brief, Power, Bool)>) {
  // Some daily uses are just three times others, and some are a little more or less.
  history = history_by_periods(drawn.size, (at, _) => {
    (days, power, is_less) = drawn[at]
    Period { days, used: days * 3.pow(power) - if is_less { 1 } else { 0 } }
  })

  expect_odd_intervals_cut_out(history)
}

test "odd intervals are cut out among unread meters and huge readings too" (rows: List<WildRow>) {
  expect_odd_intervals_cut_out(wild_history(rows))
}

test "with any figures, odd and filled days go by weight alone, and have no say in the rest" (
  rows: List<WildRow>,
  figures: [Figure; 12],
) {
  (found, seasons) = (sift(wild_history(rows)), any_seasons(figures))
  curve = fit(found, seasons) catch _ { return }
  var rest = List<Interval>(), shaped = List<Segment>()
  for at, interval in intervals_between(found.anchors, seasons) {
    piece = curve.pieces[at]
    if piece.source == :measured and not is_plainly_odd(at, curve) {
      rest.push(interval)
      shaped.push(piece.segment)
      continue
    }

    whole = seasons.weight_of(piece.from, interval.days)
    for today in piece.from..piece.to() {
      share = i128(interval.used) * seasons.weight_on(today)
      expect (i128(curve.use_between(today, today + 1)) * whole - share).abs() < whole
    }
  }

  expect shaped == smooth(rest)
}
