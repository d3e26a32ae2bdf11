// The daily use of a curve with seasons, as it's drawn: a parabola over each day, with that day's
// use, before rounding, as its area.
import time { DayNumber }
import ./piece { Piece, Weighting }
import ./weighted

// The daily use as a day begins, on average, and as it ends.
pub data Arc { start: F64, average: F64, end: F64 }

// Returns the height of the control point that draws the arc as a quadratic Bézier.
pub fn Arc.control(self) -> F64 { 3.0 * @average - @start - @end }

pub fn Arc.peak(self) -> F64 { max(@turn(), max(@start, @end)) }

pub fn Arc.trough(self) -> F64 { min(@turn(), min(@start, @end)) }

// Returns the top of a hump or the bottom of a dip, or the start if the arc has neither.
fn Arc.turn(self) -> F64 {
  (rise, fall) = (@control() - @start, @control() - @end)
  if rise * fall > 0.0 { @start + rise * rise / (rise + fall) } else { @start }
}

// Returns an arc for each of the piece's days in `from..to`.
pub fn arcs_of(piece: Piece, weighting: Weighting, from: DayNumber, to: DayNumber) -> List<Arc> {
  require piece.from <= from < to <= piece.to()

  var arcs = List<Arc>(), start = use_as_day_begins(piece, weighting, from)
  for day in from..to {
    end = use_as_day_begins(piece, weighting, day + 1)
    arcs.push(Arc { start, average: use_on(piece, weighting, day), end })
    start = end
  }

  arcs
}

fn use_on(piece: Piece, weighting: Weighting, day: DayNumber) -> F64 {
  level = weighted.level_on(piece.segment, weighting.hump, day - piece.from)
  F64(weighting.seasons.weight_on(day)) * level
}

fn use_as_day_begins(piece: Piece, weighting: Weighting, day: DayNumber) -> F64 {
  // The harmonic mean stays near a light day that's beside a far heavier one.
  before = F64(weighting.seasons.weight_on(DayNumber.of(day - 1) else day))
  after = F64(weighting.seasons.weight_on(day))
  weight = 2.0 * before * after / (before + after)
  var use = weight * weighted.level_before(piece.segment, weighting.hump, day - piece.from)

  // Beyond three times a day's average, its arc might have to go below zero.
  for beside in max(day - 1, piece.from)..min(day + 1, piece.to()) {
    use = min(use, 3.0 * use_on(piece, weighting, beside))
  }

  use
}
