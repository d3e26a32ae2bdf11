// One piece of the curve, and the shape that it has. No other module has to tell the shapes apart.
import time { DayNumber }
import ./day_arcs { arcs_of }
import ./interval { Source }
import ./seasons { Seasons }
import ./segment { Segment, Units }
import ./weighted

// Without seasons, a piece is its segment's own cubic. With them, each day's use is its weight
// times a level, and it's drawn as an arc over each day.
pub type Shape = cubic | by_weight(Weighting)

// `hump` bends the level between the segment's two paces, as weighted.stet explains.
pub data Weighting { seasons: Seasons, hump: Int }

// A piece that's cut out, such as a holiday, has no say in the shape of the others.
pub data Piece { from: DayNumber, segment: Segment, shape: Shape, source: Source, is_cut_out: Bool }

pub fn Piece.to(self) -> DayNumber { @from + @segment.days }

// Returns the shape of a segment that starts on `from`, and the use so far at the end of each day.
pub fn spread(segment: Segment, from: DayNumber, seasons: Seasons?) -> (Shape, List<Units>) {
  given = seasons else return (:cubic, segment.running_totals())
  weights = given.weights_from(from, segment.days)
  hump = weighted.hump_for(segment, weights)
  (:by_weight(Weighting { seasons: given, hump }), weighted.running_totals(segment, hump, weights))
}

pub fn Piece.peak_daily_use(self) -> F64 {
  match @shape {
    :cubic => @segment.peak_daily_use()
    :by_weight(weighting) => {
      arcs_of(self, weighting, @from, @to()).map(arc => arc.peak()).max()
        else panic("there's a day")
    }
  }
}

// Returns enough of the daily use across `moments` to tell its top and its bottom there. Those are
// in order, and each is a day with a fraction.
pub fn Piece.sample_daily_use(self, moments: [F64]) -> List<F64> {
  match @shape {
    :cubic => moments.map(moment => @cubic_use_at(moment))
    :by_weight(weighting) => {
      // Seasons can turn the curve sharply, so every day counts.
      from = moments[0].floor().to_int_clamped(@from, @to())
      to = moments[moments.size - 1].ceil().to_int_clamped(@from, @to())
      arcs_of(self, weighting, from, to).flat_map(arc => [arc.trough(), arc.peak()])
    }
  }
}

// A quadratic Bézier over the days `from..to`, by the heights of its three points.
pub data Bezier { from: DayNumber, to: DayNumber, start: F64, control: F64, end: F64 }

// Returns the line of daily use over `from..to`, on the scale that `height_of` gives.
pub fn Piece.beziers(
  self,
  from: DayNumber,
  to: DayNumber,
  height_of: fn(F64) -> F64,
) -> List<Bezier> {
  match @shape {
    :cubic => {
      // A cubic's slope is a parabola, so one Bézier draws it exactly.
      start = height_of(@cubic_use_at(F64(from)))
      middle = height_of(@cubic_use_at(F64(from + to) / 2.0))
      end = height_of(@cubic_use_at(F64(to)))
      [Bezier { from, to, start, control: 2.0 * middle - (start + end) / 2.0, end }]
    }
    :by_weight(weighting) => {
      arcs = arcs_of(self, weighting, from, to)
      List.filled_by(arcs.size, at => Bezier {
        from: from + at,
        to: from + at + 1,
        start: height_of(arcs[at].start),
        control: height_of(arcs[at].control()),
        end: height_of(arcs[at].end),
      })
    }
  }
}

fn Piece.cubic_use_at(self, moment: F64) -> F64 {
  @segment.daily_use_at((moment - F64(@from)) / F64(@segment.days))
}
