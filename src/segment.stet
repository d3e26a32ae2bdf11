// An interval with a pace at each end, and the cubic that spreads its use if there are no seasons.
//
// The cubic is worked out in exact integers, so rounding can't lose a unit or make a day negative.
part proofs/segment

// Twelve digits are more than any dial has, and let the use of 10,000 years fit in an Int.
pub const max_units = 999_999_999_999
pub type Units = Int where 0 <= it <= max_units

// The calendar runs from the year 0 to the year 9999.
const max_days = 3_652_424
pub type Days = Int where 1 <= it <= max_days

// What one or more days weigh. A level is use divided by weight.
pub type Weight = Int where 1 <= it

// The level at one end of a segment, in thousandths of the segment's average. Beyond three
// times the average, a cubic may have to fall to make up for it.
pub const even_pace = 1000
pub const max_pace = 3 * even_pace
pub type Pace = Int where 0 <= it <= max_pace

// A pace that a whole segment is to stay under.
pub type PeakPace = Int where even_pace <= it <= max_pace

// Returns the slowest that a segment's ends can be, as slower ones would make it bulge past `peak`.
// The gap below the peak is a cubic too, so it can be three times its average at each end.
pub fn slowest_end(peak: PeakPace) -> Pace { max(peak - 3 * (peak - even_pace), 0) }

pub data Segment { days: Days, used: Units, weight: Weight, start_pace: Pace, end_pace: Pace }

pub fn Segment.average_level(self) -> F64 { F64(@used) / F64(@weight) }

pub fn Segment.end_level(self) -> F64 {
  F64(@end_pace) / F64(even_pace) * F64(@used) / F64(@weight)
}

// Says that `used` units in `days` days come to at most `limit` a day at the pace `peak`.
pub spec fn is_under(used: Int, days: Int, peak: Int, limit: Int) -> Bool {
  used * peak <= limit * even_pace * days
}

// Says that the segment's ends keep all of it under the pace `peak`.
pub spec fn Segment.peaks_at(self, peak: PeakPace) -> Bool {
  slowest_end(peak) <= @start_pace <= peak and slowest_end(peak) <= @end_pace <= peak
}

pub spec fn Segment.stays_under(self, limit: Int) -> Bool {
  any peak: PeakPace { @peaks_at(peak) and is_under(@used, @days, peak, limit) }
}

// Returns the use so far at the end of each day, to the nearest unit.
pub fn Segment.running_totals(self) -> List<Units> {
  claim result.size == @days
  claim result[@days - 1] == @used
  claim every day in 1..result.size { result[day - 1] <= result[day] }
  claim every limit: Int {
    if @stays_under(limit) {
      result[0] <= limit and every day in 1..result.size { result[day] - result[day - 1] <= limit }
    }
  }

  prove exact_used_after(self, 0) == 0
  prove every limit: Int {
    if @stays_under(limit) {
      every day in 0..Int(@days) {
        exact_used_after(self, day + 1) - exact_used_after(self, day) <= limit
      }
    }
  } by {
    prove every day in 0..Int(@days) {
      every peak: PeakPace {
        if @peaks_at(peak) and is_under(@used, @days, peak, limit) {
          exact_used_after(self, day + 1) - exact_used_after(self, day) <= limit
        }
      }
    } by {
      use_stays_under(self, day, peak, limit)
    }
  }

  prove every day in 1..Int(@days) {
    exact_used_after(self, day) <= exact_used_after(self, day + 1)
  } by {
    use_never_falls(self, day)
  }

  List.filled_by(@days, day => @used_after(day + 1))
}

// Returns the curve's slope, in units a day, at a fraction of the way along the segment.
pub fn Segment.daily_use_at(self, along: F64) -> F64 {
  pace = F64(@start_pace) * (1.0 - along) * (1.0 - 3.0 * along)
    + F64(even_pace) * 6.0 * along * (1.0 - along)
    + F64(@end_pace) * along * (3.0 * along - 2.0)
  pace / F64(even_pace) * F64(@used) / F64(@days)
}

pub fn Segment.peak_daily_use(self) -> F64 {
  (start, end) = (F64(@start_pace), F64(@end_pace))

  // The slope is a parabola. If it's humped, its top may be between the ends.
  hump = 6.0 * F64(even_pace) - 3.0 * (start + end)
  top = if hump > 0.0 { (0.5 + (end - start) / (2.0 * hump)).clamp(0.0, 1.0) } else { 0.0 }
  max(@daily_use_at(top), max(@daily_use_at(0.0), @daily_use_at(1.0)))
}

fn Segment.used_after(self, elapsed: Int) -> Units {
  require 0 <= elapsed <= @days
  claim result == exact_used_after(self, elapsed)

  (done, left, days) = (i128(elapsed), i128(@days - elapsed), i128(@days))
  share = @start_pace * done * left * left
    + even_pace * done * done * (done + 3 * left)
    - @end_pace * done * done * left
  whole = even_pace * days * days * days
  Int((@used * share + whole / 2) / whole)
}
