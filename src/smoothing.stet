// Chooses how steep the curve is at each reading.
//
// Any paces keep the totals and never make a day negative, so this only decides how fair and how
// smooth the curve is. It finds the cubic spline that bends least among those whose paces are in
// range.
import ./segment { Days, Pace, Segment, Units, even_pace, max_pace }

// Where an interval's use comes from. It's `filled` in if its meter was taken out unread.
pub type Source = measured | filled | estimated

pub data Interval { days: Days, used: Units, source: Source = :measured }

pub fn Interval.daily_use(self) -> F64 { F64(@used) / F64(@days) }

fn Interval.highest_rate(self) -> F64 { @daily_use() * F64(max_pace / even_pace) }

// Each sweep at least halves the error, so this many reach the precision of a float.
const sweeps = 60

// An interval shorter than this says little about the weeks around it, as it depends on that
// day's weather and on the hour of the visit.
const telling_days = 14.0

// Returns a segment for each interval, such that the daily use doesn't jump from one to the next.
// To carry on from an earlier curve, pass the daily use that it ended with.
pub fn smooth(intervals: [Interval], start_rate: F64? = none) -> List<Segment> {
  claim result.size == intervals.size
  claim every at, interval in intervals {
    result[at].days == interval.days and result[at].used == interval.used
  }

  rates = rates_at_ends(intervals, start_rate)
  List.filled_by(intervals.size, at => Segment {
    days: intervals[at].days,
    used: intervals[at].used,
    start_pace: pace(intervals[at], rates[at]),
    end_pace: pace(intervals[at], rates[at + 1]),
  })
}

// Returns the daily use at the start of each interval, and at the end of the last.
fn rates_at_ends(intervals: [Interval], start_rate: F64?) -> List<F64> {
  var rates = List.filled(intervals.size + 1, 0.0)
  if intervals.is_empty() { return rates }
  if start_rate is some(rate) { rates[0] = min(rate, intervals[0].highest_rate()) }
  first_free = if start_rate is none { 0 } else { 1 }
  for _ in 0..sweeps {
    for at in first_free..rates.size { rates[at] = smoothest_rate(intervals, rates, at) }
  }

  rates
}

// Returns the best value for `rates[at]`, if the others stay as they are.
fn smoothest_rate(intervals: [Interval], rates: [F64], at: Int) -> F64 {
  var pull = 0.0, weight = 0.0, highest = F64.infinity()
  for (side, far_end) in [(at - 1, at - 1), (at, at + 1)] {
    interval = intervals.get(side) else continue

    // On its own, an interval bends least when its daily use is level at this end.
    pull += stiffness(interval) * (3.0 * interval.daily_use() - rates[far_end]) / 2.0
    weight += stiffness(interval)
    highest = min(highest, interval.highest_rate())
  }

  (pull / weight).clamp(0.0, highest)
}

// A plain spline's stiffness is 1 / days, which would let one odd day swing the months around it.
// So it fades for short intervals.
fn stiffness(interval: Interval) -> F64 {
  days = F64(interval.days)
  min(days / telling_days, 1.0).powi(3) / days
}

fn pace(interval: Interval, rate: F64) -> Pace {
  if interval.used == 0 { return even_pace }
  (rate / interval.daily_use() * F64(even_pace)).round().to_int(0, max_pace)
    else panic("a rate is at most three times its interval's average")
}
