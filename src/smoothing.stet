// Chooses how steep the curve is at each reading.
//
// Any paces keep the totals and never make a day negative, so this only decides how fair and how
// smooth the curve is. It finds the cubic spline that bends least, and then limits each slope so
// that the curve can't fall (Hyman's filter), or go faster than an interval's peak.
import ./segment { Days, Pace, PeakPace, Segment, Units, even_pace, max_pace, slowest_end }

// Where an interval's use comes from. It's `filled` in if its meter was taken out unread.
pub type Source = measured | filled | estimated

// The curve never goes faster than `peak` within the interval.
pub data Interval { days: Days, used: Units, source: Source = :measured, peak: PeakPace = max_pace }

pub fn Interval.daily_use(self) -> F64 { F64(@used) / F64(@days) }

fn Interval.rate_at(self, pace: Pace) -> F64 { @daily_use() * (F64(pace) / F64(even_pace)) }

// The limits on the daily use at each end of the interval.
fn Interval.lowest_rate(self) -> F64 { @rate_at(slowest_end(@peak)) }

fn Interval.highest_rate(self) -> F64 { @rate_at(@peak) }

// An interval shorter than this says little about longer ones beside it, as it depends on a few
// days' weather and on the hour of the visit.
pub const telling_days = 14

// Returns a segment for each interval, such that the daily use doesn't jump from one to the next,
// unless no rate there suits both. To carry on from an earlier curve, pass the daily use that it
// ended with.
pub fn smooth(intervals: [Interval], start_rate: F64? = none) -> List<Segment> {
  claim result.size == intervals.size
  claim every at, interval in intervals {
    result[at].days == interval.days and result[at].used == interval.used
  }

  claim every at, interval in intervals { result[at].peaks_at(interval.peak) }

  rates = rates_at_ends(intervals, start_rate)
  List.filled_by(intervals.size, at => Segment {
    days: intervals[at].days,
    used: intervals[at].used,
    start_pace: pace(intervals[at], rates[at]),
    end_pace: pace(intervals[at], rates[at + 1]),
  })
}

// Returns the daily use at the start of each interval, and at the end of the last.
fn rates_at_ends(intervals: [Interval], start_rate: F64?) -> List<F64> {
  if intervals.is_empty() { return [] }
  var equations = least_bending(intervals)
  if start_rate is some(rate) {
    equations[0] = Equation { own: 1.0, total: min(rate, intervals[0].highest_rate()) }
  }

  var rates = solve(equations)
  for at, interval in intervals {
    for end in at..=at + 1 { rates[end] = max(rates[end], interval.lowest_rate()) }
  }

  for at, interval in intervals {
    for end in at..=at + 1 { rates[end] = min(rates[end], interval.highest_rate()) }
  }

  rates
}

// Says that a rate and its two neighbors, each times its factor here, add up to `total`.
data Equation { previous: F64 = 0.0, own: F64 = 0.0, next: F64 = 0.0, total: F64 = 0.0 }

// An interval with the average m, and the rates a and b at its ends, bends by
// ((a - b)^2 + 3 * trust * (a + b - 2m)^2) / days. With full trust, that's the natural spline.
fn least_bending(intervals: [Interval]) -> List<Equation> {
  var equations = List.filled(intervals.size + 1, Equation {})
  for at, interval in intervals {
    (days, pull) = (F64(interval.days), 3.0 * trust(intervals, at))
    for end in at..=at + 1 {
      equations[end].own += (pull + 1.0) / days
      equations[end].total += 2.0 * pull * interval.daily_use() / days
    }

    equations[at].next = (pull - 1.0) / days
    equations[at + 1].previous = (pull - 1.0) / days
  }

  equations
}

// How far an interval's average should steer the curve beside it, from nearly 0 to 1. Without this,
// one odd day between a reading and a replacement would swing the months on both sides.
fn trust(intervals: [Interval], at: Int) -> F64 {
  var longest = 0
  for nearby in intervals[max(at - 1, 0)..min(at + 2, intervals.size)] {
    longest = max(longest, nearby.days)
  }

  min(F64(intervals[at].days) / F64(min(longest, telling_days)), 1.0).powi(3)
}

// The Thomas algorithm. It needs no pivoting, as each `own` outweighs its neighbors' factors.
fn solve(take equations: List<Equation>) -> List<F64> {
  for at in 1..equations.size {
    above = equations[at - 1]
    factor = equations[at].previous / above.own
    equations[at].own -= factor * above.next
    equations[at].total -= factor * above.total
  }

  var rates = List.filled(equations.size, 0.0), next_rate = 0.0
  for at, equation in reverse equations {
    next_rate = (equation.total - equation.next * next_rate) / equation.own
    rates[at] = next_rate
  }

  rates
}

fn pace(interval: Interval, rate: F64) -> Pace {
  if interval.used == 0 { return even_pace }
  wanted = (rate / interval.daily_use() * F64(even_pace)).round().to_int(0, max_pace)
    else panic("a rate is at most three times its interval's average")

  // Beside a far quieter interval the rate may be too low, and then a step is better than a bulge.
  wanted.clamp(slowest_end(interval.peak), interval.peak)
}
