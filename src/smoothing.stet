// Chooses how steep the curve is at each reading.
//
// Any paces keep the totals and never make a day negative, so this only decides how fair and how
// smooth the curve is. It finds the cubic spline that bends least, and then limits each slope so
// that the curve can't fall (Hyman's filter), or go faster than an interval's peak. A few odd
// days are left as a narrow blip, and don't bend the months around them.
//
// A rate here is a level: the use for each unit of weight, or without seasons, for each day.
import ./interval { Interval }
import ./segment { Days, Pace, Segment, Weight, even_pace, max_pace, slowest_end }
import ./short_intervals { has_say, is_short, starts_afresh }
import ./spline { Span, through_pools, through_spans }

fn rate_at(interval: Interval, pace: Pace) -> F64 {
  interval.level() * (F64(pace) / F64(even_pace))
}

// The limits on the level at each end of the interval.
fn lowest_rate(interval: Interval) -> F64 { rate_at(interval, slowest_end(interval.peak)) }

fn highest_rate(interval: Interval) -> F64 { rate_at(interval, interval.peak) }

fn weight_span(days: Days, weight: Weight) -> Span { Span { days, amount: F64(weight) } }

// Returns a segment for each interval, such that the level doesn't jump from one to the next,
// unless no rate there suits both, or a short one can't meet a long one's. To carry on from an
// earlier curve, pass its segments.
pub fn smooth(intervals: [Interval], earlier: [Segment] = []) -> List<Segment> {
  claim result.size == intervals.size
  claim every at, interval in intervals {
    result[at].days == interval.days
      and result[at].used == interval.used
      and result[at].weight == interval.weight()
  }

  claim every at, interval in intervals { result[at].peaks_at(interval.peak) }

  rates = rates_at_ends(intervals, earlier)
  List.filled_by(intervals.size, at => {
    interval = intervals[at]
    interval.segment(pace(interval, rates[at]), pace(interval, rates[at + 1]))
  })
}

// Returns the level at the start of each interval, and at the end of the last.
fn rates_at_ends(intervals: [Interval], earlier: [Segment]) -> List<F64> {
  if intervals.is_empty() { return [] }
  start_rate = carried_rate(earlier, intervals).map(rate => {
    if is_short(intervals[0].days) { rate } else { min(rate, highest_rate(intervals[0])) }
  })

  var rates = spline_levels(intervals, start_rate)
  for at, interval in intervals {
    for end in at..=at + 1 {
      if limits_apply(intervals, at, end) { rates[end] = max(rates[end], lowest_rate(interval)) }
    }
  }

  for at, interval in intervals {
    for end in at..=at + 1 {
      if limits_apply(intervals, at, end) { rates[end] = min(rates[end], highest_rate(interval)) }
    }
  }

  rates
}

// Says if an interval's limits apply at one of its ends.
fn limits_apply(intervals: [Interval], at: Int, end: Int) -> Bool {
  neighbor = intervals.get(if end == at { at - 1 } else { at + 1 }) else return true
  has_say(intervals[at].days, neighbor.days)
}

// Returns the level that `intervals` carry on from, unless `earlier` is too short to go by.
fn carried_rate(earlier: [Segment], intervals: [Interval]) -> F64? {
  last = try earlier.last()
  if not is_short(last.days) { return last.end_level() }
  days = intervals.sum(interval => Int(interval.days))
  if starts_afresh(days, earlier.sum(segment => Int(segment.days))) { return none }

  // The last segment may be one odd day.
  pools = through_pools(
    earlier.map(segment => Span { days: segment.days, amount: F64(segment.used) }),
    none,
  )
  use_rate = pools.rates[pools.spans.size]
  if not intervals[0].has_seasons() { return max(use_rate, 0.0) }

  weights = through_pools(earlier.map(segment => weight_span(segment.days, segment.weight)), none)
  weight_rate = weights.rates[pools.spans.size]
  real_weight = F64(last.weight) / F64(last.days)
  max(
    level_at(pools.spans, weights.spans, pools.spans.size, use_rate, weight_rate, real_weight),
    0.0,
  )
}

// With seasons, one spline goes through the use and another through the weights, and the level is
// their ratio. A spline through the levels themselves would do far worse, as a little hot water
// makes a summer's level soar, and that would spill into the heavy months beside it.
fn spline_levels(intervals: [Interval], start_level: F64?) -> List<F64> {
  uses = intervals.map(interval => Span { days: interval.days, amount: F64(interval.used) })
  if not intervals[0].has_seasons() { return through_spans(uses, start_level).rates }

  weights = intervals.map(interval => weight_span(interval.days, interval.weight()))
  start_weight = F64(intervals[0].weights().first_day)
  use_rates = through_spans(uses, start_level.map(level => level * start_weight)).rates
  weight_rates = through_spans(weights, start_level.map(_ => start_weight)).rates
  List.filled_by(intervals.size + 1, at => {
    if at == 0 and start_level is some(given) { return given }
    real_weight = intervals.get(at)?.weights().first_day else intervals[at - 1].weights().last_day
    level_at(uses, weights, at, use_rates[at], weight_rates[at], F64(real_weight))
  })
}

// Returns the level where the span `at` begins, from the two splines' rates there, and what a day
// there really weighs.
fn level_at(
  uses: [Span],
  weights: [Span],
  at: Int,
  use_rate: F64,
  weight_rate: F64,
  real_weight: F64,
) -> F64 {
  // The weights' spline misses a peak, and can even go below zero. The weight that it lacks is
  // taken to be used at the level of the whole year, and not at that of a light season.
  missing = max(real_weight - weight_rate, 0.0)
  level = (use_rate + missing * level_around(uses, weights, at)) / (weight_rate + missing)

  // On a light day, the ratio magnifies a small difference between heavy spans. So the level may
  // only pass the nearby ones by the square root of the factor between the lowest and the highest.
  var low = F64.infinity(), high = 0.0
  for nearby in max(at - 2, 0)..min(at + 2, uses.size) {
    own = uses[nearby].amount / weights[nearby].amount
    (low, high) = (min(low, own), max(high, own))
  }

  if low == 0.0 { return level }
  leeway = (high / low).sqrt()
  level.clamp(low / leeway, high * leeway)
}

// Returns the level of about a year around the start of the span `at`, or of about four spans if
// they're shorter than quarters.
fn level_around(uses: [Span], weights: [Span], at: Int) -> F64 {
  var first = at, end = at
  while end - first < min(4, uses.size) and uses[first..end].sum(span => span.days) < 360 {
    (first, end) = (max(first - 1, 0), min(end + 1, uses.size))
  }

  uses[first..end].sum(span => span.amount) / weights[first..end].sum(span => span.amount)
}

fn pace(interval: Interval, rate: F64) -> Pace {
  if interval.used == 0 { return even_pace }
  within_reach = min(rate, rate_at(interval, max_pace))
  wanted = (within_reach / interval.level() * F64(even_pace)).round().to_int(0, max_pace)
    else panic("a rate is never negative")

  // If the interval can't meet its neighbor's rate, a step is better than a bulge.
  wanted.clamp(slowest_end(interval.peak), interval.peak)
}
