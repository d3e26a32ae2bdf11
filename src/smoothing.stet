// Chooses how steep the curve is at each reading.
//
// Any paces keep the totals and never make a day negative, so this only decides how fair and how
// smooth the curve is. It finds the cubic spline that bends least, and then limits each slope so
// that the curve can't fall (Hyman's filter), or go faster than an interval's peak. A few odd
// days are left as a narrow blip, and don't bend the months around them.
//
// A rate here is a level: the use for each unit of weight, or without seasons, for each day.
import ./interval { Interval }
import ./segment { Days, Pace, Segment, Weight, even_pace, max_pace, slowest_end }

fn rate_at(interval: Interval, pace: Pace) -> F64 {
  interval.level() * (F64(pace) / F64(even_pace))
}

// The limits on the level at each end of the interval.
fn lowest_rate(interval: Interval) -> F64 { rate_at(interval, slowest_end(interval.peak)) }

fn highest_rate(interval: Interval) -> F64 { rate_at(interval, interval.peak) }

// An interval shorter than this says little about longer ones beside it, as it depends on a few
// days' weather and on the hour of the visit.
pub const telling_days = 14

fn is_short(days: Int) -> Bool { days < telling_days }

// The days of one or more intervals in a row, and their use. To fit a spline through the weights,
// those stand in for the use.
data Span { days: Int, used: F64 }

fn weight_span(days: Days, weight: Weight) -> Span { Span { days, used: F64(weight) } }

// Returns a segment for each interval, such that the level doesn't jump from one to the next,
// unless no rate there suits both, or a short one can't meet a long one's. To carry on from an
// earlier curve, pass its segments.
pub fn smooth(intervals: [Interval], earlier: [Segment] = []) -> List<Segment> {
  claim result.size == intervals.size
  claim every at, interval in intervals {
    result[at].days == interval.days
      and result[at].used == interval.used
      and result[at].weight == interval.weight()
  }

  claim every at, interval in intervals { result[at].peaks_at(interval.peak) }

  rates = rates_at_ends(intervals, earlier)
  List.filled_by(intervals.size, at => {
    interval = intervals[at]
    interval.segment(pace(interval, rates[at]), pace(interval, rates[at + 1]))
  })
}

// Returns the level at the start of each interval, and at the end of the last.
fn rates_at_ends(intervals: [Interval], earlier: [Segment]) -> List<F64> {
  if intervals.is_empty() { return [] }
  start_rate = carried_rate(earlier, intervals).map(rate => {
    if is_short(intervals[0].days) { rate } else { min(rate, highest_rate(intervals[0])) }
  })

  var rates = spline_levels(intervals, start_rate)
  for at, interval in intervals {
    for end in at..=at + 1 {
      if has_say(intervals, at, end) { rates[end] = max(rates[end], lowest_rate(interval)) }
    }
  }

  for at, interval in intervals {
    for end in at..=at + 1 {
      if has_say(intervals, at, end) { rates[end] = min(rates[end], highest_rate(interval)) }
    }
  }

  rates
}

// Returns the level that `intervals` carry on from, unless `earlier` is too short to go by.
fn carried_rate(earlier: [Segment], intervals: [Interval]) -> F64? {
  last = try earlier.last()
  if not is_short(last.days) { return last.end_level() }
  if is_short(earlier.sum(segment => Int(segment.days)))
      and not is_short(intervals.sum(interval => Int(interval.days))) {
    return none
  }

  // The last segment may be one odd day.
  pools = pooled(earlier.map(segment => Span { days: segment.days, used: F64(segment.used) }))
  use_rate = solve(least_bending(pools, none))[pools.size]
  if not intervals[0].has_seasons() { return max(use_rate, 0.0) }

  weights = pooled(earlier.map(segment => weight_span(segment.days, segment.weight)))
  weight_rate = solve(least_bending(weights, none))[pools.size]
  real_weight = F64(last.weight) / F64(last.days)
  max(level_at(pools, weights, pools.size, use_rate, weight_rate, real_weight), 0.0)
}

// With seasons, one spline goes through the use and another through the weights, and the level is
// their ratio. A spline through the levels themselves would do far worse, as a little hot water
// makes a summer's level soar, and that would spill into the heavy months beside it.
fn spline_levels(intervals: [Interval], start_level: F64?) -> List<F64> {
  uses = intervals.map(interval => Span { days: interval.days, used: F64(interval.used) })
  if not intervals[0].has_seasons() { return spline_rates(uses, start_level) }

  weights = intervals.map(interval => weight_span(interval.days, interval.weight()))
  start_weight = F64(intervals[0].weights().first_day)
  use_rates = spline_rates(uses, start_level.map(level => level * start_weight))
  weight_rates = spline_rates(weights, start_level.map(_ => start_weight))
  List.filled_by(intervals.size + 1, at => {
    if at == 0 and start_level is some(given) { return given }
    real_weight = intervals.get(at)?.weights().first_day else intervals[at - 1].weights().last_day
    level_at(uses, weights, at, use_rates[at], weight_rates[at], F64(real_weight))
  })
}

// Returns the level where the span `at` begins, from the two splines' rates there, and what a day
// there really weighs.
fn level_at(
  uses: [Span],
  weights: [Span],
  at: Int,
  use_rate: F64,
  weight_rate: F64,
  real_weight: F64,
) -> F64 {
  // The weights' spline misses a peak, and can even go below zero. The weight that it lacks is
  // taken to be used at the level of the whole year, and not at that of a light season.
  missing = max(real_weight - weight_rate, 0.0)
  level = (use_rate + missing * level_around(uses, weights, at)) / (weight_rate + missing)

  // On a light day, the ratio magnifies a small difference between heavy spans. So the level may
  // only pass the nearby ones by the square root of the factor between the lowest and the highest.
  var low = F64.infinity(), high = 0.0
  for nearby in max(at - 2, 0)..min(at + 2, uses.size) {
    own = uses[nearby].used / weights[nearby].used
    (low, high) = (min(low, own), max(high, own))
  }

  if low == 0.0 { return level }
  leeway = (high / low).sqrt()
  level.clamp(low / leeway, high * leeway)
}

// Returns the level of about a year around the start of the span `at`, or of about four spans if
// they're shorter than quarters.
fn level_around(uses: [Span], weights: [Span], at: Int) -> F64 {
  var first = at, end = at
  while end - first < min(4, uses.size) and uses[first..end].sum(span => span.days) < 360 {
    (first, end) = (max(first - 1, 0), min(end + 1, uses.size))
  }

  uses[first..end].sum(span => span.used) / weights[first..end].sum(span => span.used)
}

// Says if an interval's limits apply to the rate at one of its ends. A short one's don't where it
// meets a long one, or a day without use would drag the months on both sides down to nothing.
fn has_say(intervals: [Interval], at: Int, end: Int) -> Bool {
  neighbor = intervals.get(if end == at { at - 1 } else { at + 1 }) else return true
  is_short(neighbor.days) or not is_short(intervals[at].days)
}

// The long spans are fitted first, with the short ones pooled, so that no one day in a run of them
// can steer a long one. Then the short ones are fitted in between.
fn spline_rates(spans: [Span], start_rate: F64?) -> List<F64> {
  pools = pooled(spans)
  pool_rates = solve(least_bending(pools, start_rate))
  var equations = least_bending(spans, start_rate), pool = 0, days = 0
  for at, span in spans {
    if not is_short(span.days) {
      equations[at] = fixed_at(pool_rates[pool])
      equations[at + 1] = fixed_at(pool_rates[pool + 1])
    }

    days += span.days
    if days == pools[pool].days { (pool, days) = (pool + 1, 0) }
  }

  solve(equations)
}

// Joins each run of short spans into ones that are just long enough, and perhaps a short rest.
fn pooled(spans: [Span]) -> List<Span> {
  var pools = List<Span>()
  for span in spans {
    if edit pools.last() is some(pool) and is_short(pool.days) and is_short(span.days) {
      pool.days += span.days
      pool.used += span.used
    } else {
      pools.push(span)
    }
  }

  pools
}

// Says that a rate and its two neighbors, each times its factor here, add up to `total`.
data Equation { previous: F64 = 0.0, own: F64 = 0.0, next: F64 = 0.0, total: F64 = 0.0 }

fn fixed_at(rate: F64) -> Equation { Equation { own: 1.0, total: rate } }

// A span with the average m, and the rates a and b at its ends, bends by
// ((a - b)^2 + 3 * trust * (a + b - 2m)^2) / days. With full trust, that's the natural spline.
fn least_bending(spans: [Span], start_rate: F64?) -> List<Equation> {
  var equations = List.filled(spans.size + 1, Equation {})
  for at, span in spans {
    (days, pull) = (F64(span.days), 3.0 * trust(spans, at))
    for end in at..=at + 1 {
      equations[end].own += (pull + 1.0) / days
      equations[end].total += 2.0 * pull * (span.used / days) / days
    }

    equations[at].next = (pull - 1.0) / days
    equations[at + 1].previous = (pull - 1.0) / days
  }

  if start_rate is some(rate) { equations[0] = fixed_at(rate) }
  equations
}

// How far a span's average should steer the curve beside it, from nearly 0 to 1. The longer a
// neighbor is, the more easily it bends, so the less a short span is trusted.
fn trust(spans: [Span], at: Int) -> F64 {
  if not is_short(spans[at].days) { return 1.0 }
  var longest = 0
  for nearby in spans[max(at - 1, 0)..min(at + 2, spans.size)] {
    longest = max(longest, nearby.days)
  }

  // The doubt is 1 for a single day, and fades as the span gets longer.
  doubt = F64(telling_days - spans[at].days) / F64(telling_days - 1)
  (F64(spans[at].days) / F64(longest)).pow(3.0 * doubt)
}

// The Thomas algorithm. It needs no pivoting, as each `own` outweighs its neighbors' factors.
fn solve(take equations: List<Equation>) -> List<F64> {
  for at in 1..equations.size {
    above = equations[at - 1]
    factor = equations[at].previous / above.own
    equations[at].own -= factor * above.next
    equations[at].total -= factor * above.total
  }

  var rates = List.filled(equations.size, 0.0), next_rate = 0.0
  for at, equation in reverse equations {
    next_rate = (equation.total - equation.next * next_rate) / equation.own
    rates[at] = next_rate
  }

  rates
}

fn pace(interval: Interval, rate: F64) -> Pace {
  if interval.used == 0 { return even_pace }
  within_reach = min(rate, rate_at(interval, max_pace))
  wanted = (within_reach / interval.level() * F64(even_pace)).round().to_int(0, max_pace)
    else panic("a rate is never negative")

  // If the interval can't meet its neighbor's rate, a step is better than a bulge.
  wanted.clamp(slowest_end(interval.peak), interval.peak)
}
