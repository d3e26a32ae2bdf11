// Finds the level at each reading that would let the curve bend least.
//
// With seasons, one spline goes through the use and another through the weights, and the level is
// the ratio of their rates. A spline through the levels themselves would do far worse, as a little
// hot water makes a summer's level soar, and that would spill into the heavy months beside it.
import ./interval { Interval }
import ./segment { Segment, Weight }
import ./spline { Span, Spline, through_pools, through_spans }

// Returns the level at the start of each interval, and at the end of the last.
pub fn levels_at_ends(intervals: [Interval], start_level: F64?) -> List<F64> {
  require not intervals.is_empty()

  splines = Splines.new(
    intervals.map(interval => interval.even_segment()),
    intervals[0].has_seasons(),
    start_level.map(level => Start { level, day_weight: intervals[0].weights().first_day }),
    through_spans,
  )

  List.filled_by(intervals.size + 1, at => {
    if at == 0 and start_level is some(given) { return given }
    day_weight = intervals.get(at)?.weights().first_day else intervals[at - 1].weights().last_day
    splines.level_at(at, F64(day_weight))
  })
}

// Returns the level at the end of the segments, going by their last few weeks.
pub fn recent_level(segments: [Segment], has_seasons: Bool) -> F64 {
  require not segments.is_empty()

  splines = Splines.new(segments, has_seasons, none, through_pools)
  last = segments[segments.size - 1]
  max(splines.level_at(splines.uses.spans.size, F64(last.weight) / F64(last.days)), 0.0)
}

// A level that the splines have to start at, and what their first day weighs.
data Start { level: F64, day_weight: Weight }

// Without seasons, every day weighs 1, so the weights need no spline.
type Splines { uses: Spline, weights: Spline? }

fn Splines.new(
  segments: [Segment],
  has_seasons: Bool,
  start: Start?,
  fit: fn(take List<Span>, F64?) -> Spline,
) -> Splines {
  uses = fit(
    segments.map(segment => Span { days: segment.days, amount: F64(segment.used) }),
    start.map(given => given.level * F64(given.day_weight)),
  )

  if not has_seasons { return Splines { uses, weights: none } }
  weights = fit(
    segments.map(segment => Span { days: segment.days, amount: F64(segment.weight) }),
    start.map(given => F64(given.day_weight)),
  )

  Splines { uses, weights }
}

// Returns the level where the span `at` begins. `day_weight` is what a day there really weighs.
fn Splines.level_at(self, at: Int, day_weight: F64) -> F64 {
  weights = @weights else return @uses.rates[at]

  // The weights' spline misses a peak, and can even go below zero. The weight that it lacks is
  // taken to be used at the level of the whole year, and not at that of a light season.
  missing = max(day_weight - weights.rates[at], 0.0)
  use_rate = @uses.rates[at] + missing * level_around(@uses.spans, weights.spans, at)
  kept_near(use_rate / (weights.rates[at] + missing), @uses.spans, weights.spans, at)
}

// Returns the level of about a year around the start of the span `at`, or of about four spans if
// they're shorter than quarters.
fn level_around(uses: [Span], weights: [Span], at: Int) -> F64 {
  var first = at, end = at
  while end - first < min(4, uses.size) and uses[first..end].sum(span => span.days) < 360 {
    (first, end) = (max(first - 1, 0), min(end + 1, uses.size))
  }

  uses[first..end].sum(span => span.amount) / weights[first..end].sum(span => span.amount)
}

// On a light day, the ratio magnifies a small difference between heavy spans. So the level may only
// pass the nearby ones by the square root of the factor between the lowest and the highest.
fn kept_near(level: F64, uses: [Span], weights: [Span], at: Int) -> F64 {
  var low = F64.infinity(), high = 0.0
  for nearby in max(at - 2, 0)..min(at + 2, uses.size) {
    own = uses[nearby].amount / weights[nearby].amount
    (low, high) = (min(low, own), max(high, own))
  }

  if low == 0.0 { return level }
  leeway = (high / low).sqrt()
  level.clamp(low / leeway, high * leeway)
}
