// Chooses the curve's pace at each end of each interval.
//
// Any paces keep the totals and never make a day negative, so this only decides how fair and how
// smooth the curve is. It takes the levels that would let the curve bend least, and then limits
// each so that the curve can't fall (Hyman's filter), or go faster than an interval's peak.
import ./interval { Interval }
import ./levels { levels_at_ends, recent_level }
import ./segment { Pace, Segment, even_pace, max_pace, slowest_end }
import ./short_intervals { has_say, is_short, starts_afresh }

// Returns a segment for each interval, such that the level doesn't jump from one to the next,
// unless no level there suits both, or a short one can't meet a long one's. To carry on from an
// earlier curve, pass its segments.
pub fn smooth(intervals: [Interval], earlier: [Segment] = []) -> List<Segment> {
  claim result.size == intervals.size
  claim every at, interval in intervals {
    result[at].days == interval.days
      and result[at].used == interval.used
      and result[at].weight == interval.weight()
  }

  claim every at, interval in intervals { result[at].peaks_at(interval.peak) }

  if intervals.is_empty() { return [] }
  levels = within_limits(levels_at_ends(intervals, start_level(intervals, earlier)), intervals)
  List.filled_by(intervals.size, at => {
    interval = intervals[at]
    interval.segment(pace_for(interval, levels[at]), pace_for(interval, levels[at + 1]))
  })
}

// Returns the level that the intervals have to start at, if they carry on from `earlier`.
fn start_level(intervals: [Interval], earlier: [Segment]) -> F64? {
  level = try carried_level(intervals, earlier)
  if is_short(intervals[0].days) { level } else { min(level, highest_level(intervals[0])) }
}

fn carried_level(intervals: [Interval], earlier: [Segment]) -> F64? {
  last = try earlier.last()
  if not is_short(last.days) { return last.end_level() }
  days = intervals.sum(interval => Int(interval.days))
  if starts_afresh(days, earlier.sum(segment => Int(segment.days))) { return none }
  recent_level(earlier, intervals[0].has_seasons())
}

// Brings the level at each end of each interval within its limits. Where two intervals' limits
// clash, the upper one wins.
fn within_limits(take levels: List<F64>, intervals: [Interval]) -> List<F64> {
  for at, interval in intervals {
    for end in at..=at + 1 {
      if limits_apply(intervals, at, end) { levels[end] = max(levels[end], lowest_level(interval)) }
    }
  }

  for at, interval in intervals {
    for end in at..=at + 1 {
      if limits_apply(intervals, at, end) {
        levels[end] = min(levels[end], highest_level(interval))
      }
    }
  }

  levels
}

fn limits_apply(intervals: [Interval], at: Int, end: Int) -> Bool {
  neighbor = intervals.get(if end == at { at - 1 } else { at + 1 }) else return true
  has_say(intervals[at].days, neighbor.days)
}

fn lowest_level(interval: Interval) -> F64 { level_for(interval, slowest_end(interval.peak)) }

fn highest_level(interval: Interval) -> F64 { level_for(interval, interval.peak) }

fn level_for(interval: Interval, pace: Pace) -> F64 {
  interval.level() * (F64(pace) / F64(even_pace))
}

fn pace_for(interval: Interval, level: F64) -> Pace {
  if interval.used == 0 { return even_pace }
  within_reach = min(level, level_for(interval, max_pace))
  wanted = (within_reach / interval.level() * F64(even_pace)).round().to_int(0, max_pace)
    else panic("a level is never negative")

  // If the interval can't meet its neighbor's level, a step is better than a bulge.
  wanted.clamp(slowest_end(interval.peak), interval.peak)
}
