// Keeps a holiday or a leak from bending the months around it. Fair months come before smoothness,
// so such an interval is level, and the curve steps at its ends.
import ./segment { Segment, even_pace }
import ./smoothing { Interval, smooth }

const max_odd_days = 35

// Says if the interval is measured and brief, and far quieter or far busier than every measured one
// that touches it.
pub fn is_odd(intervals: [Interval], at: Int) -> Bool {
  own = intervals[at]
  if own.source != :measured or own.days > max_odd_days { return false }
  var has_neighbor = false, is_quiet = true, is_busy = true
  for side in [at - 1, at + 1] {
    if intervals.get(side) is some(neighbor) and neighbor.source == :measured {
      has_neighbor = true
      is_quiet = is_quiet and is_under_a_third(own, neighbor)
      is_busy = is_busy and is_under_a_third(neighbor, own)
    }
  }

  has_neighbor and (is_quiet or is_busy)
}

// Compares the levels exactly, so that just a third doesn't count.
fn is_under_a_third(one: Interval, other: Interval) -> Bool {
  3 * i128(one.used) * other.weight_or_days() < i128(other.used) * one.weight_or_days()
}

// Days that were filled in by the season have no say either. Their level is an average of months
// or years, and rounded down, so the measured days beside them shouldn't be drawn to it.
pub fn is_cut_out(intervals: [Interval], at: Int) -> Bool {
  is_odd(intervals, at) or (intervals[at].source == :filled and intervals[at].weight is not none)
}

// Returns a segment for each interval. Those that are cut out are level, and the rest are smoothed
// without them.
pub fn smooth_around_odd(intervals: [Interval]) -> List<Segment> {
  claim result.size == intervals.size
  claim every at, interval in intervals {
    result[at].days == interval.days
      and result[at].used == interval.used
      and result[at].weight == interval.weight
  }

  claim every at, interval in intervals { result[at].peaks_at(interval.peak) }

  var ordinary = List<Int>()
  for at in 0..intervals.size {
    if not is_cut_out(intervals, at) { ordinary.push(at) }
  }

  smoothed = smooth(ordinary.map(at => intervals[at]))
  var segments = intervals.map(interval => level(interval))
  for rank, at in ordinary { segments[at] = smoothed[rank] }
  segments
}

fn level(interval: Interval) -> Segment {
  Segment {
    days: interval.days,
    used: interval.used,
    start_pace: even_pace,
    end_pace: even_pace,
    weight: interval.weight,
  }
}
