// Shapes the curve without the intervals that mustn't bend the months around them. Fair months come
// before smoothness, so such an interval keeps an even pace, and the curve steps at its ends.
import ./interval { Interval }
import ./odd_intervals { find_odd }
import ./segment { Segment }
import ./smoothing { smooth }
import ./unread

pub fn find_cut_out(intervals: [Interval]) -> List<Bool> {
  odd = find_odd(intervals)
  List.filled_by(intervals.size, at => odd[at] or unread.is_cut_out(intervals[at]))
}

// Returns a segment for each interval. Those that `cut_out` marks have an even pace, and the rest
// are smoothed without them.
pub fn smooth_around(intervals: [Interval], cut_out: [Bool]) -> List<Segment> {
  claim result.size == intervals.size
  claim every at, interval in intervals {
    result[at].days == interval.days
      and result[at].used == interval.used
      and result[at].weight == interval.weight()
  }

  claim every at, interval in intervals { result[at].peaks_at(interval.peak) }

  var ordinary = List<Int>()
  for at in 0..intervals.size {
    if not cut_out[at] { ordinary.push(at) }
  }

  smoothed = smooth(ordinary.map(at => intervals[at]))
  var segments = intervals.map(interval => interval.even_segment())
  for rank, at in ordinary { segments[at] = smoothed[rank] }
  segments
}
