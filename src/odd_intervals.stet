// Finds the odd intervals, such as a holiday or a leak, which are then cut out of the curve.
import ./interval { Interval }

const max_odd_days = 35

// Says of each interval if it's odd.
pub fn find_odd(intervals: [Interval]) -> List<Bool> {
  var odd = intervals.map(interval => is_switched_off(interval))
  for first in 0..intervals.size { odd[first..end_of_odd_run(intervals, first)].fill(true) }
  odd
}

// With seasons, no use at all says nothing about the level, as the figures can't go down to zero.
fn is_switched_off(interval: Interval) -> Bool {
  interval.source == :measured and interval.has_seasons() and interval.used == 0
}

// Returns the end of the longest odd run from `first`, which is `first` if there's none. That's one
// or more measured intervals, brief in all, and all far quieter or all far busier than every
// measured one that touches the run.
fn end_of_odd_run(intervals: [Interval], first: Int) -> Int {
  before = measured_at(intervals, first - 1)
  var end = first, days = 0, is_quiet = true, is_busy = true
  for last in first..intervals.size {
    if before is some(neighbor) {
      is_quiet = is_quiet and is_under_a_third(intervals[last], neighbor)
      is_busy = is_busy and is_under_a_third(neighbor, intervals[last])
    }

    days += intervals[last].days
    if intervals[last].source != :measured or days > max_odd_days { break }
    if not is_quiet and not is_busy { break }

    run = intervals[first..last + 1]
    is_odd = if measured_at(intervals, last + 1) is some(after) {
      (is_quiet and run.all(own => is_under_a_third(own, after)))
        or (is_busy and run.all(own => is_under_a_third(after, own)))
    } else {
      before is not none
    }

    if is_odd { end = last + 1 }
  }

  end
}

fn measured_at(intervals: [Interval], at: Int) -> Interval? {
  interval = try intervals.get(at)
  if interval.source == :measured { interval } else { none }
}

// Compares the levels exactly, so that just a third doesn't count.
fn is_under_a_third(one: Interval, other: Interval) -> Bool {
  3 * i128(one.used) * other.weight() < i128(other.used) * one.weight()
}
