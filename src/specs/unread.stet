// The terms that the claims about filled days use.
part of unread

pub spec fn days_in(intervals: [Interval]) -> Int { intervals.sum(interval => interval.days) }

pub spec fn used_in(intervals: [Interval]) -> Int { intervals.sum(interval => interval.used) }

// Says that no measured interval averaged more than `limit` a day.
pub spec fn all_are_within(intervals: [Interval], limit: Int) -> Bool {
  every interval in intervals { interval.used <= limit * interval.days }
}

// Says that the nearest `wanted` measured days on one side, if it has so many, averaged at most
// `limit` a day. An interval that's long enough by itself isn't mixed with shorter ones.
pub spec fn side_is_within(nearest_first: [Interval], wanted: Int, limit: Int) -> Bool {
  every at, interval in nearest_first {
    if days_in(nearest_first[..at]) < wanted <= days_in(nearest_first[..at + 1]) {
      if interval.days >= wanted {
        interval.used <= limit * interval.days
      } else {
        used_in(nearest_first[..at + 1]) <= limit * days_in(nearest_first[..at + 1])
      }
    }
  }
}

// Says that more than `limit` on any of `days` unread days would be a spike, since the measured use
// around them was never that high, or wasn't in the nearest two weeks on either side.
pub spec fn is_spike_above(limit: Int, days: Int, before: [Interval], after: [Interval]) -> Bool {
  opaque
  wanted = min((days + 1) / 2, 14)
  (all_are_within(before, limit) and all_are_within(after, limit))
    or (max(days_in(before), days_in(after)) >= wanted
      and side_is_within(before.reversed(), wanted, limit)
      and side_is_within(after, wanted, limit))
}

pub spec fn is_no_spike(filled: Interval, before: [Interval], after: [Interval]) -> Bool {
  every limit: Int {
    if is_spike_above(limit, filled.days, before, after) {
      is_under(filled.used, filled.days, filled.peak, limit)
    }
  }
}

pub spec fn weight_in(intervals: [Interval]) -> Int {
  intervals.sum(interval => interval.seasonal?.total else interval.days)
}

// Says that `first..end` has the nearest measured intervals on each side of the first `passed`,
// taken until they weigh `wanted` or run out.
pub spec fn are_nearest(
  measured: [Interval],
  passed: Int,
  wanted: Int,
  first: Int,
  end: Int,
) -> Bool {
  0 <= first <= passed <= end <= measured.size
    and (first == 0 or weight_in(measured[first..passed]) >= wanted)
    and (first == passed or weight_in(measured[first + 1..passed]) < wanted)
    and (end == measured.size or weight_in(measured[passed..end]) >= wanted)
    and (end == passed or weight_in(measured[passed..end - 1]) < wanted)
}

// Says that `used` is `weight` times the level of those intervals together, rounded down.
pub spec fn is_fill(used: Int, weight: Int, nearest: [Interval]) -> Bool {
  used * weight_in(nearest) <= weight * used_in(nearest) < (used + 1) * weight_in(nearest)
}

// Says that `used` is the fill for unread days that weigh `weight`, after `passed` of the
// intervals.
pub spec fn is_filled_by_season(used: Int, weight: Int, measured: [Interval], passed: Int) -> Bool {
  any first in 0..=passed {
    any end in passed..=measured.size {
      are_nearest(measured, passed, weight, first, end)
        and is_fill(used, weight, measured[first..end])
    }
  }
}
