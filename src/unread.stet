// Fills in the last days of a meter that was taken out unread, from the measured use around them.
part proofs/unread

import ./interval { Interval }
import ./segment { Days, PeakPace, Units, even_pace, is_under, max_pace }
import ./short_intervals { telling_days }

// Some measured intervals, added up.
data Stretch { days: Int = 0, used: i128 = 0 }

fn Stretch.plus(self, other: Stretch) -> Stretch {
  Stretch { days: @days + other.days, used: @used + other.used }
}

pub spec fn days_in(intervals: [Interval]) -> Int { intervals.sum(interval => interval.days) }

pub spec fn used_in(intervals: [Interval]) -> Int { intervals.sum(interval => interval.used) }

// Says that no measured interval averaged more than `limit` a day.
pub spec fn all_are_within(intervals: [Interval], limit: Int) -> Bool {
  every interval in intervals { interval.used <= limit * interval.days }
}

// Says that the nearest `wanted` measured days on one side, if it has so many, averaged at most
// `limit` a day. An interval that's long enough by itself isn't mixed with shorter ones.
pub spec fn side_is_within(nearest_first: [Interval], wanted: Int, limit: Int) -> Bool {
  every at, interval in nearest_first {
    if days_in(nearest_first[..at]) < wanted <= days_in(nearest_first[..at + 1]) {
      if interval.days >= wanted {
        interval.used <= limit * interval.days
      } else {
        used_in(nearest_first[..at + 1]) <= limit * days_in(nearest_first[..at + 1])
      }
    }
  }
}

// Says that more than `limit` on any of `days` unread days would be a spike, since the measured use
// around them was never that high, or wasn't in the nearest two weeks on either side.
pub spec fn is_spike_above(limit: Int, days: Int, before: [Interval], after: [Interval]) -> Bool {
  opaque
  wanted = min((days + 1) / 2, 14)
  (all_are_within(before, limit) and all_are_within(after, limit))
    or (max(days_in(before), days_in(after)) >= wanted
      and side_is_within(before.reversed(), wanted, limit)
      and side_is_within(after, wanted, limit))
}

pub spec fn is_no_spike(filled: Interval, before: [Interval], after: [Interval]) -> Bool {
  every limit: Int {
    if is_spike_above(limit, filled.days, before, after) {
      is_under(filled.used, filled.days, filled.peak, limit)
    }
  }
}

// `before` and `after` are the measured intervals on each side, in date order. Returns none if the
// use would be more than a meter can show.
pub fn fill(days: Days, before: [Interval], after: [Interval]) -> Interval? {
  require before.size + after.size > 0
  claim if result is some(filled) {
    filled.days == days and filled.source == :filled and is_no_spike(filled, before, after)
  }

  // An unusual day or two mustn't set the use of months, but it's the best guide to the next day's.
  wanted = min(days.ceil_div(2), telling_days)
  earlier = nearest_stretch(before.last_items(wanted).reversed(), wanted)
  later = nearest_stretch(after, wanted)
  (one, other) = match (earlier.days >= wanted, later.days >= wanted) {
    (true, true) => (earlier, later)
    (true, false) => (earlier, earlier)
    (false, true) => (later, later)
    (false, false) => (earlier.plus(later), earlier.plus(later))
  }

  prove every limit: Int {
    if is_spike_above(limit, days, before, after) {
      one.used <= limit * one.days and other.used <= limit * other.days
    }
  } by {
    nearest_are_enough(before, wanted, limit)
  }

  fill_from(days, one, other)
}

// Gives the days the average of two stretches, and the busier one's daily use as their peak.
fn fill_from(days: Days, one: Stretch, other: Stretch) -> Interval? {
  require one.days > 0, other.days > 0, one.used >= 0, other.used >= 0
  claim if result is some(filled) {
    filled.days == days and filled.source == :filled and every limit: Int {
      if one.used <= limit * one.days and other.used <= limit * other.days {
        is_under(filled.used, days, filled.peak, limit)
      }
    }
  }

  used = try Units.of(average_use(days, one, other))
  busier = if one.used * other.days >= other.used * one.days { one } else { other }
  Interval { days, used, source: :filled, peak: pace_of(busier, days, used) }
}

// Adds up intervals until they cover `wanted` days or run out. If it comes to one that's long
// enough by itself, it takes just that one.
fn nearest_stretch(nearest_first: [Interval], wanted: Int) -> Stretch {
  require wanted > 0
  claim result.days >= 0 and result.used >= 0
  claim (result.days >= wanted) == (days_in(nearest_first) >= wanted)
  claim if result.days < wanted {
    result.days == days_in(nearest_first) and result.used == used_in(nearest_first)
  }

  claim every limit: Int {
    if all_are_within(nearest_first, limit)
        or (result.days >= wanted and side_is_within(nearest_first, wanted, limit)) {
      result.used <= limit * result.days
    }
  }

  var stretch = Stretch {}
  for at, interval in nearest_first {
    invariant 0 <= stretch.days < wanted and stretch.used >= 0
    invariant stretch.days == days_in(nearest_first[..at])

    alone = Stretch { days: interval.days, used: interval.used }
    if alone.days >= wanted { return alone }
    stretch = stretch.plus(alone)
    if stretch.days >= wanted { break }
  }

  stretch
}

fn average_use(days: Days, one: Stretch, other: Stretch) -> Int {
  require one.days > 0, other.days > 0, one.used >= 0, other.used >= 0

  // The filled days are no busier than the busier side, so they can't be a spike.
  claim result * one.days <= one.used * days or result * other.days <= other.used * days

  // Nor are they a dip, apart from the fraction of a unit that's rounded off.
  claim (result + 1) * one.days > one.used * days or (result + 1) * other.days > other.used * days

  Int((one.used + other.used) * days / (one.days + other.days))
}

// Returns the busier side's daily use, as a pace of the filled days.
fn pace_of(busier: Stretch, days: Days, used: Units) -> PeakPace {
  require busier.days > 0, busier.used >= 0
  claim every limit: Int {
    if busier.used <= limit * busier.days { is_under(used, days, result, limit) }
  }

  if used == 0 { return even_pace }
  Int(min(busier.used * days * even_pace / (i128(used) * busier.days), max_pace))
}
