// Fills in the last days of a meter that was taken out unread, by the season.
import ./interval { Interval, Weights }
import ./segment { Days, Units, even_pace }
import ./unread { used_in }

pub spec fn weight_in(intervals: [Interval]) -> Int {
  intervals.sum(interval => interval.seasonal?.total else interval.days)
}

// Says that `first..end` has the nearest measured intervals on each side of the first `passed`,
// taken until they weigh `wanted` or run out.
pub spec fn are_nearest(
  measured: [Interval],
  passed: Int,
  wanted: Int,
  first: Int,
  end: Int,
) -> Bool {
  0 <= first <= passed <= end <= measured.size
    and (first == 0 or weight_in(measured[first..passed]) >= wanted)
    and (first == passed or weight_in(measured[first + 1..passed]) < wanted)
    and (end == measured.size or weight_in(measured[passed..end]) >= wanted)
    and (end == passed or weight_in(measured[passed..end - 1]) < wanted)
}

// Says that `used` is `weight` times the level of those intervals together, rounded down.
pub spec fn is_fill(used: Int, weight: Int, nearest: [Interval]) -> Bool {
  used * weight_in(nearest) <= weight * used_in(nearest) < (used + 1) * weight_in(nearest)
}

// Says that `used` is the fill for unread days that weigh `weight`, after `passed` of the
// intervals.
pub spec fn is_filled_by_season(used: Int, weight: Int, measured: [Interval], passed: Int) -> Bool {
  any first in 0..=passed {
    any end in passed..=measured.size {
      are_nearest(measured, passed, weight, first, end)
        and is_fill(used, weight, measured[first..end])
    }
  }
}

// Some measured intervals, added up.
data Tally { weight: Int = 0, used: Int = 0 }

// The measured intervals, in date order. `tallies` adds up none of them, then one, and so on. A
// heavy day may have to go by years of light ones, and this saves adding those up for each meter.
pub type Measured { pub readonly intervals: [Interval], tallies: List<Tally> }
  claim @tallies.size == @intervals.size + 1 and every at, tally in @tallies {
    tally.weight == weight_in(@intervals[..at]) and tally.used == used_in(@intervals[..at])
  }

pub fn Measured.new(intervals: [Interval]) -> Measured {
  claim result.intervals == intervals

  var tallies: List<Tally> = [Tally {}]
  for at, interval in intervals {
    tallies.push(Tally {
      weight: tallies[at].weight + interval.weight(),
      used: tallies[at].used + interval.used,
    })
  }

  Measured { intervals, tallies }
}

// The unread days come after `passed` of the intervals. Returns none if their use would be more
// than a meter can show.
pub fn Measured.fill(self, passed: Int, days: Days, weights: Weights) -> Interval? {
  require not @intervals.is_empty(), 0 <= passed <= @intervals.size
  claim if result is some(filled) {
    filled.days == days
      and filled.seasonal == weights
      and filled.source == :filled
      and filled.peak == even_pace
      and is_filled_by_season(filled.used, weights.total, @intervals, passed)
  }

  (here, weight) = (@tallies[passed].weight, weights.total)
  (low, high) = (here - weight, here + weight)
  first = max(@tallies.partition_point(tally => tally.weight <= low) - 1, 0)
  end = min(@tallies.partition_point(tally => tally.weight < high), @intervals.size)
  (from, to) = (@tallies[first], @tallies[end])
  used = try Units.of(i128(to.used - from.used) * weight / (to.weight - from.weight))
  prove every at in 0..=passed {
    weight_in(@intervals[at..passed]) == here - @tallies[at].weight >= 0
  }

  prove every at in passed..=@intervals.size {
    weight_in(@intervals[passed..at]) == @tallies[at].weight - here >= 0
  }

  prove end == @intervals.size or to.weight >= here + weight
  prove 0 <= first <= passed <= end
  prove end == passed or @tallies[end - 1].weight < here + weight
  prove are_nearest(@intervals, passed, weight, first, end)
  prove weight_in(@intervals[first..end]) == to.weight - from.weight > 0
  prove used_in(@intervals[first..end]) == to.used - from.used >= 0
  prove is_fill(used, weight, @intervals[first..end])
  Interval { days, used, source: :filled, peak: even_pace, seasonal: weights }
}
