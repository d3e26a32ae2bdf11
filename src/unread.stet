// Fills in the last days of a meter that was taken out unread, from the measured use around them.
part specs/unread, proofs/unread

import ./evidence { Anchor }
import ./interval { Interval, Weights }
import ./readings { BadReadings, date_of }
import ./seasons { Seasons }
import ./segment { Days, PeakPace, Units, even_pace, is_under, max_pace }
import ./short_intervals { telling_days }

// How a file's unread meters are filled in, and the measured intervals to go by, in date order.
pub type Filler =
  | by_day(measured: [Interval])
  | by_season(seasons: Seasons, running: RunningTallies)

pub fn Filler.new(measured: [Interval], seasons: Seasons?) -> Filler {
  given = seasons else return :by_day(measured)
  :by_season(given, RunningTallies.new(measured))
}

fn Filler.measured(self) -> [Interval] {
  match self {
    :by_day(measured) => measured
    :by_season(_, running) => running.measured
  }
}

// Returns the unread days between two anchors, which come after `passed` of the measured intervals.
pub fn Filler.fill(self, from: Anchor, to: Anchor, passed: Int) -> Interval {
  require 0 <= passed <= @measured().size
  claim if succeeds { result.days == to.day - from.day }
  claim if succeeds and self is :by_day(measured) {
    is_no_spike(result, measured[..passed], measured[passed..])
  }

  claim if succeeds and self is :by_season(seasons, _) {
    result.peak == even_pace
      and is_filled_by_season(
        result.used,
        seasons.weight_between(from.day, to.day),
        @measured(),
        passed,
      )
  }

  problem = "the meter that was taken out on {date_of(to.day)} wasn't read"
  if @measured().is_empty() {
    fail BadReadings { message: "{problem}, and no meter has two actual readings to go by" }
  }

  days = to.day - from.day
  filled = match self {
    :by_day(measured) => fill_by_day(days, measured[..passed], measured[passed..])
    :by_season(seasons, running) =>
      fill_by_season(running, passed, days, Weights(seasons, from.day, days))
  }

  filled
    else fail BadReadings { message: "{problem}, and its likely use is more than a meter can show" }
}

// Days that were filled in by the season are cut out of the curve. Their level is an average of
// months or years, and rounded down, so the measured days beside them shouldn't be drawn to it.
pub fn is_cut_out(interval: Interval) -> Bool {
  interval.source == :filled and interval.has_seasons()
}

// Some measured intervals, added up.
data Tally { days: Int = 0, weight: Int = 0, used: Int = 0 }

fn Tally.new(interval: Interval) -> Tally {
  Tally { days: interval.days, weight: interval.weight(), used: interval.used }
}

fn Tally.plus(self, other: Tally) -> Tally {
  Tally { days: @days + other.days, weight: @weight + other.weight, used: @used + other.used }
}

// Without seasons, the days get the average daily use of the two sides. `before` and `after` are
// the measured intervals on each, in date order.
fn fill_by_day(days: Days, before: [Interval], after: [Interval]) -> Interval? {
  require before.size + after.size > 0
  claim if result is some(filled) {
    filled.days == days and filled.source == :filled and is_no_spike(filled, before, after)
  }

  // An unusual day or two mustn't set the use of months, but it's the best guide to the next day's.
  wanted = min(days.ceil_div(2), telling_days)
  earlier = nearest_days(before.last_items(wanted).reversed(), wanted)
  later = nearest_days(after, wanted)
  (one, other) = match (earlier.days >= wanted, later.days >= wanted) {
    (true, true) => (earlier, later)
    (true, false) => (earlier, earlier)
    (false, true) => (later, later)
    (false, false) => (earlier.plus(later), earlier.plus(later))
  }

  prove every limit: Int {
    if is_spike_above(limit, days, before, after) {
      one.used <= limit * one.days and other.used <= limit * other.days
    }
  } by {
    nearest_are_enough(before, wanted, limit)
  }

  fill_from(days, one, other)
}

// Gives the days the average of two sides, and the busier one's daily use as their peak.
fn fill_from(days: Days, one: Tally, other: Tally) -> Interval? {
  require one.days > 0, other.days > 0, one.used >= 0, other.used >= 0
  claim if result is some(filled) {
    filled.days == days and filled.source == :filled and every limit: Int {
      if one.used <= limit * one.days and other.used <= limit * other.days {
        is_under(filled.used, days, filled.peak, limit)
      }
    }
  }

  used = try Units.of(average_use(days, one, other))
  busier = if i128(one.used) * other.days >= i128(other.used) * one.days { one } else { other }
  Interval { days, used, source: :filled, peak: pace_of(busier, days, used) }
}

// Adds up intervals until they cover `wanted` days or run out. If it comes to one that's long
// enough by itself, it takes just that one.
fn nearest_days(nearest_first: [Interval], wanted: Int) -> Tally {
  require wanted > 0
  claim result.days >= 0 and result.used >= 0
  claim (result.days >= wanted) == (days_in(nearest_first) >= wanted)
  claim if result.days < wanted {
    result.days == days_in(nearest_first) and result.used == used_in(nearest_first)
  }

  claim every limit: Int {
    if all_are_within(nearest_first, limit)
        or (result.days >= wanted and side_is_within(nearest_first, wanted, limit)) {
      result.used <= limit * result.days
    }
  }

  var tally = Tally {}
  for at, interval in nearest_first {
    invariant 0 <= tally.days < wanted and tally.used >= 0
    invariant tally.days == days_in(nearest_first[..at])

    alone = Tally.new(interval)
    if alone.days >= wanted { return alone }
    tally = tally.plus(alone)
    if tally.days >= wanted { break }
  }

  tally
}

fn average_use(days: Days, one: Tally, other: Tally) -> Int {
  require one.days > 0, other.days > 0, one.used >= 0, other.used >= 0

  // The filled days are no busier than the busier side, so they can't be a spike.
  claim result * one.days <= one.used * days or result * other.days <= other.used * days

  // Nor are they a dip, apart from the fraction of a unit that's rounded off.
  claim (result + 1) * one.days > one.used * days or (result + 1) * other.days > other.used * days

  Int((i128(one.used) + other.used) * days / (one.days + other.days))
}

// Returns the busier side's daily use, as a pace of the filled days.
fn pace_of(busier: Tally, days: Days, used: Units) -> PeakPace {
  require busier.days > 0, busier.used >= 0
  claim every limit: Int {
    if busier.used <= limit * busier.days { is_under(used, days, result, limit) }
  }

  if used == 0 { return even_pace }
  Int(min(i128(busier.used) * days * even_pace / (i128(used) * busier.days), max_pace))
}

// `tallies` adds up none of the measured intervals, then one, and so on. A heavy day may have to go
// by years of light ones, and this saves adding those up for each meter.
pub type RunningTallies { measured: [Interval], tallies: List<Tally> }
  claim @tallies.size == @measured.size + 1 and every at, tally in @tallies {
    tally.weight == weight_in(@measured[..at]) and tally.used == used_in(@measured[..at])
  }

fn RunningTallies.new(measured: [Interval]) -> RunningTallies {
  claim result.measured == measured

  var tallies: List<Tally> = [Tally {}]
  for at, interval in measured { tallies.push(tallies[at].plus(Tally.new(interval))) }
  RunningTallies { measured, tallies }
}

// With seasons, the days get their weight times the level of the nearest intervals on both sides.
fn fill_by_season(running: RunningTallies, passed: Int, days: Days, weights: Weights) -> Interval? {
  require not running.measured.is_empty(), 0 <= passed <= running.measured.size
  claim if result is some(filled) {
    filled.days == days
      and filled.seasonal == weights
      and filled.source == :filled
      and filled.peak == even_pace
      and is_filled_by_season(filled.used, weights.total, running.measured, passed)
  }

  (measured, tallies) = (running.measured, running.tallies[..])
  (here, weight) = (tallies[passed].weight, weights.total)
  (low, high) = (here - weight, here + weight)
  first = max(tallies.partition_point(tally => tally.weight <= low) - 1, 0)
  end = min(tallies.partition_point(tally => tally.weight < high), measured.size)
  (from, to) = (tallies[first], tallies[end])
  used = try Units.of(i128(to.used - from.used) * weight / (to.weight - from.weight))
  prove every at in 0..=passed {
    weight_in(measured[at..passed]) == here - tallies[at].weight >= 0
  }

  prove every at in passed..=measured.size {
    weight_in(measured[passed..at]) == tallies[at].weight - here >= 0
  }

  prove end == measured.size or to.weight >= here + weight
  prove 0 <= first <= passed <= end
  prove end == passed or tallies[end - 1].weight < here + weight
  prove are_nearest(measured, passed, weight, first, end)
  prove weight_in(measured[first..end]) == to.weight - from.weight > 0
  prove used_in(measured[first..end]) == to.used - from.used >= 0
  prove is_fill(used, weight, measured[first..end])
  Interval { days, used, source: :filled, peak: even_pace, seasonal: weights }
}
