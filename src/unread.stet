// Fills in the last days of a meter that was taken out unread, from the measured use around them.
import ./segment { Days, PeakPace, Units, even_pace, max_pace }
import ./smoothing { Interval, telling_days }

// Some measured intervals, added up.
data Stretch { days: Int = 0, used: i128 = 0 }

fn Stretch.plus(self, other: Stretch) -> Stretch {
  Stretch { days: @days + other.days, used: @used + other.used }
}

// `before` and `after` are the measured intervals on each side, in date order. Returns none if the
// use would be more than a meter can show.
pub fn fill(days: Days, before: [Interval], after: [Interval]) -> Interval? {
  require before.size + after.size > 0

  // An odd day or two mustn't set the use of months, but it's the best guide to the next day's.
  wanted = min(days.ceil_div(2), telling_days)
  earlier = nearest_stretch(before.last_items(wanted).reversed(), wanted)
  later = nearest_stretch(after, wanted)
  (one, other) = match (earlier.days >= wanted, later.days >= wanted) {
    (true, true) => (earlier, later)
    (true, false) => (earlier, earlier)
    (false, true) => (later, later)
    (false, false) => (earlier.plus(later), earlier.plus(later))
  }

  used = try Units.of(average_use(days, one, other))
  busier = if one.used * other.days >= other.used * one.days { one } else { other }
  Interval { days, used, source: :filled, peak: pace_of(busier, days, used) }
}

// Adds up intervals until they cover `wanted` days or run out. If it comes to one that's long
// enough by itself, it takes just that one.
fn nearest_stretch(nearest_first: [Interval], wanted: Int) -> Stretch {
  var stretch = Stretch {}
  for interval in nearest_first {
    alone = Stretch { days: interval.days, used: interval.used }
    if alone.days >= wanted { return alone }
    stretch = stretch.plus(alone)
    if stretch.days >= wanted { break }
  }

  stretch
}

fn average_use(days: Days, one: Stretch, other: Stretch) -> Int {
  require one.days > 0, other.days > 0, one.used >= 0, other.used >= 0

  // The filled days are no busier than the busier side, so they can't be a spike.
  claim result * one.days <= one.used * days or result * other.days <= other.used * days

  // Nor are they a dip, apart from the fraction of a unit that's rounded off.
  claim (result + 1) * one.days > one.used * days or (result + 1) * other.days > other.used * days

  Int((one.used + other.used) * days / (one.days + other.days))
}

// Returns the busier side's daily use, as a pace of the filled days.
fn pace_of(busier: Stretch, days: Days, used: Units) -> PeakPace {
  if used == 0 { return even_pace }
  Int(min(busier.used * days * even_pace / (i128(used) * busier.days), max_pace))
}
