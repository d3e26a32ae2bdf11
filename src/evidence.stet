// Decides which readings the curve may see, and how much was used between them.
import time { DayNumber }
import ./readings { BadReadings, Reading, date_of }
import ./segment { Days, Units }
import ./smoothing { Interval }

// A day on which someone really read a dial. `closing` ends the interval before it, and is none if
// that meter was taken out unread. `opening` starts the next interval, perhaps on a new meter.
pub data Anchor { day: DayNumber, closing: Units?, opening: Units }

// All that the curve is made from. `pending` has the estimates that come after the last anchor.
pub data Evidence { anchors: List<Anchor>, pending: List<Reading> }

pub fn anchor_of(reading: Reading) -> Anchor? {
  match reading.kind {
    :actual | :replaced => Anchor {
      day: reading.day,
      closing: reading.value,
      opening: reading.opening(),
    }
    :estimated => Anchor { day: reading.day, closing: none, opening: try reading.new_meter }
  }
}

pub fn sift(history: [Reading]) -> Evidence {
  var settled = history.size
  while settled > 0 and anchor_of(history[settled - 1]) is none { settled -= 1 }
  Evidence {
    anchors: history.filter_map(reading => anchor_of(reading)),
    pending: copy history[settled..],
  }
}

pub spec fn joins(interval: Interval, from: Anchor, to: Anchor) -> Bool {
  interval.days == to.day - from.day
    and if to.closing is some(closing) { interval.used == closing - from.opening }
}

// Returns the interval from each anchor to the next.
pub fn intervals_between(anchors: [Anchor]) -> List<Interval> {
  require not anchors.is_empty()
  claim if succeeds {
    result.size == anchors.size - 1
      and every at, interval in result { joins(interval, anchors[at], anchors[at + 1]) }
  }

  var intervals = List<Interval>(), before: Interval? = none, after: Interval? = none
  for at in 1..anchors.size {
    (from, to) = (anchors[at - 1], anchors[at])
    if measure(from, to) is some(measured) {
      intervals.push(measured)
      before = measured
      continue
    }

    // A run of unread meters shares its neighbors, so only its first looks ahead.
    if at == 1 or from.closing is not none { after = first_measured(anchors[at..]) }
    intervals.push(fill(from, to, before, after))
  }

  intervals
}

fn measure(from: Anchor, to: Anchor) -> Interval? {
  closing = try to.closing
  used = Units.of(closing - from.opening) else fail BadReadings {
    message: "the meter falls from {from.opening} on {date_of(from.day)} to {closing} on "
      + "{date_of(to.day)} (if it was replaced, say so with new_meter)",
  }

  Interval { days: to.day - from.day, used }
}

fn first_measured(anchors: [Anchor]) -> Interval? {
  for at in 1..anchors.size {
    if measure(anchors[at - 1], anchors[at]) is some(measured) { return measured }
  }

  none
}

// Gives an unread meter's last days the average daily use of the measured intervals around them.
fn fill(from: Anchor, to: Anchor, before: Interval?, after: Interval?) -> Interval {
  unread = "the meter that was taken out on {date_of(to.day)} wasn't read"
  one = before
    else after
    else fail BadReadings { message: "{unread}, and no meter has two actual readings to go by" }
  days: Days = to.day - from.day
  used = Units.of(average_use(days, one, after else one))
    else fail BadReadings { message: "{unread}, and its likely use is more than a meter can show" }
  Interval { days, used, source: :filled }
}

fn average_use(days: Days, one: Interval, other: Interval) -> Int {
  // The filled days are no busier than the busier neighbor, so they can't be a spike.
  claim result * one.days <= one.used * days or result * other.days <= other.used * days

  // Nor are they a dip, apart from the fraction of a unit that's rounded off.
  claim (result + 1) * one.days > one.used * days or (result + 1) * other.days > other.used * days

  (one.used + other.used) * days / (one.days + other.days)
}

// Returns the intervals that carry on from the last anchor through the pending estimates.
pub fn estimated_intervals(last: Anchor, pending: [Reading]) -> List<Interval> {
  // A lower estimate withdraws the higher ones before it.
  var standing = List<Reading>()
  for estimate in pending {
    while standing.last() is some(earlier) and earlier.value > estimate.value { _ = standing.pop() }
    standing.push(estimate)
  }

  var intervals = List<Interval>(), day = last.day, dial = last.opening
  for estimate in standing {
    // An estimate below the last actual reading can't take back what was measured.
    used = max(estimate.value - dial, 0)
    intervals.push(Interval { days: estimate.day - day, used, source: :estimated })
    day = estimate.day
    dial += used
  }

  intervals
}
