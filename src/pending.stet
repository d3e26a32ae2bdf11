// The estimates that no actual reading has settled yet: which are refused, and what the rest add.
import ./evidence { Anchor, Evidence }
import ./interval { Interval }
import ./measuring { intervals_between }
import ./readings { BadReadings, Digits, Reading, date_of, turn_of }
import ./seasons { Seasons }

// An estimate far below the last anchor is probably a slip, or a rollover that wasn't counted, and
// would be billed as a huge credit.
pub fn refuse_low_estimate(evidence: Evidence, seasons: Seasons?, digits: Digits?) {
  claim succeeds
    == if evidence.anchors.last() is some(last) {
      every estimate in evidence.pending { 2 * estimate.value >= last.opening }
    }

  last = evidence.anchors.last() else return
  low = evidence.pending.first_where(estimate => 2 * estimate.value < last.opening) else return
  if digits is some(given) and last.opening >= turn_of(given) {
    turn = turn_of(given)
    words = under_half(low, low.value % turn, last, last.opening % turn)
    fail BadReadings { message: "{words}, with their turns added", may_be_rollover: true }
  }

  // With no turns added, an earlier fault is named first, such as a meter that falls. Measuring
  // fails if there's one.
  _ = intervals_between(evidence.anchors, seasons)
  fail BadReadings {
    message: under_half(low, low.value, last, last.opening),
    may_be_rollover: true,
  }
}

// The two numbers are those in the file.
fn under_half(low: Reading, low_shown: Int, last: Anchor, last_shown: Int) -> Text {
  "the estimate of {low_shown} on {date_of(low.day)} is under half the {last_shown} that was read "
    + "on {date_of(last.day)}"
}

// Returns the intervals that carry on from the last anchor through the pending estimates.
pub fn estimated_intervals(
  last: Anchor,
  pending: [Reading],
  seasons: Seasons? = none,
) -> List<Interval> {
  claim last.day + result.sum(interval => interval.days) == (pending.last()?.day else last.day)

  // A lower estimate withdraws the higher ones before it.
  var standing = List<Reading>()
  for estimate in pending {
    while standing.last() is some(earlier) and earlier.value > estimate.value { _ = standing.pop() }
    standing.push(estimate)
  }

  var intervals = List<Interval>(), day = last.day, dial = last.opening
  for at, estimate in standing {
    invariant day == last.day + intervals.sum(interval => interval.days)
    invariant day == (standing[..at].last()?.day else last.day)

    // An estimate below the last actual reading can't take back what was measured.
    used = max(estimate.value - dial, 0)
    interval = Interval { days: estimate.day - day, used, source: :estimated }
    intervals.push(interval.weighed(day, seasons))
    day = estimate.day
    dial += used
  }

  intervals
}
