// Works out what was used from each anchor to the next.
part proofs/measuring

import time { DayNumber }
import ./evidence { Anchor }
import ./interval { Interval, Weights }
import ./readings { BadReadings, date_of }
import ./seasons { Seasons }
import ./segment { Days, Units, Weight, even_pace }
import ./unread { Filler, is_filled_by_season, is_no_spike }

pub spec fn joins(interval: Interval, from: Anchor, to: Anchor) -> Bool {
  interval.days == to.day - from.day
    and if to.closing is some(closing) { interval.used == closing - from.opening }
}

// Returns each interval that has an actual reading of one meter at both ends.
pub spec fn measured_in(anchors: [Anchor]) -> [Interval] { weighed_in(anchors, none) }

// Returns those intervals with their weights, if there are seasons.
pub spec fn weighed_in(anchors: [Anchor], seasons: Seasons?) -> [Interval] {
  if anchors.size < 2 { return [] }
  (from, to) = (anchors[anchors.size - 2], anchors[anchors.size - 1])
  earlier = weighed_in(anchors[..anchors.size - 1], seasons)
  closing = to.closing else return earlier
  days = Days.of(to.day - from.day) else return earlier
  used = Units.of(closing - from.opening) else return earlier
  given = seasons else return earlier + [Interval { days, used }]
  total = Weight.of(given.weight_between(from.day, to.day)) else return earlier
  (first_day, last_day) = (given.weight_on(from.day), given.weight_on(to.day - 1))
  earlier + [Interval { days, used, seasonal: Weights { total, first_day, last_day } }]
}

pub spec fn are_no_spikes(intervals: [Interval], anchors: [Anchor]) -> Bool {
  intervals.size < anchors.size and every at, interval in intervals {
    if anchors[at + 1].closing is none {
      is_no_spike(interval, measured_in(anchors[..at + 1]), measured_in(anchors[at + 1..]))
    }
  }
}

// Says that `used` is the seasons' fill for the meter that was taken out unread at `anchors[at]`.
pub spec fn is_seasonal_fill(used: Int, anchors: [Anchor], at: Int, seasons: Seasons) -> Bool {
  1 <= at < anchors.size
    and is_filled_by_season(
      used,
      seasons.weight_between(anchors[at - 1].day, anchors[at].day),
      weighed_in(anchors, seasons),
      weighed_in(anchors[..at], seasons).size,
    )
}

// Returns the interval from each anchor to the next.
pub fn intervals_between(anchors: [Anchor], seasons: Seasons? = none) -> List<Interval> {
  require not anchors.is_empty()
  claim if succeeds {
    result.size == anchors.size - 1
      and every at, interval in result { joins(interval, anchors[at], anchors[at + 1]) }
  }

  claim if succeeds and seasons is none { are_no_spikes(result, anchors) }
  claim if succeeds and seasons is some(given) {
    every at, interval in result {
      if anchors[at + 1].closing is none {
        interval.peak == even_pace and is_seasonal_fill(interval.used, anchors, at + 1, given)
      }
    }
  }

  measured = measure_all(anchors, seasons)
  if measured.size == anchors.size - 1 { return measured }

  filler = Filler.new(measured, seasons)
  var intervals = List<Interval>(), passed = 0
  for at in 1..anchors.size {
    invariant intervals.size == at - 1 and passed == weighed_in(anchors[..at], seasons).size

    proof measured_splits(anchors, at, seasons)
    if anchors[at].closing is none {
      intervals.push(filler.fill(anchors[at - 1], anchors[at], passed))
    } else {
      intervals.push(measured[passed])
      passed += 1
    }
  }

  intervals
}

fn measure_all(anchors: [Anchor], seasons: Seasons?) -> List<Interval> {
  require not anchors.is_empty()
  claim if succeeds { result == weighed_in(anchors, seasons) }
  claim if succeeds {
    every at in 1..anchors.size {
      if anchors[at].closing is some(closing) {
        anchors[at - 1].day < anchors[at].day
          and anchors[at - 1].opening <= closing
          and if seasons is some(given) {
            Weight.of(given.weight_between(anchors[at - 1].day, anchors[at].day)) is not none
          }
      }
    }
  }

  var measured = List<Interval>()
  for at in 1..anchors.size {
    if measure(anchors[at - 1], anchors[at], seasons) is some(interval) { measured.push(interval) }
  }

  measured
}

fn measure(from: Anchor, to: Anchor, seasons: Seasons?) -> Interval? {
  closing = try to.closing
  used = Units.of(closing - from.opening) else fail falling(from.day, from.opening, to.day, closing)
  Interval { days: to.day - from.day, used }.weighed(from.day, seasons)
}

pub fn falling(from: DayNumber, opening: Units, to: DayNumber, closing: Units) -> BadReadings {
  BadReadings {
    message: "the meter falls from {opening} on {date_of(from)} to {closing} on "
      + "{date_of(to)} (if it was replaced, say so with new_meter)",
    may_be_rollover: true,
  }
}
