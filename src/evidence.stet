// Decides which readings the curve may see.
import time { DayNumber }
import ./readings { BadReadings, Reading, date_of }
import ./segment { Units }
import ./smoothing { Interval }

// A day on which someone really read the dial.
pub data Anchor { day: DayNumber, value: Units }

pub data Evidence { anchors: List<Anchor> }

pub fn anchor_of(reading: Reading) -> Anchor? {
  match reading.kind {
    :actual => Anchor { day: reading.day, value: reading.value }
    :estimated => none
  }
}

pub fn sift(history: [Reading]) -> Evidence {
  Evidence { anchors: history.filter_map(reading => anchor_of(reading)) }
}

// Returns the interval from each anchor to the next.
pub fn intervals_between(anchors: [Anchor]) -> List<Interval> {
  require not anchors.is_empty()
  claim if succeeds {
    result.size == anchors.size - 1 and every at, interval in result {
      interval.days == anchors[at + 1].day - anchors[at].day
        and interval.used == anchors[at + 1].value - anchors[at].value
    }
  }

  var intervals = List<Interval>()
  for at in 1..anchors.size { intervals.push(measure(anchors[at - 1], anchors[at])) }
  intervals
}

fn measure(from: Anchor, to: Anchor) -> Interval {
  used = Units.of(to.value - from.value) else fail BadReadings {
    message: "the meter falls from {from.value} on {date_of(from.day)} to {to.value} on "
      + "{date_of(to.day)}",
  }

  Interval { days: to.day - from.day, used }
}
