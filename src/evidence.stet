// Decides which readings the curve may see.
import time { DayNumber }
import ./readings { Reading }
import ./segment { Units }

// A day on which someone really read a dial. `closing` ends the interval before it, and is none if
// that meter was taken out unread. `opening` starts the next interval, perhaps on a new meter.
pub data Anchor { day: DayNumber, closing: Units?, opening: Units }

// All that the curve is made from. `pending` has the estimates that come after the last anchor.
pub data Evidence { anchors: List<Anchor>, pending: List<Reading> }

pub fn anchor_of(reading: Reading) -> Anchor? {
  match reading.kind {
    :actual | :replaced => Anchor {
      day: reading.day,
      closing: reading.value,
      opening: reading.opening(),
    }
    :estimated => Anchor { day: reading.day, closing: none, opening: try reading.new_meter }
  }
}

pub fn sift(history: [Reading]) -> Evidence {
  var settled = history.size
  while settled > 0 and anchor_of(history[settled - 1]) is none { settled -= 1 }
  Evidence {
    anchors: history.filter_map(reading => anchor_of(reading)),
    pending: copy history[settled..],
  }
}
