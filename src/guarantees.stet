// The rules about the curve, stated in terms of the user's own readings.
part proofs/guarantees

import ./curve { Curve, fit, keeps_totals }
import ./evidence { Anchor, anchor_of, sift }
import ./readings { Reading }

pub fn curve_through(history: [Reading]) -> Curve {
  // The use between any two actual readings of a meter is just what its dial moved. That includes
  // an old meter's last reading and a new one's first, so a replacement adds nothing.
  claim if succeeds {
    every first in 0..history.size {
      every last in first + 1..history.size {
        if on_one_meter(history, first, last) and history[last].kind != :estimated {
          result.use_between(history[first].day, history[last].day)
            == history[last].value - (history[first].new_meter else history[first].value)
        }
      }
    }
  }

  curve = fit(sift(history))
  prove every first in 0..history.size {
    every last in first + 1..history.size {
      if on_one_meter(history, first, last) and history[last].kind != :estimated {
        curve.use_between(history[first].day, history[last].day)
          == history[last].value - (history[first].new_meter else history[first].value)
      }
    }
  } by {
    use_is_kept(curve, history, first, last)
  }

  curve
}

// Says that a dial was really read at `first`, and that its meter was still there at `last`.
pub spec fn on_one_meter(history: [Reading], first: Int, last: Int) -> Bool {
  0 <= first < last < history.size
    and (history[first].kind != :estimated or history[first].new_meter is not none)
    and every at in first + 1..last { history[at].new_meter is none }
}

// Taking an estimate out leaves the evidence as it was, and `fit` sees nothing else.
pub proof fn estimate_is_ignored(history: [Reading], at: Int, later: Int, without: [Reading]) {
  require 0 <= at < later < history.size
  require history[at].kind == :estimated, history[at].new_meter is none
  require history[later].kind != :estimated or history[later].new_meter is not none
  require without == history[..at] + history[at + 1..]
  claim sift(history) == sift(without)
}

// The closing estimate of a meter that was taken out unread makes no difference either.
pub proof fn closing_estimate_is_ignored(history: [Reading], at: Int, changed: [Reading]) {
  require 0 <= at < history.size, changed.size == history.size
  require history[at].kind == :estimated, history[at].new_meter is not none
  require changed
    == history[..at] + [Reading { ..history[at], value: changed[at].value }] + history[at + 1..]
  claim sift(history) == sift(changed)

  prove history == history[..at] + [history[at]] + history[at + 1..]
}
