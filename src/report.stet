// Everything that's worked out from the readings.
import ./bills { Bill, are_bills_of, bills_follow_history, bills_for }
import ./catch_ups { CatchUp, are_catch_ups_of, find_catch_ups, leave_no_surprise }
import ./curve { Curve, fills_by_season, has_no_spike }
import ./dial {
  actual_before, fits_dial, has_small_steps, is_shown_as, rollover_is_undone, stays_within_turn,
  unroll, use_is_what_dial_shows,
}
import ./guarantees {
  anchors_in, curve_through, differs_by_estimate, estimate_is_ignored, invents_no_peak,
  keeps_actual_use, on_one_meter,
}
import ./months { Month, are_months_of, months_of }
import ./readings { Digits, History, turn_of }
import ./seasons { Seasons }

// Each list is in date order. The readings have their turns added, if the dials may roll over.
pub type Report {
  pub readonly history: History,
  pub readonly digits: Digits?,
  pub readonly curve: Curve,
  pub readonly bills: List<Bill>,
  pub readonly months: List<Month>,
  pub readonly catch_ups: List<CatchUp>,
}
  claim keeps_actual_use(@curve, @history)
  claim if @curve.seasons is none {
    has_no_spike(@curve, anchors_in(@history)) and invents_no_peak(@curve, @history)
  }
  claim if @curve.seasons is some(seasons) {
    fills_by_season(@curve, anchors_in(@history), seasons)
  }
  claim are_bills_of(@bills, @history) and are_months_of(@months, @curve, @bills)
  // No unit that was used is lost or counted twice, and each bill is in exactly one month.
  claim @months.sum(month => month.used) == @curve.use_between(@curve.first_day, @curve.end_day())
  claim @months.flat_map(month => month.bills) == @bills
  claim are_catch_ups_of(@catch_ups, @history, @bills, @curve)
  claim leave_no_surprise(@catch_ups, @bills, @curve)

pub fn Report.new(take shown: History, seasons: Seasons? = none, digits: Digits? = none) -> Report {
  claim if succeeds and digits is none { result.history == old shown }
  claim if succeeds and digits is some(given) { result.history == unroll(old shown, given) }
  claim if succeeds { result.digits == digits }
  claim if succeeds { result.curve == curve_through(result.history, seasons) }

  history = if digits is some(given) { unroll(shown, given) } else { take shown }
  curve = curve_through(history, seasons, digits)
  bills = bills_for(history)
  proof bills_follow_history(bills, history)
  months = months_of(curve, bills, history[0].day)
  catch_ups = find_catch_ups(history, bills, curve)
  Report { history, digits, curve, bills, months, catch_ups }
}

// Returns the number that the file has for one of the history's readings.
pub fn Report.as_shown(self, value: Int) -> Int {
  if @digits is some(digits) { value % turn_of(digits) } else { value }
}

pub fn Report.is_catch_up(self, bill: Bill) -> Bool {
  at = @catch_ups.partition_point(found => found.bill.end.day < bill.end.day)
  @catch_ups.get(at) is some(found) and found.bill == bill
}

// An estimate never bends the report's curve once a later actual reading exists.
pub proof fn estimate_bends_nothing(history: History, other: History, at: Int, seasons: Seasons?) {
  require differs_by_estimate(history, other, at)
  claim if Report.new(history, seasons) returns one and Report.new(other, seasons) returns another {
    one.curve == another.curve
  }

  estimate_is_ignored(history, other, at, seasons)
}

// A rollover changes no day, month or bill. They're what a dial with more digits would have given.
pub proof fn rollover_changes_nothing(
  longer: History,
  shown: History,
  seasons: Seasons?,
  digits: Digits,
) {
  require is_shown_as(longer, shown, turn_of(digits)), fits_dial(shown, turn_of(digits))
  require has_small_steps(longer, turn_of(digits))
  claim if Report.new(longer, seasons) returns whole
      and Report.new(shown, seasons, digits) returns rolled {
    rolled.curve == whole.curve
      and rolled.bills == whole.bills
      and rolled.months == whole.months
      and rolled.catch_ups == whole.catch_ups
  }

  claim if Report.new(longer, seasons) returns _ and stays_within_turn(longer, turn_of(digits)) {
    not (Report.new(shown, seasons, digits) fails _)
  }

  rollover_is_undone(longer, shown, digits)
}

// Whatever the estimates between them say, the use between two actual readings is how far the dial
// had to go from one number to the other.
pub proof fn estimates_add_no_turn(shown: History, seasons: Seasons?, digits: Digits, at: Int) {
  claim if Report.new(shown, seasons, digits) returns report
      and actual_before(shown, at) is some(first) {
    report.curve.use_between(shown[first].day, shown[at].day)
      == (shown[at].value - shown[first].opening()).floor_mod(turn_of(digits))
  }

  if Report.new(shown, seasons, digits) returns report and actual_before(shown, at) is some(first) {
    use_is_what_dial_shows(report.history, shown, first, at, turn_of(digits))
    prove on_one_meter(report.history, first, at)
  }
}

pub proof fn readings_are_as_shown(shown: History, seasons: Seasons?, digits: Digits?) {
  claim if Report.new(shown, seasons, digits) returns report {
    every at, reading in shown {
      report.as_shown(report.history[at].value) == reading.value
        and report.as_shown(report.history[at].opening()) == reading.opening()
    }
  }
}
