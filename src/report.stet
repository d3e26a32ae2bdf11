// Everything that's worked out from the readings.
import ./bills { Bill, bills_for }
import ./catch_ups { CatchUp, find_catch_ups }
import ./curve { Curve }
import ./guarantees { curve_through }
import ./months { Month, months_of }
import ./readings { History }

// Each list is in date order.
pub data Report {
  history: History,
  curve: Curve,
  bills: List<Bill>,
  months: List<Month>,
  catch_ups: List<CatchUp>,
}

pub fn Report.new(take history: History) -> Report {
  curve = curve_through(history)
  bills = bills_for(history)
  months = months_of(curve, bills, history[0].day)
  catch_ups = find_catch_ups(history, bills, curve)
  Report { history, curve, bills, months, catch_ups }
}

pub fn Report.is_catch_up(self, bill: Bill) -> Bool {
  at = @catch_ups.partition_point(found => found.bill.end.day < bill.end.day)
  @catch_ups.get(at) is some(found) and found.bill == bill
}
