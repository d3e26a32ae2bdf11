// The rules that keep a few unusual days from bending the months around them. Each takes lengths,
// in days.

// An interval shorter than this says little about longer ones beside it, as it depends on a few
// days' weather and on the hour of the visit.
pub const telling_days = 14

pub fn is_short(days: Int) -> Bool { days < telling_days }

// Says if an interval's limits apply where it meets a neighbor. A short one's don't beside a long
// one, or a day without use would drag the months on both sides down to nothing.
pub fn has_say(days: Int, neighbor_days: Int) -> Bool {
  is_short(neighbor_days) or not is_short(days)
}

// Short intervals in a row are pooled until they're long enough, so that no one of them can steer a
// long one.
pub fn joins_pool(days: Int, pool_days: Int) -> Bool { is_short(days) and is_short(pool_days) }

// Returns how far an interval's average should steer the curve beside it, from nearly 0 to 1.
// `longest` is the longest of it and its neighbors. The longer a neighbor is, the more easily it
// bends, so the less a short interval is trusted.
pub fn trust(days: Int, longest: Int) -> F64 {
  if not is_short(days) { return 1.0 }

  // The doubt is 1 for a single day, and fades as the interval gets longer.
  doubt = F64(telling_days - days) / F64(telling_days - 1)
  (F64(days) / F64(longest)).pow(3.0 * doubt)
}

// Says if the curve so far is too short for the days after it to carry on from.
pub fn starts_afresh(days: Int, earlier_days: Int) -> Bool {
  is_short(earlier_days) and not is_short(days)
}
