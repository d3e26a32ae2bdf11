// Why `fill_by_day` only needs the nearest few intervals.
part of unread

// Each interval has a day, so `wanted` of them cover `wanted` days.
proof fn nearest_are_enough(before: [Interval], wanted: Int, limit: Int) {
  require wanted > 0

  spec nearest = before[max(before.size - wanted, 0)..].reversed()
  claim (days_in(nearest) >= wanted) == (days_in(before) >= wanted)
  claim if before.size > 0 { days_in(nearest) > 0 }
  claim if all_are_within(before, limit) { all_are_within(nearest, limit) }
  claim if side_is_within(before.reversed(), wanted, limit) {
    side_is_within(nearest, wanted, limit)
  }
}
