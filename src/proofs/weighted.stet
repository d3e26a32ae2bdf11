// Why rounding the running totals gives no day more than its share, rounded up.
part of weighted

proof fn rounding_stays_under(used: Int, before: Int, share: Int, whole: Int, limit: Int) {
  require used >= 0, before >= 0, share >= 0, whole > 0, used * share <= limit * whole
  claim (used * (before + share) + whole / 2) / whole - (used * before + whole / 2) / whole <= limit
}
