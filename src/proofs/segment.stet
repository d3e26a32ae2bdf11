// Why a segment never falls, and never goes faster than its peak.
part of segment

// The cubic Hermite curve, scaled so that it ends at `even_pace` times the cube of its length.
spec fn hermite(start: Int, end: Int, done: Int, left: Int) -> Int {
  start * done * left * left
    + even_pace * done * done * (done + 3 * left)
    - end * done * done * left
}

spec fn exact_used_after(segment: Segment, elapsed: Int) -> Int {
  whole = even_pace * segment.days * segment.days * segment.days
  share = hermite(segment.start_pace, segment.end_pace, elapsed, segment.days - elapsed)
  rounded(segment.used, share, whole)
}

spec fn rounded(used: Int, share: Int, whole: Int) -> Int { (used * share + whole / 2) / whole }

// A day's step is linear in each pace, so it's least when both are at an end of their range.
proof fn least_at_a_corner(start: Int, end: Int, mean: Int, a: Int, b: Int, c: Int) {
  require 0 <= start <= 3 * mean, 0 <= end <= 3 * mean
  require b >= 0, b + 3 * a >= 0, b - 3 * c >= 0, b + 3 * a - 3 * c >= 0
  claim start * a + mean * b - end * c >= 0
}

proof fn hermite_never_falls(start: Pace, end: Pace, done: Int, left: Int) {
  require done >= 0, left >= 0
  claim hermite(start, end, done, left + 1) <= hermite(start, end, done + 1, left)

  a = left * left - 2 * done * left - done
  b = 6 * done * left + 3 * left + 3 * done + 1
  c = 2 * done * left + left - done * done

  // This is one day's step.
  prove hermite(start, end, done + 1, left) - hermite(start, end, done, left + 1)
    == start * a + even_pace * b - end * c

  // The tightest corner, where both ends are at their fastest, is a square plus one.
  prove b + 3 * a - 3 * c == 3 * (left - done) * (left - done) + 1
  least_at_a_corner(start, end, even_pace, a, b, c)
}

proof fn use_never_falls(segment: Segment, elapsed: Int) {
  require 0 <= elapsed < segment.days
  claim exact_used_after(segment, elapsed) <= exact_used_after(segment, elapsed + 1)

  (start, end, left) = (segment.start_pace, segment.end_pace, segment.days - elapsed - 1)
  hermite_never_falls(start, end, elapsed, left)
}

// The gap between the peak and the pace is a cubic that never falls, by the same four corners.
proof fn hermite_stays_under(start: Int, end: Int, peak: Int, done: Int, left: Int) {
  require done >= 0, left >= 0
  require 0 <= peak - start <= 3 * (peak - even_pace), 0 <= peak - end <= 3 * (peak - even_pace)
  claim hermite(start, end, done + 1, left) - hermite(start, end, done, left + 1)
    <= peak * (done + left + 1) * (done + left + 1)

  a = left * left - 2 * done * left - done
  b = 6 * done * left + 3 * left + 3 * done + 1
  c = 2 * done * left + left - done * done

  // A day's step at an even pace is the same on every day.
  prove a + b - c == (done + left + 1) * (done + left + 1)
  least_at_a_corner(peak - start, peak - end, peak - even_pace, a, b, c)
}

proof fn use_stays_under(segment: Segment, elapsed: Int, peak: PeakPace, limit: Int) {
  require 0 <= elapsed < segment.days
  require segment.peaks_at(peak), is_under(segment.used, segment.days, peak, limit)
  claim exact_used_after(segment, elapsed + 1) - exact_used_after(segment, elapsed) <= limit

  (start, end, days) = (segment.start_pace, segment.end_pace, segment.days)
  left = days - elapsed - 1
  (low, high) = (hermite(start, end, elapsed, left + 1), hermite(start, end, elapsed + 1, left))
  hermite_stays_under(start, end, peak, elapsed, left)
  mul_monotonic(high - low, peak * days * days, segment.used)
}
