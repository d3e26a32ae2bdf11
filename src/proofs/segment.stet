// Why a segment never falls.
part of segment

// The cubic Hermite curve, scaled so that it ends at `even_pace` times the cube of its length.
spec fn hermite(start: Int, end: Int, done: Int, left: Int) -> Int {
  start * done * left * left
    + even_pace * done * done * (done + 3 * left)
    - end * done * done * left
}

spec fn exact_used_after(segment: Segment, elapsed: Int) -> Int {
  whole = even_pace * segment.days * segment.days * segment.days
  share = hermite(segment.start_pace, segment.end_pace, elapsed, segment.days - elapsed)
  rounded(segment.used, share, whole)
}

spec fn rounded(used: Int, share: Int, whole: Int) -> Int { (used * share + whole / 2) / whole }

// A day's step is linear in each pace, so it's least when both are at an end of their range.
proof fn least_at_a_corner(start: Pace, end: Pace, a: Int, b: Int, c: Int) {
  require b >= 0, b + 3 * a >= 0, b - 3 * c >= 0, b + 3 * a - 3 * c >= 0
  claim start * a + even_pace * b - end * c >= 0
}

proof fn hermite_never_falls(start: Pace, end: Pace, done: Int, left: Int) {
  require done >= 0, left >= 0
  claim hermite(start, end, done, left + 1) <= hermite(start, end, done + 1, left)

  a = left * left - 2 * done * left - done
  b = 6 * done * left + 3 * left + 3 * done + 1
  c = 2 * done * left + left - done * done

  // This is one day's step.
  prove hermite(start, end, done + 1, left) - hermite(start, end, done, left + 1)
    == start * a + even_pace * b - end * c

  // The tightest corner, where both ends are at their fastest, is a square plus one.
  prove b + 3 * a - 3 * c == 3 * (left - done) * (left - done) + 1
  least_at_a_corner(start, end, a, b, c)
}

proof fn use_never_falls(segment: Segment, elapsed: Int) {
  require 0 <= elapsed < segment.days
  claim exact_used_after(segment, elapsed) <= exact_used_after(segment, elapsed + 1)

  (start, end, left) = (segment.start_pace, segment.end_pace, segment.days - elapsed - 1)
  hermite_never_falls(start, end, elapsed, left)
}
