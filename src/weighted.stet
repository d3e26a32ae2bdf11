// Spreads a segment's use over days that each have a weight.
//
// A day's use is its weight times a level. The level runs in a line between the segment's two
// paces, plus a hump or a dip that makes the total right. With equal weights, that's the segment's
// own cubic. The shape only gives each day a share, and the use is shared out in exact integers, so
// rounding can't lose a unit or make a day negative.
part proofs/weighted

import ./segment { Segment, Units, Weight, even_pace }

// A day's pace is worked out this many times more finely than a Pace.
const fineness = 100_000.0

const fine_even_pace = F64(even_pace) * fineness

type Share = i128 where 0 <= it

// Returns the use of the day `at`, from the use so far at the end of each day.
pub spec fn use_on(totals: [Units], at: Int) -> Int {
  (totals.get(at) else 0) - (totals.get(at - 1) else 0)
}

// Returns the use so far at the end of each day, to the nearest unit.
pub fn running_totals(segment: Segment, hump: Int, weights: [Weight]) -> List<Units> {
  require weights.size == segment.days
  claim result.size == segment.days
  claim result[segment.days - 1] == segment.used
  claim every day in 1..result.size { result[day - 1] <= result[day] }

  // At an even pace, no day has more than its weight's part of the use, rounded up.
  claim if segment.start_pace == even_pace and segment.end_pace == even_pace {
    every day, weight in weights {
      every limit: Int {
        if segment.used * weight <= limit * weights.sum() { use_on(result, day) <= limit }
      }
    }
  }

  is_even = segment.start_pace == even_pace and segment.end_pace == even_pace
  shares = List.filled_by(weights.size, day => {
    Share(i128(weights[day]) * if is_even { 1 } else { rounded(pace_on(segment, hump, day)) })
  })

  share_out(segment.used, shares)
}

fn share_out(used: Units, shares: [Share]) -> List<Units> {
  require not shares.is_empty()
  claim result.size == shares.size and result[result.size - 1] == used
  claim every day in 1..result.size { result[day - 1] <= result[day] }
  claim every day, share in shares {
    every limit: Int {
      if used * share <= limit * shares.sum() { use_on(result, day) <= limit }
    }
  }

  whole = shares.sum()
  var totals = List<Units>(), so_far: i128 = 0
  for at, share in shares {
    invariant totals.size == at and so_far == shares[..at].sum()
    invariant every day, total in totals {
      total == (used * shares[..day + 1].sum() + whole / 2) / whole
    }

    so_far += share
    totals.push(Int((used * so_far + whole / 2) / whole))
  }

  prove every day, share in shares {
    every limit: Int {
      if used * share <= limit * whole { use_on(totals, day) <= limit }
    }
  } by {
    prove shares[..day + 1].sum() == shares[..day].sum() + share and shares[..day].sum() >= 0
    prove use_on(totals, day)
      == (used * (shares[..day].sum() + share) + whole / 2) / whole
        - (used * shares[..day].sum() + whole / 2) / whole
    rounding_stays_under(used, shares[..day].sum(), share, whole, limit)
  }

  totals
}

// Returns the hump that gives the days an even pace on average, each counted by its weight.
pub fn hump_for(segment: Segment, weights: [Weight]) -> Int {
  // Days that a dip would take below zero stay at zero, so the dip may have to be made deeper.
  var hump = better_hump(segment, 0, weights)
  loop {
    deeper = better_hump(segment, hump, weights)
    if deeper >= hump { return hump }
    hump = deeper
  }
}

// One step of Newton's method.
fn better_hump(segment: Segment, hump: Int, weights: [Weight]) -> Int {
  var excess = 0.0, slope = 0.0
  for day, weight in weights {
    pace = pace_on(segment, hump, day)
    excess += F64(weight) * (pace - fine_even_pace)
    if pace > 0.0 or hump == 0 { slope += F64(weight) * arch_on(segment, day) }
  }

  hump - rounded(excess / slope)
}

// Returns the average level of one day, counting from the segment's first.
pub fn level_on(segment: Segment, hump: Int, day: Int) -> F64 {
  segment.average_level() * pace_on(segment, hump, day) / fine_even_pace
}

// Returns the level just as that day begins.
pub fn level_before(segment: Segment, hump: Int, day: Int) -> F64 {
  along = F64(day) / F64(segment.days)
  pace = max(line_at(segment, along) + F64(hump) * arch_at(along), 0.0)
  segment.average_level() * pace / fine_even_pace
}

// Returns the average pace of one day.
fn pace_on(segment: Segment, hump: Int, day: Int) -> F64 {
  max(line_at(segment, noon(segment, day)) + F64(hump) * arch_on(segment, day), 0.0)
}

// Returns how far along the segment the middle of a day is.
fn noon(segment: Segment, day: Int) -> F64 { (F64(day) + 0.5) / F64(segment.days) }

fn line_at(segment: Segment, along: F64) -> F64 {
  (F64(segment.start_pace) + F64(segment.end_pace - segment.start_pace) * along) * fineness
}

// The shape of a hump.
fn arch_at(along: F64) -> F64 { along * (1.0 - along) }

// The arch bends within a day, so its average there is a little under its height at noon.
fn arch_on(segment: Segment, day: Int) -> F64 {
  arch_at(noon(segment, day)) - 1.0 / (12.0 * F64(segment.days) * F64(segment.days))
}

fn rounded(pace: F64) -> Int { pace.round().to_int() else panic("a pace is finite") }
