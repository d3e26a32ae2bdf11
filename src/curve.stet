// The never-falling curve of cumulative use.
import time { DayNumber }
import ./cut_out { find_cut_out, smooth_around }
import ./evidence { Anchor, Evidence }
import ./interval { Source }
import ./measuring { intervals_between, is_seasonal_fill, measured_in }
import ./pending { estimated_intervals }
import ./piece { Piece, spread }
import ./readings { BadReadings }
import ./seasons { Seasons }
import ./segment { Segment, even_pace }
import ./smoothing { smooth }
import ./unread { is_spike_above }

// `totals` has the use so far at the start of each day, from the first reading to the last.
pub type Curve {
  pub readonly first_day: DayNumber,
  pub readonly seasons: Seasons?,
  pub readonly totals: List<Int> = [0],
  pub readonly pieces: List<Piece> = [],
}
  claim @totals.size >= 1 and @totals[0] == 0
  // No day's use is negative.
  claim every at in 1..@totals.size { @totals[at - 1] <= @totals[at] }
  // The bars are drawn from `pieces`, and the months come from `totals`, so they have to agree.
  claim @first_day + @totals.size - 1 == end_of(@pieces, @first_day)
  claim every at, piece in @pieces {
    piece.from == end_of(@pieces[..at], @first_day) and agrees(piece, @first_day, @totals)
  }

spec fn end_of(pieces: [Piece], first_day: Int) -> Int {
  if pieces.last() is some(last) { last.from + last.segment.days } else { first_day }
}

spec fn agrees(piece: Piece, first_day: Int, totals: [Int]) -> Bool {
  (start, end) = (piece.from - first_day, piece.from + piece.segment.days - first_day)
  0 <= start and end < totals.size and totals[end] - totals[start] == piece.segment.used
}

// Returns the day of the last reading, whose own use isn't known yet.
pub fn Curve.end_day(self) -> Int { @first_day + @totals.size - 1 }

// Returns the use before `day` begins. Days outside the curve add nothing.
pub fn Curve.total_before(self, day: Int) -> Int {
  @totals[day.clamp(@first_day, @end_day()) - @first_day]
}

// Returns the use of the days in `from..to` that the curve covers.
pub fn Curve.use_between(self, from: Int, to: Int) -> Int {
  claim if from <= to { result >= 0 }

  @total_before(to) - @total_before(from)
}

// Returns the pieces that have a day in `from..to`.
pub fn Curve.pieces_within(self, from: Int, to: Int) -> [Piece] {
  first = @pieces.partition_point(piece => piece.to() <= from)
  @pieces[first..@pieces.partition_point(piece => piece.from < to)]
}

// Says that the curve gives the days between neighboring anchors just what their own meter moved.
pub spec fn keeps_totals(curve: Curve, anchors: [Anchor]) -> Bool {
  every at in 1..anchors.size {
    if anchors[at].closing is some(closing) {
      curve.use_between(anchors[at - 1].day, anchors[at].day) == closing - anchors[at - 1].opening
    }
  }
}

pub spec fn Curve.stays_under(self, from: Int, to: Int, limit: Int) -> Bool {
  opaque
  every day in from..to {
    @first_day <= day < @end_day()
      and @totals[day - @first_day + 1] - @totals[day - @first_day] <= limit
  }
}

// Says that no day before `anchors[at]` is a spike, if its meter was taken out unread there.
pub spec fn has_no_spike_at(curve: Curve, anchors: [Anchor], at: Int) -> Bool {
  if not 1 <= at < anchors.size or anchors[at].closing is not none { return true }
  (from, to) = (anchors[at - 1].day, anchors[at].day)
  (before, after) = (measured_in(anchors[..at]), measured_in(anchors[at..]))
  every limit: Int {
    if is_spike_above(limit, to - from, before, after) { curve.stays_under(from, to, limit) }
  }
}

pub spec fn has_no_spike(curve: Curve, anchors: [Anchor]) -> Bool {
  every at in 1..anchors.size { has_no_spike_at(curve, anchors, at) }
}

// Says that no day in `from..to` has more than its weight's part of their use, rounded up.
pub spec fn Curve.goes_by_weight(self, from: Int, to: Int, seasons: Seasons) -> Bool {
  opaque
  @first_day <= from <= to <= @end_day() and every day in from..to {
    every limit: Int {
      used = @totals[to - @first_day] - @totals[from - @first_day]
      if used * seasons.day_weight(day) <= limit * seasons.weight_between(from, to) {
        @totals[day - @first_day + 1] - @totals[day - @first_day] <= limit
      }
    }
  }
}

// Says that the days before `anchors[at]` have the seasons' fill, shared out by weight, if its
// meter was taken out unread there.
pub spec fn fills_by_season_at(curve: Curve, anchors: [Anchor], at: Int, seasons: Seasons) -> Bool {
  if not 1 <= at < anchors.size or anchors[at].closing is not none { return true }
  (from, to) = (anchors[at - 1].day, anchors[at].day)
  is_seasonal_fill(curve.use_between(from, to), anchors, at, seasons)
    and curve.goes_by_weight(from, to, seasons)
}

pub spec fn fills_by_season(curve: Curve, anchors: [Anchor], seasons: Seasons) -> Bool {
  every at in 1..anchors.size { fills_by_season_at(curve, anchors, at, seasons) }
}

pub fn fit(evidence: Evidence, seasons: Seasons? = none) -> Curve {
  claim if succeeds { keeps_totals(result, evidence.anchors) }
  claim if succeeds { result.seasons == seasons }
  claim if succeeds and seasons is none { has_no_spike(result, evidence.anchors) }
  claim if succeeds and seasons is some(given) { fills_by_season(result, evidence.anchors, given) }
  claim if succeeds {
    evidence.anchors.first() is some(first) and result.first_day == first.day
  }

  claim if succeeds {
    result.end_day()
      == (evidence.pending.last()?.day else evidence.anchors[evidence.anchors.size - 1].day)
  }

  // Even an estimate with no actual reading after it leaves the earlier days alone.
  claim if succeeds {
    result.totals.starts_with(through_anchors(evidence.anchors, seasons).totals)
  }

  claim if succeeds and evidence.pending.is_empty() {
    result == through_anchors(evidence.anchors, seasons)
  }

  if evidence.anchors.is_empty() or evidence.anchors.size + evidence.pending.size < 2 {
    fail BadReadings { message: "a chart needs an actual reading, and another reading after it" }
  }

  var curve = through_anchors(evidence.anchors, seasons)
  last = evidence.anchors[evidence.anchors.size - 1]
  intervals = estimated_intervals(last, evidence.pending, seasons)
  ordinary = curve.pieces.filter_map(piece => if piece.is_cut_out { none } else { piece.segment })
  segments = smooth(intervals, ordinary)
  spec settled = curve
  for at, segment in segments {
    invariant curve.end_day() == settled.end_day() + intervals[..at].sum(interval => interval.days)

    curve.add(segment, :estimated, cut_out: false)
  }

  curve
}

fn through_anchors(anchors: [Anchor], seasons: Seasons?) -> Curve {
  require not anchors.is_empty()
  claim if succeeds { keeps_totals(result, anchors) and result.seasons == seasons }
  claim if succeeds and seasons is none { has_no_spike(result, anchors) }
  claim if succeeds and seasons is some(given) { fills_by_season(result, anchors, given) }
  claim if succeeds {
    every anchor in anchors { result.first_day <= anchor.day <= result.end_day() }
  }

  claim if succeeds { result.first_day == anchors[0].day }
  claim if succeeds { result.end_day() == anchors[anchors.size - 1].day }

  var curve = Curve { first_day: anchors[0].day, seasons }
  intervals = intervals_between(anchors, seasons)
  cut_out = find_cut_out(intervals)
  for at, segment in smooth_around(intervals, cut_out) {
    invariant curve.first_day == anchors[0].day and curve.end_day() == anchors[at].day
    invariant every done in 0..=at { curve.first_day <= anchors[done].day <= curve.end_day() }
    invariant keeps_totals(curve, anchors[..at + 1])
    invariant if seasons is some(given) {
      every done in 1..=at { fills_by_season_at(curve, anchors, done, given) }
    }

    invariant if seasons is none {
      every done in 1..=at { has_no_spike_at(curve, anchors, done) }
    }

    curve.add(segment, intervals[at].source, cut_out[at])
  }

  curve
}

fn Curve.add(edit self, segment: Segment, source: Source, cut_out: Bool) {
  claim @seasons == old @seasons
  claim @first_day == old @first_day and @totals.size == old @totals.size + segment.days
  claim every at, total in old @totals { @totals[at] == total }
  claim @totals[@totals.size - 1] == @totals[old @totals.size - 1] + segment.used
  claim every limit: Int {
    if @seasons is none and segment.stays_under(limit) {
      @stays_under((old self).end_day(), @end_day(), limit)
    }
  }

  claim if @seasons is some(seasons) and segment.peaks_at(even_pace) {
    @goes_by_weight((old self).end_day(), @end_day(), seasons)
  }

  so_far = @totals[@totals.size - 1]
  from = @end_day()
  (shape, totals) = spread(segment, from, @seasons)
  @pieces.push(Piece { from, segment, shape, source, is_cut_out: cut_out })
  @totals.append(totals.map(total => so_far + total))
}
