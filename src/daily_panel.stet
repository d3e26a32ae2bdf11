// The upper plot: a bar for each interval, whose area is the amount used, and the curve over them.
import markup
import ./bills { Bill }
import ./interval { Source }
import ./layout { Axis, Strip, left, right, short_number }
import ./piece { Piece }
import ./report { Report }
import ./svg { LegendKey, px }
import ./wording { day_count, long_date, quantity }

pub const height = 230.0

pub fn axis_for(report: Report) -> Axis {
  peak = peak_of(report)
  reach = reach_over(peak)
  outlines = report.bills.filter(bill => is_outlined(bill)).map(bill => drawn_per_day(bill, reach))
  Axis.fitting(outlines + [peak], height, margin: 14.0, least_step: 0.001)
}

fn peak_of(report: Report) -> F64 {
  report.curve.pieces.map(piece => piece.peak_daily_use()).max() else panic("a curve has a piece")
}

// Returns how far from zero an outline may go. A taller one would flatten the curve.
pub fn reach_for(report: Report) -> F64 { reach_over(peak_of(report)) }

fn reach_over(peak: F64) -> F64 {
  if peak > 0.0 { 2.0 * peak } else { F64.infinity() }
}

// A bill between two actual readings would only repeat its interval's bar.
fn is_outlined(bill: Bill) -> Bool { bill.is_estimated() or bill.start.kind == :estimated }

fn outlined_in(report: Report, strip: Strip) -> List<Bill> {
  first = report.bills.partition_point(bill => bill.end.day <= strip.from())
  end = report.bills.partition_point(bill => bill.start.day < strip.to())
  report.bills[first..end].filter(bill => is_outlined(bill))
}

fn billed_per_day(bill: Bill) -> F64 { F64(bill.amount) / F64(bill.days()) }

pub fn drawn_per_day(bill: Bill, reach: F64) -> F64 { billed_per_day(bill).clamp(-reach, reach) }

fn is_cut_off(bill: Bill, reach: F64) -> Bool { billed_per_day(bill).abs() > reach }

pub fn legend_for(report: Report) -> List<LegendKey> {
  var keys = List<LegendKey>()
  keys.push(LegendKey { swatch: :block, class: "measured", words: "Measured use" })
  if report.curve.pieces.any(piece => piece.source != :measured) {
    keys.push(LegendKey { swatch: :block, class: "unmeasured", words: "Not measured" })
  }

  keys.push(LegendKey { swatch: :stroke, class: "curve", words: "Smooth curve" })
  keys.push(LegendKey { swatch: :point, class: "actual-reading", words: "Actual reading" })
  if report.history.any(reading => reading.kind == :estimated) {
    keys.push(LegendKey { swatch: :point, class: "estimated-reading", words: "Estimate" })
    keys.push(LegendKey { swatch: :block, class: "estimate-outline", words: "Estimated bill" })
  }

  if report.catch_ups.any(found => is_outlined(found.bill)) {
    keys.push(LegendKey { swatch: :block, class: "catch-up-outline", words: "Catch-up bill" })
  }

  keys
}

pub fn draw(report: Report, strip: Strip, axis: Axis, reach: F64, unit: Str) -> List<Html> {
  pieces = report.curve.pieces_within(strip.from(), strip.to())
  var parts: List<Html> = [svg.grid(strip, axis)]
  for piece in pieces { parts.push(interval_bar(piece, strip, axis, unit)) }

  for bill in outlined_in(report, strip) {
    class = if report.is_catch_up(bill) { "catch-up-outline" } else { "estimate-outline" }
    (x1, x2) = (strip.x(bill.start.day), strip.x(bill.end.day))
    per_day = drawn_per_day(bill, reach)
    parts.push(
      if is_cut_off(bill, reach) {
        svg.cut_bar(class, x1, x2, axis, per_day)
      } else {
        svg.bar(class, x1, x2, axis, per_day)
      }
    )
  }

  for piece in pieces { parts.push(curve_path(piece, strip, axis)) }

  first_reading = report.history.partition_point(reading => reading.day < strip.from())
  for reading in report.history[first_reading..] {
    if reading.day > strip.to() { break }
    class = if reading.kind == :estimated { "estimated-reading" } else { "actual-reading" }
    parts.push(
      svg.with_tooltip(
        svg.dot(class, strip.x(reading.day), axis.y(0.0), min(3.5, max(strip.day_width, 2.5))),
        "{long_date(reading.day)}: {report.as_shown(reading.value)} ({reading.kind.name})",
      )
    )
  }

  parts.push(svg.month_names(strip, height + 20.0))
  parts
}

// The amounts are drawn last, so that no line runs through one.
pub fn labels(report: Report, strip: Strip, axis: Axis, reach: F64, unit: Str) -> List<Html> {
  pieces = report.curve.pieces_within(strip.from(), strip.to())
  pieces.map(piece => area_label(piece, strip, axis)) + cut_labels(report, strip, axis, reach, unit)
}

// Writes the amount of each bill that's cut off.
fn cut_labels(report: Report, strip: Strip, axis: Axis, reach: F64, unit: Str) -> List<Html> {
  // Labels that would meet go in different rows. These have where each row's last one ended.
  var parts = List<Html>(), top_rows = [0.0; 3], bottom_rows = [0.0; 3]
  for bill in outlined_in(report, strip).filter(found => is_cut_off(found, reach)) {
    words = "{short_number(F64(bill.amount))} {unit}"
    width = svg.tag_width(words)
    x = place_beside(strip.x(bill.start.day), strip.x(bill.end.day), width)
    edit rows = if bill.amount > 0 { top_rows } else { bottom_rows }
    row = rows.find_min_by(end => max(end, x)) else panic("there are rows")
    rows[row] = x + width

    inward = 5.0 + (F64(row) + 0.5) * svg.tag_height
    y = axis.y(drawn_per_day(bill, reach)) + if bill.amount > 0 { inward } else { -inward }
    parts.push(
      svg.with_tooltip(
        svg.tag("cut-amount", x + width / 2.0, y, words),
        "Bill of {long_date(bill.end.day)}: {quantity(bill.amount, unit)}",
      )
    )
  }

  parts
}

// Returns where a label starts: within `x1..x2` if it fits, or else on a side that has room.
fn place_beside(x1: F64, x2: F64, width: F64) -> F64 {
  if x2 - x1 >= width + 2.0 { return (x1 + x2 - width) / 2.0 }
  gap = 4.0
  if x2 + gap + width <= right { x2 + gap } else { max(x1 - gap - width, left) }
}

table describe(source: Source) -> Str {
  :measured  => "measured"
  :filled    => "filled in"
  :estimated => "estimated"
}

fn interval_bar(piece: Piece, strip: Strip, axis: Axis, unit: Str) -> Html {
  (used, days) = (piece.segment.used, piece.segment.days)
  class = if piece.source == :measured { "measured" } else { "unmeasured" }
  svg.with_tooltip(
    svg.bar(class, strip.x(piece.from), strip.x(piece.to()), axis, F64(used) / F64(days)),
    "{long_date(piece.from)} to {long_date(piece.to())}: "
      + "{quantity(used, unit)} {describe(piece.source)} in {day_count(days)}",
  )
}

// Writes the amount of a bar that's wide enough. A bar that's cut at the strip's edge has only part
// of its area here, and its label says so.
fn area_label(piece: Piece, strip: Strip, axis: Axis) -> Html {
  amount = short_number(F64(piece.segment.used))
  is_cut = piece.from < strip.from() or piece.to() > strip.to()
  words = if is_cut { "part of {amount}" } else { amount }
  if strip.x(piece.to()) - strip.x(piece.from) < 6.0 * F64(words.size + 1) { return "" }
  x = strip.middle(piece.from, piece.to())
  svg.tag("area", x, clear_of_curve(piece, strip, axis, x, svg.tag_width(words)), words)
}

// Returns the height for a label's middle: the foot of the bar, or just above a curve that's low.
fn clear_of_curve(piece: Piece, strip: Strip, axis: Axis, x: F64, width: F64) -> F64 {
  (foot, clearance) = (axis.y(0.0) - 12.0, svg.tag_height / 2.0 + 2.0)
  moments = List.filled_by(17, step => strip.day_at(x + width * F64(step - 8) / 16.0))
  var top = axis.height, bottom = 0.0
  for use in piece.sample_daily_use(moments) {
    y = axis.y(use)
    (top, bottom) = (min(top, y), max(bottom, y))
  }

  wanted = if bottom + clearance <= foot { foot } else { min(foot, top - clearance) }

  // Even zero can be at the top of the plot, if nothing was used. The margin there fits a label.
  max(wanted, svg.tag_height / 2.0)
}

fn curve_path(piece: Piece, strip: Strip, axis: Axis) -> Html {
  (from, to) = (max(piece.from, strip.from()), min(piece.to(), strip.to()))
  beziers = piece.beziers(from, to, use => axis.y(use))
  var path = "M{px(strip.x(from))} {px(beziers[0].start)}"
  for bezier in beziers {
    (middle, end) = (strip.middle(bezier.from, bezier.to), strip.x(bezier.to))
    path.add(" Q{px(middle)} {px(bezier.control)} {px(end)} {px(bezier.end)}")
  }

  class = if piece.source == :measured { "curve" } else { "curve guessed" }
  "<path class='{class}' d='{path}'/>\n"
}
