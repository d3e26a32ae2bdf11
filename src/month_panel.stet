// The lower plot: what was billed in each calendar month, beside what was used in it.
import markup
import ./bills { Bill }
import ./layout { Axis, Strip, short_number }
import ./months { Month }
import ./report { Report }
import ./svg { LegendKey }
import ./wording { month_name, quantity }

pub const height = 220.0

pub fn axis_for(report: Report) -> Axis {
  amounts = report.months.map(month => F64(month.used))
    + report.months.map(month => stack_top(month))
    + report.months.map(month => stack_bottom(month))
  Axis.fitting(amounts, height, margin: 40.0, least_step: 1.0)
}

// A month's bills are stacked up from zero, and its negative ones down.
pub fn stack_top(month: Month) -> F64 { F64(month.bills.sum(bill => max(bill.amount, 0))) }

fn stack_bottom(month: Month) -> F64 { F64(month.bills.sum(bill => min(bill.amount, 0))) }

table Style  | class: Str        | words: Str {
  billed     | "billed"          | "Billed"
  estimate   | "billed-estimate" | "Billed on an estimate"
  catch_up   | "billed-catch-up" | "Catch-up bill"
  used       | "used"            | "Used in the month"
  unmeasured | "used-unmeasured" | "Not all measured"
}

fn billed_style(bill: Bill, report: Report) -> Style {
  if report.is_catch_up(bill) { return :catch_up }
  if bill.is_estimated() { :estimate } else { :billed }
}

fn used_style(month: Month) -> Style? {
  if month.covered_days == 0 { return none }
  if month.unmeasured_days > 0 { :unmeasured } else { :used }
}

pub fn legend_for(report: Report) -> List<LegendKey> {
  var shown = List<Style>()
  for bill in report.bills { shown.push_unique(billed_style(bill, report)) }
  Style.all
    .filter(style => shown.has(style) or report.months.any(month => used_style(month) == style))
    .map(style => LegendKey { swatch: :block, class: style.class, words: style.words })
}

fn bar_width(strip: Strip) -> F64 { min(13.0 * strip.day_width, 56.0) }

pub fn billed_middle(month: Month, strip: Strip) -> F64 {
  strip.middle(month.from, month.to) - 1.0 - bar_width(strip) / 2.0
}

pub fn draw(report: Report, strip: Strip, axis: Axis, unit: Str) -> List<Html> {
  var parts: List<Html> = [svg.grid(strip, axis), svg.month_names(strip, height + 18.0)]
  width = bar_width(strip)
  for month in strip.months {
    middle = strip.middle(month.from, month.to)
    name = "{month_name(month.name.month)} {month.name.year}"
    if not month.bills.is_empty() {
      bar = billed_stack(month, report, billed_middle(month, strip) - width / 2.0, width, axis)
      parts.push(svg.with_tooltip(bar, "{name}: {quantity(month.billed(), unit)} billed"))
    }

    if used_style(month) is some(style) {
      bar = used_bar(style, middle + 1.0, width, axis, month.used)
      parts.push(svg.with_tooltip(bar, "{name}: {quantity(month.used, unit)} used"))
    }

    for row, caption in captions(month) {
      parts.push(svg.label("small middle", middle, height + 32.0 + 13.0 * F64(row), caption))
    }
  }

  parts
}

// Draws a block for each bill, and writes their sum on the side of zero that it's on.
fn billed_stack(month: Month, report: Report, x: F64, width: F64, axis: Axis) -> Html {
  var parts = List<Html>(), above = 0.0, below = 0.0
  for bill in month.bills {
    edit base = if bill.amount < 0 { below } else { above }
    class = billed_style(bill, report).class
    parts.push(svg.bar(class, x, x + width, axis, F64(bill.amount), base))
    base += F64(bill.amount)
  }

  label_y = if month.billed() < 0 { axis.y(below) + 13.0 } else { axis.y(above) - 5.0 }
  parts.push(svg.label("amount", x + width / 2.0, label_y, short_number(F64(month.billed()))))
  Html.join(parts)
}

fn used_bar(style: Style, x: F64, width: F64, axis: Axis, amount: Int) -> Html {
  value = F64(amount)
  Html.join([
    svg.bar(style.class, x, x + width, axis, value),
    svg.label("amount fair", x + width / 2.0, axis.y(value) - 5.0, short_number(value)),
  ])
}

// Says why a month's bars may look too tall or too short.
fn captions(month: Month) -> List<Text> {
  var lines = List<Text>()
  if month.bills.is_empty() { lines.push("no bill") }
  if month.bills.size > 1 { lines.push("{month.bills.size} bills") }
  if month.covered_days == 0 {
    lines.push("use unknown")
  } else if month.covered_days < month.days() {
    lines.push("{month.covered_days}/{month.days()} days")
  }

  lines
}
