// The lower plot: what was billed in each calendar month, beside what was used in it.
import markup
import ./layout { Axis, Strip, short_number }
import ./months { Month }
import ./report { Report }
import ./svg { LegendKey }
import ./wording { month_name, quantity }

pub const height = 220.0

pub fn axis_for(report: Report) -> Axis {
  amounts =
    report.months.map(month => F64(month.used)) + report.months.map(month => F64(month.billed()))
  Axis.fitting(amounts, height, margin: 40.0, least_step: 1.0)
}

table Style  | class: Str        | words: Str {
  billed     | "billed"          | "Billed"
  estimate   | "billed-estimate" | "Billed on an estimate"
  catch_up   | "billed-catch-up" | "Catch-up bill"
  used       | "used"            | "Used in the month"
  unmeasured | "used-unmeasured" | "Not all measured"
}

fn billed_style(month: Month, report: Report) -> Style? {
  if month.bills.is_empty() { return none }
  if month.bills.any(bill => report.is_catch_up(bill)) { return :catch_up }
  if month.bills.any(bill => bill.is_estimated()) { :estimate } else { :billed }
}

fn used_style(month: Month) -> Style? {
  if month.covered_days == 0 { return none }
  if month.unmeasured_days > 0 { :unmeasured } else { :used }
}

pub fn legend_for(report: Report) -> List<LegendKey> {
  Style.all
    .filter(
      style => report.months.any(
        month => billed_style(month, report) == style or used_style(month) == style
      )
    )
    .map(style => LegendKey { swatch: :block, class: style.class, words: style.words })
}

fn bar_width(strip: Strip) -> F64 { min(13.0 * strip.day_width, 56.0) }

pub fn billed_middle(month: Month, strip: Strip) -> F64 {
  strip.middle(month.from, month.to) - 1.0 - bar_width(strip) / 2.0
}

pub fn draw(report: Report, strip: Strip, axis: Axis, unit: Str) -> List<Html> {
  var parts: List<Html> = [svg.grid(strip, axis), svg.month_names(strip, height + 18.0)]
  width = bar_width(strip)
  for month in strip.months {
    middle = strip.middle(month.from, month.to)
    name = "{month_name(month.name.month)} {month.name.year}"
    if billed_style(month, report) is some(style) {
      bar = labeled_bar(
        style,
        billed_middle(month, strip) - width / 2.0,
        width,
        axis,
        month.billed(),
      )
      parts.push(svg.with_tooltip(bar, "{name}: {quantity(month.billed(), unit)} billed"))
    }

    if used_style(month) is some(style) {
      bar = labeled_bar(style, middle + 1.0, width, axis, month.used)
      parts.push(svg.with_tooltip(bar, "{name}: {quantity(month.used, unit)} used"))
    }

    for row, caption in captions(month) {
      parts.push(svg.label("small middle", middle, height + 32.0 + 13.0 * F64(row), caption))
    }
  }

  parts
}

fn labeled_bar(style: Style, x: F64, width: F64, axis: Axis, amount: Int) -> Html {
  value = F64(amount)
  label_y = axis.y(value) + if amount < 0 { 13.0 } else { -5.0 }
  class = if style is :used | :unmeasured { "amount fair" } else { "amount" }
  Html.join([
    svg.bar(style.class, x, x + width, axis, value),
    svg.label(class, x + width / 2.0, label_y, short_number(value)),
  ])
}

// Says why a month's bars may look too tall or too short.
fn captions(month: Month) -> List<Text> {
  var lines = List<Text>()
  if month.bills.is_empty() { lines.push("no bill") }
  if month.bills.size > 1 { lines.push("{month.bills.size} bills") }
  if month.covered_days == 0 {
    lines.push("use unknown")
  } else if month.covered_days < month.days() {
    lines.push("{month.covered_days}/{month.days()} days")
  }

  lines
}
