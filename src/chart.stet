// Puts the SVG page together.
import markup
import ./daily_panel
import ./layout { page_width, strips_of }
import ./month_panel
import ./report { Report }
import ./svg { LegendKey, px }
import ./wording { long_date, quantity }

const style: Html = embed "style.svg"

const margin = 28.0

// Parts are stacked from the top down, and `y` is where the next one goes.
type Page { parts: List<Html> = [], y: F64 = 0.0 }

pub fn draw(report: Report, title: Str, unit: Str) -> Text {
  var page = Page { y: 14.0 }
  page.add_lines("title", [title], 30.0)
  page.add_lines("summary", [summary(report, unit)], 22.0)

  daily_axis = daily_panel.axis_for(report)
  daily_legend = daily_panel.legend_for(report)
  month_axis = month_panel.axis_for(report)
  month_legend = month_panel.legend_for(report)
  for strip in strips_of(report.months) {
    page.add_heading("Daily use, {unit} a day", daily_legend)
    page.add_plot(daily_panel.draw(report, strip, daily_axis, unit), daily_panel.height + 24.0)
    page.add_heading("Calendar months, {unit}", month_legend)
    page.add_plot(month_panel.draw(report, strip, month_axis, unit), month_panel.height + 46.0)
  }

  (width, height) = (px(page_width), px(page.y + margin))
  document: Html = """
    <svg xmlns='http://www.w3.org/2000/svg' width='{width}' height='{height}' viewBox='0 0 {width} {height}' role='img'>
    <title>{title}</title>
    {style}<rect class='page' width='100%' height='100%'/>
    {page.parts}</svg>

    """
  document.xml()
}

fn summary(report: Report, unit: Str) -> Text {
  curve = report.curve
  used = curve.use_between(curve.first_day, curve.end_day())
  unmeasured =
    curve.pieces.filter(piece => piece.source != :measured).sum(piece => Int(piece.segment.used))
  caveat = if unmeasured == 0 {
    ""
  } else {
    ", of which {quantity(unmeasured, unit)} wasn't measured"
  }

  "{quantity(used, unit)} from {long_date(curve.first_day)} to {long_date(curve.end_day())}{caveat}. "
    + "The area of each daily bar is the amount used between two readings."
}

fn Page.add_lines(edit self, class: Str, lines: [Text], line_height: F64) {
  for line in lines {
    @y += line_height
    @parts.push(svg.label(class, margin, @y, line))
  }
}

fn Page.add_heading(edit self, words: Str, legend: [LegendKey]) {
  @add_lines("heading", [words], 38.0)
  @parts.push(svg.legend(legend, @y))
  @y += 14.0
}

fn Page.add_plot(edit self, parts: [Html], height: F64) {
  @parts.push(svg.moved_down(@y, parts))
  @y += height
}
