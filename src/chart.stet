// Puts the SVG page together.
import markup
import unicode/wrapping
import ./daily_panel
import ./layout { page_width, strips_of }
import ./markers
import ./month_panel
import ./notes { Note, notes_for }
import ./report { Report }
import ./svg { LegendKey, px }
import ./wording { long_date, quantity }

const style: Html = embed "style.svg"

const margin = 28.0

// Parts are stacked from the top down, and `y` is where the next one goes.
type Page { parts: List<Html> = [], y: F64 = 0.0 }

pub fn draw(report: Report, title: Str, unit: Str) -> Text {
  var page = Page { y: 14.0 }
  page.add_text("title", title, font_size: 24.0)
  page.add_text("summary", summary(report, unit), font_size: 14.0)
  if report.curve.seasons is some(seasons) {
    figures = seasons.figures().map(figure => "{figure}").join(", ")
    words = "Shaped by these seasons, from January to December: {figures}."
    page.add_text("summary", words, font_size: 14.0)
  }

  daily_axis = daily_panel.axis_for(report)
  reach = daily_panel.reach_for(report)
  daily_legend = daily_panel.legend_for(report)
  month_axis = month_panel.axis_for(report)
  month_legend = month_panel.legend_for(report)
  notes = notes_for(report, unit)
  var placed = 0
  for strip in strips_of(report.months) {
    strip_notes = notes[placed..notes.partition_point(note => note.day < strip.to())]
    placed += strip_notes.size

    page.add_heading("Daily use, {unit} a day", daily_legend)
    if not strip_notes.is_empty() { page.y += markers.lane_height }
    page.add_plot(
      daily_panel.draw(report, strip, daily_axis, reach, unit)
        + markers.over_days(strip_notes, strip, daily_axis, reach)
        + daily_panel.labels(report, strip, daily_axis, reach, unit),
      daily_panel.height + 24.0,
    )
    page.add_heading("Calendar months, {unit}", month_legend)
    page.add_plot(
      month_panel.draw(report, strip, month_axis, unit)
        + markers.over_months(strip_notes, strip, month_axis),
      month_panel.height + 46.0,
    )
    for note in strip_notes { page.add_note(note) }
  }

  (width, height) = (px(page_width), px(page.y + margin))
  document: Html = """
    <svg xmlns='http://www.w3.org/2000/svg' role='img'
      width='{width}' height='{height}' viewBox='0 0 {width} {height}'>
    <title>{title}</title>
    {style}<rect class='page' width='100%' height='100%'/>
    {page.parts}</svg>

    """
  document.xml()
}

fn summary(report: Report, unit: Str) -> Text {
  curve = report.curve
  used = curve.use_between(curve.first_day, curve.end_day())
  unmeasured =
    curve.pieces.filter(piece => piece.source != :measured).sum(piece => Int(piece.segment.used))
  caveat = if unmeasured == 0 {
    ""
  } else {
    ", of which {quantity(unmeasured, unit)} wasn't measured"
  }

  "{quantity(used, unit)} from {long_date(curve.first_day)} to {long_date(curve.end_day())}"
    + "{caveat}. In the daily plot, a bar's area is the amount used between two readings."
}

// SVG neither wraps nor measures text, so this goes by a letter's usual width.
fn Page.add_text(edit self, class: Str, words: Str, font_size: F64, x: F64 = margin) {
  letters = (page_width - margin - x) / (0.49 * font_size)
  for line in wrapping.at_spaces(words, letters, word => F64(word.char_count())) {
    @y += 1.45 * font_size
    @parts.push(svg.label(class, x, @y, line))
  }
}

fn Page.add_note(edit self, note: Note) {
  @y += 8.0
  @parts.push(markers.badge(note, margin + 9.0, @y + 14.5))
  @add_text("note strong", note.heading, font_size: 13.0, x: margin + 26.0)
  @add_text("note", note.body, font_size: 13.0, x: margin + 26.0)
}

fn Page.add_heading(edit self, words: Str, legend: [LegendKey]) {
  @y += 18.0
  @add_text("heading", words, font_size: 14.0)
  @parts.push(svg.legend(legend, @y))
  @y += 14.0
}

fn Page.add_plot(edit self, parts: [Html], height: F64) {
  @parts.push(svg.moved_down(@y, parts))
  @y += height
}
