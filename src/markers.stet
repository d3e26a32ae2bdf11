// The numbered badges that tie each note to its place in the plots.
import markup
import ./daily_panel { drawn_per_day }
import ./layout { Axis, Strip, right }
import ./month_panel
import ./notes { Note }
import ./svg

// The room that the badges need above the daily plot.
pub const lane_height = 20.0

const radius = 9.0

pub fn badge(note: Note, x: F64, y: F64) -> Html {
  class = if note.subject is :catch_up(_) { "catch-up-badge" } else { "meter-badge" }
  Html.join([svg.dot(class, x, y, radius), svg.label("badge", x, y + 4.0, "{note.number}")])
}

// Draws the badges in a lane above the daily plot, each with a line down to its subject.
pub fn over_days(notes: [Note], strip: Strip, axis: Axis, reach: F64) -> List<Html> {
  var pointers = List<(F64, Note, Html)>()
  for note in notes {
    (x, class, foot) = match note.subject {
      :catch_up(bill) => (
        strip.middle(bill.start.day, bill.end.day),
        "catch-up-leader",
        axis.y(drawn_per_day(bill, reach)),
      )
      :replacement(day) => (strip.x(day), "meter-leader", axis.y(0.0))
    }

    pointers.push((x, note, svg.line(class, x, 0.0, x, foot)))
  }

  pointers.sort_by(pointer => pointer.0)
  var parts = List<Html>(), free = 0.0
  for (x, note, leader) in pointers {
    // A badge steps aside for the one before it, as long as there's room on the page.
    badge_x = min(max(x, free), right + radius)
    free = badge_x + 2.0 * radius + 1.0
    parts.append([leader, badge(note, badge_x, -radius)])
  }

  parts
}

// Draws a badge over each month's catch-up bill, or over the first if it has several.
pub fn over_months(notes: [Note], strip: Strip, axis: Axis) -> List<Html> {
  strip.months.filter_map(month => {
    note = try notes.first_where(
      found => found.subject is :catch_up(_) and month.from <= found.day < month.to
    )
    top = axis.y(month_panel.stack_top(month))
    badge(note, month_panel.billed_middle(month, strip), top - 19.0 - radius)
  })
}
