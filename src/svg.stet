// The shapes that the chart is drawn with. Their classes are styled in style.svg.
import markup
import ./layout { Axis, Strip, left, right, short_number }
import ./wording { month_name }

pub fn px(value: F64) -> Text { value.to_fixed(2).without_trailing_zeros() }

pub fn label(class: Str, x: F64, y: F64, words: Str) -> Html {
  "<text class='{class}' x='{px(x)}' y='{px(y)}'>{words}</text>\n"
}

pub fn line(class: Str, x1: F64, y1: F64, x2: F64, y2: F64) -> Html {
  "<line class='{class}' x1='{px(x1)}' y1='{px(y1)}' x2='{px(x2)}' y2='{px(y2)}'/>\n"
}

pub fn dot(class: Str, x: F64, y: F64, radius: F64) -> Html {
  "<circle class='{class}' cx='{px(x)}' cy='{px(y)}' r='{px(radius)}'/>\n"
}

pub fn box(class: Str, x: F64, y: F64, width: F64, height: F64) -> Html {
  "<rect class='{class}' x='{px(x)}' y='{px(y)}' width='{px(width)}' height='{px(height)}'/>\n"
}

// Draws a bar that stands on `base`, or hangs from it if `value` is negative.
pub fn bar(class: Str, x1: F64, x2: F64, axis: Axis, value: F64, base: F64 = 0.0) -> Html {
  top = axis.y(base + max(value, 0.0))
  box(class, x1, top, x2 - x1, axis.y(base + min(value, 0.0)) - top)
}

// Draws the sides of a bar that's too tall, and a zigzag across them where they stop, at `value`.
pub fn cut_bar(class: Str, x1: F64, x2: F64, axis: Axis, value: F64) -> Html {
  (zero, y) = (px(axis.y(0.0)), axis.y(value))
  sides = "M{px(x1)} {px(y)}V{zero}H{px(x2)}V{px(y)}"

  // It overhangs, so that it shows on a bar of one day.
  teeth = ((x2 - x1) / 8.0).ceil().to_int() else panic("a bar fits on the page")
  start = (x1 + x2) / 2.0 - 4.0 * F64(teeth + 1)
  zigzag = "M{px(start)} {px(y + 2.5)}{"l4 -5 4 5".repeat(teeth + 1)}"
  "<path class='{class}' d='{sides}'/>\n<path class='cut-mark' d='{zigzag}'/>\n"
}

pub const tag_height = 14.0

// SVG can't measure text, so this goes by a digit's width.
pub fn tag_width(words: Str) -> F64 { 4.0 + 6.0 * F64(words.char_count()) }

// Writes a label around a point, on a plate that hides whatever was drawn there.
pub fn tag(class: Str, x: F64, y: F64, words: Str) -> Html {
  width = tag_width(words)
  plate = box("{class}-plate", x - width / 2.0, y - tag_height / 2.0, width, tag_height)
  Html.join([plate, label(class, x, y + 4.0, words)])
}

pub fn with_tooltip(shape: Html, words: Str) -> Html { "<g><title>{words}</title>{shape}</g>\n" }

pub fn moved_down(y: F64, parts: [Html]) -> Html {
  "<g transform='translate(0 {px(y)})'>\n{parts}</g>\n"
}

// Draws what's behind a plot: a band for every other month, and a line for each tick.
pub fn grid(strip: Strip, axis: Axis) -> Html {
  var parts = List<Html>()
  for at in 0..strip.months.size by 2 {
    (x1, x2) = (strip.x(strip.months[at].from), strip.x(strip.months[at].to))
    parts.push(box("band", x1, 0.0, x2 - x1, axis.height))
  }

  for tick in axis.ticks() {
    y = axis.y(tick)
    parts.push(line(if tick == 0.0 { "zero" } else { "grid" }, left, y, strip.x(strip.to()), y))
    parts.push(label("small end", left - 8.0, y + 4.0, short_number(tick)))
  }

  Html.join(parts)
}

// Names the months below a plot, with the year on the first and on each January.
pub fn month_names(strip: Strip, y: F64) -> Html {
  var parts = List<Html>()
  for at, month in strip.months {
    name = month_name(month.name.month)
    x = strip.middle(month.from, month.to)
    parts.push(
      if at == 0 or month.name.month == 1 {
        label("middle strong", x, y, "{name} {month.name.year}")
      } else {
        label("middle", x, y, name)
      }
    )
  }

  Html.join(parts)
}

pub type Swatch = block | stroke | point

// One entry of a legend.
pub data LegendKey { swatch: Swatch, class: Text, words: Text }

// Draws a legend that ends at the right margin.
pub fn legend(keys: [LegendKey], y: F64) -> Html {
  var parts = List<Html>(), x = right
  for key in reverse keys {
    // SVG can't measure text, so this allows for a wide font.
    x -= 30.0 + 6.4 * F64(key.words.size)
    parts.push(match key.swatch {
      :block => box("key {key.class}", x + 6.0, y - 10.0, 14.0, 11.0)
      :stroke => line("key {key.class}", x + 4.0, y - 4.0, x + 20.0, y - 4.0)
      :point => dot("key {key.class}", x + 16.0, y - 4.0, 3.5)
    })

    parts.push(label("", x + 25.0, y, key.words))
  }

  Html.join(parts)
}
