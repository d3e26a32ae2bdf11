import ./helpers { Visit, WildRow, any_seasons, gas, history_of, live, readings_in, wild_history }
import ./readings { Reading }
import ./seasons { Figure, Seasons }

fn chart_of(rows: [Str]) -> Text { draw(Report.new(history_of(rows)), "Title", "kWh") }

// Returns the source after each opening of this kind of element, up to the next one.
fn elements(chart: Str, tag: Str, class: Str) -> List<Str> {
  chart.split_text("<{tag} class='{class}'").list()[1..].map(rest => rest)
}

fn number(text: Str) -> F64 { text.to_float() else panic("not a number") }

fn attribute(element: Str, name: Str) -> Str {
  (element.cut_text(" {name}='").1 else panic("no such attribute")).cut('\'').0
}

fn size_of(rect: Str) -> (F64, F64) {
  (number(attribute(rect, "width")), number(attribute(rect, "height")))
}

// Returns the area that stands for one unit. Coordinates are printed to the nearest 0.01.
fn unit_area(report: Report) -> F64 {
  axis = daily_panel.axis_for(report)
  strips_of(report.months)[0].day_width * (axis.y(0.0) - axis.y(1.0))
}

test "a bar's area is the amount used, even if it's cut across strips" (visits: List<Visit>) {
  life = live(visits)
  report = Report.new(readings_in(life))
  bars = elements(draw(report, "Title", "kWh"), "rect", "measured")
  actual = life.filter(entry => entry.reading.kind != :estimated)
  var next_bar = 0
  for at in 1..actual.size {
    var area = 0.0, rounding = 0.0
    for strip in strips_of(report.months) {
      if strip.to() <= actual[at - 1].reading.day or strip.from() >= actual[at].reading.day {
        continue
      }

      (width, height) = size_of(bars[next_bar])
      area += width * height
      rounding += 0.0051 * (width + height)
      next_bar += 1
    }

    expect (area - F64(actual[at].truth - actual[at - 1].truth) * unit_area(report)).abs()
      <= rounding
  }

  expect next_bar == bars.size
}

test "the area under the drawn curve is the amount used" (visits: List<Visit>) {
  life = live(visits)
  report = Report.new(readings_in(life))
  zero = daily_panel.axis_for(report).y(0.0)
  var area = 0.0, rounding = 0.0
  for path in elements(draw(report, "Title", "kWh"), "path", "curve") {
    points = attribute(path, "d").words().map(word => number(word.trim_chars(path_commands)))
    width = points[4] - points[0]
    area += width * (zero - (points[1] + points[3] + points[5]) / 3.0)
    rounding += 0.0051 * width + 0.0101 * daily_panel.height
  }

  expect (area - F64(life[life.size - 1].truth) * unit_area(report)).abs() <= rounding
}

const path_commands = ascii_set("MQ")

test "estimated and catch-up bills are outlined over the measured bar" {
  chart = chart_of(["2026-01-01,0,actual", "2026-01-11,50,estimated", "2026-01-21,200,actual"])
  expect elements(chart, "rect", "measured").size == 1
  (_, estimate) = size_of(elements(chart, "rect", "estimate-outline")[0])
  (_, catch_up) = size_of(elements(chart, "rect", "catch-up-outline")[0])
  expect (catch_up - 3.0 * estimate).abs() <= 0.02
}

test "use that wasn't measured is marked" {
  chart = chart_of(["2026-01-01,0,actual", "2026-01-11,50,actual", "2026-01-21,120,estimated"])
  expect elements(chart, "rect", "unmeasured").size == 1
  expect chart.contains("120 kWh from 1 Jan 2026 to 21 Jan 2026, of which 70 kWh wasn")
}

test "a title or a unit can't inject markup" {
  report = Report.new(history_of(["2026-01-01,0,actual", "2026-01-11,0,actual"]))
  chart = draw(report, "<b>&\u{1}", "<i>")
  expect not chart.contains("<b>") and not chart.contains("<i>") and not chart.contains("\u{1}")
  expect not chart.contains("NaN")
}

test "each month's bill stands beside its use, on one scale" {
  chart = chart_of(["2026-01-01,0,actual", "2026-02-01,155,estimated", "2026-03-01,590,actual"])
  used = elements(chart, "rect", "used").map(rect => size_of(rect).1)
  (_, estimate) = size_of(elements(chart, "rect", "billed-estimate")[0])
  (_, catch_up) = size_of(elements(chart, "rect", "billed-catch-up")[0])
  expect used.size == 2
  for (height, amount) in [(used[1], 280.0), (estimate, 155.0), (catch_up, 435.0)] {
    expect (height - used[0] * amount / 310.0).abs() <= 0.02
  }

  for tooltip in [
    "Jan 2026: 155 kWh billed",
    "Jan 2026: 310 kWh used",
    "Feb 2026: 435 kWh billed",
  ] {
    expect chart.contains(tooltip)
  }
}

test "a month says if it has no bill, several, or only some of its days" {
  chart = chart_of([
    "2025-12-20,0,estimated",
    "2026-01-22,0,actual",
    "2026-02-02,110,actual",
    "2026-02-28,370,actual",
  ])
  for caption in ["no bill", "use unknown", "10/31 days", "2 bills", "27/28 days"] {
    expect chart.count(">{caption}<") == 1
  }
}

test "every note is printed once, and marked in the plots" (visits: List<Visit>) {
  report = Report.new(readings_in(live(visits)))
  chart = draw(report, "Title", "kWh")
  replacements = visits.count(visit => visit.kind == :replaced)
  expect chart.count(">Catch-up bill of ") == report.catch_ups.size
  expect elements(chart, "line", "catch-up-leader").size == report.catch_ups.size
  expect chart.count(">Meter replaced on ") == replacements
  expect elements(chart, "line", "meter-leader").size == replacements
}

test "a replacement at the first or the last reading has its note" {
  chart = chart_of(["2026-01-01,70,replaced,0", "2026-02-01,310,replaced,0"])
  expect chart.contains("Meter replaced on 1 Jan 2026")
  expect chart.contains("Meter replaced on 1 Feb 2026")
}

test "a wild history is charted or refused, and never panics" (rows: List<WildRow>) {
  report = Report.new(wild_history(rows)) catch _ { return }
  chart = draw(report, "Title", "kWh")
  expect not chart.contains("NaN") and not chart.contains("height='-")
  expect report.months.sum(month => month.billed()) == report.bills.sum(bill => bill.amount)
}

test "the bars of filled and estimated days have their area too" (rows: List<WildRow>) {
  report = Report.new(wild_history(rows)) catch _ { return }
  bars = elements(draw(report, "Title", "kWh"), "rect", "unmeasured")
  var next_bar = 0
  for strip in strips_of(report.months) {
    for piece in report.curve.pieces {
      days = min(piece.to(), strip.to()) - max(piece.from, strip.from())
      if piece.source == :measured or days <= 0 { continue }
      share = F64(days) / F64(piece.segment.days)
      used = share * F64(report.curve.use_between(piece.from, piece.to()))
      axis = daily_panel.axis_for(report)
      (width, height) = size_of(bars[next_bar])
      area = used * strip.day_width * axis.height / (axis.high - axis.low)
      expect (width * height - area).abs() <= 0.0051 * (width + height + 0.01)
      next_bar += 1
    }
  }

  expect next_bar == bars.size
}

test "just the catch-up bills are colored as such" (rows: List<WildRow>) {
  report = Report.new(wild_history(rows)) catch _ { return }
  catch_ups = report.catch_ups.map(found => found.bill)
  for bill in report.bills { expect report.is_catch_up(bill) == catch_ups.has(bill) }
  expect elements(draw(report, "Title", "kWh"), "rect", "billed-catch-up").size == catch_ups.size
}

// The bill of 2 April has one day, and makes up for two low estimates.
const short_catch_up: List<Str> = [
  "2026-01-01,0,actual",
  "2026-02-01,310,actual",
  "2026-03-01,450,estimated",
  "2026-04-01,600,estimated",
  "2026-04-02,910,actual,0",
  "2026-05-01,290,actual",
  "2026-06-01,600,actual",
]

test "a catch-up bill of one day is cut off, and doesn't flatten the plot" {
  chart = chart_of(short_catch_up)
  expect size_of(elements(chart, "rect", "measured")[0]).1 == (daily_panel.height - 14.0) / 2.0
  expect chart.count(">310 kWh</text>") == 1
}

// Returns the top and the bottom of each outline that's drawn whole, in the order of the bills.
fn whole_outlines(chart: Str) -> List<(F64, F64)> {
  chart.lines()
    .filter(
      line => line.starts_with("<rect class='estimate-outline'")
        or line.starts_with("<rect class='catch-up-outline'")
    )
    .map(rect => span_of(rect))
}

fn span_of(rect: Str) -> (F64, F64) {
  top = number(attribute(rect, "y"))
  (top, top + size_of(rect).1)
}

fn is_near(one: (F64, F64), other: (F64, F64)) -> Bool {
  (one.0 - other.0).abs() <= 0.011 and (one.1 - other.1).abs() <= 0.011
}

fn expect_outlines_in_scale(report: Report) {
  (chart, axis) = (draw(report, "Title", "kWh"), daily_panel.axis_for(report))
  peak = report.curve.pieces.map(piece => piece.segment.peak_daily_use()).max() else panic("none")
  if peak > 0.0 {
    // The margin is 14 pixels, and no scale ends below 0.001.
    expect axis.y(max(2.0 * peak, 0.001)) <= 14.01 and axis.y(-2.0 * peak) >= axis.height - 14.01
  }

  outlines = whole_outlines(chart)
  var whole = 0, cut = 0
  for strip in strips_of(report.months) {
    for bill in report.bills {
      if bill.start.kind != :estimated and bill.end.kind != :estimated { continue }
      if bill.end.day <= strip.from() or bill.start.day >= strip.to() { continue }
      per_day = F64(bill.amount) / F64(bill.days())
      if peak > 0.0 and per_day.abs() > 2.0 * peak {
        expect chart.contains(">{layout.short_number(F64(bill.amount))} kWh</text>")
        cut += 1
      } else {
        expect is_near(outlines[whole], (axis.y(max(per_day, 0.0)), axis.y(min(per_day, 0.0))))
        expect 0.0 <= outlines[whole].0 and outlines[whole].1 <= axis.height + 0.011
        whole += 1
      }
    }
  }

  expect outlines.size == whole and elements(chart, "path", "cut-mark").size == cut
  for leader in elements(chart, "line", "catch-up-leader") {
    expect 0.0 <= number(attribute(leader, "y2")) <= axis.height
  }
}

test "an outline is whole up to twice the curve's peak, and cut off with its amount above that" (
  visits: List<Visit>,
) {
  expect_outlines_in_scale(Report.new(readings_in(live(visits))))
}

test "no outline in a wild history flattens the plot or leaves it" (rows: List<WildRow>) {
  expect_outlines_in_scale(Report.new(wild_history(rows)) catch _ { return })
}

test "an outline of just twice the peak is whole, and so is any if nothing was used" {
  (estimate, actual) = each((200, 200), (201, 200), (400, 200), (401, 200), (5000, 0))
  expect_outlines_in_scale(Report.new(history_of([
    "2026-01-01,0,actual",
    "2026-01-11,{estimate},estimated",
    "2026-01-21,{actual},actual",
  ])))
}

test "the amounts of outlines that are cut off stay apart, and on the plot" {
  chart = chart_of([
    "2026-01-01,0,actual",
    "2026-03-01,100,estimated",
    "2026-03-02,600,actual",
    "2026-03-03,1200,estimated",
    "2026-03-04,620,actual",
    "2026-12-30,700,estimated",
    "2026-12-31,3640,actual",
  ])
  plates = elements(chart, "rect", "cut-amount-plate")
  expect plates.size == 4
  for at, plate in plates {
    (x, (top, bottom)) = (number(attribute(plate, "x")), span_of(plate))
    expect layout.left <= x and x + size_of(plate).0 <= layout.right
    expect 0.0 <= top and bottom <= daily_panel.height
    for earlier in plates[..at] {
      expect number(attribute(earlier, "x")) + size_of(earlier).0 <= x
        or (span_of(earlier).0 - top).abs() >= 13.99
    }
  }
}

test "a month's catch-up color covers just its catch-up bill" {
  chart = chart_of(short_catch_up)
  january = size_of(elements(chart, "rect", "used")[0]).1
  expect (size_of(elements(chart, "rect", "billed-catch-up")[0]).1 - january).abs() <= 0.01
  expect elements(chart, "rect", "billed").size == 3
  expect elements(chart, "text", "amount").count(label => label.contains(">600</text>")) == 1
}

fn expect_bills_stacked(report: Report) {
  (chart, axis) = (draw(report, "Title", "kWh"), month_panel.axis_for(report))
  blocks = chart.lines().filter(line => line.contains("<rect class='billed"))
  sums = elements(chart, "text", "amount")
  expect blocks.size == report.bills.size
  var next_block = 0
  for at, month in report.months.filter(found => not found.bills.is_empty()) {
    var above = 0, below = 0
    for bill in month.bills {
      class = if report.catch_ups.any(found => found.bill == bill) {
        "billed-catch-up"
      } else if bill.end.kind == :estimated {
        "billed-estimate"
      } else {
        "billed"
      }

      (high, low) = if bill.amount < 0 {
        (below, below + bill.amount)
      } else {
        (above + bill.amount, above)
      }

      expect blocks[next_block].contains("class='{class}'") and chart.contains("'key {class}'")
      expect is_near(span_of(blocks[next_block]), (axis.y(F64(high)), axis.y(F64(low))))
      (above, below, next_block) = (max(above, high), min(below, low), next_block + 1)
    }

    // The stack is within the plot, and its sum is written outside it.
    (top, bottom) = (axis.y(F64(above)), axis.y(F64(below)))
    expect 39.99 <= top and bottom <= axis.height + 0.01
    expect sums[at].cut('<').0.ends_with(">{layout.short_number(F64(above + below))}")
    expect not top <= number(attribute(sums[at], "y")) <= bottom + 9.0
  }
}

test "a month's bills are stacked, each in its own color" (visits: List<Visit>) {
  expect_bills_stacked(Report.new(readings_in(live(visits))))
}

test "the bills of a wild history are stacked too" (rows: List<WildRow>) {
  expect_bills_stacked(Report.new(wild_history(rows)) catch _ { return })
}

// Says if the drawn curve comes within its own thickness of a label's letters.
fn runs_through(path: Str, label: Str) -> Bool {
  beziers_in(path).any(points => bezier_runs_through(points, label))
}

// Returns the x and y of the start, the control point and the end of each Bézier in a path.
fn beziers_in(path: Str) -> List<List<F64>> {
  points = attribute(path, "d").words().map(word => number(word.trim_chars(path_commands)))
  List.filled_by(points.size / 4, at => copy points[4 * at..4 * at + 6])
}

fn bezier_runs_through(points: [F64], label: Str) -> Bool {
  (x, y) = (number(attribute(label, "x")), number(attribute(label, "y")))
  half_width = 3.0 * F64((label.cut('>').1 else panic("no words")).cut('<').0.char_count())
  for step in -20..=20 {
    along = (x + half_width * F64(step) / 20.0 - points[0]) / (points[4] - points[0])
    rest = 1.0 - along
    height = rest * rest * points[1] + 2.0 * rest * along * points[3] + along * along * points[5]
    if 0.0 <= along <= 1.0 and y - 10.25 < height < y + 1.25 { return true }
  }

  false
}

test "the curve doesn't run through the amount on a low bar" {
  chart = chart_of(["2026-01-01,0,actual", "2026-04-01,900,actual", "2026-05-01,915,actual"])
  expect not runs_through(elements(chart, "path", "curve")[1], elements(chart, "text", "area")[1])
}

fn expect_amounts_readable(report: Report) {
  for plot in draw(report, "Title", "kWh").split_text("<g transform=") {
    (labels, plates) = (elements(plot, "text", "area"), elements(plot, "rect", "area-plate"))
    for label in labels {
      expect not elements(plot, "path", "curve").any(path => runs_through(path, label))
    }

    // Any other line is hidden by the label's plate, since none is drawn after the first of those.
    expect plates.size == labels.size
    on_top = plot.cut_text("<rect class='area-plate'").1 else continue
    expect ["<path", "<line", "-outline'"].all(shape => not on_top.contains(shape))
    for at, plate in plates {
      ((top, bottom), y) = (span_of(plate), number(attribute(labels[at], "y")))
      expect 0.0 <= top <= y - 9.0 and y + 1.0 <= bottom <= daily_panel.height
    }
  }
}

test "no line runs through an interval's amount" (visits: List<Visit>) {
  expect_amounts_readable(Report.new(readings_in(live(visits))))
}

test "no line runs through an amount in a wild history" (rows: List<WildRow>) {
  expect_amounts_readable(Report.new(wild_history(rows)) catch _ { return })
}

test "an amount stays in the plot when nothing was used and a bill is negative" {
  expect_amounts_readable(Report.new(history_of([
    "2026-01-01,900,estimated", "2026-02-01,0,actual", "2026-03-01,0,actual",
  ])))
}

test "the twelve figures are under the title, as they were given" {
  history = history_of(["2025-01-01,0,actual", "2026-01-01,10000,actual"])
  seasons = Seasons.new([99_990, 150, 130, 80, 40, 10, 10, 10, 30, 80, 120, 160])
  lines = elements(draw(Report.new(history, seasons), "Title", "kWh"), "text", "summary")
  expect lines[1].contains("December: 99990, 150, 130, 80, 40, 10, 10, 10, 30, 80, 120, 160.<")
  expect not draw(Report.new(history), "Title", "kWh").contains("seasons")
}

// Returns the Béziers of the whole curve, in date order.
fn drawn_days(report: Report) -> List<List<F64>> {
  draw(report, "Title", "kWh")
    .lines()
    .filter(line => line.starts_with("<path class='curve"))
    .flat_map(path => beziers_in(path))
}

fn expect_days_drawn(report: Report) {
  (curve, axis, days) = (report.curve, daily_panel.axis_for(report), drawn_days(report))
  unit_height = axis.height / (axis.high - axis.low)
  expect days.size == curve.end_day() - curve.first_day
  for piece in curve.pieces {
    var area = 0.0
    for today in piece.from..piece.to() {
      points = days[today - curve.first_day]
      area += axis.y(0.0) - (points[1] + points[3] + points[5]) / 3.0

      // The days are rounded to a unit, but a whole interval has just its bar's area.
      slack = 0.0051 * F64(today + 1 - piece.from)
        + if today + 1 == piece.to() { 0.0 } else { 0.5 * unit_height }
      expect (area - F64(curve.use_between(piece.from, today + 1)) * unit_height).abs() <= slack

      // The curve stays between zero and the plot's margin.
      for along in [0.0, 0.25, 0.5, 0.75, 1.0] {
        rest = 1.0 - along
        y = rest * rest * points[1] + 2.0 * rest * along * points[3] + along * along * points[5]
        expect 13.99 <= y <= axis.y(0.0) + 0.01
      }
    }
  }
}

test "with any figures, the area under the drawn curve is the use of its days" (
  visits: List<Visit>,
  figures: [Figure; 12],
) {
  expect_days_drawn(Report.new(readings_in(live(visits.first_items(20))), any_seasons(figures)))
}

test "with any figures, the curve of a wild history has its area too" (
  rows: List<WildRow>,
  figures: [Figure; 12],
) {
  history = wild_history(rows.first_items(10))
  expect_days_drawn(Report.new(history, any_seasons(figures)) catch _ { return })
}

test "a curve with seasons is drawn from the calendar's first day, and to its last" {
  (first, last) = each(("0000-01-01", "0000-03-01"), ("9999-11-01", "9999-12-31"))
  expect_days_drawn(Report.new(history_of(["{first},0,actual", "{last},900,actual"]), gas()))
}

test "a curve with seasons is drawn without a break at a reading" {
  days = drawn_days(
    Report.new(
      history_of([
        "2025-01-01,0,actual",
        "2025-04-01,5850,actual",
        "2025-07-09,8700,actual",
        "2025-10-01,10500,actual",
        "2026-01-01,14000,estimated",
      ]),
      gas(),
    )
  )

  // The pace on each side of a reading is rounded to the nearest thousandth.
  for at in 1..days.size {
    expect (days[at][1] - days[at - 1][5]).abs() <= 0.001 * daily_panel.height
  }
}

test "with any figures, no line runs through an interval's amount" (
  visits: List<Visit>,
  figures: [Figure; 12],
) {
  history = readings_in(live(visits.first_items(10)))
  expect_amounts_readable(Report.new(history, any_seasons(figures)))
}

test "with seasons, a day's dip doesn't run through its amount" {
  expect_amounts_readable(
    Report.new(
      history_of([
        "2023-12-17,0,actual",
        "2023-12-18,0,actual",
        "2023-12-19,0,actual",
        "2023-12-20,0,actual",
        "2023-12-21,5,actual",
        "2023-12-22,7,actual",
        "2023-12-23,10,actual",
        "2024-01-22,310,actual",
      ]),
      Seasons.new([1, 1, 1, 1, 1, 1, 1, 1, 1, 1, 1, 2]),
    )
  )
}

test "a rollover changes only the readings that the chart quotes, which are the file's" {
  longer = [
    "2025-01-01,9810,actual",
    "2025-02-01,10020,estimated",
    "2025-03-01,10390,actual",
    "2025-03-11,10490,replaced,9950",
    "2025-04-01,10160,estimated",
  ]
  shown = history_of(longer).map(reading => Reading { ..reading, value: reading.value % 10_000 })
  seasons = each(none, some(gas()))
  chart = draw(Report.new(shown, seasons, digits: 4), "Title", "kWh")
  expect chart.contains("<title>1 Feb 2025: 20 (estimated)</title>")
  expect chart.contains("The old meter ended at 490 and the new one began at 9950.")
  expect chart
    == draw(Report.new(history_of(longer), seasons), "Title", "kWh")
      .replace(": 10020 (", ": 20 (")
      .replace(": 10390 (", ": 390 (")
      .replace(": 10490 (", ": 490 (")
      .replace(": 10160 (", ": 160 (")
      .replace("ended at 10490", "ended at 490")
}

test "a new meter that steps back past the top is quoted as the file has it" {
  shown =
    history_of(["2025-01-01,0,actual", "2025-02-01,310,actual,20", "2025-03-01,9990,estimated"])
  chart = draw(Report.new(shown, digits: 4), "Title", "kWh")
  expect chart.contains("The old meter ended at 310 and the new one began at 20.")
  expect chart.contains("<title>Feb 2025: −30 kWh billed</title>")
}
