// Where days and amounts go on the page, and how numbers are written there.
import ./months { Month }

pub const page_width = 1200.0
pub const left = 76.0
pub const right = page_width - 28.0

// More months than this leave no room for their figures, so the chart wraps.
const max_strip_months = 16

// One row of the chart. Every strip has the same `day_width`, so that areas can be compared.
pub data Strip { months: [Month], day_width: F64 }

pub fn strips_of(months: [Month]) -> List<Strip> {
  require not months.is_empty()

  rows = months.chunks(months.size.ceil_div(months.size.ceil_div(max_strip_months))).list()
  longest = rows.map(row => row.sum(month => month.days())).max() else panic("there's a row")
  rows.map(row => Strip { months: row, day_width: (right - left) / F64(longest) })
}

pub fn Strip.from(self) -> Int { @months[0].from }

pub fn Strip.to(self) -> Int { @months[@months.size - 1].to }

// Returns where `day` begins. A bar that runs into another strip is cut at this one's edge.
pub fn Strip.x(self, day: Int) -> F64 {
  left + F64(day.clamp(@from(), @to()) - @from()) * @day_width
}

pub fn Strip.day_at(self, x: F64) -> F64 { F64(@from()) + (x - left) / @day_width }

pub fn Strip.middle(self, from: Int, to: Int) -> F64 { (@x(from) + @x(to)) / 2.0 }

// A vertical scale that includes zero, with a tick at each multiple of `step`.
pub data Axis { low: F64, high: F64, step: F64, height: F64 }

const max_ticks = 6.0

// Leaves `margin` pixels for labels beyond the highest value, and beyond the lowest if it's
// negative.
pub fn Axis.fitting(values: [F64], height: F64, margin: F64, least_step: F64) -> Axis {
  var low = 0.0, high = least_step
  for value in values { (low, high) = (min(low, value), max(high, value)) }
  room = margin * (high - low) / (height - if low < 0.0 { 2.0 * margin } else { margin })
  rough = max((high - low) / max_ticks, least_step)
  decade = F64(10).pow(rough.log10().floor())
  step = decade * ([1.0, 2.0, 5.0].first_where(factor => factor * decade >= rough) else 10.0)
  Axis { low: if low < 0.0 { low - room } else { 0.0 }, high: high + room, step, height }
}

// Returns the distance down from the top of the plot.
pub fn Axis.y(self, value: F64) -> F64 { (@high - value) / (@high - @low) * @height }

pub fn Axis.ticks(self) -> List<F64> {
  var ticks = List<F64>(), multiple = (@low / @step).ceil()
  while multiple * @step <= @high {
    ticks.push(multiple * @step)
    multiple += 1.0
  }

  ticks
}

// Writes a number to fit over a narrow bar, with three figures if it's 10,000 or more.
pub fn short_number(value: F64) -> Text {
  if value < 0.0 { return "−{short_number(-value)}" }
  if value < 10_000.0 {
    return value.to_fixed(3).without_trailing_zeros().with_commas()
  }

  (size, suffix) = [(1e12, "T"), (1e9, "G"), (1e6, "M")].first_where(
    ((unit, _)) => value >= 0.9995 * unit
  ) else (1e3, "k")
  scaled = value / size
  places = if scaled < 10.0 { 2 } else if scaled < 100.0 { 1 } else { 0 }
  "{scaled.to_fixed(places).without_trailing_zeros()}{suffix}"
}
