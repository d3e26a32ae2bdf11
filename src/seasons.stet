// The household's own seasons: a figure for each calendar month, and from those a weight for each
// day.
import time { DayNumber }
import ./readings { date_of }
import ./segment { Days, Pace, Segment, Weight, even_pace }

// The typical use of a month. Only the proportions matter.
pub type Figure = Int where 1 <= it <= 99_999

// Weights are whole numbers, so that a month's add up exactly. A figure of 1 weighs 28 times this,
// or 29 times in a leap February. It's about the most that lets any month fit in a Segment.
const weight_step = 300_000

// `weights` has a row for each month, and then one for a leap February.
data Year { figures: [Figure; 12], weights: [[Weight; 31]; 13] }

// Every piece of a curve has its seasons, so they're shared.
pub type Seasons { year: Frozen<Year> }

pub fn Seasons.figures(self) -> [Figure; 12] { @year.figures }

pub fn Seasons.new(figures: [Figure; 12]) -> Seasons {
  // Figures in the same proportions get the very same weights, rounding and all.
  var divisor = 0
  for figure in figures { divisor = divisor.gcd(figure) }
  reduced = figures.map(figure => figure / divisor)

  averages = List.filled_by(12, month => F64(reduced[month]) / F64(usual_days(month)))
  rates = rates_on_firsts(averages)
  var weights: [[Weight; 31]; 13] = [[1; 31]; 13]
  for at in 0..13 {
    (month, leap_days) = if at == 12 { (1, 1) } else { (at, 0) }
    days = usual_days(month) + leap_days

    // A month's weight is spread over its days just as use is when they each weigh 1.
    weights[at] = day_weights(Segment {
      days,
      used: reduced[month] * (28 + leap_days) * weight_step,
      weight: days,
      start_pace: as_pace(rates[month] / averages[month]),
      end_pace: as_pace(rates[(month + 1) % 12] / averages[month]),
    })
  }

  Seasons { year: Frozen.of(Year { figures, weights }) }
}

pub Seasons is Shown {
  fn text(self) -> Text { @figures().map(figure => "{figure}").join(",") }
}

pub Seasons is FromText {
  fn read(text: Str) -> Seasons? {
    cells = text.split(',').list()
    if cells.size != 12 { return none }
    var figures: [Figure; 12] = [1; 12]
    for month, cell in cells { figures[month] = try Figure.of(try cell.parse_digits(10)) }
    Seasons.new(figures)
  }
}

pub fn Seasons.weight_on(self, day: DayNumber) -> Weight {
  date = date_of(day)
  is_leap_february = time.days_in_month(date.year, date.month) == 29
  @year.weights[if is_leap_february { 12 } else { date.month - 1 }][date.day - 1]
}

// Days outside the calendar weigh nothing.
pub spec fn Seasons.day_weight(self, day: Int) -> Int {
  known = DayNumber.of(day) else return 0
  @weight_on(known)
}

pub spec fn Seasons.weight_between(self, from: Int, to: Int) -> Int {
  range_list(from, to).sum(day => @day_weight(day))
}

// Returns the weight of each of `days` days, starting with `from`.
pub fn Seasons.weights_from(self, from: DayNumber, days: Days) -> List<Weight> {
  claim result.size == days and every at, weight in result { weight == @day_weight(from + at) }
  claim result.sum() == @weight_between(from, from + days)

  List.filled_by(days, at => @weight_on(from + at))
}

pub fn Seasons.weight_of(self, from: DayNumber, days: Days) -> Weight {
  claim result == @weight_between(from, from + days)

  var total = 0
  for at in 0..Int(days) { total += @weight_on(from + at) }
  total
}

// Here January is month 0, and the year isn't a leap year.
fn usual_days(month: Int) -> Int { time.days_in_month(2001, month + 1) }

// Returns the daily weight as each month begins, for the spline around the year that bends least.
// Each is kept near the lighter month's average, so that no day's weight comes near zero.
fn rates_on_firsts(averages: [F64]) -> List<F64> {
  var rates = copy averages

  // Each round at least halves what's still wrong.
  for _ in 0..60 {
    for month in 0..12 {
      (previous, next) = ((month + 11) % 12, (month + 1) % 12)
      (days_before, days_after) = (F64(usual_days(previous)), F64(usual_days(month)))
      pull = (3.0 * averages[previous] - rates[previous]) * days_after
        + (3.0 * averages[month] - rates[next]) * days_before
      lighter = min(averages[previous], averages[month])
      rates[month] = (pull / (2.0 * (days_before + days_after))).clamp(0.5 * lighter, 2.5 * lighter)
    }
  }

  rates
}

fn as_pace(ratio: F64) -> Pace {
  (ratio * F64(even_pace)).round().to_int() else panic("a month's average is above zero")
}

// Days past the end of the month are never looked up.
fn day_weights(month: Segment) -> [Weight; 31] {
  var weights: [Weight; 31] = [1; 31], so_far = 0
  for day, total in month.running_totals() { (weights[day], so_far) = (total - so_far, total) }
  weights
}
