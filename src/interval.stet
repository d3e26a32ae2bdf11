// The days from one reading to another, with what was used in them and what they weigh.
import time { DayNumber }
import ./seasons { Seasons }
import ./segment { Days, Pace, PeakPace, Segment, Units, Weight, even_pace, max_pace }

// Where an interval's use comes from. It's `filled` in if its meter was taken out unread.
pub type Source = measured | filled | estimated

// What some days in a row weigh.
pub data Weights { total: Weight, first_day: Weight, last_day: Weight }

pub fn Weights.new(seasons: Seasons, from: DayNumber, days: Days) -> Weights {
  Weights {
    total: seasons.weight_of(from, days),
    first_day: seasons.weight_on(from),
    last_day: seasons.weight_on(from + days - 1),
  }
}

// The curve never goes faster than `peak` within the interval. `seasonal` has the weights that the
// seasons give it, if there are any.
pub data Interval {
  days: Days,
  used: Units,
  source: Source = :measured,
  peak: PeakPace = max_pace,
  seasonal: Weights? = none,
}

// Returns the interval with its weights by the seasons, given that it starts on `from`.
pub fn Interval.weighed(self, from: DayNumber, seasons: Seasons?) -> Interval {
  given = seasons else return self
  Interval { ..self, seasonal: Weights(given, from, @days) }
}

pub fn Interval.has_seasons(self) -> Bool { @seasonal is not none }

// Without seasons, every day weighs 1.
pub fn Interval.weights(self) -> Weights {
  @seasonal else Weights { total: @days, first_day: 1, last_day: 1 }
}

pub fn Interval.weight(self) -> Weight { @weights().total }

// A level is use divided by weight, so without seasons it's the daily use.
pub fn Interval.level(self) -> F64 { F64(@used) / F64(@weight()) }

pub fn Interval.segment(self, start_pace: Pace, end_pace: Pace) -> Segment {
  Segment { days: @days, used: @used, weight: @weight(), start_pace, end_pace }
}

// Returns a segment that has the interval's own level throughout.
pub fn Interval.even_segment(self) -> Segment { @segment(even_pace, even_pace) }
