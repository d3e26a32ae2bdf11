import time { Date, DayNumber, YearMonth }
import ./curve { Curve }
import ./guarantees { curve_through }
import ./interval { Interval, Weights }
import ./readings { History, Kind, Reading, date_of, parse }
import ./seasons { Figure, Seasons }
import ./segment { Days, Units, Weight }

pub fn day(date: Str) -> DayNumber { (Date.parse(date) else panic("not a date")).day_number() }

// The seasons of a house that's heated by gas.
pub const gas_figures = "170,150,130,80,40,13,13,14,30,80,120,160"

pub fn gas() -> Seasons {
  Seasons.read(gas_figures) else panic("there are twelve figures")
}

// Drawn figures seldom put the lightest month beside the heaviest, so the second choice does.
pub fn any_seasons(figures: [Figure; 12]) -> Seasons {
  var extreme: [Figure; 12] = [1; 12]
  for month, figure in figures {
    if figure % 2 == 0 { extreme[month] = 99_999 }
  }

  each(Seasons.new(figures), Seasons.new(extreme))
}

pub fn measured(pairs: [(Days, Units)]) -> List<Interval> {
  pairs.map(((days, used)) => Interval { days, used })
}

// For a test in which it doesn't matter what the first and last days weigh.
pub fn weighing(total: Weight) -> Weights { Weights { total, first_day: 1, last_day: 1 } }

// A row may leave out its last cell, new_meter.
pub fn csv_of(rows: [Str]) -> Text {
  full_rows = rows.map(row => if row.count(",") == 2 { "{row}," } else { "{row}" })
  "date,reading,kind,new_meter\n{full_rows.join("\n")}\n"
}

pub fn history_of(rows: [Str]) -> History { parse(csv_of(rows)) }

pub fn curve_of(rows: [Str], seasons: Seasons? = none) -> Curve {
  curve_through(history_of(rows), seasons)
}

// The days up to a reading, what was used in them, and the reading's own kind and new meter.
pub data Period { days: Int, used: Int, kind: Kind = :actual, new_meter: Units? = none }

// Returns an actual reading of 0, and then one after each of `count` periods. `period_at` is given
// a period's position and its first day. The last `pending` readings are estimates, which happen to
// be right.
pub fn history_by_periods(
  count: Int,
  period_at: fn(Int, DayNumber) -> Period,
  first_day: DayNumber = 0,
  pending: Int = 0,
) -> History {
  var history: List<Reading> = [Reading { day: first_day, kind: :actual, value: 0 }]
  for at in 0..count {
    period = period_at(at, history[at].day)
    history.push(Reading {
      day: history[at].day + period.days,
      kind: if at >= count - pending { :estimated } else { period.kind },
      value: history[at].opening() + period.used,
      new_meter: period.new_meter,
    })
  }

  history
}

type Wait = Int where 1 <= it <= 100

// One step in a made-up household's life. An estimate is off by `error`. If the visit replaces
// the meter, the new one starts at `new_meter`.
pub data Visit { wait: Wait, used: u16, kind: Kind, error: i16 = 0, new_meter: u32 = 0 }

// A reading, and how much the household had really used by then.
pub data Entry { reading: Reading, truth: Int }

// Plays the visits between a first and a last actual reading.
pub fn live(visits: [Visit]) -> List<Entry> {
  var today = day("2023-12-17"), dial = 500, truth = 0
  var life: List<Entry> = [
    Entry { reading: Reading { day: today, kind: :actual, value: dial }, truth },
  ]
  for visit in visits + [Visit { wait: 30, used: 300, kind: :actual }] {
    today += visit.wait
    dial += visit.used
    truth += visit.used
    value = if visit.kind == :estimated { (dial + visit.error).abs() } else { dial }
    var reading = Reading { day: today, kind: visit.kind, value }
    if visit.kind == :replaced {
      dial = visit.new_meter
      reading.new_meter = dial
    }

    life.push(Entry { reading, truth })
  }

  life
}

pub fn readings_in(life: [Entry]) -> History { life.map(entry => entry.reading) }

pub data WildRow { wait: u8, kind: Kind, value: Units, new_meter: Units? }

// Unlike `live`, this makes huge readings, unread meters and estimates at either end.
pub fn wild_history(rows: [WildRow]) -> History {
  var history = List<Reading>(), today = 0, dial: Units = 0
  for row in rows {
    today += 1 + Int(row.wait)

    // Few histories would get as far as the chart if their actual readings could fall.
    value = if row.kind == :estimated { row.value } else { max(row.value, dial) }
    dial = row.new_meter else if row.kind == :estimated { dial } else { value }
    history.push(Reading { day: today, kind: row.kind, value, new_meter: row.new_meter })
  }

  history
}

// Returns why no curve can be fitted to the rows.
pub fn curve_refusal(rows: [Str]) -> Text {
  _ = curve_of(rows) catch e { return e.message }
  "accepted"
}

pub fn months_in(from: DayNumber, to: DayNumber) -> List<YearMonth> {
  date_of(from).year_month().through(date_of(to - 1).year_month())
}

pub fn use_in(month: YearMonth, curve: Curve) -> Int {
  curve.use_between(month.first_day().day_number(), month.last_day().day_number() + 1)
}
