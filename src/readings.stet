// Reads the CSV file of meter readings.
import csv
import time { Date, DayNumber }
import ./segment { Units, max_units }

// `replaced` is an actual reading of a meter that was taken out between two bills.
pub type Kind = actual | estimated | replaced

// A reading counts as taken at the start of its day. If the meter was replaced on that day, `value`
// is the old one's last reading and `new_meter` is the new one's first.
pub data Reading { day: DayNumber, kind: Kind, value: Units, new_meter: Units? = none }

// Returns the value that the use after this reading is counted from.
pub fn Reading.opening(self) -> Units { @new_meter else @value }

// Readings in date order, with at most one for each day.
pub type History = List<Reading> where every at in 1..it.size { it[at - 1].day < it[at].day }

// How many digits the dials have, if they may roll over.
pub type Digits = Int where 3 <= it <= 9

// Returns the units that take a dial once round.
pub fn turn_of(digits: Digits) -> Int { 10.pow(digits) }

// Why the readings can't be charted, in words for the user. `may_be_rollover` is set if a reading
// was too low.
pub data BadReadings { message: Text, may_be_rollover: Bool = false }

pub fn date_of(day: DayNumber) -> Date { Date.from_day_number(day) }

const required_columns = ["date", "reading", "kind"]
const optional_columns = ["new_meter", "note"]

pub fn parse(text: Str, digits: Digits? = none) -> History {
  var readings = parse_rows(text, digits) catch csv.ParseError(e) {
    fail BadReadings { message: "line {e.line}: {e.kind.message()}" }
  }

  readings.sort_by(reading => reading.day)
  for at in 1..readings.size {
    if readings[at - 1].day == readings[at].day {
      fail BadReadings { message: "there are two readings for {date_of(readings[at].day)}" }
    }
  }

  readings
}

fn parse_rows(text: Str, digits: Digits?) -> List<Reading> {
  var rows = csv.named_reader(text, ','), readings = List<Reading>()
  rows.rename_columns(name => name.trim().lower_ascii())
  check_columns(rows.names)
  while rows.next() {
    // Spreadsheets save an empty row as a line of commas.
    if rows.row.all(cell => cell.is_blank()) { continue }
    reading = parse_row(rows, digits) catch e {
      fail BadReadings { message: "line {rows.line}: {e.message}" }
    }

    readings.push(reading)
  }

  readings
}

fn check_columns(names: [Text]) {
  for column in required_columns {
    if not names.any(name => name == column) {
      fail BadReadings { message: "the first line has no column named {column}" }
    }
  }

  // A column that's ignored might be the one that says that the meter was replaced.
  for name in names {
    if not required_columns.has(name) and not optional_columns.has(name) {
      known = "{required_columns.join(", ")}, {optional_columns.join(", ")}"
      fail BadReadings { message: "the column '{name}' isn't one of {known}" }
    }
  }
}

fn parse_row(rows: csv.Reader, digits: Digits?) -> Reading {
  if hides_a_reading(rows.get("note") else "") {
    fail BadReadings { message: "a quote in the note runs on into another reading" }
  }

  date = Date.parse(cell(rows, "date"))
    else fail BadReadings { message: "the date must be a real one, written like 2026-03-31" }
  kind = Kind.from_name(cell(rows, "kind").lower_ascii())
    else fail BadReadings { message: "the kind must be actual, estimated or replaced" }
  value = parse_units(rows, "reading", digits)
  if not cell(rows, "new_meter").is_empty() {
    return Reading {
      day: date.day_number(),
      kind,
      value,
      new_meter: parse_units(rows, "new_meter", digits),
    }
  }

  // A reconditioned meter doesn't start at 0, so a guess could make a spike.
  if kind == :replaced {
    fail BadReadings { message: "a replaced meter needs the new one's first reading in new_meter" }
  }

  Reading { day: date.day_number(), kind, value }
}

const cell_ends = ascii_set(",\n")

// To CSV, two stray quotes such as ditto marks make one note of all that's between them.
fn hides_a_reading(note: Str) -> Bool {
  note.has('\n')
    and note.split_in(cell_ends).any(part => Date.parse(part.trim()) is not none)
    and note.split_in(cell_ends).any(part => Kind.from_name(part.trim().lower_ascii()) is not none)
}

fn parse_units(rows: csv.Reader, column: Str, digits: Digits?) -> Units {
  if cell(rows, column).parse_digits(10) is some(number) and Units.of(number) is some(units) {
    given = digits else return units
    if units < turn_of(given) { return units }
  }

  if digits is some(given) {
    fail BadReadings { message: "{column} must be a whole number of up to {given} digits" }
  }

  fail BadReadings { message: "{column} must be a whole number from 0 to {max_units}" }
}

// An optional column that's left out reads as blank.
fn cell(rows: csv.Reader, column: Str) -> Str { (rows.get(column) else "").trim() }
