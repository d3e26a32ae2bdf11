// The command: reads meter readings, and prints or saves what it makes of them.
import cli
import io
import system
import ./bills { bills_for }
import ./guarantees { curve_through }
import ./months { months_of }
import ./readings { BadReadings }
import ./tables

type Format = months | days

// Turns meter readings from scattered dates into fair calendar months.
data Options {
  file: cli.File?,  // CSV with the columns date, reading and kind (default: standard input)
  out: cli.File?,  // save to this file instead of printing
  format: Format = :months,  // CSV with a row for each month or day
}

Options is cli.Cli {
  file as "READINGS", out as "-o --out FILE", format as "--format"
}

fn render(input: [u8], options: Options) -> Text {
  text = input.utf8() else fail BadReadings { message: "the readings aren't UTF-8 text" }
  history = readings.parse(text)
  curve = curve_through(history)
  months = months_of(curve, bills_for(history), history[0].day)
  match options.format {
    :months => tables.months_csv(months)
    :days => tables.days_csv(curve)
  }
}

fn would_overwrite_input(options: Options) -> Bool {
  (some(file), some(out)) = (options.file, options.out) else return false
  io.is_same_file(file.path(), out.path())
}

fn report(exit_code: u8, message: Str) -> u8 {
  io.report(exit_code, "monthly-use: {system.unquoted_line(message)}")
}

fn main() -> u8 {
  options = cli.read<Options>("monthly-use") catch e { return cli.report(e) }
  is_clash = would_overwrite_input(options) catch e { return report(2, "{e}") }
  if is_clash { return report(2, "--out would overwrite the readings") }

  input = io.reader_or_stdin(options.file?.path()).read_all() catch e { return report(2, "{e}") }
  output = render(input, options) catch e { return report(1, e.message) }
  io.save_or_print(options.out?.path(), add => add(output)) catch e { return report(3, "{e}") }

  0
}
