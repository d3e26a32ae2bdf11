// The command: reads meter readings, and prints or saves what it makes of them.
import cli
import io
import system
import ./guarantees { curve_through }
import ./readings { BadReadings }
import ./tables

// Turns meter readings from scattered dates into fair calendar months.
data Options {
  file: cli.File?,  // CSV with the columns date, reading and kind (default: standard input)
  out: cli.File?,   // save to this file instead of printing
}

Options is cli.Cli { file as "READINGS", out as "-o --out FILE" }

fn render(input: [u8]) -> Text {
  text = input.utf8() else fail BadReadings { message: "the readings aren't UTF-8 text" }
  tables.days_csv(curve_through(readings.parse(text)))
}

fn would_overwrite_input(options: Options) -> Bool {
  (some(file), some(out)) = (options.file, options.out) else return false
  io.is_same_file(file.path(), out.path())
}

fn report(exit_code: u8, message: Str) -> u8 {
  io.report(exit_code, "monthly-use: {system.unquoted_line(message)}")
}

fn main() -> u8 {
  options = cli.read<Options>("monthly-use") catch e { return cli.report(e) }
  is_clash = would_overwrite_input(options) catch e { return report(2, "{e}") }
  if is_clash { return report(2, "--out would overwrite the readings") }

  input = io.reader_or_stdin(options.file?.path()).read_all() catch e { return report(2, "{e}") }
  output = render(input) catch e { return report(1, e.message) }
  io.save_or_print(options.out?.path(), add => add(output)) catch e { return report(3, "{e}") }

  0
}
