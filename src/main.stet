// The command: reads meter readings, and prints or saves what it makes of them.
import cli
import io
import system
import ./chart
import ./readings { BadReadings, Digits }
import ./report { Report }
import ./seasons { Seasons }
import ./tables

type Format = svg | months | days

// Turns meter readings from scattered dates into fair calendar months.
data Options {
  file: cli.File?,              // CSV with the columns date, reading, kind and perhaps new_meter
  out: cli.File?,               // save to this file instead of printing
  format: Format = :svg,        // the chart, or CSV with a row for each month or day
  title: Text = "Monthly use",  // the chart's title
  unit: Text = "kWh",           // what the meter counts
  seasons: Seasons? = none,     // twelve figures, set off by commas: each month's typical use
  digits: Digits? = none,       // how many digits the dials have, if they roll over
}

Options is cli.Cli {
  file as "READINGS",
  out as "-o --out FILE",
  format as "--format",
  seasons as "--seasons FIGURES",
  digits as "--digits N"
}

fn render(input: [u8], options: Options) -> Text {
  // The output comes from a Report, with all its claims, of just the readings that were given.
  claim if succeeds {
    input.utf8() is some(text)
      and result == present(
        Report.new(readings.parse(text, options.digits), options.seasons, options.digits),
        options,
      )
  }

  text = input.utf8() else fail BadReadings { message: "the readings aren't UTF-8 text" }
  present(
    Report.new(readings.parse(text, options.digits), options.seasons, options.digits),
    options,
  )
}

fn present(report: Report, options: Options) -> Text {
  match options.format {
    :svg => chart.draw(report, options.title, options.unit)
    :months => tables.months_csv(report.months)
    :days => tables.days_csv(report.curve)
  }
}

fn would_overwrite_input(options: Options, input: [u8]) -> Bool {
  out = options.out?.path() else return false
  if options.file is some(file) and io.is_same_file(file.path(), out) { return true }

  // Standard input or a pipe doesn't say which file it came from, so this goes by the contents.
  stat = io.stat(out) else return false
  stat.kind == :file and stat.size == input.size and io.read(out) == input
}

// Whatever is wrong with --seasons, even a missing value, the user is told what it takes.
fn reworded(take problem: cli.Error) -> cli.Error {
  if "{problem.name}" != "--seasons" { return problem }
  cli.invalid(
    "monthly-use",
    "--seasons takes just twelve whole numbers from 1 to 99999, set off by commas",
  )
}

fn with_advice(problem: BadReadings, options: Options) -> Text {
  if not problem.may_be_rollover or options.digits is not none { return problem.message }
  "{problem.message}; a dial that rolled over needs the extra digit, or --digits"
}

fn complain(exit_code: u8, message: Str) -> u8 {
  io.report(exit_code, "monthly-use: {system.unquoted_line(message)}")
}

fn main() -> u8 {
  // It renders what it read, once, and without --out it prints just that.
  claim before render(given, _) {
    any io.Reader.read_all returned input { given == input }
  }

  claim render.calls.size <= 1
  claim before io.save_or_print(_, _) { render returned _ }
  claim if result == 0 {
    any cli.read<Options>(_, _, _, _, _) returned chosen { chosen.out is not none }
      or any render returned text { io.printed() == text.bytes }
  }

  options = cli.read<Options>("monthly-use") catch e { return cli.report(reworded(e)) }
  input = io.reader_or_stdin(options.file?.path()).read_all() catch e { return complain(2, "{e}") }
  output = render(input, options) catch e { return complain(1, with_advice(e, options)) }

  is_clash = would_overwrite_input(options, input) catch e { return complain(3, "{e}") }
  if is_clash { return complain(2, "--out would overwrite the readings") }
  io.save_or_print(options.out?.path(), add => add(output)) catch e { return complain(3, "{e}") }

  0
}
