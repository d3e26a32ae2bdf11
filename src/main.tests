// These tests run the real main on a simulated machine.
import server/scenarios { CommandResult, check_all_or_nothing, read_file, run_command }

const steady = "date,reading,kind\n2026-01-30,100,actual\n2026-02-02,130,actual\n"
const steady_days = "date,used\n2026-01-30,10\n2026-01-31,10\n2026-02-01,10\n"

fn with_tool(scene: fn()) {
  scenarios.run(main, autostart: false, files: [("in.csv", steady), ("old.svg", "old")], scene)
}

fn failure(exit_code: u8, message: Str) -> CommandResult {
  CommandResult { exit_code, stderr: "monthly-use: {message}\n" }
}

test "readings come from a file or standard input, and the output is printed or saved"
    with scenarios {
  with_tool(() => {
    expect run_command("in.csv --format days") == CommandResult { stdout: steady_days }
    expect run_command("--format days", input: steady) == CommandResult { stdout: steady_days }
    expect run_command("in.csv --format days -o days.csv") == CommandResult {}
    expect read_file("days.csv") == steady_days
  })
}

test "the table of months leaves unknown use blank" with scenarios {
  with_tool(() => {
    expect run_command("--format months", input: "{steady}2025-12-20,5,estimated\n").stdout == """
      month,used,billed,bills,days_covered,days_not_measured
      2025-12,,0,0,0,0
      2026-01,20,95,1,2,0
      2026-02,10,30,1,1,0

      """
  })
}

test "bad readings exit with 1, and leave the output file alone" with scenarios {
  with_tool(() => {
    expect run_command("-o old.svg", input: "{steady}2026-03-01,1,maybe\n").exit_code == 1
    expect read_file("old.svg") == "old"
    expect run_command("", input: "") == failure(1, "the first line has no column named date")
  })
}

test "a file that can't be read exits with 2, and one that can't be saved with 3" with scenarios {
  with_tool(() => {
    expect run_command("x") == failure(2, "\"x\": no such file or folder")
    expect run_command("in.csv -o nowhere/out").exit_code == 3
  })
}

test "the readings are never overwritten" with scenarios {
  with_tool(() => {
    expect run_command("in.csv -o ./in.csv") == failure(2, "--out would overwrite the readings")
    expect read_file("in.csv") == steady
  })
}

test "the readings aren't overwritten when they come by standard input" with scenarios {
  with_tool(() => {
    expect run_command("-o in.csv", input: steady)
      == failure(2, "--out would overwrite the readings")
    expect read_file("in.csv") == steady
  })
}

test "whatever fails, the saved file is the old one or the new one" with scenarios {
  with_tool(() => check_all_or_nothing("in.csv -o old.svg"))
}

test "damaged input is charted or refused, and never panics" (position: u8, new_byte: u8?) {
  var input = copy steady.bytes
  at = Int(position) % input.size
  if new_byte is some(byte) { input[at] = byte } else { input.truncate(at) }
  _ = render(input, Options { file: none, out: none }) catch e { expect not e.message.is_empty() }
}

test "an estimate past the dial's rollover is refused" with scenarios {
  input = """
    date,reading,kind,new_meter
    2026-01-01,99600,actual,
    2026-02-01,99900,actual,
    2026-03-01,250,estimated,
    """
  message = "the estimate of 250 on 2026-03-01 is under half the 99900 that was read on "
    + "2026-02-01 (a dial that rolled over needs the extra digit)"
  with_tool(() => {
    expect run_command("--format {each("svg", "months", "days")}", input) == failure(1, message)
  })
}
