// These tests run the real main on a simulated machine.
import server/scenarios { CommandResult, check_all_or_nothing, read_file, run_command }
import ./command { expect_refusal, failure }
import ./helpers { csv_of, gas_figures }

const steady = "date,reading,kind\n2026-01-30,100,actual\n2026-02-02,130,actual\n"
const steady_days = "date,used\n2026-01-30,10\n2026-01-31,10\n2026-02-01,10\n"

fn with_tool(scene: fn()) {
  scenarios.run(main, autostart: false, files: [("in.csv", steady), ("old.svg", "old")], scene)
}

test "readings come from a file or standard input, and the output is printed or saved"
    with scenarios {
  with_tool(() => {
    expect run_command("in.csv --format days") == CommandResult { stdout: steady_days }
    expect run_command("--format days", input: steady) == CommandResult { stdout: steady_days }
    expect run_command("in.csv --format days -o days.csv") == CommandResult {}
    expect read_file("days.csv") == steady_days
  })
}

test "a spreadsheet's export gives each day's use in whole units" with scenarios {
  input = """
    Kind,Date,Note,Reading
    Actual,2025-03-03,"dog, loose",102
    ,,,
    actual,2025-02-26,,100

    """
  stdout = "date,used\n2025-02-26,0\n2025-02-27,1\n2025-02-28,0\n2025-03-01,1\n2025-03-02,0\n"
  with_tool(() => {
    expect run_command("--format days", input) == CommandResult { stdout }
  })
}

test "bad readings exit with 1, and leave the output file alone" with scenarios {
  with_tool(() => {
    expect run_command("-o old.svg", input: "{steady}2026-03-01,1,maybe\n").exit_code == 1
    expect read_file("old.svg") == "old"
    expect run_command("", input: "") == failure(1, "the first line has no column named date")
  })
}

test "a file that can't be read exits with 2, and one that can't be saved with 3" with scenarios {
  with_tool(() => {
    expect run_command("x") == failure(2, "\"x\": no such file or folder")
    expect run_command("in.csv -o nowhere/out").exit_code == 3
  })
}

test "the readings are never overwritten" with scenarios {
  with_tool(() => {
    expect run_command("in.csv -o ./in.csv") == failure(2, "--out would overwrite the readings")
    expect read_file("in.csv") == steady
  })
}

test "the readings aren't overwritten when they come by standard input" with scenarios {
  with_tool(() => {
    expect run_command("-o in.csv", input: steady)
      == failure(2, "--out would overwrite the readings")
    expect read_file("in.csv") == steady
  })
}

test "whatever fails, the saved file is the old one or the new one" with scenarios {
  with_tool(() => check_all_or_nothing("in.csv -o old.svg"))
}

test "damaged input is charted or refused, and never panics" (position: u8, new_byte: u8?) {
  var input = copy steady.bytes
  at = Int(position) % input.size
  if new_byte is some(byte) { input[at] = byte } else { input.truncate(at) }
  _ = render(input, Options { file: none, out: none }) catch e { expect not e.message.is_empty() }
}

test "every format takes the seasons" with scenarios {
  with_tool(() => {
    days = run_command("in.csv --format days --seasons 1,99999,1,1,1,1,1,1,1,1,1,1")
    expect days
      == CommandResult { stdout: "date,used\n2026-01-30,0\n2026-01-31,0\n2026-02-01,30\n" }
    expect run_command("in.csv --seasons {gas_figures}").stdout
      .contains(gas_figures.replace(",", ", "))
  })
}

test "anything but twelve figures exits with 2, and says what it takes" with scenarios {
  given = each(
    " 170,150,130,80,40,13,13,14,30,80,120",
    " 170,150,130,80,40,13,0,14,30,80,120,160",
    " {gas_figures},1",
    " -{gas_figures}",
    " {gas_figures} --seasons 1",
    " --title x",
    "=",
    "",
  )
  message = "--seasons takes just twelve whole numbers from 1 to 99999, set off by commas"
  with_tool(() => {
    expect run_command("in.csv --format months --seasons{given}")
      == failure(2, "{message} (see --help)")
  })
}

test "a reading of a turn or more exits with 1" with scenarios {
  large = each("10000", "1000000000000", "9".repeat(30))
  (column, cells) = each(("reading", "{large},actual,"), ("new_meter", "9900,replaced,{large}"))
  input = csv_of(["2025-01-01,9810,actual", "2025-02-01,{cells}"])
  with_tool(() => {
    expect run_command("--format months --digits 4", input)
      == failure(1, "line 3: {column} must be a whole number of up to 4 digits")
  })
}

test "every number of digits from 3 to 9 is taken, and leading zeros don't count" with scenarios {
  digits = each(3..=9)
  input = csv_of(["2026-01-30,{"9".repeat(digits)},actual", "2026-02-02,{"0".repeat(30)}29,actual"])
  with_tool(() => {
    expect run_command("--format days --digits {digits}", input).stdout == steady_days
  })
}

test "any other number of digits exits with 2" with scenarios {
  given = each(" 2", " 10", " 0", " -4", " 4.0", " four", " --title x", "=", "")
  input = csv_of(["2025-01-01,10,actual", "2025-02-01,41,actual"])
  with_tool(() => {
    done = run_command("--format months --digits{given}", input)
    expect done.exit_code == 2 and done.stdout == "" and done.stderr.contains("--digits")
  })
}

test "without --digits, a falling reading is refused with a mention of it" with scenarios {
  rows = ["2025-02-01,9810,actual", "2025-03-01,0090,actual"]
  message = "the meter falls from 9810 on 2025-02-01 to 90 on 2025-03-01 (if it was replaced, "
    + "say so with new_meter); a dial that rolled over needs the extra digit, or --digits"
  expect_refusal("", rows, message)
}
