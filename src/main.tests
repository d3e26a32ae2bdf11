// These tests run the real main on a simulated machine.
import server/scenarios { CommandResult, check_all_or_nothing, read_file, run_command }
import ./command { expect_months, expect_refusal, failure }
import ./helpers { csv_of, gas_figures }

const steady = "date,reading,kind\n2026-01-30,100,actual\n2026-02-02,130,actual\n"
const steady_days = "date,used\n2026-01-30,10\n2026-01-31,10\n2026-02-01,10\n"

fn with_tool(scene: fn()) {
  scenarios.run(main, autostart: false, files: [("in.csv", steady), ("old.svg", "old")], scene)
}

test "readings come from a file or standard input, and the output is printed or saved"
    with scenarios {
  with_tool(() => {
    expect run_command("in.csv --format days") == CommandResult { stdout: steady_days }
    expect run_command("--format days", input: steady) == CommandResult { stdout: steady_days }
    expect run_command("in.csv --format days -o days.csv") == CommandResult {}
    expect read_file("days.csv") == steady_days
  })
}

test "the table of months leaves unknown use blank" with scenarios {
  expect_months(
    "",
    ["2026-01-30,100,actual", "2026-02-02,130,actual", "2025-12-20,5,estimated"],
    ["2025-12,,0,0,0,0", "2026-01,20,95,1,2,0", "2026-02,10,30,1,1,0"],
  )
}

test "bad readings exit with 1, and leave the output file alone" with scenarios {
  with_tool(() => {
    expect run_command("-o old.svg", input: "{steady}2026-03-01,1,maybe\n").exit_code == 1
    expect read_file("old.svg") == "old"
    expect run_command("", input: "") == failure(1, "the first line has no column named date")
  })
}

test "a file that can't be read exits with 2, and one that can't be saved with 3" with scenarios {
  with_tool(() => {
    expect run_command("x") == failure(2, "\"x\": no such file or folder")
    expect run_command("in.csv -o nowhere/out").exit_code == 3
  })
}

test "the readings are never overwritten" with scenarios {
  with_tool(() => {
    expect run_command("in.csv -o ./in.csv") == failure(2, "--out would overwrite the readings")
    expect read_file("in.csv") == steady
  })
}

test "the readings aren't overwritten when they come by standard input" with scenarios {
  with_tool(() => {
    expect run_command("-o in.csv", input: steady)
      == failure(2, "--out would overwrite the readings")
    expect read_file("in.csv") == steady
  })
}

test "whatever fails, the saved file is the old one or the new one" with scenarios {
  with_tool(() => check_all_or_nothing("in.csv -o old.svg"))
}

test "damaged input is charted or refused, and never panics" (position: u8, new_byte: u8?) {
  var input = copy steady.bytes
  at = Int(position) % input.size
  if new_byte is some(byte) { input[at] = byte } else { input.truncate(at) }
  _ = render(input, Options { file: none, out: none }) catch e { expect not e.message.is_empty() }
}

test "a very low estimate is refused, with a mention of --digits" with scenarios {
  rows = ["2026-01-01,99600,actual", "2026-02-01,99900,actual", "2026-03-01,250,estimated"]
  message = "the estimate of 250 on 2026-03-01 is under half the 99900 that was read on "
    + "2026-02-01; a dial that rolled over needs the extra digit, or --digits"
  expect_refusal("--format {each("svg", "months", "days")}", rows, message)
}

test "a yearly reading is shared out by the seasons" with scenarios {
  expect_months(
    "--seasons {gas_figures}",
    [
      "2025-01-01,0,actual",
      "2026-01-01,10000,actual",
    ],
    [
      "2025-01,1700,0,0,31,0",
      "2025-02,1500,0,0,28,0",
      "2025-03,1300,0,0,31,0",
      "2025-04,800,0,0,30,0",
      "2025-05,400,0,0,31,0",
      "2025-06,130,0,0,30,0",
      "2025-07,130,0,0,31,0",
      "2025-08,140,0,0,31,0",
      "2025-09,300,0,0,30,0",
      "2025-10,800,0,0,31,0",
      "2025-11,1200,0,0,30,0",
      "2025-12,1600,10000,1,31,0",
    ],
  )
}

test "the seasons go on through estimates, a replacement and a leap February" with scenarios {
  expect_months(
    "--seasons {gas_figures}",
    [
      "2023-07-01,5000,actual",
      "2023-10-01,12000,estimated",
      "2024-01-01,19000,estimated",
      "2024-03-01,25786,replaced,7",
      "2024-07-01,7371,actual",
    ],
    [
      "2023-07,364,0,0,31,0",
      "2023-08,392,0,0,31,0",
      "2023-09,840,7000,1,30,0",
      "2023-10,2240,0,0,31,0",
      "2023-11,3360,0,0,30,0",
      "2023-12,4480,7000,1,31,0",
      "2024-01,4760,0,0,31,0",
      "2024-02,4350,0,0,29,0",
      "2024-03,3640,0,0,31,0",
      "2024-04,2240,0,0,30,0",
      "2024-05,1120,0,0,31,0",
      "2024-06,364,14150,1,30,0",
    ],
  )
}

test "a winter that went unread is filled in by the season" with scenarios {
  expect_months(
    "--seasons {gas_figures}",
    [
      "2025-06-01,1000,actual",
      "2025-10-01,1700,actual",
      "2026-01-01,2200,estimated",
      "2026-04-01,2700,estimated,0",
      "2026-09-01,1600,actual",
    ],
    [
      "2025-06,130,0,0,30,0",
      "2025-07,130,0,0,31,0",
      "2025-08,140,0,0,31,0",
      "2025-09,300,700,1,30,0",
      "2025-10,800,0,0,31,31",
      "2025-11,1200,0,0,30,30",
      "2025-12,1600,500,1,31,31",
      "2026-01,1700,0,0,31,31",
      "2026-02,1500,0,0,28,28",
      "2026-03,1300,500,1,31,31",
      "2026-04,800,0,0,30,0",
      "2026-05,400,0,0,31,0",
      "2026-06,130,0,0,30,0",
      "2026-07,130,0,0,31,0",
      "2026-08,140,1600,1,31,0",
    ],
  )
}

test "an unread meter is filled in from intervals that weigh as much on each side" with scenarios {
  expect_months(
    "--seasons {gas_figures}",
    [
      "2025-08-01,0,actual",
      "2025-09-01,210,actual",
      "2025-10-01,630,actual",
      "2025-11-01,1590,actual",
      "2026-01-01,3000,estimated,0",
      "2026-02-01,1870,actual",
      "2026-03-01,3520,actual",
      "2026-04-01,6120,actual",
    ],
    [
      "2025-08,210,210,1,31,0",
      "2025-09,420,420,1,30,0",
      "2025-10,960,960,1,31,0",
      "2025-11,1381,0,0,30,30",
      "2025-12,1841,1410,1,31,31",
      "2026-01,1870,1870,1,31,0",
      "2026-02,1650,1650,1,28,0",
      "2026-03,2600,2600,1,31,0",
    ],
  )
}

test "an interval at an odd level has no say in the months around it" with scenarios {
  expect_months(
    "--seasons {gas_figures}",
    [
      "2025-01-01,0,actual",
      "2025-07-01,5830,actual",
      "2025-08-01,6480,actual",
      "2026-01-01,10520,actual",
    ],
    [
      "2025-01,1700,0,0,31,0",
      "2025-02,1500,0,0,28,0",
      "2025-03,1300,0,0,31,0",
      "2025-04,800,0,0,30,0",
      "2025-05,400,0,0,31,0",
      "2025-06,130,5830,1,30,0",
      "2025-07,650,650,1,31,0",
      "2025-08,140,0,0,31,0",
      "2025-09,300,0,0,30,0",
      "2025-10,800,0,0,31,0",
      "2025-11,1200,0,0,30,0",
      "2025-12,1600,4040,1,31,0",
    ],
  )
}

test "a pending estimate follows the seasons" with scenarios {
  expect_months(
    "--seasons {gas_figures}",
    [
      "2025-01-01,0,actual",
      "2025-07-01,5830,actual",
      "2026-01-01,10000,estimated",
    ],
    [
      "2025-01,1700,0,0,31,0",
      "2025-02,1500,0,0,28,0",
      "2025-03,1300,0,0,31,0",
      "2025-04,800,0,0,30,0",
      "2025-05,400,0,0,31,0",
      "2025-06,130,5830,1,30,0",
      "2025-07,130,0,0,31,31",
      "2025-08,140,0,0,31,31",
      "2025-09,300,0,0,30,30",
      "2025-10,800,0,0,31,31",
      "2025-11,1200,0,0,30,30",
      "2025-12,1600,4170,1,31,31",
    ],
  )
}

test "every format takes the seasons" with scenarios {
  with_tool(() => {
    days = run_command("in.csv --format days --seasons 1,99999,1,1,1,1,1,1,1,1,1,1")
    expect days
      == CommandResult { stdout: "date,used\n2026-01-30,0\n2026-01-31,0\n2026-02-01,30\n" }
    expect run_command("in.csv --seasons {gas_figures}").stdout
      .contains(gas_figures.replace(",", ", "))
  })
}

test "anything but twelve figures exits with 2, and says what it takes" with scenarios {
  given = each(
    " 170,150,130,80,40,13,13,14,30,80,120",
    " 170,150,130,80,40,13,0,14,30,80,120,160",
    " {gas_figures},1",
    " -{gas_figures}",
    " {gas_figures} --seasons 1",
    " --title x",
    "=",
    "",
  )
  message = "--seasons takes just twelve whole numbers from 1 to 99999, set off by commas"
  with_tool(() => {
    expect run_command("in.csv --format months --seasons{given}")
      == failure(2, "{message} (see --help)")
  })
}

test "a dial rolls over" with scenarios {
  expect_months(
    "--digits 4",
    [
      "2025-01-01,9500,actual",
      "2025-02-01,9810,actual",
      "2025-03-01,0090,actual",
      "2025-04-01,0400,actual",
    ],
    [
      "2025-01,310,310,1,31,0",
      "2025-02,280,280,1,28,0",
      "2025-03,310,310,1,31,0",
    ],
  )
}

test "an estimate rolls over" with scenarios {
  expect_months(
    "--digits 4",
    [
      "2025-01-01,9500,actual",
      "2025-02-01,9750,estimated",
      "2025-03-01,0020,estimated",
      "2025-04-01,0400,actual",
    ],
    [
      "2025-01,310,250,1,31,0",
      "2025-02,280,270,1,28,0",
      "2025-03,310,380,1,31,0",
    ],
  )
}

test "a pending estimate rolls over with seasons" with scenarios {
  expect_months(
    "--digits 4 --seasons {gas_figures}",
    [
      "2025-01-01,6000,actual",
      "2025-04-01,9600,actual",
      "2025-06-01,0560,estimated",
    ],
    [
      "2025-01,1360,0,0,31,0",
      "2025-02,1200,0,0,28,0",
      "2025-03,1040,3600,1,31,0",
      "2025-04,640,0,0,30,30",
      "2025-05,320,960,1,31,31",
    ],
  )
}

test "a new meter rolls over from its own first reading" with scenarios {
  expect_months(
    "--digits 3",
    [
      "2025-01-01,800,actual",
      "2025-01-21,000,replaced,950",
      "2025-02-01,060,actual",
      "2025-03-01,340,actual",
      "2025-04-01,650,actual",
      "2025-05-01,950,actual",
      "2025-06-01,260,actual",
    ],
    [
      "2025-01,310,310,1,31,0",
      "2025-02,280,280,1,28,0",
      "2025-03,310,310,1,31,0",
      "2025-04,300,300,1,30,0",
      "2025-05,310,310,1,31,0",
    ],
  )
}

test "a rollover may be just under half a turn" with scenarios {
  expect_months(
    "--digits 4",
    [
      "2025-01-01,1000,actual",
      "2025-02-01,7000,actual",
      "2025-03-01,1999,actual",
    ],
    [
      "2025-01,6000,6000,1,31,0",
      "2025-02,4999,4999,1,28,0",
    ],
  )
}

test "a fall of just half a turn isn't a rollover" with scenarios {
  rows = ["2025-01-01,1000,actual", "2025-02-01,7000,actual", "2025-03-01,2000,actual"]
  message = "the meter falls from 7000 on 2025-02-01 to 2000 on 2025-03-01 "
    + "(if it was replaced, say so with new_meter)"
  expect_refusal("--format months --digits 4", rows, message)
}

test "a reading of a turn or more exits with 1" with scenarios {
  large = each("10000", "1000000000000", "9".repeat(30))
  (column, cells) = each(("reading", "{large},actual,"), ("new_meter", "9900,replaced,{large}"))
  input = csv_of(["2025-01-01,9810,actual", "2025-02-01,{cells}"])
  with_tool(() => {
    expect run_command("--format months --digits 4", input)
      == failure(1, "line 3: {column} must be a whole number of up to 4 digits")
  })
}

test "every number of digits from 3 to 9 is taken, and leading zeros don't count" with scenarios {
  digits = each(3..=9)
  input = csv_of(["2026-01-30,{"9".repeat(digits)},actual", "2026-02-02,{"0".repeat(30)}29,actual"])
  with_tool(() => {
    expect run_command("--format days --digits {digits}", input).stdout == steady_days
  })
}

test "any other number of digits exits with 2" with scenarios {
  given = each(" 2", " 10", " 0", " -4", " 4.0", " four", " --title x", "=", "")
  input = csv_of(["2025-01-01,10,actual", "2025-02-01,41,actual"])
  with_tool(() => {
    done = run_command("--format months --digits{given}", input)
    expect done.exit_code == 2 and done.stdout == "" and done.stderr.contains("--digits")
  })
}

test "without --digits, a falling reading is refused with a mention of it" with scenarios {
  rows = ["2025-02-01,9810,actual", "2025-03-01,0090,actual"]
  message = "the meter falls from 9810 on 2025-02-01 to 90 on 2025-03-01 (if it was replaced, "
    + "say so with new_meter); a dial that rolled over needs the extra digit, or --digits"
  expect_refusal("", rows, message)
}

test "a low estimate that's no rollover is still refused" with scenarios {
  rows = ["2025-02-01,4000,actual", "2025-03-01,0100,estimated"]
  message = "the estimate of 100 on 2025-03-01 is under half the 4000 that was read on 2025-02-01"
  expect_refusal("--digits 4", rows, message)
}

test "a low estimate is judged with its turns added" with scenarios {
  expect_months(
    "--digits 4",
    ["2025-01-01,9900,actual", "2025-02-01,3000,actual", "2025-03-01,0100,estimated"],
    ["2025-01,3100,3100,1,31,0", "2025-02,0,-2900,1,28,28"],
  )
}

test "a pending estimate just short of the top is a small step back" with scenarios {
  expect_months(
    "--digits 4",
    [
      "2025-01-01,9500,actual",
      "2025-02-01,9800,actual",
      "2025-03-01,0050,actual",
      "2025-04-01,9990,estimated",
    ],
    ["2025-01,300,300,1,31,0", "2025-02,250,250,1,28,0", "2025-03,0,-60,1,31,31"],
  )
}

test "the first actual reading may step back past the top from an estimate" with scenarios {
  expect_months(
    "--digits 4",
    [
      "2025-01-01,9900,estimated",
      "2025-02-01,0020,estimated",
      "2025-03-01,9990,actual",
      "2025-04-01,0100,actual",
    ],
    ["2025-01,,120,1,0,0", "2025-02,,-30,1,0,0", "2025-03,110,110,1,31,0"],
  )
}

test "a step back past the top needs no earlier rollover in the file" with scenarios {
  expect_months(
    "--digits 4",
    ["2025-01-01,0020,estimated", "2025-02-01,9990,actual", "2025-03-01,0300,actual"],
    ["2025-01,,-30,1,0,0", "2025-02,310,310,1,28,0"],
  )
}

test "an estimate that steps back too far is refused, with the numbers in the file" with scenarios {
  rows = ["2025-01-01,0050,actual", "2025-02-01,9990,estimated", "2025-03-01,5024,estimated"]
  message = "the estimate of 5024 on 2025-03-01 is under half the 50 that was read on 2025-01-01, "
    + "with their turns added"
  expect_refusal("--digits 4", rows, message)
}

test "a whole turn between actual readings is refused if the rows show it" with scenarios {
  rows = [
    "2025-01-01,1000,actual",
    "2025-04-01,4000,estimated",
    "2025-07-01,7000,estimated",
    "2025-10-01,9900,estimated",
    "2026-01-01,3000,actual",
  ]
  message = "the readings from 2025-01-01 to 2026-01-01 go round a whole turn or more, which "
    + "--digits can't count: leave that option out, and write the extra digit yourself"
  expect_refusal("--format {each("svg", "months", "days")} --digits 4", rows, message)
}

test "after a rollover, a rise of over half a turn stays a rise" with scenarios {
  expect_months(
    "--digits 4",
    [
      "2025-01-01,7350,actual",
      "2025-02-01,2000,actual",
      "2025-03-01,8000,estimated",
      "2025-04-01,0850,actual",
    ],
    ["2025-01,4650,4650,1,31,0", "2025-02,4200,6000,1,28,0", "2025-03,4650,2850,1,31,0"],
  )
}

test "a turn too many comes off the largest rise" with scenarios {
  expect_months(
    "--digits 4",
    [
      "2025-01-01,8396,actual",
      "2025-02-01,1000,actual",
      "2025-03-01,7000,estimated",
      "2025-04-01,1500,estimated",
      "2025-05-01,8476,actual",
    ],
    [
      "2025-01,2604,2604,1,31,0",
      "2025-02,2352,6000,1,28,0",
      "2025-03,2604,4500,1,31,0",
      "2025-04,2520,-3024,1,30,0",
    ],
  )
}

test "a meter that's replaced during a leak leaves the other months alone" with scenarios {
  expect_months(
    "",
    [
      "2025-01-01,0,actual",
      "2025-04-01,900,actual",
      "2025-04-16,1650,replaced,0",
      "2025-05-01,750,actual",
      "2025-08-01,1670,actual",
    ],
    [
      "2025-01,310,0,0,31,0",
      "2025-02,280,0,0,28,0",
      "2025-03,310,900,1,31,0",
      "2025-04,1500,1500,1,30,0",
      "2025-05,310,0,0,31,0",
      "2025-06,300,0,0,30,0",
      "2025-07,310,920,1,31,0",
    ],
  )
}

test "readings in the middle of a holiday leave the other months alone" with scenarios {
  expect_months(
    "",
    [
      "2025-01-01,0,actual",
      "2025-04-01,900,actual",
      "2025-04-16,915,actual",
      "2025-04-26,925,actual",
      "2025-05-06,935,actual",
      "2025-08-01,1805,actual",
    ],
    [
      "2025-01,310,0,0,31,0",
      "2025-02,280,0,0,28,0",
      "2025-03,310,900,1,31,0",
      "2025-04,30,25,2,30,0",
      "2025-05,265,10,1,31,0",
      "2025-06,300,0,0,30,0",
      "2025-07,310,870,1,31,0",
    ],
  )
}

test "with seasons, a summer with no use leaves the other months alone" with scenarios {
  expect_months(
    "--seasons 1700,1500,1300,800,400,1,1,1,300,800,1200,1600",
    [
      "2025-03-01,0,actual",
      "2025-06-01,2500,actual",
      "2025-09-01,2500,actual",
      "2026-06-01,12100,actual",
    ],
    [
      "2025-03,1300,0,0,31,0",
      "2025-04,800,0,0,30,0",
      "2025-05,400,2500,1,31,0",
      "2025-06,0,0,0,30,0",
      "2025-07,0,0,0,31,0",
      "2025-08,0,0,1,31,0",
      "2025-09,300,0,0,30,0",
      "2025-10,800,0,0,31,0",
      "2025-11,1200,0,0,30,0",
      "2025-12,1600,0,0,31,0",
      "2026-01,1700,0,0,31,0",
      "2026-02,1500,0,0,28,0",
      "2026-03,1300,0,0,31,0",
      "2026-04,800,0,0,30,0",
      "2026-05,400,9600,1,31,0",
    ],
  )
}
