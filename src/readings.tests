fn refusal(text: Str) -> Text {
  _ = parse(text) catch e { return e.message }
  "accepted"
}

fn row_refusal(row: Str) -> Text { refusal("date,reading,kind\n{row}\n") }

test "readings are put in date order" {
  expect parse("date,reading,kind\n1970-02-01,150,estimated\n1970-01-02,00100,actual\n") == [
    Reading { day: 1, kind: :actual, value: 100 },
    Reading { day: 31, kind: :estimated, value: 150 },
  ]
}

test "a spreadsheet's export is read" {
  text = "\u{feff}Kind, Date ,Note,Reading\r\nActual, 1970-01-01 ,\"dog, loose\", 7\r\n,,,\r\n\r\n"
  expect parse(text) == [Reading { day: 0, kind: :actual, value: 7 }]
}

test "a bad cell is refused with its line" {
  expect row_refusal("{each("2026-02-30", "31/01/2026", "")},1,actual")
    == "line 2: the date must be a real one, written like 2026-03-31"
  expect row_refusal("2026-01-01,{each("-1", "1.5", "", "1000000000000")},actual")
    == "line 2: reading must be a whole number from 0 to 999999999999"
  expect row_refusal("2026-01-01,1,guess")
    == "line 2: the kind must be actual, estimated or replaced"
  expect row_refusal("2026-01-01,1").starts_with("line 2: ")
  expect row_refusal("9999-12-31,999999999999,actual") == "accepted"
}

test "two readings for one day are refused" {
  expect row_refusal("2026-01-01,1,actual\n2026-02-01,5,actual\n2026-01-01,2,estimated")
    == "there are two readings for 2026-01-01"
}

test "a missing or unknown column is refused" {
  expect refusal("") == "the first line has no column named date"
  expect refusal("date,reading\n") == "the first line has no column named kind"
  expect refusal("date,reading,kind,serial\n").starts_with("the column 'serial' isn't one of date")
}

test "a replacement has both meters' readings" {
  expect parse("date,reading,kind,new_meter\n1970-01-01,900,replaced,5")
    == [Reading { day: 0, kind: :replaced, value: 900, new_meter: 5 }]
  expect row_refusal("2026-01-01,900,replaced")
    == "line 2: a replaced meter needs the new one's first reading in new_meter"
}

test "ditto marks in the notes don't swallow a reading" {
  expect refusal("""
    date,reading,kind,note
    2026-01-01,0,actual,read by the tenant
    2026-02-01,50,actual,"
    2026-03-01,600,actual,"
    2026-04-01,700,actual,
    """)
    == "line 3: a quote in the note runs on into another reading"
}

table Jotting | cell: Str                     | is_good_csv: Bool {
  blank       | ""                            | true
  two_lines   | "\"back on\n2026-05-01\""     | true
  like_a_row  | "\"2026-05-01,12,estimated\"" | true
  ditto       | "\""                          | false
  unclosed    | "\"dog"                       | false
  inches      | "pipe is 6\""                 | false
}

test "whatever the notes say, every row is read or the file is refused" {
  jottings = [each(Jotting.all), each(Jotting.all), each(Jotting.all)]
  (column, line_end) = (each(0..=3), each("\n", "\r\n"))
  var header: List<Text> = ["date", "reading", "kind"]
  header.insert(column, "note")
  var text = header.join(","), expected = List<Reading>()
  for at, jotting in jottings {
    var cells: List<Text> = ["{date_of(at)}", "{10 * at}", " Actual"]
    cells.insert(column, jotting.cell)
    text.add("{line_end}{cells.join(",")}")
    expected.push(Reading { day: at, kind: :actual, value: 10 * at })
  }

  readings = parse(text) catch _ {
    expect jottings.any(jotting => not jotting.is_good_csv)
    return
  }

  expect readings == expected
}
