import ./helpers { day }
import ./readings { Kind }

// Each row is a reading, then "e" if it's an estimate, then "/" and any new meter's first reading.
// They're a day apart, from 1 January 2026.
fn rows_of(rows: Str) -> History {
  var history = List<Reading>()
  for row in rows.words() {
    (reading, new_meter) = row.cut('/')
    history.push(Reading {
      day: day("2026-01-01") + history.size,
      kind: if reading.ends_with("e") { Kind.estimated } else { Kind.actual },
      value: number(reading.trim_suffix("e")),
      new_meter: new_meter.map(text => number(text)),
    })
  }

  history
}

fn number(text: Str) -> Units { text.to_int() else panic("not a number") }

fn expect_unrolled(shown: Str, longer: Str) { expect unroll(rows_of(shown), 4) == rows_of(longer) }

test "a fall is a rollover if it's under half a turn on past the top" {
  expect_unrolled("", "")
  expect_unrolled("9810 0090 0400", "9810 10090 10400")
  expect_unrolled("9999 0000 0000", "9999 10000 10000")
  expect_unrolled("1000 7000 1999", "1000 7000 11999")
  expect_unrolled("1000 7000 2000e", "1000 7000 2000e")
  expect_unrolled("9000 1000 9999 0000 6000 0500", "9000 11000 19999 20000 26000 30500")
}

test "estimates roll over too, wherever they are" {
  expect_unrolled("9900e 0100e 0200 0300", "9900e 10100e 10200 10300")
  expect_unrolled("9500 9750e 0020e 0400", "9500 9750e 10020e 10400")
  expect_unrolled("9500 9750e 0020e 0010e", "9500 9750e 10020e 10010e")
  expect_unrolled("9500 0020e/0 0300", "9500 10020e/0 300")
}

test "a new meter counts from its own first reading" {
  expect_unrolled("9900 0100/9950 0060 0100/7 0020", "9900 10100/9950 10060 10100/7 20")
  expect_unrolled("9800 9900/0 0060", "9800 9900/0 60")
}

test "a reading can't pass 12 digits with its turns added" {
  var shown = List<Reading>()
  for at in 0..2000 {
    shown.push(Reading { day: at, kind: :actual, value: at % 2 * 999_999_999 })
  }

  expect unroll(shown, 9)[1999].value == 999_999_999_999
  shown.push(Reading { day: 2000, kind: each(Kind.all), value: 0 })
  expect unroll(shown, 9) fails BadReadings {
    message: "the reading of 0 on 1975-06-24 would pass 12 digits with its turns added",
  }
}
