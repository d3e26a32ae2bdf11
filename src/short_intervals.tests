import ./helpers { Period, day, history_by_periods, history_of }
import ./months { months_for }

fn used_by_month(rows: [Str]) -> List<Int> { months_for(history_of(rows)).map(month => month.used) }

test "a day without use before a replacement leaves the months around it alone" {
  expect used_by_month([
    "2025-01-01,0,actual",
    "2025-04-01,900,actual",
    "2025-04-02,900,replaced,0",
    "2025-07-01,900,{each("actual", "estimated")}",
  ]) == [310, 280, 310, 290, 310, 300]
}

test "a busy day on a new meter makes no spike in the month before it" {
  expect used_by_month([
    "2025-01-01,0,actual",
    "2025-04-01,900,replaced,0",
    "2025-04-02,10,actual",
    "2025-04-03,40,actual",
  ]) == [309, 280, 311, 40]
}

// This house uses 4 or 5 units a month, and its dial happens to turn on the day of the replacement.
test "one unit on the day of a replacement doesn't double a slow meter's months" {
  used = used_by_month([
    "2025-01-01,0,actual",
    "2026-01-01,55,actual",
    "2026-01-02,56,replaced,0",
    "2027-01-01,55,actual",
  ])
  for at, amount in used {
    expect 4 <= amount <= if at == 12 { 6 } else { 5 }
  }
}

type ShortWait = Int where 1 <= it <= 13
type LongWait = Int where 14 <= it <= 400
type RunLength = Int where 1 <= it <= 20
type EstimateCount = Int where 0 <= it <= 3

// The wait for one reading, or a run of daily ones.
type Gap = short(ShortWait) | long(LongWait) | daily(RunLength)

fn waits_in(gaps: [Gap]) -> List<Int> {
  gaps.flat_map(gap => match gap {
    :short(days) => List.filled(1, Int(days))
    :long(days) => List.filled(1, Int(days))
    :daily(count) => List.filled(count, 1)
  })
}

// A house uses `usual` units a day, but `unusual` a day in a short interval that ends in a
// replacement. The last few readings after that are estimates, and happen to be right.
test "no month is wrong by more than five times the unusual use of a few days" (
  before: List<Gap>,
  after: List<Gap>,
  usual: u8,
  unusual: u8,
  unusual_days: ShortWait,
  estimates: EstimateCount,
) {
  unusual_at = waits_in(before).size
  waits = waits_in(before) + [Int(unusual_days)] + waits_in(after)
  start = day("2025-01-01")
  daily_uses = List.filled_by(waits.size, at => Int(if at == unusual_at { unusual } else { usual }))
  history = history_by_periods(
    waits.size,
    (at, _) => Period {
      days: waits[at],
      used: waits[at] * daily_uses[at],
      new_meter: if at == unusual_at { 0 } else { none },
    },
    first_day: start,
    pending: min(estimates, waits.size - 1 - unusual_at),
  )

  var real_days = List<Int>()
  for at, wait in waits { real_days.grow_by(wait, daily_uses[at]) }

  // Two weeks can steer a month, which doubles the unusual use, and a short neighbor can add as
  // much.
  unusual_use = (Int(unusual) - usual).abs() * unusual_days
  for month in months_for(history) {
    truth = real_days[month.from - start..].first_items(month.days()).sum()
    expect (month.used - truth).abs() <= 5 * unusual_use
  }
}
