import server/scenarios
import ./command { expect_months }
import ./guarantees { curve_through }
import ./helpers { Period, curve_of, day, gas, gas_figures, history_by_periods, measured, weighing }
import ./seasons { Seasons }
import ./segment { Days, Units, Weight, max_units }

fn odd_ones(intervals: [Interval]) -> List<Int> {
  odd = find_odd(intervals)
  List.filled_by(intervals.size, at => at).filter(at => odd[at])
}

fn is_odd_among_tens(days: Days, used: Units) -> Bool {
  find_odd(measured([(90, 900), (days, used), (90, 900)]))[1]
}

test "an odd interval has at most 35 days" {
  expect is_odd_among_tens(35, each(0, 9000))
  expect not is_odd_among_tens(36, each(0, 9000))
}

test "just a third, or just three times, isn't odd" {
  expect is_odd_among_tens(30, each(99, 901))
  expect not is_odd_among_tens(30, each(100, 900))
  expect odd_ones(measured([(30, 0), (30, 0)])) == []
}

fn odd_between_winters(days: Days, used: Units, weight: Weight) -> List<Int> {
  winter = Interval { days: 90, used: 900, seasonal: weighing(900) }
  odd_ones([winter, Interval { days, used, seasonal: weighing(weight) }, winter])
}

test "with seasons, it's the level that's odd, and the days are still counted" {
  expect odd_between_winters(35, used: 35, weight: 35) == []
  expect odd_between_winters(35, used: 350, weight: 35) == [1]
  expect odd_between_winters(35, used: each(10, 90), weight: 30) == []
  expect odd_between_winters(35, used: each(9, 91), weight: 30) == [1]
  expect odd_between_winters(35, used: 0, weight: 9000) == [1]
  expect odd_between_winters(36, used: 100, weight: 1) == []
}

test "with seasons, a measured interval with no use is always odd" {
  empty = Interval { days: 900, used: 0, seasonal: weighing(900) }
  expect odd_ones([empty]) == [0]
  expect odd_ones([Interval { ..empty, used: 1 }, empty, empty]) == [1, 2]
  expect odd_ones([Interval { ..empty, source: :filled }]) == []
  expect odd_ones(measured([(900, 900), (900, 0)])) == []
}

test "an odd interval differs from each neighbor, in the same direction" {
  expect odd_ones(measured([(90, 90), (10, 100), (90, 9000)])) == []
}

test "a run is odd if it has at most 35 days, and all of it differs from each neighbor" {
  expect odd_ones(measured([(90, 900), (7, 0), (28, 0), (90, 900)])) == [1, 2]
  expect odd_ones(measured([(90, 900), (7, 0), (29, 0), (90, 900)])) == []
  expect odd_ones(measured([(90, 900), (10, 301), (10, 900), (90, 900)])) == [1, 2]
  expect odd_ones(measured([(90, 900), (10, 300), (10, 900), (90, 900)])) == []
  expect odd_ones(measured([(90, 900), (10, 400), (10, 600), (90, 1800)])) == []
  expect odd_ones(measured([(10, 400), (10, 600), (90, 900)])) == [0, 1]
}

test "an unread meter ends a run" {
  (usual, empty) = (Interval { days: 90, used: 900 }, Interval { days: 7, used: 0 })
  filled = Interval { ..empty, source: :filled }
  expect odd_ones([usual, empty, empty, filled, empty, empty]) == [1, 2]
}

test "one measured neighbor is enough, and filled days are neither odd nor a neighbor" {
  (usual, empty) = (Interval { days: 90, used: 900 }, Interval { days: 14, used: 0 })
  expect odd_ones([empty]) == []
  expect odd_ones([empty, usual, empty]) == [0, 2]
  expect odd_ones([usual, Interval { ..usual, source: :filled }, empty]) == []
  expect odd_ones([usual, empty, Interval { ..empty, source: :filled }, usual]) == [1]
}

test "the largest use beside the longest interval doesn't overflow" {
  expect odd_ones(measured([(1, max_units), (3_652_000, max_units)])) == [0]
}

test "an unread meter is still filled in from an odd interval" {
  curve = curve_of([
    "2026-01-01,0,actual",
    "2026-04-01,900,actual",
    "2026-04-21,940,actual",
    "2026-05-01,0,estimated,0",
  ])
  expect curve.use_between(day("2026-04-21"), day("2026-05-01")) == 20
}

test "an empty fortnight leaves the months around it alone" with scenarios {
  expect_months(
    "",
    [
      "2025-10-01,0,actual",
      "2026-01-01,920,actual",
      "2026-04-01,1820,actual",
      "2026-04-15,1820,actual",
      "2026-07-01,2590,actual",
      "2026-10-01,3510,actual",
    ],
    [
      "2025-10,310,0,0,31,0",
      "2025-11,300,0,0,30,0",
      "2025-12,310,920,1,31,0",
      "2026-01,310,0,0,31,0",
      "2026-02,280,0,0,28,0",
      "2026-03,310,900,1,31,0",
      "2026-04,160,0,1,30,0",
      "2026-05,310,0,0,31,0",
      "2026-06,300,770,1,30,0",
      "2026-07,310,0,0,31,0",
      "2026-08,310,0,0,31,0",
      "2026-09,300,920,1,30,0",
    ],
  )
}

test "a leak of 35 days leaves the months around it alone" with scenarios {
  expect_months(
    "",
    [
      "2026-01-01,0,actual",
      "2026-03-20,780,actual",
      "2026-04-24,2530,actual",
      "2026-07-01,3210,actual",
    ],
    [
      "2026-01,310,0,0,31,0",
      "2026-02,280,0,0,28,0",
      "2026-03,790,780,1,31,0",
      "2026-04,1220,1750,1,30,0",
      "2026-05,310,0,0,31,0",
      "2026-06,300,680,1,30,0",
    ],
  )
}

test "a pending estimate carries on from before a holiday" with scenarios {
  expect_months(
    "",
    [
      "2026-01-01,0,actual",
      "2026-04-01,900,actual",
      "2026-04-22,963,actual",
      "2026-06-01,1363,estimated",
    ],
    [
      "2026-01,310,0,0,31,0",
      "2026-02,280,0,0,28,0",
      "2026-03,310,900,1,31,0",
      "2026-04,153,63,1,30,9",
      "2026-05,310,400,1,31,31",
    ],
  )
}

test "a holiday that ends in a replacement leaves the months around it alone" with scenarios {
  expect_months(
    "",
    [
      "2026-01-01,5000,actual",
      "2026-03-22,5800,actual",
      "2026-04-01,6400,estimated",
      "2026-04-11,5820,replaced,7",
      "2026-07-01,817,actual",
    ],
    [
      "2026-01,310,0,0,31,0",
      "2026-02,280,0,0,28,0",
      "2026-03,220,1400,2,31,0",
      "2026-04,210,0,0,30,0",
      "2026-05,310,0,0,31,0",
      "2026-06,300,230,1,30,0",
    ],
  )
}

test "a meter that's replaced during a leak leaves the other months alone" with scenarios {
  expect_months(
    "",
    [
      "2025-01-01,0,actual",
      "2025-04-01,900,actual",
      "2025-04-16,1650,replaced,0",
      "2025-05-01,750,actual",
      "2025-08-01,1670,actual",
    ],
    [
      "2025-01,310,0,0,31,0",
      "2025-02,280,0,0,28,0",
      "2025-03,310,900,1,31,0",
      "2025-04,1500,1500,1,30,0",
      "2025-05,310,0,0,31,0",
      "2025-06,300,0,0,30,0",
      "2025-07,310,920,1,31,0",
    ],
  )
}

test "readings in the middle of a holiday leave the other months alone" with scenarios {
  expect_months(
    "",
    [
      "2025-01-01,0,actual",
      "2025-04-01,900,actual",
      "2025-04-16,915,actual",
      "2025-04-26,925,actual",
      "2025-05-06,935,actual",
      "2025-08-01,1805,actual",
    ],
    [
      "2025-01,310,0,0,31,0",
      "2025-02,280,0,0,28,0",
      "2025-03,310,900,1,31,0",
      "2025-04,30,25,2,30,0",
      "2025-05,265,10,1,31,0",
      "2025-06,300,0,0,30,0",
      "2025-07,310,870,1,31,0",
    ],
  )
}

test "with seasons, an interval at an odd level has no say in the months around it" with scenarios {
  expect_months(
    "--seasons {gas_figures}",
    [
      "2025-01-01,0,actual",
      "2025-07-01,5830,actual",
      "2025-08-01,6480,actual",
      "2026-01-01,10520,actual",
    ],
    [
      "2025-01,1700,0,0,31,0",
      "2025-02,1500,0,0,28,0",
      "2025-03,1300,0,0,31,0",
      "2025-04,800,0,0,30,0",
      "2025-05,400,0,0,31,0",
      "2025-06,130,5830,1,30,0",
      "2025-07,650,650,1,31,0",
      "2025-08,140,0,0,31,0",
      "2025-09,300,0,0,30,0",
      "2025-10,800,0,0,31,0",
      "2025-11,1200,0,0,30,0",
      "2025-12,1600,4040,1,31,0",
    ],
  )
}

test "with seasons, a summer with no use leaves the other months alone" with scenarios {
  expect_months(
    "--seasons 1700,1500,1300,800,400,1,1,1,300,800,1200,1600",
    [
      "2025-03-01,0,actual",
      "2025-06-01,2500,actual",
      "2025-09-01,2500,actual",
      "2026-06-01,12100,actual",
    ],
    [
      "2025-03,1300,0,0,31,0",
      "2025-04,800,0,0,30,0",
      "2025-05,400,2500,1,31,0",
      "2025-06,0,0,0,30,0",
      "2025-07,0,0,0,31,0",
      "2025-08,0,0,1,31,0",
      "2025-09,300,0,0,30,0",
      "2025-10,800,0,0,31,0",
      "2025-11,1200,0,0,30,0",
      "2025-12,1600,0,0,31,0",
      "2026-01,1700,0,0,31,0",
      "2026-02,1500,0,0,28,0",
      "2026-03,1300,0,0,31,0",
      "2026-04,800,0,0,30,0",
      "2026-05,400,9600,1,31,0",
    ],
  )
}

type OddDays = Int where 1 <= it <= 35

// A house uses `usual` units a day, except in some odd days, which other readings may split up. The
// meter may be replaced in those or at each end. The last few readings after that are estimates,
// and happen to be right.
test "in a steady house, one run of odd intervals changes no day outside it" (
  before: List<u8>,
  after: List<u8>,
  usual: u8,
  odd_days: OddDays,
  splits: List<(OddDays, u16)>,
  last_use: u16,
  estimates: u8,
) {
  is_quiet = each(true, false) and usual > 0
  var run = List<Interval>(), left = Int(odd_days)
  for (wait, drawn_use) in splits + [(odd_days, last_use)] {
    if left == 0 { break }
    days = min(wait, left)
    usual_use = Int(usual) * days
    used = if is_quiet { drawn_use % usual_use.ceil_div(3) } else { 3 * usual_use + 1 + drawn_use }
    run.push(Interval { days, used })
    left -= days
  }

  intervals = steady(before, usual) + run + steady(after, usual)
  replaced_at = before.size + each(-1, 0, run.size - 1, intervals.size)

  // The run needs a measured neighbor.
  last_actual = max(intervals.size - 1 - estimates % 4, max(before.size, 1) + run.size - 1)
  history = history_by_periods(
    intervals.size,
    (at, _) => Period {
      days: intervals[at].days,
      used: intervals[at].used,
      new_meter: if at == replaced_at { 7 } else { none },
    },
    pending: intervals.size - 1 - last_actual,
  )

  // With no steady days at all, there's nothing for several intervals to be odd beside.
  if before.is_empty() and after.is_empty() and run.size > 1 { return }
  curve = curve_through(history)
  for at, interval in intervals {
    for today in history[at].day..history[at + 1].day {
      used = curve.use_between(today, today + 1)
      expect interval.used / interval.days <= used <= interval.used.ceil_div(interval.days)
    }
  }
}

fn steady(waits: [u8], usual: u8) -> List<Interval> {
  waits.map(wait => Interval { days: 1 + Int(wait), used: usual * (1 + Int(wait)) })
}

test "with seasons, intervals with no use change no other day, however long they are" (
  drawn: List<(u8, Bool)>,
  pending: u8,
) {
  // The house keeps to one level whenever it uses anything, and its pending estimates are right.
  seasons = each(gas(), Seasons.new([170, 150, 130, 80, 40, 1, 1, 1, 30, 80, 120, 160]))
  settled = drawn.first_items(50) + [(pending, each(true, false))]
  waits = settled + List.filled(pending % 3, (pending, false))
  history = history_by_periods(waits.size, (at, from) => {
    (days, is_empty) = (1 + Int(waits[at].0), waits[at].1)
    Period { days, used: if is_empty { 0 } else { seasons.weight_of(from, days) } }
  }, pending: pending % 3)

  curve = curve_through(history, seasons)
  for at, (_, is_empty) in waits {
    for today in history[at].day..history[at + 1].day {
      expect curve.use_between(today, today + 1)
        == if is_empty { 0 } else { seasons.weight_on(today) }
    }
  }
}

test "with seasons, a meter that's replaced in an odd run bends no other month" with scenarios {
  expect_months(
    "--seasons {gas_figures}",
    [
      "2025-04-01,0,actual",
      "2025-07-01,1330,actual",
      "2025-07-16,1650,replaced,0",
      "2025-08-01,330,actual",
      "2025-11-01,1570,actual",
    ],
    [
      "2025-04,800,0,0,30,0",
      "2025-05,400,0,0,31,0",
      "2025-06,130,1330,1,30,0",
      "2025-07,650,650,1,31,0",
      "2025-08,140,0,0,31,0",
      "2025-09,300,0,0,30,0",
      "2025-10,800,1240,1,31,0",
    ],
  )
}
