import server/scenarios
import ./command { expect_months }

test "an empty fortnight leaves the months around it alone" with scenarios {
  expect_months(
    "",
    [
      "2025-10-01,0,actual",
      "2026-01-01,920,actual",
      "2026-04-01,1820,actual",
      "2026-04-15,1820,actual",
      "2026-07-01,2590,actual",
      "2026-10-01,3510,actual",
    ],
    [
      "2025-10,310,0,0,31,0",
      "2025-11,300,0,0,30,0",
      "2025-12,310,920,1,31,0",
      "2026-01,310,0,0,31,0",
      "2026-02,280,0,0,28,0",
      "2026-03,310,900,1,31,0",
      "2026-04,160,0,1,30,0",
      "2026-05,310,0,0,31,0",
      "2026-06,300,770,1,30,0",
      "2026-07,310,0,0,31,0",
      "2026-08,310,0,0,31,0",
      "2026-09,300,920,1,30,0",
    ],
  )
}

test "a leak of 35 days leaves the months around it alone" with scenarios {
  expect_months(
    "",
    [
      "2026-01-01,0,actual",
      "2026-03-20,780,actual",
      "2026-04-24,2530,actual",
      "2026-07-01,3210,actual",
    ],
    [
      "2026-01,310,0,0,31,0",
      "2026-02,280,0,0,28,0",
      "2026-03,790,780,1,31,0",
      "2026-04,1220,1750,1,30,0",
      "2026-05,310,0,0,31,0",
      "2026-06,300,680,1,30,0",
    ],
  )
}

test "a pending estimate carries on from before a holiday" with scenarios {
  expect_months(
    "",
    [
      "2026-01-01,0,actual",
      "2026-04-01,900,actual",
      "2026-04-22,963,actual",
      "2026-06-01,1363,estimated",
    ],
    [
      "2026-01,310,0,0,31,0",
      "2026-02,280,0,0,28,0",
      "2026-03,310,900,1,31,0",
      "2026-04,153,63,1,30,9",
      "2026-05,310,400,1,31,31",
    ],
  )
}

test "a holiday that ends in a replacement leaves the months around it alone" with scenarios {
  expect_months(
    "",
    [
      "2026-01-01,5000,actual",
      "2026-03-22,5800,actual",
      "2026-04-01,6400,estimated",
      "2026-04-11,5820,replaced,7",
      "2026-07-01,817,actual",
    ],
    [
      "2026-01,310,0,0,31,0",
      "2026-02,280,0,0,28,0",
      "2026-03,220,1400,2,31,0",
      "2026-04,210,0,0,30,0",
      "2026-05,310,0,0,31,0",
      "2026-06,300,230,1,30,0",
    ],
  )
}

test "a change from quarterly to monthly bills bends no month" with scenarios {
  expect_months(
    "",
    [
      "2025-01-01,0,actual",
      "2025-04-01,900,actual",
      "2025-07-01,1810,actual",
      "2025-10-01,2730,actual",
      "2025-11-01,3040,actual",
      "2025-12-01,3340,actual",
      "2026-01-01,3650,actual",
      "2026-02-01,3960,actual",
      "2026-04-01,4550,actual",
      "2026-05-01,4850,actual",
      "2026-06-01,5160,actual",
    ],
    [
      "2025-01,310,0,0,31,0",
      "2025-02,280,0,0,28,0",
      "2025-03,310,900,1,31,0",
      "2025-04,300,0,0,30,0",
      "2025-05,310,0,0,31,0",
      "2025-06,300,910,1,30,0",
      "2025-07,310,0,0,31,0",
      "2025-08,310,0,0,31,0",
      "2025-09,300,920,1,30,0",
      "2025-10,310,310,1,31,0",
      "2025-11,300,300,1,30,0",
      "2025-12,310,310,1,31,0",
      "2026-01,310,310,1,31,0",
      "2026-02,280,0,0,28,0",
      "2026-03,310,590,1,31,0",
      "2026-04,300,300,1,30,0",
      "2026-05,310,310,1,31,0",
    ],
  )
}

test "a catch-up bill of one day is in its month's sum" with scenarios {
  expect_months(
    "",
    [
      "2026-01-01,0,actual",
      "2026-02-01,310,actual",
      "2026-03-01,450,estimated",
      "2026-04-01,600,estimated",
      "2026-04-02,910,actual,0",
      "2026-05-01,290,actual",
      "2026-06-01,600,actual",
    ],
    [
      "2026-01,310,310,1,31,0",
      "2026-02,280,140,1,28,0",
      "2026-03,310,150,1,31,0",
      "2026-04,300,600,2,30,0",
      "2026-05,310,310,1,31,0",
    ],
  )
}

test "a very low estimate is accepted once an actual reading settles it" with scenarios {
  expect_months(
    "",
    [
      "2026-01-01,1000,actual",
      "2026-02-01,1310,actual",
      "2026-03-01,100,estimated",
      "2026-04-01,1900,actual",
    ],
    [
      "2026-01,310,310,1,31,0",
      "2026-02,280,-1210,1,28,0",
      "2026-03,310,1800,1,31,0",
    ],
  )
}
