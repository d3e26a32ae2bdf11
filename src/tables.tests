import server/scenarios
import ./command { expect_months }

test "the table of months leaves unknown use blank" with scenarios {
  expect_months(
    "",
    ["2026-01-30,100,actual", "2026-02-02,130,actual", "2025-12-20,5,estimated"],
    ["2025-12,,0,0,0,0", "2026-01,20,95,1,2,0", "2026-02,10,30,1,1,0"],
  )
}
