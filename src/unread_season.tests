import ./helpers { weighing }
import ./segment { Weight, max_units }

fn intervals(pairs: [(Weight, Units)]) -> List<Interval> {
  pairs.map(((weight, used)) => Interval { days: 30, used, seasonal: weighing(weight) })
}

fn filled(before: [(Weight, Units)], weight: Weight, after: [(Weight, Units)]) -> Int? {
  all = intervals(before) + intervals(after)
  Measured.new(all).fill(before.size, 30, weighing(weight))?.used
}

test "each side is taken until it weighs as much as the unread days" {
  expect filled([(50, 9000), (60, 60), (40, 40)], 100, [(100, 300), (50, 9000)]) == 200
  expect filled([(1, 101), (99, 99)], 100, []) == 200
  expect filled([], 100, [(99, 99), (1, 101), (1, 9000)]) == 200
}

test "a side that runs out still counts, and the fill is rounded down" {
  expect filled([(14, 210), (30, 420), (80, 960)], 280, [(170, 1870), (150, 1650), (130, 2600)])
    == 3222
}

test "a fill of more than twelve digits is refused" {
  expect filled([(10, max_units)], 10, []) == max_units
  expect filled([(10, max_units)], each(11, 1 << 57), []) is none
}

test "the fill matches a plain count" (before: List<(u8, u16)>, drawn: u8, after: List<(u8, u16)>) {
  if before.is_empty() and after.is_empty() { return }
  sides = [before.reversed(), after].map(
    side => side.map(((weight, used)) => (Weight(1 + Int(weight)), Units(used)))
  )
  wanted = 1 + 2 * Int(drawn)
  var all_weight = 0, all_used = 0
  for side in sides {
    var side_weight = 0
    for (weight, used) in side {
      if side_weight >= wanted { break }
      (side_weight, all_weight, all_used) =
        (side_weight + weight, all_weight + weight, all_used + used)
    }
  }

  expect filled(sides[0].reversed(), wanted, sides[1]) == wanted * all_used / all_weight
}
