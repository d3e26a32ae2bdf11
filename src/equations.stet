// Solves a row of equations, each of which has one unknown and its two neighbors.

// Says that an unknown and its two neighbors, each times its factor here, add up to `total`.
pub data Equation { previous: F64 = 0.0, own: F64 = 0.0, next: F64 = 0.0, total: F64 = 0.0 }

pub fn fixed_at(value: F64) -> Equation { Equation { own: 1.0, total: value } }

// The Thomas algorithm. It doesn't pivot, so each `own` has to outweigh its neighbors' factors.
pub fn solve(take equations: List<Equation>) -> List<F64> {
  for at in 1..equations.size {
    above = equations[at - 1]
    factor = equations[at].previous / above.own
    equations[at].own -= factor * above.next
    equations[at].total -= factor * above.total
  }

  var values = List.filled(equations.size, 0.0), next_value = 0.0
  for at, equation in reverse equations {
    next_value = (equation.total - equation.next * next_value) / equation.own
    values[at] = next_value
  }

  values
}
