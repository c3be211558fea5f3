// What it means to solve a system of equations, or to obstruct it. None of this is compiled.

import ./grid { Grid }
import ./integer { is_multiple }

// The system a * x = b, with x and b written as rows.
pub spec fn solves(a: Grid, x: Grid, b: Grid) -> Bool {
  x.is_sized(1, a.width) and x.times(a.transposed()) == b
}

pub spec fn has_no_solution(a: Grid, b: Grid) -> Bool {
  every x: Grid { not solves(a, x, b) }
}

// The weighted sum of the equations has multiples of the modulus on its left, but not on its right.
pub spec fn is_obstruction(weights: Grid, modulus: Int, a: Grid, b: Grid) -> Bool {
  weights.width == a.height
    and weights.width == b.width
    and (every j in 0..a.width { is_multiple(weights.times(a).at(0, j), modulus) })
    and not is_multiple(weights.times(b.transposed()).at(0, 0), modulus)
}

// At a solution, the weighted sum of the equations has equal sides.
proof fn weights_apply(weights: Grid, modulus: Int, a: Grid, x: Grid, b: Grid) {
  require solves(a, x, b) and weights.is_sized(1, a.height)
  require every j in 0..a.width { is_multiple(weights.times(a).at(0, j), modulus) }
  claim is_multiple(weights.times(b.transposed()).at(0, 0), modulus)

  grid.transposing_reverses(x, a.transposed())
  grid.transposes_back(a)
  grid.regroups(weights, a, x.transposed())
  grid.multiples_add_up(weights.times(a), x.transposed(), 0, 0, a.width, modulus)
}

pub proof fn obstruction_leaves_no_solution(weights: Grid, modulus: Int, a: Grid, b: Grid) {
  require weights.height == 1
  claim if is_obstruction(weights, modulus, a, b) { has_no_solution(a, b) }

  if is_obstruction(weights, modulus, a, b) {
    prove every x: Grid { not solves(a, x, b) } by { weights_apply(weights, modulus, a, x, b) }
  }
}
