// What LLL's input and result have to be, as a textbook has it. None of this is compiled.

part lemmas/lll_rule

import ./gram { coefficient, swapped_volume }
import ./grid { Grid }
import ./integer { absolute }
import ./minors { clearing_weights, cleared, has_volumes, volume }

// The only combination of the first `count` rows that's zero is the one that uses none of them.
// Whole weights are enough to ask about, since fractions could be multiplied up.
pub spec fn are_independent(a: Grid, count: Int) -> Bool {
  opaque

  every weights: Grid { not is_relation(weights, a, count) }
}

pub spec fn is_relation(weights: Grid, a: Grid, count: Int) -> Bool {
  weights.is_sized(1, a.height)
    and (any i in 0..a.height { weights.at(0, i) != 0 })
    and (every i in count..a.height { weights.at(0, i) == 0 })
    and (every j in 0..a.width { weights.times(a).at(0, j) == 0 })
}

pub spec fn is_first_dependent(a: Grid, row: Int) -> Bool {
  row < a.height and are_independent(a, row) and not are_independent(a, row + 1)
}

pub spec data Fraction { top: Int, bottom: Int }

pub spec fn Fraction.plus(self, other: Fraction) -> Fraction {
  Fraction { top: @top * other.bottom + other.top * @bottom, bottom: @bottom * other.bottom }
}

pub spec fn Fraction.times(self, other: Fraction) -> Fraction {
  Fraction { top: @top * other.top, bottom: @bottom * other.bottom }
}

// It's false unless both bottoms are positive.
pub spec fn Fraction.is_at_most(self, other: Fraction) -> Bool {
  @bottom > 0 and other.bottom > 0 and @top * other.bottom <= other.top * @bottom
}

// Gram-Schmidt's row i is the basis's row i, plus the combination of earlier rows that makes it
// orthogonal to them. To keep to whole numbers, row i of weights * basis is that row times
// weights(i, i).
pub spec fn orthogonalizes(weights: Grid, basis: Grid) -> Bool {
  weights.is_sized(basis.height, basis.height) and every i in 0..basis.height {
    weights.at(i, i) > 0
      and (every j in i + 1..basis.height { weights.at(i, j) == 0 })
      and (every j in 0..i { weights.times(basis).times(basis.transposed()).at(i, j) == 0 })
  }
}

// The square of the length of Gram-Schmidt's row i.
pub spec fn squared_length(weights: Grid, basis: Grid, i: Int) -> Fraction {
  Fraction {
    top: weights.times(basis).dot_products().at(i, i),
    bottom: weights.at(i, i) * weights.at(i, i),
  }
}

// The square of the coefficient of the basis's row i on Gram-Schmidt's row j.
pub spec fn squared_coefficient(weights: Grid, basis: Grid, i: Int, j: Int) -> Fraction {
  parts = weights.times(basis)
  mu = Fraction {
    top: weights.at(j, j) * parts.times(basis.transposed()).at(j, i),
    bottom: parts.dot_products().at(j, j),
  }

  mu.times(mu)
}

pub spec fn meets_lovasz(weights: Grid, basis: Grid, i: Int, delta: Fraction) -> Bool {
  previous = squared_length(weights, basis, i - 1)
  along_previous = squared_coefficient(weights, basis, i, i - 1).times(previous)
  delta.times(previous).is_at_most(squared_length(weights, basis, i).plus(along_previous))
}

// Each coefficient is at most 1/2 in size, and Lovász's condition holds.
pub spec fn meets_conditions(weights: Grid, basis: Grid, delta: Fraction) -> Bool {
  quarter = Fraction { top: 1, bottom: 4 }
  every i in 1..basis.height {
    meets_lovasz(weights, basis, i, delta) and every j in 0..i {
      squared_coefficient(weights, basis, i, j).is_at_most(quarter)
    }
  }
}

pub spec fn is_lll_reduced(basis: Grid, delta: Fraction) -> Bool {
  opaque

  any weights: Grid {
    orthogonalizes(weights, basis) and meets_conditions(weights, basis, delta)
  }
}

// What a caller gets from that rule, in plain dot products, so that a slip in it would show. No row
// gets shorter by adding or subtracting the first, and the second isn't much shorter than the
// first.
pub proof fn reduced_means_short(basis: Grid, delta: Fraction) {
  spec g = basis.dot_products()

  require is_lll_reduced(basis, delta)

  claim every i in 1..basis.height { 2 * absolute(g.at(0, i)) <= g.at(0, 0) }
  claim basis.height < 2 or delta.top * g.at(0, 0) <= delta.bottom * g.at(1, 1)

  prove every weights: Grid {
    if orthogonalizes(weights, basis) and meets_conditions(weights, basis, delta) {
      has_short_start(g, delta)
    }
  } by {
    conditions_give_short_start(weights, basis, delta)
  }
}
