// Why a system of equations has no whole-number solution: how to check that, and how to find it in
// a Hermite form.

part lemmas/obstruction

import ./factors { divides_row, has_no_common_factor, remove_common_factor }
import ./grid { Grid, equal_by_entries, terms }
import ./hermite { Hermite }
import ./hermite_rule { is_zero_before }
import ./integer { Integer, cofactor, is_multiple }
import ./matrix { Matrix, as_row, dot }
import ./system_rule { has_no_solution, is_obstruction, obstruction_leaves_no_solution }

// Shows that there's no solution. Multiply each equation by its weight, and add them up. Each
// coefficient on the left is then a multiple of the modulus, but the right side isn't. If the
// modulus is zero, the sum says that zero equals something else.
pub type Obstruction {
  pub readonly weights: List<Integer>,
  pub readonly modulus: Integer,
  pub readonly hermite: Hermite,
}
  claim @modulus.value() >= 0 and has_no_common_factor(as_row(@weights))

pub spec fn Obstruction.is_evidence_for(self, a: Grid, b: Grid) -> Bool {
  is_obstruction(as_row(@weights), @modulus.value(), a, b)
}

// Whether the weights and the modulus show that a * x = b has no solution.
pub fn Obstruction.rules_out(self, a: Matrix, b: [Integer]) -> Bool {
  claim result == @is_evidence_for(a.grid(), as_row(b))

  claim if result { has_no_solution(a.grid(), as_row(b)) }

  weights_rule_out(@weights, @modulus, a, b)
}

pub fn weights_rule_out(weights: [Integer], modulus: Integer, a: Matrix, b: [Integer]) -> Bool {
  claim result == is_obstruction(as_row(weights), modulus.value(), a.grid(), as_row(b))
  claim if result { has_no_solution(a.grid(), as_row(b)) }

  proof obstruction_leaves_no_solution(as_row(weights), modulus.value(), a.grid(), as_row(b))

  if weights.size != a.rows.size or weights.size != b.size { return false }
  left_side = a.combine_rows(weights)
  if not left_side.all(coefficient => coefficient.is_multiple_of(modulus)) { return false }
  not dot(weights, b).is_multiple_of(modulus)
}

// Makes the obstruction from the first equation that can't be met along with those before it. The
// weights cancel the unknowns that the earlier equations settled, which leaves one unknown or none.
internal fn Obstruction.at(equation: Size, take hermite: Hermite) -> Obstruction {
  proved require equation < hermite.form.column_count
  claim result.hermite == old hermite and result.isolates(equation)

  spec form = hermite.form.grid()
  settled = hermite.pivot_columns.find_where(column => column >= equation) else hermite.rank()
  var weights = cancelling_weights(hermite, settled, equation)
  spec unreduced = as_row(weights)
  _factor = remove_common_factor(edit weights)
  prove every row in 0..settled { weighed(form, row, as_row(weights)) == 0 } by {
    weights_scale(form, row, unreduced, _factor.value(), as_row(weights), form.width)
  }

  prove every row in settled..form.height {
    weighed(form, row, as_row(weights)) == form.at(row, equation) * weights[equation].value()
  } by {
    grid.only_term(form, as_row(weights).transposed(), row, 0, form.width, equation)
  }

  modulus = if settled < hermite.rank() {
    weigh(hermite.form, settled, weights)
  } else {
    Integer(0)
  }

  Obstruction { weights, modulus, hermite }
}

// Returns weights that end at the equation, and that make zero of each row whose pivot is before
// it.
fn cancelling_weights(hermite: Hermite, settled: Size, equation: Size) -> List<Integer> {
  spec form = hermite.form.grid()
  spec pivots = hermite.pivot_columns

  proved require equation < form.width and settled <= pivots.size
  proved require every k in 0..settled { pivots[k] < equation }
  claim result.size == form.width and ends_at(as_row(result), equation)
  claim every row in 0..settled { weighed(form, row, as_row(result)) == 0 }

  // Starting from the product of the pivots makes each division exact.
  var product = Integer(1)
  for row in 0..settled {
    invariant product.value() == pivot_product(form, pivots, row) and product.value() > 0

    product = product.times(hermite.form.rows[row][hermite.pivot_columns[row]])
  }

  var weights = List.filled(hermite.form.column_count, Integer(0))
  weights[equation] = product
  for row in reverse 0..settled {
    invariant weights.size == form.width and ends_at(as_row(weights), equation)
    invariant every k in 0..row { as_row(weights).at(0, pivots[k]) == 0 }
    invariant every k in row..settled { weighed(form, k, as_row(weights)) == 0 }
    invariant divides_row(pivot_product(form, pivots, row), as_row(weights))

    column = hermite.pivot_columns[row]
    spec before = as_row(weights)
    proof division_is_exact(
      form,
      row,
      before,
      pivot_product(form, pivots, row),
      form.at(row, column),
    )
    sum = weigh(hermite.form, row, weights)
    weights[column] = sum.without_factor(hermite.form.rows[row][column]).negated()
    prove every k in row..settled { weighed(form, k, as_row(weights)) == 0 } by {
      one_weight_changed(form, k, before, as_row(weights), column, form.width)
    }

    proof factor_remains(
      before,
      as_row(weights),
      column,
      sum.value(),
      pivot_product(form, pivots, row),
      form.at(row, column),
    )
  }

  weights
}

fn weigh(form: Matrix, row: Size, weights: [Integer]) -> Integer {
  proved require row < form.rows.size and weights.size == form.column_count
  claim result.value() == weighed(form.grid(), row, as_row(weights))

  dot(form.rows[row], weights)
}
