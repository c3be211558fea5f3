// Why the weights that `solve` builds are always an obstruction.

part of obstruction

// The sum of a row's entries, each times its weight.
spec fn weighed(form: Grid, row: Int, weights: Grid) -> Int {
  terms(form, weights.transposed(), row, 0, form.width)
}

// The last weight that isn't zero is this one, and it's positive.
spec fn ends_at(weights: Grid, last: Int) -> Bool {
  weights.at(0, last) > 0 and every j in last + 1..weights.width { weights.at(0, j) == 0 }
}

spec fn pivot_product(form: Grid, pivots: [Size], count: Int) -> Int {
  if 0 < count <= pivots.size {
    pivot_product(form, pivots, count - 1) * form.at(count - 1, pivots[count - 1])
  } else {
    1
  }
}

// The weights make a multiple of the modulus of each of the form's rows. The modulus is the
// equation's weight times its pivot, or is zero if it has no pivot.
spec fn Obstruction.isolates(self, equation: Int) -> Bool {
  (form, weights, modulus) = (@hermite.form.grid(), as_row(@weights), @modulus.value())
  weights.width == form.width
    and ends_at(weights, equation)
    and (every row in 0..form.height { is_multiple(weighed(form, row, weights), modulus) })
    and (modulus == 0 or any k, column in @hermite.pivot_columns {
      column == equation and modulus == form.at(k, column) * weights.at(0, equation)
    })
}

proof fn one_weight_changed(form: Grid, row: Int, before: Grid, after: Grid, at: Int, n: Int) {
  require n <= before.width and before.height == 1 and after.is_sized(1, before.width)
  require every j in 0..n { j == at or after.at(0, j) == before.at(0, j) }
  claim terms(form, after.transposed(), row, 0, n)
    == terms(form, before.transposed(), row, 0, n)
      + if 0 <= at < n { form.at(row, at) * (after.at(0, at) - before.at(0, at)) } else { 0 }

  if n > 0 { one_weight_changed(form, row, before, after, at, n - 1) }
}

proof fn weights_scale(form: Grid, row: Int, large: Grid, factor: Int, small: Grid, n: Int) {
  require n <= large.width and large.height == 1 and small.is_sized(1, large.width)
  require every j in 0..n { large.at(0, j) == factor * small.at(0, j) }
  claim terms(form, large.transposed(), row, 0, n)
    == factor * terms(form, small.transposed(), row, 0, n)

  if n > 0 { weights_scale(form, row, large, factor, small, n - 1) }
}

proof fn division_is_exact(form: Grid, row: Int, weights: Grid, others: Int, pivot: Int) {
  require weights.is_sized(1, form.width) and divides_row(others * pivot, weights)
  claim is_multiple(weighed(form, row, weights), others * pivot)
  claim is_multiple(weighed(form, row, weights), pivot)

  grid.multiples_add_up(form, weights.transposed(), row, 0, form.width, others * pivot)
}

// Dividing by one pivot leaves the others as factors.
proof fn factor_remains(before: Grid, after: Grid, at: Int, sum: Int, others: Int, pivot: Int) {
  require divides_row(others * pivot, before) and is_multiple(sum, others * pivot) and pivot != 0
  require after.width == before.width and after.at(0, at) * pivot == -sum
  require every j in 0..before.width { j == at or after.at(0, j) == before.at(0, j) }
  claim divides_row(others, after)

  integer.product_is_multiple(after.at(0, at), -cofactor(sum, others * pivot), others)
}

// The weights make multiples of the modulus of a's columns and of y * form. They pick out just one
// entry of the rest, which isn't zero but is too small to give a multiple.
pub proof fn rest_gives_obstruction(
  obstruction: Obstruction,
  a: Grid,
  b: Grid,
  y: Grid,
  rest: Grid,
  equation: Int,
) {
  spec form = obstruction.hermite.form.grid()

  require obstruction.hermite.transform.turns(a.transposed(), form)
    and obstruction.isolates(equation)
  require b.is_sized(1, form.width) and y.is_sized(1, form.height) and rest.is_sized(1, form.width)
  require every j in 0..form.width { rest.at(0, j) == b.at(0, j) - y.times(form).at(0, j) }
  require is_zero_before(rest, 0, equation) and rest.at(0, equation) != 0
  require every k, column in obstruction.hermite.pivot_columns {
    0 <= rest.at(0, column) < form.at(k, column)
  }

  claim obstruction.is_evidence_for(a, b)

  (weights, modulus) = (as_row(obstruction.weights), obstruction.modulus.value())
  (column, inverse) = (weights.transposed(), obstruction.hermite.transform.inverse.grid())
  grid.regroups(inverse, form, column)
  grid.transposing_reverses(weights, a)
  prove every j in 0..a.width { is_multiple(weights.times(a).at(0, j), modulus) } by {
    grid.multiples_add_up(inverse, form.times(column), j, 0, form.height, modulus)
  }

  equal_by_entries(rest, b.minus(y.times(form)))
  grid.distributes(b, y.times(form), column)
  grid.regroups(y, form, column)
  grid.multiples_add_up(y, form.times(column), 0, 0, form.height, modulus)
  grid.only_term(rest, column, 0, 0, form.width, equation)
  grid.same_terms(weights, b.transposed(), 0, 0, b, column, 0, 0, form.width)
  (right_side, met) = (weights.times(b.transposed()).at(0, 0), y.times(form).times(column).at(0, 0))
  prove right_side - met == rest.at(0, equation) * weights.at(0, equation)

  // If both were multiples of the modulus, their difference would be too, but it's too small.
  prove modulus == 0 or 0 < right_side - met < modulus
  integer.multiples_combine(1, right_side, -1, met, modulus)
}
