// Why a cut-down set has just the kept entries of the solutions, each by one choice of
// coefficients.

part of systems

// The weights are y without its entries for the form's rows of zeros.
proof fn zero_rows_need_no_weights(y: Grid, weights: Grid, form: Grid, pivots: [Size]) {
  spec basis = form.top(pivots.size)

  require hermite_rule.is_hermite_form(form, pivots)
  require y.is_sized(1, form.height) and weights.is_sized(1, pivots.size)
  require every k in 0..pivots.size { y.at(0, k) == weights.at(0, k) }

  claim y.times(form) == weights.times(basis)

  prove every j in 0..form.width { y.times(form).at(0, j) == weights.times(basis).at(0, j) } by {
    grid.zero_terms(y, form, 0, j, pivots.size, form.height)
    grid.same_terms(y, form, 0, j, weights, basis, 0, j, pivots.size)
  }

  equal_by_entries(y.times(form), weights.times(basis))
}

// At the first weight that y got wrong, the rest would be a nonzero multiple of the pivot.
proof fn division_finds_weights(weights: Grid, y: Grid, rest: Grid, form: Grid, pivots: [Size]) {
  spec b = weights.times(form.top(pivots.size))

  require hermite_rule.is_hermite_form(form, pivots)
  require y.is_sized(1, form.height) and weights.is_sized(1, pivots.size)
  require every j in 0..form.width { rest.at(0, j) == b.at(0, j) - y.times(form).at(0, j) }
  require every k, column in pivots { 0 <= rest.at(0, column) < form.at(k, column) }

  claim is_zero_before(rest, 0, form.width)
  claim every k in 0..pivots.size { y.at(0, k) == weights.at(0, k) }

  padded = weights.block(0, 0, 1, form.height)
  error = padded.minus(y)
  zero_rows_need_no_weights(padded, weights, form, pivots)
  grid.distributes(padded, y, form)
  prove every j in 0..form.width { rest.at(0, j) == error.times(form).at(0, j) }
  hermite_rule.combination_starts(error, 0, form, pivots)
  prove hermite_rule.first_nonzero(error, 0, pivots.size) == pivots.size
}
