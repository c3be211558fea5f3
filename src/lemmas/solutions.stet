// Why the transformation's last rows give all of the solutions.

part of solutions

// The y for which x - particular = y * u.
spec fn Solutions.coordinates(self, x: Grid) -> Grid {
  x.minus(as_row(@particular)).times(@hermite.transform.inverse.grid())
}

// The coefficients, after a zero for each row of u that isn't a difference.
spec fn Solutions.padded(self, coefficients: Grid) -> Grid {
  coefficients.block(0, -@hermite.pivot_columns.size, 1, @particular.size)
}

// The coordinates that belong to the differences.
spec fn Solutions.free_part(self, x: Grid) -> Grid {
  @coordinates(x).block(0, @hermite.pivot_columns.size, 1, @differences.rows.size)
}

proof fn padding_skips_rows(solutions: Solutions, coefficients: Grid) {
  spec u = solutions.hermite.transform.matrix.grid()

  require solutions.comes_from_transform()
  require coefficients.is_sized(1, solutions.differences.rows.size)

  claim solutions.padded(coefficients).times(u) == coefficients.times(solutions.differences.grid())

  (padded, differences) = (solutions.padded(coefficients), solutions.differences.grid())
  rank = solutions.hermite.pivot_columns.size
  prove every j in 0..u.width {
    padded.times(u).at(0, j) == coefficients.times(differences).at(0, j)
  } by {
    grid.zero_terms(padded, u, 0, j, 0, rank)
    grid.shifted_terms(padded, u, coefficients, differences, j, rank, differences.height)
  }

  equal_by_entries(padded.times(u), coefficients.times(differences))
}

proof fn coordinates_are_coefficients(solutions: Solutions, coefficients: Grid, x: Grid) {
  require solutions.comes_from_transform()
  require x.is_sized(1, solutions.particular.size)
  claim solutions.gives(coefficients, x)
    == (is_zero_before(solutions.coordinates(x), 0, solutions.hermite.pivot_columns.size)
      and coefficients == solutions.free_part(x))

  (u, inverse) =
    (solutions.hermite.transform.matrix.grid(), solutions.hermite.transform.inverse.grid())
  (y, rank) = (solutions.coordinates(x), solutions.hermite.pivot_columns.size)
  if solutions.gives(coefficients, x) {
    padding_skips_rows(solutions, coefficients)
    grid.inverse_undoes(u, inverse, solutions.padded(coefficients))
    equal_by_entries(coefficients, solutions.free_part(x))
  } else if is_zero_before(y, 0, rank) and coefficients == solutions.free_part(x) {
    padding_skips_rows(solutions, coefficients)
    grid.inverse_undoes(inverse, u, x.minus(as_row(solutions.particular)))
    equal_by_entries(y, solutions.padded(coefficients))
  }
}

proof fn solutions_have_free_coordinates(solutions: Solutions, a: Grid, b: Grid, x: Grid) {
  require solutions.comes_from_transform()
  require solutions.hermite.transform.turns(a.transposed(), solutions.hermite.form.grid())
  require solves(a, as_row(solutions.particular), b) and x.is_sized(1, a.width)
  claim solves(a, x, b)
    == is_zero_before(solutions.coordinates(x), 0, solutions.hermite.pivot_columns.size)

  (h, particular) = (solutions.hermite.form.grid(), as_row(solutions.particular))
  y = solutions.coordinates(x)
  grid.regroups(x.minus(particular), solutions.hermite.transform.inverse.grid(), h)
  grid.distributes(x, particular, a.transposed())
  hermite_rule.combination_starts(y, 0, h, solutions.hermite.pivot_columns)
  if is_zero_before(y, 0, solutions.hermite.pivot_columns.size) {
    equal_by_entries(x.times(a.transposed()), b)
  }
}

pub proof fn solutions_are_complete(solutions: Solutions, a: Grid, b: Grid) {
  require solutions.comes_from_transform()
  require solutions.hermite.transform.turns(a.transposed(), solutions.hermite.form.grid())
  require solves(a, as_row(solutions.particular), b)
  claim solutions.are_all_of(a, b)

  prove every x: Grid {
    if solves(a, x, b) { solutions.gives(solutions.free_part(x), x) }
  } by {
    solutions_have_free_coordinates(solutions, a, b, x)
    coordinates_are_coefficients(solutions, solutions.free_part(x), x)
  }

  prove every x: Grid {
    every coefficients: Grid {
      if solutions.gives(coefficients, x) {
        solves(a, x, b) and coefficients == solutions.free_part(x)
      }
    }
  } by {
    // Coefficients leave the first coordinates zero, which is what makes x a solution.
    solutions_have_free_coordinates(solutions, a, b, x)
  }
}
