// Why a cut-down set has just the kept entries of the solutions, each by one choice of
// coefficients.

part of solutions

proof fn basis_gives_each_once(solutions: Solutions) {
  require solutions.comes_from_form()
  claim solutions.have_unique_coefficients()

  (basis, pivots) = (solutions.differences.grid(), solutions.hermite.pivot_columns)
  prove every x: Grid {
    every first: Grid {
      every second: Grid {
        if solutions.gives(first, x) and solutions.gives(second, x) { first == second }
      }
    }
  } by {
    grid.distributes(first, second, basis)
    hermite_rule.combination_starts(first.minus(second), 0, basis, pivots)
    equal_by_entries(first, second)
  }
}

// The cut's particular solution and lattice are the whole set's, in just these columns.
spec fn Solutions.has_columns_of(self, whole: Solutions, positions: [Int]) -> Bool {
  (every position in positions { 0 <= position < whole.particular.size })
    and as_row(@particular) == as_row(whole.particular).columns(positions)
    and grid.have_same_lattice(whole.differences.grid().columns(positions), @differences.grid())
}

proof fn kept_entries_combine(
  cut: Solutions,
  whole: Solutions,
  positions: [Int],
  coefficients: Grid,
  x: Grid,
) {
  require cut.has_columns_of(whole, positions) and whole.gives(coefficients, x)
  claim combines(
    coefficients,
    whole.differences.grid().columns(positions),
    x.columns(positions).minus(as_row(cut.particular)),
  )

  grid.columns_pass_through(coefficients, whole.differences.grid(), positions)
  equal_by_entries(
    x.columns(positions).minus(as_row(cut.particular)),
    x.minus(as_row(whole.particular)).columns(positions),
  )
}

proof fn cut_loses_nothing(
  cut: Solutions,
  whole: Solutions,
  positions: [Int],
  coefficients: Grid,
  x: Grid,
) {
  require cut.has_columns_of(whole, positions) and whole.gives(coefficients, x)
  claim cut.includes(x.columns(positions))

  difference = x.columns(positions).minus(as_row(cut.particular))
  kept_entries_combine(cut, whole, positions, coefficients, x)
  grid.within_is_transitive(
    difference,
    whole.differences.grid().columns(positions),
    cut.differences.grid(),
  )
}

proof fn cut_gains_nothing(cut: Solutions, whole: Solutions, positions: [Int], kept: Grid) {
  require cut.has_columns_of(whole, positions) and cut.includes(kept)
  claim any x: Grid { whole.includes(x) and x.columns(positions) == kept }

  (particular, differences) = (as_row(whole.particular), whole.differences.grid())
  difference = kept.minus(as_row(cut.particular))
  grid.within_is_transitive(difference, cut.differences.grid(), differences.columns(positions))
  prove every coefficients: Grid {
    if combines(coefficients, differences.columns(positions), difference) {
      any x: Grid { whole.includes(x) and x.columns(positions) == kept }
    }
  } by {
    // The solution is particular + coefficients * differences, written with a Grid's `minus`.
    opposite = particular.minus(particular).minus(particular)
    solution = coefficients.times(differences).minus(opposite)
    equal_by_entries(solution.minus(particular), coefficients.times(differences))
    kept_entries_combine(cut, whole, positions, coefficients, solution)
    equal_by_entries(solution.columns(positions), kept)
  }
}

proof fn cut_is_exact(cut: Solutions, whole: Solutions, positions: [Int]) {
  spec columns = whole.differences.grid().columns(positions)
  spec form = cut.hermite.form.grid()

  require every position in positions { 0 <= position < whole.particular.size }
  require as_row(cut.particular) == as_row(whole.particular).columns(positions)
  require cut.comes_from_form() and grid.have_same_lattice(columns, form)

  claim cut.are_cut_from(whole, positions)

  (basis, pivots) = (cut.differences.grid(), cut.hermite.pivot_columns)
  hermite_rule.zero_rows_add_nothing(form, pivots, basis, pivots)
  hermite_rule.zero_rows_add_nothing(basis, pivots, form, pivots)
  grid.same_lattice_is_transitive(columns, form, basis)
  prove every x: Grid {
    every coefficients: Grid {
      if whole.gives(coefficients, x) { cut.includes(x.columns(positions)) }
    }
  } by {
    cut_loses_nothing(cut, whole, positions, coefficients, x)
  }

  prove every kept: Grid {
    if cut.includes(kept) {
      any x: Grid { whole.includes(x) and x.columns(positions) == kept }
    }
  } by {
    cut_gains_nothing(cut, whole, positions, kept)
  }
}
