// Whole-number solutions of a * x = b, where each row of a is an equation.
//
// If u * transposed(a) = h is a Hermite form, then substituting x = y * u turns the system into
// y * h = b. The pivots settle y's first entries one at a time, and the rest are free.

part lemmas/systems, lemmas/cutting

import ./form_division { coefficients_in_basis, divide_by_form }
import ./grid { Grid, combines, equal_by_entries }
import ./hermite { Hermite }
import ./hermite_rule { is_zero_before }
import ./integer { Integer }
import ./matrix { Matrix, SizeMismatch, add_multiple, as_row, entries_at }
import ./obstruction { Obstruction, rest_gives_obstruction }
import ./system_rule { has_no_solution, obstruction_leaves_no_solution, solves }

pub type Answer = solvable(Solutions) | unsolvable(Obstruction)

// Each solution is `particular` plus exactly one whole-number combination of the rows of
// `differences`. From `solve`, `hermite` is the Hermite form of the transposed matrix, and the
// differences are the last rows of its transformation. From `keep`, it's the Hermite form of the
// earlier differences' kept columns, and the differences are its basis.
pub type Solutions {
  pub readonly particular: List<Integer>,
  pub readonly differences: Matrix,
  pub readonly hermite: Hermite,
}
  claim @differences.column_count == @particular.size
  claim @comes_from_transform() or @comes_from_form()

pub spec fn Solutions.comes_from_transform(self) -> Bool {
  (u, rank) = (@hermite.transform.matrix.grid(), @hermite.pivot_columns.size)
  size = @particular.size
  u.height == size and rank <= size and @differences.grid() == u.block(rank, 0, size - rank, size)
}

pub spec fn Solutions.comes_from_form(self) -> Bool {
  @differences.grid() == @hermite.form.grid().top(@hermite.pivot_columns.size)
}

// No unknown has this position, or it was listed twice.
pub data InvalidPosition { position: Int }

pub InvalidPosition is Shown {
  fn text(self) -> Text {
    "position {@position}, counting from 0, doesn't exist or was already listed"
  }
}

// x = particular + coefficients * differences.
pub spec fn Solutions.gives(self, coefficients: Grid, x: Grid) -> Bool {
  coefficients.is_sized(1, @differences.rows.size)
    and x.is_sized(1, @particular.size)
    and x.minus(as_row(@particular)) == coefficients.times(@differences.grid())
}

// Just the solutions are given, and none by two choices of coefficients.
pub spec fn Solutions.are_all_of(self, a: Grid, b: Grid) -> Bool {
  every x: Grid {
    solves(a, x, b) == (any coefficients: Grid { @gives(coefficients, x) }) and every first: Grid {
      every second: Grid {
        if @gives(first, x) and @gives(second, x) { first == second }
      }
    }
  }
}

pub spec fn Solutions.includes(self, x: Grid) -> Bool {
  any coefficients: Grid { @gives(coefficients, x) }
}

// These are just the whole set's vectors, each with only its entries at the positions.
pub spec fn Solutions.are_cut_from(self, whole: Solutions, positions: [Int]) -> Bool {
  every kept: Grid {
    @includes(kept) == (any x: Grid { whole.includes(x) and x.columns(positions) == kept })
  }
}

pub spec fn Solutions.have_unique_coefficients(self) -> Bool {
  every x: Grid {
    every first: Grid {
      every second: Grid {
        if @gives(first, x) and @gives(second, x) { first == second }
      }
    }
  }
}

// The first `count` positions exist, and none of them is repeated.
pub spec fn are_valid(positions: [Int], count: Int, unknown_count: Int) -> Bool {
  count <= positions.size and every k in 0..count {
    0 <= positions[k] < unknown_count and every i in 0..k { positions[i] != positions[k] }
  }
}

pub spec fn is_first_invalid(position: Int, positions: [Int], unknown_count: Int) -> Bool {
  any k in 0..positions.size {
    positions[k] == position
      and are_valid(positions, k, unknown_count)
      and not are_valid(positions, k + 1, unknown_count)
  }
}

pub spec fn Answer.is_right_for(self, a: Grid, b: Grid) -> Bool {
  match self {
    :solvable(solutions) => solves(a, as_row(solutions.particular), b)
      and solutions.are_all_of(a, b)
      and solutions.comes_from_transform()
      and solutions.hermite.transform.turns(a.transposed(), solutions.hermite.form.grid())
    :unsolvable(obstruction) => has_no_solution(a, b)
      and obstruction.is_evidence_for(a, b)
      and obstruction.hermite.transform.turns(a.transposed(), obstruction.hermite.form.grid())
  }
}

pub fn solve(a: Matrix, b: [Integer]) -> Answer fails SizeMismatch {
  claim succeeds == (b.size == a.rows.size)
  claim if succeeds { result.is_right_for(a.grid(), as_row(b)) }

  if b.size != a.rows.size { fail SizeMismatch { expected: a.rows.size, found: b.size } }

  hermite = Hermite.of(a.transposed())
  (y, rest) = divide_by_form(b, hermite)
  if rest.find_where(entry => not entry.is_zero()) is some(equation) {
    obstruction = Obstruction.at(equation, hermite)
    proof rest_gives_obstruction(
      obstruction,
      a.grid(),
      as_row(b),
      as_row(y),
      as_row(rest),
      equation,
    )
    proof obstruction_leaves_no_solution(
      as_row(obstruction.weights),
      obstruction.modulus.value(),
      a.grid(),
      as_row(b),
    )
    return :unsolvable(obstruction)
  }

  particular = hermite.transform.matrix.combine_rows(y)
  proof equal_by_entries(as_row(y).times(hermite.form.grid()), as_row(b))
  proof grid.regroups(as_row(y), hermite.transform.matrix.grid(), a.grid().transposed())

  differences = hermite.transform.matrix.row_range(hermite.rank(), a.column_count)
  solutions = Solutions { particular, differences, hermite }
  proof solutions_are_complete(solutions, a.grid(), as_row(b))
  :solvable(solutions)
}

// Returns the solution that has these coefficients, one for each row of `differences`.
pub fn Solutions.at(self, coefficients: [Integer]) -> List<Integer> {
  require coefficients.size == @differences.rows.size
  claim @gives(as_row(coefficients), as_row(result))

  var solution = @differences.combine_rows(coefficients)
  add_multiple(edit solution, Integer(1), @particular)
  solution
}

// Returns the coefficients for which `at` gives x, or none if x isn't a solution.
pub fn Solutions.coefficients_of(self, x: [Integer]) -> List<Integer>? {
  require x.size == @particular.size
  claim if result is some(found) {
    @gives(as_row(found), as_row(x))
  } else {
    every coefficients: Grid { not @gives(coefficients, as_row(x)) }
  }

  var difference = copy x
  add_multiple(edit difference, Integer(-1), @particular)
  proof equal_by_entries(as_row(difference), as_row(x).minus(as_row(@particular)))

  // A cut-down set's differences, such as (4), needn't be rows of any reversible transformation.
  // No field marks those sets, since a new one would break callers' patterns that list them all.
  if @hermite.has_basis(@differences) { return coefficients_in_basis(difference, @hermite) }

  y = @hermite.transform.inverse.combine_rows(difference)
  rank = @hermite.rank()

  proof equal_by_entries(as_row(y[rank..]), @free_part(as_row(x)))
  prove every coefficients: Grid {
    @gives(coefficients, as_row(x))
      == (is_zero_before(as_row(y), 0, rank) and coefficients == as_row(y[rank..]))
  } by {
    coordinates_are_coefficients(self, coefficients, as_row(x))
  }

  if y[..rank].all(entry => entry.is_zero()) { copy y[rank..] } else { none }
}

// Returns the same solutions with only the unknowns at these positions, in this order. It fails
// with the first position that doesn't exist or was already listed.
pub fn Solutions.keep(self, positions: [Int]) -> Solutions fails InvalidPosition {
  spec columns = @differences.grid().columns(positions)

  claim succeeds == are_valid(positions, positions.size, @particular.size)
  claim if fails InvalidPosition { position } {
    is_first_invalid(position, positions, @particular.size)
  }

  claim if succeeds {
    result.are_cut_from(self, positions) and result.have_unique_coefficients()
  }

  claim if succeeds {
    as_row(result.particular) == as_row(@particular).columns(positions)
  }

  claim if succeeds {
    result.comes_from_form() and result.hermite.transform.turns(columns, result.hermite.form.grid())
  }

  check_positions(positions, @particular.size)

  // Without the other columns, the differences may depend on each other. A basis of their lattice
  // gives each solution just one choice of coefficients again.
  hermite = Hermite.of(@differences.columns(positions))
  particular = entries_at(@particular, positions)
  cut = Solutions { particular, differences: hermite.basis(), hermite }
  proof cut_is_exact(cut, self, positions)
  proof basis_gives_each_once(cut)
  cut
}

fn check_positions(positions: [Int], unknown_count: Size) fails InvalidPosition {
  claim succeeds == are_valid(positions, positions.size, unknown_count)
  claim if fails InvalidPosition { position } {
    is_first_invalid(position, positions, unknown_count)
  }

  var is_listed = List.filled(unknown_count, false)
  for k, position in positions {
    invariant every j in 0..unknown_count {
      is_listed[j] == (any i in 0..k { positions[i] == j })
    }

    if not (0 <= position < unknown_count) or is_listed[position] {
      fail InvalidPosition { position }
    }

    is_listed[position] = true
  }
}
