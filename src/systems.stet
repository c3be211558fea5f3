// Whole-number solutions of a * x = b, where each row of a is an equation.
//
// If u * transposed(a) = h is a Hermite form, then substituting x = y * u turns the system into
// y * h = b. The pivots settle y's first entries one at a time, and the rest are free.

part lemmas/systems

import ./grid { Grid, equal_by_entries, terms }
import ./hermite { Hermite }
import ./hermite_rule { is_zero_before }
import ./integer { Integer, is_multiple }
import ./matrix { Matrix, SizeMismatch, add_multiple, as_row, dot }

pub type Answer = solvable(Solutions) | unsolvable(Obstruction)

// Each solution is `particular` plus exactly one whole-number combination of the rows of
// `differences`. Those are the last rows of the transformation in `hermite`, which is the Hermite
// form of the transposed matrix.
pub type Solutions {
  pub readonly particular: List<Integer>,
  pub readonly differences: Matrix,
  pub readonly hermite: Hermite,
}
  claim @hermite.transform.matrix.rows.size == @particular.size
    and @hermite.pivot_columns.size <= @particular.size
  claim @differences.grid() == @hermite.transform.matrix.grid().block(
    @hermite.pivot_columns.size,
    0,
    @particular.size - @hermite.pivot_columns.size,
    @particular.size,
  )

// Evidence that there's no solution. Multiply each equation by its weight, and add them up. Each
// coefficient on the left is then a multiple of the modulus, but the right side isn't. If the
// modulus is zero, the sum says that zero equals something else.
pub type Obstruction {
  pub readonly weights: List<Integer>,
  pub readonly modulus: Integer,
  pub readonly hermite: Hermite,
}

// The system a * x = b, with x and b written as rows.
pub spec fn solves(a: Grid, x: Grid, b: Grid) -> Bool {
  x.is_sized(1, a.width) and x.times(a.transposed()) == b
}

pub spec fn has_no_solution(a: Grid, b: Grid) -> Bool {
  every x: Grid { not solves(a, x, b) }
}

// x = particular + coefficients * differences.
pub spec fn Solutions.gives(self, coefficients: Grid, x: Grid) -> Bool {
  coefficients.is_sized(1, @differences.rows.size)
    and x.is_sized(1, @particular.size)
    and x.minus(as_row(@particular)) == coefficients.times(@differences.grid())
}

// Just the solutions are given, and none by two choices of coefficients.
pub spec fn Solutions.are_all_of(self, a: Grid, b: Grid) -> Bool {
  every x: Grid {
    solves(a, x, b) == (any coefficients: Grid { @gives(coefficients, x) }) and every first: Grid {
      every second: Grid {
        if @gives(first, x) and @gives(second, x) { first == second }
      }
    }
  }
}

pub spec fn Obstruction.is_evidence_for(self, a: Grid, b: Grid) -> Bool {
  (weights, modulus) = (as_row(@weights), @modulus.value())
  weights.width == a.height
    and weights.width == b.width
    and (every j in 0..a.width { is_multiple(weights.times(a).at(0, j), modulus) })
    and not is_multiple(weights.times(b.transposed()).at(0, 0), modulus)
}

pub spec fn Answer.is_right_for(self, a: Grid, b: Grid) -> Bool {
  match self {
    :solvable(solutions) => solves(a, as_row(solutions.particular), b)
      and solutions.are_all_of(a, b)
      and solutions.hermite.transform.turns(a.transposed(), solutions.hermite.form.grid())
    :unsolvable(obstruction) => has_no_solution(a, b)
      and obstruction.is_evidence_for(a, b)
      and obstruction.hermite.transform.turns(a.transposed(), obstruction.hermite.form.grid())
  }
}

pub fn solve(a: Matrix, b: [Integer]) -> Answer fails SizeMismatch {
  claim succeeds == (b.size == a.rows.size)
  claim if succeeds { result.is_right_for(a.grid(), as_row(b)) }

  if b.size != a.rows.size { fail SizeMismatch { expected: a.rows.size, found: b.size } }

  hermite = Hermite.of(a.transposed())
  (y, rest) = divide_by_form(b, hermite)
  if rest.find_where(entry => not entry.is_zero()) is some(equation) {
    obstruction = Obstruction.at(equation, hermite)
    if not obstruction.rules_out(a, b) { panic("the evidence against a solution is wrong") }
    return :unsolvable(obstruction)
  }

  particular = hermite.transform.matrix.combine_rows(y)
  proof equal_by_entries(as_row(y).times(hermite.form.grid()), as_row(b))
  proof grid.regroups(as_row(y), hermite.transform.matrix.grid(), a.grid().transposed())

  differences = hermite.transform.matrix.row_range(hermite.rank(), a.column_count)
  solutions = Solutions { particular, differences, hermite }
  proof solutions_are_complete(solutions, a.grid(), as_row(b))
  :solvable(solutions)
}

// Returns a y, and the rest b - y * form, which is as small as it can be in each pivot's column.
fn divide_by_form(b: [Integer], hermite: Hermite) -> (List<Integer>, List<Integer>) {
  spec form = hermite.form.grid()

  proved require b.size == form.width
  claim result.0.size == form.height and result.1.size == b.size
  claim every j in 0..b.size {
    result.1[j].value() == b[j].value() - as_row(result.0).times(form).at(0, j)
  }

  var y = List.filled(hermite.form.rows.size, Integer(0)), rest = copy b
  for row, column in hermite.pivot_columns {
    invariant every j in 0..b.size {
      rest[j].value() == b[j].value() - terms(as_row(y), form, 0, j, row)
    }

    spec before = as_row(y)
    y[row] = rest[column].divide(hermite.form.rows[row][column]).quotient
    prove every j in 0..b.size {
      terms(as_row(y), form, 0, j, row) == terms(before, form, 0, j, row)
    } by {
      grid.same_terms(as_row(y), form, 0, j, before, form, 0, j, row)
    }

    add_multiple(edit rest, y[row].negated(), hermite.form.rows[row])
  }

  prove every j in 0..b.size {
    terms(as_row(y), form, 0, j, y.size) == terms(as_row(y), form, 0, j, hermite.pivot_columns.size)
  } by {
    grid.zero_terms(as_row(y), form, 0, j, hermite.pivot_columns.size, y.size)
  }

  (y, rest)
}

// Returns the solution that has these coefficients, one for each row of `differences`.
pub fn Solutions.at(self, coefficients: [Integer]) -> List<Integer> {
  require coefficients.size == @differences.rows.size
  claim @gives(as_row(coefficients), as_row(result))

  var solution = @differences.combine_rows(coefficients)
  add_multiple(edit solution, Integer(1), @particular)
  solution
}

// Returns the coefficients for which `at` gives x, or none if x isn't a solution.
pub fn Solutions.coefficients_of(self, x: [Integer]) -> List<Integer>? {
  require x.size == @particular.size
  claim if result is some(found) {
    @gives(as_row(found), as_row(x))
  } else {
    every coefficients: Grid { not @gives(coefficients, as_row(x)) }
  }

  var difference = copy x
  add_multiple(edit difference, Integer(-1), @particular)
  y = @hermite.transform.inverse.combine_rows(difference)
  rank = @hermite.rank()

  proof equal_by_entries(as_row(difference), as_row(x).minus(as_row(@particular)))
  proof equal_by_entries(as_row(y[rank..]), @free_part(as_row(x)))
  prove every coefficients: Grid {
    @gives(coefficients, as_row(x))
      == (is_zero_before(as_row(y), 0, rank) and coefficients == as_row(y[rank..]))
  } by {
    coordinates_are_coefficients(self, coefficients, as_row(x))
  }

  if y[..rank].all(entry => entry.is_zero()) { copy y[rank..] } else { none }
}

// Whether the weights and the modulus show that a * x = b has no solution.
pub fn Obstruction.rules_out(self, a: Matrix, b: [Integer]) -> Bool {
  claim result == @is_evidence_for(a.grid(), as_row(b))

  claim if result { has_no_solution(a.grid(), as_row(b)) }

  if @weights.size != a.rows.size or @weights.size != b.size { return false }
  left_side = a.combine_rows(@weights)
  if not left_side.all(coefficient => coefficient.is_multiple_of(@modulus)) { return false }

  right_side = dot(@weights, b)
  prove every x: Grid {
    if solves(a.grid(), x, as_row(b)) { is_multiple(right_side.value(), @modulus.value()) }
  } by {
    weights_apply(as_row(@weights), @modulus.value(), a.grid(), x, as_row(b))
  }

  not right_side.is_multiple_of(@modulus)
}

// Makes the evidence from the first equation that can't be met along with those before it. The
// weights cancel the unknowns that the earlier equations settled, which leaves one unknown or none.
fn Obstruction.at(equation: Size, take hermite: Hermite) -> Obstruction {
  settled = hermite.pivot_columns.count(column => column < equation)
  rows = hermite.form.rows

  // Starting from the product of the pivots makes each division exact.
  var weights = List.filled(hermite.form.column_count, Integer(0))
  weights[equation] = Integer(1)
  for row, column in hermite.pivot_columns[..settled] {
    weights[equation] = weights[equation].times(rows[row][column])
  }

  for row, column in reverse hermite.pivot_columns[..settled] {
    weights[column] = dot(rows[row], weights).exact_quotient(rows[row][column]).negated()
  }

  remove_common_factor(edit weights)
  modulus = if settled < hermite.rank() { dot(rows[settled], weights) } else { Integer(0) }
  Obstruction { weights, modulus, hermite }
}

// The entries can't all be zero.
fn remove_common_factor(edit entries: [Integer]) {
  var factor = Integer(0)
  for entry in entries { factor = factor.gcd(entry) }
  for edit entry in entries { entry = entry.exact_quotient(factor) }
}
