// Whole-number solutions of a * x = b, where each row of a is an equation.
//
// If u * transposed(a) = h is a Hermite form, then substituting x = y * u turns the system into
// y * h = b. The pivots settle y's first entries one at a time, and the rest are free.

import ./hermite { Hermite }
import ./integer { Integer }
import ./matrix { Matrix, SizeMismatch, add_multiple, dot }

pub type Answer = solvable(Solutions) | unsolvable(Obstruction)

// Each solution is `particular` plus exactly one whole-number combination of the rows of
// `differences`. Those are the last rows of the transformation in `hermite`, which is the Hermite
// form of the transposed matrix.
pub type Solutions {
  pub readonly particular: List<Integer>,
  pub readonly differences: Matrix,
  pub readonly hermite: Hermite,
}

// Evidence that there's no solution. Multiply each equation by its weight, and add them up. Each
// coefficient on the left is then a multiple of the modulus, but the right side isn't. If the
// modulus is zero, the sum says that zero equals something else.
pub type Obstruction {
  pub readonly weights: List<Integer>,
  pub readonly modulus: Integer,
  pub readonly hermite: Hermite,
}

pub fn solve(a: Matrix, b: [Integer]) -> Answer fails SizeMismatch {
  if b.size != a.rows.size { fail SizeMismatch { expected: a.rows.size, found: b.size } }

  hermite = Hermite.of(a.transposed())
  var y = List.filled(a.column_count, Integer(0)), rest = copy b
  for row, column in hermite.pivot_columns {
    y[row] = rest[column].divide(hermite.form.rows[row][column]).quotient
    add_multiple(edit rest, y[row].negated(), hermite.form.rows[row])
  }

  if rest.find_where(entry => not entry.is_zero()) is some(equation) {
    obstruction = Obstruction.at(equation, hermite)
    if not obstruction.rules_out(a, b) { panic("the evidence against a solution is wrong") }
    return :unsolvable(obstruction)
  }

  particular = hermite.transform.matrix.combine_rows(y)
  differences = hermite.transform.matrix.row_range(hermite.rank(), a.column_count)
  :solvable(Solutions { particular, differences, hermite })
}

// Returns the solution that has these coefficients, one for each row of `differences`.
pub fn Solutions.at(self, coefficients: [Integer]) -> List<Integer> {
  require coefficients.size == @differences.rows.size

  var solution = @differences.combine_rows(coefficients)
  add_multiple(edit solution, Integer(1), @particular)
  solution
}

// Returns the coefficients for which `at` gives x, or none if x isn't a solution.
pub fn Solutions.coefficients_of(self, x: [Integer]) -> List<Integer>? {
  require x.size == @particular.size

  var difference = copy x
  add_multiple(edit difference, Integer(-1), @particular)
  y = @hermite.transform.inverse.combine_rows(difference)
  rank = @hermite.rank()
  if y[..rank].all(entry => entry.is_zero()) { copy y[rank..] } else { none }
}

// Whether the weights and the modulus show that a * x = b has no solution.
pub fn Obstruction.rules_out(self, a: Matrix, b: [Integer]) -> Bool {
  @weights.size == a.rows.size
    and @weights.size == b.size
    and a.combine_rows(@weights).all(coefficient => coefficient.is_multiple_of(@modulus))
    and not dot(@weights, b).is_multiple_of(@modulus)
}

// Makes the evidence from the first equation that can't be met along with those before it. The
// weights cancel the unknowns that the earlier equations settled, which leaves one unknown or none.
fn Obstruction.at(equation: Size, take hermite: Hermite) -> Obstruction {
  settled = hermite.pivot_columns.count(column => column < equation)
  rows = hermite.form.rows

  // Starting from the product of the pivots makes each division exact.
  var weights = List.filled(hermite.form.column_count, Integer(0))
  weights[equation] = Integer(1)
  for row, column in hermite.pivot_columns[..settled] {
    weights[equation] = weights[equation].times(rows[row][column])
  }

  for row, column in reverse hermite.pivot_columns[..settled] {
    weights[column] = dot(rows[row], weights).exact_quotient(rows[row][column]).negated()
  }

  remove_common_factor(edit weights)
  modulus = if settled < hermite.rank() { dot(rows[settled], weights) } else { Integer(0) }
  Obstruction { weights, modulus, hermite }
}

// The entries can't all be zero.
fn remove_common_factor(edit entries: [Integer]) {
  var factor = Integer(0)
  for entry in entries { factor = factor.gcd(entry) }
  for edit entry in entries { entry = entry.exact_quotient(factor) }
}
