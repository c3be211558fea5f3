import big
import random
import ./hermite { Hermite }
import ../test_helpers/drawn_matrices {
  Sample, expect_reversible, matrix_of, random_matrix, shuffled,
}

const classic = Delta { numerator: 3, denominator: 4 }
const strong = Delta { numerator: 99, denominator: 100 }
const weak = Delta { numerator: 26, denominator: 100 }

// The definition is checked by plain Gram-Schmidt, on fractions of the standard library's numbers.
data Fraction { top: big.Integer, bottom: big.Integer }

fn fraction(top: big.Integer, bottom: big.Integer) -> Fraction {
  common = top.magnitude.gcd(bottom.magnitude).to_integer().mul_int(bottom.sign())
  [reduced_top, reduced_bottom] = [top, bottom].map(n => {
    n.div_rem_floor(common)?.quotient else panic("it divided by zero")
  }) else panic("there are two")

  Fraction { top: reduced_top, bottom: reduced_bottom }
}

fn ratio(top: Int, bottom: Int) -> Fraction {
  fraction(big.Integer.from_int(top), big.Integer.from_int(bottom))
}

fn Fraction.of(n: Integer) -> Fraction {
  fraction(big.Integer.parse_decimal("{n}") else panic("it's a number"), big.Integer.from_int(1))
}

fn Fraction.minus(self, other: Fraction) -> Fraction {
  fraction(@top.mul(other.bottom).sub(other.top.mul(@bottom)), @bottom.mul(other.bottom))
}

fn Fraction.times(self, other: Fraction) -> Fraction {
  fraction(@top.mul(other.top), @bottom.mul(other.bottom))
}

fn Fraction.over(self, other: Fraction) -> Fraction {
  fraction(@top.mul(other.bottom), @bottom.mul(other.top))
}

fn Fraction.is_at_most(self, other: Fraction) -> Bool { @minus(other).top.sign() <= 0 }

fn inner(a: [Fraction], b: [Fraction]) -> Fraction {
  var negative = ratio(0, 1)
  for i, entry in a { negative = negative.minus(entry.times(b[i])) }
  ratio(0, 1).minus(negative)
}

fn is_reduced(basis: Matrix, delta: Delta) -> Bool {
  var orthogonal = List<List<Fraction>>()
  for row in basis.rows {
    original = row.map(n => Fraction.of(n))
    var rest = copy original, mu = ratio(0, 1)
    for earlier in orthogonal {
      mu = inner(original, earlier).over(inner(earlier, earlier))
      if not mu.times(mu).is_at_most(ratio(1, 4)) { return false }
      for j, entry in earlier { rest[j] = rest[j].minus(mu.times(entry)) }
    }

    if orthogonal.last() is some(previous) {
      share = ratio(delta.numerator, delta.denominator).minus(mu.times(mu))
      if not share.times(inner(previous, previous)).is_at_most(inner(rest, rest)) { return false }
    }

    orthogonal.push(rest)
  }

  true
}

expect not is_reduced(Matrix.of([[1, 0], [1, 1]]), classic)
expect not is_reduced(Matrix.of([[2, 0], [0, 1]]), classic)

test "a basis worked by hand" {
  reduced = ReducedBasis.of(Matrix.of([[1, 1, 1], [-1, 0, 2], [3, 5, 6]]), classic)
  expect reduced.basis == Matrix.of([[0, 1, 0], [1, 0, 1], [-1, 0, 2]])
}

test "a basis that only just meets both conditions is left alone" {
  basis = Matrix.of([[2, 0, 0], [1, 1, 1]])
  expect ReducedBasis.of(basis, classic).basis == basis
  expect ReducedBasis.of(basis, strong).basis != basis
}

fn expect_reduction(a: Matrix, delta: Delta) {
  reduced = ReducedBasis.of(a, delta)
  expect is_reduced(reduced.basis, delta)
  expect reduced.transform.matrix.times(a) == reduced.basis
  expect_reversible(reduced.transform)
}

test "independent rows are reduced, and others refused" (sample: Sample, seed: u32) {
  a = shuffled(matrix_of(sample), seed)
  delta = [classic, strong, weak][seed % 3]
  for row in 0..a.rows.size {
    if Hermite.of(a.row_range(0, row + 1)).rank() == row {
      expect ReducedBasis.of(a, delta) fails DependentRow { row: found } and found == row
      expect_reduction(a.row_range(0, row), delta)
      return
    }
  }

  expect_reduction(a, delta)
}

test "a long and skewed basis is reduced" {
  expect_reduction(Hermite.of(random_matrix(12, 12, :medium, 1)).form, strong)
}

test "a basis of many rows is reduced" {
  expect_reduction(shuffled(random_matrix(24, 26, :tiny, 1), 1), each(weak, strong))
}

test "every row is shortened against every earlier one, however far apart they are" {
  size = 70
  var a = Matrix.identity(size)
  for i in 0..size {
    for j in 0..i { a.set(i, j, Integer(i + j)) }
  }

  expect ReducedBasis.of(a, strong).basis == Matrix.identity(size)
}

test "a dependent row is found far down, even if it takes fractions to make it" {
  independent = random_matrix(20, 24, :tiny, 2)
  sum = independent.combine_rows(List.filled(20, Integer(1)))
  doubled = independent.rows.map(row => row.map(n => n.times(Integer(2))))
  a = Matrix.of_integers(doubled + [sum, sum])
  expect ReducedBasis.of(a, strong) fails DependentRow { row: 20 }
}

test "a dependent row is refused at once, though the rows before it are slow to reduce" {
  // This is a knapsack problem, whose weights have 2,000 digits.
  size = 20
  var rng = random.new(1), a = Matrix.zero(size, size + 1)
  for i in 0..size {
    digits = List.filled_by(2000, _ => "{rng.below(10)}").join("")
    a.set(i, i, Integer(1))
    a.set(i, size, Integer.parse(digits) else panic("they're digits"))
  }

  repeated = Matrix.of_integers(a.rows + [a.rows[0]])
  expect ReducedBasis.of(repeated, strong) fails DependentRow { row: 20 }
}

expect ReducedBasis.of(Matrix.zero(1, 2), strong) fails DependentRow { row: 0 }
expect ReducedBasis.of(Matrix.of([[2, 4], [3, 6]]), strong) fails DependentRow { row: 1 }
