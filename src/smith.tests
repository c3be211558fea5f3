import ../test_helpers/drawn_matrices { Sample, expect_reversible, matrix_of, shuffled }
import ./matrix { vector }

fn diagonal(entries: [Integer], row_count: Size, column_count: Size) -> Matrix {
  var matrix = Matrix.zero(row_count, column_count)
  for i, entry in entries { matrix.set(i, i, entry) }
  matrix
}

// Only one matrix meets this definition, so it settles that the answer is right.
fn checked_factors(a: Matrix) -> List<Integer> {
  smith = Smith.of(a)
  factors = smith.invariant_factors
  expect smith.form == diagonal(factors, a.rows.size, a.column_count)
  expect factors.all(factor => factor.sign() > 0)
  for i in 1..factors.size { expect factors[i].divide(factors[i - 1]).remainder.is_zero() }
  expect smith.left.matrix.times(a).times(smith.right.matrix) == smith.form
  expect_reversible(smith.left)
  expect_reversible(smith.right)
  factors
}

expect checked_factors(Matrix.of([[2, 4, 4], [-6, 6, 12], [10, 4, 16]])) == vector([2, 2, 156])
expect checked_factors(Matrix.of([[0, 0, 0], [0, 0, -6]])) == vector([6])
expect checked_factors(diagonal(vector([6, 0, 10, 15]), 4, 4)) == vector([1, 30, 30])

test "the result is a Smith form of the input" (sample: Sample) {
  a = matrix_of(sample)
  expect checked_factors(a) == checked_factors(a.transposed())
}

test "a diagonal is sorted into divisors, however it's disguised" (entries: [i8; 6], seed: u32) {
  a = diagonal(entries.map(n => Integer(n)), 6, 7)
  expect checked_factors(a) == checked_factors(shuffled(shuffled(a, seed).transposed(), seed))
}

test "a long diagonal gathers its factors at the end" {
  factors = checked_factors(diagonal(List.filled_by(40, i => Integer(40 - i)), 40, 40))
  expect factors.count(factor => factor == Integer(1)) == 20
  expect factors.last() == Integer(5_342_931_457_063_200)  // The least multiple of 1 to 40.
}
