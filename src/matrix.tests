import ../test_helpers/drawn_matrices { Dimension, Sample, matrix_of }

expect Matrix.of([[1, 2], [3]]) fails SizeMismatch { expected: 2, found: 1 }
expect Matrix.of([]) == Matrix.zero(0, 0)
expect Matrix.zero(0, 2) != Matrix.zero(0, 3)
expect "{Matrix.of([[1, -2], [3, 4]])}" == "[[1, -2], [3, 4]]"
expect Matrix.identity(2) == Matrix.of([[1, 0], [0, 1]])

test "products worked by hand" {
  a = Matrix.of([[1, 2, 3], [4, 5, 6]])
  expect a.transposed() == Matrix.of([[1, 4], [2, 5], [3, 6]])
  expect a.transposed_from(1) == Matrix.of([[2, 5], [3, 6]])
  expect a.times(a.transposed()) == Matrix.of([[14, 32], [32, 77]])
  expect a.times_vector(vector([1, 0, -1])) == vector([-2, -2])
  expect a.combine_rows(vector([2, -1])) == vector([-2, -1, 0])
  expect a.row_range(1, 2) == Matrix.of([[4, 5, 6]])
}

test "columns come in the order that's asked for, and the shape holds with none" {
  a = Matrix.of([[1, 2, 3], [4, 5, 6]])
  expect a.columns([2, 0]) == Matrix.of([[3, 1], [6, 4]])
  expect a.columns([]) == Matrix.zero(2, 0)
  expect Matrix.zero(0, 3).columns([2, 0]) == Matrix.zero(0, 2)
}

test "a product through no columns is zero" {
  expect Matrix.zero(2, 0).times(Matrix.zero(0, 3)) == Matrix.zero(2, 3)
}

test "transposing reverses a product" (sample: Sample, width: Dimension, seed: u32) {
  a = matrix_of(sample)
  b = matrix_of(Sample { ..sample, row_count: sample.column_count, column_count: width, seed })
  expect a.times(b).transposed() == b.transposed().times(a.transposed())
  expect a.times(Matrix.identity(a.column_count)) == a
}
