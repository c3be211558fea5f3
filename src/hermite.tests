import tasks
import ./integer { Integer }
import ../test_helpers/drawn_matrices {
  Sample, expect_reversible, matrix_of, random_matrix, shuffled,
}

test "a form worked by hand" {
  hermite = Hermite.of(Matrix.of([[2, 3, 6, 2], [5, 6, 1, 6], [8, 3, 1, 1]]))
  expect hermite.form == Matrix.of([[1, 0, 50, -11], [0, 3, 28, -2], [0, 0, 61, -13]])
  expect hermite.transform.matrix == Matrix.of([[9, -5, 1], [5, -2, 0], [11, -6, 1]])
}

test "zero rows go last, and columns without pivots are passed over" {
  hermite = Hermite.of(Matrix.of([[0, 0, 0, 0], [0, 0, 0, -5], [0, -4, 6, 1], [0, 6, -9, 1]]))
  expect hermite.pivot_columns == [1, 3]
  expect hermite.basis() == Matrix.of([[0, 2, -3, 2], [0, 0, 0, 5]])
}

// The definition, read from the matrix alone.
fn expect_hermite_form(form: Matrix) -> List<Size> {
  var pivots = List<Size>()
  for i, row in form.rows {
    column = row.find_where(entry => not entry.is_zero()) else continue
    expect pivots.size == i and pivots.all(earlier => earlier < column)
    expect row[column].sign() > 0
    expect form.rows[..i].all(above => above[column].sign() >= 0)
    expect form.rows[..i].all(above => above[column].compare(row[column]) < 0)
    pivots.push(column)
  }

  pivots
}

test "the result is a Hermite form of the input" (sample: Sample) {
  a = matrix_of(sample)
  hermite = Hermite.of(a)
  expect expect_hermite_form(hermite.form) == hermite.pivot_columns
  expect hermite.transform.matrix.times(a) == hermite.form
  expect_reversible(hermite.transform)
}

test "other generators of a lattice give the same form" (sample: Sample, seed: u32) {
  a = matrix_of(sample)
  if a.rows.is_empty() { return }
  padded = Matrix.of_integers(a.rows + [a.rows[0], List.filled(a.column_count, Integer(0))])
  expect same_lattice(a, shuffled(padded, seed))
}

test "doubling a basis vector gives another lattice" (sample: Sample, seed: u32) {
  basis = Hermite.of(matrix_of(sample)).basis()
  if basis.rows.is_empty() { return }
  var rows = copy basis.rows
  for edit entry in rows[seed % rows.size] { entry = entry.times(Integer(2)) }
  expect not same_lattice(basis, shuffled(Matrix.of_integers(rows), seed))
}

test "batches give the basis that all of the rows give at once" (sample: Sample, count: u8) {
  a = random_matrix(count % 32, sample.column_count, sample.entries, sample.seed)
  expect hermite_in_batches(a).basis() == Hermite.of(a).basis()
}

expect same_lattice(Matrix.zero(0, 2), Matrix.zero(3, 2))
expect not same_lattice(Matrix.of([[2, 0], [0, 1]]), Matrix.of([[1, 0], [0, 2]]))

expect same_lattice(Matrix.zero(1, 2), Matrix.zero(1, 3)) fails SizeMismatch {
  expected: 2,
  found: 3,
}

test "a matrix that's already in Hermite form is left alone" (sample: Sample) {
  form = Hermite.of(matrix_of(sample)).form
  expect Hermite.of(form).transform.matrix == Matrix.identity(form.rows.size)
}

test "comparing long lists of short vectors takes little memory" {
  a = random_matrix(2000, 3, :even, 1)
  b = Matrix.of_integers(a.rows + [matrix.vector([0, 0, 1])])

  // The lists take well under a megabyte.
  answers = tasks.isolated(limits: tasks.Limits { memory: 16 << 20 }, () => {
    (same_lattice(a, Matrix.of([[2, 0, 0], [0, 2, 0], [0, 0, 2]])), same_lattice(a, b))
  })

  expect answers == (true, false)
}
