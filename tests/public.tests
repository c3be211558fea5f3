// Uses the package as another program would.
import lattice { Matrix }

test "a Hermite form can be checked by multiplying" {
  a = Matrix.of([[4, 6], [2, 8], [6, 14]])
  hermite = lattice.hermite_form(a)
  expect hermite.basis() == Matrix.of([[2, 8], [0, 10]])
  expect hermite.transform.matrix.times(a) == hermite.form
  expect hermite.transform.inverse.times(hermite.form) == a
  expect lattice.same_lattice(a, Matrix.of([[2, -2], [0, 10]]))
}

test "a Smith form can be checked by multiplying" {
  a = Matrix.of([[2, 0, 4], [0, 3, 3]])
  smith = lattice.smith_form(a)
  expect smith.invariant_factors == lattice.vector([1, 6]) and smith.rank() == 2
  expect smith.left.matrix.times(a).times(smith.right.matrix) == smith.form
  expect smith.left.inverse.times(smith.form).times(smith.right.inverse) == a
}
