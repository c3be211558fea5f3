// Small cases of the matrices that test/sparse.stet times.
import lattice { Matrix }
import ../test/sparse_matrices { circle }

test "a circle's edges join each corner to the last" {
  expect lattice.hermite_form(circle(5)).form == Matrix.of([
    [1, 0, 0, 0, -1],
    [0, 1, 0, 0, -1],
    [0, 0, 1, 0, -1],
    [0, 0, 0, 1, -1],
    [0, 0, 0, 0, 0],
  ])
}
