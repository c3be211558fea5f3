// Small cases of the matrices that test/sparse.stet times.
import lattice { Integer, Matrix, vector }
import ../test/sparse_matrices { circle, laplacian }

test "a circle's edges join each corner to the last" {
  expect lattice.hermite_form(circle(5)).form == Matrix.of([
    [1, 0, 0, 0, -1],
    [0, 1, 0, 0, -1],
    [0, 0, 1, 0, -1],
    [0, 0, 0, 1, -1],
    [0, 0, 0, 0, 0],
  ])
}

test "the sandpile groups of grids that wrap around" {
  expect lattice.smith_form(laplacian(4)).invariant_factors
    == vector([1, 1, 1, 1, 1, 1, 1, 1, 2, 2, 8, 24, 24, 24, 96])

  factors = lattice.smith_form(laplacian(12)).invariant_factors
  expect factors.size == 143 and factors.count(factor => factor == Integer(1)) == 120
  expect factors.last() == Integer(4_324_320)
}
