// Small cases of the matrices that test/timed.sh and slow/full_size.stet time.
import lattice { Integer, Matrix, vector }
import ../test_helpers/sparse_matrices {
  circle, congruences, laplacian, remainders, with_first_column_last,
}

test "a circle's edges join each corner to the last" {
  expect lattice.hermite_form(circle(5)).form == Matrix.of([
    [1, 0, 0, 0, -1],
    [0, 1, 0, 0, -1],
    [0, 0, 1, 0, -1],
    [0, 0, 0, 1, -1],
    [0, 0, 0, 0, 0],
  ])
}

test "the sandpile groups of grids that wrap around" {
  expect lattice.smith_form(laplacian(4)).invariant_factors
    == vector([1, 1, 1, 1, 1, 1, 1, 1, 2, 2, 8, 24, 24, 24, 96])

  factors = lattice.smith_form(laplacian(12)).invariant_factors
  expect factors.size == 143 and factors.count(factor => factor == Integer(1)) == 120
  expect factors.last() == Integer(4_324_320)
}

test "four congruences leave 52 plus the multiples of 210" {
  (a, x) = each((congruences(4), 0), (with_first_column_last(congruences(4)), 4))
  :solvable(all) = lattice.solve(a, remainders(4)) else panic("52 is a solution")
  kept = all.keep([x])
  expect kept.differences == Matrix.of([[210]]) and kept.coefficients_of(vector([52])) is not none
}
