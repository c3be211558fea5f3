// Uses the package as another program would.
import lattice { Matrix }

test "a Hermite form can be checked by multiplying" {
  a = Matrix.of([[4, 6], [2, 8], [6, 14]])
  hermite = lattice.hermite_form(a)
  expect hermite.basis() == Matrix.of([[2, 8], [0, 10]])
  expect hermite.transform.matrix.times(a) == hermite.form
  expect hermite.transform.inverse.times(hermite.form) == a
  expect lattice.same_lattice(a, Matrix.of([[2, -2], [0, 10]]))
}

test "a Smith form can be checked by multiplying" {
  a = Matrix.of([[2, 0, 4], [0, 3, 3]])
  smith = lattice.smith_form(a)
  expect smith.invariant_factors == lattice.vector([1, 6]) and smith.rank() == 2
  expect smith.left.matrix.times(a).times(smith.right.matrix) == smith.form
  expect smith.left.inverse.times(smith.form).times(smith.right.inverse) == a
}

test "a system gives its solutions, or evidence that it has none" {
  a = Matrix.of([[6, 10]])
  :solvable(solutions) = lattice.solve(a, lattice.vector([2])) else panic("2 is even")
  expect a.times_vector(solutions.at(lattice.vector([7]))) == lattice.vector([2])

  :unsolvable(evidence) = lattice.solve(a, lattice.vector([3])) else panic("3 is odd")
  expect evidence.modulus == lattice.Integer(2) and evidence.rules_out(a, lattice.vector([3]))
}

test "LLL finds short vectors, and refuses dependent ones" {
  a = Matrix.of([[201, 37], [1648, 297]])
  reduced = lattice.lll_reduce(a)
  expect reduced.basis == Matrix.of([[1, 32], [40, 1]])
  expect reduced.transform.matrix.times(a) == reduced.basis
  expect lattice.lll_reduce(a, lattice.Delta { numerator: 1, denominator: 2 }).basis != a
  expect lattice.lll_reduce(Matrix.of([[1], [2]])) fails lattice.DependentRow { row: 1 }
}

test "LLL's delta is 99/100 unless another is given" {
  // The rows are orthogonal, and the first one's length squared is 1,000,000.
  just_enough = Matrix.of([[1000, 0, 0, 0, 0], [0, 900, 300, 300, 0]])  // 990,000
  too_short = Matrix.of([[1000, 0, 0, 0, 0], [0, 994, 39, 21, 1]])      // 989,999
  expect lattice.lll_reduce(just_enough).basis == just_enough
  expect lattice.lll_reduce(too_short).basis.rows == too_short.rows.reversed()
}

test "a failure prints as a sentence" {
  a = Matrix.of([[6, 10]])
  expect lattice.solve(a, lattice.vector([1, 2])) fails mismatch
    and "{mismatch}" == "expected a vector of size 1, but found one of size 2"
  expect lattice.lll_reduce(Matrix.of([[1, 2], [2, 4]])) fails dependent
    and "{dependent}" == "row 1, counting from 0, depends on the rows before it"

  :solvable(all) = lattice.solve(a, lattice.vector([2])) else panic("2 is even")
  expect all.keep([0, 2]) fails invalid
    and "{invalid}" == "position 2, counting from 0, doesn't exist or was already listed"
}

test "a modulus above zero doesn't mean that there's a fractional solution" {
  expect lattice.solve(Matrix.of([[2], [2]]), lattice.vector([1, 3])) is :unsolvable(why)
    and why.weights == lattice.vector([1, 0])
    and why.modulus == lattice.Integer(2)
}
