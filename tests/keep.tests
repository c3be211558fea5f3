// Cuts sets of solutions down to some of their unknowns, as another program would.
import lattice { Integer, InvalidPosition, Matrix, Solutions, vector }

fn solutions_of(equations: [List<Int>], right_side: [Int]) -> Solutions {
  answer = lattice.solve(Matrix.of(equations), vector(right_side))
  :solvable(solutions) = answer else panic("it should have a solution")
  solutions
}

// Whether x has coefficients. Any that it has must give it back.
fn has(solutions: Solutions, x: [Integer]) -> Bool {
  coefficients = solutions.coefficients_of(x) else return false
  expect solutions.at(coefficients) == x
  true
}

// The solutions have to be the start plus the multiples of the step.
fn expect_line(solutions: Solutions, start: [Int], step: List<Int>) {
  expect has(solutions, vector(start)) and solutions.differences.row_count() == 1
  expect lattice.same_lattice(solutions.differences, Matrix.of([step]))
}

test "i goes up in fours from 1" {
  i = solutions_of([[1, -4]], [1]).keep([0])
  expect_line(i, [1], [4])
  expect has(i, vector([9])) and has(i, vector([-3])) and not has(i, vector([7]))
}

test "two remainders make one" {
  x = solutions_of([[1, -3, 0], [1, 0, -5]], [2, 3]).keep([0])
  far = Integer.parse("15{"0".repeat(29)}8") else panic("it's a number")
  expect_line(x, [8], [15])
  expect has(x, vector([23])) and has(x, [far]) and not has(x, vector([13]))
}

test "a set is cut down again by its new positions, and the original stays" {
  all = solutions_of([[1, -3, 0], [1, 0, -5]], [2, 3])
  t_and_x = all.keep([2, 0])
  expect_line(t_and_x, [1, 8], [3, 15])
  expect_line(t_and_x.keep([1]), [8], [15])
  expect t_and_x.keep([2]) fails InvalidPosition { position: 2 }
  expect has(all, vector([8, 2, 1]))
}

test "the kept entries come in the order that was listed" {
  j_and_i = solutions_of([[1, 0, -2, 0], [0, 1, 0, -3]], [0, 1]).keep([1, 0])
  expect has(j_and_i, vector([4, 6])) and not has(j_and_i, vector([6, 4]))
}

test "a single solution has no differences" {
  y = solutions_of([[1, 1], [1, -1]], [5, 1]).keep([1])
  Solutions { particular, differences, hermite: _ } = y
  expect particular == vector([2]) and differences == Matrix.zero(0, 1)
  expect has(y, vector([2])) and not has(y, vector([3]))
}

test "all of the unknowns can be kept, in any order" {
  all = solutions_of([[6, 10]], [2])
  expect_line(all, [2, -1], [-5, 3])
  expect_line(all.keep([0, 1]), [2, -1], [-5, 3])
  expect_line(all.keep([1, 0]), [-1, 2], [3, -5])
}

test "the failure gives the first position that's missing or repeated" {
  all = solutions_of([[6, 10]], [2])
  expect all.keep([0, 2]) fails InvalidPosition { position: 2 }
  expect all.keep([1, 1, 5]) fails InvalidPosition { position: 1 }
  expect all.keep([1, 5, 1]) fails InvalidPosition { position: 5 }
  expect all.keep([0, 1, 1, 0]) fails InvalidPosition { position: 1 }
  expect all.keep([0, -1]) fails InvalidPosition { position: -1 }
  expect all.keep([each(Int.min_value(), Int.max_value())]) fails InvalidPosition { .. }
}

test "keeping none leaves just the empty vector" {
  nothing = solutions_of([[6, 10]], [2]).keep([])
  expect nothing.particular.is_empty() and nothing.differences == Matrix.zero(0, 0)
  expect has(nothing, []) and has(nothing.keep([]), [])
  expect nothing.keep([0]) fails InvalidPosition { position: 0 }
}

test "differences that come to depend on each other are merged, and those that vanish are dropped" {
  expect_line(solutions_of([[1, -4, -6]], [1]).keep([0]), [1], [2])
  expect solutions_of([[1, 0, 0]], [7]).keep([0]).differences == Matrix.zero(0, 1)
}

test "an unknown that's in no equation is kept with every value" {
  z_and_x = solutions_of([[1, -4, 0]], [1]).keep([2, 0])
  expect z_and_x.differences == Matrix.of([[1, 0], [0, 4]])
  expect has(z_and_x, vector([-7, 5])) and not has(z_and_x, vector([0, 3]))
}
