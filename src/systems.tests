import random
import ./matrices { Sample, expect_reversible, matrix_of, random_matrix }
import ./matrix { dot, vector }

fn solutions_of(a: Matrix, b: [Integer]) -> Solutions {
  :solvable(solutions) = solve(a, b) else panic("it should have a solution")
  solutions
}

fn random_vector(size: Size, seed: u32) -> List<Integer> {
  random_matrix(1, size, :medium, seed).rows[0]
}

expect solve(Matrix.zero(2, 3), vector([1])) fails SizeMismatch { expected: 2, found: 1 }
expect solutions_of(Matrix.of([[2, 1], [1, -1]]), vector([7, -1])).particular == vector([2, 3])
expect solutions_of(Matrix.zero(0, 2), []).differences == Matrix.identity(2)

test "a planted solution is among those found" (sample: Sample, seed: u32) {
  a = matrix_of(sample)
  x = random_vector(a.column_count, seed)
  solutions = solutions_of(a, a.times_vector(x))
  expect solutions.coefficients_of(x).map(coefficients => solutions.at(coefficients)) == x
}

test "each choice of coefficients gives its own solution" (sample: Sample, seed: u32, other: u32) {
  a = matrix_of(sample)
  b = a.times_vector(random_vector(a.column_count, seed))
  solutions = solutions_of(a, b)
  coefficients = random_vector(solutions.differences.rows.size, other)
  expect a.times_vector(solutions.at(coefficients)) == b
  expect solutions.coefficients_of(solutions.at(coefficients)) == coefficients
}

test "any right side gets solutions or evidence" (sample: Sample, seed: u32) {
  a = matrix_of(sample)
  b = random_matrix(1, a.rows.size, :sparse, seed).rows[0]
  hermite = match solve(a, b) {
    :solvable(solutions) => {
      expect a.times_vector(solutions.particular) == b
      solutions.hermite
    }
    :unsolvable(why) => {
      (weights, modulus) = (why.weights, why.modulus)
      expect a.transposed().times_vector(weights).all(entry => entry.is_multiple_of(modulus))
      expect not dot(weights, b).is_multiple_of(modulus) and modulus.sign() >= 0
      var common = Integer(0)
      for weight in weights { common = common.gcd(weight) }
      expect common == Integer(1)
      why.hermite
    }
  }

  expect hermite.transform.matrix.times(a.transposed()) == hermite.form
  expect_reversible(hermite.transform)
}

type Digit = Int where -3 <= it <= 3

test "it agrees with a search of a box" (first: [Digit; 4], second: [Digit; 4]) {
  a = Matrix.of([first, second].map(equation => equation[..3].map(n => Int(n))))
  answer = solve(a, vector([first[3], second[3]]))
  for n in 0..343 {
    (x, y, z) = (n % 7 - 3, n / 7 % 7 - 3, n / 49 - 3)
    is_solution = [first, second].all(e => e[0] * x + e[1] * y + e[2] * z == e[3])
    is_found = answer is :solvable(found) and found.coefficients_of(vector([x, y, z])) is not none
    expect is_found == is_solution
  }
}

// Returns none, some or all of the positions, in any order.
fn random_positions(unknown_count: Size, seed: u32) -> List<Int> {
  var rng = random.new(seed), positions = List.filled_by(unknown_count, i => Int(i))
  rng.shuffle(edit positions)
  positions.truncate(rng.below(unknown_count + 1))
  positions
}

// A slow model of a cut-down set: it adds an equation for each kept unknown, and solves afresh.
fn occurs(a: Matrix, b: [Integer], positions: [Int], values: [Integer]) -> Bool {
  var pins = Matrix.zero(positions.size, a.column_count)
  for row, position in positions { pins.set(row, position, Integer(1)) }
  solve(a.stacked(pins), b + values) is :solvable(_)
}

// Compares the set with the model at the solution x, and at some vectors near it.
fn expect_cut_of(kept: Solutions, a: Matrix, x: [Integer], positions: [Int]) {
  planted = positions.map(position => x[position])
  expect kept.coefficients_of(planted) is not none
  for seed in 0..8 {
    var values = kept.at(random_vector(kept.differences.rows.size, u32(seed)))
    expect occurs(a, a.times_vector(x), positions, values)

    nudge = random_matrix(1, positions.size, :sparse, u32(seed)).rows[0]
    add_multiple(edit values, Integer(1), nudge)
    found = kept.coefficients_of(values)
    expect (found is not none) == occurs(a, a.times_vector(x), positions, values)
    if found is some(coefficients) { expect kept.at(coefficients) == values }
  }
}

test "cutting down once or twice agrees with solving afresh" (sample: Sample, seeds: [u32; 3]) {
  a = matrix_of(sample)
  x = random_vector(a.column_count, seeds[0])
  first = random_positions(a.column_count, seeds[1])
  second = random_positions(first.size, seeds[2])
  once = solutions_of(a, a.times_vector(x)).keep(first)
  expect_cut_of(once, a, x, first)
  expect_cut_of(once.keep(second), a, x, second.map(position => first[position]))
}

test "a cut has unique coefficients, and a transformation" (sample: Sample, seeds: [u32; 3]) {
  a = matrix_of(sample)
  all = solutions_of(a, a.times_vector(random_vector(a.column_count, seeds[0])))
  positions = random_positions(a.column_count, seeds[1])
  kept = all.keep(positions)
  coefficients = random_vector(kept.differences.rows.size, seeds[2])
  expect kept.coefficients_of(kept.at(coefficients)) == coefficients

  hermite = kept.hermite
  expect hermite.transform.matrix.times(all.differences.columns(positions)) == hermite.form
  expect hermite.basis() == kept.differences
  expect_reversible(hermite.transform)
}

test "solve's own differences can happen to be its form's basis" {
  solutions = solutions_of(Matrix.of([[0, 1], [0, 0]]), vector([3, 0]))
  expect solutions.hermite.has_basis(solutions.differences)
  expect solutions.coefficients_of(vector([5, 3])) == vector([5])
  expect solutions.coefficients_of(vector([5, 4])) is none
}
