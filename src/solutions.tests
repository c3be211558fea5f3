import random
import ../test_helpers/drawn_matrices {
  Sample, expect_reversible, matrix_of, random_matrix, random_vector, solutions_of,
}
import ./matrix { vector }
import ./systems { solve }

test "each choice of coefficients gives its own solution" (sample: Sample, seed: u32, other: u32) {
  a = matrix_of(sample)
  b = a.times_vector(random_vector(a.column_count, seed))
  solutions = solutions_of(a, b)
  coefficients = random_vector(solutions.differences.rows.size, other)
  expect a.times_vector(solutions.at(coefficients)) == b
  expect solutions.coefficients_of(solutions.at(coefficients)) == coefficients
}

// Returns none, some or all of the positions, in any order.
fn random_positions(unknown_count: Size, seed: u32) -> List<Int> {
  var rng = random.new(seed), positions = List.filled_by(unknown_count, i => Int(i))
  rng.shuffle(edit positions)
  positions.truncate(rng.below(unknown_count + 1))
  positions
}

// A slow model of a cut-down set: it adds an equation for each kept unknown, and solves afresh.
fn occurs(a: Matrix, b: [Integer], positions: [Int], values: [Integer]) -> Bool {
  var pins = Matrix.zero(positions.size, a.column_count)
  for row, position in positions { pins.set(row, position, Integer(1)) }
  solve(a.stacked(pins), b + values) is :solvable(_)
}

// Compares the set with the model at the solution x, and at some vectors near it.
fn expect_cut_of(kept: Solutions, a: Matrix, x: [Integer], positions: [Int]) {
  planted = positions.map(position => x[position])
  expect kept.coefficients_of(planted) is not none
  for seed in 0..8 {
    var values = kept.at(random_vector(kept.differences.rows.size, u32(seed)))
    expect occurs(a, a.times_vector(x), positions, values)

    nudge = random_matrix(1, positions.size, :sparse, u32(seed)).rows[0]
    add_multiple(edit values, Integer(1), nudge)
    found = kept.coefficients_of(values)
    expect (found is not none) == occurs(a, a.times_vector(x), positions, values)
    if found is some(coefficients) { expect kept.at(coefficients) == values }
  }
}

test "cutting down once or twice agrees with solving afresh" (sample: Sample, seeds: [u32; 3]) {
  a = matrix_of(sample)
  x = random_vector(a.column_count, seeds[0])
  first = random_positions(a.column_count, seeds[1])
  second = random_positions(first.size, seeds[2])
  once = solutions_of(a, a.times_vector(x)).keep(first)
  expect_cut_of(once, a, x, first)
  expect_cut_of(once.keep(second), a, x, second.map(position => first[position]))
}

test "a cut has unique coefficients, and a transformation" (sample: Sample, seeds: [u32; 3]) {
  a = matrix_of(sample)
  all = solutions_of(a, a.times_vector(random_vector(a.column_count, seeds[0])))
  positions = random_positions(a.column_count, seeds[1])
  kept = all.keep(positions)
  coefficients = random_vector(kept.differences.rows.size, seeds[2])
  expect kept.coefficients_of(kept.at(coefficients)) == coefficients

  hermite = kept.hermite
  expect hermite.transform.matrix.times(all.differences.columns(positions)) == hermite.form
  expect hermite.basis() == kept.differences
  expect_reversible(hermite.transform)
}

test "solve's own differences can happen to be its form's basis" {
  solutions = solutions_of(Matrix.of([[0, 1], [0, 0]]), vector([3, 0]))
  expect solutions.source() is :form
  expect solutions.coefficients_of(vector([5, 3])) == vector([5])
  expect solutions.coefficients_of(vector([5, 4])) is none
}
