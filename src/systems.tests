import ../test_helpers/drawn_matrices {
  Sample, expect_reversible, matrix_of, random_matrix, random_vector, solutions_of,
}
import ./matrix { dot, vector }

expect solve(Matrix.zero(2, 3), vector([1])) fails SizeMismatch { expected: 2, found: 1 }
expect solutions_of(Matrix.of([[2, 1], [1, -1]]), vector([7, -1])).particular == vector([2, 3])
expect solutions_of(Matrix.zero(0, 2), []).differences == Matrix.identity(2)

test "a planted solution is among those found" (sample: Sample, seed: u32) {
  a = matrix_of(sample)
  x = random_vector(a.column_count, seed)
  solutions = solutions_of(a, a.times_vector(x))
  expect solutions.coefficients_of(x).map(coefficients => solutions.at(coefficients)) == x
}

test "any right side gets solutions or evidence" (sample: Sample, seed: u32) {
  a = matrix_of(sample)
  b = random_matrix(1, a.rows.size, :sparse, seed).rows[0]
  hermite = match solve(a, b) {
    :solvable(solutions) => {
      expect a.times_vector(solutions.particular) == b
      solutions.hermite
    }
    :unsolvable(why) => {
      (weights, modulus) = (why.weights, why.modulus)
      expect a.transposed().times_vector(weights).all(entry => entry.is_multiple_of(modulus))
      expect not dot(weights, b).is_multiple_of(modulus) and modulus.sign() >= 0
      var common = Integer(0)
      for weight in weights { common = common.gcd(weight) }
      expect common == Integer(1)
      why.hermite
    }
  }

  expect hermite.transform.matrix.times(a.transposed()) == hermite.form
  expect_reversible(hermite.transform)
}

type Digit = Int where -3 <= it <= 3

test "it agrees with a search of a box" (first: [Digit; 4], second: [Digit; 4]) {
  a = Matrix.of([first, second].map(equation => equation[..3].map(n => Int(n))))
  answer = solve(a, vector([first[3], second[3]]))
  for n in 0..343 {
    (x, y, z) = (n % 7 - 3, n / 7 % 7 - 3, n / 49 - 3)
    is_solution = [first, second].all(e => e[0] * x + e[1] * y + e[2] * z == e[3])
    is_found = answer is :solvable(found) and found.coefficients_of(vector([x, y, z])) is not none
    expect is_found == is_solution
  }
}
