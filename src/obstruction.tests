import ./matrix { vector }
import ./systems { solve }

fn obstruction_of(a: Matrix, b: [Integer]) -> Obstruction {
  :unsolvable(obstruction) = solve(a, b) else panic("it should have no solution")
  obstruction
}

expect obstruction_of(Matrix.zero(2, 0), vector([0, 5])).weights == vector([0, 1])

test "a system with only a fractional solution has a modulus" {
  a = Matrix.of([[1, 1], [1, -1]])
  obstruction = obstruction_of(a, vector([1, 0]))
  expect obstruction.weights == vector([-1, 1]) and obstruction.modulus == Integer(2)

  // The evidence says nothing of other systems.
  expect not obstruction.rules_out(a, vector([1, 1]))
  expect not obstruction.rules_out(Matrix.identity(2), vector([1, 0]))
  expect not obstruction.rules_out(a, vector([1]))
}

test "equations that contradict each other have a modulus of zero" {
  obstruction = obstruction_of(Matrix.of([[2, 4], [3, 6]]), vector([2, 4]))
  expect obstruction.weights == vector([-3, 2]) and obstruction.modulus.is_zero()
}

test "an obstruction's weights have no common factor" {
  obstruction = obstruction_of(Matrix.of([[2, 0], [0, 2]]), vector([2, 1]))
  expect obstruction.weights == vector([0, 1]) and obstruction.modulus == Integer(2)
}
