test "sizes that don't fit together are refused" {
  (a, b) = (Matrix.of([[2, 4]]), vector([7]))
  expect System(a, b, [Limit.of([1, 0, 0], 0, 9)]) fails SizeMismatch { expected: 2, found: 3 }
  expect System(a, b, [Limit.of([1, 0]), Limit.of([1])]) fails SizeMismatch {
    expected: 2,
    found: 1,
  }

  expect System(a, [], []) fails SizeMismatch { expected: 1, found: 0 }
}

test "a solution meets the equations and both ends of each limit" {
  limits = [Limit.of([1, 0], 0, 2), Limit.of([0, 1], lowest: 1), Limit.of([1, 1])]
  system = System(Matrix.of([[1, -1]]), vector([0]), limits)
  x = each(-1..=3)
  expect system.is_solved_by(vector([x, x])) == (1 <= x <= 2)
  expect not system.is_solved_by(vector([x, x + 1]))
  expect not system.is_solved_by(vector([x])) and not system.is_solved_by(vector([x, x, 0]))
}

test "with no unknowns, a limit is on zero" {
  expect System(Matrix.of([]), [], [Limit.of([], 0, 0)]).is_solved_by([])
  expect not System(Matrix.of([]), [], [Limit.of([], highest: -1)]).is_solved_by([])
}
