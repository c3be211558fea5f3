import ./evidence { Fact, Term }
import ./matrix { Matrix, vector }

// x = y, and x is within the ends.
fn diagonal(lowest: Int?, highest: Int?) -> System {
  System(Matrix.of([[1, -1]]), vector([0]), [Limit.of([1, 0], lowest, highest)])
}

fn adding(first: Fact, second: Fact) -> Evidence {
  :argument([:contradiction([first, second].map(fact => Term { weight: Integer(1), fact }))])
}

test "an optimum needs a solution that reaches it, and evidence that none beats it" {
  (system, x) = (diagonal(2, 9), vector([1, 0]))
  least = Optimum {
    value: Integer(2),
    solution: vector([2, 2]),
    evidence: adding(:lowest(0), :highest(1)),
  }

  greatest = Optimum {
    value: Integer(9),
    solution: vector([9, 9]),
    evidence: adding(:highest(0), :lowest(1)),
  }

  expect least.settles(system, :least(x)) and not least.settles(system, :greatest(x))
  expect greatest.settles(system, :greatest(x)) and not greatest.settles(system, :least(x))
  expect not least.settles(diagonal(1, 9), :least(x))
  expect not greatest.settles(diagonal(2, 10), :greatest(x))

  // Too low to be reached, not a solution, beaten, and misshapen.
  expect not Optimum { ..least, value: Integer(1) }.settles(system, :least(x))
  expect not Optimum { ..least, solution: vector([2, 3]) }.settles(system, :least(x))
  expect not Optimum { ..least, value: Integer(3), solution: vector([3, 3]) }.settles(
    system,
    :least(x),
  )
  expect not Optimum { ..least, solution: [] }.settles(system, :least(x))
  expect not least.settles(system, :least(vector([1, 0, 0])))
}

test "an endless step has to improve the value, and stay within the system" {
  x = vector([1, 0])
  up = Endless { solution: vector([2, 2]), step: vector([3, 3]) }
  down = Endless { ..up, step: vector([-1, -1]) }
  expect up.settles(diagonal(2, none), :greatest(x)) and down.settles(diagonal(none, 2), :least(x))
  expect not up.settles(diagonal(2, 1000), :greatest(x))
  expect not down.settles(diagonal(-1000, 2), :least(x))
  expect not up.settles(diagonal(3, none), :greatest(x))
  expect not up.settles(
    diagonal(2, none),
    each(Goal.least(x), :greatest(vector([1, -1])), :greatest([])),
  )

  step = each(vector([1, 0]), vector([0, 0]), vector([1]), vector([1, 1, 1]))
  expect not Endless { ..up, step }.settles(diagonal(2, none), :greatest(x))
}
