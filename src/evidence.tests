import ./limits { Limit }
import ./matrix { Matrix, vector }

fn sum_of(terms: [(Int, Fact)]) -> Line {
  :contradiction(terms.map(((weight, fact)) => Term { weight: Integer(weight), fact }))
}

fn assuming(coefficients: [Int], lowest: Int) -> Line {
  :assume(Inequality { coefficients: vector(coefficients), lowest: Integer(lowest) })
}

fn passes(lines: [Line], system: System) -> Bool { Evidence.argument(lines).rules_out(system) }

// i - j = -100, with each from 0 to `last`.
fn shifted(last: Int) -> System {
  System(Matrix.of([[1, -1]]), vector([-100]), [
    Limit.of([1, 0], 0, last),
    Limit.of([0, 1], 0, last),
  ])
}

// 1 <= 3x - 3y <= highest.
fn strip(highest: Int) -> System {
  System(Matrix.zero(0, 2), [], [Limit.of([3, -3], 1, highest)])
}

test "a sum can take an equation away" {
  lines = [sum_of([(-1, :equation(0)), (1, :lowest(0)), (1, :highest(1))])]
  expect passes(lines, shifted(99)) and not passes(lines, shifted(100))
}

test "an argument has to close both sides of each assumption, and end there" {
  split = assuming([1, -1], 1)
  above = sum_of([(3, :assumption(0)), (1, :highest(0))])
  below = sum_of([(3, :assumption(0)), (1, :lowest(0))])
  expect passes([split, above, below], strip(2)) and not passes([split, above, below], strip(3))
  expect not passes([], strip(2)) and not passes([split, above], strip(2))
  expect not passes([split, below, above], strip(2))
  expect not passes([split, above, below, below], strip(2))

  // A case within a case.
  inner = assuming([0, 1], 7)
  expect passes([split, inner, above, above, below], strip(2))
  expect passes([split, above, inner, below, below], strip(2))
  expect not passes([split, inner, above, below], strip(2))
}

test "a limit's weight can't be negative" {
  expect not passes([sum_of([(-1, :lowest(0)), (-1, :highest(0))])], strip(3))
}

test "misshapen evidence just fails" {
  system = System(Matrix.zero(0, 1), [], [Limit.of([1], 5, 4), Limit.of([1])])
  ends: List<(Int, Fact)> = [(1, :lowest(0)), (1, :highest(0))]
  expect passes([sum_of(ends)], system) and not passes([sum_of([])], system)
  expect not passes([assuming([1, 1], 0), sum_of(ends), sum_of(ends)], system)

  missing =
    each(Fact.equation(0), :lowest(1), :highest(1), :lowest(-1), :highest(2), :assumption(0))
  expect not passes([sum_of(ends + [(0, missing)])], system)
}

test "an obstruction is checked against the equations" {
  odd = System(Matrix.of([[2, 4]]), vector([7]), [])
  even = System(Matrix.of([[2, 4]]), vector([6]), [])
  evidence = Evidence.obstruction(vector([1]), Integer(2))
  expect evidence.rules_out(odd) and not evidence.rules_out(even)
  expect not evidence.rules_out(strip(2))
  expect not Evidence.obstruction(vector([1]), Integer(0)).rules_out(odd)
}
