// Asks about systems with limits, as another program would.
import lattice { Evidence, Goal, Integer, Limit, Matrix, SizeMismatch, System, vector }
import random
import ../test_helpers/inputs { dense_matrix }

const long = 1_000_000_000_000_000_000

fn one_equation(row: [Int], right_side: Int, limits: [Limit]) -> System {
  System(Matrix.of([row]), vector([right_side]), limits)
}

fn evidence_against(system: System) -> Evidence {
  :unsolvable(evidence) = lattice.solve_within(system) else panic("it should have no solution")
  expect evidence.rules_out(system)
  evidence
}

fn expect_optimum(system: System, goal: Goal, value: Int, solution: [Int]) {
  :optimum(best) = lattice.optimize(system, goal) else panic("it should have an optimum")
  expect best.value == Integer(value) and best.solution == vector(solution)
  expect best.settles(system, goal)
}

test "x[i + 100] and x[j] collide only if the loops reach 100" {
  short = one_equation([1, -1], -100, [Limit.of([1, 0], 0, 99), Limit.of([0, 1], 0, 99)])
  longer = one_equation([1, -1], -100, [Limit.of([1, 0], 0, 100), Limit.of([0, 1], 0, 100)])
  expect not evidence_against(short).rules_out(longer)
  expect lattice.solve_within(longer) == :solvable(vector([0, 100]))
}

test "arrays of unknown length" {
  _ = evidence_against(one_equation([1, -1, 1], 0, [
    Limit.of([1, 0, 0], lowest: 0),
    Limit.of([0, 1, 0], lowest: 0),
    Limit.of([1, 0, -1], highest: -1),
    Limit.of([0, 1, -1], highest: -1),
  ]))
}

test "a region may hold only fractions" {
  limits = [Limit.of([11, 13], 27, 45), Limit.of([7, -9], -10, 4)]
  _ = evidence_against(System(Matrix.zero(0, 2), [], limits))
}

test "a flattened array" {
  row: List<Int> = [1000, 1, -1000, -1]
  outer: List<Limit> = [Limit.of([1, 0, 0, 0], 0, long), Limit.of([0, 0, 1, 0], 0, long)]
  inner: List<Limit> = [Limit.of([0, 1, 0, 0], 0, 499), Limit.of([0, 0, 0, 1], 0, 499)]
  _ = evidence_against(one_equation(row, 500, outer + inner))
  _ = evidence_against(one_equation(row, 500, inner))

  wider = one_equation(row, 500, outer + [Limit.of([0, 1, 0, 0], 0, 500), inner[1]])
  expect lattice.solve_within(wider) is :solvable(x) and wider.is_solved_by(x)
  expect_optimum(wider, :greatest(vector([1, 0, 0, 0])), long, [long, 500, long, 0])
}

test "the distance between colliding iterations" {
  (distance, later) = (vector([-1, 1]), Limit.of([-1, 1], lowest: 1))
  closed = one_equation([3, -2], 10, [later, Limit.of([1, 0], 0, 99), Limit.of([0, 1], 0, 99)])
  expect_optimum(closed, :least(distance), 1, [12, 13])
  expect_optimum(closed, :greatest(distance), 29, [68, 97])

  open = one_equation([3, -2], 10, [later, Limit.of([1, 0], 0), Limit.of([0, 1], 0)])
  expect_optimum(open, :least(distance), 1, [12, 13])
  :endless(way) = lattice.optimize(open, :greatest(distance)) else panic("it should be endless")
  expect way.step == vector([2, 3]) and way.settles(open, :greatest(distance))
}

test "coins of 6, 10 and 15 make 31, but not 29" {
  limits = [Limit.of([1, 0, 0], 0), Limit.of([0, 1, 0], 0), Limit.of([0, 0, 1], 0)]
  _ = evidence_against(one_equation([6, 10, 15], 29, limits))
  expect lattice.solve_within(one_equation([6, 10, 15], 31, limits)) == :solvable(vector([1, 1, 1]))
}

test "a system with no solution has no least value" {
  system = System(Matrix.zero(0, 2), [], [each(Limit.of([3, -3], 1, 2), Limit.of([1, 0], 5, 4))])
  _ = evidence_against(system)
  expect lattice.optimize(system, :least(vector([1, 0]))) is :unsolvable(why)
    and why.rules_out(system)
}

test "an obstruction takes no effort, and sizes still have to match" {
  system = one_equation([2, 4], 7, [Limit.of([1, 0], 0, 9)])
  :unsolvable(why) = lattice.solve(system.equations, system.right_side) else panic("7 is odd")
  evidence = Evidence.obstruction(why.weights, why.modulus)
  expect lattice.solve_within(system, effort: 0) == :unsolvable(evidence)
  expect lattice.optimize(system, :least(vector([1, 0])), effort: 0) == :unsolvable(evidence)

  expect one_equation([2, 4], 7, [Limit.of([1, 0, 0], 0, 9)]) fails SizeMismatch {
    expected: 2,
    found: 3,
  }

  expect lattice.optimize(system, :least(vector([1, 0, 0])), effort: 0) fails SizeMismatch {
    expected: 2,
    found: 3,
  }
}

test "with no limits, a solution takes no effort" {
  (even, odd) = (one_equation([6, 10], 2, []), one_equation([6, 10], 3, []))
  :solvable(x) = lattice.solve_within(even, effort: 0) else panic("it should have a solution")
  expect even.is_solved_by(x) and lattice.solve_within(even) == :solvable(x)
  expect evidence_against(odd) is :obstruction(_, _)
  expect lattice.solve_within(odd, effort: 0) == :unsolvable(evidence_against(odd))
}

test "100 dense equations with no limits get their solution" {
  set_time_limit(120s)
  var rng = random.new(1)
  drawn = dense_matrix(edit rng, 100, 101).transposed()
  (x, a) = (drawn.rows[0], drawn.row_range(1, 101).transposed())
  effort = each(0, lattice.default_effort)
  expect lattice.solve_within(System(a, a.times_vector(x), []), effort) == :solvable(x)
}

test "a limit with neither end takes effort, and so does a goal with no limits" {
  open = one_equation([6, 10], 2, [Limit.of([1, 1])])
  expect lattice.solve_within(open, effort: 0) is :undecided
  expect lattice.solve_within(open) is :solvable(x) and open.is_solved_by(x)

  (unlimited, goal) = (one_equation([6, 10], 2, []), Goal.least(vector([3, 5])))
  expect lattice.optimize(unlimited, goal, effort: 0) is :undecided
  expect lattice.optimize(unlimited, goal) is :optimum(best) and best.value == Integer(1)
}

test "a negative effort is the same as none" {
  (effort, digit) = (each(-1, Int.min_value()), Limit.of([1, 0], 0, 9))
  expect lattice.solve_within(one_equation([6, 10], 2, []), effort) == :solvable(vector([2, -1]))
  expect lattice.solve_within(one_equation([6, 10], 2, [digit]), effort) is :undecided
  expect lattice.solve_within(one_equation([6, 10], 3, [digit]), effort)
    == :unsolvable(:obstruction(vector([1]), Integer(2)))
}
