// Asks about unknowns that fall into groups which share no equation or limit.
import lattice { Goal, Integer, Limit, Matrix, System, vector }
import ../test_helpers/inputs { row_with_one_entry }

// Whether each t is listed beside its i, or all of the i's come first.
type Layout = paired | counters_first

fn counter_at(n: Int, layout: Layout) -> Int {
  if layout is :paired { 2 * n } else { n }
}

// 20 loops with i - 4t = 1, all but the last from 0 to 99. Returns the sum of the counters too.
fn loops(layout: Layout, last_lowest: Int, last_highest: Int?) -> (System, List<Integer>) {
  var a = Matrix.zero(20, 40), limits = List<Limit>(), sum = List.filled(40, Integer(0))
  for n in 0..20 {
    i = counter_at(n, layout)
    a.set(n, i, Integer(1))
    a.set(n, if layout is :paired { i + 1 } else { i + 20 }, Integer(-4))
    own = row_with_one_entry(40, i)
    limits.push(
      if n < 19 { Limit.of(own, 0, 99) } else { Limit.of(own, last_lowest, last_highest) }
    )
    sum[i] = Integer(1)
  }

  (System(a, List.filled(20, Integer(1)), limits), sum)
}

test "the least and the greatest sum of 20 separate loops' counters" {
  layout = each(Layout.all)
  (system, sum) = loops(layout, 0, 99)
  (goal, value, counter) = each((Goal.least(sum), 20, 1), (Goal.greatest(sum), 1940, 97))
  :optimum(best) = lattice.optimize(system, goal) else panic("it should have an optimum")
  expect best.value == Integer(value) and best.settles(system, goal)
  for n in 0..20 {
    expect best.solution[counter_at(n, layout)] == Integer(counter)
  }
}

test "one loop with no iterations rules out the whole system" {
  (system, sum) = loops(each(Layout.all), 2, 4)
  expect lattice.solve_within(system) is :unsolvable(why) and why.rules_out(system)
  expect lattice.optimize(system, :least(sum)) is :unsolvable(evidence)
    and evidence.rules_out(system)
}

test "one loop with no end leaves a least sum, but no greatest" {
  (system, sum) = loops(each(Layout.all), 0, none)
  expect lattice.optimize(system, :greatest(sum)) is :endless(way)
    and way.settles(system, :greatest(sum))
  expect lattice.optimize(system, :least(sum)) is :optimum(best)
    and best.value == Integer(20)
    and best.settles(system, :least(sum))
}

test "many unknowns, each with a limit of its own" {
  (count, coefficient, highest, most) = each((60, 2, 9, 4), (400, 1, 10, 10))
  limits =
    List.filled_by(count, i => Limit.of(row_with_one_entry(count, i, coefficient), 1, highest))
  system = System(Matrix.zero(0, count), [], limits)
  :solvable(x) = lattice.solve_within(system) else panic("it should have a solution")
  expect x.size == count and x.all(entry => entry.to_int() is some(n) and 1 <= n <= most)
}

test "a limit with neither end ties no unknowns together" {
  (own, ones) =
    (List.filled_by(60, i => Limit.of(row_with_one_entry(60, i, 2), 1, 9)), List.filled(60, 1))
  (system, goal) =
    (System(Matrix.zero(0, 60), [], own + [Limit.of(ones)]), Goal.greatest(vector(ones)))
  expect lattice.optimize(system, goal) is :optimum(best)
    and best.value == Integer(240)
    and best.settles(system, goal)
}

// 1 <= 2x <= 9 and 1 <= 3y <= 9, followed by some more limits.
fn two_ranges(more: [Limit]) -> System {
  System(Matrix.zero(0, 2), [], [Limit.of([2, 0], 1, 9), Limit.of([0, 3], 1, 9)] + more)
}

test "a limit on no unknown either always holds or never does" {
  goal = Goal.greatest(vector([1, -1]))
  expect lattice.optimize(two_ranges([Limit.of([0, 0], lowest: 0)]), goal) is :optimum(best)
    and best.value == Integer(3)
    and best.solution == vector([4, 1])

  impossible = two_ranges([Limit.of([0, 0], lowest: 1)])
  expect lattice.optimize(impossible, goal) is :unsolvable(why) and why.rules_out(impossible)
}

test "a goal on no unknown has a best value of zero" {
  expect lattice.optimize(two_ranges([]), :greatest(vector([0, 0]))) is :optimum(best)
    and best.value.is_zero()
}
