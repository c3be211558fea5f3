import random
import ../test_helpers/drawn_systems { PlainLimit, PlainSystem, Sketch, draw_row, plain_system_of }
import ../test_helpers/inputs { row_with_one_entry }
import ./limits { Limit }
import ./matrix { Matrix, vector }

const plenty = 100_000_000

// Each unknown gets a lowest and a highest of its own.
fn boxed(sketch: Sketch) -> PlainSystem {
  var plain = plain_system_of(sketch)
  for i in 0..plain.unknown_count {
    coefficients = row_with_one_entry(plain.unknown_count, i)
    plain.limits.push(PlainLimit { coefficients, lowest: -3, highest: 3 })
  }

  plain
}

fn value_of(row: [Int], x: [Int]) -> Int {
  var total = 0
  for i, entry in x { total += row[i] * entry }
  total
}

// The slow model, which tries each point whose entries are from -3 to 3.
fn solutions_in_box(plain: PlainSystem) -> List<List<Int>> {
  size = plain.unknown_count
  points =
    List.filled_by(Int(7).pow(size), n => List.filled_by(size, i => n / Int(7).pow(i) % 7 - 3))
  points.filter(x => {
    plain.equations.all(row => value_of(row, x) == row[size]) and plain.limits.all(limit => {
      value = value_of(limit.coefficients, x)
      (limit.lowest else value) <= value <= (limit.highest else value)
    })
  })
}

test "it agrees with trying each point of a box" (sketch: Sketch) {
  plain = boxed(sketch)
  all = solutions_in_box(plain)
  match solve_within(plain.exact(), plenty) {
    :solvable(x) => expect all.any(point => vector(point) == x)
    :unsolvable(why) => expect all.is_empty() and why.rules_out(plain.exact())
    :undecided => panic("a box is always settled")
  }
}

fn drawn_row(sketch: Sketch) -> List<Int> {
  var rng = random.new(u64(sketch.seed) + 1)
  draw_row(edit rng, sketch.unknown_count, 9)
}

test "the least and the greatest agree with trying each point of a box" (sketch: Sketch) {
  (plain, row) = (boxed(sketch), drawn_row(sketch))
  all = solutions_in_box(plain)
  values = all.map(x => value_of(row, x))
  for (goal, expected) in [
    (Goal.least(vector(row)), values.min()),
    (Goal.greatest(vector(row)), values.max()),
  ] {
    match optimize(plain.exact(), goal, plenty) {
      :optimum(best) => {
        expect best.value.to_int() == expected
        expect all.any(x => vector(x) == best.solution and value_of(row, x) == expected)
      }
      :unsolvable(why) => expect all.is_empty() and why.rules_out(plain.exact())
      :endless(_) | :undecided => panic("a box is always settled, and has no endless step")
    }
  }
}

test "an open system's least is no more than any value in a box" (sketch: Sketch) {
  (plain, row) = (plain_system_of(sketch), drawn_row(sketch))
  system = plain.exact()
  values = solutions_in_box(plain).map(x => value_of(row, x))
  match optimize(system, :least(vector(row)), plenty) {
    :optimum(best) => expect values.all(value => best.value.compare(Integer(value)) <= 0)
    :endless(way) => {
      var far = copy way.solution
      matrix.add_multiple(edit far, Integer(1 << 62), way.step)
      expect system.is_solved_by(far) and dot(vector(row), way.step).sign() < 0
    }
    :unsolvable(_) => expect values.is_empty() and solve_within(system, plenty) is :unsolvable(_)
    :undecided => panic("it should be settled")
  }
}

test "open systems are settled too" (sketch: Sketch) {
  plain = plain_system_of(sketch)
  match solve_within(plain.exact(), plenty) {
    :solvable(x) => expect plain.exact().is_solved_by(x)
    :unsolvable(why) => expect solutions_in_box(plain).is_empty() and why.rules_out(plain.exact())
    :undecided => panic("it should be settled")
  }
}

test "a long thin region is cut across, whichever way it lies" {
  // 27 <= 11u + 13v <= 45 and -10 <= 7u - 9v <= 4, for u = 89x + 55y + 7z and v = 144x + 89y - 5z.
  length = each(
    Limit.of([0, 0, 1], 0, 1_000_000_000_000_000_000),
    Limit.of([0, 0, 1], 0),
    Limit.of([0, 0, 1]),
  )
  limits = [Limit.of([2851, 1762, 12], 27, 45), Limit.of([-673, -416, 94], -10, 4), length]

  :unsolvable(:argument(lines)) =
    solve_within(System(Matrix.zero(0, 3), [], limits), 100_000) else panic("it has none")
  expect lines.size < 20
}

test "a narrow wedge has a solution, far from its tip" {
  n = 1_000_000_000
  limits = [Limit.of([3 * n + 1, -3 * n], lowest: 1), Limit.of([3 * n, 3 - 3 * n], highest: -n)]
  expect solve_within(System(Matrix.zero(0, 2), [], limits), 10_000) is :solvable(_)
}

test "unknowns that no limit mentions take little effort" {
  limit = Limit.of(List.filled_by(300, i => if i < 2 { 3 } else { 0 }), 1, 2)
  expect solve_within(System(Matrix.zero(0, 300), [], [limit]), 5_000_000) is :unsolvable(_)
}

test "a long number takes effort, even in a limit that's never reached" {
  long = Integer.parse("9".repeat(5000)) else panic("those are digits")
  limits: List<Limit> = [Limit.of([3, -3], 1, 2)]
  far = Limit { coefficients: [long, long], lowest: long.negated() }
  expect solve_within(System(Matrix.zero(0, 2), [], limits), 5000) is :unsolvable(_)
  expect solve_within(System(Matrix.zero(0, 2), [], limits + [far]), 5000) is :undecided
}

test "more effort never changes a settled answer" (sketch: Sketch) {
  system = boxed(sketch).exact()
  goal = Goal.greatest(vector(drawn_row(sketch)))
  (settled, best) = (solve_within(system, Int.max_value()), optimize(system, goal, Int.max_value()))
  var was_settled = false, was_optimized = false
  for power in 0..20 {
    answer = solve_within(system, (1 << power) - 1)
    was_settled = was_settled or answer is not :undecided
    expect answer == if was_settled { settled } else { :undecided }

    extreme = optimize(system, goal, (1 << power) - 1)
    was_optimized = was_optimized or extreme is not :undecided
    expect extreme == if was_optimized { best } else { :undecided }
  }
}

test "equations without a solution get their obstruction for no effort" (sketch: Sketch) {
  system = plain_system_of(sketch).exact()
  answer = solve_within(system, 0)
  match systems.solve(system.equations, system.right_side) {
    :unsolvable(why) => expect answer == :unsolvable(:obstruction(why.weights, why.modulus))
    :solvable(all) if system.limits.is_empty() => expect answer == :solvable(all.particular)
    :solvable(_) => expect answer == :undecided
  }
}

test "there may be no unknowns" {
  expect solve_within(System(Matrix.of([]), [], []), plenty) == :solvable([])
  expect optimize(System(Matrix.of([]), [], []), :least([]), plenty) is :optimum(best)
    and best.value.is_zero()
  expect solve_within(System(Matrix.of([]), [], [Limit.of([], lowest: 1)]), plenty)
    is :unsolvable(_)
}
