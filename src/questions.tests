import ./drawn_systems { PlainLimit, PlainSystem, Sketch, plain_system_of }
import ./limits { Limit }
import ./matrix { Matrix, vector }

const plenty = 100_000_000

// Each unknown gets a lowest and a highest of its own.
fn boxed(sketch: Sketch) -> PlainSystem {
  var plain = plain_system_of(sketch)
  for i in 0..plain.unknown_count {
    coefficients = List.filled_by(plain.unknown_count, j => if i == j { 1 } else { 0 })
    plain.limits.push(PlainLimit { coefficients, lowest: -3, highest: 3 })
  }

  plain
}

fn value_of(row: [Int], x: [Int]) -> Int {
  var total = 0
  for i, entry in x { total += row[i] * entry }
  total
}

// The slow model, which tries each point whose entries are from -3 to 3.
fn solutions_in_box(plain: PlainSystem) -> List<List<Int>> {
  size = plain.unknown_count
  points =
    List.filled_by(Int(7).pow(size), n => List.filled_by(size, i => n / Int(7).pow(i) % 7 - 3))
  points.filter(x => {
    plain.equations.all(row => value_of(row, x) == row[size]) and plain.limits.all(limit => {
      value = value_of(limit.coefficients, x)
      (limit.lowest else value) <= value <= (limit.highest else value)
    })
  })
}

test "it agrees with trying each point of a box" (sketch: Sketch) {
  plain = boxed(sketch)
  all = solutions_in_box(plain)
  match solve_within(plain.exact(), plenty) {
    :solvable(x) => expect all.any(point => vector(point) == x)
    :unsolvable(why) => expect all.is_empty() and why.rules_out(plain.exact())
    :undecided => panic("a box is always settled")
  }
}

test "more effort never changes a settled answer" (sketch: Sketch) {
  system = boxed(sketch).exact()
  settled = solve_within(system, Int.max_value())
  var was_settled = false
  for power in 0..20 {
    answer = solve_within(system, (1 << power) - 1)
    was_settled = was_settled or answer is not :undecided
    expect answer == if was_settled { settled } else { :undecided }
  }
}

test "equations without a solution get their obstruction for no effort" (sketch: Sketch) {
  system = plain_system_of(sketch).exact()
  answer = solve_within(system, 0)
  match systems.solve(system.equations, system.right_side) {
    :unsolvable(why) => expect answer == :unsolvable(:obstruction(why.weights, why.modulus))
    :solvable(_) => expect answer == :undecided
  }
}

test "there may be no unknowns" {
  expect solve_within(System(Matrix.of([]), [], []), plenty) == :solvable([])
  expect solve_within(System(Matrix.of([]), [], [Limit.of([], lowest: 1)]), plenty)
    is :unsolvable(_)
}
