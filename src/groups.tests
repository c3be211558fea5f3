// Small systems are put side by side, with their unknowns, equations and limits shuffled. The whole
// has to get the answer that follows from asking about each alone, for about as much effort.
import random
import ../test_helpers/drawn_systems { PlainLimit, PlainSystem, Sketch, draw_row, plain_system_of }
import ../test_helpers/inputs { row_with_one_entry }
import ./matrix { vector }
import ./questions { Extreme, optimize, solve_within }

const effort_per_piece = 200_000

type Count = Int where 0 <= it <= 30

data Piece { plain: PlainSystem, row: List<Int> }

fn draw_piece(edit rng: random.Rng) -> Piece {
  sketch = Sketch {
    unknown_count: rng.below(5),
    equation_count: rng.below(5),
    limit_count: rng.below(5),
    seed: u32(rng.below(1 << 32)),
  }

  reach = rng.below(4)
  Piece { plain: plain_system_of(sketch), row: draw_row(edit rng, sketch.unknown_count, reach) }
}

fn Piece.ask(self, is_least: Bool, effort: Int) -> Extreme {
  goal = if is_least { Goal.least(vector(@row)) } else { Goal.greatest(vector(@row)) }
  optimize(@plain.exact(), goal, effort)
}

fn side_by_side(pieces: [Piece], edit rng: random.Rng) -> Piece {
  width = pieces.sum(piece => piece.row.size)
  var order = List.filled_by(width, j => Int(j)), start = 0
  rng.shuffle(edit order)
  var whole = PlainSystem { unknown_count: width, equations: [], limits: [] }
  for piece in pieces {
    size = piece.row.size
    for row in piece.plain.equations {
      whole.equations.push(placed(row[..size], start, order) + row[size..])
    }

    for limit in piece.plain.limits {
      whole.limits.push(PlainLimit {
        ..limit,
        coefficients: placed(limit.coefficients, start, order),
      })
    }

    start += size
  }

  rng.shuffle(edit whole.equations)
  rng.shuffle(edit whole.limits)
  Piece { plain: whole, row: placed(pieces.flat_map(piece => piece.row), 0, order) }
}

fn placed(row: [Int], start: Int, order: [Int]) -> List<Int> {
  order.map(j => row.get(j - start) else 0)
}

test "separate systems are as easy together as apart" (count: Count, is_least: Bool, seed: u32) {
  // One piece without an optimum would decide the answer, so only the last two may be such.
  var rng = random.new(seed), pieces = List<Piece>(), answers = List<Extreme>(), total = Integer(0)
  while pieces.size < count + 2 {
    piece = draw_piece(edit rng)
    answer = piece.ask(is_least, effort_per_piece / 2)
    if answer is :undecided or (answer is not :optimum(_) and pieces.size < count) { continue }
    if answer is :optimum(best) { total = total.plus(best.value) }
    pieces.push(piece)
    answers.push(answer)
  }

  (whole, effort) = (side_by_side(pieces, edit rng), effort_per_piece * pieces.size)
  (any_solution, extreme) = (solve_within(whole.plain.exact(), effort), whole.ask(is_least, effort))
  if answers.any(answer => answer is :unsolvable(_)) {
    expect any_solution is :unsolvable(_) and extreme is :unsolvable(_)
  } else if answers.any(answer => answer is :endless(_)) {
    expect any_solution is :solvable(_) and extreme is :endless(_)
  } else {
    expect any_solution is :solvable(_) and extreme is :optimum(best) and best.value == total
  }

  with_less = whole.ask(is_least, effort >> rng.below(10))
  expect with_less is :undecided or with_less == extreme
}

test "one effort bounds all of the groups together" {
  limit = PlainLimit { coefficients: [11, 13], lowest: 27, highest: 45 }
  other = PlainLimit { coefficients: [7, -9], lowest: -10, highest: 5 }
  piece = Piece {
    plain: PlainSystem { unknown_count: 2, equations: [], limits: [limit, other] },
    row: [1, 1],
  }

  var rng = random.new(1), enough = 1
  while piece.ask(true, enough) is :undecided { enough *= 2 }
  expect side_by_side(List.filled(5, piece), edit rng).ask(true, enough) is :undecided
}

// Unknowns of 0 or 1, in two dense equations that x = 0 solves or that have drawn right sides.
fn hard_piece(is_solved_by_zero: Bool, edit rng: random.Rng) -> Piece {
  var hard = PlainSystem { unknown_count: 16, equations: [], limits: [] }
  for _ in 0..2 { hard.equations.push(draw_row(edit rng, 17, 99)) }
  if is_solved_by_zero {
    for edit row in hard.equations { row[16] = 0 }
  }

  for i in 0..16 {
    hard.limits.push(PlainLimit { coefficients: row_with_one_entry(16, i), lowest: 0, highest: 1 })
  }

  Piece { plain: hard, row: List.filled(16, 1) }
}

test "a hard group doesn't hide that a larger one has no solution" {
  var rng = random.new(1)
  crossed = PlainLimit { coefficients: List.filled(17, 1), lowest: 1, highest: 0 }
  pieces = [
    hard_piece(false, edit rng),
    Piece {
      plain: PlainSystem { unknown_count: 17, equations: [], limits: [crossed] },
      row: List.filled(17, 1),
    },
  ]

  expect pieces[0].ask(true, effort_per_piece) is :undecided
  expect side_by_side(pieces, edit rng).ask(true, effort_per_piece) is :unsolvable(_)
}

test "a group's best value isn't needed once another improves without end" {
  var rng = random.new(each(1..4))
  free = Piece { plain: PlainSystem { unknown_count: 1, equations: [], limits: [] }, row: [1] }
  pieces = [hard_piece(true, edit rng), free]
  expect pieces[0].ask(false, effort_per_piece) is :undecided
  expect side_by_side(pieces, edit rng).ask(false, effort_per_piece) is :endless(_)
}

test "equations that no limit touches aren't searched" {
  var rng = random.new(1), dense = PlainSystem { unknown_count: 30, equations: [], limits: [] }
  for _ in 0..20 { dense.equations.push(draw_row(edit rng, 31, 99)) }
  limit = PlainLimit { coefficients: [2], lowest: 1, highest: 9 }
  pieces = [
    Piece { plain: dense, row: List.filled(30, 0) },
    Piece { plain: PlainSystem { unknown_count: 1, equations: [], limits: [limit] }, row: [1] },
  ]

  expect side_by_side(pieces, edit rng).ask(false, 5000) is :optimum(best)
    and best.value == Integer(4)
}
