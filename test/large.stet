// Runs each algorithm on large inputs, checks its result by multiplication, and prints its time.
// An argument multiplies the sizes by that percentage.
import lattice { Integer, Matrix, Transform }
import random
import ../test_helpers/checks { confirm, longest_entry }
import ../test_helpers/inputs { dense_matrix }

fn main() {
  percent = if Env.args() is [arg] { arg.to_int() else panic("give a percentage") } else { 100 }
  n = 60 * percent / 100
  square = random_matrix(n, n)
  for (name, matrix) in [
    ("square", square),
    ("tall", random_matrix(2 * n, n)),
    ("wide", random_matrix(n, 2 * n)),
    ("low rank", random_matrix(n, n / 2).times(random_matrix(n / 2, n))),
    ("sparse", sparse_matrix(3 * n, 3 * n)),
    ("diagonal", counting_down(2 * n)),
    ("torus", torus_boundary(n / 4)),
  ] {
    try_hermite(name, matrix)
    try_smith(name, matrix)
    try_solve(name, matrix)
  }

  try_unsolvable("square", square)
  try_keep("wide", random_matrix(n, 2 * n))
  try_keep("one equation", random_matrix(1, 5 * n))
  try_keep("torus", torus_boundary(n / 4))
  try_lll("square", square)
  try_lll("skewed", lattice.hermite_form(random_matrix(n / 2, n / 2)).form)
}

fn try_hermite(name: Str, a: Matrix) {
  start = Clock.monotonic()
  hermite = lattice.hermite_form(a)
  report("Hermite", name, a, start, [hermite.transform])
  confirm(hermite.transform.matrix.times(a) == hermite.form)
}

fn try_smith(name: Str, a: Matrix) {
  start = Clock.monotonic()
  smith = lattice.smith_form(a)
  report("Smith", name, a, start, [smith.left, smith.right])
  confirm(smith.left.matrix.times(a).times(smith.right.matrix) == smith.form)
}

fn try_solve(name: Str, a: Matrix) {
  x = random_matrix(1, a.column_count).rows[0]
  b = a.times_vector(x)
  start = Clock.monotonic()
  :solvable(solutions) = lattice.solve(a, b) else panic("x is a solution")
  report("solve", name, a, start, [solutions.hermite.transform])
  confirm(solutions.coefficients_of(x).map(coefficients => solutions.at(coefficients)) == x)
}

fn try_unsolvable(name: Str, a: Matrix) {
  b = random_matrix(1, a.rows.size).rows[0]
  start = Clock.monotonic()
  :unsolvable(evidence) = lattice.solve(a, b) else panic("the solution has fractions")
  report("refute", name, a, start, [evidence.hermite.transform])
  confirm(evidence.rules_out(a, b))
}

// Keeps the first unknown, the first half of them, and all of them.
fn try_keep(name: Str, a: Matrix) {
  x = random_matrix(1, a.column_count).rows[0]
  :solvable(solutions) = lattice.solve(a, a.times_vector(x)) else panic("x is a solution")
  for count in [1, x.size / 2, x.size] {
    values = x.first_items(count)
    start = Clock.monotonic()
    kept = solutions.keep(List.filled_by(values.size, i => Int(i)))
    report("keep {values.size}", name, a, start, [kept.hermite.transform])
    confirm(kept.coefficients_of(values) is some(found) and kept.at(found) == values)
  }
}

fn try_lll(name: Str, a: Matrix) {
  start = Clock.monotonic()
  reduced = lattice.lll_reduce(a)
  report("LLL", name, a, start, [reduced.transform])
  confirm(reduced.transform.matrix.times(a) == reduced.basis)
}

// Prints the time since the start, and then checks the inverses.
fn report(job: Str, name: Str, a: Matrix, start: MonotonicTime, transforms: [Transform]) {
  elapsed = Clock.monotonic() - start
  for transform in transforms {
    confirm(
      transform.matrix.times(transform.inverse) == Matrix.identity(transform.matrix.rows.size)
    )
  }

  digits = "{longest_entry(transforms).abs()}".size
  shape = "{a.rows.size} by {a.column_count}"
  Console.print("{job}, {name}, {shape}: {elapsed.ms()} ms, up to {digits} digits")
}

// Each shape has its own seed.
fn random_matrix(row_count: Size, column_count: Size) -> Matrix {
  var rng = random.new(u64(row_count * 1000 + column_count))
  dense_matrix(edit rng, row_count, column_count)
}

// Each row has about four small entries.
fn sparse_matrix(row_count: Size, column_count: Size) -> Matrix {
  var rng = random.new(1), matrix = Matrix.zero(row_count, column_count)
  for i in 0..row_count {
    for _ in 0..4 {
      matrix.set(i, rng.below(column_count), Integer(rng.below(13) - 6))
    }
  }

  matrix
}

// Almost no entry of this diagonal divides the next.
fn counting_down(size: Size) -> Matrix {
  var matrix = Matrix.zero(size, size)
  for i in 0..size { matrix.set(i, i, Integer(size - i)) }
  matrix
}

// The edges of each triangle, on a torus that's cut into a grid. A cell has three edges: its
// bottom, its left side and its diagonal.
fn torus_boundary(side: Size) -> Matrix {
  var matrix = Matrix.zero(2 * side * side, 3 * side * side)
  for cell in 0..side * side {
    right = cell - cell % side + (cell + 1) % side
    up = (cell + side) % (side * side)
    for (row, first, second) in [(0, 3 * cell, 3 * right + 1), (1, 3 * cell + 1, 3 * up)] {
      matrix.set(2 * cell + row, first, Integer(1))
      matrix.set(2 * cell + row, second, Integer(1))
      matrix.set(2 * cell + row, 3 * cell + 2, Integer(-1))
    }
  }

  matrix
}
