// Runs large sparse inputs, each with a limit on its processor time. Multiplying whole
// transformations would take far longer than finding them, so they're tried on a drawn vector.
import lattice { Hermite, Integer, Matrix, SizeMismatch, Transform }
import random
import tasks
import ./sparse_matrices {
  circle, congruences, laplacian, primes, remainders, with_first_column_last,
}

// How rows or columns are listed. `alternating` takes from each end in turn.
type Order = given | reversed | first_last | alternating | shuffled

fn main() {
  try_keeping_all()
  try_recurrence()
  try_circle()
  try_orders("a circle of 1,200 edges", circle(1200), 2s)
  try_laplacian()
  try_orders("a 20 by 20 grid", laplacian(20), 6s)
  try_congruences(200, 10s)
  try_congruences(400, 40s)
  try_orders("150 congruences", congruences(150), 2s)
  try_orders("150 congruences, transposed", congruences(150).transposed(), 2s)
}

// Each row of this Hermite form is tied to the next 30, until it's reduced.
fn try_keeping_all() {
  var rng = random.new(1), a = Matrix.zero(30, 500)
  for i in 0..30 {
    for j in 0..500 { a.set(i, j, Integer(rng.below(201) - 100)) }
  }

  :solvable(all) = lattice.solve(a, List.filled(30, Integer(0))) else panic("0 is a solution")
  run("Hermite, the differences of a dense 30 by 500", 12s, () => {
    checked_hermite(all.differences).rank() == 470
  })
}

// Each unknown follows from the three before it, so the matrix is a triangle with a determinant
// of 1.
fn try_recurrence() {
  var rng = random.new(1), a = Matrix.identity(800)
  for i in 0..800 {
    for j in max(i - 3, 0)..i { a.set(i, j, Integer(rng.below(201) - 100)) }
  }

  for (name, listed) in [("lower", a), ("upper", a.transposed())] {
    run("Hermite, a narrow {name} triangle of 800 rows", 6s, () => {
      checked_hermite(listed).form == Matrix.identity(800)
    })
  }
}

fn try_circle() {
  run("Hermite, a circle of 3,000 edges", 10s, () => {
    var expected = Matrix.zero(3000, 3000)
    for i in 0..2999 {
      expected.set(i, i, Integer(1))
      expected.set(i, 2999, Integer(-1))
    }

    checked_hermite(circle(3000)).form == expected
  })

  run("Smith, the same", 10s, () => checked_factors(circle(3000)) == List.filled(2999, Integer(1)))
}

fn try_laplacian() {
  run("Hermite, a 30 by 30 grid", 60s, () => checked_hermite(laplacian(30)).rank() == 899)
  run("Smith, the same", 60s, () => checked_factors(laplacian(30)).size == 899)
}

fn try_congruences(count: Size, limit: Duration) {
  var product = Integer(1)
  for prime in primes(count) { product = product.times(Integer(prime)) }
  for (a, x) in [
    (congruences(count), 0),
    (with_first_column_last(congruences(count)), Int(count)),
  ] {
    run("solve, {count} congruences, with x at {x}", limit, () => {
      :solvable(all) = lattice.solve(a, remainders(count)) else return false
      [step] = all.differences.rows else return false
      a.times_vector(all.particular) == remainders(count) and step[x].abs() == product
    })
  }
}

// Whichever way the rows and the columns are listed, the Smith form is the same, and is in time. It
// starts with a Hermite form, as `solve` does, so this times those too.
fn try_orders(name: Str, a: Matrix, limit: Duration) {
  var rng = random.new(1)
  expected = checked_factors(a)
  for rows in Order.all {
    for columns in Order.all {
      listed = reordered(reordered(a.transposed(), columns, edit rng).transposed(), rows, edit rng)
      run("Smith, {name}, rows {rows}, columns {columns}", limit, () => {
        checked_factors(listed) == expected
      })
    }
  }
}

fn reordered(a: Matrix, order: Order, edit rng: random.Rng) -> Matrix {
  var rows = copy a.rows
  match order {
    :given => {}
    :reversed => rows.reverse()
    :first_last => rows = a.rows[1..] + a.rows[..1]
    :alternating => for i, row in a.rows { rows[min(2 * i, 2 * (rows.size - i) - 1)] = row }
    :shuffled => rng.shuffle(edit rows)
  }

  Matrix.of_integers(rows)
}

fn run(name: Str, limit: Duration, is_right: fn() -> Bool fails SizeMismatch) {
  start = Clock.monotonic()
  limits = tasks.Limits { cpu: :total(limit) }
  was_right = tasks.isolated(limits: limits, () => is_right()) catch tasks.StopReport(report) {
    Log.line("{name}: stopped, with a limit of {limit}")
    fail report
  }

  confirm(was_right)
  Console.print("{name}: {(Clock.monotonic() - start).ms()} ms")
}

fn checked_hermite(a: Matrix) -> Hermite {
  hermite = lattice.hermite_form(a)
  v = drawn_vector(a.row_count())
  confirm(a.combine_rows(transformed(v, hermite.transform)) == hermite.form.combine_rows(v))
  hermite
}

fn checked_factors(a: Matrix) -> List<Integer> {
  smith = lattice.smith_form(a)
  v = drawn_vector(a.row_count())
  product = transformed(a.combine_rows(transformed(v, smith.left)), smith.right)
  confirm(product == smith.form.combine_rows(v))
  smith.invariant_factors
}

// It also confirms that the inverse gives the vector back.
fn transformed(v: [Integer], transform: Transform) -> List<Integer> {
  product = transform.matrix.combine_rows(v)
  confirm(transform.inverse.combine_rows(product) == v)
  product
}

fn drawn_vector(size: Size) -> List<Integer> {
  var rng = random.new(1), entries = List<Integer>()
  for _ in 0..size { entries.push(Integer(rng.below(1_000_000))) }
  entries
}

fn confirm(is_right: Bool) {
  if not is_right { panic("a result is wrong") }
}
