// Runs the kinds of input whose Hermite form is easily made slow, each with a limit on its
// processor time. test/timed.sh builds and runs it, and slow/full_size.stet has larger ones.
import lattice { Integer, Matrix }
import random
import ../../test_helpers/inputs { dense_matrix }
import ../../test_helpers/sparse_matrices { circle, congruences, laplacian }
import ../../test_helpers/timing { checked_factors, checked_hermite, confirm_hermite, run }

// How rows or columns are listed. `alternating` takes from each end in turn.
type Order = given | reversed | first_last | alternating | shuffled

fn main() {
  try_keeping_all()
  try_recurrence()
  try_orders("a circle of 1,200 edges", circle(1200), 2s)
  try_orders("a 20 by 20 grid", laplacian(20), 6s)
  try_orders("150 congruences", congruences(150), 2s)
  try_orders("150 congruences, transposed", congruences(150).transposed(), 2s)
}

// `keep` takes the Hermite form of the differences. Each of its rows is tied to the next 30, until
// it's reduced.
fn try_keeping_all() {
  var rng = random.new(1)
  a = dense_matrix(edit rng, 30, 500)
  :solvable(all) = lattice.solve(a, List.filled(30, Integer(0))) else panic("0 is a solution")
  run("keep, all 500 unknowns of 30 dense equations", 12s, () => {
    kept = all.keep(List.filled_by(500, i => Int(i)))
    confirm_hermite(all.differences, kept.hermite)
    kept.hermite.rank() == 470
  })
}

// Each unknown follows from the three before it, so the matrix is a triangle with a determinant
// of 1.
fn try_recurrence() {
  var rng = random.new(1), a = Matrix.identity(800)
  for i in 0..800 {
    for j in max(i - 3, 0)..i { a.set(i, j, Integer(rng.below(201) - 100)) }
  }

  for (name, listed) in [("lower", a), ("upper", a.transposed())] {
    run("Hermite, a narrow {name} triangle of 800 rows", 6s, () => {
      checked_hermite(listed).form == Matrix.identity(800)
    })
  }
}

// Whichever way the rows and the columns are listed, the Smith form is the same, and is in time. It
// starts with a Hermite form, as `solve` does, so this times those too.
fn try_orders(name: Str, a: Matrix, limit: Duration) {
  var rng = random.new(1)
  expected = checked_factors(a)
  for rows in Order.all {
    for columns in Order.all {
      listed = reordered(reordered(a.transposed(), columns, edit rng).transposed(), rows, edit rng)
      run("Smith, {name}, rows {rows}, columns {columns}", limit, () => {
        checked_factors(listed) == expected
      })
    }
  }
}

fn reordered(a: Matrix, order: Order, edit rng: random.Rng) -> Matrix {
  var rows = copy a.rows
  match order {
    :given => {}
    :reversed => rows.reverse()
    :first_last => rows = a.rows[1..] + a.rows[..1]
    :alternating => for i, row in a.rows { rows[min(2 * i, 2 * (rows.size - i) - 1)] = row }
    :shuffled => rng.shuffle(edit rows)
  }

  Matrix.of_integers(rows)
}
