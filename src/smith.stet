// The Smith normal form.

import ./elimination { Elimination, History, Transform }
import ./grid { Grid }
import ./hermite
import ./integer { Integer }
import ./matrix { Matrix }

// left.matrix * the input * right.matrix = form.
//
// The form is diagonal. It starts with the invariant factors, which are positive and each divide
// the next, and the rest of it is zero.
pub type Smith {
  pub readonly form: Matrix,
  pub readonly left: Transform,
  pub readonly right: Transform,
  pub readonly invariant_factors: List<Integer>,
}

pub spec fn Smith.comes_from(self, a: Grid) -> Bool {
  a.is_sized(@left.matrix.rows.size, @right.matrix.rows.size)
    and @left.matrix.grid().times(a).times(@right.matrix.grid()) == @form.grid()
    and @left.inverse.grid().times(@form.grid()).times(@right.inverse.grid()) == a
}

// Takes the Hermite forms of the rows and of the columns in turn, which leads to a diagonal matrix
// and keeps the entries from growing on the way.
pub fn Smith.of(matrix: Matrix) -> Smith {
  claim result.comes_from(matrix.grid())

  var work = Elimination(matrix), columns = History(matrix.column_count), is_transposed = false
  var rank: Size = 0
  proof grid.identity_changes_nothing(matrix.grid())
  proof grid.transposes_back(matrix.grid())
  loop {
    invariant columns.column_inverse().height == work.matrix.column_count
    invariant work.origin().times(columns.column_inverse())
      == if is_transposed { matrix.grid().transposed() } else { matrix.grid() }

    rank = hermite.reduce(edit work).size
    if is_diagonal(work.matrix) and not mix_unordered_pairs(edit work, rank) { break }
    work.transpose(edit columns)
    is_transposed = not is_transposed
  }

  if is_transposed { work.transpose(edit columns) }
  (left, right) = (work.transform(), columns.column_transform())
  proof grid.regroups(left.matrix.grid(), matrix.grid(), right.matrix.grid())
  proof grid.inverse_undoes(right.inverse.grid(), right.matrix.grid(), work.origin())
  Smith {
    form: work.matrix,
    left,
    right,
    invariant_factors: List.filled_by(rank, i => work.matrix.rows[i][i]),
  }
}

pub fn Smith.rank(self) -> Size { @invariant_factors.size }

fn is_diagonal(matrix: Matrix) -> Bool {
  every i, row in matrix.rows {
    every j, entry in row { i == j or entry.is_zero() }
  }
}

// Where a diagonal entry doesn't divide a later one, adds the later row to the earlier. The next
// two Hermite forms then replace the pair with its greatest common divisor and least common
// multiple. Those cost the same for many pairs as for one, so this takes all that it can without
// using a row twice. Returns whether there were any.
fn mix_unordered_pairs(edit work: Elimination, rank: Size) -> Bool {
  claim work.origin() == (old work).origin()

  var is_paired = List.filled(rank, false)
  for i in 0..rank {
    if is_paired[i] { continue }

    // The farthest partner moves a factor the most.
    for j in reverse i + 1..rank {
      if is_paired[j] or work.matrix.rows[j][j].is_multiple_of(work.matrix.rows[i][i]) { continue }
      work.subtract(i, Integer(-1), j)
      is_paired[j] = true
      break
    }
  }

  is_paired.has(true)
}
