// The Smith normal form.

import ./elimination { Elimination, History, Transform }
import ./grid { Grid }
import ./hermite
import ./integer { Integer, is_multiple }
import ./matrix { Matrix }

// left.matrix * the input * right.matrix = form.
//
// The form is diagonal. It starts with the invariant factors, which are positive and each divide
// the next, and the rest of it is zero.
pub type Smith {
  pub readonly form: Matrix,
  pub readonly left: Transform,
  pub readonly right: Transform,
  pub readonly invariant_factors: List<Integer>,
}
  claim is_smith_form(@form.grid(), @invariant_factors.size)
  claim every i, factor in @invariant_factors { factor.value() == @form.grid().at(i, i) }

pub spec fn is_smith_form(form: Grid, rank: Int) -> Bool {
  0 <= rank <= min(form.height, form.width)
    and (every i in 0..form.height {
      every j in 0..form.width {
        if i == j and i < rank { form.at(i, j) > 0 } else { form.at(i, j) == 0 }
      }
    })
    and divides_next(form, rank)
}

// Each of the first `count` diagonal entries is a multiple of the one before.
pub spec fn divides_next(form: Grid, count: Int) -> Bool {
  every i in 1..count { is_multiple(form.at(i, i), form.at(i - 1, i - 1)) }
}

pub spec fn Smith.comes_from(self, a: Grid) -> Bool {
  a.is_sized(@left.matrix.rows.size, @right.matrix.rows.size)
    and @left.matrix.grid().times(a).times(@right.matrix.grid()) == @form.grid()
    and @left.inverse.grid().times(@form.grid()).times(@right.inverse.grid()) == a
}

// Takes the Hermite forms of the rows and of the columns in turn, which leads to a diagonal matrix
// and keeps the entries from growing on the way.
pub fn Smith.of(matrix: Matrix) -> Smith {
  claim result.comes_from(matrix.grid())

  var work = Elimination(matrix), columns = History(matrix.column_count), is_transposed = false
  var rank: Size = 0
  proof grid.identity_changes_nothing(matrix.grid())
  proof grid.transposes_back(matrix.grid())
  loop {
    invariant columns.column_inverse().height == work.matrix.column_count
    invariant work.origin().times(columns.column_inverse())
      == if is_transposed { matrix.grid().transposed() } else { matrix.grid() }

    pivots = hermite.reduce(edit work)
    rank = pivots.size
    if is_diagonal(work.matrix) {
      prove every i in 0..rank { pivots[i] == i }
      if not mix_unordered_pairs(edit work, rank) { break }
    }

    work.transpose(edit columns)
    is_transposed = not is_transposed
  }

  prove is_smith_form(work.matrix.grid(), rank)
  if is_transposed { work.transpose(edit columns) }
  prove is_smith_form(work.matrix.grid(), rank)
  (left, right) = (work.transform(), columns.column_transform())
  proof grid.regroups(left.matrix.grid(), matrix.grid(), right.matrix.grid())
  proof grid.inverse_undoes(right.inverse.grid(), right.matrix.grid(), work.origin())
  Smith {
    form: work.matrix,
    left,
    right,
    invariant_factors: List.filled_by(rank, i => work.matrix.rows[i][i]),
  }
}

pub fn Smith.rank(self) -> Size { @invariant_factors.size }

fn is_diagonal(matrix: Matrix) -> Bool {
  claim if result {
    every i in 0..matrix.rows.size {
      every j in 0..matrix.column_count { i == j or matrix.grid().at(i, j) == 0 }
    }
  }

  every i, row in matrix.rows {
    every j, entry in row { i == j or entry.is_zero() }
  }
}

// Where a diagonal entry doesn't divide a later one, adds the later row to the earlier. The next
// two Hermite forms then replace the pair with its greatest common divisor and least common
// multiple. Those cost the same for many pairs as for one, so this takes all that it can without
// using a row twice. Returns whether there were any.
fn mix_unordered_pairs(edit work: Elimination, rank: Size) -> Bool {
  spec before = (old work).matrix.grid()

  claim work.origin() == (old work).origin()
  claim result or (work.matrix.grid() == before and divides_next(before, rank))

  var is_paired = List.filled(rank, false), has_mixed = false
  for i in 0..rank {
    invariant has_mixed
      or (work.matrix.grid() == before
        and not is_paired.has(true)
        and divides_next(before, min(i + 1, rank)))

    if is_paired[i] { continue }
    partner = find_partner(work.matrix, i, is_paired) else continue
    work.subtract(i, Integer(-1), partner)
    is_paired[partner] = true
    has_mixed = true
  }

  has_mixed
}

// Finds a later diagonal entry that's still unpaired, and that entry i doesn't divide. It takes the
// last, since that moves a factor the farthest.
fn find_partner(matrix: Matrix, i: Size, is_paired: [Bool]) -> Size? {
  claim if result is none and i + 1 < is_paired.size and not is_paired[i + 1] {
    is_multiple(matrix.grid().at(i + 1, i + 1), matrix.grid().at(i, i))
  }

  for j in reverse i + 1..is_paired.size {
    if not is_paired[j] and not matrix.rows[j][j].is_multiple_of(matrix.rows[i][i]) { return j }
  }

  none
}
