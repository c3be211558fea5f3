// The Smith normal form.

part lemmas/smith

import ./elimination { Elimination, History, Transform }
import ./grid { Grid, combines, have_same_lattice }
import ./hermite_rule { is_hermite_form }
import ./integer { Integer, absolute, is_multiple }
import ./matrix { Matrix }
import ./reduction

// left.matrix * the input * right.matrix = form.
//
// The form is diagonal. It starts with the invariant factors, which are positive and each divide
// the next, and the rest of it is zero.
pub type Smith {
  pub readonly form: Matrix,
  pub readonly left: Transform,
  pub readonly right: Transform,
  pub readonly invariant_factors: List<Integer>,
}
  claim is_smith_form(@form.grid(), @invariant_factors.size)
  claim every i, factor in @invariant_factors { factor.value() == @form.grid().at(i, i) }

pub spec fn is_smith_form(form: Grid, rank: Int) -> Bool {
  0 <= rank <= min(form.height, form.width)
    and (every i in 0..form.height {
      every j in 0..form.width {
        if i == j and i < rank { form.at(i, j) > 0 } else { form.at(i, j) == 0 }
      }
    })
    and divides_next(form, rank)
}

// Each of the first `count` diagonal entries is a multiple of the one before.
pub spec fn divides_next(form: Grid, count: Int) -> Bool {
  every i in 1..count { is_multiple(form.at(i, i), form.at(i - 1, i - 1)) }
}

pub spec fn Smith.comes_from(self, a: Grid) -> Bool {
  a.is_sized(@left.matrix.rows.size, @right.matrix.rows.size)
    and @left.matrix.grid().times(a).times(@right.matrix.grid()) == @form.grid()
    and @left.inverse.grid().times(@form.grid()).times(@right.inverse.grid()) == a
}

// Takes the Hermite forms of the rows and of the columns in turn, which leads to a diagonal matrix
// and keeps the entries from growing on the way.
pub fn Smith.of(matrix: Matrix) -> Smith {
  claim result.comes_from(matrix.grid())

  var work = Elimination(matrix), columns = History(matrix.column_count), is_transposed = false
  proof grid.identity_changes_nothing(matrix.grid())
  proof grid.transposes_back(matrix.grid())
  var pivots = reduction.reduce(edit work)
  loop {
    spec form = work.matrix.grid()
    spec size = min(form.height, form.width)
    spec settled = settled_count(form)
    spec isolated = isolated_count(form)

    // src/lemmas/smith.stet says why this falls. A zero counts as larger than any other entry.
    decreases (
      size - settled,
      Int(form.at(settled, settled) == 0),
      absolute(form.at(settled, settled)),
      size - isolated,
      Int(form.at(isolated, isolated) == 0),
      absolute(form.at(isolated, isolated)),
    )
    invariant is_hermite_form(form, pivots)
    invariant columns.column_inverse().height == work.matrix.column_count
    invariant work.origin().times(columns.column_inverse())
      == if is_transposed { matrix.grid().transposed() } else { matrix.grid() }

    spec (before, pivots_before) = (work.matrix.grid(), pivots)
    if is_diagonal(work.matrix) {
      prove every i in 0..pivots.size { pivots[i] == i }
      if not mix_unordered_pairs(edit work, pivots.size) { break }
    }

    spec mixed = work.matrix.grid()
    work.transpose(edit columns)
    is_transposed = not is_transposed
    spec unreduced = work
    pivots = reduction.reduce(edit work)
    proof same_origin_same_lattice(unreduced, work)
    proof round_makes_progress(before, pivots_before, mixed, work.matrix.grid(), pivots)
  }

  rank = pivots.size
  if is_transposed { work.transpose(edit columns) }
  (left, right) = (work.transform(), columns.column_transform())
  proof grid.regroups(left.matrix.grid(), matrix.grid(), right.matrix.grid())
  proof grid.inverse_undoes(right.inverse.grid(), right.matrix.grid(), work.origin())
  Smith {
    form: work.matrix,
    left,
    right,
    invariant_factors: List.filled_by(rank, i => work.matrix.rows[i][i]),
  }
}

pub fn Smith.rank(self) -> Size {
  claim is_smith_form(@form.grid(), result)

  @invariant_factors.size
}

fn is_diagonal(matrix: Matrix) -> Bool {
  claim result == is_diagonal_grid(matrix.grid())

  every i, row in matrix.rows {
    every j, entry in row { i == j or entry.is_zero() }
  }
}

// Where a diagonal entry doesn't divide a later one, adds the later row to the earlier. The next
// two Hermite forms then replace the pair with its greatest common divisor and least common
// multiple. Those cost the same for many pairs as for one, so this takes all that it can without
// using a row twice. Returns whether there were any.
fn mix_unordered_pairs(edit work: Elimination, rank: Size) -> Bool {
  spec before = (old work).matrix.grid()

  proved require is_diagonal_grid(before) and is_isolated(before, rank)
  proved require every i in rank..before.height { before.at(i, i) == 0 }
  claim work.origin() == (old work).origin()
  claim if result { is_mix_of(before, work.matrix.grid()) }
  claim result or (work.matrix.grid() == before and divides_next(before, rank))

  var is_paired = List.filled(rank, false), has_mixed = false
  for i in 0..rank {
    invariant has_mixed
      or (work.matrix.grid() == before and not is_paired.has(true) and is_settled(before, i))
    invariant not has_mixed or (settled_count(before) < i and is_mix_of(before, work.matrix.grid()))

    if is_paired[i] { continue }
    partner = find_partner(work.matrix, i, is_paired) else continue
    proof row_is_mixed(before, work.matrix.grid(), i, partner)
    work.subtract(i, Integer(-1), partner)
    is_paired[partner] = true
    has_mixed = true
  }

  has_mixed
}

// Finds a later diagonal entry that's still unpaired, and that entry i doesn't divide. It takes the
// last, since that moves a factor the farthest.
fn find_partner(matrix: Matrix, i: Size, is_paired: [Bool]) -> Size? {
  spec m = matrix.grid()

  proved require i < is_paired.size <= min(m.height, m.width)
  claim if result is some(j) {
    i < j < is_paired.size and not is_multiple(m.at(j, j), m.at(i, i))
  } else {
    every j in i + 1..is_paired.size { is_paired[j] or is_multiple(m.at(j, j), m.at(i, i)) }
  }

  for j in reverse i + 1..is_paired.size {
    if not is_paired[j] and not matrix.rows[j][j].is_multiple_of(matrix.rows[i][i]) { return j }
  }

  none
}
