// The Hermite normal form, by rows.

part lemmas/hermite

import ./elimination { Elimination, Transform, has_moved_up }
import ./grid { Grid, have_same_lattice }
import ./hermite_rule { is_echelon, is_hermite_form, is_in_range, is_zero_before }
import ./integer { absolute }
import ./matrix { Matrix, SizeMismatch }
import ./relations { Relations }
import ./row_order { sort_rows }

// transform.matrix * the input = form.
//
// A row's pivot is its first entry that isn't zero. Each pivot of the form is positive, and is to
// the right of the one before. The entries above a pivot are at least 0 and less than it. Rows of
// zeros come last.
pub type Hermite {
  pub readonly form: Matrix,
  pub readonly transform: Transform,
  pub readonly pivot_columns: List<Size>,
}
  claim is_hermite_form(@form.grid(), @pivot_columns)

pub fn Hermite.of(matrix: Matrix) -> Hermite {
  claim have_same_lattice(matrix.grid(), result.form.grid())

  claim result.transform.turns(matrix.grid(), result.form.grid())

  var work = Elimination(matrix)
  pivot_columns = reduce(edit work)
  Hermite { form: work.matrix, transform: work.transform(), pivot_columns }
}

pub fn Hermite.rank(self) -> Size {
  claim result <= @form.rows.size and every i in 0..@form.rows.size {
    is_zero_before(@form.grid(), i, @form.column_count) == (i >= result)
  }

  @pivot_columns.size
}

// Returns the form without its zero rows, which is the same for all matrices with this lattice.
pub fn Hermite.basis(self) -> Matrix {
  claim result.grid() == @form.grid().top(@pivot_columns.size)

  @form.row_range(0, @rank())
}

pub fn same_lattice(a: Matrix, b: Matrix) -> Bool fails SizeMismatch {
  claim succeeds == (a.column_count == b.column_count)
  claim if succeeds { result == have_same_lattice(a.grid(), b.grid()) }

  // It returns no transformation, so it builds none whose size grows with the number of rows.
  claim before Matrix.identity(size) { size <= 2 * a.column_count + 1 }

  if a.column_count != b.column_count {
    fail SizeMismatch { expected: a.column_count, found: b.column_count }
  }

  (h, k) = (hermite_in_batches(a), hermite_in_batches(b))
  proof hermite_rule.forms_decide(
    a.grid(),
    h.form.grid(),
    h.pivot_columns,
    b.grid(),
    k.form.grid(),
    k.pivot_columns,
  )
  proof matrix.equal_by_grid(h.basis(), k.basis())
  h.basis() == k.basis()
}

// Takes in a few rows at a time, along with the basis so far. The result has the matrix's lattice,
// but its transformation is only that of the last batch.
fn hermite_in_batches(matrix: Matrix) -> Hermite {
  claim have_same_lattice(matrix.grid(), result.form.grid())
  claim before Matrix.identity(size) { size <= 2 * matrix.column_count + 1 }

  var hermite = Hermite.of(matrix.row_range(0, 0)), start: Size = 0
  while start < matrix.rows.size {
    invariant have_same_lattice(matrix.grid().top(start), hermite.form.grid())

    end = min(start + matrix.column_count + 1, matrix.rows.size)
    rows = hermite.basis().stacked(matrix.row_range(start, end))
    proof hermite_rule.rank_fits_width(hermite.form.grid(), hermite.pivot_columns, hermite.rank())
    proof batch_keeps_lattice(matrix.grid(), start, end, hermite)
    hermite = Hermite.of(rows)
    proof grid.same_lattice_is_transitive(matrix.grid().top(end), rows.grid(), hermite.form.grid())
    start = end
  }

  proof grid.equal_by_entries(matrix.grid().top(start), matrix.grid())
  hermite
}

// Brings the matrix to Hermite form, and returns the columns of its pivots.
//
// Clearing a column at a time can double the entries' lengths with each column. So, as Kannan and
// Bachem do, this takes in a row at a time, and clears it with rows of the Hermite form so far,
// whose entries are bounded by the input's minors. A sparse row needs few of those, so the others
// are only reduced now and then.
pub fn reduce(edit work: Elimination) -> List<Size> {
  claim work.origin() == (old work).origin()
  claim is_hermite_form(work.matrix.grid(), result)

  // Rows that aren't reduced can form a chain, each with entries above the next ones' pivots, and
  // the inverse's entries get longer with each link. Some 32 passes over all of them keep it short.
  rows_between_passes = min(work.matrix.rows.size, work.matrix.column_count) / 32 + 1
  input_rows = sort_rows(edit work)
  var pivots = List<Size>(), relations = Relations()
  for row, input_row in input_rows {
    // The rows so far are in echelon form, though some may not be reduced yet.
    invariant is_echelon(work.matrix.grid(), pivots, row)

    // The relations are among the rows of zeros below the pivots.
    invariant pivots.size + relations.input_rows.size <= row

    is_wanted = if row % rows_between_passes == 0 {
      List.filled(pivots.size, true)
    } else {
      pivots_in_reach(work.matrix, pivots, row)
    }

    reduce_rows(edit work, pivots, relations, is_wanted)
    if absorb_row(edit work, edit pivots, row) {
      relations.add(edit work, row, input_row, pivots.size)
    }
  }

  reduce_rows(edit work, pivots, relations, List.filled(pivots.size, true))
  pivots
}

// Returns, for each pivot, whether clearing the row may need that pivot's row.
fn pivots_in_reach(matrix: Matrix, pivots: [Size], row: Size) -> List<Bool> {
  proved require pivots.size <= row < matrix.rows.size
  proved require every column in pivots { column < matrix.column_count }
  claim result.size == pivots.size

  var is_reached = pivots.map(column => not matrix.rows[row][column].is_zero())
  for k in 0..pivots.size {
    if not is_reached[k] { continue }
    for below in k + 1..pivots.size {
      if not matrix.rows[k][pivots[below]].is_zero() { is_reached[below] = true }
    }
  }

  is_reached
}

// Merges a row into the pivots' rows, so that it either vanishes or moves up with a new pivot.
// Returns whether it vanished after changing a pivot.
fn absorb_row(edit work: Elimination, edit pivots: List<Size>, row: Size) -> Bool {
  proved require row < work.matrix.rows.size and is_echelon(work.matrix.grid(), pivots, row)
  claim work.origin() == (old work).origin()
  claim is_echelon(work.matrix.grid(), pivots, row + 1)
  claim pivots.size <= old pivots.size + (if result { 0 } else { 1 })

  var has_changed = false, above: Size = 0
  for column in 0..work.matrix.column_count {
    invariant is_echelon(work.matrix.grid(), pivots, row)

    // The row is cleared from left to right.
    invariant is_zero_before(work.matrix.grid(), row, column)

    if work.matrix.rows[row][column].is_zero() { continue }
    while above < pivots.size and pivots[above] < column { above += 1 }

    if above == pivots.size or pivots[above] != column {
      if work.matrix.rows[row][column].sign() < 0 { work.negate(row) }
      spec before = work.matrix.grid()
      work.move_up(row, above)
      pivots.insert(above, column)
      proof pivot_is_inserted(before, work.matrix.grid(), old pivots, pivots, row, above)
      return false
    }

    if clear_entry(edit work, row, column, above) {
      // Euclid's algorithm has multiplied the row up. Unless it's reduced now, each later pivot's
      // row gets those long entries, and it then takes long factors to reduce them all.
      reduce_row(edit work, pivots, row, above)
      has_changed = true
    }
  }

  has_changed
}

// Clears the row's entry in a pivot's column by Euclid's algorithm, which leaves the greatest
// common divisor as the pivot. Returns whether the pivot's row changed.
fn clear_entry(edit work: Elimination, row: Size, column: Size, pivot_row: Size) -> Bool {
  spec before = (old work).matrix.grid()

  proved require pivot_row < row < before.height and column < before.width
  proved require before.at(pivot_row, column) > 0
  proved require is_zero_before(before, row, column) and is_zero_before(before, pivot_row, column)
  claim work.origin() == (old work).origin()
  claim differs_only_in(before, work.matrix.grid(), row, if result { pivot_row } else { row })
  claim is_zero_before(work.matrix.grid(), row, column + 1)
  claim is_zero_before(work.matrix.grid(), pivot_row, column)
  claim work.matrix.grid().at(pivot_row, column) > 0

  var has_changed = false
  loop {
    decreases absolute(work.matrix.grid().at(pivot_row, column))
    invariant differs_only_in(
      before,
      work.matrix.grid(),
      row,
      if has_changed { pivot_row } else { row },
    )
    invariant is_zero_before(work.matrix.grid(), row, column)
    invariant is_zero_before(work.matrix.grid(), pivot_row, column)
    invariant work.matrix.grid().at(pivot_row, column) != 0

    spec pivot = work.matrix.grid().at(pivot_row, column)
    factor = work.matrix.rows[row][column].nearest_quotient(work.matrix.rows[pivot_row][column])
    work.subtract(row, factor, pivot_row)
    prove 2 * absolute(work.matrix.grid().at(row, column)) <= absolute(pivot)
    if work.matrix.rows[row][column].is_zero() { break }
    work.swap(row, pivot_row)
    has_changed = true
    prove 2 * absolute(work.matrix.grid().at(pivot_row, column)) <= absolute(pivot)
  }

  if work.matrix.rows[pivot_row][column].sign() < 0 { work.negate(pivot_row) }
  has_changed
}

// Brings the wanted pivots' rows into range, and shortens their history. It works upward, so that
// it only subtracts rows that are already reduced.
fn reduce_rows(edit work: Elimination, pivots: [Size], relations: Relations, is_wanted: [Bool]) {
  proved require is_echelon(work.matrix.grid(), pivots, pivots.size + relations.input_rows.size)
  proved require every input_row in relations.input_rows { input_row < work.matrix.rows.size }
  proved require is_wanted.size == pivots.size
  claim work.origin() == (old work).origin()
  claim is_echelon(work.matrix.grid(), pivots, pivots.size)
  claim are_reduced_from(work.matrix.grid(), pivots, is_wanted, 0)
  claim are_same_from((old work).matrix.grid(), work.matrix.grid(), pivots.size)

  for row in reverse 0..pivots.size {
    invariant are_same_from((old work).matrix.grid(), work.matrix.grid(), pivots.size)
    invariant are_reduced_from(work.matrix.grid(), pivots, is_wanted, row)

    if not is_wanted[row] { continue }
    reduce_row(edit work, pivots, row, row)
    relations.shorten_history(edit work, row, pivots.size)
  }
}

// Brings one row's entries into range, in the columns of the pivots that follow the given one.
fn reduce_row(edit work: Elimination, pivots: [Size], row: Size, after: Size) {
  spec before = (old work).matrix.grid()

  proved require after < pivots.size and is_echelon(before, pivots, pivots.size)
  proved require row == after or pivots.size <= row < before.height
  claim work.origin() == (old work).origin()
  claim differs_only_in(before, work.matrix.grid(), row, row)
  claim every j in 0..pivots[after] + 1 { work.matrix.grid().at(row, j) == before.at(row, j) }
  claim every k in after + 1..pivots.size { is_in_range(work.matrix.grid(), row, k, pivots[k]) }

  for below in after + 1..pivots.size {
    invariant differs_only_in(before, work.matrix.grid(), row, row)
    invariant every k in after + 1..below { is_in_range(work.matrix.grid(), row, k, pivots[k]) }

    column = pivots[below]
    if work.matrix.rows[row][column].is_zero() { continue }
    division = work.matrix.rows[row][column].divide(work.matrix.rows[below][column])
    spec earlier = work.matrix.grid()
    work.subtract(row, division.quotient, below)
    prove every j in 0..column { work.matrix.grid().at(row, j) == earlier.at(row, j) }
  }
}
