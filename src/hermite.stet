// The Hermite normal form, by rows.

import ./elimination { Elimination, Transform }
import ./matrix { Matrix, SizeMismatch }

// transform.matrix * the input = form.
//
// A row's pivot is its first entry that isn't zero. Each pivot of the form is positive, and is to
// the right of the one before. The entries above a pivot are at least 0 and less than it. Rows of
// zeros come last.
pub type Hermite {
  pub readonly form: Matrix,
  pub readonly transform: Transform,
  pub readonly pivot_columns: List<Size>,
}

pub fn Hermite.of(matrix: Matrix) -> Hermite {
  claim result.transform.turns(matrix.grid(), result.form.grid())

  var work = Elimination(matrix)
  pivot_columns = reduce(edit work)
  Hermite { form: work.matrix, transform: work.transform(), pivot_columns }
}

pub fn Hermite.rank(self) -> Size { @pivot_columns.size }

// Returns the form without its zero rows, which is the same for all matrices with this lattice.
pub fn Hermite.basis(self) -> Matrix { @form.row_range(0, @rank()) }

pub fn same_lattice(a: Matrix, b: Matrix) -> Bool fails SizeMismatch {
  if a.column_count != b.column_count {
    fail SizeMismatch { expected: a.column_count, found: b.column_count }
  }

  Hermite.of(a).basis() == Hermite.of(b).basis()
}

// Brings the matrix to Hermite form, and returns the columns of its pivots.
//
// Clearing a column at a time can double the entries' lengths with each column. So, as Kannan and
// Bachem do, this takes in a row at a time, and keeps the rows so far in Hermite form, whose
// entries are bounded by the input's minors.
pub fn reduce(edit work: Elimination) -> List<Size> {
  claim work.origin() == (old work).origin()

  var pivots = List<Size>()
  for row in 0..work.matrix.rows.size {
    first_changed = absorb_row(edit work, edit pivots, row)
    reduce_above_pivots(edit work, pivots, first_changed)
  }

  pivots
}

// Merges a row into the pivots' rows, so that it either vanishes or moves up with a new pivot.
// Returns the number of rows at the top that it left alone.
fn absorb_row(edit work: Elimination, edit pivots: List<Size>, row: Size) -> Size {
  claim work.origin() == (old work).origin()

  var first_changed = pivots.size, above: Size = 0
  for column in 0..work.matrix.column_count {
    if work.matrix.rows[row][column].is_zero() { continue }
    while above < pivots.size and pivots[above] < column { above += 1 }

    if above == pivots.size or pivots[above] != column {
      if work.matrix.rows[row][column].sign() < 0 { work.negate(row) }
      for i in reverse above..row { work.swap(i, i + 1) }
      pivots.insert(above, column)
      return min(first_changed, above)
    }

    if clear_entry(edit work, row, column, above) { first_changed = min(first_changed, above) }
  }

  first_changed
}

// Clears the row's entry in a pivot's column by Euclid's algorithm, which leaves the greatest
// common divisor as the pivot. Returns whether the pivot's row changed.
fn clear_entry(edit work: Elimination, row: Size, column: Size, pivot_row: Size) -> Bool {
  claim work.origin() == (old work).origin()

  var has_changed = false
  loop {
    factor = work.matrix.rows[row][column].nearest_quotient(work.matrix.rows[pivot_row][column])
    work.subtract(row, factor, pivot_row)
    if work.matrix.rows[row][column].is_zero() { break }
    work.swap(row, pivot_row)
    has_changed = true
  }

  if work.matrix.rows[pivot_row][column].sign() < 0 { work.negate(pivot_row) }
  has_changed
}

// Brings the entries above each pivot into range, from the first pivot whose row has changed. It
// works upward, so that it only subtracts rows that are already reduced.
fn reduce_above_pivots(edit work: Elimination, pivots: [Size], first_changed: Size) {
  claim work.origin() == (old work).origin()

  for row in reverse 0..pivots.size {
    for below in max(row + 1, first_changed)..pivots.size {
      column = pivots[below]
      if work.matrix.rows[row][column].is_zero() { continue }
      division = work.matrix.rows[row][column].divide(work.matrix.rows[below][column])
      work.subtract(row, division.quotient, below)
    }
  }
}
