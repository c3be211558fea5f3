// The Hermite normal form, by rows, and what it says about a lattice. reduction.stet finds it.

import ./elimination { Elimination, Transform }
import ./grid { Grid, have_same_lattice }
import ./hermite_rule { is_hermite_form, is_zero_before }
import ./matrix { Matrix, SizeMismatch }
import ./reduction { reduce }

// transform.matrix * the input = form.
//
// A row's pivot is its first entry that isn't zero. Each pivot of the form is positive, and is to
// the right of the one before. The entries above a pivot are at least 0 and less than it. Rows of
// zeros come last.
pub type Hermite {
  pub readonly form: Matrix,
  pub readonly transform: Transform,
  pub readonly pivot_columns: List<Size>,
}
  claim is_hermite_form(@form.grid(), @pivot_columns)

pub fn Hermite.of(matrix: Matrix) -> Hermite {
  claim have_same_lattice(matrix.grid(), result.form.grid())

  claim result.transform.turns(matrix.grid(), result.form.grid())

  var work = Elimination(matrix)
  pivot_columns = reduce(edit work)
  Hermite { form: work.matrix, transform: work.transform(), pivot_columns }
}

pub fn Hermite.rank(self) -> Size {
  claim result <= @form.rows.size and every i in 0..@form.rows.size {
    is_zero_before(@form.grid(), i, @form.column_count) == (i >= result)
  }

  @pivot_columns.size
}

// Returns the form without its zero rows, which is the same for all matrices with this lattice.
pub fn Hermite.basis(self) -> Matrix {
  claim result.grid() == @form.grid().top(@pivot_columns.size)

  @form.row_range(0, @rank())
}

pub fn same_lattice(a: Matrix, b: Matrix) -> Bool fails SizeMismatch {
  claim succeeds == (a.column_count == b.column_count)
  claim if succeeds { result == have_same_lattice(a.grid(), b.grid()) }

  // It returns no transformation, so it builds none whose size grows with the number of rows.
  claim before Matrix.identity(size) { size <= 2 * a.column_count + 1 }

  if a.column_count != b.column_count {
    fail SizeMismatch { expected: a.column_count, found: b.column_count }
  }

  (h, k) = (hermite_in_batches(a), hermite_in_batches(b))
  proof hermite_rule.forms_decide(
    a.grid(),
    h.form.grid(),
    h.pivot_columns,
    b.grid(),
    k.form.grid(),
    k.pivot_columns,
  )
  proof matrix.equal_by_grid(h.basis(), k.basis())
  h.basis() == k.basis()
}

// Takes in a few rows at a time, along with the basis so far. The result has the matrix's lattice,
// but its transformation is only that of the last batch.
fn hermite_in_batches(matrix: Matrix) -> Hermite {
  claim have_same_lattice(matrix.grid(), result.form.grid())
  claim before Matrix.identity(size) { size <= 2 * matrix.column_count + 1 }

  var hermite = Hermite.of(matrix.row_range(0, 0)), start: Size = 0
  while start < matrix.rows.size {
    invariant have_same_lattice(matrix.grid().top(start), hermite.form.grid())

    end = min(start + matrix.column_count + 1, matrix.rows.size)
    rows = hermite.basis().stacked(matrix.row_range(start, end))
    proof hermite_rule.rank_fits_width(hermite.form.grid(), hermite.pivot_columns, hermite.rank())
    proof batch_keeps_lattice(matrix.grid(), start, end, hermite)
    hermite = Hermite.of(rows)
    proof grid.same_lattice_is_transitive(matrix.grid().top(end), rows.grid(), hermite.form.grid())
    start = end
  }

  proof grid.equal_by_entries(matrix.grid().top(start), matrix.grid())
  hermite
}

// The basis so far can stand in for the rows that it came from.
proof fn batch_keeps_lattice(a: Grid, start: Int, end: Int, so_far: Hermite) {
  spec (form, pivots) = (so_far.form.grid(), so_far.pivot_columns)
  spec (basis, batch) = (form.top(pivots.size), a.block(start, 0, end - start, a.width))

  require 0 <= start <= end <= a.height and have_same_lattice(a.top(start), form)

  claim have_same_lattice(a.top(end), basis.stacked(batch))

  hermite_rule.zero_rows_add_nothing(form, pivots, basis, pivots)
  hermite_rule.zero_rows_add_nothing(basis, pivots, form, pivots)

  // With the batch below them, the rows and the basis are still each within the other.
  grid.stacking_keeps_within(a.top(start), basis, batch)
  grid.stacking_keeps_within(basis, a.top(start), batch)
  grid.equal_by_entries(a.top(start).stacked(batch), a.top(end))
}
