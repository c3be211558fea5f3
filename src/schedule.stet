// When a Hermite form's rows are reduced. A new row is cleared only with rows that are, so that its
// entries stay short. But a sparse one needs few of them, so the others are reduced just now and
// then.

import ./matrix { Matrix }

// Rows that aren't reduced can form a chain, each with entries above the next ones' pivots, and the
// inverse's entries get longer with each link. About this many passes over all of them keep it
// short.
const full_passes = 32

// Returns, for each pivot, whether to reduce its row before this row is taken in.
pub fn rows_to_reduce(matrix: Matrix, pivots: [Size], row: Size) -> List<Bool> {
  proved require pivots.size <= row < matrix.rows.size
  proved require every column in pivots { column < matrix.column_count }
  claim result.size == pivots.size

  rows_between_passes = min(matrix.rows.size, matrix.column_count) / full_passes + 1
  if row % rows_between_passes == 0 { return List.filled(pivots.size, true) }
  pivots_in_reach(matrix, pivots, row)
}

// Returns, for each pivot, whether clearing the row may need that pivot's row.
fn pivots_in_reach(matrix: Matrix, pivots: [Size], row: Size) -> List<Bool> {
  proved require pivots.size <= row < matrix.rows.size
  proved require every column in pivots { column < matrix.column_count }
  claim result.size == pivots.size

  var is_reached = pivots.map(column => not matrix.rows[row][column].is_zero())
  for k in 0..pivots.size {
    if not is_reached[k] { continue }
    for below in k + 1..pivots.size {
      if not matrix.rows[k][pivots[below]].is_zero() { is_reached[below] = true }
    }
  }

  is_reached
}
