// Keeps a Hermite form's transformation short when some of the input's rows are redundant.
//
// A row that vanishes after changing a pivot leaves a relation among the input's rows. The form
// stays short, but the history would grow by about a minor's length with each such row. So these
// rows of zeros are kept just below the pivots' rows, and shorten the history of those above them.

import ./elimination { Elimination }
import ./grid { Grid }
import ./hermite_rule { is_zero_before }

// For each relation, the number of the input's row that left it. The newest is first, since an
// older one uses only earlier rows, and so can't undo its work.
pub type Relations { pub readonly input_rows: List<Size> }

pub fn Relations.new() -> Relations {
  claim result.input_rows.is_empty()

  Relations { input_rows: [] }
}

// The matrix has a row of zeros for each relation, starting at `first`.
pub spec fn Relations.start_at(self, first: Int, matrix: Grid) -> Bool {
  first + @input_rows.size <= matrix.height
    and (every input_row in @input_rows { input_row < matrix.height })
    and (every i in first..first + @input_rows.size { is_zero_before(matrix, i, matrix.width) })
}

// Takes a row that has just vanished, and moves it up to follow the `rank` rows that have pivots.
pub fn Relations.add(edit self, edit work: Elimination, row: Size, input_row: Size, rank: Size) {
  spec before = (old work).matrix.grid()

  proved require @start_at(rank, before) and rank + @input_rows.size <= row < before.height
  proved require every i in rank..row + 1 { is_zero_before(before, i, before.width) }
  claim work.origin() == (old work).origin() and work.matrix.grid() == before
  claim @input_rows == [input_row] + old @input_rows

  work.move_up(row, rank)
  proof grid.equal_by_entries(work.matrix.grid(), before)
  @shorten_history(edit work, rank, rank + 1)
  @input_rows.insert(0, input_row)
}

// Shortens a row's history by each relation. Their rows start at `first`.
pub fn Relations.shorten_history(self, edit work: Elimination, row: Size, first: Size) {
  spec before = (old work).matrix.grid()

  proved require row < first and @start_at(first, before)
  claim work.origin() == (old work).origin() and work.matrix.grid() == before

  for i, input_row in @input_rows { work.shorten_history(row, first + i, input_row) }
}
