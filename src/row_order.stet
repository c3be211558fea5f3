// The order in which a Hermite form takes in its rows. Any order gives the same form, but some take
// minutes where others take seconds.

import ./elimination { Elimination }
import ./matrix { Matrix }

// Puts the rows that start farthest to the right first, and returns where each came from. A row
// that starts to the left of all those before it needs no clearing, so a sparse matrix's numbers
// stay short for longer.
pub fn sort_rows(edit work: Elimination) -> List<Size> {
  claim work.origin() == (old work).origin()
  claim result.size == work.matrix.rows.size and every row in result { row < result.size }

  (width, triangle_end) = (work.matrix.column_count, triangle_height(work.matrix))
  starts = work.matrix.rows.map(row => row.find_where(entry => not entry.is_zero()) else width)
  var input_rows = List<Size>()
  for row, start in starts {
    first_place = max(triangle_end, batch_start(row, width))
    var place = row
    while place > first_place and starts[input_rows[place - 1]] < start { place -= 1 }

    work.move_up(row, place)
    input_rows.insert(place, row)
  }

  input_rows
}

// Rows move only within batches that are just large enough for a basis. Those in later batches
// often add nothing to the lattice, and are cheap only if they still come later.
fn batch_start(row: Size, width: Size) -> Size { row - row % (width + 1) }

// Counts the rows of a lower triangle at the top. They stay as they are, since each adds just one
// column to those in use, which leaves none where long numbers could build up.
fn triangle_height(matrix: Matrix) -> Size {
  for i, row in matrix.rows {
    if row.find_last_where(entry => not entry.is_zero()) is some(end) and end > i { return i }
  }

  matrix.rows.size
}
