// Brings a matrix to Hermite form.
//
// Clearing a column at a time can double the entries' lengths with each column. So, as Kannan and
// Bachem do, this takes in a row at a time, and clears it with rows of the Hermite form so far,
// whose entries are bounded by the input's minors.
//
// Three modules make the choices that affect its speed and its transformation, but never its form:
// row_order.stet, schedule.stet and relations.stet.

part lemmas/reduction

import ./elimination { Elimination, has_moved_up }
import ./grid { Grid }
import ./hermite_rule { is_echelon, is_hermite_form, is_in_range, is_zero_before }
import ./integer { absolute }
import ./relations { Relations }
import ./row_order { sort_rows }
import ./schedule { rows_to_reduce }

// Returns the columns of the form's pivots.
pub fn reduce(edit work: Elimination) -> List<Size> {
  claim work.origin() == (old work).origin()
  claim is_hermite_form(work.matrix.grid(), result)

  input_rows = sort_rows(edit work)
  var pivots = List<Size>(), relations = Relations()
  for row, input_row in input_rows {
    // The rows so far are in echelon form, though some may not be reduced yet.
    invariant is_echelon(work.matrix.grid(), pivots, row)

    // The relations are among the rows of zeros below the pivots.
    invariant pivots.size + relations.input_rows.size <= row

    reduce_rows(edit work, pivots, relations, rows_to_reduce(work.matrix, pivots, row))
    if absorb_row(edit work, edit pivots, row) {
      relations.add(edit work, row, input_row, pivots.size)
    }
  }

  reduce_rows(edit work, pivots, relations, List.filled(pivots.size, true))
  pivots
}

// Merges a row into the pivots' rows, so that it either vanishes or moves up with a new pivot.
// Returns whether it vanished after changing a pivot.
fn absorb_row(edit work: Elimination, edit pivots: List<Size>, row: Size) -> Bool {
  proved require row < work.matrix.rows.size and is_echelon(work.matrix.grid(), pivots, row)
  claim work.origin() == (old work).origin()
  claim is_echelon(work.matrix.grid(), pivots, row + 1)
  claim pivots.size <= old pivots.size + (if result { 0 } else { 1 })

  var has_changed = false, above: Size = 0
  for column in 0..work.matrix.column_count {
    invariant is_echelon(work.matrix.grid(), pivots, row)

    // The row is cleared from left to right.
    invariant is_zero_before(work.matrix.grid(), row, column)

    if work.matrix.rows[row][column].is_zero() { continue }
    while above < pivots.size and pivots[above] < column { above += 1 }

    if above == pivots.size or pivots[above] != column {
      if work.matrix.rows[row][column].sign() < 0 { work.negate(row) }
      spec before = work.matrix.grid()
      work.move_up(row, above)
      pivots.insert(above, column)
      proof pivot_is_inserted(before, work.matrix.grid(), old pivots, pivots, row, above)
      return false
    }

    if clear_entry(edit work, row, column, above) {
      // Euclid's algorithm has multiplied the row up. Unless it's reduced now, each later pivot's
      // row gets those long entries, and it then takes long factors to reduce them all.
      reduce_entries(edit work, row, pivots, above + 1)
      has_changed = true
    }
  }

  has_changed
}

// Clears the row's entry in a pivot's column by Euclid's algorithm, which leaves the greatest
// common divisor as the pivot. Returns whether the pivot's row changed.
fn clear_entry(edit work: Elimination, row: Size, column: Size, pivot_row: Size) -> Bool {
  spec before = (old work).matrix.grid()

  proved require pivot_row < row < before.height and column < before.width
  proved require before.at(pivot_row, column) > 0
  proved require is_zero_before(before, row, column) and is_zero_before(before, pivot_row, column)
  claim work.origin() == (old work).origin()
  claim differs_only_in(before, work.matrix.grid(), row, if result { pivot_row } else { row })
  claim is_zero_before(work.matrix.grid(), row, column + 1)
  claim is_zero_before(work.matrix.grid(), pivot_row, column)
  claim work.matrix.grid().at(pivot_row, column) > 0

  var has_changed = false
  loop {
    decreases absolute(work.matrix.grid().at(pivot_row, column))
    invariant differs_only_in(
      before,
      work.matrix.grid(),
      row,
      if has_changed { pivot_row } else { row },
    )
    invariant is_zero_before(work.matrix.grid(), row, column)
    invariant is_zero_before(work.matrix.grid(), pivot_row, column)
    invariant work.matrix.grid().at(pivot_row, column) != 0

    spec pivot = work.matrix.grid().at(pivot_row, column)
    factor = work.matrix.rows[row][column].nearest_quotient(work.matrix.rows[pivot_row][column])
    work.subtract(row, factor, pivot_row)
    prove 2 * absolute(work.matrix.grid().at(row, column)) <= absolute(pivot)
    if work.matrix.rows[row][column].is_zero() { break }
    work.swap(row, pivot_row)
    has_changed = true
    prove 2 * absolute(work.matrix.grid().at(pivot_row, column)) <= absolute(pivot)
  }

  if work.matrix.rows[pivot_row][column].sign() < 0 { work.negate(pivot_row) }
  has_changed
}

// Brings the wanted pivots' rows into range, and shortens their history. It works upward, so that
// it only subtracts rows that are already reduced.
fn reduce_rows(edit work: Elimination, pivots: [Size], relations: Relations, is_wanted: [Bool]) {
  proved require is_echelon(work.matrix.grid(), pivots, pivots.size + relations.input_rows.size)
  proved require every input_row in relations.input_rows { input_row < work.matrix.rows.size }
  proved require is_wanted.size == pivots.size
  claim work.origin() == (old work).origin()
  claim is_echelon(work.matrix.grid(), pivots, pivots.size)
  claim are_reduced_from(work.matrix.grid(), pivots, is_wanted, 0)
  claim are_same_from((old work).matrix.grid(), work.matrix.grid(), pivots.size)

  for row in reverse 0..pivots.size {
    invariant are_same_from((old work).matrix.grid(), work.matrix.grid(), pivots.size)
    invariant are_reduced_from(work.matrix.grid(), pivots, is_wanted, row)

    if not is_wanted[row] { continue }
    reduce_entries(edit work, row, pivots, row + 1)
    relations.shorten_history(edit work, row, pivots.size)
  }
}

// Brings a row's entries into range in the columns of `pivots[first..]`, by subtracting those
// pivots' rows. It may be any row but one of those.
fn reduce_entries(edit work: Elimination, row: Size, pivots: [Size], first: Size) {
  spec before = (old work).matrix.grid()
  spec start = if first < pivots.size { pivots[first] } else { before.width }

  proved require first <= pivots.size and is_echelon(before, pivots, pivots.size)
  proved require row < before.height and not (first <= row < pivots.size)
  claim work.origin() == (old work).origin()
  claim differs_only_in(before, work.matrix.grid(), row, row)
  claim every j in 0..start { work.matrix.grid().at(row, j) == before.at(row, j) }
  claim every k in first..pivots.size { is_in_range(work.matrix.grid(), row, k, pivots[k]) }

  for pivot_row in first..pivots.size {
    invariant differs_only_in(before, work.matrix.grid(), row, row)
    invariant every k in first..pivot_row { is_in_range(work.matrix.grid(), row, k, pivots[k]) }

    column = pivots[pivot_row]
    if work.matrix.rows[row][column].is_zero() { continue }
    division = work.matrix.rows[row][column].divide(work.matrix.rows[pivot_row][column])
    spec earlier = work.matrix.grid()
    work.subtract(row, division.quotient, pivot_row)
    prove every j in 0..column { work.matrix.grid().at(row, j) == earlier.at(row, j) }
  }
}
