// Reversible row operations, with a record of what they add up to. The algorithms can change their
// matrices only through this module, so none of them has to keep its own transformations right.

import ./integer { Integer }
import ./matrix { Matrix }

// A square matrix, and the matrix of whole numbers that undoes it.
pub type Transform { pub readonly matrix: Matrix, pub readonly inverse: Matrix }

Transform is Equal

// The product of the operations so far. Its inverse is kept transposed, as `backward`, so that an
// operation changes rows of both, which lie together in memory.
pub type History { forward: Matrix, backward: Matrix }

pub fn History.new(size: Size) -> History {
  History { forward: Matrix.identity(size), backward: Matrix.identity(size) }
}

// Reads the operations as having been made on columns, so that they multiply on the right.
pub fn History.column_transform(self) -> Transform {
  Transform { matrix: @forward.transposed(), inverse: @backward }
}

// A matrix that's partway through being reduced.
pub type Elimination { pub readonly matrix: Matrix, history: History }

pub fn Elimination.new(take matrix: Matrix) -> Elimination {
  history = History(matrix.rows.size)
  Elimination { matrix, history }
}

// Subtracts factor * the source row from the target row.
pub fn Elimination.subtract(edit self, target: Size, factor: Integer, source: Size) {
  require target < @matrix.rows.size, source < @matrix.rows.size, target != source

  opposite = factor.negated()
  @matrix.add_row_multiple(target, opposite, source)
  @history.forward.add_row_multiple(target, opposite, source)
  @history.backward.add_row_multiple(source, factor, target)
}

pub fn Elimination.swap(edit self, first: Size, second: Size) {
  require first < @matrix.rows.size, second < @matrix.rows.size

  @matrix.swap_rows(first, second)
  @history.forward.swap_rows(first, second)
  @history.backward.swap_rows(first, second)
}

pub fn Elimination.negate(edit self, row: Size) {
  require row < @matrix.rows.size

  @matrix.negate_row(row)
  @history.forward.negate_row(row)
  @history.backward.negate_row(row)
}

// Exchanges the rows with the columns, and the rows' history with the columns'.
pub fn Elimination.transpose(edit self, edit columns: History) {
  require columns.forward.rows.size == @matrix.column_count

  @matrix = @matrix.transposed()
  swap(edit @history, edit columns)
}

// Returns the transformation that, multiplied on the left, turns the first matrix into this one.
pub fn Elimination.transform(self) -> Transform {
  Transform { matrix: @history.forward, inverse: @history.backward.transposed() }
}
