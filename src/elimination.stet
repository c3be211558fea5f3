// Reversible row operations, with a record of what they add up to. The algorithms can change their
// matrices only through this module, so none of them has to keep its own transformations right.

import ./grid { Grid, are_inverses, identity_grid }
import ./integer { Integer }
import ./matrix { Matrix }

// A square matrix, and the matrix of whole numbers that undoes it.
pub type Transform { pub readonly matrix: Matrix, pub readonly inverse: Matrix }
  claim are_inverses(@matrix.grid(), @inverse.grid())

Transform is Equal

// Multiplying on the left turns `before` into `after`, and multiplying by the inverse turns it
// back.
pub spec fn Transform.turns(self, before: Grid, after: Grid) -> Bool {
  before.height == @matrix.rows.size
    and @matrix.grid().times(before) == after
    and @inverse.grid().times(after) == before
}

// The product of the operations so far. Its inverse is kept transposed, as `backward`, so that an
// operation changes rows of both, which lie together in memory.
pub type History { forward: Matrix, backward: Matrix }
  claim are_inverses(@forward.grid(), @backward.grid().transposed())

pub fn History.new(size: Size) -> History {
  claim result.column_inverse() == identity_grid(size)

  proof grid.identity_is_symmetric(size)
  proof grid.identity_changes_nothing(identity_grid(size))

  History { forward: Matrix.identity(size), backward: Matrix.identity(size) }
}

// Reads the operations as having been made on columns, so that they multiply on the right.
pub fn History.column_transform(self) -> Transform {
  claim result.inverse.grid() == @column_inverse()

  proof grid.inverses_transpose(@forward.grid(), @backward.grid().transposed())
  proof grid.transposes_back(@backward.grid())

  Transform { matrix: @forward.transposed(), inverse: @backward }
}

pub spec fn History.column_inverse(self) -> Grid { @backward.grid() }

// A matrix that's partway through being reduced.
pub type Elimination { pub readonly matrix: Matrix, history: History }
  claim @history.forward.rows.size == @matrix.rows.size

// What undoing all of the operations would give.
pub spec fn Elimination.origin(self) -> Grid {
  opaque

  claim result.is_sized(@matrix.rows.size, @matrix.column_count)

  @history.backward.grid().transposed().times(@matrix.grid())
}

pub fn Elimination.new(take matrix: Matrix) -> Elimination {
  claim result.matrix == old matrix and result.origin() == (old matrix).grid()

  proof grid.identity_is_symmetric(matrix.rows.size)
  proof grid.identity_changes_nothing(matrix.grid())

  history = History(matrix.rows.size)
  Elimination { matrix, history }
}

// Subtracts factor * the source row from the target row.
pub fn Elimination.subtract(edit self, target: Size, factor: Integer, source: Size) {
  require target < @matrix.rows.size, source < @matrix.rows.size, target != source
  claim @matrix.grid() == (old self).matrix.grid().after(:add(target, -factor.value(), source))
  claim @origin() == (old self).origin()

  proof step_is_recorded(self, :add(target, -factor.value(), source))

  opposite = factor.negated()
  @matrix.add_row_multiple(target, opposite, source)
  @history.forward.add_row_multiple(target, opposite, source)
  @history.backward.add_row_multiple(source, factor, target)
}

pub fn Elimination.swap(edit self, first: Size, second: Size) {
  require first < @matrix.rows.size, second < @matrix.rows.size
  claim @matrix.grid() == (old self).matrix.grid().after(:swap(first, second))
  claim @origin() == (old self).origin()

  proof step_is_recorded(self, :swap(first, second))

  @matrix.swap_rows(first, second)
  @history.forward.swap_rows(first, second)
  @history.backward.swap_rows(first, second)
}

// Moves a row up, and keeps the others in order.
pub fn Elimination.move_up(edit self, from: Size, to: Size) {
  proved require to <= from < @matrix.rows.size
  claim @origin() == (old self).origin()
  claim has_moved_up((old self).matrix.grid(), @matrix.grid(), from, to)

  for i in reverse to..from {
    invariant has_moved_up((old self).matrix.grid(), @matrix.grid(), from, i)

    @swap(i, i + 1)
  }
}

pub spec fn has_moved_up(before: Grid, after: Grid, from: Int, to: Int) -> Bool {
  after.is_sized(before.height, before.width) and every i in 0..before.height {
    every j in 0..before.width {
      after.at(i, j)
        == before.at(if i == to { from } else if to < i <= from { i - 1 } else { i }, j)
    }
  }
}

pub fn Elimination.negate(edit self, row: Size) {
  require row < @matrix.rows.size
  claim @matrix.grid() == (old self).matrix.grid().after(:negate(row))
  claim @origin() == (old self).origin()

  proof step_is_recorded(self, :negate(row))

  @matrix.negate_row(row)
  @history.forward.negate_row(row)
  @history.backward.negate_row(row)
}

// Subtracting a row of zeros changes only the history. This subtracts it as often as makes the row
// use one of the input's rows the least. That takes a zero row that uses it too.
pub fn Elimination.shorten_history(edit self, row: Size, zero_row: Size, input_row: Size) {
  proved require row < zero_row < @matrix.rows.size and input_row < @matrix.rows.size
  proved require every j in 0..@matrix.column_count { @matrix.grid().at(zero_row, j) == 0 }
  claim @matrix.grid() == (old self).matrix.grid() and @origin() == (old self).origin()

  divisor = @history.forward.rows[zero_row][input_row]
  if divisor.is_zero() { return }
  @subtract(row, @history.forward.rows[row][input_row].nearest_quotient(divisor), zero_row)
}

// Exchanges the rows with the columns, and the rows' history with the columns'.
pub fn Elimination.transpose(edit self, edit columns: History) {
  require columns.forward.rows.size == @matrix.column_count
  claim @matrix.grid() == (old self).matrix.grid().transposed()
  claim columns.column_inverse().height == @matrix.column_count
  claim @origin().times(columns.column_inverse())
    == (old self).origin().times((old columns).column_inverse()).transposed()

  spec (rows_inverse, before) = (@history.backward.grid().transposed(), @matrix.grid())
  proof grid.transposing_reverses(@origin(), columns.column_inverse())
  proof grid.transposing_reverses(rows_inverse, before)
  proof grid.transposes_back(@history.backward.grid())
  proof grid.regroups(
    columns.column_inverse().transposed(),
    before.transposed(),
    rows_inverse.transposed(),
  )

  @matrix = @matrix.transposed()
  swap(edit @history, edit columns)
}

// Returns the transformation that, multiplied on the left, turns the first matrix into this one.
pub fn Elimination.transform(self) -> Transform {
  claim result.turns(@origin(), @matrix.grid())

  proof grid.inverse_undoes(
    @history.backward.grid().transposed(),
    @history.forward.grid(),
    @matrix.grid(),
  )

  Transform { matrix: @history.forward, inverse: @history.backward.transposed() }
}

pub proof fn keeps_lattice(work: Elimination) {
  claim grid.have_same_lattice(work.origin(), work.matrix.grid())

  (forward, inverse) = (work.history.forward.grid(), work.history.backward.grid().transposed())
  grid.inverse_undoes(inverse, forward, work.matrix.grid())
}

proof fn step_is_recorded(work: Elimination, step: grid.Step) {
  spec backward = work.history.backward.grid().after(step.undone().transposed())

  require step.fits(work.matrix.rows.size)

  claim are_inverses(work.history.forward.grid().after(step), backward.transposed())
  claim backward.transposed().times(work.matrix.grid().after(step)) == work.origin()

  grid.steps_keep_inverses(work.history.forward.grid(), work.history.backward.grid(), step)
  grid.steps_cancel(work.history.backward.grid(), work.matrix.grid(), step)
}
