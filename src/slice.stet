// The whole-number solutions of a system's equations, once a search has fixed some directions.

import ./integer { Integer }
import ./matrix { Matrix }
import ./systems { Solutions }

// Its points differ by whole-number combinations of the rows of `basis`. Each row of `coordinates`
// grows by 1 along the same row of `basis`, and not at all along the others.
pub type Slice { basis: Matrix, coordinates: Matrix }
  claim @coordinates.rows.size == @basis.rows.size
  claim @coordinates.column_count == @basis.column_count

pub spec fn Slice.width(self) -> Int { @basis.column_count }

pub fn Slice.of(solutions: Solutions) -> Slice {
  claim result.width() == solutions.particular.size

  all_coordinates = solutions.hermite.transform.inverse.transposed()
  Slice {
    basis: solutions.differences,
    coordinates: all_coordinates.row_range(solutions.hermite.rank(), solutions.particular.size),
  }
}

// Returns none if the slice is a single point.
pub fn Slice.last_coordinate(self) -> List<Integer>? {
  claim if result is some(coordinate) { coordinate.size == @width() }

  @coordinates.rows.last()
}

pub fn Slice.fix_last_coordinate(edit self) {
  claim @width() == (old self).width()

  if @basis.rows.is_empty() { return }
  count = @basis.rows.size - 1
  self = Slice { basis: @basis.row_range(0, count), coordinates: @coordinates.row_range(0, count) }
}
