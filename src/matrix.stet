// Matrices of whole numbers. Each row is a vector.

import ./integer { Integer }

// A vector or a row didn't have the number of entries that its place called for.
pub data SizeMismatch { expected: Size, found: Size }

pub SizeMismatch is Shown {
  fn text(self) -> Text {
    "expected a vector of size {@expected}, but found one of size {@found}"
  }
}

// A matrix may have no rows or no columns, and still has a shape.
pub type Matrix { pub readonly rows: List<List<Integer>>, pub readonly column_count: Size }

Matrix is Equal

pub Matrix is Shown {
  fn text(self) -> Text { "{@rows}" }
}

pub fn vector(entries: [Int]) -> List<Integer> { entries.map(n => Integer(n)) }

// Fails unless the rows all have the same size. With no rows, there are no columns either.
pub fn Matrix.of(rows: [List<Int>]) -> Matrix fails SizeMismatch {
  Matrix.of_integers(rows.map(row => vector(row)))
}

// The same as `of`, for entries of any size.
pub fn Matrix.of_integers(take rows: List<List<Integer>>) -> Matrix fails SizeMismatch {
  column_count = rows.first()?.size else 0
  for row in rows {
    if row.size != column_count {
      fail SizeMismatch { expected: column_count, found: row.size }
    }
  }

  Matrix { rows, column_count }
}

pub fn Matrix.zero(row_count: Size, column_count: Size) -> Matrix {
  Matrix { rows: List.filled(row_count, List.filled(column_count, Integer(0))), column_count }
}

pub fn Matrix.identity(size: Size) -> Matrix {
  var matrix = Matrix.zero(size, size)
  for i in 0..size { matrix.set(i, i, Integer(1)) }
  matrix
}

pub fn Matrix.row_count(self) -> Size { @rows.size }

pub fn Matrix.set(edit self, row: Size, column: Size, take entry: Integer) {
  require row < @rows.size, column < @column_count

  @rows[row][column] = entry
}

// Returns the rows from `start` up to, but not including, `end`.
pub fn Matrix.row_range(self, start: Size, end: Size) -> Matrix {
  require start <= end <= @rows.size

  Matrix { rows: copy @rows[start..end], column_count: @column_count }
}

pub fn Matrix.transposed(self) -> Matrix {
  rows = List.filled_by(@column_count, column => @rows.map(row => row[column]))
  Matrix { rows, column_count: @rows.size }
}

pub fn Matrix.times(self, other: Matrix) -> Matrix {
  require @column_count == other.rows.size

  Matrix { rows: @rows.map(row => other.combine_rows(row)), column_count: other.column_count }
}

// Multiplies the matrix by a column vector on its right.
pub fn Matrix.times_vector(self, entries: [Integer]) -> List<Integer> {
  require entries.size == @column_count

  @rows.map(row => dot(row, entries))
}

// Multiplies each row by its weight and adds them up, as a row vector on the left would.
pub fn Matrix.combine_rows(self, weights: [Integer]) -> List<Integer> {
  require weights.size == @rows.size

  var total = List.filled(@column_count, Integer(0))
  for i, weight in weights { add_multiple(edit total, weight, @rows[i]) }
  total
}

// Adds factor * the source row to the target row.
pub fn Matrix.add_row_multiple(edit self, target: Size, factor: Integer, source: Size) {
  require target < @rows.size, source < @rows.size, target != source

  @rows.edit_two(target, source, (edit to, edit from) => add_multiple(edit to, factor, from))
}

pub fn Matrix.swap_rows(edit self, first: Size, second: Size) {
  require first < @rows.size, second < @rows.size

  @rows.swap(first, second)
}

pub fn Matrix.negate_row(edit self, row: Size) {
  require row < @rows.size

  for edit entry in @rows[row] { entry.negate() }
}

pub fn dot(a: [Integer], b: [Integer]) -> Integer {
  require a.size == b.size

  var total = Integer(0)
  for i, entry in a { total.add_product(entry, b[i]) }
  total
}

// Adds factor * source to the target.
pub fn add_multiple(edit target: [Integer], factor: Integer, source: [Integer]) {
  require target.size == source.size

  if factor.is_zero() { return }
  for i, entry in source { target[i].add_product(factor, entry) }
}
