// Matrices of whole numbers. Each row is a vector.

import ./grid { Grid, equal_by_entries, identity_grid, terms }
import ./integer { Integer }

// A vector or a row didn't have the number of entries that its place called for.
pub data SizeMismatch { expected: Size, found: Size }

pub SizeMismatch is Shown {
  fn text(self) -> Text {
    "expected a vector of size {@expected}, but found one of size {@found}"
  }
}

// A matrix may have no rows or no columns, and still has a shape.
pub type Matrix { pub readonly rows: List<List<Integer>>, pub readonly column_count: Size }
  claim every row in @rows { row.size == @column_count }

Matrix is Equal

// The matrix's numbers, for claims.
pub spec fn Matrix.grid(self) -> Grid {
  opaque

  claim result.is_sized(@rows.size, @column_count)
  claim every i in 0..@rows.size {
    every j in 0..@column_count { result.at(i, j) == @rows[i][j].value() }
  }

  Grid.of(@rows.map(row => row.map(n => n.value())), @column_count)
}

pub proof fn equal_by_grid(a: Matrix, b: Matrix) {
  claim (a == b) == (a.grid() == b.grid())

  if a.grid() == b.grid() {
    prove every i in 0..a.rows.size { a.rows[i] == b.rows[i] } by {
      prove every j in 0..a.column_count { a.rows[i][j] == b.rows[i][j] } by {
        integer.equal_by_value(a.rows[i][j], b.rows[i][j])
      }
    }
  }
}

// A vector's numbers, as a grid of one row.
pub spec fn as_row(entries: [Integer]) -> Grid {
  opaque

  claim result.is_sized(1, entries.size)
  claim every j in 0..entries.size { result.at(0, j) == entries[j].value() }

  Grid.of([entries.map(n => n.value())], entries.size)
}

pub proof fn equal_by_row(a: [Integer], b: [Integer]) {
  claim (a == b) == (as_row(a) == as_row(b))

  if as_row(a) == as_row(b) {
    prove every j in 0..a.size { a[j] == b[j] } by { integer.equal_by_value(a[j], b[j]) }
  }
}

pub Matrix is Shown {
  fn text(self) -> Text { "{@rows}" }
}

pub fn vector(entries: [Int]) -> List<Integer> {
  claim result.size == entries.size and every i, n in entries { result[i].value() == n }

  entries.map(n => Integer(n))
}

// Fails unless the rows all have the same size. With no rows, there are no columns either.
pub fn Matrix.of(rows: [List<Int>]) -> Matrix fails SizeMismatch {
  claim succeeds == every row in rows { row.size == rows[0].size }
  claim if succeeds {
    result.rows.size == rows.size and every i, row in rows {
      result.column_count == row.size and every j, n in row { result.rows[i][j].value() == n }
    }
  }

  claim if succeeds and rows.is_empty() { result.column_count == 0 }
  claim if fails SizeMismatch { expected, found } {
    expected == rows[0].size and found != expected and rows.any(row => row.size == found)
  }

  Matrix.of_integers(rows.map(row => vector(row)))
}

// The same as `of`, for entries of any size.
pub fn Matrix.of_integers(take rows: List<List<Integer>>) -> Matrix fails SizeMismatch {
  claim succeeds == every row in old rows { row.size == (old rows)[0].size }
  claim if succeeds { result.rows == old rows }
  claim if succeeds and (old rows).is_empty() { result.column_count == 0 }
  claim if fails SizeMismatch { expected, found } {
    expected == (old rows)[0].size
      and found != expected
      and (old rows).any(row => row.size == found)
  }

  column_count = rows.first()?.size else 0
  for row in rows {
    if row.size != column_count {
      fail SizeMismatch { expected: column_count, found: row.size }
    }
  }

  Matrix { rows, column_count }
}

pub fn Matrix.zero(row_count: Size, column_count: Size) -> Matrix {
  claim result.rows.size == row_count and result.column_count == column_count
  claim every row in result.rows {
    every entry in row { entry.value() == 0 }
  }

  Matrix { rows: List.filled(row_count, List.filled(column_count, Integer(0))), column_count }
}

pub fn Matrix.identity(size: Size) -> Matrix {
  claim result.grid() == identity_grid(size)

  var matrix = Matrix.zero(size, size)
  for i in 0..size { matrix.set(i, i, Integer(1)) }
  matrix
}

pub fn Matrix.row_count(self) -> Size {
  claim result == @grid().height

  @rows.size
}

pub fn Matrix.set(edit self, row: Size, column: Size, take entry: Integer) {
  require row < @rows.size, column < @column_count
  claim @column_count == old @column_count
  claim @rows == (old @rows).with_item_at(row, (old @rows)[row].with_item_at(column, old entry))

  @rows[row][column] = entry
}

// Returns the rows from `start` up to, but not including, `end`.
pub fn Matrix.row_range(self, start: Size, end: Size) -> Matrix {
  require start <= end <= @rows.size
  claim result.grid() == @grid().block(start, 0, end - start, @column_count)

  Matrix { rows: copy @rows[start..end], column_count: @column_count }
}

// Returns the rows at these positions, in this order.
internal fn Matrix.rows_at(self, positions: [Int]) -> Matrix {
  proved require every position in positions { 0 <= position < @rows.size }
  claim result.rows.size == positions.size and result.column_count == @column_count

  Matrix { rows: positions.map(position => @rows[position]), column_count: @column_count }
}

// Returns the columns at these positions, in this order.
internal fn Matrix.columns(self, positions: [Int]) -> Matrix {
  proved require every position in positions { 0 <= position < @column_count }
  claim result.grid() == @grid().columns(positions)

  Matrix { rows: @rows.map(row => entries_at(row, positions)), column_count: positions.size }
}

// Returns these rows, and then the other's.
internal fn Matrix.stacked(self, other: Matrix) -> Matrix {
  require other.column_count == @column_count
  claim result.grid() == @grid().stacked(other.grid())

  Matrix { rows: @rows + other.rows, column_count: @column_count }
}

pub fn Matrix.transposed(self) -> Matrix {
  claim result.grid() == @grid().transposed()

  rows = List.filled_by(@column_count, column => @rows.map(row => row[column]))
  Matrix { rows, column_count: @rows.size }
}

// Returns the transpose's rows from `start` on, without making the others.
internal fn Matrix.transposed_from(self, start: Size) -> Matrix {
  proved require start <= @column_count
  claim result.rows.size == @column_count - start and result.column_count == @rows.size

  rows = List.filled_by(@column_count - start, i => @rows.map(row => row[start + i]))
  Matrix { rows, column_count: @rows.size }
}

pub fn Matrix.times(self, other: Matrix) -> Matrix {
  require @column_count == other.rows.size
  claim result.grid() == @grid().times(other.grid())

  product = Matrix {
    rows: @rows.map(row => other.combine_rows(row)),
    column_count: other.column_count,
  }

  prove every i in 0..@rows.size {
    every j in 0..other.column_count {
      product.grid().at(i, j) == terms(@grid(), other.grid(), i, j, @column_count)
    }
  } by {
    prove as_row(product.rows[i]).at(0, j)
      == terms(as_row(@rows[i]), other.grid(), 0, j, @column_count)
  }

  product
}

// Multiplies the matrix by a column vector on its right.
pub fn Matrix.times_vector(self, entries: [Integer]) -> List<Integer> {
  require entries.size == @column_count
  claim as_row(result) == as_row(entries).times(@grid().transposed())

  product = @rows.map(row => dot(row, entries))
  prove every i in 0..@rows.size {
    as_row(product).at(0, i) == terms(as_row(entries), @grid().transposed(), 0, i, entries.size)
  }

  product
}

// Multiplies each row by its weight and adds them up, as a row vector on the left would.
pub fn Matrix.combine_rows(self, weights: [Integer]) -> List<Integer> {
  require weights.size == @rows.size
  claim as_row(result) == as_row(weights).times(@grid())

  var total = List.filled(@column_count, Integer(0))
  for i, weight in weights {
    invariant every j in 0..total.size {
      total[j].value() == terms(as_row(weights), @grid(), 0, j, i)
    }

    add_multiple(edit total, weight, @rows[i])
  }

  total
}

// Adds factor * the source row to the target row.
internal fn Matrix.add_row_multiple(edit self, target: Size, factor: Integer, source: Size) {
  require target < @rows.size, source < @rows.size, target != source
  claim @grid() == (old self).grid().after(:add(target, factor.value(), source))

  @rows.edit_two(target, source, (edit to, edit from) => add_multiple(edit to, factor, from))
}

internal fn Matrix.swap_rows(edit self, first: Size, second: Size) {
  require first < @rows.size, second < @rows.size
  claim @grid() == (old self).grid().after(:swap(first, second))

  @rows.swap(first, second)
}

internal fn Matrix.negate_row(edit self, row: Size) {
  require row < @rows.size
  claim @grid() == (old self).grid().after(:negate(row))

  negate_all(edit @rows[row])
}

pub fn dot(a: [Integer], b: [Integer]) -> Integer {
  require a.size == b.size
  claim result.value() == terms(as_row(a), as_row(b).transposed(), 0, 0, a.size)

  var total = Integer(0)
  for i, entry in a {
    invariant total.value() == terms(as_row(a), as_row(b).transposed(), 0, 0, i)

    total.add_product(entry, b[i])
  }

  total
}

// Adds factor * source to the target.
pub fn add_multiple(edit target: [Integer], factor: Integer, source: [Integer]) {
  require target.size == source.size
  claim every i in 0..target.size {
    target[i].value() == (old target)[i].value() + factor.value() * source[i].value()
  }

  if factor.is_zero() { return }
  for i, entry in source { target[i].add_product(factor, entry) }
}

pub fn entries_at(entries: [Integer], positions: [Int]) -> List<Integer> {
  proved require every position in positions { 0 <= position < entries.size }
  claim as_row(result) == as_row(entries).columns(positions)

  positions.map(position => entries[position])
}

pub fn opposite_of(entries: [Integer]) -> List<Integer> {
  claim result.size == entries.size and every i, n in entries { result[i].value() == -n.value() }

  entries.map(n => n.negated())
}

fn negate_all(edit entries: [Integer]) {
  claim every i in 0..entries.size { entries[i].value() == -(old entries)[i].value() }

  for edit entry in entries { entry.negate() }
}
