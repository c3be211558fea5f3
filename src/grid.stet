// Matrices as mathematics has them, in which the claims are written. None of this is compiled.

pub spec data Grid { height: Int, width: Int, rows: List<List<Int>> }

pub spec fn Grid.is_sized(self, height: Int, width: Int) -> Bool {
  @height == height and @width == width and @is_rectangle()
}

pub spec fn Grid.is_rectangle(self) -> Bool {
  opaque

  claim if result { @height >= 0 and @width >= 0 }

  @width >= 0 and @rows.size == @height and every row in @rows { row.size == @width }
}

// It's zero outside the grid.
pub spec fn Grid.at(self, i: Int, j: Int) -> Int {
  opaque

  if 0 <= i < @rows.size and 0 <= j < @rows[i].size { @rows[i][j] } else { 0 }
}

pub spec fn Grid.identity(size: Int) -> Grid {
  opaque

  claim if size >= 0 { result.is_sized(size, size) }
  claim every i in 0..size {
    every j in 0..size {
      result.at(i, j) == if i == j { 1 } else { 0 }
    }
  }

  rows = range_list(0, size).map(i => range_list(0, size).map(j => if i == j { 1 } else { 0 }))
  Grid { height: size, width: size, rows }
}

pub spec fn Grid.transposed(self) -> Grid {
  opaque

  claim if @is_rectangle() { result.is_sized(@width, @height) }
  claim every i in 0..@width {
    every j in 0..@height { result.at(i, j) == @at(j, i) }
  }

  rows = range_list(0, @width).map(i => range_list(0, @height).map(j => @at(j, i)))
  Grid { height: @width, width: @height, rows }
}

pub spec fn Grid.times(self, other: Grid) -> Grid {
  opaque

  claim if @is_rectangle() and other.is_rectangle() { result.is_sized(@height, other.width) }
  claim every i in 0..@height {
    every j in 0..other.width { result.at(i, j) == terms(self, other, i, j, @width) }
  }

  rows = range_list(0, @height)
    .map(i => range_list(0, other.width).map(j => terms(self, other, i, j, @width)))
  Grid { height: @height, width: other.width, rows }
}

// The sum of the first n terms of the entry (i, j) of a * b.
pub spec fn terms(a: Grid, b: Grid, i: Int, j: Int, n: Int) -> Int {
  if n <= 0 { 0 } else { terms(a, b, i, j, n - 1) + a.at(i, n - 1) * b.at(n - 1, j) }
}

pub proof fn equal_by_entries(a: Grid, b: Grid) {
  require a.is_rectangle() and b.is_sized(a.height, a.width)
  require every i in 0..a.height {
    every j in 0..a.width { a.at(i, j) == b.at(i, j) }
  }

  claim a == b

  prove every i in 0..a.height { a.rows[i] == b.rows[i] } by {
    prove every j in 0..a.width { a.at(i, j) == a.rows[i][j] and b.at(i, j) == b.rows[i][j] }
  }
}

pub proof fn same_terms(
  a: Grid,
  b: Grid,
  i: Int,
  j: Int,
  c: Grid,
  d: Grid,
  r: Int,
  s: Int,
  n: Int,
) {
  require every k in 0..n { a.at(i, k) * b.at(k, j) == c.at(r, k) * d.at(k, s) }
  claim terms(a, b, i, j, n) == terms(c, d, r, s, n)

  if n > 0 { same_terms(a, b, i, j, c, d, r, s, n - 1) }
}
