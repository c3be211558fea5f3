// Matrices as mathematics has them, in which the claims are written. None of this is compiled.

part lemmas/grid

import ./integer { is_multiple }

// The rule is a claim, since `must not panic` can't see past a `where` on a proof's lists.
pub spec type Grid {
  pub readonly height: Int,
  pub readonly width: Int,
  pub readonly rows: List<List<Int>>,
}
  claim @width >= 0 and @rows.size == @height and every row in @rows { row.size == @width }

pub spec fn Grid.of(rows: List<List<Int>>, width: Int) -> Grid {
  require width >= 0 and every row in rows { row.size == width }

  Grid { height: rows.size, width, rows }
}

pub spec fn Grid.is_sized(self, height: Int, width: Int) -> Bool {
  @height == height and @width == width
}

// It's zero outside the grid.
pub spec fn Grid.at(self, i: Int, j: Int) -> Int {
  opaque

  claim result == 0 or (0 <= i < @height and 0 <= j < @width)

  if 0 <= i < @rows.size and 0 <= j < @rows[i].size { @rows[i][j] } else { 0 }
}

pub spec fn identity_grid(size: Int) -> Grid {
  opaque

  claim if size >= 0 { result.is_sized(size, size) }
  claim every i in 0..size {
    every j in 0..size { result.at(i, j) == identity_entry(i, j) }
  }

  if size < 0 { return Grid { height: 0, width: 0, rows: [] } }
  rows = range_list(0, size).map(i => range_list(0, size).map(j => identity_entry(i, j)))
  Grid { height: size, width: size, rows }
}

pub spec fn identity_entry(i: Int, j: Int) -> Int {
  if i == j { 1 } else { 0 }
}

// The part whose top left corner is at (row, column). It has zeros wherever it sticks out.
pub spec fn Grid.block(self, row: Int, column: Int, height: Int, width: Int) -> Grid {
  opaque

  claim if height >= 0 and width >= 0 { result.is_sized(height, width) }
  claim every i in 0..height {
    every j in 0..width { result.at(i, j) == @at(row + i, column + j) }
  }

  if height < 0 or width < 0 { return self }
  rows = range_list(0, height).map(i => range_list(0, width).map(j => @at(row + i, column + j)))
  Grid { height, width, rows }
}

pub spec fn Grid.top(self, height: Int) -> Grid { @block(0, 0, height, @width) }

// The columns at these positions, in this order.
pub spec fn Grid.columns(self, positions: [Int]) -> Grid {
  opaque

  claim result.is_sized(@height, positions.size)
  claim every i in 0..@height {
    every j in 0..positions.size { result.at(i, j) == @at(i, positions[j]) }
  }

  rows = range_list(0, @height).map(i => positions.map(position => @at(i, position)))
  Grid { height: @height, width: positions.size, rows }
}

// Its rows, and then the other's.
pub spec fn Grid.stacked(self, other: Grid) -> Grid {
  opaque

  claim result.is_sized(@height + other.height, @width)
  claim every i in 0..result.height {
    every j in 0..@width { result.at(i, j) == @stacked_entry(other, i, j) }
  }

  height = @height + other.height
  rows = range_list(0, height).map(i => range_list(0, @width).map(j => @stacked_entry(other, i, j)))
  Grid { height, width: @width, rows }
}

pub spec fn Grid.stacked_entry(self, other: Grid, i: Int, j: Int) -> Int {
  if i < @height { @at(i, j) } else { other.at(i - @height, j) }
}

pub spec fn Grid.transposed(self) -> Grid {
  opaque

  claim result.is_sized(@width, @height)
  claim every i in 0..@width {
    every j in 0..@height { result.at(i, j) == @at(j, i) }
  }

  rows = range_list(0, @width).map(i => range_list(0, @height).map(j => @at(j, i)))
  Grid { height: @width, width: @height, rows }
}

pub spec fn Grid.minus(self, other: Grid) -> Grid {
  opaque

  claim result.is_sized(@height, @width)
  claim every i in 0..@height {
    every j in 0..@width { result.at(i, j) == @at(i, j) - other.at(i, j) }
  }

  rows = range_list(0, @height).map(i => range_list(0, @width).map(j => @at(i, j) - other.at(i, j)))
  Grid { ..self, rows }
}

pub spec fn Grid.times(self, other: Grid) -> Grid {
  opaque

  claim result.is_sized(@height, other.width)
  claim every i in 0..@height {
    every j in 0..other.width { result.at(i, j) == terms(self, other, i, j, @width) }
  }

  rows = range_list(0, @height)
    .map(i => range_list(0, other.width).map(j => terms(self, other, i, j, @width)))
  Grid { height: @height, width: other.width, rows }
}

// The dot product of each row with each.
pub spec fn Grid.dot_products(self) -> Grid { @times(@transposed()) }

// The sum of the first n terms of the entry (i, j) of a * b.
pub spec fn terms(a: Grid, b: Grid, i: Int, j: Int, n: Int) -> Int {
  if n <= 0 { 0 } else { terms(a, b, i, j, n - 1) + a.at(i, n - 1) * b.at(n - 1, j) }
}

pub spec fn are_inverses(a: Grid, b: Grid) -> Bool {
  a.is_sized(a.height, a.height)
    and b.is_sized(a.height, a.height)
    and a.times(b) == identity_grid(a.height)
    and b.times(a) == identity_grid(a.height)
}

// Each row of `sums` adds up the rows of `parts`, with the same row of `weights`.
pub spec fn combines(weights: Grid, parts: Grid, sums: Grid) -> Bool {
  weights.width == parts.height and weights.times(parts) == sums
}

// Each row of a is a whole-number combination of the rows of b.
pub spec fn is_within(a: Grid, b: Grid) -> Bool {
  any weights: Grid { combines(weights, b, a) }
}

pub spec fn have_same_lattice(a: Grid, b: Grid) -> Bool { is_within(a, b) and is_within(b, a) }

// A row operation. `add` has the target row, the factor and the source row.
internal spec type Step = add(Int, Int, Int) | swap(Int, Int) | negate(Int)

internal spec fn Step.fits(self, height: Int) -> Bool {
  match self {
    :add(target, _, source) => 0 <= target < height and 0 <= source < height and target != source
    :swap(first, second) => 0 <= first < height and 0 <= second < height
    :negate(row) => 0 <= row < height
  }
}

internal spec fn Step.undone(self) -> Step {
  if self is :add(target, factor, source) { :add(target, -factor, source) } else { self }
}

internal spec fn Step.transposed(self) -> Step {
  if self is :add(target, factor, source) { :add(source, factor, target) } else { self }
}

internal spec fn Grid.after(self, step: Step) -> Grid {
  opaque

  claim result.is_sized(@height, @width)
  claim every i in 0..@height {
    every j in 0..@width { result.at(i, j) == @entry_after(step, i, j) }
  }

  rows = range_list(0, @height).map(i => range_list(0, @width).map(j => @entry_after(step, i, j)))
  Grid { ..self, rows }
}

internal spec fn Grid.entry_after(self, step: Step, i: Int, j: Int) -> Int {
  match step {
    :add(target, factor, source) => if i == target {
      @at(i, j) + factor * @at(source, j)
    } else {
      @at(i, j)
    }
    :swap(first, second) =>
      @at(if i == first { second } else if i == second { first } else { i }, j)
    :negate(row) => if i == row { -@at(i, j) } else { @at(i, j) }
  }
}
