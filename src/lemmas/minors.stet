// Determinants, as far as elimination needs them.

part of minors

// The determinant of these rows, and of as many columns from the left.
spec fn minor(g: Grid, rows: [Int]) -> Int {
  decreases (rows.size, rows.size + 1)

  if rows.size == 0 { 1 } else { expansion(g, rows, rows.size - 1, rows.size) }
}

// The first n terms of that determinant's expansion along its last column, with another column in
// that one's place. The last of those terms has a plus sign.
spec fn expansion(g: Grid, rows: [Int], column: Int, n: Int) -> Int {
  decreases (rows.size, max(n, 0))

  if n <= 0 or n > rows.size { return 0 }
  g.at(rows[n - 1], column) * minor(g, rows.without(n - 1)) - expansion(g, rows, column, n - 1)
}

// The same with the last two columns replaced, and m terms of each inner expansion.
spec fn double_expansion(g: Grid, rows: [Int], outer: Int, inner: Int, n: Int, m: Int) -> Int {
  if n <= 0 or n > rows.size { return 0 }
  g.at(rows[n - 1], outer) * expansion(g, rows.without(n - 1), inner, m)
    - double_expansion(g, rows, outer, inner, n - 1, m)
}

proof fn inner_expansions_grow(g: Grid, rows: [Int], outer: Int, inner: Int, n: Int, m: Int) {
  require 0 <= n <= m < rows.size
  claim double_expansion(g, rows, outer, inner, n, m)
    == g.at(rows[m], inner) * expansion(g, rows.without(m), outer, n)
      - double_expansion(g, rows, outer, inner, n, m - 1)

  if n > 0 {
    inner_expansions_grow(g, rows, outer, inner, n - 1, m)
    prove rows.without(n - 1).without(m - 1) == rows.without(m).without(n - 1)
  }
}

proof fn swapping_columns_negates(g: Grid, rows: [Int], first: Int, second: Int, n: Int) {
  require 0 <= n <= rows.size
  claim double_expansion(g, rows, first, second, n, n - 1)
    == -double_expansion(g, rows, second, first, n, n - 1)

  if n > 0 {
    swapping_columns_negates(g, rows, first, second, n - 1)
    inner_expansions_grow(g, rows, first, second, n - 1, n - 1)
    inner_expansions_grow(g, rows, second, first, n - 1, n - 1)
  }
}

proof fn expands_twice(g: Grid, rows: [Int], column: Int, n: Int) {
  require rows.size >= 2 and 0 <= n <= rows.size
  claim expansion(g, rows, column, n)
    == double_expansion(g, rows, column, rows.size - 2, n, rows.size - 1)

  if n > 0 { expands_twice(g, rows, column, n - 1) }
}

proof fn inner_zeros_add_up(g: Grid, rows: [Int], outer: Int, inner: Int, n: Int, m: Int) {
  require n <= rows.size and every i in 0..n { expansion(g, rows.without(i), inner, m) == 0 }
  claim double_expansion(g, rows, outer, inner, n, m) == 0

  if n > 0 { inner_zeros_add_up(g, rows, outer, inner, n - 1, m) }
}

proof fn repeated_column_gives_zero(g: Grid, rows: [Int], column: Int) {
  require 0 <= column < rows.size - 1
  decreases rows.size
  claim expansion(g, rows, column, rows.size) == 0

  n = rows.size
  expands_twice(g, rows, column, n)
  swapping_columns_negates(g, rows, column, n - 2, n)
  if column < n - 2 {
    prove every i in 0..n { expansion(g, rows.without(i), column, n - 1) == 0 } by {
      repeated_column_gives_zero(g, rows.without(i), column)
    }

    inner_zeros_add_up(g, rows, n - 2, column, n, n - 1)
  }
}

// The first k rows, and then row x.
spec fn bordered(k: Int, x: Int) -> [Int] { range_list(0, k) + [x] }

spec fn with_sign(swaps: Int, n: Int) -> Int {
  if swaps % 2 == 0 { n } else { -n }
}

spec fn signed_minor(g: Grid, k: Int, x: Int, i: Int) -> Int {
  opaque

  if 0 <= i < k { with_sign(k - i, minor(g, bordered(k, x).without(i))) } else { 0 }
}

proof fn weights_expand(g: Grid, k: Int, x: Int, y: Int, n: Int) {
  require k >= 0 and 0 <= x < g.height and 0 <= n <= g.height
  claim terms(clearing_weights(g, k), g, x, y, n)
    == (if x < n { volume(g, k) * g.at(x, y) } else { 0 })
      + with_sign(k - min(n, k) + 1, expansion(g, bordered(k, x), y, min(n, k)))

  if n > 0 {
    weights_expand(g, k, x, y, n - 1)
    unfold signed_minor(g, k, x, n - 1)
  }
}

proof fn entry_is_determinant(g: Grid, k: Int, x: Int, y: Int) {
  require 0 <= k <= g.height and 0 <= x < g.height and 0 <= y < g.width
  claim cleared(g, k).at(x, y) == expansion(g, bordered(k, x), y, k + 1)

  weights_expand(g, k, x, y, g.height)
}

// p times a's row i, plus q times b's row j.
spec fn mixed(p: Int, a: Grid, i: Int, q: Int, b: Grid, j: Int) -> Grid {
  opaque

  claim result.is_sized(1, a.width)
  claim every t in 0..a.width { result.at(0, t) == p * a.at(i, t) + q * b.at(j, t) }

  Grid.of([range_list(0, a.width).map(t => p * a.at(i, t) + q * b.at(j, t))], a.width)
}

proof fn mixed_terms(p: Int, a: Grid, i: Int, q: Int, b: Grid, j: Int, g: Grid, y: Int, n: Int) {
  require n <= a.width
  claim terms(mixed(p, a, i, q, b, j), g, 0, y, n)
    == p * terms(a, g, i, y, n) + q * terms(b, g, j, y, n)

  if n > 0 { mixed_terms(p, a, i, q, b, j, g, y, n - 1) }
}

proof fn mixing_passes_through(p: Int, a: Grid, i: Int, q: Int, b: Grid, j: Int, g: Grid) {
  require b.width == a.width and 0 <= i < a.height and 0 <= j < b.height
  claim every y in 0..g.width {
    mixed(p, a, i, q, b, j).times(g).at(0, y) == p * a.times(g).at(i, y) + q * b.times(g).at(j, y)
  } by {
    mixed_terms(p, a, i, q, b, j, g, y, a.width)
  }
}

// The two sides differ by a combination of the first k + 1 rows that's zero in as many columns.
proof fn entry_steps(g: Grid, k: Int, x: Int, y: Int) {
  spec layer = cleared(g, k)

  require k >= 0 and has_volumes(g, k + 1) and 0 <= x < g.height and 0 <= y < g.height

  claim cleared(g, k + 1).at(x, y) * volume(g, k)
    == layer.at(k, k) * layer.at(x, y) - layer.at(x, k) * layer.at(k, y)

  (weights, next_weights) = (clearing_weights(g, k), clearing_weights(g, k + 1))
  stepped = mixed(layer.at(k, k), weights, x, -layer.at(x, k), weights, k)
  difference = mixed(volume(g, k), next_weights, x, -1, stepped, 0)
  mixing_passes_through(layer.at(k, k), weights, x, -layer.at(x, k), weights, k, g)
  mixing_passes_through(volume(g, k), next_weights, x, -1, stepped, 0, g)
  columns_are_cleared(g, k)
  columns_are_cleared(g, k + 1)
  corner_is_independent(g, k + 1, difference)
  grid.zero_terms(difference, g, 0, y, 0, g.height)
}
