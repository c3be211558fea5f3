// How a row operation passes through the steps of elimination.

part of gram

// The operation, made on the rows and on the columns.
spec fn after_both(g: Grid, step: Step) -> Grid {
  g.after(step).transposed().after(step).transposed()
}

// The operation changes no row before this one.
spec fn spares(step: Step, count: Int) -> Bool {
  match step {
    :add(target, _, _) => count <= target
    :swap(first, second) => count <= min(first, second)
    :negate(row) => count <= row
  }
}

proof fn dot_products_are_symmetric(basis: Grid) {
  claim basis.dot_products().transposed() == basis.dot_products()

  grid.transposing_reverses(basis, basis.transposed())
  grid.transposes_back(basis)
}

proof fn step_on_dot_products(basis: Grid, step: Step) {
  require step.fits(basis.height)
  claim basis.after(step).dot_products() == after_both(basis.dot_products(), step)

  after = basis.after(step)
  grid.step_passes_through(basis, basis.transposed(), step)
  grid.transposing_reverses(after, basis.transposed())
  grid.transposes_back(basis)
  dot_products_are_symmetric(after)
}

proof fn entry_after_adding(p: Grid, row: Int, factor: Int, earlier: Int, x: Int, y: Int) {
  require 0 <= earlier < row < p.height == p.width and 0 <= x < p.height and 0 <= y < p.height
  require y != row or (p.at(x, earlier) == 0 and p.at(earlier, earlier) == 0)
  claim after_both(p, :add(row, factor, earlier)).at(x, y)
    == p.at(x, y) + if x == row { factor * p.at(earlier, y) } else { 0 }
}

// Once the earlier row is cleared, adding it changes nothing.
proof fn adding_is_passed(basis: Grid, row: Int, factor: Int, earlier: Int) {
  spec layer = cleared(basis.dot_products(), row)

  require 0 <= earlier < row < basis.height and has_volumes(basis.dot_products(), row)

  claim after_both(layer, :add(row, factor, earlier)) == layer

  after = after_both(layer, :add(row, factor, earlier))
  rows_are_cleared(basis, row)
  prove every x in 0..layer.height {
    every y in 0..layer.height { after.at(x, y) == layer.at(x, y) }
  } by {
    entry_after_adding(layer, row, factor, earlier, x, y)
  }

  equal_by_entries(after, layer)
}

proof fn next_is_unique(layer: Grid, k: Int, divisor: Int, first: Grid, second: Grid) {
  require divisor > 0 and is_next(layer, k, divisor, first) and is_next(layer, k, divisor, second)
  claim first == second
}

proof fn rows_are_cleared(basis: Grid, k: Int) {
  spec g = basis.dot_products()

  require has_volumes(g, k)

  claim every x in 0..g.height {
    every y in 0..k { cleared(g, k).at(x, y) == 0 and cleared(g, k).at(y, x) == 0 }
  }

  minors.columns_are_cleared(g, k)
  layers_are_symmetric(basis, k)
}

proof fn agreement_reaches(g: Grid, h: Grid, start: Int, end: Int) {
  require start <= end and has_volumes(g, end) and has_volumes(h, start) and agree_from(g, h, start)
  claim has_volumes(h, end) and agree_from(g, h, end)

  if start < end {
    agreement_reaches(g, h, start, end - 1)
    agreement_lasts(g, h, end - 1)
  }
}

// One step of elimination, with the operation made on the rows before or after it, and transposed.
proof fn step_commutes_once(layer: Grid, k: Int, divisor: Int, next: Grid, step: Step) {
  require is_next(layer, k, divisor, next) and 0 <= k < layer.height == layer.width
  require step.fits(layer.height) and spares(step, k + 1)
  claim is_next(layer.after(step).transposed(), k, divisor, next.after(step).transposed())

  prove is_next(layer.after(step), k, divisor, next.after(step))
}

proof fn pivot_is_spared(layer: Grid, step: Step, k: Int) {
  require step.fits(layer.height) and layer.width == layer.height and k >= 0 and spares(step, k + 1)
  claim after_both(layer, step).at(k, k) == layer.at(k, k)
}

proof fn step_commutes(g: Grid, step: Step, k: Int) {
  spec h = after_both(g, step)

  require has_volumes(g, k) and step.fits(g.height) and spares(step, k)
  decreases k

  claim has_volumes(h, k) and volume(h, k) == volume(g, k)
  claim cleared(h, k) == after_both(cleared(g, k), step)

  if k == 0 {
    minors.nothing_is_cleared(g)
    minors.nothing_is_cleared(h)
  } else {
    (layer, divisor, next) = (cleared(g, k - 1), volume(g, k - 1), cleared(g, k))
    step_commutes(g, step, k - 1)
    minors.columns_are_cleared(g, k - 1)
    minors.columns_are_cleared(h, k - 1)
    pivot_is_spared(layer, step, k - 1)
    minors.clearing_steps(h, k - 1)
    step_commutes_once(layer, k - 1, divisor, next, step)
    step_commutes_once(
      layer.after(step).transposed(),
      k - 1,
      divisor,
      next.after(step).transposed(),
      step,
    )
    next_is_unique(cleared(h, k - 1), k - 1, divisor, cleared(h, k), after_both(next, step))
  }
}

// The determinant of the rows (k, k + 1, x) and the columns (k, k + 1, y).
spec fn three_by_three(p: Grid, k: Int, x: Int, y: Int) -> Int {
  l = k + 1
  p.at(x, y) * (p.at(k, k) * p.at(l, l) - p.at(k, l) * p.at(l, k))
    - p.at(x, l) * (p.at(k, k) * p.at(l, y) - p.at(k, y) * p.at(l, k))
    + p.at(x, k) * (p.at(k, l) * p.at(l, y) - p.at(k, y) * p.at(l, l))
}

proof fn two_steps(p: Grid, q: Grid, r: Grid, k: Int, d: Int, x: Int, y: Int) {
  require is_next(p, k, d, q) and is_next(q, k + 1, p.at(k, k), r) and p.at(k, k) > 0
  require 0 <= k < p.height - 1 and p.width == p.height and 0 <= x < p.height and 0 <= y < p.height
  claim r.at(x, y) * d * d == three_by_three(p, k, x, y)

  l = k + 1
  prove r.at(x, y) * p.at(k, k) == q.at(l, l) * q.at(x, y) - q.at(x, l) * q.at(l, y)
  prove q.at(l, l) * d == p.at(k, k) * p.at(l, l) - p.at(l, k) * p.at(k, l)
  prove q.at(x, y) * d == p.at(k, k) * p.at(x, y) - p.at(x, k) * p.at(k, y)
  prove q.at(x, l) * d == p.at(k, k) * p.at(x, l) - p.at(x, k) * p.at(k, l)
  prove q.at(l, y) * d == p.at(k, k) * p.at(l, y) - p.at(l, k) * p.at(k, y)
}

// Where a row comes from, when rows k and k + 1 are swapped.
spec fn moved(k: Int, i: Int) -> Int {
  if i == k { k + 1 } else if i == k + 1 { k } else { i }
}

proof fn swap_moves_entry(p: Grid, k: Int, x: Int, y: Int) {
  require 0 <= k < p.height - 1 and p.width == p.height and 0 <= x < p.height and 0 <= y < p.height
  claim after_both(p, :swap(k, k + 1)).at(x, y) == p.at(moved(k, x), moved(k, y))
}

proof fn swap_keeps_determinant(p: Grid, k: Int, x: Int, y: Int) {
  spec swapped = after_both(p, :swap(k, k + 1))

  require 0 <= k < p.height - 1 and p.width == p.height and 0 <= x < p.height and 0 <= y < p.height

  claim three_by_three(swapped, k, x, y) == three_by_three(p, k, x, y)

  swap_moves_entry(p, k, k, k)
  swap_moves_entry(p, k, k, k + 1)
  swap_moves_entry(p, k, k, y)
  swap_moves_entry(p, k, k + 1, k)
  swap_moves_entry(p, k, k + 1, k + 1)
  swap_moves_entry(p, k, k + 1, y)
  swap_moves_entry(p, k, x, k)
  swap_moves_entry(p, k, x, k + 1)
  swap_moves_entry(p, k, x, y)
  prove three_by_three(swapped, k, x, y) == three_by_three(p, k, moved(k, x), moved(k, y))

  // With a row or a column repeated, both are zero.
  prove if k <= x <= k + 1 or k <= y <= k + 1 {
    three_by_three(p, k, x, y) == 0 and three_by_three(p, k, moved(k, x), moved(k, y)) == 0
  }
}

// Two steps give the same, whichever of their pivots comes first.
proof fn pair_is_passed(g: Grid, h: Grid, k: Int) {
  require k >= 0
    and has_volumes(g, k + 2)
    and has_volumes(h, k + 2)
    and volume(g, k) == volume(h, k)
  require cleared(h, k) == after_both(cleared(g, k), :swap(k, k + 1))
  claim cleared(g, k + 2) == cleared(h, k + 2)

  minors.columns_are_cleared(g, k)
  minors.columns_are_cleared(h, k)
  minors.clearing_steps(g, k)
  minors.clearing_steps(h, k)
  prove every x in 0..g.height {
    every y in 0..g.height { cleared(h, k + 2).at(x, y) == cleared(g, k + 2).at(x, y) }
  } by {
    two_steps(cleared(g, k), cleared(g, k + 1), cleared(g, k + 2), k, volume(g, k), x, y)
    two_steps(cleared(h, k), cleared(h, k + 1), cleared(h, k + 2), k, volume(g, k), x, y)
    swap_keeps_determinant(cleared(g, k), k, x, y)
  }

  equal_by_entries(cleared(g, k + 2), cleared(h, k + 2))
}

// The pair's entries, and a later row's, before the steps for the pair.
spec fn has_swapped_pair(p: Grid, swapped: Grid, k: Int) -> Bool {
  swapped.at(k, k) == p.at(k + 1, k + 1)
    and swapped.at(k + 1, k + 1) == p.at(k, k)
    and p.at(k, k + 1) == p.at(k + 1, k)
    and swapped.at(k, k + 1) == p.at(k + 1, k)
    and swapped.at(k + 1, k) == p.at(k + 1, k)
    and every i in k + 2..p.height {
      swapped.at(i, k) == p.at(i, k + 1) and swapped.at(i, k + 1) == p.at(i, k)
    }
}

proof fn pair_is_moved(p: Grid, k: Int) {
  spec swapped = after_both(p, :swap(k, k + 1))

  require 0 <= k < p.height - 1 and p.width == p.height and p.at(k, k + 1) == p.at(k + 1, k)

  claim has_swapped_pair(p, swapped, k)
}

// One entry of Sylvester's identity, for the column after the pivot's.
proof fn next_coefficient(g: Grid, k: Int, i: Int) {
  require k >= 0 and has_volumes(g, k + 1) and k < i < g.height
  claim coefficient(g, i, k + 1) * volume(g, k)
    == cleared(g, k).at(k, k) * cleared(g, k).at(i, k + 1)
      - coefficient(g, i, k) * cleared(g, k).at(k, k + 1)

  minors.clearing_steps(g, k)
}

proof fn pair_has_volumes(g: Grid, h: Grid, k: Int) {
  require k >= 0 and has_volumes(g, k + 2) and has_volumes(h, k) and volume(g, k) == volume(h, k)
  require h.height == g.height and has_swapped_pair(cleared(g, k), cleared(h, k), k)
  claim volume(h, k + 1) * volume(g, k + 1) == swapped_volume(g, k + 1)
  claim has_volumes(h, k + 2) and volume(h, k + 2) == volume(g, k + 2)

  minors.columns_are_cleared(g, k)
  minors.columns_are_cleared(g, k + 1)
  minors.columns_are_cleared(h, k)
  minors.columns_are_cleared(h, k + 1)
  next_coefficient(g, k, k + 1)
  prove volume(h, k + 1) * volume(g, k + 1) == swapped_volume(g, k + 1)
  next_coefficient(h, k, k + 1)
  prove volume(h, k + 2) * volume(g, k) == volume(g, k + 2) * volume(g, k)
}

// The pair's entries are a, b and c between them, a later row's are u and v, and d is the divisor.
proof fn exchange_identities(
  d: Int,
  a: Int,
  b: Int,
  c: Int,
  u: Int,
  v: Int,
  next: Int,
  second: Int,
  swapped: Int,
) {
  require d > 0 and next * d == a * b - c * c
  require second * d == a * v - u * c and swapped * d == b * u - v * c
  claim v * a == d * second + c * u and swapped * a == next * u - c * second
}

proof fn later_row_is_exchanged(g: Grid, h: Grid, k: Int, i: Int) {
  require k >= 0
    and has_volumes(g, k + 2)
    and has_volumes(h, k + 2)
    and volume(g, k) == volume(h, k)
  require h.height == g.height
    and has_swapped_pair(cleared(g, k), cleared(h, k), k)
    and k + 1 < i < g.height
  claim is_exchanged(g, h, k + 1, i)

  minors.columns_are_cleared(g, k)
  minors.columns_are_cleared(g, k + 1)
  next_coefficient(g, k, k + 1)
  next_coefficient(g, k, i)
  next_coefficient(h, k, i)
  (p, d) = (cleared(g, k), volume(g, k))
  exchange_identities(
    d,
    p.at(k, k),
    p.at(k + 1, k + 1),
    p.at(k + 1, k),
    p.at(i, k),
    p.at(i, k + 1),
    volume(g, k + 2),
    coefficient(g, i, k + 1),
    coefficient(h, i, k + 1),
  )
}

proof fn pair_is_swapped(basis: Grid, row: Int) {
  spec g = basis.dot_products()
  spec h = after_both(g, :swap(row - 1, row))

  require row > 0 and has_volumes(g, row + 1)

  claim has_volumes(h, row + 1) and agree_from(g, h, row + 1)
  claim volume(h, row) * volume(g, row) == swapped_volume(g, row)
  claim coefficient(h, row, row - 1) == coefficient(g, row, row - 1)
  claim every i in row + 1..g.height { is_exchanged(g, h, row, i) }

  k = row - 1
  step_commutes(g, :swap(k, row), k)
  layers_are_symmetric(basis, k)
  pair_is_moved(cleared(g, k), k)
  pair_has_volumes(g, h, k)
  pair_is_passed(g, h, k)
  prove every i in row + 1..g.height { is_exchanged(g, h, row, i) } by {
    later_row_is_exchanged(g, h, k, i)
  }
}
