// What the volumes say about a basis.

part of lll_rule

// Row i of this, times the basis, is orthogonalized row i times volume(g, i).
spec fn orthogonalizer(g: Grid) -> Grid {
  opaque

  claim result.is_sized(g.height, g.height)
  claim every i in 0..g.height {
    every j in 0..g.height { result.at(i, j) == clearing_weights(g, i).at(i, j) }
  }

  rows = range_list(0, g.height)
    .map(i => range_list(0, g.height).map(j => clearing_weights(g, i).at(i, j)))
  Grid { height: g.height, width: g.height, rows }
}

proof fn row_is_orthogonalized(basis: Grid, i: Int) {
  spec g = basis.dot_products()
  spec parts = orthogonalizer(g).times(basis)

  require 0 <= i < basis.height

  claim every j in 0..basis.height {
    parts.times(basis.transposed()).at(i, j) == cleared(g, i).at(i, j)
  }

  claim parts.dot_products().at(i, i) == volume(g, i) * volume(g, i + 1)

  weights = orthogonalizer(g)
  grid.regroups(weights, basis, basis.transposed())
  prove every j in 0..basis.height { weights.times(g).at(i, j) == cleared(g, i).at(i, j) } by {
    grid.same_terms(weights, g, i, j, clearing_weights(g, i), g, i, j, g.height)
  }

  minors.columns_are_cleared(g, i)
  grid.transposing_reverses(weights, basis)
  grid.regroups(parts, basis.transposed(), weights.transposed())
  grid.only_term(weights.times(g), weights.transposed(), i, i, g.height, i)
}

proof fn squares_add_up(a: Grid, i: Int, n: Int) {
  spec sum = grid.terms(a, a.transposed(), i, i, n)

  require 0 <= i < a.height and n <= a.width

  claim sum >= 0 and (sum > 0 or every j in 0..n { a.at(i, j) == 0 })

  if n > 0 { squares_add_up(a, i, n - 1) }
}

pub proof fn volumes_are_not_negative(basis: Grid, row: Int) {
  require has_volumes(basis.dot_products(), row) and row < basis.height
  claim volume(basis.dot_products(), row + 1) >= 0

  row_is_orthogonalized(basis, row)
  squares_add_up(orthogonalizer(basis.dot_products()).times(basis), row, basis.width)
}

pub proof fn volumes_show_independence(basis: Grid, count: Int) {
  require has_volumes(basis.dot_products(), count)
  claim are_independent(basis, count)

  prove every weights: Grid { not is_relation(weights, basis, count) } by {
    grid.regroups(weights, basis, basis.transposed())
    prove every y in 0..count { weights.times(basis.dot_products()).at(0, y) == 0 } by {
      grid.zero_terms(weights.times(basis), basis.transposed(), 0, y, 0, basis.width)
    }

    minors.corner_is_independent(basis.dot_products(), count, weights)
  }
}

pub proof fn no_volume_shows_dependence(basis: Grid, row: Int) {
  spec g = basis.dot_products()

  require has_volumes(g, row) and row < basis.height and volume(g, row + 1) == 0

  claim is_first_dependent(basis, row) and not are_independent(basis, basis.height)

  volumes_show_independence(basis, row)
  row_is_orthogonalized(basis, row)
  squares_add_up(orthogonalizer(g).times(basis), row, basis.width)
  weights = orthogonalizer(g).block(row, 0, 1, g.height)
  prove every j in 0..basis.width { weights.times(basis).at(0, j) == 0 } by {
    grid.same_terms(weights, basis, 0, j, orthogonalizer(g), basis, row, j, g.height)
    prove orthogonalizer(g).times(basis).at(row, j) == 0
  }

  prove weights.at(0, row) != 0
  prove is_relation(weights, basis, row + 1) and is_relation(weights, basis, basis.height)
}
