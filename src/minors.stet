// Gaussian elimination without fractions (Bareiss), which is what LLL's whole numbers come from.
// They're determinants, and that's why its divisions are exact. None of this is compiled.

part lemmas/minors

import ./grid { Grid, equal_by_entries, terms }

// The determinant of the top left k-by-k corner.
pub spec fn volume(g: Grid, k: Int) -> Int {
  opaque

  claim k > 0 or result == 1

  if k <= 0 { 1 } else { minor(g, range_list(0, k)) }
}

pub spec fn has_volumes(g: Grid, count: Int) -> Bool {
  g.width == g.height and 0 <= count <= g.height and every k in 0..count + 1 { volume(g, k) > 0 }
}

// Row x of this takes volume(g, k) times g's row x, and adds the multiples of the first k rows that
// clear its first k columns.
pub spec fn clearing_weights(g: Grid, k: Int) -> Grid {
  opaque

  claim result.is_sized(g.height, g.height)
  claim every x in 0..g.height {
    every i in 0..g.height { result.at(x, i) == clearing_weight(g, k, x, i) }
  }

  rows =
    range_list(0, g.height).map(x => range_list(0, g.height).map(i => clearing_weight(g, k, x, i)))
  Grid.of(rows, g.height)
}

pub spec fn clearing_weight(g: Grid, k: Int, x: Int, i: Int) -> Int {
  (if i == x { volume(g, k) } else { 0 }) + if 0 <= i < k { signed_minor(g, k, x, i) } else { 0 }
}

// The matrix with its first k columns cleared, times volume(g, k).
pub spec fn cleared(g: Grid, k: Int) -> Grid { clearing_weights(g, k).times(g) }

// One step of elimination, with the pivot at (k, k), gives `next` times the divisor.
pub spec fn is_next(layer: Grid, k: Int, divisor: Int, next: Grid) -> Bool {
  next.is_sized(layer.height, layer.width) and every x in 0..layer.height {
    every y in 0..layer.width {
      next.at(x, y) * divisor == layer.at(k, k) * layer.at(x, y) - layer.at(x, k) * layer.at(k, y)
    }
  }
}

pub proof fn nothing_is_cleared(g: Grid) {
  claim cleared(g, 0) == g

  equal_by_entries(clearing_weights(g, 0), grid.identity_grid(g.height))
  grid.identity_changes_nothing(g)
}

// Cramer's rule.
pub proof fn columns_are_cleared(g: Grid, k: Int) {
  require g.width == g.height and 0 <= k <= g.height
  claim every x in 0..g.height {
    every y in 0..k { cleared(g, k).at(x, y) == 0 }
  }

  claim k == g.height or cleared(g, k).at(k, k) == volume(g, k + 1)

  prove every x in 0..g.height {
    every y in 0..k { cleared(g, k).at(x, y) == 0 }
  } by {
    entry_is_determinant(g, k, x, y)
    repeated_column_gives_zero(g, bordered(k, x), y)
  }

  // The next pivot is the determinant of the next corner.
  if k < g.height { entry_is_determinant(g, k, k, k) }
}

// A combination of the first `count` rows is zero in the first `count` columns only if it uses
// none.
pub proof fn corner_is_independent(g: Grid, count: Int, weights: Grid) {
  require has_volumes(g, count) and weights.is_sized(1, g.height)
  require every i in count..g.height { weights.at(0, i) == 0 }
  require every y in 0..count { weights.times(g).at(0, y) == 0 }
  claim every i in 0..g.height { weights.at(0, i) == 0 }

  if count > 0 {
    k = count - 1
    fewer = mixed(volume(g, k), weights, 0, -weights.at(0, k), clearing_weights(g, k), k)
    mixing_passes_through(volume(g, k), weights, 0, -weights.at(0, k), clearing_weights(g, k), k, g)
    columns_are_cleared(g, k)
    corner_is_independent(g, k, fewer)
    grid.zero_terms(fewer, g, 0, k, 0, g.height)
  }
}

// Sylvester's identity.
pub proof fn clearing_steps(g: Grid, k: Int) {
  require k >= 0 and has_volumes(g, k + 1)
  claim is_next(cleared(g, k), k, volume(g, k), cleared(g, k + 1))

  (layer, next) = (cleared(g, k), cleared(g, k + 1))
  prove every x in 0..g.height {
    every y in 0..g.height {
      next.at(x, y) * volume(g, k)
        == layer.at(k, k) * layer.at(x, y) - layer.at(x, k) * layer.at(k, y)
    }
  } by {
    entry_steps(g, k, x, y)
  }
}
