// The whole numbers that LLL keeps in place of Gram-Schmidt's fractions, and how row operations
// change them. None of this is compiled.
//
// If g has the dot products of a basis's rows, volume(g, k) is the square of the volume that the
// first k of them span.

part lemmas/gram

import ./grid { Grid, Step, equal_by_entries }
import ./integer
import ./minors { cleared, has_volumes, is_next, volume }

// Row i's coefficient on orthogonalized row j, times volume(g, j + 1).
pub spec fn coefficient(g: Grid, i: Int, j: Int) -> Int { cleared(g, j).at(i, j) }

// Nothing that depends only on the span of the first `count` rows, or on later rows, differs.
pub spec fn agree_from(g: Grid, h: Grid, count: Int) -> Bool {
  volume(g, count) == volume(h, count) and cleared(g, count) == cleared(h, count)
}

pub proof fn agreement_lasts(g: Grid, h: Grid, k: Int) {
  require k >= 0 and has_volumes(g, k + 1) and has_volumes(h, k) and agree_from(g, h, k)
  claim has_volumes(h, k + 1) and agree_from(g, h, k + 1)

  minors.columns_are_cleared(g, k)
  minors.columns_are_cleared(h, k)
  minors.clearing_steps(h, k)
  next_is_unique(cleared(g, k), k, volume(g, k), cleared(g, k + 1), cleared(h, k + 1))
}

pub proof fn layers_are_symmetric(basis: Grid, k: Int) {
  spec g = basis.dot_products()

  require has_volumes(g, k)

  claim every x in 0..g.height {
    every y in 0..g.height { cleared(g, k).at(x, y) == cleared(g, k).at(y, x) }
  }

  if k == 0 {
    minors.nothing_is_cleared(g)
    dot_products_are_symmetric(basis)
  } else {
    layers_are_symmetric(basis, k - 1)
    minors.clearing_steps(g, k - 1)
  }
}

// How the dot product of two rows loses its part along orthogonalized row k.
pub proof fn projection_steps(basis: Grid, k: Int, x: Int, y: Int) {
  spec g = basis.dot_products()
  spec scaled =
    volume(g, k + 1) * cleared(g, k).at(x, y) - coefficient(g, x, k) * coefficient(g, y, k)

  require k >= 0 and has_volumes(g, k + 1) and 0 <= x < g.height and 0 <= y < g.height

  claim cleared(g, k + 1).at(x, y) * volume(g, k) == scaled
    and integer.is_multiple(scaled, volume(g, k))

  minors.clearing_steps(g, k)
  minors.columns_are_cleared(g, k)
  layers_are_symmetric(basis, k)
  integer.product_is_multiple(scaled, cleared(g, k + 1).at(x, y), volume(g, k))
}

// Adding a multiple of an earlier row changes only this row's coefficients, up to that one.
pub proof fn after_adding(basis: Grid, row: Int, factor: Int, earlier: Int, count: Int) {
  spec g = basis.dot_products()
  spec h = basis.after(:add(row, factor, earlier)).dot_products()

  require 0 <= earlier < row < count and has_volumes(g, count)

  claim agree_from(g, h, count) and every k in 0..count + 1 { volume(h, k) == volume(g, k) }
  claim every i in 0..count {
    every j in 0..i {
      coefficient(h, i, j)
        == coefficient(g, i, j)
          + if i == row and j <= earlier { factor * coefficient(g, earlier, j) } else { 0 }
    }
  }

  claim coefficient(g, earlier, earlier) == volume(g, earlier + 1)

  step: Step = :add(row, factor, earlier)
  step_on_dot_products(basis, step)
  minors.columns_are_cleared(g, earlier)
  step_commutes(g, step, row)
  adding_is_passed(basis, row, factor, earlier)
  prove every k in row..count + 1 { agree_from(g, h, k) } by { agreement_reaches(g, h, row, k) }
  prove every k in 0..row { volume(h, k) == volume(g, k) } by { step_commutes(g, step, k) }
  prove every i in 0..count {
    every j in 0..i {
      coefficient(h, i, j)
        == coefficient(g, i, j)
          + if i == row and j <= earlier { factor * coefficient(g, earlier, j) } else { 0 }
    }
  } by {
    if j < row {
      step_commutes(g, step, j)
      rows_are_cleared(basis, j)
      entry_after_adding(cleared(g, j), row, factor, earlier, i, j)
    }
  }
}

// What volume(g, row) would be once the row is swapped with the one before, times what it is now.
pub spec fn swapped_volume(g: Grid, row: Int) -> Int {
  volume(g, row - 1) * volume(g, row + 1)
    + coefficient(g, row, row - 1) * coefficient(g, row, row - 1)
}

// h has g's numbers, as they are once this row is swapped with the one before.
pub spec fn is_swap_of(g: Grid, h: Grid, row: Int, count: Int) -> Bool {
  between = coefficient(g, row, row - 1)
  volume(h, row) * volume(g, row) == swapped_volume(g, row)
    and coefficient(h, row, row - 1) == between
    and (every k in 0..count + 1 { k == row or volume(h, k) == volume(g, k) })
    and (every j in 0..row - 1 {
      coefficient(h, row, j) == coefficient(g, row - 1, j)
        and coefficient(h, row - 1, j) == coefficient(g, row, j)
    })
    and (every i in 0..count {
      every j in 0..i {
        row - 1 <= i <= row or row - 1 <= j <= row or coefficient(h, i, j) == coefficient(g, i, j)
      }
    })
    and (every i in row + 1..count { is_exchanged(g, h, row, i) })
}

// How that swap changes a later row's coefficients on the two rows.
pub spec fn is_exchanged(g: Grid, h: Grid, row: Int, later: Int) -> Bool {
  between = coefficient(g, row, row - 1)
  (first, second) = (coefficient(g, later, row - 1), coefficient(g, later, row))
  coefficient(h, later, row - 1) * volume(g, row) == volume(g, row - 1) * second + between * first
    and coefficient(h, later, row) * volume(g, row) == volume(g, row + 1) * first - between * second
}

pub proof fn after_swapping(basis: Grid, row: Int, count: Int) {
  spec g = basis.dot_products()
  spec h = basis.after(:swap(row - 1, row)).dot_products()

  require 0 < row < count and has_volumes(g, count)

  claim has_volumes(h, count) and agree_from(g, h, count) and is_swap_of(g, h, row, count)

  step: Step = :swap(row - 1, row)
  step_on_dot_products(basis, step)
  pair_is_swapped(basis, row)
  agreement_reaches(g, h, row + 1, count)
  prove every k in row + 1..count + 1 { agree_from(g, h, k) }

  prove every k in 0..row {
    volume(h, k) == volume(g, k) and cleared(h, k) == after_both(cleared(g, k), step)
  } by {
    step_commutes(g, step, k)
  }

  prove every i in 0..count {
    every j in 0..min(i, row - 1) {
      coefficient(h, i, j)
        == coefficient(g, if i == row { row - 1 } else if i == row - 1 { row } else { i }, j)
    }
  } by {
    step_commutes(g, step, j)
  }
}
