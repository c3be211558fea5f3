// What it means to be in Hermite form. None of this is compiled.

part lemmas/hermite_rule

import ./grid { Grid, combines, have_same_lattice, is_within }

// A row's pivot is its first entry that isn't zero, and `pivots` has their columns.
pub spec fn is_hermite_form(form: Grid, pivots: [Size]) -> Bool {
  is_echelon(form, pivots, form.height) and is_reduced(form, pivots, pivots.size)
}

// Among the first `height` rows, each pivot is positive and to the right of those above it, and the
// rows of zeros come last.
pub spec fn is_echelon(form: Grid, pivots: [Size], height: Int) -> Bool {
  pivots.size <= height <= form.height
    and (every k in 0..pivots.size { pivots[k] < form.width and form.at(k, pivots[k]) > 0 })
    and (every k in 0..pivots.size { is_zero_before(form, k, pivots[k]) })
    and (every k in 0..pivots.size {
      every i in 0..k { pivots[i] < pivots[k] }
    })
    and (every i in pivots.size..height { is_zero_before(form, i, form.width) })
}

// The entries above the first `count` pivots are in range.
pub spec fn is_reduced(form: Grid, pivots: [Size], count: Int) -> Bool {
  count <= pivots.size and every k in 0..count {
    every i in 0..k { is_in_range(form, i, k, pivots[k]) }
  }
}

pub spec fn is_in_range(form: Grid, row: Int, pivot_row: Int, column: Int) -> Bool {
  0 <= form.at(row, column) < form.at(pivot_row, column)
}

pub spec fn is_zero_before(form: Grid, row: Int, column: Int) -> Bool {
  every j in 0..column { form.at(row, j) == 0 }
}
