// How each stage of the reduction changes the matrix.

part of hermite

spec fn differs_only_in(before: Grid, after: Grid, first_row: Int, second_row: Int) -> Bool {
  after.is_sized(before.height, before.width) and every i in 0..before.height {
    every j in 0..before.width {
      i == first_row or i == second_row or after.at(i, j) == before.at(i, j)
    }
  }
}

spec fn are_same_from(before: Grid, after: Grid, row: Int) -> Bool {
  after.is_sized(before.height, before.width) and every i in row..before.height {
    every j in 0..before.width { after.at(i, j) == before.at(i, j) }
  }
}

spec fn are_reduced_from(form: Grid, pivots: [Size], is_wanted: [Bool], row: Int) -> Bool {
  is_wanted.size == pivots.size and every k in 0..pivots.size {
    every i in 0..k {
      if i >= row and is_wanted[i] { is_in_range(form, i, k, pivots[k]) }
    }
  }
}

proof fn pivot_is_inserted(
  before: Grid,
  after: Grid,
  pivots: [Size],
  more: [Size],
  from: Int,
  to: Int,
) {
  require 0 <= to <= pivots.size and from < before.height and has_moved_up(before, after, from, to)
  require is_echelon(before, pivots, from)
  require more.size == pivots.size + 1
  require every k in 0..more.size {
    k == to or more[k] == pivots[if k < to { k } else { k - 1 }]
  }

  require every k in 0..pivots.size {
    if k < to { pivots[k] < more[to] } else { pivots[k] > more[to] }
  }

  require more[to] < before.width
    and before.at(from, more[to]) > 0
    and is_zero_before(before, from, more[to])
  claim is_echelon(after, more, from + 1)
}

// The basis so far can stand in for the rows that it came from.
proof fn batch_keeps_lattice(a: Grid, start: Int, end: Int, so_far: Hermite) {
  spec (form, pivots) = (so_far.form.grid(), so_far.pivot_columns)
  spec (basis, batch) = (form.top(pivots.size), a.block(start, 0, end - start, a.width))

  require 0 <= start <= end <= a.height and have_same_lattice(a.top(start), form)

  claim have_same_lattice(a.top(end), basis.stacked(batch))

  hermite_rule.zero_rows_add_nothing(form, pivots, basis, pivots)
  hermite_rule.zero_rows_add_nothing(basis, pivots, form, pivots)

  // With the batch below them, the rows and the basis are still each within the other.
  grid.stacking_keeps_within(a.top(start), basis, batch)
  grid.stacking_keeps_within(basis, a.top(start), batch)
  grid.equal_by_entries(a.top(start).stacked(batch), a.top(end))
}
