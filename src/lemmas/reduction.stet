// How each stage of the reduction changes the matrix.

part of reduction

spec fn differs_only_in(before: Grid, after: Grid, first_row: Int, second_row: Int) -> Bool {
  after.is_sized(before.height, before.width) and every i in 0..before.height {
    every j in 0..before.width {
      i == first_row or i == second_row or after.at(i, j) == before.at(i, j)
    }
  }
}

spec fn are_same_from(before: Grid, after: Grid, row: Int) -> Bool {
  after.is_sized(before.height, before.width) and every i in row..before.height {
    every j in 0..before.width { after.at(i, j) == before.at(i, j) }
  }
}

spec fn are_reduced_from(form: Grid, pivots: [Size], is_wanted: [Bool], row: Int) -> Bool {
  is_wanted.size == pivots.size and every k in 0..pivots.size {
    every i in 0..k {
      if i >= row and is_wanted[i] { is_in_range(form, i, k, pivots[k]) }
    }
  }
}

proof fn pivot_is_inserted(
  before: Grid,
  after: Grid,
  pivots: [Size],
  more: [Size],
  from: Int,
  to: Int,
) {
  require 0 <= to <= pivots.size and from < before.height and has_moved_up(before, after, from, to)
  require is_echelon(before, pivots, from)
  require more.size == pivots.size + 1
  require every k in 0..more.size {
    k == to or more[k] == pivots[if k < to { k } else { k - 1 }]
  }

  require every k in 0..pivots.size {
    if k < to { pivots[k] < more[to] } else { pivots[k] > more[to] }
  }

  require more[to] < before.width
    and before.at(from, more[to]) > 0
    and is_zero_before(before, from, more[to])
  claim is_echelon(after, more, from + 1)
}
