// A lattice has only one Hermite form.

part of hermite_rule

// The first column below `end` where this row isn't zero, or else `end`.
pub spec fn first_nonzero(a: Grid, row: Int, end: Int) -> Int {
  opaque

  claim 0 <= result <= max(end, 0) and is_zero_before(a, row, result)
  claim result >= end or a.at(row, result) != 0

  if end <= 0 { return 0 }
  earlier = first_nonzero(a, row, end - 1)
  if earlier < end - 1 or a.at(row, end - 1) != 0 { earlier } else { end }
}

// A combination of a Hermite form's rows starts where the first row that it uses does.
pub proof fn combination_starts(weights: Grid, row: Int, form: Grid, pivots: [Size]) {
  spec first = first_nonzero(weights, row, pivots.size)
  spec sum = weights.times(form)

  require is_echelon(form, pivots, form.height)
    and weights.width == form.height
    and 0 <= row < weights.height

  claim is_zero_before(sum, row, if first < pivots.size { pivots[first] } else { form.width })
  claim first == pivots.size
    or (sum.at(row, pivots[first]) == weights.at(row, first) * form.at(first, pivots[first])
      and sum.at(row, pivots[first]) != 0)

  start = if first < pivots.size { pivots[first] } else { form.width }
  prove every j in 0..start { sum.at(row, j) == 0 }

  if first < pivots.size {
    grid.only_term(weights, form, row, start, form.height, first)
  }
}

// The first form's rows are combinations of the second's, with these weights.
spec fn is_mix(h: Grid, h_pivots: [Size], weights: Grid, k: Grid, k_pivots: [Size]) -> Bool {
  is_hermite_form(h, h_pivots) and is_hermite_form(k, k_pivots) and combines(weights, k, h)
}

proof fn pivot_is_shared(
  h: Grid,
  h_pivots: [Size],
  weights: Grid,
  k: Grid,
  k_pivots: [Size],
  row: Int,
) {
  spec first = first_nonzero(weights, row, k_pivots.size)

  require is_mix(h, h_pivots, weights, k, k_pivots) and 0 <= row < h_pivots.size

  claim row <= first < k_pivots.size and k_pivots[first] == h_pivots[row]
  claim k.at(first, k_pivots[first]) <= h.at(row, h_pivots[row])

  combination_starts(weights, row, k, k_pivots)
  if row > 0 { pivot_is_shared(h, h_pivots, weights, k, k_pivots, row - 1) }
}

// With the same pivots, any other weight would put an entry out of range.
proof fn weights_are_plain(h: Grid, weights: Grid, k: Grid, pivots: [Size], row: Int, count: Int) {
  require is_mix(h, pivots, weights, k, pivots) and 0 <= row < pivots.size and count <= pivots.size
  require every t in 0..pivots.size { h.at(t, pivots[t]) == k.at(t, pivots[t]) }
  claim every t in 0..count {
    weights.at(row, t) == if t == row { 1 } else { 0 }
  }

  if count > 0 {
    last = count - 1
    (column, weight) = (pivots[last], weights.at(row, last))
    weights_are_plain(h, weights, k, pivots, row, last)
    grid.only_term(weights, k, row, column, last, row)
    grid.zero_terms(weights, k, row, column, count, k.height)
    prove h.at(row, column)
      == (if row < last { k.at(row, column) } else { 0 }) + weight * k.at(last, column)
  }
}

pub proof fn form_is_unique(
  h: Grid,
  h_pivots: [Size],
  k: Grid,
  k_pivots: [Size],
  to_h: Grid,
  to_k: Grid,
) {
  require is_hermite_form(h, h_pivots) and is_hermite_form(k, k_pivots)
  require combines(to_h, k, h) and combines(to_k, h, k)
  claim h.top(h_pivots.size) == k.top(k_pivots.size)

  if h_pivots.size > 0 {
    pivot_is_shared(h, h_pivots, to_h, k, k_pivots, h_pivots.size - 1)
  }

  if k_pivots.size > 0 {
    pivot_is_shared(k, k_pivots, to_k, h, h_pivots, k_pivots.size - 1)
  }

  rank = h_pivots.size
  prove every i in 0..rank {
    h_pivots[i] == k_pivots[i] and h.at(i, h_pivots[i]) == k.at(i, h_pivots[i])
  } by {
    pivot_is_shared(h, h_pivots, to_h, k, k_pivots, i)
    pivot_is_shared(k, k_pivots, to_k, h, h_pivots, i)
  }

  prove every i in 0..rank {
    every j in 0..h.width { h.at(i, j) == k.at(i, j) }
  } by {
    weights_are_plain(h, to_h, k, h_pivots, i, rank)
    grid.only_term(to_h, k, i, j, k.height, i)
  }

  grid.equal_by_entries(h.top(rank), k.top(rank))
}

pub proof fn rank_fits_width(h: Grid, pivots: [Size], count: Int) {
  require is_hermite_form(h, pivots) and 0 <= count <= pivots.size
  claim count == 0 or count <= pivots[count - 1] + 1 <= h.width

  if count > 0 { rank_fits_width(h, pivots, count - 1) }
}

pub proof fn zero_rows_add_nothing(h: Grid, h_pivots: [Size], k: Grid, k_pivots: [Size]) {
  require is_hermite_form(h, h_pivots) and is_hermite_form(k, k_pivots)
  require h.top(h_pivots.size) == k.top(k_pivots.size)
  claim is_within(h, k)

  weights = grid.identity_grid(h.height + k.height).block(0, 0, h.height, k.height)
  prove every i in 0..h.height {
    every j in 0..h.width { weights.times(k).at(i, j) == h.at(i, j) }
  } by {
    grid.only_term(weights, k, i, j, k.height, i)
  }
}

// If a and b have the lattices of these forms, they have the same lattice just when the forms
// agree.
pub proof fn forms_decide(a: Grid, h: Grid, h_pivots: [Size], b: Grid, k: Grid, k_pivots: [Size]) {
  require is_hermite_form(h, h_pivots) and is_hermite_form(k, k_pivots)
  require have_same_lattice(a, h) and have_same_lattice(b, k)
  claim have_same_lattice(a, b) == (h.top(h_pivots.size) == k.top(k_pivots.size))

  grid.within_is_transitive(h, b, k)
  grid.within_is_transitive(k, a, h)
  if h.top(h_pivots.size) == k.top(k_pivots.size) {
    zero_rows_add_nothing(h, h_pivots, k, k_pivots)
  } else {
    prove every to_h: Grid {
      every to_k: Grid {
        if combines(to_h, k, h) and combines(to_k, h, k) {
          h.top(h_pivots.size) == k.top(k_pivots.size)
        }
      }
    } by {
      form_is_unique(h, h_pivots, k, k_pivots, to_h, to_k)
    }
  }
}
