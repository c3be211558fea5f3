// Why the alternation ends.
//
// A diagonal entry is isolated once it and those before it are alone in their rows and columns, and
// is settled once they also divide all that comes after them. Neither is ever undone. Each round
// isolates or settles another entry, or else turns the next one in line into a smaller divisor.

part of smith

spec fn is_diagonal_grid(m: Grid) -> Bool {
  every i in 0..m.height {
    every j in 0..m.width { i == j or m.at(i, j) == 0 }
  }
}

spec fn is_isolated(m: Grid, count: Int) -> Bool {
  0 <= count <= min(m.height, m.width)
    and (every i in 0..count { m.at(i, i) > 0 })
    and every i in 0..m.height {
      every j in 0..m.width { i == j or min(i, j) >= count or m.at(i, j) == 0 }
    }
}

spec fn divides_rest(m: Grid, k: Int) -> Bool {
  every i in k..m.height {
    every j in k..m.width { is_multiple(m.at(i, j), m.at(k, k)) }
  }
}

spec fn is_settled(m: Grid, count: Int) -> Bool {
  is_isolated(m, count) and every k in 0..count { divides_rest(m, k) }
}

spec fn isolated_count(m: Grid) -> Int { most_isolated(m, min(m.height, m.width)) }

spec fn settled_count(m: Grid) -> Int { most_settled(m, min(m.height, m.width)) }

spec fn most_isolated(m: Grid, limit: Int) -> Int {
  opaque

  claim result <= max(limit, 0) and is_isolated(m, result)
  claim every count in result + 1..limit + 1 { not is_isolated(m, count) }

  if limit <= 0 { 0 } else if is_isolated(m, limit) { limit } else { most_isolated(m, limit - 1) }
}

spec fn most_settled(m: Grid, limit: Int) -> Int {
  opaque

  claim result <= max(limit, 0) and is_settled(m, result)
  claim every count in result + 1..limit + 1 { not is_settled(m, count) }

  if limit <= 0 { 0 } else if is_settled(m, limit) { limit } else { most_settled(m, limit - 1) }
}

proof fn counts_are_greatest(m: Grid, count: Int) {
  claim if is_isolated(m, count) { count <= isolated_count(m) }
  claim if is_settled(m, count) { count <= settled_count(m) }
}

// The first entry that isn't settled now has one beside it that it doesn't divide.
spec fn is_mix_of(before: Grid, after: Grid) -> Bool {
  k = settled_count(before)
  after.is_sized(before.height, before.width)
    and is_settled(after, k)
    and after.at(k, k) == before.at(k, k)
    and after.at(k, k) > 0
    and any j in 0..after.width { not is_multiple(after.at(k, j), after.at(k, k)) }
}

proof fn row_is_mixed(before: Grid, m: Grid, row: Int, partner: Int) {
  spec after = m.after(:add(row, 1, partner))

  require 0 <= row < partner < min(m.height, m.width)
    and not is_multiple(m.at(partner, partner), m.at(row, row))
  require (settled_count(before) < row and is_mix_of(before, m))
    or (m == before and is_diagonal_grid(m) and is_settled(m, row) and m.at(row, row) > 0)

  claim settled_count(before) <= row and is_mix_of(before, after)

  count = settled_count(before)
  prove count <= row
  prove is_isolated(after, count)
  prove every k in 0..count {
    every i in k..m.height {
      every j in k..m.width { is_multiple(after.at(i, j), after.at(k, k)) }
    }
  } by {
    integer.multiples_combine(1, m.at(row, j), 1, m.at(partner, j), m.at(k, k))
  }
}

proof fn same_origin_same_lattice(a: Elimination, b: Elimination) {
  require a.origin() == b.origin()
  claim have_same_lattice(a.matrix.grid(), b.matrix.grid())

  elimination.keeps_lattice(a)
  grid.within_is_transitive(a.matrix.grid(), a.origin(), b.matrix.grid())
}

proof fn pivots_keep_right(h: Grid, pivots: [Size], count: Int) {
  require is_hermite_form(h, pivots) and count <= pivots.size
  claim every k in 0..count { pivots[k] >= k }

  if count > 0 { pivots_keep_right(h, pivots, count - 1) }
}

proof fn form_is_triangular(h: Grid, pivots: [Size], k: Int) {
  require is_hermite_form(h, pivots) and k >= 0
  claim every i in k + 1..h.height { h.at(i, k) == 0 }
  claim h.at(k, k) == 0 or (h.at(k, k) > 0 and k < pivots.size and pivots[k] == k)

  pivots_keep_right(h, pivots, pivots.size)
}

// h is m's Hermite form, and the weights turn each into the other.
spec fn is_form_of(m: Grid, h: Grid, pivots: [Size], to_h: Grid, to_m: Grid) -> Bool {
  is_hermite_form(h, pivots)
    and combines(to_h, m, h)
    and combines(to_m, h, m)
    and h.height == m.height
}

// After the isolated entries, the form's next divides its column of the matrix.
proof fn corner_divides_column(m: Grid, h: Grid, pivots: [Size], to_m: Grid, k: Int) {
  require is_hermite_form(h, pivots) and combines(to_m, h, m) and is_isolated(h, k) and k < h.width
  claim every i in 0..m.height { m.at(i, k) == to_m.at(i, k) * h.at(k, k) }

  prove every i in 0..m.height { m.at(i, k) == to_m.at(i, k) * h.at(k, k) } by {
    grid.only_term(to_m, h, i, k, h.height, k)
  }
}

// Row k is the form's diagonal entry and nothing else.
spec fn is_corner_row(m: Grid, h: Grid, k: Int) -> Bool {
  h.at(k, k) > 0
    and m.at(k, k) == h.at(k, k)
    and every j in 0..m.width { j == k or m.at(k, j) == 0 }
}

// Any other weight would put an entry of the form out of range.
proof fn corner_weights_are_plain(
  m: Grid,
  h: Grid,
  pivots: [Size],
  to_m: Grid,
  k: Int,
  count: Int,
) {
  require is_hermite_form(h, pivots) and combines(to_m, h, m) and is_corner_row(m, h, k)
  require 0 <= k < pivots.size and pivots[k] == k and count <= pivots.size
  claim every t in 0..count {
    to_m.at(k, t) == if t == k { 1 } else { 0 }
  }

  if count > 0 {
    last = count - 1
    (column, weight) = (pivots[last], to_m.at(k, last))
    corner_weights_are_plain(m, h, pivots, to_m, k, last)
    grid.only_term(to_m, h, k, column, last, k)
    grid.zero_terms(to_m, h, k, column, count, h.height)
    prove m.at(k, column)
      == (if k < last { h.at(k, column) } else { 0 }) + weight * h.at(last, column)
  }
}

proof fn corner_is_isolated(m: Grid, h: Grid, pivots: [Size], to_m: Grid, k: Int) {
  require is_hermite_form(h, pivots)
    and combines(to_m, h, m)
    and is_isolated(h, k)
    and is_corner_row(m, h, k)
  claim is_isolated(h, k + 1)

  corner_weights_are_plain(m, h, pivots, to_m, k, pivots.size)
  prove every j in 0..h.width { h.at(k, j) == m.at(k, j) } by {
    grid.only_term(to_m, h, k, j, h.height, k)
  }
}

proof fn isolation_lasts(m: Grid, h: Grid, pivots: [Size], to_h: Grid, to_m: Grid, count: Int) {
  require is_form_of(m, h, pivots, to_h, to_m) and is_isolated(m, count)
  claim is_isolated(h, count) and every k in 0..count { h.at(k, k) == m.at(k, k) }

  if count > 0 {
    k = count - 1
    isolation_lasts(m, h, pivots, to_h, to_m, k)
    corner_divides_column(m, h, pivots, to_m, k)
    grid.only_term(to_h, m, k, k, m.height, k)
    corner_is_isolated(m, h, pivots, to_m, k)
  }
}

proof fn settling_lasts(m: Grid, h: Grid, pivots: [Size], to_h: Grid, to_m: Grid, count: Int) {
  require is_form_of(m, h, pivots, to_h, to_m) and is_settled(m, count)
  claim is_settled(h, count)

  isolation_lasts(m, h, pivots, to_h, to_m, count)
  prove every k in 0..count {
    every i in k..h.height {
      every j in k..h.width { is_multiple(h.at(i, j), h.at(k, k)) }
    }
  } by {
    grid.multiples_add_up(to_h, m, i, j, m.height, m.at(k, k))
  }
}

proof fn transposing_keeps(m: Grid, count: Int) {
  claim if is_isolated(m, count) { is_isolated(m.transposed(), count) }
  claim if is_settled(m, count) { is_settled(m.transposed(), count) }
}

// The diagonal entry is no longer zero, or is smaller.
spec fn has_shrunk(before: Grid, after: Grid, k: Int) -> Bool {
  after.at(k, k) > 0 and (before.at(k, k) == 0 or after.at(k, k) < before.at(k, k))
}

spec fn has_progressed(before: Grid, after: Grid) -> Bool {
  (settled, isolated) = (settled_count(before), isolated_count(before))
  if settled_count(after) != settled { return settled_count(after) > settled }
  if after.at(settled, settled) != before.at(settled, settled) {
    return has_shrunk(before, after, settled)
  }

  if isolated_count(after) != isolated { return isolated_count(after) > isolated }
  has_shrunk(before, after, isolated)
}

proof fn mixing_makes_progress(
  before: Grid,
  mixed: Grid,
  h: Grid,
  pivots: [Size],
  to_h: Grid,
  to_m: Grid,
) {
  require is_mix_of(before, mixed) and is_form_of(mixed.transposed(), h, pivots, to_h, to_m)
  claim has_progressed(before, h)

  (m, k) = (mixed.transposed(), settled_count(before))
  settling_lasts(m, h, pivots, to_h, to_m, k)
  corner_divides_column(m, h, pivots, to_m, k)
  prove every j in 0..mixed.width { is_multiple(mixed.at(k, j), h.at(k, k)) }
}

proof fn transposing_makes_progress(
  before: Grid,
  pivots_before: [Size],
  h: Grid,
  pivots: [Size],
  to_h: Grid,
  to_m: Grid,
) {
  require is_hermite_form(before, pivots_before) and not is_diagonal_grid(before)
  require is_form_of(before.transposed(), h, pivots, to_h, to_m)
  claim has_progressed(before, h)

  (m, settled, k) = (before.transposed(), settled_count(before), isolated_count(before))
  transposing_keeps(before, settled)
  settling_lasts(m, h, pivots, to_h, to_m, settled)
  counts_are_greatest(h, settled)
  transposing_keeps(before, k)
  isolation_lasts(m, h, pivots, to_h, to_m, k)
  counts_are_greatest(h, k)

  form_is_triangular(before, pivots_before, k)
  corner_divides_column(m, h, pivots, to_m, k)
  prove m.at(pivots_before[k], k) > 0

  if h.at(k, k) == before.at(k, k) { corner_is_isolated(m, h, pivots, to_m, k) }
}

proof fn round_makes_progress(
  before: Grid,
  pivots_before: [Size],
  mixed: Grid,
  h: Grid,
  pivots: [Size],
) {
  spec m = mixed.transposed()

  require is_hermite_form(before, pivots_before) and is_hermite_form(h, pivots)
  require have_same_lattice(m, h) and h.height == m.height
  require if is_diagonal_grid(before) { is_mix_of(before, mixed) } else { mixed == before }

  claim has_progressed(before, h)

  prove every to_h: Grid {
    every to_m: Grid {
      if combines(to_h, m, h) and combines(to_m, h, m) { has_progressed(before, h) }
    }
  } by {
    if is_diagonal_grid(before) {
      mixing_makes_progress(before, mixed, h, pivots, to_h, to_m)
    } else {
      transposing_makes_progress(before, pivots_before, h, pivots, to_h, to_m)
    }
  }
}
