// The laws of matrix algebra.

part of grid

pub proof fn equal_by_entries(a: Grid, b: Grid) {
  require b.is_sized(a.height, a.width)
  require every i in 0..a.height {
    every j in 0..a.width { a.at(i, j) == b.at(i, j) }
  }

  claim a == b
}

pub proof fn same_terms(
  a: Grid,
  b: Grid,
  i: Int,
  j: Int,
  c: Grid,
  d: Grid,
  r: Int,
  s: Int,
  n: Int,
) {
  require every k in 0..n { a.at(i, k) * b.at(k, j) == c.at(r, k) * d.at(k, s) }
  claim terms(a, b, i, j, n) == terms(c, d, r, s, n)

  if n > 0 { same_terms(a, b, i, j, c, d, r, s, n - 1) }
}

pub proof fn transposes_back(a: Grid) { claim a.transposed().transposed() == a }

pub proof fn transposing_reverses(a: Grid, b: Grid) {
  require b.height == a.width
  claim a.times(b).transposed() == b.transposed().times(a.transposed())

  (left, right) = (a.times(b).transposed(), b.transposed().times(a.transposed()))
  prove every i in 0..b.width {
    every j in 0..a.height { left.at(i, j) == right.at(i, j) }
  } by {
    same_terms(a, b, j, i, b.transposed(), a.transposed(), i, j, a.width)
  }
}

pub proof fn identity_is_symmetric(size: Int) {
  require size >= 0
  claim identity_grid(size).transposed() == identity_grid(size)
}

// If all of the terms but one are zero, the sum is that one.
pub proof fn only_term(a: Grid, b: Grid, i: Int, j: Int, n: Int, only: Int) {
  require every k in 0..n { k == only or a.at(i, k) == 0 or b.at(k, j) == 0 }
  claim terms(a, b, i, j, n) == if 0 <= only < n { a.at(i, only) * b.at(only, j) } else { 0 }

  if n > 0 { only_term(a, b, i, j, n - 1, only) }
}

pub proof fn zero_terms(a: Grid, b: Grid, i: Int, j: Int, start: Int, end: Int) {
  require 0 <= start <= end and every k in start..end { a.at(i, k) == 0 or b.at(k, j) == 0 }
  claim terms(a, b, i, j, end) == terms(a, b, i, j, start)

  if start < end { zero_terms(a, b, i, j, start, end - 1) }
}

pub proof fn shifted_terms(a: Grid, b: Grid, c: Grid, d: Grid, j: Int, shift: Int, n: Int) {
  require shift >= 0 and n >= 0
  require every k in 0..n {
    a.at(0, shift + k) == c.at(0, k) and b.at(shift + k, j) == d.at(k, j)
  }

  claim terms(a, b, 0, j, shift + n) == terms(a, b, 0, j, shift) + terms(c, d, 0, j, n)

  if n > 0 { shifted_terms(a, b, c, d, j, shift, n - 1) }
}

pub proof fn multiples_add_up(a: Grid, b: Grid, i: Int, j: Int, n: Int, factor: Int) {
  require every k in 0..n {
    is_multiple(a.at(i, k), factor) or is_multiple(b.at(k, j), factor)
  }

  claim is_multiple(terms(a, b, i, j, n), factor)

  if n > 0 { multiples_add_up(a, b, i, j, n - 1, factor) }
}

proof fn terms_distribute(a: Grid, b: Grid, c: Grid, i: Int, j: Int, n: Int) {
  require 0 <= i < a.height and n <= a.width
  claim terms(a.minus(b), c, i, j, n) == terms(a, c, i, j, n) - terms(b, c, i, j, n)

  if n > 0 { terms_distribute(a, b, c, i, j, n - 1) }
}

pub proof fn distributes(a: Grid, b: Grid, c: Grid) {
  require b.is_sized(a.height, a.width)
  claim a.minus(b).times(c) == a.times(c).minus(b.times(c))

  (left, right) = (a.minus(b).times(c), a.times(c).minus(b.times(c)))
  prove every i in 0..a.height {
    every j in 0..c.width { left.at(i, j) == right.at(i, j) }
  } by {
    terms_distribute(a, b, c, i, j, a.width)
  }
}

pub proof fn columns_pass_through(a: Grid, b: Grid, positions: [Int]) {
  require b.height == a.width and every position in positions { 0 <= position < b.width }
  claim a.times(b).columns(positions) == a.times(b.columns(positions))

  (left, right) = (a.times(b).columns(positions), a.times(b.columns(positions)))
  prove every i in 0..a.height {
    every j in 0..positions.size { left.at(i, j) == right.at(i, j) }
  } by {
    same_terms(a, b, i, positions[j], a, b.columns(positions), i, j, a.width)
  }
}

pub proof fn identity_changes_nothing(a: Grid) {
  claim identity_grid(a.height).times(a) == a and a.times(identity_grid(a.width)) == a

  (left, right) = (identity_grid(a.height), identity_grid(a.width))
  prove every i in 0..a.height {
    every j in 0..a.width {
      left.times(a).at(i, j) == a.at(i, j) and a.times(right).at(i, j) == a.at(i, j)
    }
  } by {
    only_term(left, a, i, j, a.height, i)
    only_term(a, right, i, j, a.width, j)
  }
}

// The sum of a(i, k) * b(k, l) * c(l, j), for k below m and l below n.
spec fn double_sum(a: Grid, b: Grid, c: Grid, i: Int, j: Int, m: Int, n: Int) -> Int {
  if n <= 0 {
    0
  } else {
    double_sum(a, b, c, i, j, m, n - 1) + terms(a, b, i, n - 1, m) * c.at(n - 1, j)
  }
}

proof fn double_sum_grows(a: Grid, b: Grid, c: Grid, i: Int, j: Int, m: Int, n: Int) {
  claim double_sum(a, b, c, i, j, m, n)
    == if m <= 0 {
      0
    } else {
      double_sum(a, b, c, i, j, m - 1, n) + a.at(i, m - 1) * terms(b, c, m - 1, j, n)
    }

  if n > 0 { double_sum_grows(a, b, c, i, j, m, n - 1) }
}

proof fn summed_from_right(a: Grid, b: Grid, c: Grid, i: Int, j: Int, m: Int) {
  require 0 <= j < c.width and m <= b.height
  claim terms(a, b.times(c), i, j, m) == double_sum(a, b, c, i, j, m, b.width)

  double_sum_grows(a, b, c, i, j, m, b.width)
  if m > 0 { summed_from_right(a, b, c, i, j, m - 1) }
}

pub proof fn regroups(a: Grid, b: Grid, c: Grid) {
  require b.is_sized(a.width, c.height)
  claim a.times(b).times(c) == a.times(b.times(c))

  (left, right) = (a.times(b).times(c), a.times(b.times(c)))
  prove every i in 0..a.height {
    every j in 0..c.width { left.at(i, j) == right.at(i, j) }
  } by {
    summed_from_right(a, b, c, i, j, a.width)
  }
}

pub proof fn inverse_undoes(a: Grid, inverse: Grid, other: Grid) {
  require are_inverses(a, inverse)
  claim if other.height == a.height { inverse.times(a.times(other)) == other }
  claim if other.width == a.height { other.times(a).times(inverse) == other }

  identity_changes_nothing(other)
  if other.height == a.height { regroups(inverse, a, other) }
}

pub proof fn inverses_transpose(a: Grid, inverse: Grid) {
  require are_inverses(a, inverse)
  claim are_inverses(a.transposed(), inverse.transposed())

  transposing_reverses(a, inverse)
  transposing_reverses(inverse, a)
  identity_is_symmetric(a.height)
}

proof fn terms_after(a: Grid, b: Grid, step: Step, i: Int, j: Int, n: Int) {
  require step.fits(a.height) and 0 <= i < a.height and n <= a.width
  claim terms(a.after(step), b, i, j, n) == match step {
    :add(target, factor, source) => terms(a, b, i, j, n)
      + if i == target { factor * terms(a, b, source, j, n) } else { 0 }
    :swap(first, second) =>
      terms(a, b, if i == first { second } else if i == second { first } else { i }, j, n)
    :negate(row) => if i == row { -terms(a, b, i, j, n) } else { terms(a, b, i, j, n) }
  }

  if n > 0 { terms_after(a, b, step, i, j, n - 1) }
}

internal proof fn step_passes_through(a: Grid, b: Grid, step: Step) {
  require step.fits(a.height)
  claim a.after(step).times(b) == a.times(b).after(step)

  (left, right) = (a.after(step).times(b), a.times(b).after(step))
  prove every i in 0..a.height {
    every j in 0..b.width { left.at(i, j) == right.at(i, j) }
  } by {
    terms_after(a, b, step, i, j, a.width)
  }
}

// A step multiplies on the left by what it makes of the identity.
proof fn step_is_product(a: Grid, step: Step) {
  require step.fits(a.height)
  claim a.after(step) == identity_grid(a.height).after(step).times(a)

  step_passes_through(identity_grid(a.height), a, step)
  identity_changes_nothing(a)
}

proof fn step_is_undone(a: Grid, step: Step) {
  require step.fits(a.height)
  claim a.after(step).after(step.undone()) == a

  equal_by_entries(a.after(step).after(step.undone()), a)
}

// The transposed step, made on a transpose, multiplies on the right instead.
proof fn step_on_columns(a: Grid, step: Step) {
  require step.fits(a.height)
  claim a.after(step.transposed()).transposed()
    == a.transposed().times(identity_grid(a.height).after(step))

  identity = identity_grid(a.height)
  equal_by_entries(identity.after(step.transposed()).transposed(), identity.after(step))
  step_is_product(a, step.transposed())
  transposing_reverses(identity.after(step.transposed()), a)
}

// A step on a's rows cancels the opposite step on the columns of what multiplies it.
internal proof fn steps_cancel(backward: Grid, a: Grid, step: Step) {
  require backward.is_sized(a.height, a.height) and step.fits(a.height)
  claim backward.after(step.undone().transposed()).transposed().times(a.after(step))
    == backward.transposed().times(a)

  step_on_columns(backward, step.undone())
  regroups(backward.transposed(), identity_grid(a.height).after(step.undone()), a.after(step))
  step_is_product(a.after(step), step.undone())
  step_is_undone(a, step)
}

internal proof fn steps_keep_inverses(forward: Grid, backward: Grid, step: Step) {
  require are_inverses(forward, backward.transposed()) and step.fits(forward.height)
  claim are_inverses(forward.after(step), backward.after(step.undone().transposed()).transposed())

  identity = identity_grid(forward.height)
  undoing = identity.after(step.undone())
  steps_cancel(backward, forward, step)
  step_on_columns(backward, step.undone())
  step_passes_through(forward, backward.transposed().times(undoing), step)
  regroups(forward, backward.transposed(), undoing)
  identity_changes_nothing(undoing)
  step_is_undone(identity, step.undone())
}

pub proof fn within_is_transitive(a: Grid, b: Grid, c: Grid) {
  claim if is_within(a, b) and is_within(b, c) { is_within(a, c) }

  prove every first: Grid {
    every second: Grid {
      if combines(first, b, a) and combines(second, c, b) { is_within(a, c) }
    }
  } by {
    regroups(first, second, c)
  }
}

pub proof fn same_lattice_is_transitive(a: Grid, b: Grid, c: Grid) {
  require have_same_lattice(a, b) and have_same_lattice(b, c)
  claim have_same_lattice(a, c)

  // Each is within the other.
  within_is_transitive(a, b, c)
  within_is_transitive(c, b, a)
}

// The part is the whole's rows from `start` on.
proof fn part_is_within(part: Grid, whole: Grid, start: Int) {
  require start >= 0 and start + part.height <= whole.height and part.width == whole.width
  require every i in 0..part.height {
    every j in 0..part.width { part.at(i, j) == whole.at(start + i, j) }
  }

  claim is_within(part, whole)

  weights = identity_grid(whole.height).block(start, 0, part.height, whole.height)
  prove every i in 0..part.height {
    every j in 0..part.width { weights.times(whole).at(i, j) == part.at(i, j) }
  } by {
    only_term(weights, whole, i, j, whole.height, start + i)
  }
}

proof fn products_stack(upper: Grid, lower: Grid, c: Grid) {
  require upper.width == lower.width
  claim upper.stacked(lower).times(c) == upper.times(c).stacked(lower.times(c))

  both = upper.stacked(lower)
  (left, right) = (both.times(c), upper.times(c).stacked(lower.times(c)))
  prove every i in 0..both.height {
    every j in 0..c.width { left.at(i, j) == right.at(i, j) }
  } by {
    // Each row of the product comes from just one of the parts.
    if i < upper.height {
      same_terms(both, c, i, j, upper, c, i, j, both.width)
    } else {
      same_terms(both, c, i, j, lower, c, i - upper.height, j, both.width)
    }
  }
}

pub proof fn stacking_keeps_within(a: Grid, b: Grid, more: Grid) {
  require is_within(a, b) and more.width == b.width
  claim is_within(a.stacked(more), b.stacked(more))

  whole = b.stacked(more)
  part_is_within(b, whole, 0)
  part_is_within(more, whole, b.height)
  within_is_transitive(a, b, whole)
  prove every upper: Grid {
    every lower: Grid {
      if combines(upper, whole, a) and combines(lower, whole, more) {
        is_within(a.stacked(more), whole)
      }
    }
  } by {
    products_stack(upper, lower, whole)
  }
}
