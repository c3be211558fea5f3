// What the volumes say about a basis.

part of lll_rule

// Row i of this, times the basis, is orthogonalized row i times volume(g, i).
spec fn orthogonalizer(g: Grid) -> Grid {
  opaque

  claim result.is_sized(g.height, g.height)
  claim every i in 0..g.height {
    every j in 0..g.height { result.at(i, j) == clearing_weights(g, i).at(i, j) }
  }

  rows = range_list(0, g.height)
    .map(i => range_list(0, g.height).map(j => clearing_weights(g, i).at(i, j)))
  Grid.of(rows, g.height)
}

proof fn row_is_orthogonalized(basis: Grid, i: Int) {
  spec g = basis.dot_products()
  spec parts = orthogonalizer(g).times(basis)

  require 0 <= i < basis.height

  claim every j in 0..basis.height {
    parts.times(basis.transposed()).at(i, j) == cleared(g, i).at(i, j)
  }

  claim parts.dot_products().at(i, i) == volume(g, i) * volume(g, i + 1)

  weights = orthogonalizer(g)
  grid.regroups(weights, basis, basis.transposed())
  prove every j in 0..basis.height { weights.times(g).at(i, j) == cleared(g, i).at(i, j) } by {
    grid.same_terms(weights, g, i, j, clearing_weights(g, i), g, i, j, g.height)
  }

  minors.columns_are_cleared(g, i)
  grid.transposing_reverses(weights, basis)
  grid.regroups(parts, basis.transposed(), weights.transposed())
  grid.only_term(weights.times(g), weights.transposed(), i, i, g.height, i)
}

proof fn squares_add_up(a: Grid, i: Int, n: Int) {
  spec sum = grid.terms(a, a.transposed(), i, i, n)

  require 0 <= i < a.height and n <= a.width

  claim sum >= 0 and (sum > 0 or every j in 0..n { a.at(i, j) == 0 })

  if n > 0 { squares_add_up(a, i, n - 1) }
}

pub proof fn volumes_are_not_negative(basis: Grid, row: Int) {
  require has_volumes(basis.dot_products(), row) and row < basis.height
  claim volume(basis.dot_products(), row + 1) >= 0

  row_is_orthogonalized(basis, row)

  // Times the volume before it, it's a sum of squares.
  squares_add_up(orthogonalizer(basis.dot_products()).times(basis), row, basis.width)
}

pub proof fn volumes_show_independence(basis: Grid, count: Int) {
  require has_volumes(basis.dot_products(), count)
  claim are_independent(basis, count)

  prove every weights: Grid { not is_relation(weights, basis, count) } by {
    grid.regroups(weights, basis, basis.transposed())
    prove every y in 0..count { weights.times(basis.dot_products()).at(0, y) == 0 } by {
      grid.zero_terms(weights.times(basis), basis.transposed(), 0, y, 0, basis.width)
    }

    minors.corner_is_independent(basis.dot_products(), count, weights)
  }
}

pub proof fn no_volume_shows_dependence(basis: Grid, row: Int) {
  spec g = basis.dot_products()

  require has_volumes(g, row) and row < basis.height and volume(g, row + 1) == 0

  claim is_first_dependent(basis, row) and not are_independent(basis, basis.height)

  volumes_show_independence(basis, row)
  row_is_orthogonalized(basis, row)
  squares_add_up(orthogonalizer(g).times(basis), row, basis.width)
  weights = orthogonalizer(g).block(row, 0, 1, g.height)
  prove every j in 0..basis.width { weights.times(basis).at(0, j) == 0 } by {
    grid.same_terms(weights, basis, 0, j, orthogonalizer(g), basis, row, j, g.height)
  }

  prove weights.at(0, row) != 0
  prove is_relation(weights, basis, row + 1) and is_relation(weights, basis, basis.height)
}

// The two conditions, in the whole numbers that the code keeps.
pub spec fn is_short(g: Grid, i: Int, j: Int) -> Bool {
  2 * absolute(coefficient(g, i, j)) <= volume(g, j + 1)
}

pub spec fn is_in_order(g: Grid, i: Int, delta: Fraction) -> Bool {
  opaque

  volume(g, i) * volume(g, i) * delta.top <= swapped_volume(g, i) * delta.bottom
}

pub spec fn starts_reduced(g: Grid, count: Int, delta: Fraction) -> Bool {
  (every i in 1..count { is_in_order(g, i, delta) }) and every i in 0..count {
    every j in 0..i { is_short(g, i, j) }
  }
}

// The first `count` rows have the same numbers in g and h.
pub spec fn start_alike(g: Grid, h: Grid, count: Int) -> Bool {
  (every k in 0..count + 1 { volume(g, k) == volume(h, k) }) and every i in 0..count {
    every j in 0..i { coefficient(g, i, j) == coefficient(h, i, j) }
  }
}

pub proof fn start_stays_reduced(g: Grid, h: Grid, count: Int, delta: Fraction) {
  require starts_reduced(g, count, delta) and start_alike(g, h, count)
  claim starts_reduced(h, count, delta)
}

spec fn Fraction.stands_for(self, top: Int, bottom: Int) -> Bool {
  @bottom > 0 and bottom > 0 and @top * bottom == top * @bottom
}

proof fn fraction_cancels(f: Fraction, factor: Int, p: Int, q: Int) {
  require factor > 0 and q > 0 and f.stands_for(factor * p, factor * q)
  claim f.stands_for(p, q)
}

proof fn fractions_combine(f: Fraction, p: Int, q: Int, g: Fraction, u: Int, v: Int) {
  require f.stands_for(p, q) and g.stands_for(u, v)
  claim f.times(g).stands_for(p * u, q * v) and f.plus(g).stands_for(p * v + u * q, q * v)
}

proof fn fractions_compare(f: Fraction, p: Int, q: Int, g: Fraction, u: Int, v: Int) {
  require f.stands_for(p, q) and g.stands_for(u, v)
  claim f.is_at_most(g) == (p * v <= u * q)
}

proof fn numbers_give_fractions(basis: Grid, i: Int, j: Int) {
  spec g = basis.dot_products()
  spec (scaled, next) = (coefficient(g, i, j), volume(g, j + 1))

  require has_volumes(g, g.height) and 0 <= j <= i < g.height

  claim squared_coefficient(orthogonalizer(g), basis, i, j).stands_for(scaled * scaled, next * next)
  claim squared_length(orthogonalizer(g), basis, j).stands_for(next, volume(g, j))

  row_is_orthogonalized(basis, j)
  gram.layers_are_symmetric(basis, j)
  mu = Fraction { top: volume(g, j) * scaled, bottom: volume(g, j) * next }
  prove squared_coefficient(orthogonalizer(g), basis, i, j) == mu.times(mu)
  fractions_combine(mu, scaled, next, mu, scaled, next)
}

// Lovász's condition, for three volumes in a row and the scaled coefficient between their rows.
proof fn lovasz_scales(
  previous: Fraction,
  current: Fraction,
  mu_squared: Fraction,
  delta: Fraction,
  a: Int,
  b: Int,
  c: Int,
  between: Int,
) {
  require previous.stands_for(b, a)
    and current.stands_for(c, b)
    and mu_squared.stands_for(between * between, b * b)
  require delta.bottom > 0 and b * b * delta.top <= (a * c + between * between) * delta.bottom
  claim delta.times(previous).is_at_most(current.plus(mu_squared.times(previous)))

  (along, sum) = (mu_squared.times(previous), a * c + between * between)
  fractions_compare(
    delta.times(previous),
    delta.top * b,
    delta.bottom * a,
    current.plus(along),
    sum,
    a * b,
  )
}

proof fn row_meets_lovasz(basis: Grid, i: Int, delta: Fraction) {
  spec g = basis.dot_products()

  require has_volumes(g, g.height)
    and 0 < i < g.height
    and delta.bottom > 0
    and is_in_order(g, i, delta)

  claim meets_lovasz(orthogonalizer(g), basis, i, delta)

  weights = orthogonalizer(g)
  numbers_give_fractions(basis, i, i - 1)
  numbers_give_fractions(basis, i, i)
  lovasz_scales(
    squared_length(weights, basis, i - 1),
    squared_length(weights, basis, i),
    squared_coefficient(weights, basis, i, i - 1),
    delta,
    volume(g, i - 1),
    volume(g, i),
    volume(g, i + 1),
    coefficient(g, i, i - 1),
  )
}

proof fn coefficient_is_small(basis: Grid, i: Int, j: Int) {
  spec g = basis.dot_products()
  spec square = squared_coefficient(orthogonalizer(g), basis, i, j)

  require has_volumes(g, g.height) and 0 <= j < i < g.height and is_short(g, i, j)

  claim square.is_at_most(Fraction { top: 1, bottom: 4 })

  (scaled, next) = (coefficient(g, i, j), volume(g, j + 1))
  numbers_give_fractions(basis, i, j)
  mul_nonnegative(next - 2 * scaled, next + 2 * scaled)
}

pub proof fn numbers_show_reduction(basis: Grid, delta: Fraction) {
  spec g = basis.dot_products()

  require has_volumes(g, g.height) and starts_reduced(g, g.height, delta) and delta.bottom > 0

  claim is_lll_reduced(basis, delta)

  weights = orthogonalizer(g)
  prove every i in 0..g.height {
    every j in 0..i { weights.times(basis).times(basis.transposed()).at(i, j) == 0 }
  } by {
    row_is_orthogonalized(basis, i)
    minors.columns_are_cleared(g, i)
  }

  prove orthogonalizes(weights, basis)
  prove every i in 1..g.height { meets_lovasz(weights, basis, i, delta) } by {
    row_meets_lovasz(basis, i, delta)
  }

  prove every i in 0..g.height {
    every j in 0..i {
      squared_coefficient(weights, basis, i, j).is_at_most(Fraction { top: 1, bottom: 4 })
    }
  } by {
    coefficient_is_small(basis, i, j)
  }
}

spec fn has_short_start(g: Grid, delta: Fraction) -> Bool {
  (every i in 1..g.height { 2 * absolute(g.at(0, i)) <= g.at(0, 0) })
    and (g.height < 2 or delta.top * g.at(0, 0) <= delta.bottom * g.at(1, 1))
}

proof fn part_has_products(weights: Grid, basis: Grid, i: Int, j: Int) {
  spec parts = weights.times(basis)
  spec products = parts.times(basis.transposed())

  require orthogonalizes(weights, basis) and 0 <= i < basis.height and 0 <= j < basis.height

  claim products.at(i, j) == grid.terms(weights, basis.dot_products(), i, j, i + 1)
  claim parts.dot_products().at(i, i) == products.at(i, i) * weights.at(i, i)

  grid.regroups(weights, basis, basis.transposed())
  grid.transposing_reverses(weights, basis)
  grid.regroups(parts, basis.transposed(), weights.transposed())
  grid.only_term(products, weights.transposed(), i, i, basis.height, i)
}

proof fn first_fractions(weights: Grid, basis: Grid, i: Int) {
  spec g = basis.dot_products()
  spec square = squared_coefficient(weights, basis, i, 0)

  require orthogonalizes(weights, basis) and 0 <= i < basis.height and square.bottom > 0

  claim g.at(0, 0) > 0 and square.stands_for(g.at(0, i) * g.at(0, i), g.at(0, 0) * g.at(0, 0))
  claim squared_length(weights, basis, 0).stands_for(g.at(0, 0), 1)

  part_has_products(weights, basis, 0, 0)
  part_has_products(weights, basis, 0, i)
  squares_add_up(basis, 0, basis.width)
  scale = weights.at(0, 0) * weights.at(0, 0)
  mu = Fraction { top: scale * g.at(0, i), bottom: scale * g.at(0, 0) }
  fractions_combine(mu, g.at(0, i), g.at(0, 0), mu, g.at(0, i), g.at(0, 0))
}

proof fn second_length(weights: Grid, basis: Grid) {
  spec g = basis.dot_products()

  require orthogonalizes(weights, basis) and basis.height >= 2 and g.at(0, 0) > 0

  claim squared_length(weights, basis, 1)
    .stands_for(g.at(0, 0) * g.at(1, 1) - g.at(0, 1) * g.at(0, 1), g.at(0, 0))

  part_has_products(weights, basis, 1, 0)
  part_has_products(weights, basis, 1, 1)
  grid.same_terms(basis, basis.transposed(), 0, 1, basis, basis.transposed(), 1, 0, basis.width)
  (first, second) = (weights.at(1, 0), weights.at(1, 1))
  prove first * g.at(0, 0) + second * g.at(0, 1) == 0
  prove squared_length(weights, basis, 1).top == (first * g.at(0, 1) + second * g.at(1, 1)) * second
}

proof fn second_is_long(weights: Grid, basis: Grid, delta: Fraction) {
  spec g = basis.dot_products()

  require orthogonalizes(weights, basis)
    and basis.height >= 2
    and meets_lovasz(weights, basis, 1, delta)
  require squared_coefficient(weights, basis, 1, 0).bottom > 0

  claim delta.top * g.at(0, 0) <= delta.bottom * g.at(1, 1)

  first_fractions(weights, basis, 1)
  second_length(weights, basis)
  (a, square) = (g.at(0, 0), g.at(0, 1) * g.at(0, 1))
  (previous, current) = (squared_length(weights, basis, 0), squared_length(weights, basis, 1))
  along = squared_coefficient(weights, basis, 1, 0).times(previous)
  fractions_combine(squared_coefficient(weights, basis, 1, 0), square, a * a, previous, a, 1)
  fractions_combine(current, a * g.at(1, 1) - square, a, along, square, a)
  fraction_cancels(current.plus(along), a * a, g.at(1, 1), 1)
  prove delta.bottom > 0
  fractions_compare(
    delta.times(previous),
    delta.top * a,
    delta.bottom,
    current.plus(along),
    g.at(1, 1),
    1,
  )
}

proof fn conditions_give_short_start(weights: Grid, basis: Grid, delta: Fraction) {
  spec g = basis.dot_products()

  require orthogonalizes(weights, basis) and meets_conditions(weights, basis, delta)

  claim has_short_start(g, delta)

  prove every i in 1..basis.height { 2 * absolute(g.at(0, i)) <= g.at(0, 0) } by {
    square = squared_coefficient(weights, basis, i, 0)
    first_fractions(weights, basis, i)
    fractions_compare(
      square,
      g.at(0, i) * g.at(0, i),
      g.at(0, 0) * g.at(0, 0),
      Fraction { top: 1, bottom: 4 },
      1,
      4,
    )
  }

  if basis.height >= 2 { second_is_long(weights, basis, delta) }
}
