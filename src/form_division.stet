// Divides a vector by a Hermite form, whose pivots settle the rows' weights one at a time.

import ./grid { Grid, combines, equal_by_entries, terms }
import ./hermite { Hermite }
import ./hermite_rule { is_zero_before }
import ./integer { Integer }
import ./matrix { add_multiple, as_row }

// Returns a y, and the rest b - y * form, which is as small as it can be in each pivot's column.
pub fn divide_by_form(b: [Integer], hermite: Hermite) -> (List<Integer>, List<Integer>) {
  spec form = hermite.form.grid()

  proved require b.size == form.width
  claim result.0.size == form.height and result.1.size == b.size
  claim every j in 0..b.size {
    result.1[j].value() == b[j].value() - as_row(result.0).times(form).at(0, j)
  }

  claim every k, column in hermite.pivot_columns {
    0 <= result.1[column].value() < form.at(k, column)
  }

  var y = List.filled(hermite.form.rows.size, Integer(0)), rest = copy b
  for row, column in hermite.pivot_columns {
    invariant every j in 0..b.size {
      rest[j].value() == b[j].value() - terms(as_row(y), form, 0, j, row)
    }

    invariant every k in 0..row {
      0 <= rest[hermite.pivot_columns[k]].value() < form.at(k, hermite.pivot_columns[k])
    }

    spec before = as_row(y)
    y[row] = rest[column].divide(hermite.form.rows[row][column]).quotient
    prove every j in 0..b.size {
      terms(as_row(y), form, 0, j, row) == terms(before, form, 0, j, row)
    } by {
      grid.same_terms(as_row(y), form, 0, j, before, form, 0, j, row)
    }

    add_multiple(edit rest, y[row].negated(), hermite.form.rows[row])
  }

  prove every j in 0..b.size {
    terms(as_row(y), form, 0, j, y.size) == terms(as_row(y), form, 0, j, hermite.pivot_columns.size)
  } by {
    grid.zero_terms(as_row(y), form, 0, j, hermite.pivot_columns.size, y.size)
  }

  (y, rest)
}

// Returns the combination of the form's basis that gives b, if there is one.
pub fn coefficients_in_basis(b: [Integer], hermite: Hermite) -> List<Integer>? {
  spec form = hermite.form.grid()
  spec pivots = hermite.pivot_columns
  spec basis = form.top(pivots.size)

  proved require b.size == form.width
  claim if result is some(found) { combines(as_row(found), basis, as_row(b)) }
  claim every weights: Grid {
    if combines(weights, basis, as_row(b)) { result is some(found) and as_row(found) == weights }
  }

  (y, rest) = divide_by_form(b, hermite)
  proof zero_rows_need_no_weights(as_row(y), as_row(y[..pivots.size]), form, pivots)
  prove if is_zero_before(as_row(rest), 0, b.size) { as_row(y).times(form) == as_row(b) }

  prove every weights: Grid {
    if combines(weights, basis, as_row(b)) {
      is_zero_before(as_row(rest), 0, b.size) and as_row(y[..pivots.size]) == weights
    }
  } by {
    division_finds_weights(weights, as_row(y), as_row(rest), form, pivots)
    equal_by_entries(as_row(y[..pivots.size]), weights)
  }

  if rest.all(entry => entry.is_zero()) { copy y[..hermite.rank()] } else { none }
}

// The weights are y without its entries for the form's rows of zeros.
proof fn zero_rows_need_no_weights(y: Grid, weights: Grid, form: Grid, pivots: [Size]) {
  spec basis = form.top(pivots.size)

  require hermite_rule.is_hermite_form(form, pivots)
  require y.is_sized(1, form.height) and weights.is_sized(1, pivots.size)
  require every k in 0..pivots.size { y.at(0, k) == weights.at(0, k) }

  claim y.times(form) == weights.times(basis)

  prove every j in 0..form.width { y.times(form).at(0, j) == weights.times(basis).at(0, j) } by {
    grid.zero_terms(y, form, 0, j, pivots.size, form.height)
    grid.same_terms(y, form, 0, j, weights, basis, 0, j, pivots.size)
  }
}

// At the first weight that y got wrong, the rest would be a nonzero multiple of the pivot.
proof fn division_finds_weights(weights: Grid, y: Grid, rest: Grid, form: Grid, pivots: [Size]) {
  spec b = weights.times(form.top(pivots.size))

  require hermite_rule.is_hermite_form(form, pivots)
  require y.is_sized(1, form.height) and weights.is_sized(1, pivots.size)
  require every j in 0..form.width { rest.at(0, j) == b.at(0, j) - y.times(form).at(0, j) }
  require every k, column in pivots { 0 <= rest.at(0, column) < form.at(k, column) }

  claim is_zero_before(rest, 0, form.width)
  claim every k in 0..pivots.size { y.at(0, k) == weights.at(0, k) }

  padded = weights.block(0, 0, 1, form.height)
  error = padded.minus(y)
  zero_rows_need_no_weights(padded, weights, form, pivots)
  grid.distributes(padded, y, form)

  // The rest is itself a combination of the form's rows.
  prove every j in 0..form.width { rest.at(0, j) == error.times(form).at(0, j) }
  hermite_rule.combination_starts(error, 0, form, pivots)
}
