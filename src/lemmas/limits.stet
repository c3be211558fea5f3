// A row's value is linear in the row.

part of limits

pub proof fn values_combine(sum: [Integer], p: Int, a: [Integer], q: Int, b: [Integer], x: Grid) {
  require a.size == sum.size and b.size == sum.size
  require every j in 0..sum.size { sum[j].value() == p * a[j].value() + q * b[j].value() }
  claim value_at(sum, x) == p * value_at(a, x) + q * value_at(b, x)

  terms_combine(as_row(sum), p, as_row(a), q, as_row(b), x.transposed(), sum.size)
}

proof fn terms_combine(sum: Grid, p: Int, a: Grid, q: Int, b: Grid, column: Grid, n: Int) {
  require every j in 0..n { sum.at(0, j) == p * a.at(0, j) + q * b.at(0, j) }
  claim terms(sum, column, 0, 0, n) == p * terms(a, column, 0, 0, n) + q * terms(b, column, 0, 0, n)

  if n > 0 { terms_combine(sum, p, a, q, b, column, n - 1) }
}

pub proof fn equation_holds(system: System, i: Int, x: Grid) {
  require 0 <= i < system.equations.rows.size and system.admits(x)
  claim value_at(system.equations.rows[i], x) == system.right_side[i].value()

  (a, row) = (system.equations.grid(), as_row(system.equations.rows[i]))
  grid.same_terms(row, x.transposed(), 0, 0, x, a.transposed(), 0, i, a.width)
}

pub proof fn rows_solve(system: System, x: Grid) {
  spec a = system.equations.grid()

  require x.is_sized(1, a.width)
  require every i, row in system.equations.rows { value_at(row, x) == system.right_side[i].value() }

  claim solves(a, x, as_row(system.right_side))

  prove every i, row in system.equations.rows {
    x.times(a.transposed()).at(0, i) == value_at(row, x)
  }
}
