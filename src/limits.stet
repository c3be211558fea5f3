// Equations, with limits on the same unknowns.

part lemmas/limits

import ./grid { Grid, terms }
import ./integer { Integer }
import ./matrix { Matrix, SizeMismatch, as_row, dot, vector }
import ./system_rule { solves }

// lowest <= coefficients * x <= highest. An end that's none doesn't limit anything.
pub data Limit { coefficients: List<Integer>, lowest: Integer? = none, highest: Integer? = none }

// Makes a limit from ordinary numbers.
pub fn Limit.of(coefficients: [Int], lowest: Int? = none, highest: Int? = none) -> Limit {
  claim result.coefficients.size == coefficients.size
    and every i, n in coefficients { result.coefficients[i].value() == n }
  claim if result.lowest is some(n) { lowest == n.value() } else { lowest is none }
  claim if result.highest is some(n) { highest == n.value() } else { highest is none }

  Limit {
    coefficients: vector(coefficients),
    lowest: lowest.map(n => Integer(n)),
    highest: highest.map(n => Integer(n)),
  }
}

// equations * x = right_side, and x is within each limit. The unknowns are the matrix's columns.
pub type System {
  pub readonly equations: Matrix,
  pub readonly right_side: List<Integer>,
  pub readonly limits: List<Limit>,
}
  claim @right_side.size == @equations.rows.size
  claim every limit in @limits { limit.coefficients.size == @equations.column_count }

// The sum of each coefficient times its unknown.
pub spec fn value_at(coefficients: [Integer], x: Grid) -> Int {
  terms(as_row(coefficients), x.transposed(), 0, 0, coefficients.size)
}

pub spec fn Limit.admits(self, x: Grid) -> Bool {
  (if @lowest is some(lowest) { lowest.value() <= value_at(@coefficients, x) })
    and (if @highest is some(highest) { value_at(@coefficients, x) <= highest.value() })
}

pub spec fn System.admits(self, x: Grid) -> Bool {
  solves(@equations.grid(), x, as_row(@right_side)) and every limit in @limits { limit.admits(x) }
}

pub spec fn System.has_no_solution(self) -> Bool {
  every x: Grid { not @admits(x) }
}

// Fails unless b has an entry for each row of a, and each limit has one for each of its columns.
pub fn System.new(a: Matrix, b: [Integer], limits: [Limit]) -> System fails SizeMismatch {
  claim succeeds
    == (b.size == a.rows.size
      and every limit in limits { limit.coefficients.size == a.column_count })
  claim if succeeds {
    result.equations == a and result.right_side == b and result.limits == limits
  }

  claim if fails SizeMismatch { expected, found } {
    if b.size != a.rows.size {
      expected == a.rows.size and found == b.size
    } else {
      expected == a.column_count
        and found != expected
        and limits.any(limit => limit.coefficients.size == found)
    }
  }

  if b.size != a.rows.size { fail SizeMismatch { expected: a.rows.size, found: b.size } }
  for limit in limits {
    if limit.coefficients.size != a.column_count {
      fail SizeMismatch { expected: a.column_count, found: limit.coefficients.size }
    }
  }

  System { equations: a, right_side: b, limits }
}

internal fn System.with_limit(self, take limit: Limit) -> System {
  proved require limit.coefficients.size == @equations.column_count
  claim result.equations == @equations
  claim every x: Grid { result.admits(x) == (@admits(x) and (old limit).admits(x)) }

  System { ..self, limits: @limits + [limit] }
}

pub fn System.unknown_count(self) -> Size {
  claim result == @equations.column_count

  @equations.column_count
}

// Whether x meets every equation and limit. A vector of the wrong size doesn't.
pub fn System.is_solved_by(self, x: [Integer]) -> Bool {
  claim result == @admits(as_row(x))

  if x.size != @unknown_count() { return false }
  left_side = @equations.times_vector(x)
  proof matrix.equal_by_row(left_side, @right_side)
  left_side == @right_side and @limits.all(limit => limit.is_met_by(x))
}

fn Limit.is_met_by(self, x: [Integer]) -> Bool {
  proved require x.size == @coefficients.size
  claim result == @admits(as_row(x))

  value = dot(@coefficients, x)
  if @lowest is some(lowest) and value.compare(lowest) < 0 { return false }
  not (@highest is some(highest) and value.compare(highest) > 0)
}
