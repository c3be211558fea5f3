// Evidence that a system with limits has no solution, and its check. Anyone may build evidence, so
// the check takes nothing about it on trust.

part lemmas/evidence

import ./grid { Grid }
import ./integer { Integer }
import ./limits { System, value_at }
import ./matrix { add_multiple, as_row, opposite_of }
import ./obstruction { Obstruction, weights_rule_out }
import ./system_rule { is_obstruction }

// `obstruction` has the weights and the modulus of an Obstruction, for the equations alone.
pub type Evidence = obstruction(List<Integer>, Integer) | argument(List<Line>)

// An argument goes through cases, and keeps a list of assumptions, which starts empty.
//
// `assume` adds one. `contradiction` has terms that add up to "0 >= a positive number", so no
// solution meets all of the assumptions. Those at the end that were already reversed are then
// dropped, and the last that's left is reversed. The argument has to end just when none is left.
pub type Line = assume(Inequality) | contradiction(List<Term>)

// Only an equation's weight may be negative.
pub data Term { weight: Integer, fact: Fact }

// An equation, one end of a limit, or an assumption, by its position in its list.
pub type Fact = equation(Int) | lowest(Int) | highest(Int) | assumption(Int)

// coefficients * x >= lowest.
pub data Inequality { coefficients: List<Integer>, lowest: Integer }

type Assumption { inequality: Inequality, is_reversed: Bool }

pub spec fn Inequality.admits(self, x: Grid) -> Bool {
  value_at(@coefficients, x) >= @lowest.value()
}

pub spec fn Evidence.is_taken_from(self, obstruction: Obstruction) -> Bool {
  self is :obstruction(weights, modulus)
    and weights == obstruction.weights
    and modulus == obstruction.modulus
}

// Whether the evidence shows that the system has no solution.
pub fn Evidence.rules_out(self, system: System) -> Bool {
  claim if result { system.has_no_solution() }
  claim if self is :obstruction(weights, modulus) {
    result == is_obstruction(
      as_row(weights),
      modulus.value(),
      system.equations.grid(),
      as_row(system.right_side),
    )
  }

  match self {
    :obstruction(weights, modulus) =>
      weights_rule_out(weights, modulus, system.equations, system.right_side)
    :argument(lines) => is_refutation(lines, system)
  }
}

fn is_refutation(lines: [Line], system: System) -> Bool {
  claim if result { system.has_no_solution() }

  var assumptions = List<Assumption>()
  for i, line in lines {
    // A case is only left behind once it's ruled out.
    invariant are_in_order(assumptions, system)

    match line {
      :assume(inequality) => {
        if inequality.coefficients.size != system.unknown_count() { return false }
        assumptions.push(Assumption { inequality, is_reversed: false })
      }
      :contradiction(terms) => {
        if not is_contradiction(terms, system, assumptions) { return false }
        if not move_to_next_case(edit assumptions, system) { return i == lines.size - 1 }
      }
    }
  }

  false
}

// Returns false if there's no case left.
fn move_to_next_case(edit assumptions: List<Assumption>, _system: System) -> Bool {
  proved require are_in_order(assumptions, _system) and leave_no_solution(assumptions, _system)
  claim if result { are_in_order(assumptions, _system) } else { _system.has_no_solution() }

  while assumptions.pop() is some(last) {
    if not last.is_reversed {
      assumptions.push(Assumption { inequality: last.inequality.reversed(), is_reversed: true })
      return true
    }
  }

  false
}

fn is_contradiction(terms: [Term], system: System, assumptions: [Assumption]) -> Bool {
  proved require are_in_order(assumptions, system)
  claim if result { leave_no_solution(assumptions, system) }

  var sum = Inequality {
    coefficients: List.filled(system.unknown_count(), Integer(0)),
    lowest: Integer(0),
  }

  for term in terms {
    invariant every x: Grid {
      if system.admits(x) and all_admit(assumptions, assumptions.size, x) { sum.admits(x) }
    }

    if term.weight.sign() < 0 and term.fact is not :equation(_) { return false }
    inequality = term.fact.stated_by(system, assumptions) else return false
    sum.add(term.weight, inequality)
  }

  sum.lowest.sign() > 0 and sum.coefficients.all(coefficient => coefficient.is_zero())
}

// Returns none if there's no such fact. Both sides of an equation's inequality are equal.
fn Fact.stated_by(self, system: System, assumptions: [Assumption]) -> Inequality? {
  proved require are_in_order(assumptions, system)
  claim if result is some(inequality) {
    inequality.coefficients.size == system.equations.column_count and every x: Grid {
      if system.admits(x) and all_admit(assumptions, assumptions.size, x) {
        inequality.admits(x)
          and (self is not :equation(_)
            or value_at(inequality.coefficients, x) == inequality.lowest.value())
      }
    }
  }

  match self {
    :equation(i) => {
      coefficients = try system.equations.rows.get(i)
      Inequality { coefficients, lowest: system.right_side[i] }
    }
    :lowest(i) => {
      limit = try system.limits.get(i)
      Inequality { coefficients: limit.coefficients, lowest: try limit.lowest }
    }
    :highest(i) => {
      limit = try system.limits.get(i)
      at_most(limit.coefficients, try limit.highest)
    }
    :assumption(i) => (try assumptions.get(i)).inequality
  }
}

// Returns coefficients * x <= highest, by negating both sides.
pub fn at_most(coefficients: [Integer], highest: Integer) -> Inequality {
  claim result.coefficients.size == coefficients.size
  claim every x: Grid {
    result.admits(x) == (value_at(coefficients, x) <= highest.value())
  }

  Inequality { coefficients: opposite_of(coefficients), lowest: highest.negated() }
}

// Returns the inequality that the whole numbers meet just when they don't meet this one.
internal fn Inequality.reversed(self) -> Inequality {
  claim result.coefficients.size == @coefficients.size
  claim every x: Grid { result.admits(x) != @admits(x) }

  at_most(@coefficients, @lowest.minus(Integer(1)))
}

fn Inequality.add(edit self, weight: Integer, other: Inequality) {
  proved require other.coefficients.size == @coefficients.size
  claim @coefficients.size == (old @coefficients).size
  claim every x: Grid {
    @slack(x) == (old self).slack(x) + weight.value() * other.slack(x)
  }

  add_multiple(edit @coefficients, weight, other.coefficients)
  @lowest.add_product(weight, other.lowest)
  prove every x: Grid {
    value_at(@coefficients, x)
      == value_at(old @coefficients, x) + weight.value() * value_at(other.coefficients, x)
  } by {
    limits.values_combine(
      @coefficients,
      1,
      old @coefficients,
      weight.value(),
      other.coefficients,
      x,
    )
  }
}
