// The least or the greatest value of a row over a system's solutions, and the checks of such
// answers.

part lemmas/goals

import ./evidence { Evidence }
import ./grid { Grid, terms }
import ./integer { Integer, Whole }
import ./limits { Limit, System, value_at }
import ./matrix { as_row, dot }

pub type Goal = least(List<Integer>) | greatest(List<Integer>)

// The evidence rules out the system with one more limit after its own, which asks for a value
// that's better by at least 1.
pub data Optimum { value: Integer, solution: List<Integer>, evidence: Evidence }

// Adding the step to the solution any number of times gives solutions with ever better values.
pub data Endless { solution: List<Integer>, step: List<Integer> }

pub fn Goal.row(self) -> read List<Integer> {
  match self {
    :least(row) => row
    :greatest(row) => row
  }
}

pub spec fn Goal.width(self) -> Int {
  match self {
    :least(row) | :greatest(row) => row.size
  }
}

pub spec fn Goal.prefers(self, x: Grid, other: Grid) -> Bool {
  match self {
    :least(row) => value_at(row, x) < value_at(row, other)
    :greatest(row) => value_at(row, x) > value_at(row, other)
  }
}

// The solution reaches the value, and no solution beats it.
pub spec fn Optimum.is_right_for(self, system: System, goal: Goal) -> Bool {
  system.admits(as_row(@solution))
    and @value.value() == value_at(goal.row(), as_row(@solution))
    and every x: Grid {
      not (system.admits(x) and goal.prefers(x, as_row(@solution)))
    }
}

// solution + count * step.
pub spec fn Endless.after(self, count: Int) -> Grid {
  opaque

  claim result.is_sized(1, @solution.size)
  claim every j in 0..@solution.size {
    result.at(0, j) == as_row(@solution).at(0, j) + count * as_row(@step).at(0, j)
  }

  (start, step) = (as_row(@solution), as_row(@step))
  Grid.of(
    [range_list(0, start.width).map(j => start.at(0, j) + count * step.at(0, j))],
    start.width,
  )
}

pub spec fn Endless.is_right_for(self, system: System, goal: Goal) -> Bool {
  system.admits(as_row(@solution)) and @step.size == @solution.size and every count: Whole {
    if count.value >= 0 {
      system.admits(@after(count.value))
        and goal.prefers(@after(count.value + 1), @after(count.value))
    }
  }
}

// Whether this is the best value, by its solution and its evidence.
pub fn Optimum.settles(self, system: System, goal: Goal) -> Bool {
  claim if result { @is_right_for(system, goal) }

  if goal.row().size != system.unknown_count() or not system.is_solved_by(@solution) {
    return false
  }

  if dot(goal.row(), @solution) != @value { return false }
  @evidence.rules_out(system.with_limit(goal.limit_to_beat(@value)))
}

internal fn Goal.limit_to_beat(self, value: Integer) -> Limit {
  claim result.coefficients == @row()

  match self {
    :least(row) => Limit { coefficients: row, highest: value.minus(Integer(1)) }
    :greatest(row) => Limit { coefficients: row, lowest: value.plus(Integer(1)) }
  }
}

// Whether the solution is one, and the step improves on it and never leads out of the system.
pub fn Endless.settles(self, system: System, goal: Goal) -> Bool {
  claim if result { @is_right_for(system, goal) }

  if goal.row().size != system.unknown_count() or @step.size != system.unknown_count() {
    return false
  }

  if not system.is_solved_by(@solution) { return false }
  if not system.equations.rows.all(row => dot(row, @step).is_zero()) { return false }
  if not system.limits.all(limit => never_crosses(@step, limit)) { return false }
  if dot(goal.row(), @step).sign() != (if goal is :least(_) { -1 } else { 1 }) { return false }

  proof steps_never_end(self, system, goal)
  true
}

fn never_crosses(step: [Integer], limit: Limit) -> Bool {
  proved require step.size == limit.coefficients.size
  claim result == heads_for_no_end(as_row(step), limit)

  change = dot(limit.coefficients, step).sign()
  (change >= 0 or limit.lowest is none) and (change <= 0 or limit.highest is none)
}
