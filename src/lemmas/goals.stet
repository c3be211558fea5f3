// Why a step that passes the check can be added forever.

part of goals

spec fn heads_for_no_end(step: Grid, limit: Limit) -> Bool {
  change = value_at(limit.coefficients, step)
  (change >= 0 or limit.lowest is none) and (change <= 0 or limit.highest is none)
}

proof fn terms_move(row: Grid, endless: Endless, count: Int, n: Int) {
  require n <= endless.solution.size == endless.step.size
  claim terms(row, endless.after(count).transposed(), 0, 0, n)
    == terms(row, as_row(endless.solution).transposed(), 0, 0, n)
      + count * terms(row, as_row(endless.step).transposed(), 0, 0, n)

  if n > 0 { terms_move(row, endless, count, n - 1) }
}

proof fn value_moves(row: [Integer], endless: Endless, count: Int) {
  require row.size == endless.solution.size == endless.step.size
  claim value_at(row, endless.after(count))
    == value_at(row, as_row(endless.solution)) + count * value_at(row, as_row(endless.step))

  terms_move(as_row(row), endless, count, row.size)
}

proof fn steps_never_end(endless: Endless, system: System, goal: Goal) {
  spec step = as_row(endless.step)

  require system.admits(as_row(endless.solution))
  require goal.row().size == endless.step.size == endless.solution.size
  require every row in system.equations.rows { value_at(row, step) == 0 }
  require every limit in system.limits { heads_for_no_end(step, limit) }
  require value_at(goal.row(), step).sign() == if goal is :least(_) { -1 } else { 1 }

  claim endless.is_right_for(system, goal)

  prove every count: Whole {
    if count.value >= 0 { system.admits(endless.after(count.value)) }
  } by {
    x = endless.after(count.value)
    prove every i, row in system.equations.rows {
      value_at(row, x) == system.right_side[i].value()
    } by {
      value_moves(row, endless, count.value)
      limits.equation_holds(system, i, as_row(endless.solution))
    }

    limits.rows_solve(system, x)
    prove every limit in system.limits { limit.admits(x) } by {
      value_moves(limit.coefficients, endless, count.value)
    }
  }

  prove every count: Whole {
    goal.prefers(endless.after(count.value + 1), endless.after(count.value))
  } by {
    value_moves(goal.row(), endless, count.value)
    value_moves(goal.row(), endless, count.value + 1)
  }
}
