// What the check of an argument knows as it goes.

part of evidence

// How far x is from breaking the inequality.
spec fn Inequality.slack(self, x: Grid) -> Int { value_at(@coefficients, x) - @lowest.value() }

spec fn all_admit(assumptions: [Assumption], count: Int, x: Grid) -> Bool {
  every k in 0..assumptions.size { k >= count or assumptions[k].inequality.admits(x) }
}

spec fn leave_no_solution(assumptions: [Assumption], system: System) -> Bool {
  every x: Grid {
    not (system.admits(x) and all_admit(assumptions, assumptions.size, x))
  }
}

// Each assumption has the right size, and one that was reversed follows from those before it.
spec fn are_in_order(assumptions: [Assumption], system: System) -> Bool {
  every k, assumption in assumptions {
    assumption.inequality.coefficients.size == system.equations.column_count and every x: Grid {
      if assumption.is_reversed and system.admits(x) and all_admit(assumptions, k, x) {
        assumption.inequality.admits(x)
      }
    }
  }
}
