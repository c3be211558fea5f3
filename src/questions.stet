// The questions that can be asked of a system with limits. The search only proposes an answer, and
// it's given only if it passes the check that a caller would make.

import ./effort { Effort, OutOfEffort }
import ./evidence { Evidence }
import ./goals { Endless, Goal, Optimum }
import ./groups { search_groups }
import ./integer { Integer }
import ./limits { System }
import ./matrix { SizeMismatch, as_row, dot }
import ./search { Findings }
import ./slice { Slice }
import ./systems

pub type Feasibility = solvable(List<Integer>) | unsolvable(Evidence) | undecided
pub type Extreme = optimum(Optimum) | endless(Endless) | unsolvable(Evidence) | undecided

pub fn solve_within(system: System, effort: Int) -> Feasibility {
  claim if result is :solvable(x) { system.admits(as_row(x)) }
  claim if system.limits.is_empty() { result is not :undecided }
  claim if result is :unsolvable(why) { why.rules_out(system) and system.has_no_solution() }
  claim if systems.solve(system.equations, system.right_side) returns :unsolvable(why) {
    result is :unsolvable(evidence) and evidence.is_taken_from(why)
  }

  findings = investigate(system, none, effort) else return :undecided
  if findings.solution is some(x) {
    return if system.is_solved_by(x) { :solvable(x) } else { :undecided }
  }

  if findings.why.rules_out(system) { :unsolvable(findings.why) } else { :undecided }
}

pub fn optimize(system: System, goal: Goal, effort: Int) -> Extreme fails SizeMismatch {
  claim succeeds == (goal.row().size == system.equations.column_count)
  claim if fails SizeMismatch { expected, found } {
    expected == system.equations.column_count and found == goal.row().size
  }

  claim if succeeds and result is :optimum(best) {
    best.settles(system, goal) and best.is_right_for(system, goal)
  }

  claim if succeeds and result is :endless(way) {
    way.settles(system, goal) and way.is_right_for(system, goal)
  }

  claim if succeeds and result is :unsolvable(why) {
    why.rules_out(system) and system.has_no_solution()
  }

  claim if succeeds
      and systems.solve(system.equations, system.right_side) returns :unsolvable(why) {
    result is :unsolvable(evidence) and evidence.is_taken_from(why)
  }

  if goal.row().size != system.unknown_count() {
    fail SizeMismatch { expected: system.unknown_count(), found: goal.row().size }
  }

  findings = investigate(system, goal, effort) else return :undecided
  evidence = findings.why
  solution = findings.solution else {
    return if evidence.rules_out(system) { :unsolvable(evidence) } else { :undecided }
  }

  if findings.step is some(step) {
    way = Endless { solution, step }
    return if way.settles(system, goal) { :endless(way) } else { :undecided }
  }

  best = Optimum { value: dot(goal.row(), solution), solution, evidence }
  if best.settles(system, goal) { :optimum(best) } else { :undecided }
}

// Solving the equations takes no effort. Returns none if the effort runs out after that.
fn investigate(system: System, goal: Goal?, steps: Int) -> Findings<Evidence>? {
  proved require if goal is some(wanted) { wanted.width() == system.equations.column_count }
  claim if result is some(findings) and findings.solution is some(x) {
    x.size == system.equations.column_count
  }

  claim if systems.solve(system.equations, system.right_side) returns :unsolvable(why) {
    result is some(findings)
      and findings.solution is none
      and findings.why.is_taken_from(why)
      and findings.why.rules_out(system)
  }

  claim if system.limits.is_empty() and goal is none {
    result is some(findings)
      and if findings.solution is some(x) {
        system.admits(as_row(x))
      } else {
        findings.why.rules_out(system)
      }
  }

  // A System's sizes match, so this doesn't fail.
  answer = systems.solve(system.equations, system.right_side) catch SizeMismatch { .. } {
    return none
  }

  match answer {
    :unsolvable(why) => Findings {
      solution: none,
      why: Evidence.obstruction(why.weights, why.modulus),
    }
    :solvable(solutions) if system.limits.is_empty() and goal is none => Findings {
      solution: solutions.particular,
      why: Evidence.argument([]),
    }
    :solvable(solutions) => {
      var effort = Effort(steps)
      slice = Slice.of(solutions)
      search_groups(system, solutions.particular, slice, goal, edit effort) catch OutOfEffort {} {
        none
      }
    }
  }
}
