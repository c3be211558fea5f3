// The questions that can be asked of a system with limits. The search only proposes an answer, and
// it's given only if it passes the check that a caller would make.

import ./effort { Effort, OutOfEffort }
import ./evidence { Evidence }
import ./integer { Integer }
import ./limits { System }
import ./matrix { as_row }
import ./search { Findings, search }
import ./systems

pub type Feasibility = solvable(List<Integer>) | unsolvable(Evidence) | undecided

pub fn solve_within(system: System, effort: Int) -> Feasibility {
  claim if result is :solvable(x) { system.admits(as_row(x)) }
  claim if result is :unsolvable(why) { why.rules_out(system) and system.has_no_solution() }
  claim if obstruction_to(system) is some(why) { result == :unsolvable(why) }

  findings = investigate(system, effort) else return :undecided
  if findings.solution is some(x) {
    return if system.is_solved_by(x) { :solvable(x) } else { :undecided }
  }

  if findings.evidence.rules_out(system) { :unsolvable(findings.evidence) } else { :undecided }
}

// What `solve` says of the equations alone, if they have no solution.
pub spec fn obstruction_to(system: System) -> Evidence? {
  :unsolvable(why) = system.solve_equations() else return none
  :obstruction(why.weights, why.modulus)
}

// Solving the equations takes no effort. Returns none if the effort runs out after that.
fn investigate(system: System, steps: Int) -> Findings? {
  claim if obstruction_to(system) is some(why) {
    result is some(findings)
      and findings.solution is none
      and findings.evidence == why
      and why.rules_out(system)
  }

  match system.solve_equations() {
    :unsolvable(why) => Findings {
      solution: none,
      evidence: :obstruction(why.weights, why.modulus),
    }
    :solvable(solutions) => {
      var effort = Effort(steps)
      search(system, solutions, edit effort) catch OutOfEffort {} { none }
    }
  }
}
