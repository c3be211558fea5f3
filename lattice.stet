// Exact answers about whole-number combinations of vectors. A matrix's rows are its vectors, and
// its lattice is all of their whole-number combinations.
//
// Every result carries the transformations that led to it, and their inverses, so that it can be
// checked by multiplication alone.

pub module

must not panic
must terminate
must be proved

import ./src/elimination
import ./src/evidence
import ./src/goals
import ./src/grid
import ./src/hermite
import ./src/hermite_rule
import ./src/integer
import ./src/limits
import ./src/lll
import ./src/lll_rule
import ./src/matrix
import ./src/obstruction
import ./src/questions
import ./src/smith
import ./src/solutions
import ./src/system_rule
import ./src/systems

pub type Integer = integer.Integer
pub type Division = integer.Division
pub type Matrix = matrix.Matrix
pub type SizeMismatch = matrix.SizeMismatch
pub type Transform = elimination.Transform
pub type Hermite = hermite.Hermite
pub type Smith = smith.Smith
pub type Answer = systems.Answer
pub type Solutions = solutions.Solutions
pub type InvalidPosition = solutions.InvalidPosition
pub type Obstruction = obstruction.Obstruction
pub type Limit = limits.Limit
pub type System = limits.System
pub type Evidence = evidence.Evidence
pub type Line = evidence.Line
pub type Term = evidence.Term
pub type Fact = evidence.Fact
pub type Inequality = evidence.Inequality
pub type Goal = goals.Goal
pub type Optimum = goals.Optimum
pub type Endless = goals.Endless
pub type Feasibility = questions.Feasibility
pub type Extreme = questions.Extreme
pub type ReducedBasis = lll.ReducedBasis
pub type Delta = lll.Delta
pub type DependentRow = lll.DependentRow

// Matrices and fractions, as the claims see them.
pub type Grid = grid.Grid
pub type Fraction = lll_rule.Fraction

// Makes a vector from ordinary numbers.
pub fn vector(entries: [Int]) -> List<Integer> {
  claim result.size == entries.size and every i, n in entries { result[i].value() == n }

  matrix.vector(entries)
}

// Returns the Hermite normal form of any matrix: transform.matrix * a = form.
pub fn hermite_form(a: Matrix) -> Hermite {
  claim result.transform.turns(a.grid(), result.form.grid())

  Hermite.of(a)
}

// Whether the rows of two matrices generate the same lattice. They may have different numbers of
// rows, but it fails unless they have the same number of columns.
pub fn same_lattice(a: Matrix, b: Matrix) -> Bool fails SizeMismatch {
  claim succeeds == (a.column_count == b.column_count)
  claim if fails SizeMismatch { expected, found } {
    expected == a.column_count and found == b.column_count
  }

  claim if succeeds { result == grid.have_same_lattice(a.grid(), b.grid()) }
  claim before matrix.Matrix.identity(size) { size <= 2 * a.column_count + 1 }

  hermite.same_lattice(a, b)
}

// A caller can also compare the Hermite forms themselves, without their zero rows.
pub proof fn forms_agree_for_same_lattice(a: Matrix, b: Matrix) {
  spec (h, k) = (hermite_form(a), hermite_form(b))

  claim (h.basis() == k.basis()) == grid.have_same_lattice(a.grid(), b.grid())

  hermite_rule.forms_decide(
    a.grid(),
    h.form.grid(),
    h.pivot_columns,
    b.grid(),
    k.form.grid(),
    k.pivot_columns,
  )
  matrix.equal_by_grid(h.basis(), k.basis())
}

// Returns the Smith normal form of any matrix: left.matrix * a * right.matrix = form.
pub fn smith_form(a: Matrix) -> Smith {
  claim result.comes_from(a.grid())

  Smith.of(a)
}

// Finds all whole-number solutions of a * x = b, or evidence that there are none. Each row of a is
// an equation, and it fails unless b has an entry for each.
pub fn solve(a: Matrix, b: [Integer]) -> Answer fails SizeMismatch {
  claim succeeds == (b.size == a.rows.size)
  claim if fails SizeMismatch { expected, found } { expected == a.rows.size and found == b.size }
  claim if succeeds { result.is_right_for(a.grid(), matrix.as_row(b)) }

  systems.solve(a, b)
}

// A cut-down set has a vector exactly when some solution of the system has those values for the
// kept unknowns.
pub proof fn keep_gives_values_that_occur(
  a: Matrix,
  b: [Integer],
  positions: [Int],
  values: [Integer],
) {
  require values.size == positions.size
  claim if solve(a, b) returns :solvable(all) and all.keep(positions) returns kept {
    (kept.coefficients_of(values) is not none) == (any x: Grid {
      system_rule.solves(a.grid(), x, matrix.as_row(b))
        and x.columns(positions) == matrix.as_row(values)
    })
  }
}

// The steps that a question about a system with limits may take, unless it's given another number.
pub const default_effort = 100_000_000

// Finds one whole-number solution that's within the system's limits, or evidence that there's none.
// It's undecided if that takes more steps than `effort`. With no limits, it takes none.
pub fn solve_within(system: System, effort: Int = default_effort) -> Feasibility {
  claim if result is :solvable(x) { system.admits(matrix.as_row(x)) }
  claim if system.limits.is_empty() { result is not :undecided }
  claim if result is :unsolvable(why) { why.rules_out(system) and system.has_no_solution() }
  claim if systems.solve(system.equations, system.right_side) returns :unsolvable(why) {
    result is :unsolvable(evidence) and evidence.is_taken_from(why)
  }

  questions.solve_within(system, effort)
}

// Finds the least or the greatest value of a row over those solutions. It fails unless the row has
// a coefficient for each unknown.
pub fn optimize(system: System, goal: Goal, effort: Int = default_effort) -> Extreme
    fails SizeMismatch {
  claim succeeds == (goal.row().size == system.equations.column_count)
  claim if fails SizeMismatch { expected, found } {
    expected == system.equations.column_count and found == goal.row().size
  }

  claim if succeeds and result is :optimum(best) {
    best.settles(system, goal) and best.is_right_for(system, goal)
  }

  claim if succeeds and result is :endless(way) {
    way.settles(system, goal) and way.is_right_for(system, goal)
  }

  claim if succeeds and result is :unsolvable(why) {
    why.rules_out(system) and system.has_no_solution()
  }

  claim if succeeds
      and systems.solve(system.equations, system.right_side) returns :unsolvable(why) {
    result is :unsolvable(evidence) and evidence.is_taken_from(why)
  }

  questions.optimize(system, goal, effort)
}

// Returns an LLL-reduced basis of the same lattice: transform.matrix * a = basis. Its vectors are
// fairly short, but may not include the shortest. It fails unless the rows of a are independent.
pub fn lll_reduce(
  a: Matrix,
  delta: Delta = Delta { numerator: 99, denominator: 100 },
) -> ReducedBasis fails DependentRow {
  claim succeeds == lll_rule.are_independent(a.grid(), a.rows.size)
  claim if fails DependentRow { row } { lll_rule.is_first_dependent(a.grid(), row) }
  claim if fails {
    elimination.Elimination.subtract never called and elimination.Elimination.swap never called
  }

  claim if succeeds { result.transform.turns(a.grid(), result.basis.grid()) }
  claim if succeeds {
    lll_rule.is_lll_reduced(result.basis.grid(), delta.fraction())
  }

  ReducedBasis.of(a, delta)
}
