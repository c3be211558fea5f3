// Whole-number solutions of a * x = b, where each row of a is an equation.
//
// If u * transposed(a) = h is a Hermite form, then substituting x = y * u turns the system into
// y * h = b. The pivots settle y's first entries one at a time, and the rest are free.

import ./form_division { divide_by_form }
import ./grid { Grid, equal_by_entries }
import ./hermite { Hermite }
import ./integer { Integer }
import ./matrix { Matrix, SizeMismatch, as_row }
import ./obstruction { Obstruction, rest_gives_obstruction }
import ./solutions { Solutions, solutions_are_complete }
import ./system_rule { has_no_solution, obstruction_leaves_no_solution, solves }

pub type Answer = solvable(Solutions) | unsolvable(Obstruction)

pub spec fn Answer.is_right_for(self, a: Grid, b: Grid) -> Bool {
  match self {
    :solvable(solutions) => solves(a, as_row(solutions.particular), b)
      and solutions.are_all_of(a, b)
      and solutions.comes_from_transform()
      and solutions.hermite.transform.turns(a.transposed(), solutions.hermite.form.grid())
    :unsolvable(obstruction) => has_no_solution(a, b)
      and obstruction.is_evidence_for(a, b)
      and obstruction.hermite.transform.turns(a.transposed(), obstruction.hermite.form.grid())
  }
}

pub fn solve(a: Matrix, b: [Integer]) -> Answer fails SizeMismatch {
  claim succeeds == (b.size == a.rows.size)
  claim if succeeds { result.is_right_for(a.grid(), as_row(b)) }

  if b.size != a.rows.size { fail SizeMismatch { expected: a.rows.size, found: b.size } }

  hermite = Hermite.of(a.transposed())
  (y, rest) = divide_by_form(b, hermite)
  if rest.find_where(entry => not entry.is_zero()) is some(equation) {
    obstruction = Obstruction.at(equation, hermite)
    proof rest_gives_obstruction(
      obstruction,
      a.grid(),
      as_row(b),
      as_row(y),
      as_row(rest),
      equation,
    )
    proof obstruction_leaves_no_solution(
      as_row(obstruction.weights),
      obstruction.modulus.value(),
      a.grid(),
      as_row(b),
    )
    return :unsolvable(obstruction)
  }

  particular = hermite.transform.matrix.combine_rows(y)
  proof equal_by_entries(as_row(y).times(hermite.form.grid()), as_row(b))
  proof grid.regroups(as_row(y), hermite.transform.matrix.grid(), a.grid().transposed())

  solutions = Solutions.from_transform(particular, hermite)
  proof solutions_are_complete(solutions, a.grid(), as_row(b))
  :solvable(solutions)
}
