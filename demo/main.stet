// Four questions that come down to whole-number combinations.
import lattice { Limit, Matrix, System, vector }

fn main() {
  // Can a write to x[4i + 6j] and a read of x[10k + offset] touch the same item?
  for offset in [2, 3] { print_collisions(offset) }

  // How many iterations may run at once, if one writes x[i + 100] and a later one reads x[j]?
  for last in [99, 199] { print_distance(last) }

  // A Klein bottle is one square whose sides a and b are glued as a + b - a + b.
  print_homology("Klein bottle", Matrix.of([[0, 2]]))

  // The last column has 1, the golden ratio and its square, times a million.
  print_relation(Matrix.of([[1, 0, 0, 1_000_000], [0, 1, 0, 1_618_034], [0, 0, 1, 2_618_034]]))
}

fn print_collisions(offset: Int) {
  equation = "4i + 6j - 10k = {offset}"
  match lattice.solve(Matrix.of([[4, 6, -10]]), vector([offset])) {
    :solvable(solutions) => {
      Console.print("{equation} at {solutions.particular}, plus any mix of {solutions.differences}")
    }
    :unsolvable(evidence) => {
      Console.print("{equation} never holds, as it fails modulo {evidence.modulus}")
    }
  }
}

fn print_distance(last: Int) {
  loops = [Limit.of([1, 0], 0, last), Limit.of([0, 1], 0, last), Limit.of([-1, 1], lowest: 1)]
  system = System(Matrix.of([[1, -1]]), vector([-100]), loops)
  verdict = match lattice.optimize(system, :least(vector([-1, 1]))) {
    :optimum(nearest) => "collide {nearest.value} iterations apart, as at {nearest.solution}"
    :unsolvable(_) => "never collide"
    :endless(_) | :undecided => "may collide"
  }

  Console.print("From 0 to {last}, x[i + 100] and x[j] {verdict}")
}

// Each row gives a face's boundary. The edges all have to be loops.
fn print_homology(name: Str, boundaries: Matrix) {
  smith = lattice.smith_form(boundaries)
  free = List.filled(boundaries.column_count - smith.rank(), Text("Z"))
  torsion = smith.invariant_factors.filter(n => n != lattice.Integer(1)).map(n => "Z/{n}")
  Console.print("The first homology group of the {name} is {(free + torsion).join(" + ")}")
}

// A short vector has a tiny last entry, so its other entries nearly cancel the three numbers.
fn print_relation(basis: Matrix) {
  short = lattice.lll_reduce(basis).basis.rows[0]
  Console.print("The golden ratio is a root of the polynomial with coefficients {short[..3]}")
}
