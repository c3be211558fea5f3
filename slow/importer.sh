#!/bin/sh
# Adds the package to a new program that mustn't panic or loop forever, and proves that program.
# An importer proves our claims again, without proofs/found/, so this can fail when the gate passes.
set -eu
package=$(cd "$(dirname "$0")/.." && pwd)
program=$(mktemp -d)
trap 'rm -rf "$program"' EXIT
cd "$program"
stet new . tool empty --name importer > /dev/null
stet add "$package" local/lattice

cat > src/main.stet <<'END'
import local/lattice { Integer, Limit, Matrix, System }

must not panic
must terminate

fn main() {
  n = Integer.parse(Env.get("N") else "6") else return
  a = Matrix.of_integers([[n, n.gcd(Integer(4))], [Integer(2), n.times(n)]])
  Console.print("{lattice.same_lattice(a, lattice.hermite_form(a).basis())}")
  Console.print("{lattice.smith_form(a).invariant_factors} {lattice.lll_reduce(a).basis}")
  if lattice.solve(a, [n, n]) is :unsolvable(why) { Console.print("{why.weights}") }
  if lattice.solve(a, [n, n]) is :solvable(all) {
    Console.print("{all.keep([1, 0]).keep([1]).coefficients_of([n]) is none}")
  }

  system = System(a, [n, n], [Limit.of([1, 0], 0, 99)])
  if lattice.solve_within(system) is :unsolvable(why) { Console.print("{why.rules_out(system)}") }
  if lattice.optimize(system, :least([n, n])) is :optimum(best) { Console.print("{best.value}") }
}
END

stet prove --thorough
