// Runs the largest sparse inputs that README.md lists, each with a limit on its processor time.
// Make it with `stet build`, since `stet run` doesn't optimize.
import lattice { Integer, Matrix }
import ../test_helpers/sparse_matrices {
  circle, congruences, laplacian, primes, remainders, with_first_column_last,
}
import ../test_helpers/timing { checked_factors, checked_hermite, run }

fn main() {
  try_circle()
  try_laplacian()
  try_congruences(200, 10s)
  try_congruences(400, 40s)
}

fn try_circle() {
  run("Hermite, a circle of 3,000 edges", 10s, () => {
    var expected = Matrix.zero(3000, 3000)
    for i in 0..2999 {
      expected.set(i, i, Integer(1))
      expected.set(i, 2999, Integer(-1))
    }

    checked_hermite(circle(3000)).form == expected
  })

  run("Smith, the same", 10s, () => checked_factors(circle(3000)) == List.filled(2999, Integer(1)))
}

fn try_laplacian() {
  run("Hermite, a 30 by 30 grid", 60s, () => checked_hermite(laplacian(30)).rank() == 899)
  run("Smith, the same", 60s, () => checked_factors(laplacian(30)).size == 899)
}

fn try_congruences(count: Size, limit: Duration) {
  var product = Integer(1)
  for prime in primes(count) { product = product.times(Integer(prime)) }
  for (a, x) in [
    (congruences(count), 0),
    (with_first_column_last(congruences(count)), Int(count)),
  ] {
    run("solve, {count} congruences, with x at {x}", limit, () => {
      :solvable(all) = lattice.solve(a, remainders(count)) else return false
      [step] = all.differences.rows else return false
      a.times_vector(all.particular) == remainders(count) and step[x].abs() == product
    })
  }
}
