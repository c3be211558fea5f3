// Sparse matrices of any size, which tests/sparse.tests checks and the scripts time.
import lattice { Integer, Matrix }

// The boundary matrix of a polygon's edges, in order.
pub fn circle(size: Size) -> Matrix {
  var matrix = Matrix.zero(size, size)
  for i in 0..size {
    matrix.set(i, i, Integer(-1))
    matrix.set(i, (i + 1) % size, Integer(1))
  }

  matrix
}

// The Laplacian of a square grid that wraps around. Its side is at least 3.
pub fn laplacian(side: Size) -> Matrix {
  var matrix = Matrix.zero(side * side, side * side)
  for cell in 0..side * side {
    (i, j) = (cell / side, cell % side)
    matrix.set(cell, cell, Integer(4))
    for step in [1, side - 1] {
      matrix.set(cell, side * ((i + step) % side) + j, Integer(-1))
      matrix.set(cell, side * i + (j + step) % side, Integer(-1))
    }
  }

  matrix
}

// The left sides of x - p[i] * t[i] = i, where p is the primes, and x is the first unknown.
pub fn congruences(count: Size) -> Matrix {
  var matrix = Matrix.zero(count, count + 1)
  for i, prime in primes(count) {
    matrix.set(i, 0, Integer(1))
    matrix.set(i, i + 1, Integer(-prime))
  }

  matrix
}

// Their right sides.
pub fn remainders(count: Size) -> List<Integer> { List.filled_by(count, i => Integer(i)) }

pub fn primes(count: Size) -> List<Int> {
  var found = List<Int>(), n = 2
  while found.size < count {
    if found.all(prime => n % prime != 0) { found.push(n) }
    n += 1
  }

  found
}

pub fn with_first_column_last(a: Matrix) -> Matrix {
  Matrix.of_integers(a.rows.map(row => row[1..] + row[..1]))
}
