// Sparse matrices of any size, which tests/sparse.tests checks and test/sparse.stet times.
import lattice { Integer, Matrix }

// The boundary matrix of a polygon's edges, in order.
pub fn circle(size: Size) -> Matrix {
  var matrix = Matrix.zero(size, size)
  for i in 0..size {
    matrix.set(i, i, Integer(-1))
    matrix.set(i, (i + 1) % size, Integer(1))
  }

  matrix
}
