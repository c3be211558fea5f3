// Generated matrices, vectors and sets of solutions, and a check of their transformations.
import random
import ../src/elimination { Transform }
import ../src/integer { Integer }
import ../src/matrix { Matrix, add_multiple, opposite_of }
import ../src/solutions { Solutions }
import ../src/systems { solve }

pub type Dimension = Int where 0 <= it <= 6

// Sparse and tiny entries often give a low rank, and huge ones need several limbs.
pub type Entries = sparse | tiny | even | medium | huge

pub data Sample { row_count: Dimension, column_count: Dimension, entries: Entries, seed: u32 }

pub fn matrix_of(sample: Sample) -> Matrix {
  random_matrix(sample.row_count, sample.column_count, sample.entries, sample.seed)
}

pub fn random_matrix(row_count: Size, column_count: Size, entries: Entries, seed: u32) -> Matrix {
  var rng = random.new(seed)
  var matrix = Matrix.zero(row_count, column_count)
  for i in 0..row_count {
    for j in 0..column_count { matrix.set(i, j, draw(edit rng, entries)) }
  }

  matrix
}

// Returns other rows that generate the same lattice.
pub fn shuffled(matrix: Matrix, seed: u32) -> Matrix {
  if matrix.rows.is_empty() { return matrix }
  var rng = random.new(seed), rows = copy matrix.rows
  for _ in 0..4 * rows.size {
    (i, j) = (rng.below(rows.size), rng.below(rows.size))
    other = copy rows[j]
    if i == j {
      rows[i] = opposite_of(other)
    } else {
      add_multiple(edit rows[i], draw(edit rng, :even), other)
    }

    rows.swap(i, rng.below(rows.size))
  }

  Matrix.of_integers(rows)
}

fn draw(edit rng: random.Rng, entries: Entries) -> Integer {
  match entries {
    :sparse => Integer(if rng.below(4) == 0 { rng.below(25) - 12 } else { 0 })
    :tiny => Integer(rng.below(3) - 1)
    :even => Integer(2 * rng.below(7) - 6)
    :medium => Integer(rng.below(2001) - 1000)
    :huge => {
      var n = Integer(rng.below(1 << 62) - (1 << 61))
      n.add_product(Integer(rng.below(1 << 62) - (1 << 61)), Integer(rng.below(1 << 62)))
      n
    }
  }
}

pub fn expect_reversible(transform: Transform) {
  identity = Matrix.identity(transform.matrix.rows.size)
  expect transform.matrix.times(transform.inverse) == identity
  expect transform.inverse.times(transform.matrix) == identity
}

pub fn solutions_of(a: Matrix, b: [Integer]) -> Solutions {
  :solvable(solutions) = solve(a, b) else panic("it should have a solution")
  solutions
}

pub fn random_vector(size: Size, seed: u32) -> List<Integer> {
  random_matrix(1, size, :medium, seed).rows[0]
}
