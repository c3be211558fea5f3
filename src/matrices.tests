// Generated matrices and checks that several modules' tests share.
import random
import ./elimination { Transform }
import ./integer { Integer }
import ./matrix { Matrix }

pub type Dimension = Int where 0 <= it <= 6

// Sparse and tiny entries often give a low rank, and huge ones need several limbs.
pub type Entries = sparse | tiny | even | medium | huge

pub data Sample { row_count: Dimension, column_count: Dimension, entries: Entries, seed: u32 }

pub fn matrix_of(sample: Sample) -> Matrix {
  var rng = random.new(sample.seed)
  var matrix = Matrix.zero(sample.row_count, sample.column_count)
  for i in 0..sample.row_count {
    for j in 0..sample.column_count { matrix.set(i, j, draw(edit rng, sample.entries)) }
  }

  matrix
}

fn draw(edit rng: random.Rng, entries: Entries) -> Integer {
  match entries {
    :sparse => Integer(if rng.below(4) == 0 { rng.below(25) - 12 } else { 0 })
    :tiny => Integer(rng.below(3) - 1)
    :even => Integer(2 * rng.below(7) - 6)
    :medium => Integer(rng.below(2001) - 1000)
    :huge => {
      var n = Integer(rng.below(1 << 62) - (1 << 61))
      n.add_product(Integer(rng.below(1 << 62) - (1 << 61)), Integer(rng.below(1 << 62)))
      n
    }
  }
}

pub fn expect_reversible(transform: Transform) {
  identity = Matrix.identity(transform.matrix.rows.size)
  expect transform.matrix.times(transform.inverse) == identity
  expect transform.inverse.times(transform.matrix) == identity
}
