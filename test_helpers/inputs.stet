// Plain inputs for the tests and the scripts.
import random
import ../src/integer { Integer }
import ../src/matrix { Matrix }

// Draws each entry from `lowest` to `highest`, a row at a time.
pub fn dense_matrix(
  edit rng: random.Rng,
  row_count: Size,
  column_count: Size,
  lowest: Int = -100,
  highest: Int = 100,
) -> Matrix {
  var matrix = Matrix.zero(row_count, column_count)
  for i in 0..row_count {
    for j in 0..column_count {
      matrix.set(i, j, Integer(lowest + rng.below(highest - lowest + 1)))
    }
  }

  matrix
}

// Its other entries are zero.
pub fn row_with_one_entry(size: Size, position: Int, entry: Int = 1) -> List<Int> {
  List.filled_by(size, j => if j == position { entry } else { 0 })
}
