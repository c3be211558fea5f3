import ../test_helpers/drawn_matrices { Sample, expect_reversible, matrix_of }

test "each operation does what it says" {
  var work = Elimination(Matrix.of([[1, 2], [3, 4]]))
  work.subtract(1, Integer(3), 0)
  work.negate(1)
  work.swap(0, 1)
  expect work.matrix == Matrix.of([[0, 2], [1, 2]])
  expect work.transform().matrix == Matrix.of([[3, -1], [1, 0]])
  expect work.transform().inverse == Matrix.of([[0, 1], [-1, 3]])
}

type Step = subtract(u8, Int, u8) | swap(u8, u8) | negate(u8)

test "any operations can be redone and undone" (sample: Sample, steps: List<Step>) {
  a = matrix_of(sample)
  size = a.rows.size
  if size == 0 { return }

  var work = Elimination(a)
  for step in steps {
    match step {
      :subtract(target, factor, source) => if target % size != source % size {
        work.subtract(target % size, Integer(factor), source % size)
      }
      :swap(first, second) => work.swap(first % size, second % size)
      :negate(row) => work.negate(row % size)
    }
  }

  expect work.transform().matrix.times(a) == work.matrix
  expect_reversible(work.transform())
}
