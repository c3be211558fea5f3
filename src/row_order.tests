fn order_of(rows: [List<Int>]) -> List<Size> {
  var work = Elimination(Matrix.of(rows))
  input_rows = sort_rows(edit work)
  expect work.matrix == Matrix.of(input_rows.map(i => rows[i]))
  input_rows
}

test "rows that start farther to the right come first, and ties stay in order" {
  expect order_of([[1, 0, 1], [0, 1, 0], [0, 0, 1], [0, 2, 0]]) == [2, 1, 3, 0]
}

test "a row stays in its batch" {
  expect order_of([[1, 1], [2, 1], [3, 1], [4, 1], [0, 1]]) == [0, 1, 2, 4, 3]
}

test "a lower triangle at the top stays as it is" {
  expect order_of([[1, 0, 0, 0], [0, 1, 0, 0], [1, 0, 0, 1], [0, 0, 1, 0]]) == [0, 1, 3, 2]
}
