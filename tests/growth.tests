// A transformation's entries have to stay within a few times the length of the input's minors,
// whatever the rows are and however many of them are redundant.
import lattice { Integer, Matrix, hermite_form, smith_form }
import ../test_helpers/checks { longest_entry }
import ../test_helpers/drawn_matrices { Entries, random_matrix }

type Width = Int where 1 <= it <= 16

// A block of rows. Random ones soon generate all that they ever will. Those that follow a diagonal,
// or that are halved each time, keep enlarging the lattice.
type Pattern = dense | diagonal | halving

data Block { pattern: Pattern, entries: Entries, seed: u32 }

fn rows_of(block: Block, width: Size) -> List<List<Integer>> {
  random = random_matrix(width, width, block.entries, block.seed)
  List.filled_by(width, i => List.filled_by(width, j => {
    scale = match block.pattern {
      :dense => 1
      :diagonal => if i == j { 12 * (i + 1) } else { 0 }
      :halving => 1 << (width - i)
    }

    random.rows[i][j].times(Integer(scale))
  }))
}

// By Hadamard's bound, a minor is at most the product of its rows' lengths.
fn most_digits_of_minor(a: Matrix) -> Int {
  products = a.times(a.transposed())
  squares = List.filled_by(a.rows.size, i => "{products.rows[i][i]}".size).sorted()
  squares.last_items(a.column_count).sum() / 2 + 1
}

fn expect_short_transforms(a: Matrix) {
  minor = most_digits_of_minor(a)
  expect "{longest_entry([hermite_form(a).transform])}".size <= 3 * minor

  // A Smith form merges its diagonal in pairs, so it takes another round each time that the rank
  // doubles, and a round can add a minor's length.
  var rounds = 3
  while 1 << (rounds - 1) < a.column_count { rounds += 1 }
  for smith in [smith_form(a), smith_form(a.transposed())] {
    expect "{longest_entry([smith.left, smith.right])}".size <= rounds * minor
  }
}

test "no mix of rows makes a transformation long" (blocks: [Block; 3], width: Width) {
  expect_short_transforms(Matrix.of_integers(blocks.flat_map(block => rows_of(block, width))))
}

test "nor does a diagonal that takes many rounds to sort" {
  block = Block { pattern: :diagonal, entries: :huge, seed: 19 }
  expect_short_transforms(Matrix.of_integers(rows_of(block, 14)))
}

test "a transformation stays within a few times the length of a minor" {
  a = random_matrix(30, 24, :medium, 1)
  hermite = hermite_form(a)

  // By Hadamard's bound, a minor of this matrix has at most 89 digits.
  expect "{longest_entry([hermite.transform])}".size <= 3 * 89
}

test "it stays that short when relations are added to a finite group" {
  var orders = Matrix.zero(40, 40)
  for i in 0..40 { orders.set(i, i, Integer(12 * (i + 1))) }
  a = Matrix.of_integers(orders.rows + random_matrix(20, 40, :medium, 1).rows)
  hermite = hermite_form(a)

  // No row is as long as 10,000, so a minor has at most 160 digits.
  expect "{longest_entry([hermite.transform])}".size <= 3 * 160
}
