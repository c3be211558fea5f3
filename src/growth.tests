// A transformation's entries have to stay within a few times the length of the input's minors,
// whatever the rows are and however many of them are redundant.
import ./hermite { Hermite }
import ./integer { Integer }
import ../test_helpers/checks { longest_entry }
import ../test_helpers/drawn_matrices { Entries, random_matrix }
import ./matrix { Matrix, dot }
import ./smith { Smith }

type Width = Int where 1 <= it <= 16

// A block of rows. Random ones soon generate all that they ever will. Those that follow a diagonal,
// or that are halved each time, keep enlarging the lattice.
type Pattern = dense | diagonal | halving

data Block { pattern: Pattern, entries: Entries, seed: u32 }

fn rows_of(block: Block, width: Size) -> List<List<Integer>> {
  random = random_matrix(width, width, block.entries, block.seed)
  List.filled_by(width, i => List.filled_by(width, j => {
    scale = match block.pattern {
      :dense => 1
      :diagonal => if i == j { 12 * (i + 1) } else { 0 }
      :halving => 1 << (width - i)
    }

    random.rows[i][j].times(Integer(scale))
  }))
}

// By Hadamard's bound, a minor is at most the product of its rows' lengths.
fn most_digits_of_minor(a: Matrix) -> Int {
  squares = a.rows.map(row => "{dot(row, row)}".size).sorted()
  squares.last_items(a.column_count).sum() / 2 + 1
}

fn expect_short_transforms(a: Matrix) {
  minor = most_digits_of_minor(a)
  expect "{longest_entry([Hermite.of(a).transform])}".size <= 3 * minor

  // A Smith form merges its diagonal in pairs, so it takes another round each time that the rank
  // doubles, and a round can add a minor's length.
  var rounds = 3
  while 1 << (rounds - 1) < a.column_count { rounds += 1 }
  for smith in [Smith.of(a), Smith.of(a.transposed())] {
    expect "{longest_entry([smith.left, smith.right])}".size <= rounds * minor
  }
}

test "no mix of rows makes a transformation long" (blocks: [Block; 3], width: Width) {
  expect_short_transforms(Matrix.of_integers(blocks.flat_map(block => rows_of(block, width))))
}

test "nor does a diagonal that takes many rounds to sort" {
  block = Block { pattern: :diagonal, entries: :huge, seed: 19 }
  expect_short_transforms(Matrix.of_integers(rows_of(block, 14)))
}
