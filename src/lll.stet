// LLL reduction, in de Weger's form, which scales the Gram-Schmidt fractions into whole numbers.

import ./elimination { Elimination, Transform }
import ./integer { Integer }
import ./matrix { Matrix, dot }

// The fraction in Lovász's condition. Nearer to 1 gives a shorter basis, and takes longer.
pub data Delta { numerator: u32, denominator: u32 }
  where denominator < 4 * numerator and numerator < denominator

// This row is the first that's a combination of those before it, perhaps with fractions.
pub data DependentRow { row: Size }

pub DependentRow is Shown {
  fn text(self) -> Text { "row {@row}, counting from 0, depends on the rows before it" }
}

// transform.matrix * the input = basis.
pub type ReducedBasis { pub readonly basis: Matrix, pub readonly transform: Transform }

pub fn ReducedBasis.of(matrix: Matrix, delta: Delta) -> ReducedBasis fails DependentRow {
  claim if succeeds { result.transform.turns(matrix.grid(), result.basis.grid()) }

  var work = Elimination(matrix), gram = GramSchmidt {}, row: Size = 0

  // The rows before `row` are reduced.
  while row < work.matrix.rows.size {
    invariant work.origin() == matrix.grid()

    if row == gram.scaled.size { gram.add_next_row(work.matrix) }
    if row > 0 {
      shorten(edit work, edit gram, row, row - 1)
      if gram.should_swap(row, delta) {
        work.swap(row - 1, row)
        gram.swap_with_previous(row)
        row = max(row - 1, 1)
        continue
      }

      for earlier in reverse 0..row - 1 { shorten(edit work, edit gram, row, earlier) }
    }

    row += 1
  }

  ReducedBasis { basis: work.matrix, transform: work.transform() }
}

// Subtracts the multiple of an earlier row that leaves the row's coefficient on it at most a half.
fn shorten(edit work: Elimination, edit gram: GramSchmidt, row: Size, earlier: Size) {
  claim work.origin() == (old work).origin()

  factor = gram.scaled[row][earlier].nearest_quotient(gram.volumes[earlier + 1])
  if factor.is_zero() { return }
  work.subtract(row, factor, earlier)
  gram.subtract(row, factor, earlier)
}

// The orthogonalization of the rows that have been reached so far.
type GramSchmidt {
  // volumes[i] is the square of the volume that the first i rows span.
  volumes: List<Integer> = [Integer(1)],
  // For j < i, scaled[i][j] is row i's coefficient on orthogonalized row j, times volumes[j + 1].
  scaled: List<List<Integer>> = [],
}

fn GramSchmidt.add_next_row(edit self, matrix: Matrix) fails DependentRow {
  row = @scaled.size
  var scaled = List<Integer>()
  for j in 0..row {
    scaled.push(@project(dot(matrix.rows[row], matrix.rows[j]), scaled, @scaled[j]))
  }

  volume = @project(dot(matrix.rows[row], matrix.rows[row]), scaled, scaled)
  if volume.is_zero() { fail DependentRow { row } }
  @volumes.push(volume)
  @scaled.push(scaled)
}

// Takes two rows' dot product and their first n scaled coefficients. Returns the dot product of
// their parts that are orthogonal to the first n rows, times volumes[n].
fn GramSchmidt.project(self, take product: Integer, a: [Integer], b: [Integer]) -> Integer {
  for i in 0..a.size {
    product =
      two_products(@volumes[i + 1], product, a[i].negated(), b[i]).exact_quotient(@volumes[i])
  }

  product
}

// Follows the subtraction of factor * an earlier row from the row.
fn GramSchmidt.subtract(edit self, row: Size, factor: Integer, earlier: Size) {
  opposite = factor.negated()
  @scaled[row][earlier].add_product(opposite, @volumes[earlier + 1])
  @scaled.edit_two(row, earlier, (edit to, edit from) => {
    for j, entry in from { to[j].add_product(opposite, entry) }
  })
}

// Whether Lovász's condition fails: swapping the row with the one before would shrink
// volumes[row] by more than delta.
fn GramSchmidt.should_swap(self, row: Size, delta: Delta) -> Bool {
  before = @volumes[row].times(@volumes[row]).times(Integer(delta.numerator))
  @product_of_volumes(row).times(Integer(delta.denominator)).compare(before) < 0
}

// Returns volumes[row] times what it would be after that swap.
fn GramSchmidt.product_of_volumes(self, row: Size) -> Integer {
  coefficient = @scaled[row][row - 1]
  two_products(@volumes[row - 1], @volumes[row + 1], coefficient, coefficient)
}

fn GramSchmidt.swap_with_previous(edit self, row: Size) {
  volume = @product_of_volumes(row).exact_quotient(@volumes[row])

  // The two rows exchange their coefficients on earlier rows, and the one between them stays.
  coefficient = @scaled[row].remove(row - 1)
  opposite = coefficient.negated()
  @scaled.swap(row - 1, row)

  for edit later in @scaled[row + 1..] {
    first = two_products(@volumes[row - 1], later[row], coefficient, later[row - 1])
    second = two_products(@volumes[row + 1], later[row - 1], opposite, later[row])
    later[row - 1] = first.exact_quotient(@volumes[row])
    later[row] = second.exact_quotient(@volumes[row])
  }

  @scaled[row].push(coefficient)
  @volumes[row] = volume
}

// Returns a * b + c * d.
fn two_products(a: Integer, b: Integer, c: Integer, d: Integer) -> Integer {
  var sum = a.times(b)
  sum.add_product(c, d)
  sum
}
