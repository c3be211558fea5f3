// LLL reduction, in de Weger's form, which scales the Gram-Schmidt fractions into whole numbers.

import ./effort { Effort, OutOfEffort, longest }
import ./elimination { Elimination, Transform }
import ./gram { agree_from, coefficient, is_exchanged, swapped_volume }
import ./grid { Grid }
import ./integer { Integer }
import ./lll_rule {
  are_independent, is_first_dependent, is_in_order, is_lll_reduced, is_short, start_alike,
  starts_reduced,
}
import ./matrix { Matrix, add_multiple, as_row, dot }
import ./minors { cleared, has_volumes, volume }

// The fraction in Lovász's condition. Nearer to 1 gives a shorter basis, and takes longer.
pub data Delta { numerator: u32, denominator: u32 }
  where denominator < 4 * numerator and numerator < denominator

pub spec fn Delta.fraction(self) -> lll_rule.Fraction {
  lll_rule.Fraction { top: @numerator, bottom: @denominator }
}

// This row is the first that's a combination of those before it, perhaps with fractions.
pub data DependentRow { row: Size }

pub DependentRow is Shown {
  fn text(self) -> Text { "row {@row}, counting from 0, depends on the rows before it" }
}

// transform.matrix * the input = basis.
pub type ReducedBasis { pub readonly basis: Matrix, pub readonly transform: Transform }

pub fn ReducedBasis.of(matrix: Matrix, delta: Delta) -> ReducedBasis fails DependentRow {
  claim succeeds == are_independent(matrix.grid(), matrix.rows.size)
  claim if fails DependentRow { row } { is_first_dependent(matrix.grid(), row) }
  claim if succeeds { result.transform.turns(matrix.grid(), result.basis.grid()) }
  claim if succeeds { is_lll_reduced(result.basis.grid(), delta.fraction()) }

  // Reducing can take minutes, so none of it is done for rows that are then refused.
  claim if fails {
    Elimination.subtract never called and Elimination.swap never called
  }

  var work = Elimination(matrix)
  check_independence(work)
  reduce(edit work, delta, (_, _, _) => {})
  ReducedBasis { basis: work.matrix, transform: work.transform() }
}

// Returns just the transformation, for a search that has to pay for each step.
pub fn reduce_with_effort(matrix: Matrix, delta: Delta, edit effort: Effort) -> Transform
    fails DependentRow | OutOfEffort {
  claim if succeeds { result.matrix.rows.size == matrix.rows.size }
  claim effort.remaining() <= (old effort).remaining()

  var work = Elimination(matrix)
  reduce(edit work, delta, (row, entries, numbers) => {
    invariant effort.remaining() <= (old effort).remaining()

    length = max(longest(numbers.volumes), longest(entries))
    if row == numbers.scaled.size { effort.spend(row, entries.size, length) }
    effort.spend(3, entries.size, length)
  })

  work.transform()
}

// Before each step, it calls `pay` with the row that the step is about, and that row's entries.
fn reduce<E>(edit work: Elimination, delta: Delta, pay: fn(Size, [Integer], GramSchmidt) fails E)
    fails DependentRow | E {
  spec input = (old work).origin()

  proved require input == work.matrix.grid()
  claim work.origin() == input
  claim if fails DependentRow { .. } { not are_independent(input, input.height) }
  claim if succeeds { is_lll_reduced(work.matrix.grid(), delta.fraction()) }

  var numbers = GramSchmidt(work.matrix), row: Size = 0
  while row < work.matrix.rows.size {
    decreases (input.height - numbers.scaled.size, numbers.total_volume(), input.height - row)
    invariant work.origin() == input and numbers.follows(work) and row <= numbers.scaled.size

    // The rows before `row` are reduced.
    invariant starts_reduced(numbers.basis.dot_products(), row, delta.fraction())

    pay(row, work.matrix.rows[row], numbers)
    if row == numbers.scaled.size { add_next_row(work, edit numbers) }
    row = reduce_row(edit work, edit numbers, row, delta)
  }

  proof lll_rule.numbers_show_reduction(work.matrix.grid(), delta.fraction())
}

// Orthogonalizes all of the rows, just to find a dependent one. The reduction then starts afresh,
// since a swap would have to update the numbers of each row that it hasn't reached.
fn check_independence(work: Elimination) fails DependentRow {
  spec input = work.origin()

  proved require input == work.matrix.grid()
  claim succeeds == are_independent(input, input.height)
  claim if fails DependentRow { row } { is_first_dependent(input, row) }

  var numbers = GramSchmidt(work.matrix)
  for count in 0..work.matrix.rows.size {
    invariant numbers.follows(work) and numbers.scaled.size == count

    add_next_row(work, edit numbers)
  }

  proof lll_rule.volumes_show_independence(input, input.height)
}

// Either reduces the row or swaps it with the one before. Returns how many rows are then reduced.
fn reduce_row(edit work: Elimination, edit numbers: GramSchmidt, row: Size, delta: Delta) -> Size {
  spec before = (old numbers).basis.dot_products()

  proved require numbers.follows(work) and row < numbers.scaled.size
  proved require starts_reduced(before, row, delta.fraction())
  claim work.origin() == (old work).origin() and numbers.follows(work)
  claim result <= numbers.scaled.size == (old numbers).scaled.size
  claim starts_reduced(numbers.basis.dot_products(), result, delta.fraction())
  claim numbers.total_volume() < (old numbers).total_volume()
    or (result > row and numbers.volumes == (old numbers).volumes)

  if row == 0 { return 1 }
  shorten(edit work, edit numbers, row, row - 1)
  if numbers.should_swap(row, delta) {
    work.swap(row - 1, row)
    numbers.swap_with_previous(row)
    proof lll_rule.start_stays_reduced(
      before,
      numbers.basis.dot_products(),
      row - 1,
      delta.fraction(),
    )
    return max(row - 1, 1)
  }

  spec in_order = numbers.basis.dot_products()
  for earlier in reverse 0..row - 1 {
    spec g = numbers.basis.dot_products()

    invariant numbers.volumes == (old numbers).volumes and start_alike(before, g, row)
    invariant every j in earlier..row { is_short(g, row, j) }

    // Shortening against the other rows doesn't disturb Lovász's condition.
    invariant swapped_volume(g, row) == swapped_volume(in_order, row)

    shorten(edit work, edit numbers, row, earlier)
  }

  prove is_in_order(numbers.basis.dot_products(), row, delta.fraction())
  proof lll_rule.start_stays_reduced(before, numbers.basis.dot_products(), row, delta.fraction())
  row + 1
}

// Subtracts the multiple of an earlier row that leaves the row's coefficient on it at most a half.
// An importer's proofs fail unless it's inline, which slow/importer.sh shows.
inline fn shorten(edit work: Elimination, edit numbers: GramSchmidt, row: Size, earlier: Size) {
  spec g = (old work).matrix.grid().dot_products()

  proved require numbers.follows(work) and earlier < row < numbers.scaled.size
  claim work.origin() == (old work).origin()
  claim numbers.follows(work) and numbers.volumes == (old numbers).volumes
  claim is_short(numbers.basis.dot_products(), row, earlier)
  claim differs_only_up_to(g, numbers.basis.dot_products(), row, earlier)

  factor = numbers.scaled[row][earlier].nearest_quotient(numbers.volumes[earlier + 1])
  if factor.is_zero() { return }
  proof gram.after_adding(numbers.basis, row, -factor.value(), earlier, numbers.scaled.size)
  work.subtract(row, factor, earlier)
  numbers.subtract(row, factor, earlier)
}

// As far as this row, only its coefficients on rows up to `earlier` differ.
spec fn differs_only_up_to(g: Grid, h: Grid, row: Int, earlier: Int) -> Bool {
  start_alike(g, h, row)
    and volume(g, row + 1) == volume(h, row + 1)
    and every j in earlier + 1..row { coefficient(g, row, j) == coefficient(h, row, j) }
}

// The orthogonalization of the rows that have been reached so far.
type GramSchmidt {
  // volumes[i] is the square of the volume that the first i rows span.
  volumes: List<Integer>,
  // For j < i, scaled[i][j] is row i's coefficient on orthogonalized row j, times volumes[j + 1].
  scaled: List<List<Integer>>,
  basis: ProofOnly<Grid>,
}
  claim has_volumes(@basis.dot_products(), @scaled.size) and @volumes.size == @scaled.size + 1
  claim every k, entry in @volumes { entry.value() == volume(@basis.dot_products(), k) }
  claim every i, row in @scaled {
    row.size == i and are_coefficients(row, @basis.dot_products(), i)
  }

// They're the first of row i's scaled coefficients.
spec fn are_coefficients(entries: [Integer], g: Grid, i: Int) -> Bool {
  every j, entry in entries { entry.value() == coefficient(g, i, j) }
}

// These are the numbers of the work's rows. The next volume is the same as the input's, so a
// dependent row here is one there too.
spec fn GramSchmidt.follows(self, work: Elimination) -> Bool {
  @basis == work.matrix.grid()
    and has_volumes(work.origin().dot_products(), @scaled.size)
    and agree_from(work.origin().dot_products(), @basis.dot_products(), @scaled.size)
}

// Each swap lowers this, which is why the reduction ends.
spec fn GramSchmidt.total_volume(self) -> Int {
  claim result >= 0

  @volumes.sum(entry => entry.value())
}

fn GramSchmidt.new(matrix: Matrix) -> GramSchmidt {
  claim result.basis == matrix.grid() and result.scaled.size == 0

  GramSchmidt { volumes: [Integer(1)], scaled: [], basis: proof_only(matrix.grid()) }
}

fn add_next_row(work: Elimination, edit numbers: GramSchmidt) fails DependentRow {
  spec input = work.origin()

  proved require numbers.follows(work) and numbers.scaled.size < work.matrix.rows.size
  claim if succeeds {
    numbers.follows(work) and numbers.scaled.size == (old numbers).scaled.size + 1
  }

  claim if fails DependentRow { row } {
    is_first_dependent(input, row) and not are_independent(input, input.height)
  }

  row = numbers.scaled.size
  spec g = numbers.basis.dot_products()
  var scaled = List<Integer>()
  for j in 0..row {
    scaled.push(numbers.project(work.matrix, row, scaled, j, numbers.scaled[j]))
  }

  next_volume = numbers.project(work.matrix, row, scaled, row, scaled)
  proof minors.columns_are_cleared(input.dot_products(), row)
  proof lll_rule.volumes_are_not_negative(input, row)
  if next_volume.is_zero() {
    proof lll_rule.no_volume_shows_dependence(input, row)
    fail DependentRow { row }
  }

  proof gram.agreement_lasts(input.dot_products(), g, row)
  numbers.volumes.push(next_volume)
  numbers.scaled.push(scaled)
}

// Takes two rows, each with its first n scaled coefficients, where the second is row n. Returns the
// dot product of their parts that are orthogonal to the first n rows, times volumes[n].
fn GramSchmidt.project(
  self,
  matrix: Matrix,
  row: Size,
  a: [Integer],
  n: Size,
  b: [Integer],
) -> Integer {
  spec g = @basis.dot_products()

  proved require matrix.grid() == @basis and n <= row < matrix.rows.size and n <= @scaled.size
  proved require a.size == n
    and b.size == n
    and are_coefficients(a, g, row)
    and are_coefficients(b, g, n)
  claim result.value() == coefficient(g, row, n)

  proof minors.nothing_is_cleared(g)
  proof grid.same_terms(
    as_row(matrix.rows[row]),
    as_row(matrix.rows[n]).transposed(),
    0,
    0,
    @basis,
    @basis.transposed(),
    row,
    n,
    matrix.column_count,
  )
  var product = dot(matrix.rows[row], matrix.rows[n])
  for i in 0..n {
    invariant product.value() == cleared(g, i).at(row, n)

    proof gram.projection_steps(@basis, i, row, n)
    product =
      two_products(@volumes[i + 1], product, a[i].negated(), b[i]).without_factor(@volumes[i])
  }

  product
}

// Follows the subtraction of factor * an earlier row from the row.
fn GramSchmidt.subtract(edit self, row: Size, factor: Integer, earlier: Size) {
  proved require earlier < row < @scaled.size
  claim @basis == (old @basis).after(:add(row, -factor.value(), earlier))
  claim @volumes == old @volumes and @scaled.size == (old @scaled).size
  claim agree_from((old @basis).dot_products(), @basis.dot_products(), @scaled.size)

  proof gram.after_adding(@basis, row, -factor.value(), earlier, @scaled.size)

  opposite = factor.negated()
  @scaled[row][earlier].add_product(opposite, @volumes[earlier + 1])
  @scaled.edit_two(
    row,
    earlier,
    (edit to, edit from) => add_multiple(edit to[..earlier], opposite, from),
  )
  @basis = proof_only(@basis.after(:add(row, -factor.value(), earlier)))
}

// Whether Lovász's condition fails: swapping the row with the one before would shrink
// volumes[row] by more than delta.
fn GramSchmidt.should_swap(self, row: Size, delta: Delta) -> Bool {
  spec g = @basis.dot_products()

  proved require 0 < row < @scaled.size
  claim result == not is_in_order(g, row, delta.fraction())
  claim if result { swapped_volume(g, row) < volume(g, row) * volume(g, row) }

  before = @volumes[row].times(@volumes[row]).times(Integer(delta.numerator))
  @product_of_volumes(row).times(Integer(delta.denominator)).compare(before) < 0
}

// Returns volumes[row] times what it would be after that swap.
fn GramSchmidt.product_of_volumes(self, row: Size) -> Integer {
  proved require 0 < row < @scaled.size
  claim result.value() == swapped_volume(@basis.dot_products(), row)

  between = @scaled[row][row - 1]
  two_products(@volumes[row - 1], @volumes[row + 1], between, between)
}

fn GramSchmidt.swap_with_previous(edit self, row: Size) {
  spec g = (old @basis).dot_products()
  spec h = (old @basis).after(:swap(row - 1, row)).dot_products()

  proved require 0 < row < @scaled.size and swapped_volume(g, row) < volume(g, row) * volume(g, row)
  claim @basis == (old @basis).after(:swap(row - 1, row)) and @scaled.size == (old @scaled).size
  claim start_alike(g, h, row - 1)
  claim agree_from(g, h, @scaled.size) and @total_volume() < (old self).total_volume()

  proof gram.after_swapping(@basis, row, @scaled.size)
  smaller = @product_of_volumes(row).without_factor(@volumes[row])
  prove smaller.value() == volume(h, row) < volume(g, row)

  // The two rows exchange their coefficients on earlier rows, and the one between them stays.
  between = @scaled[row].remove(row - 1)
  opposite = between.negated()
  @scaled.swap(row - 1, row)

  for i in row + 1..@scaled.size {
    invariant every k in 0..i {
      @scaled[k].size == (if k == row { k - 1 } else { k }) and are_coefficients(@scaled[k], h, k)
    }

    invariant every k in i..@scaled.size { @scaled[k] == (old @scaled)[k] }

    prove is_exchanged(g, h, row, i)
    edit later = @scaled[i]
    first = two_products(@volumes[row - 1], later[row], between, later[row - 1])
    second = two_products(@volumes[row + 1], later[row - 1], opposite, later[row])
    proof integer.product_is_multiple(first.value(), coefficient(h, i, row - 1), volume(g, row))
    proof integer.product_is_multiple(second.value(), coefficient(h, i, row), volume(g, row))
    later[row - 1] = first.without_factor(@volumes[row])
    later[row] = second.without_factor(@volumes[row])
    prove later[row - 1].value() == coefficient(h, i, row - 1)
      and later[row].value() == coefficient(h, i, row)
    prove are_coefficients(later, h, i)
  }

  @scaled[row].push(between)
  @volumes[row] = smaller
  @basis = proof_only(@basis.after(:swap(row - 1, row)))
}

// Returns a * b + c * d.
fn two_products(a: Integer, b: Integer, c: Integer, d: Integer) -> Integer {
  claim result.value() == a.value() * b.value() + c.value() * d.value()

  var sum = a.times(b)
  sum.add_product(c, d)
  sum
}
