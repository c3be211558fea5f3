// Times large inputs, and checks their results. Multiplying whole transformations would take
// far longer than finding them, so they're tried on a drawn vector.
import lattice { Hermite, Integer, InvalidPosition, Matrix, SizeMismatch, Transform }
import random
import tasks
import ./checks { confirm }
import ./inputs { dense_matrix }

pub fn run(
  name: Str,
  limit: Duration,
  is_right: fn() -> Bool fails SizeMismatch | InvalidPosition,
) {
  start = Clock.monotonic()
  limits = tasks.Limits { cpu: :total(limit) }
  was_right = tasks.isolated(limits: limits, () => is_right()) catch tasks.StopReport(report) {
    Log.line("{name}: stopped, with a limit of {limit}")
    fail report
  }

  confirm(was_right)
  Console.print("{name}: {(Clock.monotonic() - start).ms()} ms")
}

pub fn checked_hermite(a: Matrix) -> Hermite {
  hermite = lattice.hermite_form(a)
  confirm_hermite(a, hermite)
  hermite
}

pub fn confirm_hermite(a: Matrix, hermite: Hermite) {
  v = drawn_vector(a.row_count())
  confirm(a.combine_rows(transformed(v, hermite.transform)) == hermite.form.combine_rows(v))
}

pub fn checked_factors(a: Matrix) -> List<Integer> {
  smith = lattice.smith_form(a)
  v = drawn_vector(a.row_count())
  product = transformed(a.combine_rows(transformed(v, smith.left)), smith.right)
  confirm(product == smith.form.combine_rows(v))
  smith.invariant_factors
}

// It also confirms that the inverse gives the vector back.
fn transformed(v: [Integer], transform: Transform) -> List<Integer> {
  product = transform.matrix.combine_rows(v)
  confirm(transform.inverse.combine_rows(product) == v)
  product
}

fn drawn_vector(size: Size) -> List<Integer> {
  var rng = random.new(1)
  dense_matrix(edit rng, 1, size, 0, 999_999).rows[0]
}
