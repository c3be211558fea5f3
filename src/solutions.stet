// A set of whole-number solutions, and the way between each of them and its coefficients.

part cutting, lemmas/solutions, lemmas/cutting

import ./form_division { coefficients_in_basis }
import ./grid { Grid, combines, equal_by_entries }
import ./hermite { Hermite }
import ./hermite_rule { is_zero_before }
import ./integer { Integer }
import ./matrix { Matrix, add_multiple, as_row, entries_at }
import ./system_rule { solves }

// Each solution is `particular` plus exactly one whole-number combination of the rows of
// `differences`. Those rows were read from `hermite`. For `solve`, it's the Hermite form of the
// transposed matrix, and they're the last rows of its transformation. For `keep`, it's the form of
// the earlier differences' kept columns, and they're its basis.
pub type Solutions {
  pub readonly particular: List<Integer>,
  pub readonly differences: Matrix,
  pub readonly hermite: Hermite,
}
  claim @differences.column_count == @particular.size
  claim @comes_from_transform() or @comes_from_form()

// The part of `hermite` that the differences were read from.
type Source = transform | form

pub spec fn Solutions.comes_from_transform(self) -> Bool {
  (u, rank) = (@hermite.transform.matrix.grid(), @hermite.pivot_columns.size)
  size = @particular.size
  u.height == size and rank <= size and @differences.grid() == u.block(rank, 0, size - rank, size)
}

pub spec fn Solutions.comes_from_form(self) -> Bool {
  @differences.grid() == @hermite.form.grid().top(@hermite.pivot_columns.size)
}

// x = particular + coefficients * differences.
pub spec fn Solutions.gives(self, coefficients: Grid, x: Grid) -> Bool {
  coefficients.is_sized(1, @differences.rows.size)
    and x.is_sized(1, @particular.size)
    and x.minus(as_row(@particular)) == coefficients.times(@differences.grid())
}

// Just the solutions are given, and none by two choices of coefficients.
pub spec fn Solutions.are_all_of(self, a: Grid, b: Grid) -> Bool {
  every x: Grid {
    solves(a, x, b) == (any coefficients: Grid { @gives(coefficients, x) }) and every first: Grid {
      every second: Grid {
        if @gives(first, x) and @gives(second, x) { first == second }
      }
    }
  }
}

pub spec fn Solutions.includes(self, x: Grid) -> Bool {
  any coefficients: Grid { @gives(coefficients, x) }
}

pub spec fn Solutions.have_unique_coefficients(self) -> Bool {
  every x: Grid {
    every first: Grid {
      every second: Grid {
        if @gives(first, x) and @gives(second, x) { first == second }
      }
    }
  }
}

// The differences are the transformation's rows that make the form's rows of zeros.
internal fn Solutions.from_transform(
  take particular: List<Integer>,
  take hermite: Hermite,
) -> Solutions {
  proved require particular.size == hermite.transform.matrix.rows.size == hermite.form.rows.size
  claim result.particular == old particular and result.hermite == old hermite
  claim result.comes_from_transform()

  differences = hermite.transform.matrix.row_range(hermite.rank(), particular.size)
  Solutions { particular, differences, hermite }
}

// The differences are the form's basis.
fn Solutions.from_form(take particular: List<Integer>, take hermite: Hermite) -> Solutions {
  proved require particular.size == hermite.form.column_count
  claim result.particular == old particular and result.hermite == old hermite
  claim result.comes_from_form()

  Solutions { particular, differences: hermite.basis(), hermite }
}

// This can't be a field, since even a private one would break an importer's pattern that lists the
// other three. It copies nothing, and stops at the first entry that differs. If the differences
// happen to be in both places, either will do.
fn Solutions.source(self) -> Source {
  claim (result is :form) == @comes_from_form()

  proof matrix.equal_by_grid(@differences, @hermite.basis())

  form = @hermite.form
  is_basis = @differences.column_count == form.column_count
    and @differences.rows[..] == form.rows[..@hermite.rank()]
  if is_basis { :form } else { :transform }
}

// Returns the solution that has these coefficients, one for each row of `differences`.
pub fn Solutions.at(self, coefficients: [Integer]) -> List<Integer> {
  require coefficients.size == @differences.rows.size
  claim @gives(as_row(coefficients), as_row(result))

  var solution = @differences.combine_rows(coefficients)
  add_multiple(edit solution, Integer(1), @particular)
  solution
}

// Returns the coefficients for which `at` gives x, or none if x isn't a solution.
pub fn Solutions.coefficients_of(self, x: [Integer]) -> List<Integer>? {
  require x.size == @particular.size
  claim if result is some(found) {
    @gives(as_row(found), as_row(x))
  } else {
    every coefficients: Grid { not @gives(coefficients, as_row(x)) }
  }

  match @source() {
    :transform => @coefficients_by_inverse(x)
    :form => coefficients_in_basis(@offset_of(x), @hermite)
  }
}

// The inverse gives a weight for each row of the transformation, and only the differences may have
// one. A form's basis, such as (4), needn't be rows of anything that has an inverse.
fn Solutions.coefficients_by_inverse(self, x: [Integer]) -> List<Integer>? {
  proved require x.size == @particular.size and @comes_from_transform()
  claim if result is some(found) {
    @gives(as_row(found), as_row(x))
  } else {
    every coefficients: Grid { not @gives(coefficients, as_row(x)) }
  }

  y = @hermite.transform.inverse.combine_rows(@offset_of(x))
  rank = @hermite.rank()

  proof equal_by_entries(as_row(y[rank..]), @free_part(as_row(x)))
  prove every coefficients: Grid {
    @gives(coefficients, as_row(x))
      == (is_zero_before(as_row(y), 0, rank) and coefficients == as_row(y[rank..]))
  } by {
    coordinates_are_coefficients(self, coefficients, as_row(x))
  }

  if y[..rank].all(entry => entry.is_zero()) { copy y[rank..] } else { none }
}

inline fn Solutions.offset_of(self, x: [Integer]) -> List<Integer> {
  proved require x.size == @particular.size
  claim as_row(result) == as_row(x).minus(as_row(@particular))

  var offset = copy x
  add_multiple(edit offset, Integer(-1), @particular)
  offset
}
