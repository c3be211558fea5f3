// The whole-number solutions of a system's equations, once a search has fixed some directions.

import ./effort { Effort, OutOfEffort, longest }
import ./elimination { Transform }
import ./hermite { Hermite }
import ./integer { Integer }
import ./lll { Delta, DependentRow }
import ./matrix { Matrix, add_multiple, dot }
import ./region { Region }
import ./shape { Shape }
import ./solutions { Solutions }

// Its points differ by whole-number combinations of the rows of `basis`. Each row of `coordinates`
// grows by 1 along the same row of `basis`, and not at all along the others.
pub type Slice {
  pub readonly basis: Matrix,
  coordinates: Matrix,
  // Whether the region is known to end in every direction, which fixing more of them won't change.
  is_bounded: Bool = false,
}
  claim @coordinates.rows.size == @basis.rows.size
  claim @coordinates.column_count == @basis.column_count

pub spec fn Slice.width(self) -> Int { @basis.column_count }

// The solutions have to be those that `solve` gave, since the coordinates come from their inverse.
pub fn Slice.of(solutions: Solutions) -> Slice {
  proved require solutions.comes_from_transform()
  claim result.width() == solutions.particular.size

  Slice {
    basis: solutions.differences,
    coordinates: solutions.hermite.transform.inverse.transposed_from(solutions.hermite.rank()),
  }
}

// Returns the slice of some unknowns that share no equation with the others. A Hermite form only
// combines rows that share a column, so no row of a new slice's basis changes both kinds.
pub fn Slice.restricted_to(self, unknowns: [Int]) -> Slice {
  proved require every j in unknowns { 0 <= j < @width() }
  claim result.width() == unknowns.size

  var own = List<Int>()
  for i, row in @basis.rows {
    if unknowns.any(j => not row[j].is_zero()) { own.push(i) }
  }

  Slice {
    basis: @basis.rows_at(own).columns(unknowns),
    coordinates: @coordinates.rows_at(own).columns(unknowns),
  }
}

// Returns none if the slice is a single point.
pub fn Slice.last_coordinate(self) -> List<Integer>? {
  claim if result is some(coordinate) { coordinate.size == @width() }

  @coordinates.rows.last()
}

pub fn Slice.fix_last_coordinate(edit self) {
  claim @width() == (old self).width()

  if @basis.rows.is_empty() { return }
  count = @basis.rows.size - 1
  self = Slice {
    ..self,
    basis: @basis.row_range(0, count),
    coordinates: @coordinates.row_range(0, count),
  }
}

// Changes the basis so that the last coordinate takes few values in a region of this shape, as
// Lenstra does. In an LLL-reduced basis, the last row is about the farthest from the others. So
// either few slices meet the region, or all of the rows are short, and most slices have a
// whole-number point.
pub fn Slice.fit(edit self, shape: Shape, edit effort: Effort) fails OutOfEffort {
  proved require shape.outward.size == @width()
  claim @width() == (old self).width()
  claim effort.remaining() <= (old effort).remaining()

  gauges = shape.gauges.transposed()
  count = if @is_bounded { @basis.rows.size } else { @put_open_steps_last(gauges, edit effort) }
  @is_bounded = count == @basis.rows.size
  if count == 0 { return }

  // These rows are independent, since the open steps are left out.
  steps = @basis.row_range(0, count).times(gauges)
  delta = Delta { numerator: 9, denominator: 10 }
  transform = lll.reduce_with_effort(steps, delta, edit effort) catch DependentRow { .. } { return }
  @change_first_rows(transform)
  last = @basis.rows.size - 1
  @basis.swap_rows(count - 1, last)
  @coordinates.swap_rows(count - 1, last)
}

// An open step changes no gauge. Returns how many other rows there are. The region limits each of
// their coordinates, so a sweep of one comes to an end.
fn Slice.put_open_steps_last(edit self, gauges: Matrix, edit effort: Effort) -> Size
    fails OutOfEffort {
  proved require gauges.rows.size == @width()
  claim @width() == (old self).width() and if succeeds { result <= @basis.rows.size }
  claim effort.remaining() <= (old effort).remaining()

  steps = @basis.times(gauges)

  // A Hermite form can't be stopped partway, so it's paid for first.
  length = minor_length(steps)
  for _ in steps.rows { effort.spend(steps.rows.size, steps.column_count, length) }

  hermite = Hermite.of(steps)
  if hermite.rank() < steps.rows.size { @change_first_rows(hermite.transform) }
  hermite.rank()
}

// About the most limbs that a minor can have, by Hadamard's bound.
fn minor_length(matrix: Matrix) -> Size {
  wide = if matrix.rows.size <= matrix.column_count { matrix } else { matrix.transposed() }
  var square = Integer(1)
  for row in wide.rows { square = square.times(dot(row, row).plus(Integer(1))) }
  square.limb_count() / 2
}

fn Slice.change_first_rows(edit self, transform: Transform) {
  proved require transform.matrix.rows.size <= @basis.rows.size
  claim @width() == (old self).width() and @basis.rows.size == (old @basis).rows.size

  self = Slice {
    ..self,
    basis: with_first_rows_mixed(@basis, transform.matrix),
    coordinates: with_first_rows_mixed(@coordinates, transform.inverse.transposed()),
  }
}

fn with_first_rows_mixed(matrix: Matrix, weights: Matrix) -> Matrix {
  proved require weights.rows.size == weights.column_count <= matrix.rows.size
  claim result.rows.size == matrix.rows.size and result.column_count == matrix.column_count

  count = weights.rows.size
  weights.times(matrix.row_range(0, count)).stacked(matrix.row_range(count, matrix.rows.size))
}

// A region with no gauges widens without end, so it needs no search. This rounds its corner to a
// point of the slice, and moves that outward until it's within each wall.
pub fn Slice.point_in_open(self, region: Region, outward: [Integer]) -> List<Integer> {
  proved require region.width() == @width() and outward.size == @width()
  claim result.size == @width()

  var scaled = region.corner()
  fractions =
    @coordinates.times_vector(scaled).map(value => value.divide(region.denominator).remainder)
  add_multiple(edit scaled, Integer(-1), @basis.combine_rows(fractions))

  var point = scaled.map(entry => entry.divide(region.denominator).quotient)
  for wall in region.walls {
    speed = dot(wall.inequality.coefficients, outward)
    slack = dot(wall.inequality.coefficients, point).minus(wall.inequality.lowest)
    if slack.sign() < 0 and speed.sign() > 0 {
      add_multiple(edit point, slack.divide(speed).quotient.negated(), outward)
    }
  }

  point
}
