// How far a region reaches from each of its walls, which says in what directions it's thin.

import ./effort { Effort, OutOfEffort }
import ./evidence { Inequality }
import ./integer { Integer }
import ./matrix { Matrix, add_multiple, dot }
import ./region { Region }

pub type Shape {
  // The coefficients of the walls that the region stays within some distance of. Each row is scaled
  // so that its value varies by about as much over the region as the others' do. So a step that
  // changes them all little is short, for the region's size in that direction.
  pub readonly gauges: Matrix,
  // A direction that leads away from all of the other walls, and never out of the region.
  pub readonly outward: List<Integer>,
}
  claim @outward.size == @gauges.column_count

// How far the region reaches from a wall. It's counted in parts, of which a flat region has one, so
// that it differs from a region that's almost 1 deep.
type Depth { row: List<Integer>, parts: Integer }
  claim @parts.value() > 0

const parts_per_unit = 16

// What the walls so far have shown.
type Survey { depths: List<Depth>, outward: List<Integer> }
  claim every depth in @depths { depth.row.size == @outward.size }

// The region has to stand within its walls. It lies along the basis, so a wall that none of the
// basis's rows approaches is left out.
pub fn Shape.of(region: Region, basis: Matrix, edit effort: Effort) -> Shape fails OutOfEffort {
  proved require region.width() == basis.column_count
  claim if succeeds { result.outward.size == basis.column_count }
  claim effort.remaining() <= (old effort).remaining()

  var probe = copy region
  var survey = Survey { depths: [], outward: List.filled(basis.column_count, Integer(0)) }
  for wall in region.walls {
    // The prover can find these itself, but an importer's proof of this loop has been slow.
    invariant effort.remaining() <= (old effort).remaining()
      and probe.width() == basis.column_count
      and survey.outward.size == basis.column_count

    if changes_along(basis, wall.inequality.coefficients) {
      survey.measure(wall.inequality, edit probe, edit effort)
    }
  }

  Shape { gauges: gauges_of(survey.depths, basis.column_count), outward: survey.outward }
}

fn changes_along(basis: Matrix, row: [Integer]) -> Bool {
  proved require row.size == basis.column_count

  basis.rows.any(step => not dot(row, step).is_zero())
}

// Moves the probe as far from the wall as it can go.
fn Survey.measure(edit self, wall: Inequality, edit probe: Region, edit effort: Effort)
    fails OutOfEffort {
  proved require wall.coefficients.size == @outward.size and probe.width() == @outward.size
  claim @outward.size == (old @outward).size and probe.width() == @outward.size
  claim effort.remaining() <= (old effort).remaining()

  if probe.climb(wall.coefficients, edit effort) is some(direction) {
    add_multiple(edit @outward, Integer(1), direction)
  } else {
    @depths.push(Depth.of(wall.coefficients, probe.slack(wall, probe.corner()), probe.denominator))
  }
}

// The distance is slack / denominator.
fn Depth.of(row: [Integer], slack: Integer, denominator: Integer) -> Depth {
  require not denominator.is_zero()
  claim result.row == row

  parts = slack.times(Integer(parts_per_unit)).divide(denominator).quotient
  Depth { row, parts: if parts.sign() > 0 { parts } else { Integer(1) } }
}

fn gauges_of(depths: [Depth], width: Size) -> Matrix {
  proved require every depth in depths { depth.row.size == width }
  claim result.column_count == width

  var deepest = Integer(1), gauges = Matrix.zero(depths.size, width)
  for depth in depths {
    if depth.parts.compare(deepest) > 0 { deepest = depth.parts }
  }

  for i, depth in depths {
    scale = deepest.times(Integer(2)).nearest_quotient(depth.parts)
    for j, entry in depth.row { gauges.set(i, j, entry.times(scale)) }
  }

  gauges
}
