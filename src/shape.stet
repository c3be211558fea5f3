// How far a region reaches from each of its walls, which says in what directions it's thin.

import ./effort { Effort, OutOfEffort }
import ./evidence { Inequality }
import ./integer { Integer }
import ./matrix { Matrix, add_multiple, dot }
import ./region { Region }

pub type Shape {
  // The coefficients of the walls that the region stays within some distance of. Each row is scaled
  // so that its value varies by about as much over the region as the others' do. So a step that
  // changes them all little is short, for the region's size in that direction.
  pub readonly gauges: Matrix,
  // A direction that leads away from all of the other walls, and never out of the region.
  pub readonly outward: List<Integer>,
}
  claim @outward.size == @gauges.column_count

// How far the region reaches from a wall. It's counted in parts, of which a flat region has one, so
// that it differs from a region that's almost 1 deep.
type Depth { row: List<Integer>, parts: Integer }
  claim @parts.value() > 0

const parts_per_unit = 16

// The region has to stand within its walls. It lies along the basis, so a wall that none of the
// basis's rows approaches is left out.
pub fn Shape.of(take region: Region, basis: Matrix, edit effort: Effort) -> Shape
    fails OutOfEffort {
  proved require region.width() == basis.column_count
  claim if succeeds { result.outward.size == basis.column_count }
  claim effort.remaining() <= (old effort).remaining()

  var outward = List.filled(basis.column_count, Integer(0))
  var depths = List<Depth>()
  for wall in copy region.walls {
    invariant effort.remaining() <= (old effort).remaining()
    invariant region.width() == basis.column_count and outward.size == basis.column_count
    invariant every depth in depths { depth.row.size == basis.column_count }

    row = wall.inequality.coefficients
    if basis.rows.all(step => dot(row, step).is_zero()) { continue }
    if region.climb(row, edit effort) is some(direction) {
      add_multiple(edit outward, Integer(1), direction)
    } else {
      depths.push(Depth.of(region, wall.inequality))
    }
  }

  Shape { gauges: gauges_of(depths, basis.column_count), outward }
}

// The region has to stand as far from the wall as it can.
fn Depth.of(region: Region, wall: Inequality) -> Depth {
  proved require wall.coefficients.size == region.width()
  claim result.row.size == region.width()

  slack = region.slack(wall, region.corner()).times(Integer(parts_per_unit))
  parts = slack.divide(region.denominator).quotient
  Depth { row: wall.coefficients, parts: if parts.sign() > 0 { parts } else { Integer(1) } }
}

fn gauges_of(depths: [Depth], width: Size) -> Matrix {
  proved require every depth in depths { depth.row.size == width }
  claim result.column_count == width

  var deepest = Integer(1), gauges = Matrix.zero(depths.size, width)
  for depth in depths {
    if depth.parts.compare(deepest) > 0 { deepest = depth.parts }
  }

  for i, depth in depths {
    scale = deepest.times(Integer(2)).nearest_quotient(depth.parts)
    for j, entry in depth.row { gauges.set(i, j, entry.times(scale)) }
  }

  gauges
}
