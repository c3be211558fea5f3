// How far a region reaches from each of its walls, which says in what directions it's thin.

import ./effort { Effort, OutOfEffort }
import ./integer { Integer }
import ./matrix { Matrix, add_multiple, dot }
import ./region { Region }

pub type Shape {
  // The coefficients of the walls that the region stays within some distance of. Each row is scaled
  // so that its value varies by about as much over the region as the others' do. So a step that
  // changes them all little is short, for the region's size in that direction.
  pub readonly gauges: Matrix,
  // A direction that leads away from all of the other walls, and never out of the region.
  pub readonly outward: List<Integer>,
}
  claim @outward.size == @gauges.column_count

// A depth is measured in this many parts, so that a flat region differs from one that's almost 1
// deep.
const parts = 16

// The region has to stand within its walls. It lies along the basis, so a wall that none of the
// basis's rows approaches is left out.
pub fn Shape.of(take region: Region, basis: Matrix, edit effort: Effort) -> Shape
    fails OutOfEffort {
  proved require region.width() == basis.column_count
  claim if succeeds { result.outward.size == basis.column_count }
  claim effort.remaining() <= (old effort).remaining()

  var outward = List.filled(basis.column_count, Integer(0))
  var depths = List<(List<Integer>, Integer)>(), deepest = Integer(1)
  for wall in copy region.walls {
    invariant effort.remaining() <= (old effort).remaining()
    invariant every entry in depths { entry.0.size == basis.column_count and entry.1.value() > 0 }

    row = wall.inequality.coefficients
    if basis.rows.all(step => dot(row, step).is_zero()) { continue }
    if region.climb(row, edit effort) is some(direction) {
      add_multiple(edit outward, Integer(1), direction)
      continue
    }

    slack = region.slack(wall.inequality, region.corner()).abs()
    depth = slack.times(Integer(parts)).divide(region.denominator).quotient.plus(Integer(1))
    if depth.compare(deepest) > 0 { deepest = depth }
    depths.push((row, depth))
  }

  var gauges = Matrix.zero(depths.size, basis.column_count)
  for i, (row, depth) in depths {
    scale = deepest.times(Integer(2)).nearest_quotient(depth)
    for j, entry in row { gauges.set(i, j, entry.times(scale)) }
  }

  Shape { gauges, outward }
}
