import random
import ../test_helpers/drawn_systems { Sketch, draw_row, plain_system_of }
import ./evidence { Evidence }
import ./joining { numbered }
import ./limits { Limit }
import ./matrix { vector }

fn is_inside(region: Region) -> Bool {
  region.walls.all(wall => region.slack(wall.inequality, region.corner()).sign() >= 0)
}

test "the best corner may be a fraction" {
  limits = [Limit.of([2, 1], highest: 4), Limit.of([1, 2], highest: 4)]
  var region = Region(walls_of(System(Matrix.zero(0, 2), [], limits)), 2), effort = Effort(1000)
  expect region.enter(edit effort) is none and region.climb(vector([1, 1]), edit effort) is none
  expect region.corner() == vector([4, 4]) and region.denominator == Integer(3)
  expect region.climb(vector([1, 0]), edit effort) == vector([1, -2])

  var nothing = Effort(each(0, -1, Int.min_value()))
  expect region.enter(edit nothing) fails OutOfEffort {}
}

test "an empty region has evidence, and any other has a top or a way up" (sketch: Sketch) {
  system = plain_system_of(sketch).exact()
  var region = Region(walls_of(system), system.unknown_count())
  var effort = Effort(100_000), rng = random.new(sketch.seed)
  if region.enter(edit effort) is some(terms) {
    expect Evidence.argument([:contradiction(terms.map(term => numbered(term, 0)))])
      .rules_out(system)
    return
  }

  row = vector(draw_row(edit rng, system.unknown_count(), 3))
  way_up = region.climb(row, edit effort)
  expect is_inside(region)
  if way_up is some(direction) {
    expect dot(row, direction).sign() > 0
    expect region.walls.all(wall => dot(wall.inequality.coefficients, direction).sign() >= 0)
    return
  }

  // Nothing is higher, by even a hundredth of the denominator's part.
  fineness = region.denominator.times(Integer(100))
  higher = Inequality {
    coefficients: row.map(n => n.times(fineness)),
    lowest: dot(row, region.corner()).times(Integer(100)).plus(Integer(1)),
  }

  expect region.add(Wall(higher, :assumed(0)))
  expect region.enter(edit effort) is not none
}
