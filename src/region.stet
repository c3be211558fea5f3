// The points that meet some inequalities, fractions included, and the simplex method on them.
//
// A region stands at a corner, where a wall is tight for each unknown. Each tight wall has an edge,
// which leads away from it and along the others. Wherever there's a choice of walls, the first is
// taken, which is Bland's rule against going in circles.

import ./draft { DraftTerm, Reason }
import ./effort { Effort, OutOfEffort, longest }
import ./evidence { Inequality, at_most }
import ./factors { in_lowest_terms }
import ./integer { Integer }
import ./limits { System, value_at }
import ./matrix { Matrix, as_row, dot, entries_at, opposite_of }

// The source is how an argument cites the inequality, and has a weight of 1 or -1. The length is
// that of its longest number.
pub type Wall { pub readonly inequality: Inequality, pub readonly source: DraftTerm, length: Size }

pub fn Wall.new(take inequality: Inequality, reason: Reason, sign: Int = 1) -> Wall {
  claim result.inequality == old inequality

  length = max(longest(inequality.coefficients), inequality.lowest.limb_count())
  Wall { inequality, source: DraftTerm { weight: Integer(sign), reason }, length }
}

pub fn Wall.restricted_to(self, unknowns: [Int]) -> Wall {
  proved require every j in unknowns { 0 <= j < @inequality.coefficients.size }
  claim result.inequality.coefficients.size == unknowns.size

  coefficients = entries_at(@inequality.coefficients, unknowns)
  Wall { ..self, inequality: Inequality { coefficients, lowest: @inequality.lowest } }
}

pub fn walls_of(system: System) -> List<Wall> {
  claim every wall in result {
    wall.inequality.coefficients.size == system.equations.column_count
  }

  var walls = List<Wall>()
  for i, coefficients in system.equations.rows {
    walls.push(
      Wall(Inequality { coefficients, lowest: system.right_side[i] }, :given(:equation(i)))
    )
    walls.push(Wall(at_most(coefficients, system.right_side[i]), :given(:equation(i)), sign: -1))
  }

  for i, limit in system.limits {
    if limit.lowest is some(lowest) {
      walls.push(Wall(Inequality { coefficients: limit.coefficients, lowest }, :given(:lowest(i))))
    }

    if limit.highest is some(highest) {
      walls.push(Wall(at_most(limit.coefficients, highest), :given(:highest(i))))
    }
  }

  walls
}

pub type Region {
  pub readonly walls: List<Wall>,
  // Each edge's wall. Until it has one, its unknown is held at 0, and it can be taken either way.
  tight: List<Size?>,
  // The inverse of the tight walls' matrix, transposed, and times the denominator.
  edges: Matrix,
  pub readonly denominator: Integer,
}
  claim @edges.rows.size == @tight.size and @edges.column_count == @tight.size
  claim every wall in @walls { wall.inequality.coefficients.size == @tight.size }
  claim every entry in @tight {
    if entry is some(wall) { wall < @walls.size }
  }
  claim @denominator.value() > 0

pub spec fn Region.width(self) -> Int { @tight.size }

pub fn Region.new(take walls: List<Wall>, width: Size) -> Region {
  proved require every wall in walls { wall.inequality.coefficients.size == width }
  claim result.width() == width

  tight = List<Size?>.filled(width, none)
  Region { walls, tight, edges: Matrix.identity(width), denominator: Integer(1) }
}

// Of two walls with the same coefficients, only the stricter is kept. Returns whether this one is.
pub fn Region.add(edit self, take wall: Wall) -> Bool {
  proved require wall.inequality.coefficients.size == @width()
  claim @width() == (old self).width()

  same = @walls.find_where(other => other.inequality.coefficients == wall.inequality.coefficients)
  if same is some(i) {
    if wall.inequality.lowest.compare(@walls[i].inequality.lowest) <= 0 { return false }
    @walls[i] = wall
  } else {
    @walls.push(wall)
  }

  true
}

// Returns the corner, times the denominator.
pub fn Region.corner(self) -> List<Integer> {
  claim result.size == @width()

  @edges.combine_rows(@tight.map(entry => {
    if entry is some(wall) { @walls[wall].inequality.lowest } else { Integer(0) }
  }))
}

// Returns the corner itself, or none if it has a fraction.
pub fn Region.whole_corner(self) -> List<Integer>? {
  claim if result is some(point) { point.size == @width() }

  divisions = @corner().map(entry => entry.divide(@denominator))
  if divisions.any(division => not division.remainder.is_zero()) { return none }
  divisions.map(division => division.quotient)
}

// Returns how far the corner is inside the wall, times the denominator.
pub fn Region.slack(self, inequality: Inequality, corner: [Integer]) -> Integer {
  proved require inequality.coefficients.size == corner.size

  var slack = dot(inequality.coefficients, corner)
  slack.add_product(inequality.lowest, @denominator.negated())
  slack
}

// Moves to a corner that's within all of the walls. If the region is empty, it returns terms that
// add up to a contradiction.
pub fn Region.enter(edit self, edit effort: Effort) -> List<DraftTerm>? fails OutOfEffort {
  claim @width() == (old self).width()
  claim effort.remaining() <= (old effort).remaining()
  claim if succeeds { effort.remaining() < (old effort).remaining() }

  loop {
    decreases effort.remaining()

    corner = @corner()
    @pay_for_pass(corner, edit effort)
    broken = try @walls.find_where(wall => @slack(wall.inequality, corner).sign() < 0)
    rates = @rates_of(@walls[broken].inequality.coefficients)
    edge = @edge_that_raises(rates) else return @contradiction(broken, rates)
    @turn(edge, broken, rates, edit effort)
  }
}

// Moves from a corner within the walls to one where the row is greatest. If it has no greatest
// value, this returns a direction in which it grows, and in which no wall comes nearer.
pub fn Region.climb(edit self, row: [Integer], edit effort: Effort) -> List<Integer>?
    fails OutOfEffort {
  proved require row.size == @width()
  claim @width() == (old self).width() and @walls == old @walls
  claim effort.remaining() <= (old effort).remaining()
  claim if succeeds and result is some(direction) { direction.size == @width() }

  loop {
    decreases effort.remaining()

    corner = @corner()
    @pay_for_pass(corner, edit effort)
    rates = @rates_of(row)
    edge = try @edge_that_raises(rates)
    if rates[edge].sign() < 0 { @edges.negate_row(edge) }
    direction = @edges.rows[edge]
    wall = @first_wall_ahead(corner, direction) else return in_lowest_terms(direction)
    @turn(edge, wall, @rates_of(@walls[wall].inequality.coefficients), edit effort)
  }
}

fn Region.pay_for_pass(self, corner: [Integer], edit effort: Effort) fails OutOfEffort {
  claim effort.remaining() <= (old effort).remaining()
  claim if succeeds { effort.remaining() < (old effort).remaining() }

  length = max(longest(corner), @denominator.limb_count())
  effort.spend(@walls.size, @tight.size, length)
  for wall in @walls {
    if wall.length > length { effort.spend(0, @tight.size, wall.length) }
  }
}

// Returns how fast the row's value grows along each edge.
fn Region.rates_of(self, row: [Integer]) -> List<Integer> {
  proved require row.size == @tight.size
  claim result.size == @tight.size
  claim every i, rate in result { rate.value() == value_at(row, as_row(@edges.rows[i])) }

  @edges.rows.map(edge => dot(row, edge))
}

fn Region.edge_that_raises(self, rates: [Integer]) -> Size? {
  proved require rates.size == @tight.size
  claim if result is some(edge) { edge < rates.size and rates[edge].value() != 0 }

  var best: (Size, Size)? = none
  for edge, rate in rates {
    if rate.is_zero() { continue }
    wall = @tight[edge] else return edge
    if rate.sign() > 0 and (best is not some((_, first)) or wall < first) { best = (edge, wall) }
  }

  best.map(((edge, _)) => edge)
}

fn Region.first_wall_ahead(self, corner: [Integer], direction: [Integer]) -> Size? {
  proved require corner.size == @tight.size and direction.size == @tight.size
  claim if result is some(wall) {
    wall < @walls.size and value_at(@walls[wall].inequality.coefficients, as_row(direction)) < 0
  }

  // A wall is slack / speed away, and the nearest starts as 1 / 0.
  var nearest: Size? = none, nearest_slack = Integer(1), nearest_speed = Integer(0)
  for i, wall in @walls {
    speed = dot(wall.inequality.coefficients, direction).negated()
    if speed.sign() <= 0 { continue }
    slack = @slack(wall.inequality, corner)
    if slack.times(nearest_speed).compare(nearest_slack.times(speed)) < 0 {
      nearest = i
      nearest_slack = slack
      nearest_speed = speed
    }
  }

  nearest
}

// No edge leads toward the broken wall, so the tight walls cancel it, and leave what it's broken
// by.
fn Region.contradiction(self, broken: Size, rates: [Integer]) -> List<DraftTerm> {
  proved require broken < @walls.size and rates.size == @tight.size

  weights = in_lowest_terms(opposite_of(rates) + [@denominator])
  var terms = List<DraftTerm>()
  for i, weight in weights {
    wall = (if i < @tight.size { @tight[i] } else { broken }) else continue
    source = @walls[wall].source
    if not weight.is_zero() {
      terms.push(DraftTerm { ..source, weight: weight.times(source.weight) })
    }
  }

  terms
}

// Makes the wall tight in place of the edge's own. As in Bareiss's elimination, the denominator is
// a determinant, so each division is exact.
fn Region.turn(edit self, edge: Size, wall: Size, rates: [Integer], edit effort: Effort)
    fails OutOfEffort {
  proved require edge < rates.size == @tight.size and wall < @walls.size
  proved require rates[edge].value() != 0
  claim @width() == (old self).width() and @walls == old @walls
  claim effort.remaining() <= (old effort).remaining()

  pivot = rates[edge].abs()
  if rates[edge].sign() < 0 { @edges.negate_row(edge) }
  inward = copy @edges.rows[edge]
  for i, rate in rates {
    if i == edge or (rate.is_zero() and pivot == @denominator) { continue }
    effort.spend(
      2,
      inward.size,
      max(longest(@edges.rows[i]) + pivot.limb_count(), longest(inward) + rate.limb_count()),
    )
    opposite = rate.negated()
    for j, entry in inward {
      var sum = @edges.rows[i][j].times(pivot)
      sum.add_product(opposite, entry)
      @edges.set(i, j, sum.divide(@denominator).quotient)
    }
  }

  @tight[edge] = wall
  @denominator = pivot
}
