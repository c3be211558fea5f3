// The search for a whole-number point of a region, which writes its argument as it goes.
//
// It picks a coordinate in which the region is thin, and sweeps through its values, outward from
// the region's corner. Each value leaves a slice with one dimension less, and a sweep ends where
// the rest of the region is empty.
//
// With a goal, the corner is always the region's best. Each solution that's found adds a wall that
// shuts out all but better ones, and the search goes on until it has ruled those out too. That wall
// only ever gets stricter, so the contradictions that have cited it stay true.
//
// Nothing here is trusted. questions.stet checks each answer before a caller gets it.
//
// A `proved require` here has to call only spec functions, or an importer can't prove that the
// search never panics, which slow/importer.sh shows.

import ./effort { Effort, OutOfEffort }
import ./evidence { Evidence, Fact, Inequality, Line, at_most }
import ./goals { Goal }
import ./integer { Integer }
import ./limits { System }
import ./matrix { dot, opposite_of }
import ./region { Region, Wall }
import ./shape { Shape }
import ./slice { Slice }
import ./systems { Solutions }

// If there's no solution, the evidence says why. If there is one, the evidence shows that it's the
// best for the goal, unless there's a step that improves on it without end.
pub data Findings {
  solution: List<Integer>?,
  evidence: Evidence = :argument([]),
  step: List<Integer>? = none,
}

// The part of the search that some assumptions leave.
type Case {
  region: Region,
  slice: Slice,
  // During a sweep, the assumption whose edge is the next slice.
  front: Inequality? = none,
  assumption_count: Size = 0,
}

spec fn Case.has_width(self, width: Int) -> Bool {
  @region.width() == width
    and @slice.width() == width
    and if @front is some(front) { front.coefficients.size == width }
}

// The solutions are those of the equations alone.
pub fn search(system: System, solutions: Solutions, goal: Goal?, edit effort: Effort) -> Findings
    fails OutOfEffort {
  spec width = system.equations.column_count

  proved require solutions.particular.size == width and solutions.comes_from_transform()
  proved require if goal is some(wanted) { wanted.width() == width }
  claim if succeeds and result.solution is some(x) { x.size == width }

  var solution: List<Integer>? = none, step: List<Integer>? = none
  var lines = List<Line>(), postponed = List<Case>()
  var case = Case { region: Region.of(system), slice: Slice.of(solutions) }
  loop {
    decreases effort.remaining()
    invariant case.has_width(width) and every other in postponed { other.has_width(width) }
    invariant case.assumption_count <= lines.size
      and every other in postponed { other.assumption_count <= lines.size }

    // A smaller region may be thin in another direction, so its sweep starts again.
    if goal is some(wanted) and solution is some(best) {
      if case.region.add(wall_to_beat(best, wanted, system)) { case.front = none }
    }

    if case.region.enter(edit effort) is some(terms) {
      lines.push(:contradiction(terms))
      case = postponed.pop() else break
      continue
    }

    if goal is some(wanted) and step is none {
      step = case.region.climb(gain_of(wanted), edit effort)
    }

    if case.find_point(edit effort) is some(point) {
      solution = point
      if goal is none or step is not none { break }
      continue
    }

    // A slice of one point would have been a whole corner, so there's a coordinate to split.
    assumption = case.next_assumption() else break
    lines.push(:assume(assumption))
    postponed.push(case.split(assumption))
  }

  Findings { solution, evidence: :argument(lines), step }
}

// Returns the row that's greatest where the goal is best met.
fn gain_of(goal: Goal) -> List<Integer> {
  claim result.size == goal.width()

  match goal {
    :least(row) => opposite_of(row)
    :greatest(row) => row
  }
}

// Evidence cites it as the limit that follows the system's own.
fn wall_to_beat(best: [Integer], goal: Goal, system: System) -> Wall {
  proved require best.size == goal.width()
  claim result.inequality.coefficients.size == best.size

  gain = gain_of(goal)
  fact: Fact = if goal is :least(_) {
    :highest(system.limits.size)
  } else {
    :lowest(system.limits.size)
  }

  Wall(Inequality { coefficients: gain, lowest: dot(gain, best).plus(Integer(1)) }, fact)
}

// Returns a whole-number point if one is at hand. Otherwise it leaves the case ready for a split.
fn Case.find_point(edit self, edit effort: Effort) -> List<Integer>? fails OutOfEffort {
  spec width = (old @region).width()

  proved require @has_width(width)
  claim @has_width(width) and @assumption_count == old @assumption_count
  claim if succeeds and result is some(point) { point.size == width }
  claim effort.remaining() <= (old effort).remaining()

  if @region.whole_corner() is some(point) { return point }
  if @front is not none or @slice.basis.rows.size == 1 { return none }

  shape = Shape.of(@region, @slice.basis, edit effort)
  if shape.gauges.rows.is_empty() { return @slice.point_in_open(@region, shape.outward) }
  @slice.fit(shape, edit effort)
  none
}

// In a sweep, that's to stay in the front's slice. Otherwise it's to start a sweep, at the value
// that's nearest to the corner, and heading away from it.
fn Case.next_assumption(self) -> Inequality? {
  proved require @has_width(@region.width())
  claim if result is some(assumption) { assumption.coefficients.size == @region.width() }

  if @front is some(front) { return at_most(front.coefficients, front.lowest) }
  coordinate = try @slice.last_coordinate()
  value = dot(coordinate, @region.corner())
  nearest = value.nearest_quotient(@region.denominator)
  if nearest.times(@region.denominator).compare(value) < 0 { return at_most(coordinate, nearest) }
  Inequality { coefficients: coordinate, lowest: nearest }
}

// Makes the assumption, and returns the case in which it's false.
fn Case.split(edit self, assumption: Inequality) -> Case {
  spec width = assumption.coefficients.size

  proved require @has_width(width) and @assumption_count < 1 << 56
  claim @has_width(width) and result.has_width(width)
  claim result.assumption_count == @assumption_count == old @assumption_count + 1

  was_sweeping = @front is not none
  var other = copy self
  other.assume(assumption.reversed())
  @assume(assumption)
  if was_sweeping {
    @front = none
    @slice.fix_last_coordinate()
  }

  other
}

fn Case.assume(edit self, inequality: Inequality) {
  proved require @has_width(inequality.coefficients.size) and @assumption_count < 1 << 56
  claim @has_width(inequality.coefficients.size) and @assumption_count == old @assumption_count + 1

  _ = @region.add(Wall(inequality, :assumption(@assumption_count)))
  @assumption_count += 1
  @front = inequality
}
