// The search for a whole-number point of a region, which writes its argument as it goes.
//
// It picks a coordinate in which the region is thin, and sweeps through its values, outward from
// the region's corner. Each value leaves a slice with one dimension less, and a sweep ends where
// the rest of the region is empty.
//
// A gain is a row to make greatest. With one, the corner is always the region's best. Each solution
// that's found adds a wall that shuts out all but better ones, and the search goes on until it has
// ruled those out too. That wall only ever gets stricter, so the contradictions that have cited it
// stay true.
//
// Nothing here is trusted. questions.stet checks each answer before a caller gets it.
//
// A `proved require` here has to call only spec functions, or an importer can't prove that the
// search never panics, which slow/importer.sh shows.

import ./draft { Draft, Reason }
import ./effort { Effort, OutOfEffort }
import ./evidence { Inequality, at_most }
import ./integer { Integer }
import ./matrix { dot }
import ./region { Region, Wall }
import ./shape { Shape }
import ./slice { Slice }

// If there's no solution, `why` shows that. If there is one, and a goal, it shows that none is
// better, unless there's a step that improves on it without end. It's a Draft for one group, and
// Evidence for a whole system.
pub data Findings<Why> { solution: List<Integer>?, why: Why, step: List<Integer>? = none }

pub spec fn has_width(findings: Findings<Draft>, width: Int) -> Bool {
  (if findings.solution is some(x) { x.size == width })
    and findings.why.width == width
    and (if findings.step is some(step) { step.size == width })
}

// The part of the search that some assumptions leave.
type Case {
  region: Region,
  slice: Slice,
  // During a sweep, the assumption whose edge is the next slice.
  front: Inequality? = none,
}

spec fn Case.has_width(self, width: Int) -> Bool {
  @region.width() == width
    and @slice.width() == width
    and if @front is some(front) { front.coefficients.size == width }
}

pub fn search(
  region: Region,
  slice: Slice,
  gain: List<Integer>?,
  edit effort: Effort,
) -> Findings<Draft> fails OutOfEffort {
  spec width = region.width()

  proved require slice.width() == width and if gain is some(row) { row.size == width }
  claim effort.remaining() <= (old effort).remaining()
  claim if succeeds { has_width(result, width) }

  var solution: List<Integer>? = none, step: List<Integer>? = none
  var argument = Draft(slice.basis.column_count), postponed = List<Case>()
  var case = Case { region, slice }
  loop {
    decreases effort.remaining()
    invariant case.has_width(width) and every other in postponed { other.has_width(width) }

    // A smaller region may be thin in another direction, so its sweep starts again.
    if gain is some(row) and solution is some(best) {
      if case.region.add(Wall(better_than(best, row), :better_than_best)) { case.front = none }
    }

    if case.region.enter(edit effort) is some(terms) {
      argument.contradict(terms)
      case = postponed.pop() else break
      continue
    }

    if gain is some(row) and step is none { step = case.region.climb(row, edit effort) }

    if case.find_point(edit effort) is some(point) {
      solution = point
      if gain is none or step is not none { break }
      continue
    }

    // A slice of one point would have been a whole corner, so there's a coordinate to split.
    assumption = case.next_assumption() else break
    reason = argument.assume(assumption)
    postponed.push(case.split(assumption, reason))
  }

  Findings { solution, why: argument, step }
}

pub fn better_than(best: [Integer], gain: [Integer]) -> Inequality {
  proved require best.size == gain.size
  claim result.coefficients.size == best.size

  Inequality { coefficients: gain, lowest: dot(gain, best).plus(Integer(1)) }
}

// Returns a whole-number point if one is at hand. Otherwise it leaves the case ready for a split.
fn Case.find_point(edit self, edit effort: Effort) -> List<Integer>? fails OutOfEffort {
  spec width = (old @region).width()

  proved require @has_width(width)
  claim @has_width(width)
  claim if succeeds and result is some(point) { point.size == width }
  claim effort.remaining() <= (old effort).remaining()

  if @region.whole_corner() is some(point) { return point }
  if @front is not none or @slice.basis.rows.size == 1 { return none }

  shape = Shape.of(@region, @slice.basis, edit effort)
  if shape.gauges.rows.is_empty() { return @slice.point_in_open(@region, shape.outward) }
  @slice.fit(shape, edit effort)
  none
}

// In a sweep, that's to stay in the front's slice. Otherwise it's to start a sweep, at the value
// that's nearest to the corner, and heading away from it.
fn Case.next_assumption(self) -> Inequality? {
  proved require @has_width(@region.width())
  claim if result is some(assumption) { assumption.coefficients.size == @region.width() }

  if @front is some(front) { return at_most(front.coefficients, front.lowest) }
  coordinate = try @slice.last_coordinate()
  value = dot(coordinate, @region.corner())
  nearest = value.nearest_quotient(@region.denominator)
  if nearest.times(@region.denominator).compare(value) < 0 { return at_most(coordinate, nearest) }
  Inequality { coefficients: coordinate, lowest: nearest }
}

// Makes the assumption, and returns the case in which it's false.
fn Case.split(edit self, assumption: Inequality, reason: Reason) -> Case {
  spec width = assumption.coefficients.size

  proved require @has_width(width)
  claim @has_width(width) and result.has_width(width)

  was_sweeping = @front is not none
  var other = copy self
  other.assume(assumption.reversed(), reason)
  @assume(assumption, reason)
  if was_sweeping {
    @front = none
    @slice.fix_last_coordinate()
  }

  other
}

fn Case.assume(edit self, inequality: Inequality, reason: Reason) {
  proved require @has_width(inequality.coefficients.size)
  claim @has_width(inequality.coefficients.size)

  _ = @region.add(Wall(inequality, reason))
  @front = inequality
}
