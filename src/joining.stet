// Joins what each group's search found into an answer about the whole system.
//
// The argument for a best value takes the groups in turn. It assumes that one does better than was
// found, and rules that out with the group's draft, which leaves the reverse assumed. At the end,
// those reversed assumptions add up to contradict the limit that asks for a better total.
//
// As in search.stet, nothing here is trusted, and a `proved require` may call only spec functions.

import ./draft { Draft, DraftTerm }
import ./effort { Effort, OutOfEffort }
import ./evidence { Evidence, Fact, Inequality, Line, Term }
import ./goals { Goal }
import ./integer { Integer }
import ./limits { System }
import ./search { Findings, better_than, has_width }

// The positions of a group's unknowns among the whole system's, of which there are `width`.
pub type Placement { pub readonly unknowns: List<Int>, pub readonly width: Size }
  claim every j in @unknowns { 0 <= j < @width }

pub fn Placement.new(unknowns: [Int], width: Size) -> Placement {
  proved require every j in unknowns { 0 <= j < width }
  claim result.unknowns == unknowns and result.width == width

  Placement { unknowns, width }
}

// The answer so far, from the groups that have a solution.
pub type Joined {
  solution: List<Integer>,
  step: List<Integer>? = none,
  lines: List<Line> = [],
  // The lines leave one assumption for each group's best value, and these cite them.
  bounds: List<Term> = [],
}

pub spec fn Joined.width(self) -> Int { @solution.size }

// It starts from a solution of the equations, which stands for any group that isn't searched.
pub fn Joined.new(particular: [Integer]) -> Joined {
  claim result.width() == particular.size

  Joined { solution: particular }
}

pub fn Joined.is_endless(self) -> Bool { @step is not none }

// Takes in a group's solution, and what its search for this gain showed about better ones.
pub fn Joined.add(
  edit self,
  placement: Placement,
  point: [Integer],
  gain: List<Integer>?,
  findings: Findings<Draft>,
  edit effort: Effort,
) fails OutOfEffort {
  proved require placement.width == @width() and has_width(findings, placement.unknowns.size)
  proved require point.size == placement.unknowns.size
  proved require if gain is some(row) { row.size == point.size }
  claim @width() == (old self).width()
  claim effort.remaining() <= (old effort).remaining()

  placement.write(point, edit @solution)
  if findings.step is some(direction) {
    @step = placement.widened(direction)
  } else if gain is some(row) {
    @lines.push(placement.assumption_of(better_than(point, row)))
    @bounds.push(Term { weight: Integer(1), fact: :assumption(@bounds.size) })
    @lines.append(placement.lines_of(findings.why, @bounds.size, edit effort))
  }
}

// Returns the whole system's findings, once every group has been added.
pub fn Joined.finish(take self, system: System, goal: Goal?) -> Findings<Evidence> {
  claim result.solution is some(x) and x.size == (old self).width()

  if goal is some(wanted) {
    @lines.push(:contradiction(@bounds + [cite_better_total(wanted, system)]))
  }

  Findings { solution: @solution, why: Evidence.argument(@lines), step: @step }
}

// A check of an Optimum adds the limit that asks for a better total after the system's own.
fn cite_better_total(goal: Goal, system: System) -> Term {
  position = system.limits.size
  Term {
    weight: Integer(1),
    fact: if goal is :least(_) { :highest(position) } else { :lowest(position) },
  }
}

// If one group has no solution, its draft alone shows that the whole system has none.
pub fn refutation(placement: Placement, draft: Draft, edit effort: Effort) -> Findings<Evidence>
    fails OutOfEffort {
  proved require draft.width == placement.unknowns.size
  claim if succeeds { result.solution is none }

  Findings { solution: none, why: Evidence.argument(placement.lines_of(draft, 0, edit effort)) }
}

// Rewrites a group's draft for the whole system, to follow some earlier assumptions.
fn Placement.lines_of(self, draft: Draft, earlier: Size, edit effort: Effort) -> List<Line>
    fails OutOfEffort {
  proved require draft.width == @unknowns.size
  claim effort.remaining() <= (old effort).remaining()

  effort.spend(draft.lines.size, @width, 0)
  draft.lines.map(line => match line {
    :assume(inequality) => @assumption_of(inequality)
    :contradiction(terms) => Line.contradiction(terms.map(term => numbered(term, earlier)))
  })
}

// The draft's own assumptions follow the earlier ones. If it has a best solution, the last of those
// is the one that `Joined.add` made, to ask for a better.
pub fn numbered(term: DraftTerm, earlier: Size) -> Term {
  fact = match term.reason {
    :given(given) => given
    :assumed(position) => Fact.assumption(earlier + position)
    :better_than_best => Fact.assumption(earlier - 1)
  }

  Term { weight: term.weight, fact }
}

fn Placement.assumption_of(self, inequality: Inequality) -> Line {
  proved require inequality.coefficients.size == @unknowns.size

  :assume(Inequality { coefficients: @widened(inequality.coefficients), lowest: inequality.lowest })
}

// Gives the other groups' unknowns a zero.
fn Placement.widened(self, entries: [Integer]) -> List<Integer> {
  proved require entries.size == @unknowns.size

  var whole = List.filled(@width, Integer(0))
  @write(entries, edit whole)
  whole
}

// Writes the group's entries into a vector of the whole system.
fn Placement.write(self, entries: [Integer], edit whole: [Integer]) {
  proved require entries.size == @unknowns.size and whole.size == @width

  for i, j in @unknowns { whole[j] = entries[i] }
}
