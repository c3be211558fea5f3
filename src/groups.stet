// Splits the unknowns into groups that share no equation or limit, searches each group alone, and
// joins what's found into an answer about the whole system. A search of them all at once would go
// through each group's cases again for each case of the others.
//
// The argument for a best value takes the groups in turn. It assumes that one does better than was
// found, and rules that out, which leaves the reverse assumed. At the end, those reversed
// assumptions add up to contradict the limit that asks for a better total.
//
// As in search.stet, nothing here is trusted, and a `proved require` may call only spec functions.

import ./draft { Draft, DraftTerm }
import ./effort { Effort, OutOfEffort }
import ./evidence { Evidence, Fact, Inequality, Line, Term }
import ./goals { Goal }
import ./integer { Integer }
import ./limits { System }
import ./matrix { entries_at, opposite_of }
import ./region { Region, Wall, walls_of }
import ./search { Findings, better_than, search }
import ./slice { Slice }

// The region, the slice and the gain have only the group's own unknowns.
type Group {
  // Their positions among the whole system's, of which there are `width`.
  unknowns: List<Int>,
  width: Size,
  region: Region,
  slice: Slice,
  gain: List<Integer>?,
  // The steps that its next search may take.
  share: Int = 4096,
}
  claim every j in @unknowns { 0 <= j < @width }
  claim @region.width() == @unknowns.size and @slice.width() == @unknowns.size
  claim if @gain is some(row) { row.size == @unknowns.size }
  claim @share > 0

// The equations alone are solved by `particular`, and their other solutions lie along the slice.
pub fn search_groups(
  system: System,
  particular: [Integer],
  slice: Slice,
  goal: Goal?,
  edit effort: Effort,
) -> Findings<Evidence> fails OutOfEffort {
  proved require particular.size == slice.width() == system.equations.column_count
  proved require if goal is some(wanted) { wanted.width() == system.equations.column_count }
  claim if succeeds and result.solution is some(x) { x.size == system.equations.column_count }

  var waiting = Deque.of(groups_of(system, slice, goal, edit effort))
  var solution = copy particular, step: List<Integer>? = none
  var lines = List<Line>(), bounds = List<Term>()
  while waiting.pop_front() is some(group) {
    decreases effort.remaining()
    invariant solution.size == system.equations.column_count
      and every other in waiting { other.width == solution.size }

    // Once one group improves without end, any solution will do for the others.
    gain = if step is none { group.gain } else { none }

    // A hard group mustn't hide that another has no solution. So while others wait, it only gets a
    // share of the effort, and if that runs out, it starts again after them with four times as
    // much.
    effort.spend(group.region.walls.size, group.unknowns.size, 0)
    var share = effort.set_aside(if waiting.is_empty() { Int.max_value() } else { group.share })
    outcome = search(group.region, group.slice, gain, edit share) catch OutOfEffort {} {
      waiting.push_back(Group { ..group, share: group.share.checked_mul(4) else Int.max_value() })
      continue
    }

    effort.take_back(share)
    point = outcome.solution else {
      evidence = Evidence.argument(group.widened_lines(outcome.why, 0, edit effort))
      return Findings { solution: none, why: evidence }
    }

    group.place(point, edit solution)
    if outcome.step is some(direction) {
      step = group.widened(direction)
    } else if gain is some(row) {
      lines.push(group.assumption_of(better_than(point, row)))
      bounds.push(Term { weight: Integer(1), fact: :assumption(bounds.size) })
      lines.append(group.widened_lines(outcome.why, bounds.size, edit effort))
    }
  }

  if goal is some(wanted) {
    lines.push(:contradiction(bounds + [limit_to_beat(wanted, system)]))
  }

  Findings { solution, why: Evidence.argument(lines), step }
}

// It leaves out a group with no limit and no part in the goal, for which any of the equations'
// solutions will do.
fn groups_of(system: System, slice: Slice, goal: Goal?, edit effort: Effort) -> List<Group>
    fails OutOfEffort {
  proved require slice.width() == system.equations.column_count
  proved require if goal is some(wanted) { wanted.width() == system.equations.column_count }
  claim if succeeds {
    every group in result { group.width == system.equations.column_count }
  }

  (walls, width) = (walls_of(system), system.unknown_count())
  effort.spend(walls.size, width, 0)
  gain = if goal is some(wanted) { gain_of(wanted) } else { List.filled(width, Integer(0)) }
  labels = label_unknowns(walls, width)

  // The walls that have no unknown make a group of their own, which gets the label `width`.
  wall_labels = walls.map(wall => if first_unknown(wall) is some(j) { labels[j] } else { width })
  var groups = List<Group>()
  for label in 0..=width {
    unknowns = positions_of(label, labels)
    own_walls = positions_of(label, wall_labels).map(i => walls[i].restricted_to(unknowns))
    own_gain = entries_at(gain, unknowns)
    has_gain = own_gain.any(entry => not entry.is_zero())
    if not has_gain and own_walls.all(wall => wall.source.reason is :given(:equation(_))) {
      continue
    }

    groups.push(Group {
      unknowns,
      width,
      region: Region(own_walls, unknowns.size),
      slice: slice.restricted_to(unknowns),
      gain: if has_gain { own_gain } else { none },
    })
  }

  groups
}

// Gives two unknowns the same label if some chain of walls ties them together. A label is the
// position of one of its unknowns.
fn label_unknowns(walls: [Wall], width: Size) -> List<Int> {
  proved require every wall in walls { wall.inequality.coefficients.size == width }
  claim result.size == width

  var labels = List.filled_by(width, j => Int(j))
  for wall in walls {
    first = first_unknown(wall) else continue
    for j, coefficient in wall.inequality.coefficients {
      (kept, dropped) = (labels[first], labels[j])
      if coefficient.is_zero() or kept == dropped { continue }
      labels = labels.map(label => if label == dropped { kept } else { label })
    }
  }

  labels
}

fn first_unknown(wall: Wall) -> Size? {
  wall.inequality.coefficients.find_where(coefficient => not coefficient.is_zero())
}

fn positions_of(wanted: Int, labels: [Int]) -> List<Int> {
  claim every position in result { 0 <= position < labels.size }

  var positions = List<Int>()
  for position, label in labels {
    if label == wanted { positions.push(position) }
  }

  positions
}

// Returns the row that's greatest where the goal is best met.
fn gain_of(goal: Goal) -> List<Integer> {
  claim result.size == goal.width()

  match goal {
    :least(row) => opposite_of(row)
    :greatest(row) => row
  }
}

// Cites the limit that asks for a better value, which follows the system's own.
fn limit_to_beat(goal: Goal, system: System) -> Term {
  position = system.limits.size
  Term {
    weight: Integer(1),
    fact: if goal is :least(_) { :highest(position) } else { :lowest(position) },
  }
}

// Writes the group's entries into a vector of the whole system.
fn Group.place(self, entries: [Integer], edit whole: [Integer]) {
  proved require entries.size == @unknowns.size and whole.size == @width

  for i, j in @unknowns { whole[j] = entries[i] }
}

// Gives the other groups' unknowns a zero.
fn Group.widened(self, entries: [Integer]) -> List<Integer> {
  proved require entries.size == @unknowns.size

  var whole = List.filled(@width, Integer(0))
  @place(entries, edit whole)
  whole
}

fn Group.assumption_of(self, inequality: Inequality) -> Line {
  proved require inequality.coefficients.size == @unknowns.size

  :assume(Inequality { coefficients: @widened(inequality.coefficients), lowest: inequality.lowest })
}

// Rewrites the group's argument for the whole system, to follow some earlier assumptions. If it's
// about a best solution, the last of those has to ask for a better one.
fn Group.widened_lines(self, draft: Draft, earlier: Size, edit effort: Effort) -> List<Line>
    fails OutOfEffort {
  proved require draft.width == @unknowns.size
  claim effort.remaining() <= (old effort).remaining()

  effort.spend(draft.lines.size, @width, 0)
  draft.lines.map(line => match line {
    :assume(inequality) => @assumption_of(inequality)
    :contradiction(terms) => Line.contradiction(terms.map(term => numbered(term, earlier)))
  })
}

pub fn numbered(term: DraftTerm, earlier: Size) -> Term {
  fact = match term.reason {
    :given(given) => given
    :assumed(position) => Fact.assumption(earlier + position)
    :better_than_best => Fact.assumption(earlier - 1)
  }

  Term { weight: term.weight, fact }
}
