// Splits the unknowns into groups that share no equation or limit, and shares the effort out among
// their searches. A search of them all at once would go through each group's cases again for each
// case of the others.
//
// As in search.stet, nothing here is trusted, and a `proved require` may call only spec functions.

import ./draft { Draft }
import ./effort { Effort, OutOfEffort }
import ./evidence { Evidence }
import ./goals { Goal }
import ./integer { Integer }
import ./joining { Joined, Placement, refutation }
import ./limits { System }
import ./matrix { entries_at, opposite_of }
import ./region { Region, Wall, walls_of }
import ./search { Findings, has_width, search }
import ./slice { Slice }

// The region, the slice and the gain have only the group's own unknowns.
type Group {
  placement: Placement,
  region: Region,
  slice: Slice,
  gain: List<Integer>?,
  // The steps that its next search may take.
  share: Int = 4096,
}
  claim @region.width() == @placement.unknowns.size and @slice.width() == @placement.unknowns.size
  claim if @gain is some(row) { row.size == @placement.unknowns.size }
  claim @share > 0

// The equations alone are solved by `particular`, and their other solutions lie along the slice.
pub fn search_groups(
  system: System,
  particular: [Integer],
  slice: Slice,
  goal: Goal?,
  edit effort: Effort,
) -> Findings<Evidence> fails OutOfEffort {
  spec width = system.equations.column_count

  proved require particular.size == slice.width() == width
  proved require if goal is some(wanted) { wanted.width() == width }
  claim if succeeds and result.solution is some(x) { x.size == width }

  var waiting = Deque.of(groups_of(system, slice, goal, edit effort)), joined = Joined(particular)
  while waiting.pop_front() is some(group) {
    decreases effort.remaining()
    invariant joined.width() == width and every other in waiting { other.placement.width == width }

    // Once one group improves without end, any solution will do for the others.
    gain = if joined.is_endless() { none } else { group.gain }
    findings = group.take_turn(gain, waiting.is_empty(), edit effort) else {
      waiting.push_back(group.with_larger_share())
      continue
    }

    point = findings.solution else return refutation(group.placement, findings.why, edit effort)
    joined.add(group.placement, point, gain, findings, edit effort)
  }

  joined.finish(system, goal)
}

// A hard group mustn't hide that another has no solution. So unless it's the last, it only gets its
// share of the effort. Returns none if that runs out, and it then has to start again.
fn Group.take_turn(
  self,
  gain: List<Integer>?,
  is_last: Bool,
  edit effort: Effort,
) -> Findings<Draft>? fails OutOfEffort {
  proved require if gain is some(row) { row.size == @placement.unknowns.size }
  claim if succeeds { effort.remaining() < (old effort).remaining() }
  claim if succeeds and result is some(findings) { has_width(findings, @placement.unknowns.size) }

  effort.spend(@region.walls.size, @placement.unknowns.size, 0)
  var share = effort.set_aside(if is_last { Int.max_value() } else { @share })
  findings = search(@region, @slice, gain, edit share) catch OutOfEffort {} { return none }
  effort.take_back(share)
  findings
}

fn Group.with_larger_share(self) -> Group {
  Group { ..self, share: @share.checked_mul(4) else Int.max_value() }
}

// It leaves out a group with no limit and no part in the goal, for which any of the equations'
// solutions will do.
fn groups_of(system: System, slice: Slice, goal: Goal?, edit effort: Effort) -> List<Group>
    fails OutOfEffort {
  proved require slice.width() == system.equations.column_count
  proved require if goal is some(wanted) { wanted.width() == system.equations.column_count }
  claim if succeeds {
    every group in result { group.placement.width == system.equations.column_count }
  }

  (walls, width) = (walls_of(system), system.unknown_count())
  effort.spend(walls.size, width, 0)
  gain = if goal is some(wanted) { gain_of(wanted) } else { List.filled(width, Integer(0)) }
  labels = label_unknowns(walls, width)

  // The walls that have no unknown make a group of their own, which gets the label `width`.
  wall_labels = walls.map(wall => if first_unknown(wall) is some(j) { labels[j] } else { width })
  var groups = List<Group>()
  for label in 0..=width {
    unknowns = positions_of(label, labels)
    own_walls = positions_of(label, wall_labels).map(i => walls[i].restricted_to(unknowns))
    own_gain = entries_at(gain, unknowns)
    has_gain = own_gain.any(entry => not entry.is_zero())
    if not has_gain and own_walls.all(wall => wall.source.reason is :given(:equation(_))) {
      continue
    }

    groups.push(Group {
      placement: Placement(unknowns, width),
      region: Region(own_walls, unknowns.size),
      slice: slice.restricted_to(unknowns),
      gain: if has_gain { own_gain } else { none },
    })
  }

  groups
}

// Gives two unknowns the same label if some chain of walls ties them together. A label is the
// position of one of its unknowns.
fn label_unknowns(walls: [Wall], width: Size) -> List<Int> {
  proved require every wall in walls { wall.inequality.coefficients.size == width }
  claim result.size == width

  var labels = List.filled_by(width, j => Int(j))
  for wall in walls {
    first = first_unknown(wall) else continue
    for j, coefficient in wall.inequality.coefficients {
      (kept, dropped) = (labels[first], labels[j])
      if coefficient.is_zero() or kept == dropped { continue }
      labels = labels.map(label => if label == dropped { kept } else { label })
    }
  }

  labels
}

fn first_unknown(wall: Wall) -> Size? {
  wall.inequality.coefficients.find_where(coefficient => not coefficient.is_zero())
}

fn positions_of(wanted: Int, labels: [Int]) -> List<Int> {
  claim every position in result { 0 <= position < labels.size }

  var positions = List<Int>()
  for position, label in labels {
    if label == wanted { positions.push(position) }
  }

  positions
}

// Returns the row that's greatest where the goal is best met.
fn gain_of(goal: Goal) -> List<Integer> {
  claim result.size == goal.width()

  match goal {
    :least(row) => opposite_of(row)
    :greatest(row) => row
  }
}
