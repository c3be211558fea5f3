// Asks a compiler's questions about drawn loop nests, short and long, and prints what they cost.
// Then it asks about many nests at once, and times some questions that are too hard for the default
// effort.
import lattice { Goal, Integer, Limit, Matrix, System }
import random
import ../test_helpers/inputs { dense_matrix, row_with_one_entry }

// Two iterations of a nest of four loops.
const depth = 4
const unknown_count = 2 * depth
const nest_count = 150
const long_length = 1_000_000_000_000_000_000

type Subscripts = separate | flattened | transposed

fn main() {
  for subscripts in Subscripts.all {
    short = try_nests(subscripts, 100)
    long = try_nests(subscripts, long_length)

    // A flattened array's strides grow with its loops, to three times their digits.
    if long > short * (if subscripts is :separate { 3 } else { 10 }) {
      panic("long loops cost far more")
    }
  }

  for subscripts in Subscripts.all {
    for length in [100, long_length] { try_side_by_side(subscripts, length, 50) }
  }

  try_hard("30 unknowns of 0 or 1, in 4 equations", dense_system(30, 4, 1))
  try_hard("24 unknowns up to 1,000, in 4 equations", dense_system(24, 4, 1000))
  try_hard("200 unknowns up to 1,000, in 20 equations", dense_system(200, 20, 1000))
}

// Returns the effort that the questions need in all.
fn try_nests(subscripts: Subscripts, length: Int) -> Int {
  var total = 0, slowest = 0s
  for seed in 0..nest_count {
    (system, distance) = draw_nest(seed, subscripts, length)
    for goal in [Goal.least(distance), Goal.greatest(distance)] {
      start = Clock.monotonic()
      answer = lattice.optimize(system, goal)
      slowest = max(slowest, Clock.monotonic() - start)
      if answer is :undecided { panic("nest {seed} is undecided") }
      total += effort_needed(system, goal)
      if (answer is :unsolvable(_)) == (lattice.solve_within(system) is :solvable(_)) {
        panic("the answers for nest {seed} disagree")
      }
    }
  }

  Console.print(
    "{subscripts}, loops of {length}: {total / (2 * nest_count)} steps on average, and at most {slowest.ms()} ms"
  )
  total
}

// The least sum of separate nests' distances is the sum of the least that each has alone.
fn try_side_by_side(subscripts: Subscripts, length: Int, count: Size) {
  var rows = List<List<Integer>>(), b = List<Integer>(), limits = List<Limit>()
  var sum = List<Integer>(), expected = Integer(0), seed = 0
  while sum.size < count * unknown_count {
    (nest, distance) = draw_nest(seed, subscripts, length)
    seed += 1
    :optimum(best) = lattice.optimize(nest, :least(distance)) else continue
    before = List.filled(sum.size, Integer(0))
    after = List.filled((count - 1) * unknown_count - sum.size, Integer(0))
    for row in nest.equations.rows { rows.push(before + row + after) }
    for limit in nest.limits {
      limits.push(Limit { ..limit, coefficients: before + limit.coefficients + after })
    }

    b.extend(nest.right_side)
    sum.extend(distance)
    expected = expected.plus(best.value)
  }

  start = Clock.monotonic()
  answer = lattice.optimize(System(Matrix.of_integers(rows), b, limits), :least(sum))
  name = "{subscripts}, {count} nests with loops of {length}"
  if not (answer is :optimum(best) and best.value == expected) { panic("{name}: not {expected}") }
  Console.print("{name}: {(Clock.monotonic() - start).ms()} ms")
}

// Returns the distance between the two iterations at one level too.
fn draw_nest(seed: Int, subscripts: Subscripts, length: Int) -> (System, List<Integer>) {
  var rng = random.new(u64(seed))
  distance = difference(depth + seed % depth, seed % depth)
  limits = draw_loops(edit rng, length) + [Limit.of(distance, lowest: 1)]
  (a, b) = draw_accesses(edit rng, subscripts, length)
  (System(a, b, limits), lattice.vector(distance))
}

// It's rounded up to a power of two.
fn effort_needed(system: System, goal: Goal) -> Int {
  var effort = 1
  while lattice.optimize(system, goal, effort) is :undecided { effort *= 2 }
  effort
}

// Each end of a loop is a number, follows the loop around it, or is open.
fn draw_loops(edit rng: random.Rng, length: Int) -> List<Limit> {
  var limits = List<Limit>()
  for level in 0..depth {
    (start, end) = (rng.below(4), rng.below(5))
    for i in [level, depth + level] {
      own = row_with_one_entry(unknown_count, i)
      relative = if level == 0 { copy own } else { difference(i, i - 1) }
      limits.push(Limit.of(if start == 0 { relative } else { own }, lowest: 0))
      if end > 0 {
        limits.push(Limit.of(if end == 1 { relative } else { own }, highest: length - 1))
      }
    }
  }

  limits
}

fn draw_accesses(
  edit rng: random.Rng,
  subscripts: Subscripts,
  length: Int,
) -> (Matrix, List<Integer>) {
  if subscripts is :separate {
    a = dense_matrix(edit rng, 1 + rng.below(3), unknown_count, -5, 5)
    return (a, dense_matrix(edit rng, 1, a.row_count()).rows[0])
  }

  var a = Matrix.zero(1, unknown_count), stride = Integer(1), offset = Integer(0)
  for level in reverse 0..depth {
    other = if subscripts is :transposed { depth - 1 - level } else { level }
    a.set(0, level, stride.times(Integer(1 + rng.below(3))))
    a.set(0, depth + other, stride.times(Integer(-1 - rng.below(3))))
    offset.add_product(stride, Integer(rng.below(21) - 10))
    stride = stride.times(Integer(length + rng.below(2)))
  }

  (a, [offset])
}

fn difference(plus: Int, minus: Int) -> List<Int> {
  List.filled_by(unknown_count, j => if j == plus { 1 } else if j == minus { -1 } else { 0 })
}

fn try_hard(name: Str, system: System) {
  start = Clock.monotonic()
  answer = lattice.optimize(system, :least(List.filled(system.unknown_count(), Integer(1))))
  if answer is not :undecided { panic("README.md says that {name} stay undecided") }
  Console.print("{name}: undecided after {(Clock.monotonic() - start).ms()} ms")
}

// Each equation asks for half of the most that its left side can be.
fn dense_system(size: Size, equation_count: Size, highest: Int) -> System {
  var rng = random.new(1)
  a = dense_matrix(edit rng, equation_count, size, 0, 99)
  most = a.times_vector(List.filled(size, Integer(highest)))
  limits = Matrix.identity(size).rows
    .map(coefficients => Limit { coefficients, lowest: Integer(0), highest: Integer(highest) })
  System(a, most.map(n => n.divide(Integer(2)).quotient), limits)
}
