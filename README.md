# lattice
This Stet package answers questions about whole-number combinations of vectors, exactly and for
numbers of any size. Its main job is to find every whole-number solution of some linear equations,
or to show why there's none. It can also keep the solutions within limits, find a least or greatest
value among them, and compute Hermite forms, Smith forms and LLL-reduced bases. A compiler could use
it to ask whether two array accesses collide, and a topology tool to compute homology groups.

You needn't take an answer on trust, since each comes with a transformation or with evidence that
you can check by arithmetic. Most of the package is also [proved](#whats-proved).

## Getting started
Make a program, and add this folder to it.

```sh
stet new example tool empty
cd example
stet add PATH/TO/THIS/FOLDER local/lattice
```

Put this in src/main.stet. It solves 6x + 10y = 2.

```stet
import local/lattice { Matrix, vector }

fn main() {
  match lattice.solve(Matrix.of([[6, 10]]), vector([2])) {
    :solvable(all) => Console.print("{all.particular} plus any multiple of {all.differences}")
    :unsolvable(why) => Console.print("no solution modulo {why.modulus}")
  }
}
```

`stet run` then prints `[2, -1] plus any multiple of [[-5, 3]]`. So the solutions are x = 2 - 5t and
y = -1 + 3t, for each whole number t. With a right side of 3, it prints `no solution modulo 2`,
because the left side is always even.

For more examples, run `stet run demo/main.stet` in this folder. It tests array accesses for
collisions, finds a homology group, and finds a number's polynomial by LLL.

## Calls and conventions
A matrix's rows are its vectors, and its lattice is all of their whole-number combinations. Any
shape and rank will do, even no rows or no columns. A `Transform` has a `matrix` and its `inverse`.

| Call | What it returns |
|-|-|
| `hermite_form(a)` | `form`, which is `transform.matrix * a`, with `pivot_columns`, `rank()`, and `basis()`, which leaves out the zero rows. |
| `same_lattice(a, b)` | Whether their rows generate the same lattice. It fails with `SizeMismatch` if their numbers of columns differ. |
| `smith_form(a)` | `form`, which is `left.matrix * a * right.matrix`, with `invariant_factors` and `rank()`. |
| `lll_reduce(a, delta)` | `basis`, which is `transform.matrix * a`. It fails with the first `DependentRow`, if there is one. For any generators, pass `hermite_form(a).basis()`. |
| `solve(a, b)` | `:solvable(Solutions)` or `:unsolvable(Obstruction)` for `a * x = b`, where each row is an equation. It fails with `SizeMismatch` unless `b` has an entry for each. |
| `solutions.keep(positions)` | `Solutions` with only the unknowns at those positions, counted from 0, in the order listed. It fails with `InvalidPosition { position }` for the first that doesn't exist or was already listed. |
| `solve_within(system, effort)` | `:solvable(x)`, `:unsolvable(Evidence)` or `:undecided`, for equations with limits. |
| `optimize(system, goal, effort)` | `:optimum(Optimum)`, `:endless(Endless)`, `:unsolvable(Evidence)` or `:undecided`, for the goal `:least(row)` or `:greatest(row)`. It fails with `SizeMismatch` unless the row has an entry for each unknown. |

- **Hermite form.** Each row's first nonzero entry, its pivot, is positive and to the right of the
  one before. The entries above a pivot are at least 0 and less than it. Zero rows come last. A
  matrix that's already in this form gets the identity as its transformation.
- **Smith form.** It's diagonal. The invariant factors come first, are positive, and each divides
  the next.
- **LLL.** Each Gram-Schmidt coefficient is at most 1/2 in size, and Lovász's condition holds for
  `delta`. That's 99/100 unless you pass a `Delta { numerator, denominator }` that's strictly
  between 1/4 and 1. The basis is fairly short, but may miss the shortest vector.
- **Solutions.** Each is `particular` plus exactly one combination of the rows of `differences`.
  `at(coefficients)` gives that solution, and `coefficients_of(x)` goes back, or gives none if `x`
  isn't one. They needn't be small: `lll_reduce(differences)` gives shorter differences.
- **Cut-down solutions.** `keep` takes all, some or none of the unknowns, and leaves the original
  set as it was. Use the result like any `Solutions`, or cut it down again by its new positions. Its
  `particular` is the kept entries of the original's. Its `hermite` is the Hermite form of the kept
  columns of the original's `differences`, with the transformation, and its own `differences` are
  that form's `basis()`. So it may have fewer, and its coefficients aren't the original's.
- **Obstruction.** Add up the equations, each times its entry of `weights`. Every coefficient is
  then a multiple of `modulus`, and the right side isn't, which `rules_out(a, b)` checks. A modulus
  of 0 means that the sum reads "0 = something else". Both answers carry `hermite`, the Hermite form
  of the transposed matrix, with its transformation.
- **Matrix.** Make one with `Matrix.of` (Ints), `of_integers`, or `zero` or `identity` and then
  `set`. It has `rows`, `row_count()`, `column_count`, `times`, `times_vector`, `combine_rows`,
  `transposed` and `row_range`.
- **Integer.** Make one with `Integer(5)` or `Integer.parse("-123")`, which takes only ASCII
  digits after an optional `+` or `-`. Print it with `"{n}"`. It has `to_int`, `plus`, `minus`,
  `times`, `divide` (which rounds down), `gcd`, `compare` and more.

A call panics if you break its `require`. That happens if you multiply mismatched shapes, give `at`
or `coefficients_of` a vector of the wrong size, index outside a matrix, divide by zero, or ask for
an `exact_quotient` by a number that isn't a factor. Making a `Delta` that's out of range, such as
1/1, panics too.

## Systems within limits
`System(a, b, limits)` is `a * x = b` with limits on the same unknowns, which are the columns of
`a`. With no equations, pass `Matrix.zero(0, n)` and `[]`. It fails with `SizeMismatch` unless `b`
has an entry for each row, and each limit has a coefficient for each column.

A `Limit { coefficients, lowest, highest }` says `lowest <= coefficients * x <= highest`, and either
end may be none. `Limit.of` makes one from Ints: j - i >= 1 is `Limit.of([-1, 1], lowest: 1)`.

This program asks whether x[i + 100] and x[j] can be the same item, for i and j from 0 to 99. It
prints `never, and the evidence passes: true`.

```stet
import local/lattice { Limit, Matrix, System, vector }

fn main() {
  loops = [Limit.of([1, 0], 0, 99), Limit.of([0, 1], 0, 99)]
  system = System(Matrix.of([[1, -1]]), vector([-100]), loops)
  match lattice.solve_within(system) {
    :solvable(x) => Console.print("they collide at {x}")
    :unsolvable(why) => Console.print("never, and the evidence passes: {why.rules_out(system)}")
    :undecided => Console.print("they may collide")
  }
}
```

Each answer is plain data, which you can build yourself and check against any system. A check only
does arithmetic, and is false for anything that's wrong or misshapen.

| Answer | Its check | What that tests |
|-|-|-|
| A solution `x` | `system.is_solved_by(x)` | It has the right size, and meets each equation and limit. |
| `Evidence` | `rules_out(system)` | See below. |
| `Optimum { value, solution, evidence }` | `settles(system, goal)` | It's a solution, and `row * solution` is the value. The evidence rules out the system with one more limit after its own, on the goal's row. That has a highest of `value - 1` for a least, or a lowest of `value + 1` for a greatest. |
| `Endless { solution, step }` | `settles(system, goal)` | It's a solution. Each equation's row times the step is 0. A limit's row times the step isn't negative if it has a lowest, and isn't positive if it has a highest. `row * step` is negative for a least, or positive for a greatest. |

### Evidence
`:obstruction(weights, modulus)` is what you get whenever the equations alone have no solution. It
has the numbers of the `Obstruction` that `solve` gives, without its Hermite form, and is checked in
the same way. It needs a weight for each equation.

`:argument(lines)` goes through cases. To check it, start with an empty list of assumptions, and
take each `Line` in turn.
- `:assume(Inequality { coefficients, lowest })` adds `coefficients * x >= lowest` to the end of the
  list. It needs a coefficient for each unknown.
- `:contradiction(terms)` closes a case. For each `Term { weight, fact }`, multiply both sides of
  the fact by the weight, and add them all up. Each coefficient has to come to 0, and the right side
  to more than 0. Then drop any assumptions at the end of the list that are marked as reversed. If
  one is left, reverse the last, so that `c * x >= k` becomes `-c * x >= 1 - k`, and mark it.

It passes if a contradiction leaves the list empty, and that's the last line. A `Fact` counts from
0, and the check fails if there's no such equation, end or assumption.

| Fact | What it says | Its weight |
|-|-|-|
| `:equation(i)` | `a[i] * x = b[i]` | any |
| `:lowest(i)` | `coefficients * x >= lowest`, of limit i | 0 or more |
| `:highest(i)` | `-coefficients * x >= -highest`, of limit i | 0 or more |
| `:assumption(i)` | What's now at position i of the list | 0 or more |

For example, three lines rule out the one limit 1 <= 3x - 3y <= 2.
1. Assume x - y >= 1.
2. 3 times `:assumption(0)`, plus `:highest(0)`, is 0 >= 1. The assumption becomes -x + y >= 0.
3. 3 times `:assumption(0)`, plus `:lowest(0)`, is 0 >= 1. No assumption is left.

### Effort
`effort` is the most steps that the search may take, and is `default_effort`, 100 million, unless
you pass it. A step is about one multiplication of numbers that fit in a word, and longer numbers
count for more. Solving the equations alone is free, and takes as long as `solve` does, so with no
limits `solve_within` needs no effort. Checking the answer is free too. The search takes the same
path whatever its effort, so more never changes a settled answer. If each unknown has a lowest and a
highest, enough effort always settles the question.

Groups of unknowns that share no equation or limit are searched separately, in whatever order you
list them, and even if the goal spans them. They all draw on the one effort, and the answer and its
evidence are about your whole system. So the default settles 50 separate loop nests of eight
unknowns each, or 400 unknowns that each have a limit of their own, in about 0.1 s.

The search cuts the region into slices in a direction where it's thin, as Lenstra's does, so its
cost follows the numbers' digits, and not the loops' lengths. These times are from
test/loop_nests.stet, for the least or the greatest distance between two iterations of four loops,
which is eight unknowns.

| Subscripts | The slowest, with loops of 100 | With loops of 10^18 |
|-|-|-|
| One for each dimension | 4 ms | 7 ms |
| Flattened, with strides up to a loop's length cubed | 5 ms | 13 ms |

### What can stay undecided
The default effort is meant for ordinary loop nests. Other questions can stay undecided, even if
they're small or look easy. One hard group of unknowns is enough, unless another has no solution.
These were all measured at the default effort.
- **Eight unknowns can be too many if their limits are dense and long.** With 9 to 40 dense
  two-sided limits of 18 digits, 191 of 300 least values stayed undecided.
- **Thousands of limits can be too many, even for one unknown, and their order matters.** Asking for
  any solution of x >= 0, x >= 1, ..., x >= 9,999 is undecided in that order, and is settled if
  they're listed last to first.
- **Many unknowns of 0 or 1 are hard, even in one equation.** It doesn't find a subset of 2 to 61
  that adds up to 901, and it doesn't settle 30 such unknowns in 4 dense equations.
- **Many bounded unknowns are hard if they're tied together.** With several dense equations or
  narrow limits, a least value can stay undecided from 16 unknowns, and even one solution from about
  30.

Giving up usually takes under 1.5 s, but the effort counts steps and isn't a time limit. With a goal
of 100,000 digits, it took 2.4 s. It takes longer if you give it more effort.

## What's proved
Stet's prover checks that these hold for inputs of every size.
- Every call ends, and none panics, if it meets its `require` and memory doesn't run out.
- A vector or a matrix has the entries that it's made from. A `SizeMismatch` comes just when sizes
  differ, and gives those sizes.
- Adding, subtracting, multiplying, dividing and comparing Integers are exact, and `gcd` is the
  greatest common divisor. A matrix's products and its transpose are exact too, and `==` on either
  type compares values.
- `Integer.parse` accepts just digits with an optional sign, and gives their value. An Integer
  prints as its decimal digits, which read back as the same number.
- Each result's transformations turn the input into the result, and their inverses turn it back. A
  transformation times its inverse, in either order, is the identity.
- A Hermite form and a Smith form have the shapes given above, and `rank()` counts their nonzero
  rows.
- Two Hermite forms have the same `basis()`, and `same_lattice` is true, exactly when each matrix's
  rows are combinations of the other's. `same_lattice` builds no transformation that grows with the
  number of rows.
- When `solve` gives solutions, `at` gives only solutions, and every solution comes from exactly one
  choice of coefficients, which `coefficients_of` finds.
- When there's no solution, `solve` gives an obstruction that passes `rules_out`. No obstruction
  passes for a system that has a solution. The modulus isn't negative, and the weights have no
  common factor.
- A vector is in the set that `keep` gives exactly when some vector of the original set has those
  values at the kept positions, however often it's cut down. It comes from exactly one choice of
  coefficients, which `coefficients_of` finds. `keep` fails just when a position doesn't exist or is
  repeated, and gives the first such one.
- `lll_reduce` succeeds exactly when the rows are independent, and otherwise names the first
  dependent one, without reducing any. Its basis meets both conditions above for the `delta` that
  it's given, as src/lll_rule.stet states them on Gram-Schmidt's fractions.
- `is_solved_by` is true just for the vectors that meet each equation and limit.
- The other checks never pass a wrong answer, whoever made it. If `Evidence` passes, the system has
  no solution. If an `Optimum` passes, its solution reaches its value, and no solution beats it. If
  an `Endless` passes, each step gives another solution, better than the last.
- If a system's equations alone have no solution, `solve_within` and `optimize` give the weights and
  the modulus that `solve` does, whatever the effort.
- If a system has no limits, `solve_within` never says `:undecided`, whatever the effort.

The proofs don't limit time or memory. They take the standard library's claims as given, such as
those on reading and printing an Int.

`stet add` still says that some loops may not terminate, since its count leaves out proofs that use
claims. All are proved, and a program that says `must not panic` and `must terminate` can import the
package. slow/importer.sh proves one.

### What's checked on every call
The search behind `solve_within` and `optimize` isn't proved to be right. They run its answer
through the proved checks, and say `:undecided` if the check fails, which no test has seen. So any
answer but `:undecided` is proved to be right, but getting one from the search is only tested. No
other result is checked as the program runs.

### What's only tested
- A question within limits gets settled, by enough effort or by the default, as described above.
- More effort never changes a settled answer.
- Separate groups of unknowns are about as easy together as apart, and share one effort.
- The checks of an argument, an `Optimum` and an `Endless` accept just what "Systems within limits"
  describes, so a checker of your own would agree with them.
- A transformation's entries stay short, and a matrix in Hermite form gets the identity.
- The default `delta` is 99/100.
- Matrices and failures print as they should.

## Size and speed
Numbers have no limit but memory. To keep them from growing, the Hermite form takes in a row at a
time, and clears it with rows that are already reduced (Kannan and Bachem). It chooses the rows'
order itself, and it reduces its transformation by the relations among redundant rows. The Smith
form alternates Hermite forms, and LLL works in whole numbers (de Weger). Long numbers are
multiplied the schoolbook way.

Matrices are stored densely, at 32 bytes or more for an entry, and a transformation is square. So
`m` rows need memory for a few times `m * m` entries, which is gigabytes at 5,000 rows. The same
goes for `smith_form`'s columns, `solve`'s unknowns and the differences that `keep` starts from, but
not for `same_lattice`.

These times are from test/large.stet and slow/full_size.stet, on one core. Dense entries are random,
from -100 to 100.

| Input | Call | Time | Longest entry of a transformation |
|-|-|-|-|
| Dense, 60 by 60 | Hermite, Smith or solve | 0.03 s | 146 digits |
| Dense, 120 by 120 | the same | 0.5 s | 618 digits |
| Dense, 210 by 210 | the same | 10 s | 1,134 digits |
| A torus's boundary matrix, 1,800 by 2,700 | Smith | 2 s | 1 digit |
| A circle's boundary matrix, 3,000 by 3,000 | Hermite or Smith | 2 to 3 s | 1 digit |
| The Laplacian of a 30 by 30 grid that wraps around | Hermite or Smith | 4 to 5 s | 37 digits |
| x - p * t = b, for each of the first 200 primes p | solve | 0.4 s | 513 digits |
| The same, for 400 primes | solve | 12 s | 1,170 digits |
| The solutions of a dense 120 by 240 | keep 1 unknown | 0.001 s | 623 digits |
| The same | keep 120, or all 240 | 4 to 5 s | 315 digits |
| The solutions of one equation in 600 unknowns | keep all 600 | 0.1 s | 4 digits |
| Dense, 120 by 120 | LLL | 0.6 s | 1 digit |
| A Hermite form, 60 by 60, of 145 digits | LLL | 2 s | 145 digits |

The circle and the congruences take about as long with their rows or columns reversed or shuffled,
and so does the grid with its rows. These kinds of input take much longer.
- **A Laplacian with shuffled columns, or a larger one.** If neighbors' columns are scattered at
  random, the 30 by 30 grid takes about 50 s, and a 35 by 35 grid 4 minutes. So number the vertices
  with neighbors close together. Even then, 40 by 40 takes 1.5 minutes, and 50 by 50 takes 6.
- **Many more congruences.** The answer's numbers grow with each, so 600 take 50 s, and 800 take 3
  minutes. A Smith form costs about as much as `solve`. If only x matters, it's far faster to take
  them one at a time, by `solve` and `keep`.
- **LLL on many rows with long entries.** A Vandermonde matrix of 60 by 60, whose entries reach 105
  digits, takes 7 minutes. Reducing with a `delta` of 3/10, 1/2 and 3/4 first, each time passing on
  the basis, can be up to five times faster.
- **LLL on more than a thousand rows.** It's slow even if they're sparse and already reduced. The
  diagonal matrix of 1 to 1,500 takes over 2 minutes, and the identity of 3,000 rows about 2.
- **Many more rows than the rank, if each enlarges the lattice.** A Hermite form of 800 by 100, in
  eight blocks whose entries are each half the size of the last, takes 2 minutes. Put the rows with
  the smallest entries first.
- **Keeping thousands of unknowns that are tied together.** `keep` costs a Hermite form of the kept
  columns. For 2,000 unknowns, keeping them all takes 2 s with one dense equation, and 15 s with
  ten.

## Working on the package
Run `stet prove --thorough` for the proofs, and `stet test --thorough --scripts` for the tests.
AGENTS.md says how the code is laid out and where a test belongs, and NOTES.md has the rules that a
change must keep.
