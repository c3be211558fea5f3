# lattice
Exact answers about whole-number combinations of vectors: Hermite and Smith normal forms, LLL
reduction, and all whole-number solutions of a linear system. Every result carries its
transformations and their inverses, so you can check it by multiplying.

Add it to a Stet project with `stet add PATH/TO/THIS/FOLDER local/lattice`.

```stet
import local/lattice { Matrix, vector }

fn main() {
  a = Matrix.of([[4, 6], [2, 8], [6, 14]])
  hermite = lattice.hermite_form(a)
  Console.print("{hermite.basis()}")  // [[2, 8], [0, 10]]
  Console.print("{hermite.transform.matrix.times(a) == hermite.form}")  // true
  Console.print("{lattice.smith_form(a).invariant_factors}")  // [2, 10]

  // 6x + 10y = 2
  match lattice.solve(Matrix.of([[6, 10]]), vector([2])) {
    :solvable(all) => Console.print("{all.particular} {all.differences}")  // [2, -1] [[-5, 3]]
    :unsolvable(why) => Console.print("{why.weights} modulo {why.modulus}")
  }
}
```

demo/main.stet tests array accesses for collisions, finds a homology group, and finds a number's
polynomial by LLL.

## What it offers
A matrix's rows are its vectors, and its lattice is all of their whole-number combinations. Any
shape and rank will do, even no rows or no columns. A `Transform` has a `matrix` and its `inverse`.

| Call | What it returns |
|-|-|
| `hermite_form(a)` | `form`, which is `transform.matrix * a`, with `pivot_columns`, `rank()`, and `basis()`, which leaves out the zero rows. |
| `same_lattice(a, b)` | Whether their rows generate the same lattice. It fails with `SizeMismatch` if their numbers of columns differ. |
| `smith_form(a)` | `form`, which is `left.matrix * a * right.matrix`, with `invariant_factors` and `rank()`. |
| `lll_reduce(a, delta)` | `basis`, which is `transform.matrix * a`. It fails with the first `DependentRow`, if there is one. For any generators, pass `hermite_form(a).basis()`. |
| `solve(a, b)` | `:solvable(Solutions)` or `:unsolvable(Obstruction)` for `a * x = b`, where each row is an equation. It fails with `SizeMismatch` unless `b` has an entry for each. |

- **Hermite form.** Each row's first nonzero entry, its pivot, is positive and to the right of the
  one before. The entries above a pivot are at least 0 and less than it. Zero rows come last.
- **Smith form.** It's diagonal. The invariant factors come first, are positive, and each divides
  the next.
- **LLL.** Each Gram-Schmidt coefficient is at most 1/2 in size, and Lovász's condition holds for
  `delta`. That's 99/100 unless you pass a `Delta { numerator, denominator }` that's strictly between
  1/4 and 1. The basis is fairly short, but may miss the shortest vector.
- **Solutions.** Each is `particular` plus exactly one combination of the rows of `differences`.
  `at(coefficients)` gives that solution, and `coefficients_of(x)` goes back, or gives none if `x`
  isn't one. They needn't be small: `lll_reduce(differences)` gives shorter differences.
- **Obstruction.** Add up the equations, each times its entry of `weights`. Every coefficient is then
  a multiple of `modulus`, and the right side isn't, which `rules_out(a, b)` checks. A modulus of 0
  means that the sum reads "0 = something else". Both answers carry `hermite`, the Hermite form of
  the transposed matrix, with its transformation.
- **Matrix.** Make one with `Matrix.of` (Ints), `of_integers`, or `zero` or `identity` and then `set`.
  It has `rows`, `row_count()`, `column_count`, `times`, `times_vector`, `combine_rows`,
  `transposed` and `row_range`.
- **Integer.** Make one with `Integer(5)` or `Integer.parse("-123")`, and print it with `"{n}"`. It
  has `to_int`, `plus`, `minus`, `times`, `divide` (which rounds down), `gcd`, `compare` and more.

These are a caller's bugs, and panic: mismatched shapes in a product, a vector of the wrong size for
`at` or `coefficients_of`, an index outside a matrix, dividing by zero, and `exact_quotient` by a
number that isn't a factor. Each is a `require` on its function. Making a `Delta` that's out of
range, such as 1/1, panics too.

## What's proved
These hold for inputs of every size.
- Every call ends, and none panics, if it meets its `require` and memory doesn't run out.
- A vector or a matrix has the entries that it's made from. A `SizeMismatch` comes just when sizes
  differ, and gives those sizes.
- Adding, subtracting, multiplying, dividing and comparing Integers are exact, and `gcd` is the
  greatest common divisor. A matrix's products and its transpose are exact too, and `==` on either
  type compares values.
- `Integer.parse` accepts just digits with an optional sign, and gives their value. An Integer prints
  as its decimal digits, which read back as the same number.
- Each result's transformations turn the input into the result, and their inverses turn it back. A
  transformation times its inverse, in either order, is the identity.
- A Hermite form and a Smith form have the shapes given above, and `rank()` counts their nonzero
  rows.
- Two Hermite forms have the same `basis()`, and `same_lattice` is true, exactly when each matrix's
  rows are combinations of the other's. `same_lattice` builds no transformation that grows with the
  number of rows.
- When `solve` gives solutions, `at` gives only solutions, and every solution comes from exactly one
  choice of coefficients, which `coefficients_of` finds.
- When there are none, it gives evidence that passes `rules_out`, and any that passes leaves no
  solution. The modulus isn't negative, and the weights have no common factor.
- `lll_reduce` succeeds exactly when the rows are independent, and otherwise names the first
  dependent one, without reducing any. Its basis meets both conditions above for the `delta` that
  it's given, as src/lll_rule.stet states them on Gram-Schmidt's fractions.

**Where the proofs stop.** They don't limit time or memory. They take the standard library's claims
as given, such as those on reading and printing an Int. No result is checked as the program runs.

**Only tested:** that the default `delta` is 99/100; how long the numbers grow; how a matrix prints;
and that a matrix in Hermite form gets the identity as its transformation.

`stet add` still says that 5 loops may not terminate, since that count leaves out proofs that use
claims. All five are proved to end, and a program that says `must not panic` and `must terminate` can
import the package. slow/importer.sh proves one.

## Size and speed
Numbers have no limit but memory. To keep them from growing, the Hermite form takes in a row at a
time and reduces after each (Kannan and Bachem), and it reduces its transformation by the relations
among redundant rows. The Smith form alternates Hermite forms, and LLL works in whole numbers (de
Weger). Long numbers are multiplied the schoolbook way.

Matrices are stored densely, at 32 bytes or more for an entry, and a transformation is square. So
`m` rows need memory for a few times `m * m` entries, which is gigabytes at 5,000 rows. The same goes
for `smith_form`'s columns and `solve`'s unknowns, but not for `same_lattice`.

These times are from test/large.stet, on one core. Dense entries are random, from -100 to 100.

| Input | Call | Time | Longest entry of a transformation |
|-|-|-|-|
| Dense, 60 by 60 | Hermite, Smith or solve | 0.03 s | 146 digits |
| Dense, 120 by 120 | the same | 0.5 s | 618 digits |
| Dense, 210 by 210 | the same | 10 s | 1,134 digits |
| A torus's boundary matrix, 1,800 by 2,700 | Smith | 2 s | 1 digit |
| Dense, 120 by 120 | LLL | 0.6 s | 1 digit |
| A Hermite form, 60 by 60, of 145 digits | LLL | 2 s | 145 digits |

Two kinds of input take much longer.
- **LLL on many rows with long entries.** A Vandermonde matrix of 60 by 60, whose entries reach 105
  digits, takes 7 minutes. Reducing with a `delta` of 3/10, 1/2 and 3/4 first, each time passing on
  the basis, can be up to five times faster.
- **Many more rows than the rank, if each enlarges the lattice.** A Hermite form of 800 by 100, in
  eight blocks whose entries are each half the size of the last, takes 2 minutes. Put the rows with
  the smallest entries first.
