# Reviews

## 2027-01-06, at 211ff94
I found no wrong answer and no panic. Two ordinary sparse inputs take minutes.

### What I tried
All of it went through a program that imports the package. Times are by the clock, with up to four
runs at once on four cores.
- 300,000 drawn questions of up to eight unknowns: tiled, skewed, triangular and open loop nests,
  flattened arrays, knapsacks, and systems built from a known solution, with bounds of 100, 10^6 and
  10^18. The default effort settled each, in at most 52 ms.
- 3,000 least values against trying each point, with ties, repeated and crossed limits, and efforts
  from the least Int to the greatest.
- 2,000 small matrices, many with entries near 2^63, 2^64 and 2^128. I checked the Hermite and Smith
  transformations, and LLL's conditions, with another language's arithmetic.
- `keep` with no, all, reordered, repeated and extreme positions, and with no unknowns.
- Boundary matrices, Laplacians, and banded, diagonal, tall, wide and low-rank matrices, some of them
  transposed or reordered too.
- README.md's example, odd text for `Integer.parse`, the largest `Delta`, and slow/importer.sh.

### Bugs
The first two are within NOTES.md's "a few thousand sparse" rows, and neither is one of README.md's
three kinds of slow input. Its one sparse example, of 1,800 by 2,700, takes 2 s.

1. **A circle's boundary matrix takes two minutes.**
   - Input: 3,000 by 3,000. Row i has -1 in column i, and 1 in column (i + 1) mod 3,000. This is a
     polygon's edges in order, as a topology tool would list them.
   - Right: 2,999 invariant factors of 1, in seconds. `smith_form` of its transpose takes 3 s.
   - Seen: `smith_form` took 105 s and 132 s in two runs, and `hermite_form` 131 s, though no entry of
     the answer has more than two digits. With 1,000 edges, `smith_form` takes 4 s.
   - `solve` is as uneven. The 2,999 equations x[i] - x[i + 1] = 1 take 1.6 s in that order, and 39 s
     if they're listed last to first.
2. **A grid's Laplacian, of only 900 rows, takes over eight minutes.**
   - Input: 900 by 900, for a 30 by 30 grid that wraps around. Row 30i + j has 4 in its own column,
     and -1 in the columns of (i ± 1, j) and (i, j ± 1), each mod 30. Its Smith form gives the graph's
     sandpile group.
   - Right: the form, of rank 899, in under a minute. With the first 30 rows moved to the end,
     `smith_form` takes 41 s and `hermite_form` 37 s.
   - Seen: `smith_form` took 510 s, though its form and its two transformations have at most 37
     digits in an entry. I stopped `hermite_form` at 75 s.
3. **README.md lost the start of its entry on obstructions.** The rest ran on from "Cut-down
   solutions" in mid-sentence, so nothing said what the weights and the modulus belonged to. The
   commit after this one puts the words back.

### For the owner to decide
These are gaps that README.md names, or nearly does. I tried each, and each could hurt a user.
- **Unknowns that aren't tied together can stay undecided too,** which README.md doesn't lead one to
  expect. All of these give `:undecided` at the default effort, in under a second:
  - the least sum of the counters of 20 separate loops, each with i - 4t = 1 and 0 <= i <= 99, which
    is 20 (16 loops are settled);
  - any solution for 60 unknowns, each with 1 <= 2x <= 9;
  - any solution for 400 unknowns, each with 1 <= x <= 10.
- **So can a system with no limits.** For 100 dense equations in 100 unknowns, built from a known
  solution, `solve_within` says `:undecided`, although solving the equations alone is free.
- **The listed slow inputs are as slow as stated,** and those calls take no effort to bound them.
  - The Hermite form of 800 by 100 in halving blocks takes 117 s, or 1.4 s with the rows reversed.
  - For 2,000 unknowns that add up to 1, solving and keeping them all takes 39 s, against 1 s for
    keeping none.
  - LLL on the 60 by 60 Vandermonde matrix takes 8 minutes.
- **Sparse input takes gigabytes.** The caller peaked at 2.3 GB for a Hermite form of 5,000 by 1, and
  at 2.5 GB for bug 1's circle.

## 2027-01-06, second review, at 54ca026
I found no wrong answer and no panic. Three more sparse inputs take minutes. The code hasn't changed
since the review above, so its bugs 1 and 2 are still open, and I didn't run them again.

### What I tried
All of it went through a program that imports the package. Times are by the clock, with up to four
runs at once on four cores.
- A checker of my own, in another language, that follows README.md's "Systems within limits". It
  accepted the answers to all 60,000 drawn questions of up to eight unknowns, and none was undecided.
  The regions were flat, skewed or open, with zero rows, and goals that are zero or lie along a limit.
- 10,000 of those again at three other efforts. No settled answer changed, nor did its evidence.
- 12,000 questions of up to eight unknowns, with lexicographic goals, flattened distances, nested
  floor divisions, remainders within windows, coin change, and long coefficients. Nine were undecided.
- How long giving up takes, with up to 1,000 unknowns, 100,000 limits or 100,000 digits.
- Hermite and Smith forms of triangular, Hadamard, Pascal, gcd and modular matrices, and of chessboard
  and random complexes, each transposed too. For these and the next, I looked at times and lengths.
- LLL on knapsack, modular and diagonal bases; `same_lattice` with 100,000 rows or columns;
  obstructions among 20,000 equations; and `keep` on congruences and on 1,000 strided loops.

### Bugs
Each is within NOTES.md's "modest dimensions", has at most two entries in a row, of at most four
digits, and isn't one of README.md's three kinds of slow input. Below, p[i] is prime number i,
counted from 0: 2, 3, 5 and so on.

1. **Solving 400 congruences takes over three minutes.**
   - Input: `solve` on x - p[i] * t[i] = i, for i from 0 to 399. That's 400 by 401, and row i has 1 in
     column 0 and -p[i] in column i + 1. It's TICKET.md's case 2 with more moduli.
   - Right: one difference, whose x is the primes' product, of 1,170 digits, in seconds. Taking the
     congruences one at a time, by `solve` and `keep([0])`, gives the right set for x in 0.3 s.
   - Seen: 196 s, and 237 s with every right side 1. It takes 5 s for 200 congruences, and 47 s for 300.
2. **The Smith form of that matrix takes over a minute at 200 rows, and six at 250.**
   - Input: `smith_form` of bug 1's matrix for the first 200 or 250 primes.
   - Right: invariant factors that are all 1, in seconds. The transpose has the same factors, and takes
     5 s or 19 s. README.md gives 10 s for a dense 210 by 210.
   - Seen: 72 s and 87 s in two runs for 200 by 201, and 353 s for 250 by 251. No entry of the answers
     has more than 671 digits.
3. **LLL takes minutes on a sparse basis that's already reduced.**
   - Input: `lll_reduce` of the 1,500 by 1,500 diagonal matrix with 1, 2, ..., 1,500, or of the 3,000 by
     3,000 identity.
   - Right: the same basis, in seconds, since its rows are orthogonal and in order of length. The
     diagonal's Hermite form takes 0.3 s, and the identity's Smith form 1.6 s.
   - Seen: 241 s for the diagonal, and 91 s and 120 s in two runs for the identity.

### For the owner to decide
README.md names these gaps, but each starts sooner than its examples suggest. All are at the default
effort.
- **Eight unknowns can stay undecided with coefficients that fit in an Int.** README.md's example has
  100 digits. With 18, it happened to 4 of 300 questions with 9 to 40 dense limits, and to 5 of 300
  with just eight limits, each on one or two unknowns. With 9 digits, all were settled.
- **The order of the limits can decide whether there's an answer.** For one unknown, with x >= 0,
  x >= 1, ..., x >= 9,999, `solve_within` says `:undecided`. Listed last to first, it gives 9,999 in
  4 ms. README.md warns of thousands of limits only for a least value.
- **One easy equation can be too much.** `solve_within` is undecided on which of 2, 3, ..., 61 add up
  to 901, as 60 unknowns of 0 or 1. One answer is 2 to 43, without 2 and 42.
- **Giving up can take longer than "about 1.5 s".** It took 4 s for a least value over five unknowns,
  each with 1 <= 2x <= 9, whose goal had entries of 100,000 digits. Nothing else that I tried went over.
