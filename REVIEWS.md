# Reviews

## 2027-01-06, at 211ff94
I found no wrong answer and no panic. Two ordinary sparse inputs take minutes.

### What I tried
All of it went through a program that imports the package. Times are by the clock, with up to four
runs at once on four cores.
- 300,000 drawn questions of up to eight unknowns: tiled, skewed, triangular and open loop nests,
  flattened arrays, knapsacks, and systems built from a known solution, with bounds of 100, 10^6 and
  10^18. The default effort settled each, in at most 52 ms.
- 3,000 least values against trying each point, with ties, repeated and crossed limits, and efforts
  from the least Int to the greatest.
- 2,000 small matrices, many with entries near 2^63, 2^64 and 2^128. I checked the Hermite and Smith
  transformations, and LLL's conditions, with another language's arithmetic.
- `keep` with no, all, reordered, repeated and extreme positions, and with no unknowns.
- Boundary matrices, Laplacians, and banded, diagonal, tall, wide and low-rank matrices, some of them
  transposed or reordered too.
- README.md's example, odd text for `Integer.parse`, the largest `Delta`, and slow/importer.sh.

### Bugs
The first two are within NOTES.md's "a few thousand sparse" rows, and neither is one of README.md's
three kinds of slow input. Its one sparse example, of 1,800 by 2,700, takes 2 s.

1. **A circle's boundary matrix takes two minutes.**
   - Input: 3,000 by 3,000. Row i has -1 in column i, and 1 in column (i + 1) mod 3,000. This is a
     polygon's edges in order, as a topology tool would list them.
   - Right: 2,999 invariant factors of 1, in seconds. `smith_form` of its transpose takes 3 s.
   - Seen: `smith_form` took 105 s and 132 s in two runs, and `hermite_form` 131 s, though no entry of
     the answer has more than two digits. With 1,000 edges, `smith_form` takes 4 s.
   - `solve` is as uneven. The 2,999 equations x[i] - x[i + 1] = 1 take 1.6 s in that order, and 39 s
     if they're listed last to first.
2. **A grid's Laplacian, of only 900 rows, takes over eight minutes.**
   - Input: 900 by 900, for a 30 by 30 grid that wraps around. Row 30i + j has 4 in its own column,
     and -1 in the columns of (i ± 1, j) and (i, j ± 1), each mod 30. Its Smith form gives the graph's
     sandpile group.
   - Right: the form, of rank 899, in under a minute. With the first 30 rows moved to the end,
     `smith_form` takes 41 s and `hermite_form` 37 s.
   - Seen: `smith_form` took 510 s, though its form and its two transformations have at most 37
     digits in an entry. I stopped `hermite_form` at 75 s.
3. **README.md lost the start of its entry on obstructions.** The rest ran on from "Cut-down
   solutions" in mid-sentence, so nothing said what the weights and the modulus belonged to. The
   commit after this one puts the words back.

### For the owner to decide
These are gaps that README.md names, or nearly does. I tried each, and each could hurt a user.
- **Unknowns that aren't tied together can stay undecided too,** which README.md doesn't lead one to
  expect. All of these give `:undecided` at the default effort, in under a second:
  - the least sum of the counters of 20 separate loops, each with i - 4t = 1 and 0 <= i <= 99, which
    is 20 (16 loops are settled);
  - any solution for 60 unknowns, each with 1 <= 2x <= 9;
  - any solution for 400 unknowns, each with 1 <= x <= 10.
- **So can a system with no limits.** For 100 dense equations in 100 unknowns, built from a known
  solution, `solve_within` says `:undecided`, although solving the equations alone is free.
- **The listed slow inputs are as slow as stated,** and those calls take no effort to bound them.
  - The Hermite form of 800 by 100 in halving blocks takes 117 s, or 1.4 s with the rows reversed.
  - For 2,000 unknowns that add up to 1, solving and keeping them all takes 39 s, against 1 s for
    keeping none.
  - LLL on the 60 by 60 Vandermonde matrix takes 8 minutes.
- **Sparse input takes gigabytes.** The caller peaked at 2.3 GB for a Hermite form of 5,000 by 1, and
  at 2.5 GB for bug 1's circle.
