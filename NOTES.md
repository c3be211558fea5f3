# Notes

## Open questions
None.

## Rules that must always hold
1. Arithmetic is exact. No number is ever rounded, wrapped or refused for its size.
2. Nothing is gained or lost: my matrix times a result's transformations is that result, and each
   transformation times its inverse is the identity.
3. A Hermite form is the only one that its lattice has, so two matrices generate the same lattice
   exactly when their forms agree, ignoring zero rows.
4. A Smith form is diagonal, has no negative entry, and each diagonal entry divides the next.
5. Every solution that I'm given solves my system, and every solution of my system comes from
   exactly one choice of whole-number coefficients.
6. I'm never told that a system has no solution without evidence that rules out every one.
7. LLL gives me a reduced basis of my lattice if my vectors are independent, and refuses them if not.
8. Every call ends with an answer or a stated failure, unless I break its `require` or run out of
   memory.
9. Every solution that I'm given meets all of my equations and limits.
10. Evidence that passes the check is never wrong, whoever made it, and every answer but undecided
    passes its check. A check does no searching, and misshapen evidence just fails it.
11. A least or greatest value is reached by a solution, and beaten by none.
12. Effort is counted in steps, so an input gets the same answer on every run, and more effort never
    changes a settled answer. One effort bounds my whole question, however its unknowns are grouped.
13. If every unknown has a lowest and a highest of its own, enough effort settles the question. If
    the equations alone have no solution, I get their obstruction, even with no effort.
14. A vector is in a cut-down set exactly when some solution of my system has those values for the
    kept unknowns, in the order that I listed them. It too comes from exactly one choice of
    coefficients, and the set that I started from stays as it was.
15. If I list a position to keep that doesn't exist, or that I've already listed, I get a stated
    failure with the first such position, and never a panic.
16. If I give no limits and ask for any solution, I'm never told undecided, whatever my effort.

## Other rules that a user would notice
- `Integer.parse` takes ASCII digits with one optional `+` or `-`, and no spaces or separators.
- `Matrix.of([])` has no columns. `Matrix.zero(0, n)` is the empty set of vectors of size n.
- A matrix that's already in Hermite form gets the identity as its transformation.
- Transformations and particular solutions are the same on every run, but aren't the only right ones.
- An obstruction's modulus is never negative, and its weights have no common factor. A modulus above
  zero doesn't say that there's a fractional solution.
- `DependentRow` counts rows from 0.
- "Modest dimensions" are up to about 200 dense rows, or a few thousand sparse ones.
- `lll_reduce` goes straight to its `delta`, without stages.
- The default effort settles an ordinary loop nest of up to eight unknowns in well under a second,
  whether its bounds are open, depend on other unknowns or reach 10^18. Long loops cost about what
  short ones do.
- Evidence gives an obstruction as its weights and modulus, without the Hermite form that `solve` adds,
  so that anyone can build it.
- A limit with neither end ties no unknowns together, but still counts as a limit, so it takes some
  effort. So does a least or greatest value with no limits.
- A hard group of unknowns doesn't hide that an easy one has no solution. If one group improves
  without end, the others only need a solution each.
- A negative effort is the same as none.
- A negative position doesn't exist. The failure gives the position itself, not its place in my list.
