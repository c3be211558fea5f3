# Notes

## Open questions
None.

## Rules that must always hold
1. Arithmetic is exact. No number is ever rounded, wrapped or refused for its size.
2. Nothing is gained or lost: my matrix times a result's transformations is that result, and each
   transformation times its inverse is the identity.
3. A Hermite form is the only one that its lattice has, so two matrices generate the same lattice
   exactly when their forms agree, ignoring zero rows.
4. A Smith form is diagonal, has no negative entry, and each diagonal entry divides the next.
5. LLL gives me a reduced basis of my lattice if my vectors are independent, and refuses them if
   not.
6. Every solution that I'm given meets all of my equations and limits.
7. A set of solutions has every solution of my equations, each by exactly one choice of whole-number
   coefficients. So does a cut-down set, which has just the values that those solutions give the
   kept unknowns, in the order that I listed them.
8. A least or greatest value is reached by a solution, and beaten by none.
9. Every answer but undecided passes its check, so I'm never told that there's no solution without
   evidence. What passes a check is never wrong, whoever made it. A check does no searching, and
   misshapen evidence just fails it.
10. Effort is counted in steps, so an input gets the same answer on every run, and more effort never
    changes a settled answer. One effort bounds my whole question, however its unknowns are grouped.
    If every unknown has a lowest and a highest of its own, enough effort settles the question.
11. The equations alone take no effort. Whatever mine is, I get their obstruction if they have no
    solution, and I'm never told undecided if I give no limits and ask for any solution.
12. Every call ends with an answer or a stated failure, unless I break its `require` or run out of
    memory. A position to keep that doesn't exist, or that I've already listed, is such a failure,
    and it gives the first of them.

## Other rules that a user would notice
- `Matrix.of([])` has no columns. `Matrix.zero(0, n)` is the empty set of vectors of size n.
- Transformations and particular solutions are the same on every run, but aren't the only right
  ones.
- An obstruction's modulus can be above zero even if there's no fractional solution.
- `DependentRow` counts rows from 0.
- `InvalidPosition` gives the position itself, not its place in my list. A negative one doesn't
  exist.
- "Modest dimensions" are up to about 200 dense rows, or a few thousand sparse ones.
- The default effort settles an ordinary loop nest of up to eight unknowns in well under a second,
  whether its bounds are open, depend on other unknowns or reach 10^18.
- A negative effort is the same as none.
- A limit with neither end ties no unknowns together, but still counts as a limit, so it takes some
  effort. So does a least or greatest value with no limits.
- A hard group of unknowns doesn't hide that an easy one has no solution. If one group improves
  without end, the others only need a solution each.
