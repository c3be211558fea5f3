# Notes

## Open questions
None. SPEC.md leaves the conventions to the builder, and README.md gives them.

## Rules that must always hold
1. Arithmetic is exact. No number is ever rounded, wrapped or refused for its size.
2. Nothing is gained or lost: my matrix times a result's transformations is that result, and each
   transformation times its inverse is the identity.
3. A Hermite form is the only one that its lattice has, so two matrices generate the same lattice
   exactly when their forms agree, ignoring zero rows.
4. A Smith form is diagonal, has no negative entry, and each diagonal entry divides the next.
5. Every solution that I'm given solves my system, and every solution of my system comes from
   exactly one choice of whole-number coefficients.
6. I'm never told that a system has no solution without evidence that rules out every one.
7. LLL gives me a reduced basis of my lattice if my vectors are independent, and refuses them if not.
