# Notes

## Open questions about the spec
- **Should a zero factor hide a fault in the other factor?** Multiplying by x has to delay demand, so coefficient 0 of x·f is 0 whatever f is, even if f is 1/x, circular or not yet defined. We report f's fault from the first coefficient that needs f, which here is coefficient 1. No coefficient of 0·f needs f, so 0·(1/0) is all zeros and never an error. We could instead let only a given polynomial's zeros delay demand, and no further than its length. Then C = 1 + C·(1/(1 − x) − 1) would be circular.
- **When is a reversion's zero linear term reported?** From coefficient 1 on. Coefficient 0 only needs the operand's constant term to be zero. If it looked at the linear term too, F = x + x·reversion(F) would be circular. The price is that reversion(x²) composed with x² starts 0, 0, which isn't x, and only fails at coefficient 2.
- **Must a handle from another workspace always be refused?** It panics if its number isn't in use. Otherwise it's taken for the series that has that number, and the answer is silently wrong. Telling workspaces apart needs an id in each, from the caller or from `Random`, which every importer would have to grant. Two copies of a workspace would still share it.

## Rules that must always hold
1. Every coefficient is right. With exact arithmetic, a series times its reciprocal is one, and composed with its reversion it's x.
2. Each coefficient is computed once, and never changes afterward.
3. The order of my requests never changes an answer, or which error I get.
4. A coefficient that needs its own value, or has an unsuitable operand, is an error. It's never a hang, a crash or a made-up number.
5. Multiplying by x delays demand, on either side, so T = 1 + xT² works however I bracket it.
6. n terms of a product take quadratic work, and of a composition or a reversion at most cubic.

## Other rules
- A series' coefficients are worked out in order, so if one is an error, every later one is too.
- A composition's inner series has to have a zero constant term, even if the outer one is a polynomial.
- A failed request spoils nothing. One that failed for want of a definition can succeed once that's given.
- Names are only labels for errors, so two series may have the same one.
- Arithmetic takes a `Residue` that another prime made for its remainder, so 10 counts as zero modulo 5. One that isn't zero, and is only read back from a polynomial, comes back as it was given.
