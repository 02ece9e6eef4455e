# Notes

## Open questions about the spec
- **Should a zero factor hide a fault in the other factor?** Multiplying by x has to delay demand, so coefficient 0 of x·f is 0 whatever f is, even if f is 1/x, circular or not yet defined. We report f's fault from the first coefficient that needs f, which here is coefficient 1.
- **When is a reversion's zero linear term reported?** From coefficient 1 on. Coefficient 0 only needs the operand's constant term to be zero. If it looked at the linear term too, F = x + x·reversion(F) would be circular.

## Rules that must always hold
1. Every coefficient is right. With exact arithmetic, a series times its reciprocal is one, and composed with its reversion it's x.
2. Each coefficient is computed once, and never changes afterward.
3. The order of my requests never changes an answer, or which error I get.
4. A coefficient that needs its own value, or has an unsuitable operand, is an error. It's never a hang, a crash or a made-up number.
5. Multiplying by x delays demand, on either side, so T = 1 + xT² works however I bracket it.
6. n terms of a product take quadratic work, and of a composition or a reversion at most cubic.

## Other rules
- A series' coefficients are worked out in order, so if one is an error, every later one is too.
- A composition's inner series has to have a zero constant term, even if the outer one is a polynomial.
- A failed request spoils nothing. One that failed for want of a definition can succeed once that's given.
- Names are only labels for errors, so two series may have the same one.
- A `Residue` that another prime made is taken for its remainder, so 10 counts as zero modulo 5.
